// The form that's open for something in the book. The shell draws it, and not the row that opened
// it, since someone else's change can take a row, or a whole screen, away at any moment.
import router
import widgets/toasts
import ../../src/assessments { ListedAssessment }
import ../../src/candidates { PrivateFile, Profile }
import ../../src/offers { ShownOffer }
import ../../src/openings { ShownOpening }
import ../../src/results { ShownResult }
import ./assessment_form { AssessmentDialog }
import ./candidate_form { CandidateDialog }
import ./offer_form { EditOfferDialog, NewOfferDialog }
import ./opening_form { OpeningDialog }
import ./result_form { EditResultDialog, NewResultDialog }

// Each has what its row showed. An id is the choice that the form starts with, or "" for none.
pub type Form =
  | new_result(candidate: Profile, assessment_id: Text)
  | result(ShownResult)
  | new_offer(candidate: Profile, opening_id: Text)
  | offer(ShownOffer)
  | assessment(ListedAssessment)
  | candidate(PrivateFile)
  | opening(ShownOpening)

var current: Form? = none

pub fn show(take form: Form) { @current = form }

fn close() { @current = none }

pub view OpenForm(is_recruiter: Bool) {
  // Someone who has just been demoted may no longer see what the recruiter's forms hold.
  live is_forbidden =
    not is_recruiter and @current is some(form) and form is not :new_result(_, _) | :result(_)

  task close_when_forbidden {
    run while @is_forbidden

    toasts.show(
      "You're no longer a recruiter, so that form can't be saved.",
      kind: :error,
      duration: 0s,
    )
    close()
  }

  task close_on_leaving {
    restart on router.segments()

    close()
  }

  if @is_forbidden { return }

  shown = @current else return

  match shown {
    :new_result(candidate, id) => <NewResult opened={candidate} assessment_id={id}/>
    :result(opened) => <EditResult opened={opened}/>
    :new_offer(candidate, id) => <NewOffer opened={candidate} opening_id={id}/>
    :offer(opened) => <EditOffer opened={opened}/>
    :assessment(opened) => <EditAssessment opened={opened}/>
    :candidate(opened) => <EditCandidate opened={opened}/>
    :opening(opened) => <EditOpening opened={opened}/>
  }
}

// ## Following the book
// Each of these asks for its subject itself, so that its form shows someone else's changes to that,
// and says if it has gone. They're lazy, or every screen would wait for all of the forms' code.

lazy view NewResult(opened: Profile, assessment_id: Str) {
  live latest = Server.candidates.profile(opened.id)

  <NewResultDialog
    candidate={@latest else opened}
    assessment_id={assessment_id}
    is_gone={@latest.failure?.kind == :not_found}
    on.close={close()}
  />
}

lazy view EditResult(opened: ShownResult) {
  live listed = Server.results.of_candidate(opened.candidate_id)
  live latest = (@listed else []).first_where(it => it.shown.id == opened.id)?.shown

  <EditResultDialog
    saved={@latest else opened}
    is_gone={@listed is not none and @latest is none}
    on.close={close()}
  />
}

lazy view NewOffer(opened: Profile, opening_id: Str) {
  live latest = Server.candidates.profile(opened.id)

  <NewOfferDialog
    candidate={@latest else opened}
    opening_id={opening_id}
    is_gone={@latest.failure?.kind == :not_found}
    on.close={close()}
  />
}

lazy view EditOffer(opened: ShownOffer) {
  live listed = Server.offers.list()
  live latest = (@listed else []).first_where(
    it => it.candidate_id == opened.candidate_id and it.opening_id == opened.opening_id
  )

  <EditOfferDialog
    saved={@latest else opened}
    is_gone={@listed is not none and @latest is none}
    on.close={close()}
  />
}

lazy view EditAssessment(opened: ListedAssessment) {
  live listed = Server.assessments.list()
  live latest = (@listed else []).first_where(it => it.id == opened.id)

  <AssessmentDialog
    saved={@latest else opened}
    is_gone={@listed is not none and @latest is none}
    on.close={close()}
  />
}

lazy view EditCandidate(opened: PrivateFile) {
  live latest = Server.candidates.private_file(opened.id)

  <CandidateDialog
    saved={(@latest else none) else opened}
    is_gone={@latest.failure?.kind == :not_found}
    on.close={close()}
  />
}

lazy view EditOpening(opened: ShownOpening) {
  live latest = Server.openings.one(opened.id)

  <OpeningDialog
    saved={@latest else opened}
    is_gone={@latest.failure?.kind == :not_found}
    on.close={close()}
  />
}
