// The form that's open for something in the book. The shell draws it, and not the row that opened
// it, since someone else's change can take a row, or a whole screen, away at any moment.
//
// A screen draws its own form for a new assessment, opening, candidate or invitation. That's about
// nothing that could be taken away, or that a demoted recruiter may no longer see, and its code
// comes with the screen's, so it opens at once.
import router
import widgets/toasts
import ../../src/assessments { ListedAssessment }
import ../../src/candidates { PrivateFile, Profile }
import ../../src/offers { ShownOffer }
import ../../src/openings { ShownOpening }
import ../../src/results { ShownResult }
import ./assessment_form { EditAssessmentDialog }
import ./candidate_form { EditCandidateDialog }
import ./offer_form { EditOfferDialog, NewOfferDialog }
import ./opening_form { EditOpeningDialog }
import ./result_form { EditResultDialog, NewResultDialog }

// Each has what its row showed. An id is the choice that the form starts with, if any.
pub type Form =
  | new_result(candidate: Profile, assessment_id: Text?)
  | result(ShownResult)
  | new_offer(candidate: Profile, opening_id: Text?)
  | offer(ShownOffer)
  | assessment(ListedAssessment)
  | candidate(PrivateFile)
  | opening(ShownOpening)

var current: Form? = none

pub fn show(take form: Form) { @current = form }

fn close() { @current = none }

pub view OpenForm(is_recruiter: Bool) {
  // Someone who has just been demoted may no longer see what the recruiter's forms hold.
  live is_forbidden =
    not is_recruiter and @current is some(form) and form is not :new_result(_, _) | :result(_)

  task close_when_forbidden {
    run while @is_forbidden

    toasts.show(
      "You're no longer a recruiter, so that form can't be saved.",
      kind: :error,
      duration: 0s,
    )
    close()
  }

  task close_on_leaving {
    restart on router.segments()

    close()
  }

  if @is_forbidden { return }

  shown = @current else return

  // These are all lazy views, or every screen would wait for the code of every form.
  match shown {
    :new_result(opened, id) => <NewResultDialog
      opened={opened}
      assessment_id={id}
      on.close={close()}
    />
    :result(opened) => <EditResultDialog opened={opened} on.close={close()}/>
    :new_offer(opened, id) => <NewOfferDialog opened={opened} opening_id={id} on.close={close()}/>
    :offer(opened) => <EditOfferDialog opened={opened} on.close={close()}/>
    :assessment(opened) => <EditAssessmentDialog opened={opened} on.close={close()}/>
    :candidate(opened) => <EditCandidateDialog opened={opened} on.close={close()}/>
    :opening(opened) => <EditOpeningDialog opened={opened} on.close={close()}/>
  }
}
