// One candidate in one opening, with a way to record each assessment that they have left.
import ../../src/candidates { Profile }
import ../../src/pipeline { Applicant }
import ./offer_form { NewOfferDialog }
import ./offer_parts { OfferMentions }
import ./result_form { NewResultDialog }
import ./track { Track }
import ./wording

// The children are its heading.
pub view ApplicantCard(applicant: Applicant, mentions_offers: Bool = true, children: view()) {
  live candidate = applicant.progress.candidate
  var recording: Text? = none  // an assessment's id

  <li>
    <div class="row">
      children()
      if applicant.private_facts?.has_declined == true {
        <span class="badge danger">"Declined further contact"</span>
      }
      <strong class="distance">{stage_of(applicant)}</strong>
      if applicant.private_facts is some(facts) {
        has_offer = facts.offers.any(offer => offer.opening_id == applicant.opening_id)
        if applicant.stage is :interviewing and not has_offer {
          <OfferButton applicant={applicant}/>
        }
        <StageButton applicant={applicant}/>
      }
    </div>
    if applicant.stage is :interviewing {
      <Track steps={applicant.progress.steps}>
        view to_do(step) {
          <button
            class="link"
            aria-label="Record {step.name} for {@candidate.name}"
            on.click={@recording = step.assessment_id}
          >
            "Record result"
          </button>
        }
      </Track>
    }
    if mentions_offers and applicant.private_facts is some(facts) {
      <OfferMentions made={facts.offers}/>
    }
    if @recording is some(id) {
      <NewResultDialog candidate={@candidate} assessment_id={id} on.close={@recording = none}/>
    }
  </li>
}

fn stage_of(applicant: Applicant) -> Text {
  match applicant.stage {
    :interviewing => wording.left(applicant.progress.left)
    :stopped => "Stopped with {applicant.progress.left} left"
    :opening_closed => "Opening closed"
  }
}

view StageButton(applicant: Applicant) {
  Profile { id, name, .. } = applicant.progress.candidate

  match applicant.stage {
    :interviewing => <button
      class="small"
      aria-label="Stop {name} for {applicant.opening}"
      on.click={await Server.pipeline.stop(id, applicant.opening_id)}
    >
      "Stop"
    </button>
    :stopped => <button
      class="small"
      aria-label="Resume {name} for {applicant.opening}"
      disabled={applicant.private_facts?.has_declined == true}
      on.click={await Server.pipeline.pick_up(id, applicant.opening_id)}
    >
      "Resume"
    </button>
    :opening_closed => {}
  }
}

view OfferButton(applicant: Applicant) {
  live candidate = applicant.progress.candidate
  var is_offering = false

  <button
    class="small"
    class.primary={applicant.progress.left == 0}
    aria-label="Record offer to {@candidate.name} for {applicant.opening}"
    on.click={@is_offering = true}
  >
    "Record offer"
  </button>
  if @is_offering {
    <NewOfferDialog
      candidate={@candidate}
      opening_id={applicant.opening_id}
      on.close={@is_offering = false}
    />
  }
}
