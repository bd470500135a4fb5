// One candidate in one opening, with a way to record each assessment that they have left.
import ../../src/candidates { Profile }
import ../../src/pipeline { Applicant }
import ./offer_parts { OfferMentions }
import ./open_form
import ./track { Track }
import ./wording

// The children are its heading.
pub view ApplicantCard(applicant: Applicant, mentions_offers: Bool = true, children: view()) {
  live candidate = applicant.progress.candidate

  <li>
    <div class="row">
      children()
      if applicant.private_facts?.has_declined == true {
        <span class="badge danger">"Declined further contact"</span>
      }
      <strong class="distance">{stage_of(applicant)}</strong>
      if applicant.private_facts is some(facts) {
        has_offer = facts.offers.any(offer => offer.opening_id == applicant.opening_id)
        if applicant.stage is :interviewing and not has_offer {
          <OfferButton applicant={applicant}/>
        }
        <StageButton applicant={applicant}/>
      }
    </div>
    if applicant.stage is :interviewing {
      <Track steps={applicant.progress.steps}>
        view to_do(step) {
          <button
            class="link"
            aria-label="Record {step.name} for {@candidate.name}"
            on.click={open_form.show(:new_result(@candidate, step.assessment_id))}
          >
            "Record result"
          </button>
        }
      </Track>
    }
    if mentions_offers and applicant.private_facts is some(facts) {
      <OfferMentions made={facts.offers}/>
    }
  </li>
}

fn stage_of(applicant: Applicant) -> Text {
  match applicant.stage {
    :interviewing => wording.left(applicant.progress.left)
    :stopped => "Stopped with {applicant.progress.left} left"
    :opening_closed => "Opening closed"
  }
}

view StageButton(applicant: Applicant) {
  Profile { id, name, .. } = applicant.progress.candidate

  match applicant.stage {
    :interviewing => <button
      class="small"
      aria-label="Stop {name} for {applicant.opening}"
      on.click={await Server.pipeline.stop(id, applicant.opening_id)}
    >
      "Stop"
    </button>
    :stopped => <button
      class="small"
      aria-label="Resume {name} for {applicant.opening}"
      disabled={applicant.private_facts?.has_declined == true}
      on.click={await Server.pipeline.pick_up(id, applicant.opening_id)}
    >
      "Resume"
    </button>
    :opening_closed => {}
  }
}

view OfferButton(applicant: Applicant) {
  live candidate = applicant.progress.candidate

  <button
    class="small"
    class.primary={applicant.progress.left == 0}
    aria-label="Record offer to {@candidate.name} for {applicant.opening}"
    on.click={open_form.show(:new_offer(@candidate, applicant.opening_id))}
  >
    "Record offer"
  </button>
}
