// One candidate in one opening, with a way to record each assessment that they have left.
import ../../src/candidates { Profile }
import ../../src/pipeline { Applicant }
import ./result_form { NewResultDialog }
import ./track { Track }
import ./wording

// The children are its heading.
pub view ApplicantCard(applicant: Applicant, may_stop: Bool, children: view()) {
  live candidate = applicant.progress.candidate
  var recording: Text? = none  // an assessment's id

  <li>
    <div class="row">
      children()
      if applicant.private_facts?.has_declined == true {
        <span class="badge danger">"Declined further contact"</span>
      }
      <strong class="distance">{stage_of(applicant)}</strong>
      if may_stop { <StageButton applicant={applicant}/> }
    </div>
    if applicant.stage is :interviewing {
      <Track steps={applicant.progress.steps}>
        view to_do(step) {
          <button
            class="link"
            aria-label="Record {step.name} for {@candidate.name}"
            on.click={@recording = step.assessment_id}
          >
            "Record result"
          </button>
        }
      </Track>
    }
    if @recording is some(id) {
      <NewResultDialog candidate={@candidate} assessment_id={id} on.close={@recording = none}/>
    }
  </li>
}

fn stage_of(applicant: Applicant) -> Text {
  match applicant.stage {
    :interviewing => wording.left(applicant.progress.left)
    :stopped => "Stopped"
    :opening_closed => "Opening closed"
  }
}

view StageButton(applicant: Applicant) {
  Profile { id, name, .. } = applicant.progress.candidate

  match applicant.stage {
    :interviewing => <button
      class="small"
      aria-label="Stop {name} for {applicant.opening}"
      on.click={await Server.pipeline.stop(id, applicant.opening_id)}
    >
      "Stop"
    </button>
    :stopped => <button
      class="small"
      aria-label="Resume {name} for {applicant.opening}"
      disabled={applicant.private_facts?.has_declined == true}
      on.click={await Server.pipeline.pick_up(id, applicant.opening_id)}
    >
      "Resume"
    </button>
    :opening_closed => {}
  }
}
