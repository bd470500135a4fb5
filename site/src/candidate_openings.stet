// The openings that a candidate has been in.
import widgets/menus
import ../../src/openings { ShownOpening }
import ../../src/pipeline { Applicant }
import ./applicant_card { ApplicantCard }

pub view CandidateOpenings(applications: [Applicant]) {
  if applications.is_empty() { <p class="muted">"They haven't been in any opening yet."</p> }
  <ul class="people-rows">
    for applicant in applications key applicant.opening_id {
      <ApplicantCard applicant={applicant} mentions_offers={false}>
        <div class="who"><a href="/openings/{applicant.opening_id}">{applicant.opening}</a></div>
      </ApplicantCard>
    }
  </ul>
}

// Offers the open openings that the candidate isn't in yet.
pub view AddToOpeningMenu(candidate_id: Str, listed: [ShownOpening], applications: [Applicant]) {
  live offered = listed.filter(
    opening => opening.is_open and applications.all(it => it.opening_id != opening.id)
  )

  if @offered.is_empty() { return }
  <menus.Menu class="small end">
    view label() { "Add to an opening" }
    for opening in @offered {
      <menus.MenuItem on.click={await Server.pipeline.pick_up(candidate_id, opening.id)}>
        {opening.details.title}
      </menus.MenuItem>
    }
  </menus.Menu>
}
