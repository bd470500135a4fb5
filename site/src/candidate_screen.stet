// One candidate's page of the book.
import icons { Icon }
import ../../src/candidates { Profile }
import ../../src/offers { ShownOffer }
import ../../src/openings
import ../../src/pipeline
import ../../src/results
import ./candidate_openings { AddToOpeningMenu, CandidateOpenings }
import ./layout { Shell }
import ./offer_form { NewOfferDialog }
import ./offer_parts { OfferList }
import ./parts { ScreenHeader }
import ./private_card { PrivateCard }
import ./result_form { NewResultDialog }
import ./result_list { ResultList }

view CandidateScreen(id: Text) at "/candidates/{id}" in Shell {
  live profile = await Server.candidates.profile(id)
  live file = await Server.candidates.private_file(id)
  live history = await Server.results.of_candidate(id)
  live applications = await Server.pipeline.of_candidate(id)
  live all_openings = await Server.openings.list()
  var is_recording = false

  <ScreenHeader title={@profile.name} about={@profile.headline}>
    <button class="primary" on.click={@is_recording = true}>
      <Icon name={icons.plus}/>"Record a result"
    </button>
  </ScreenHeader>
  <div class="with-aside">
    <div class="stack">
      <section class="stack">
        <header class="row">
          <h2>"Openings"</h2>
          if @file is some(file) and file.answer.consent is not :declined {
            <AddToOpeningMenu
              candidate_id={id}
              listed={@all_openings}
              applications={@applications}
            />
          }
        </header>
        <CandidateOpenings applications={@applications}/>
      </section>
      <section class="stack">
        <h2>"Results"</h2>
        <ResultList listed={@history}/>
      </section>
      if @file is some(file) { <OfferSection candidate={@profile} made={file.offers}/> }
    </div>
    if @file is some(file) { <PrivateCard file={file}/> }
  </div>
  if @is_recording {
    <NewResultDialog candidate={@profile} on.close={@is_recording = false}/>
  }
}

view OfferSection(candidate: Profile, made: [ShownOffer]) {
  var is_offering = false

  <section class="stack">
    <header class="row">
      <h2>"Offers"</h2>
      <button class="small end" on.click={@is_offering = true}>"Record an offer"</button>
    </header>
    <OfferList made={made}/>
    if @is_offering {
      <NewOfferDialog candidate={candidate} on.close={@is_offering = false}/>
    }
  </section>
}
