// One candidate's page of the book.
import icons { Icon }
import ../../src/candidates { Profile }
import ../../src/offers { ShownOffer }
import ../../src/openings
import ../../src/pipeline
import ../../src/results
import ./candidate_openings { AddToOpeningMenu, CandidateOpenings }
import ./layout { Shell }
import ./offer_parts { OfferList }
import ./open_form
import ./parts { ScreenHeader }
import ./private_card { PrivateCard }
import ./result_list { ResultList }

view CandidateScreen(id: Text) at "/candidates/{id}" in Shell {
  live profile = await Server.candidates.profile(id)
  live file = await Server.candidates.private_file(id)
  live history = await Server.results.of_candidate(id)
  live applications = await Server.pipeline.of_candidate(id)
  live all_openings = await Server.openings.list()

  <ScreenHeader title={@profile.name} about={@profile.headline}>
    <button class="primary" on.click={open_form.show(:new_result(@profile, none))}>
      <Icon name={icons.plus}/>"Record a result"
    </button>
  </ScreenHeader>
  <div class="with-aside">
    <div class="stack">
      <section class="stack">
        <header class="row">
          <h2>"Openings"</h2>
          if @file is some(file) and file.answer.consent is not :declined {
            <AddToOpeningMenu
              candidate_id={id}
              listed={@all_openings}
              applications={@applications}
            />
          }
        </header>
        <CandidateOpenings applications={@applications}/>
      </section>
      <section class="stack">
        <h2>"Results"</h2>
        <ResultList listed={@history}/>
      </section>
      if @file is some(file) { <OfferSection candidate={@profile} made={file.offers}/> }
    </div>
    if @file is some(file) { <PrivateCard file={file}/> }
  </div>
}

view OfferSection(candidate: Profile, made: [ShownOffer]) {
  <section class="stack">
    <header class="row">
      <h2>"Offers"</h2>
      <button class="small end" on.click={open_form.show(:new_offer(candidate, none))}>
        "Record an offer"
      </button>
    </header>
    <OfferList made={made}/>
  </section>
}
