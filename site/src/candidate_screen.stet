// One candidate's page of the book.
import icons { Icon }
import ../../src/candidates { PrivateFile }
import ./candidate_form { CandidateDialog }
import ./candidate_openings { AddToOpeningMenu, CandidateOpenings }
import ./consent_parts { ConsentButtons }
import ./layout { Shell }
import ./parts { ScreenHeader }
import ./result_form { NewResultDialog }
import ./result_list { ResultList }
import ../../src/results
import ../../src/pipeline
import ../../src/openings

view CandidateScreen(id: Text) at "/candidates/{id}" in Shell {
  live profile = await Server.candidates.profile(id)
  live file = await Server.candidates.private_file(id)
  live history = await Server.results.of_candidate(id)
  live applications = await Server.pipeline.of_candidate(id)
  live all_openings = await Server.openings.list()
  var is_recording = false

  <ScreenHeader title={@profile.name} about={@profile.headline}>
    <button class="primary" on.click={@is_recording = true}>
      <Icon name={icons.plus}/>"Record a result"
    </button>
  </ScreenHeader>
  <div class="with-aside">
    <div class="stack">
      <section class="stack">
        <header class="row">
          <h2>"Openings"</h2>
          if @file is some(file) and file.answer.consent is not :declined {
            <AddToOpeningMenu
              candidate_id={id}
              listed={@all_openings}
              applications={@applications}
            />
          }
        </header>
        <CandidateOpenings applications={@applications} may_stop={@file is not none}/>
      </section>
      <section class="stack">
        <h2>"Results"</h2>
        <ResultList listed={@history}/>
      </section>
    </div>
    if @file is some(file) { <PrivateCard file={file}/> }
  </div>
  if @is_recording {
    <NewResultDialog candidate={@profile} on.close={@is_recording = false}/>
  }
}

view PrivateCard(file: PrivateFile) {
  live details = file.details
  var is_editing = false

  <aside class="card stack private-card">
    <p class="eyebrow"><Icon name={icons.lock}/>"Hidden from interviewers"</p>
    <ConsentButtons answer={file.answer}/>
    <dl>
      <dt>"Email"</dt>
      <dd>
        if @details.email is some(address) {
          <a href="mailto:{address.text()}">"{address}"</a>
        } else {
          "None"
        }
      </dd>
      <dt>"Phone"</dt>
      <dd>
        if @details.phone.is_blank() { "None" } else { {@details.phone} }
      </dd>
      if not @details.notes.is_blank() {
        <dt>"Notes"</dt>
        <dd class="notes">{@details.notes}</dd>
      }
    </dl>
    <div class="row">
      <button class="small" on.click={@is_editing = true}>"Edit details"</button>
    </div>
    if @is_editing {
      <CandidateDialog saved={file} on.close={@is_editing = false}/>
    }
  </aside>
}
