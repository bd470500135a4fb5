// One opening.
import calls
import ../../src/account
import ../../src/openings { ShownOpening }
import ./layout { Shell }
import ./opening_form { OpeningDialog }
import ./parts { ScreenHeader }
import ./wording

view OpeningScreen(id: Text) at "/openings/{id}" in Shell {
  live is_recruiter = await Server.account.is_recruiter()
  live opening = await Server.openings.one(id)

  <ScreenHeader title={@opening.details.title} about={wording.opening_facts(@opening)}>
    if @is_recruiter { <OpeningButtons opening={@opening}/> }
  </ScreenHeader>
  <ol class="needs" aria-label="Assessments it needs">
    for name in @opening.assessment_names { <li>{name}</li> }
  </ol>
  if not @opening.is_open { <p class="alert">"This opening is closed."</p> }
}

view OpeningButtons(opening: ShownOpening) {
  live decision = calls.deciding_on(opening)
  var is_editing = false

  <button on.click={@is_editing = true}>"Edit opening"</button>
  <button on.click={await Server.openings.set_open(@decision.seen, not opening.is_open)}>
    if opening.is_open { "Close opening" } else { "Reopen" }
  </button>
  if @is_editing {
    <OpeningDialog saved={opening} on.close={@is_editing = false}/>
  }
}
