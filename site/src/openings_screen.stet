// The first screen, which has every opening.
import icons { Icon }
import ../../src/account
import ../../src/openings { ShownOpening }
import ./first_steps { FirstSteps }
import ./layout { Shell }
import ./opening_form { NewOpeningDialog }
import ./parts { ScreenHeader }
import ./suggestion_list { SuggestionPreview }
import ./wording
import ../../src/suggestions
import ../../src/pipeline

view OpeningsScreen() at "/" in Shell {
  live is_recruiter = await Server.account.is_recruiter()
  live listed = await Server.openings.list()
  live previews = await Server.suggestions.previews()
  live under_way = await Server.pipeline.under_way()
  live open = @listed.filter(opening => opening.is_open)
  live closed = @listed.filter(opening => not opening.is_open)
  var is_adding = false

  <ScreenHeader title="Openings" about="Each search starts from the interviews that still count.">
    if @is_recruiter {
      <button class="primary" on.click={@is_adding = true}>
        <Icon name={icons.plus}/>"New opening"
      </button>
    }
  </ScreenHeader>
  if @is_recruiter and @listed.is_empty() {
    <FirstSteps/>
  } else if @open.is_empty() {
    <p class="empty">"Nothing is open right now."</p>
  } else {
    <div class="opening-cards">
      for opening in @open {
        <OpeningCard
          opening={opening}
          interviewing={@under_way.count(it => it.opening_id == opening.id)}
        >
          if @previews.get(opening.id) is some(shortlist) {
            <SuggestionPreview shortlist={shortlist}/>
          }
        </OpeningCard>
      }
    </div>
  }
  if not @closed.is_empty() { <ClosedOpenings closed={@closed}/> }
  if @is_adding {
    <NewOpeningDialog on.close={@is_adding = false}/>
  }
}

view OpeningCard(opening: ShownOpening, interviewing: Int, children: view()) {
  <article class="card stack">
    <hgroup>
      <h2><a href="/openings/{opening.id}">{opening.details.title}</a></h2>
      <p>{opening.assessment_names.join(" → ")}</p>
    </hgroup>
    children()
    <footer class="row">
      if interviewing > 0 {
        <span class="badge primary">"{interviewing} being interviewed"</span>
      }
      <a
        class="button small end"
        href="/openings/{opening.id}"
        aria-label="Open {opening.details.title}"
      >
        "Open" <Icon name={icons.arrow_right}/>
      </a>
    </footer>
  </article>
}

view ClosedOpenings(closed: [ShownOpening]) {
  <section class="closed-openings">
    <h2>"Closed"</h2>
    <ul class="list">
      for opening in closed {
        <li>
          <div>
            <a href="/openings/{opening.id}">{opening.details.title}</a>
            <small>{wording.opening_facts(opening)}</small>
          </div>
        </li>
      }
    </ul>
  </section>
}
