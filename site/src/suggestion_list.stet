// The ranking of earlier candidates for an opening.
import extra/data_table/pagination { Pagination }
import widgets/toasts
import ../../src/pipeline
import ../../src/suggestions { Shortlist, Suggestion }
import ./offer_parts { OfferMentions }
import ./parts { Who }
import ./track { Distance, Track }
import ./wording

pub view SuggestionList(opening_id: Str, shortlist: Shortlist, on.turn: Int) {
  <section class="suggestions">
    <hgroup>
      <h2>"Closest in the book"</h2>
      <p>
        "{wording.head_starts(shortlist)} They can skip the ticked assessments, which they passed in the last "
        <a href="/assessments">{shortlist.age_limit.with_noun("month", "months")}</a> "."
      </p>
    </hgroup>
    if shortlist.total == 0 {
      <p class="empty">
        "There's nobody to suggest. People who declined further contact never appear here."
      </p>
    }
    <ol class="people-rows">
      for suggestion in shortlist.suggestions key suggestion.progress.candidate.id {
        <SuggestionRow opening_id={opening_id} suggestion={suggestion}/>
      }
    </ol>
    if shortlist.page_count > 1 {
      <Pagination
        page={shortlist.page}
        page_count={shortlist.page_count}
        on.change={on.turn(value)}
      />
    }
  </section>
}

view SuggestionRow(opening_id: Str, suggestion: Suggestion) {
  live candidate = suggestion.progress.candidate

  <li>
    <div class="row">
      <span class="place">"{suggestion.place}"</span>
      <Who id={@candidate.id} name={@candidate.name} about={@candidate.headline}/>
      if not suggestion.has_agreed {
        <span class="badge warning" data-tip="They haven't said whether you may contact them again">
          "Ask first"
        </span>
      }
      <Distance progress={suggestion.progress}/>
      <button
        aria-label="Pick up with {@candidate.name}"
        on.click={
          notice = "{@candidate.name} is now in this opening."
          await Server.pipeline.pick_up(@candidate.id, opening_id)
          toasts.show(notice, kind: :success)
        }
      >
        "Pick up"
      </button>
    </div>
    <Track steps={suggestion.progress.steps}/>
    <OfferMentions made={suggestion.offers}/>
  </li>
}

// The top of the ranking, small enough for an opening's card.
pub view SuggestionPreview(shortlist: Shortlist) {
  <p class="head-starts">{wording.head_starts(shortlist)}</p>
  <ol class="preview">
    for suggestion in shortlist.suggestions key suggestion.place {
      progress = suggestion.progress
      if progress.left == progress.steps.size { continue }
      <li>
        <Who
          id={progress.candidate.id}
          name={progress.candidate.name}
          about={if suggestion.has_agreed { "" } else { "Ask first" }}
        />
        <span class="pips" aria-hidden="true">
          for step in progress.steps { <i class.passed={step.standing is :passed(_, _)}></i> }
        </span>
        <span class="left">"{progress.left} left"</span>
      </li>
    }
  </ol>
}
