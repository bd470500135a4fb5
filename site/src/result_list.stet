// Results, each with whether it counts.
import calls
import icons { Icon }
import locale
import widgets/dialog
import ../../src/results { ListedResult }
import ./open_form
import ./parts { IconButton }

pub view ResultList(listed: [ListedResult], names_candidates: Bool = false) {
  if listed.is_empty() { <p class="empty">"No results yet."</p> }
  <ul class="list results">
    for entry in listed key entry.shown.id {
      <ResultRow entry={entry} names_candidate={names_candidates}/>
    }
  </ul>
}

view ResultRow(entry: ListedResult, names_candidate: Bool) {
  live details = entry.shown.details
  live counts = entry.weight is :counts_until(_)

  <li class.spent={not @counts}>
    match @details.outcome {
      :passed => <span class="badge" class.success={@counts}>"Passed"</span>
      :failed => <span class="badge" class.danger={@counts}>"Failed"</span>
    }
    <div>
      <strong>{entry.assessment}</strong>
      if names_candidate {
        " for " <a href="/candidates/{entry.shown.candidate_id}">{entry.candidate}</a>
      }
      <small>"{locale.date(@details.held_on)} · {entry.author} · {weight_of(entry)}"</small>
      if not @details.notes.is_blank() { <p class="notes">{@details.notes}</p> }
    </div>
    <ResultButtons entry={entry}/>
  </li>
}

fn weight_of(entry: ListedResult) -> Text {
  match entry.weight {
    :counts_until(last_day) => "Counts through {locale.date(last_day)}"
    :outweighed => "Outweighed by a failure that day"
    :replaced => "Replaced by a later result"
    :out_of_date => "Outside the age limit"
  }
}

view ResultButtons(entry: ListedResult) {
  live decision = calls.deciding_on(entry.shown)
  live subject = "the {entry.assessment} result of {locale.date(entry.shown.details.held_on)}"

  fn delete() {
    detail = "Another result for this assessment may count in its place."
    if await dialog.confirm(
      "Delete {@subject}?",
      detail: detail,
      accept: "Delete",
      is_destructive: true,
    ) {
      await Server.results.delete(@decision.seen)
    }
  }

  if entry.may_edit {
    <IconButton verb="Edit" subject={@subject} on.click={open_form.show(:result(entry.shown))}>
      <Icon name={icons.pencil}/>
    </IconButton>
  }
  if entry.may_delete {
    <IconButton verb="Delete" subject={@subject} on.click={await delete()}>
      <Icon name={icons.trash}/>
    </IconButton>
  }
}
