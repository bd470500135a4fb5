// What every dialog with a form does when it's dismissed.
import test_tabs { BrowserTab, css }
import server/scenarios
import ./fixtures { add_candidate, record_result, start_book, terms }
import ./main { play }
import ./offers

with scenarios

// Each is opened by `button`, after going to `screen` and following any `link` there.
table Form       | screen: Str    | link: Str | button: Str                             | field: Str {
  new_assessment | "/assessments" | ""        | "New assessment"                        | "Name"
  assessment     | "/assessments" | ""        | "Edit Coding"                           | "What it takes to pass"
  new_opening    | "/"            | ""        | "New opening"                           | "Job title"
  opening        | "/"            | "Backend" | "Edit opening"                          | "Job title"
  new_candidate  | "/candidates"  | ""        | "New candidate"                         | "Private notes"
  candidate      | "/candidates"  | "Ana"     | "Edit details"                          | "Private notes"
  new_result     | "/candidates"  | "Ana"     | "Record a result"                       | "Notes for the team"
  correction     | "/interviews"  | ""        | "Edit the Coding result of Feb 1, 2027" | "Notes for the team"
  new_offer      | "/candidates"  | "Ana"     | "Record an offer"                       | "Terms, or their reasons"
  offer          | "/offers"      | ""        | "Edit Ana's offer for Backend"          | "Terms, or their reasons"
  invitation     | "/people"      | ""        | "Invite an interviewer"                 | "Their name"
}

fn screen_with(form: Form) -> BrowserTab {
  book = start_book()
  ana = add_candidate(book, "Ana")
  record_result(book.rita, ana, book.coding, :passed, "2027-02-01")
  book.rita.send(Server.offers.record(ana, book.backend, terms(:pending)))
  tab = book.rita.open_tab(form.screen)
  if form.link != "" { tab.click(form.link) }
  tab
}

test "a dialog that's dismissed asks before it drops what was typed, and only then" with test_tabs {
  set_time_limit(2m)
  play(() => {
    form = each(Form.all)
    tab = screen_with(form)
    tab.click(form.button)
    tab.press("escape")
    expect tab.count(css("dialog")) == 0

    tab.click(form.button)
    tab.type(form.field, "Typed")
    tab.press("escape")
    expect tab.is_visible("Discard your changes?")
    tab.click("Keep editing")
    expect tab.value(form.field) == "Typed"

    tab.press("escape")
    tab.click("Discard")
    expect tab.count(css("dialog")) == 0
  })
}
