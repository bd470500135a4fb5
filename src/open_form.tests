// What becomes of an open form when it's dismissed, or someone else changes the book behind it.
import calls { Edit, Seen }
import test_tabs { BrowserTab, css }
import server/scenarios { stored_rows, wait }
import ./assessments
import ./fixtures {
  Book, account_id_of, add_candidate, add_opening, candidate_names, close_backend, erase_entry,
  invited, note_answer, record_result, start_book, terms,
}
import ./main { play }
import ./openings
import ./pipeline
import ./rows
import ./offers
import ./people

with scenarios, test_tabs

// Ann has chosen Fail on João's Coding form, and hasn't saved it. This also gives his id.
fn failing_joao(book: Book, notes: Str) -> (BrowserTab, Text) {
  joao = add_candidate(book, "João")
  book.rita.send(Server.pipeline.pick_up(joao, book.backend))
  tab = invited("ann").0.open_tab("/interviews")
  tab.click("Record Coding for João")
  tab.click("Fail")
  if notes != "" { tab.type("Notes for the team", notes) }
  (tab, joao)
}

test "a failure is saved, though its candidate was stopped or the opening closed meanwhile" {
  play(() => {
    book = start_book()
    (tab, joao) = failing_joao(book, "Gave up")
    stage = each(pipeline.Stage.stopped, :opening_closed)
    if stage is :stopped {
      book.rita.send(Server.pipeline.stop(joao, book.backend))
    } else {
      close_backend(book)
    }

    wait(5s)
    expect tab.count(css(".people-rows > li")) == 0 and tab.count(css("dialog")) == 1
    expect tab.is_checked("Fail") and tab.value("Notes for the team") == "Gave up"
    tab.click("Save")
    expect tab.count(css("dialog")) == 0

    tab.visit("/candidates/{joao}")
    expect tab.texts(css(".results .badge, .results strong, .results small, .results .notes"))
      == ["Failed", "Coding", "Mar 1, 2027 · ann · Counts through Mar 1, 2028", "Gave up"]
    expect book.rita.send(Server.pipeline.of_candidate(joao)).map(it => it.stage) == [stage]
  })
}

test "an interviewer is told that a result can't be saved for someone who was just erased" {
  play(() => {
    book = start_book()
    (tab, joao) = failing_joao(book, each("", "Gave up"))
    erase_entry(book, joao)
    wait(5s)
    expect tab.texts(css("dialog [role=alert]"))
      == ["João is no longer in the book, so this can't be saved."]
    tab.click("Save")
    expect tab.texts(css(".form-error")) == ["That candidate isn't in the book."]
    expect tab.is_checked("Fail") and stored_rows("results").is_empty()
  })
}

// ## Every form

table Kind   | field: Str                | saved_in: Str {
  result     | "Notes for the team"      | "results"
  offer      | "Terms, or their reasons" | "offers"
  assessment | "What it takes to pass"   | "assessments"
  candidate  | "Private notes"           | "contacts"
  opening    | "Job title"               | "openings"
  invitation | "Their name"              | "names"
}

// Each is opened by `button`, after going to `screen` and following any `link` there.
table Form              | kind: Kind  | screen: Str    | link: Str | button: Str {
  interviews_result     | :result     | "/interviews"  | ""        | "Record Design for Ana"
  interviews_offer      | :offer      | "/interviews"  | ""        | "Record offer to Ana for Backend"
  interviews_terms      | :offer      | "/interviews"  | ""        | "Edit Ana's offer for Mobile"
  interviews_correction | :result     | "/interviews"  | ""        | "Edit the Coding result of Feb 1, 2027"
  applicant_result      | :result     | "/"            | "Backend" | "Record Design for Ana"
  applicant_offer       | :offer      | "/"            | "Backend" | "Record offer to Ana for Backend"
  suggestion_terms      | :offer      | "/"            | "Mobile"  | "Edit Ana's offer for Mobile"
  opening               | :opening    | "/"            | "Backend" | "Edit opening"
  offers_terms          | :offer      | "/offers"      | ""        | "Edit Ana's offer for Mobile"
  assessment            | :assessment | "/assessments" | ""        | "Edit Coding"
  candidate             | :candidate  | "/candidates"  | "Ana"     | "Edit details"
  candidate_result      | :result     | "/candidates"  | "Ana"     | "Record a result"
  candidate_offer       | :offer      | "/candidates"  | "Ana"     | "Record an offer"
  candidate_correction  | :result     | "/candidates"  | "Ana"     | "Edit the Coding result of Feb 1, 2027"
  candidate_terms       | :offer      | "/candidates"  | "Ana"     | "Edit Ana's offer for Mobile"
  new_assessment        | :assessment | "/assessments" | ""        | "New assessment"
  new_opening           | :opening    | "/"            | ""        | "New opening"
  new_candidate         | :candidate  | "/candidates"  | ""        | "New candidate"
  invitation            | :invitation | "/people"      | ""        | "Invite an interviewer"
}

// Whether it's about something that's in the book already.
fn Form.has_subject(self) -> Bool {
  self is not :new_assessment | :new_opening | :new_candidate | :invitation
}

// Ana is being interviewed for Backend, has passed Coding, and hasn't answered an offer for Mobile.
data Desk { book: Book, ana: Text, mobile: Text, tab: BrowserTab }

// The tab is at the form's button.
fn desk_for(form: Form) -> Desk {
  book = start_book()
  (ana, mobile) = (add_candidate(book, "Ana"), add_opening(book.rita, "Mobile", [book.coding]))
  record_result(book.rita, ana, book.coding, :passed, "2027-02-01")
  book.rita.send(Server.pipeline.pick_up(ana, book.backend))
  book.rita.send(Server.offers.record(ana, mobile, terms(:pending)))

  tab = book.rita.open_tab(form.screen)
  if form.link != "" { tab.click(form.link) }
  Desk { book, ana, mobile, tab }
}

fn filling_in(form: Form) -> Desk {
  desk = desk_for(form)
  tab = desk.tab
  tab.click(form.button)
  if form is :candidate_result { tab.type("Assessment", "Design") }
  if form is :candidate_offer { tab.type("Opening", "Backend") }
  if form.kind is :result { tab.click("Fail") }
  tab.type(form.kind.field, "Typed")
  desk
}

// This takes Ana's rows out of every list that they can leave, and deletes nothing.
fn Desk.move_everything(self) {
  rita = @book.rita
  note_answer(@book, @ana, :declined)
  close_backend(@book)
  _ = rita.send(Server.offers.update(@ana, @mobile, Edit.of(terms(:pending), terms(:turned_down))))
  for number in 0..25 {
    id = add_candidate(@book, rows.Name.of("Person {number}") else never)
    record_result(rita, id, @book.coding, :passed, "2027-02-02")
    rita.send(Server.offers.record(id, @mobile, terms(:withdrawn, made_on: "2027-02-02")))
  }
}

fn Desk.delete_everything(self) {
  rita = @book.rita
  erase_entry(@book, @ana)
  for it in rita.send(Server.openings.list()) { rita.send(Server.openings.delete(Seen.of(it))) }
  for it in rita.send(Server.assessments.list()) {
    rita.send(Server.assessments.delete(Seen.of(it)))
  }
}

fn saved_with_typing(form: Form) -> List<Text> {
  stored_rows(form.kind.saved_in).map(row => copy row.value).filter(it => it.contains("Typed"))
}

test "a dialog that's dismissed asks before it drops what was typed, and only then" {
  set_time_limit(2m)
  play(() => {
    form = each(Form.all)
    tab = desk_for(form).tab
    tab.click(form.button)
    tab.press("escape")
    expect tab.count(css("dialog")) == 0

    tab.click(form.button)
    tab.type(form.kind.field, "Typed")
    tab.press("escape")
    expect tab.is_visible("Discard your changes?")
    tab.click("Keep editing")
    expect tab.value(form.kind.field) == "Typed"

    tab.press("escape")
    tab.click("Discard")
    expect tab.count(css("dialog")) == 0
  })
}

test "a form keeps what was entered and saves it, however the lists behind it change" {
  set_time_limit(2m)
  play(() => {
    form = each(Form.all.filter(it => it.has_subject()))
    desk = filling_in(form)
    desk.move_everything()
    wait(5s)
    tab = desk.tab
    expect tab.count(css("dialog")) == 1 and tab.value(form.kind.field) == "Typed"
    expect not tab.has_text(css("dialog"), "no longer in the book")
    tab.click("Save")

    // The first press only points out that the offer has been answered, and the second keeps that.
    edits_offer = form.button == "Edit Ana's offer for Mobile"
    if edits_offer { tab.click("Save") }
    expect tab.count(css("dialog")) == 0
    [saved] = saved_with_typing(form) else panic("it isn't saved just once")
    expect saved.contains("failed") == (form.kind is :result)
    expect saved.contains("turned_down") == edits_offer
  })
}

test "a form stays open and says so once what it's about has left the book" {
  set_time_limit(2m)
  play(() => {
    form = each(Form.all.filter(it => it.has_subject()))
    desk = filling_in(form)
    desk.delete_everything()
    wait(5s)
    tab = desk.tab
    expect tab.count(css("dialog")) == 1 and tab.value(form.kind.field) == "Typed"
    expect tab.has_text(
      css("dialog [role=alert]"),
      "no longer in the book, so this can't be saved.",
    )
    tab.click("Save")
    expect tab.count(css("dialog")) == 1 and saved_with_typing(form).is_empty()
    tab.click("Cancel")
    expect tab.count(css("dialog")) == 0
  })
}

test "a form closes when its screen is left, and doesn't come back with it" {
  play(() => {
    tab = filling_in(:candidate_result).tab
    tab.back()
    expect tab.address() == "/candidates" and tab.count(css("dialog")) == 0
    tab.forward()
    expect tab.count(css("dialog")) == 0 and tab.screen().contains("You had typed: “Typed”")
  })
}

const no_longer_a_recruiter = "You're no longer a recruiter, so that form can't be saved."

test "a recruiter who is demoted keeps only a result's form, and is told about any other" {
  set_time_limit(2m)
  play(() => {
    form = each(
      Form.candidate_result, :candidate_correction, :candidate_offer, :offers_terms, :candidate,
    )
    desk = filling_in(form)
    rita_id = copy desk.book.rita.send(Server.people.list())[0].id
    invited("di", :recruiter).0.send(Server.people.set_role(rita_id, :interviewer))
    wait(5s)
    is_kept = form.kind is :result
    expect desk.tab.count(css("dialog")) == if is_kept { 1 } else { 0 }
    expect desk.tab.is_visible(no_longer_a_recruiter) != is_kept
  })
}

test "a recruiter who is demoted keeps the form for a new candidate, but can't save it" {
  play(() => {
    (book, (di, _)) = (start_book(), invited("di", :recruiter))
    adding = book.rita.open_tab("/candidates")
    adding.click("New candidate")
    adding.type("Full name", "Zeca")
    editing = book.rita.open_tab("/assessments")
    editing.click("Edit Coding")
    editing.type("Name", "Pairing")
    di.send(Server.people.set_role(account_id_of(di, "rita"), :interviewer))
    wait(5s)
    expect editing.count(css("dialog")) == 0 and editing.is_visible(no_longer_a_recruiter)
    expect adding.value("Full name") == "Zeca" and not adding.is_visible(no_longer_a_recruiter)
    adding.click("Save")
    expect adding.texts(css(".form-error")) == ["Only the recruiter can do that."]
    expect candidate_names(book).is_empty()
  })
}
