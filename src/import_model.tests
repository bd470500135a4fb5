// Draws a book and a file, and compares the preview and what's saved with a plain model of
// NOTES.md.
import calls { Edit, Seen }
import email { Email }
import server/scenarios { TestClient, kill, start, wait }
import ./fixtures {
  Book, add_candidate, candidate_id_of, day, erase_after_declining, erase_entry, import_file,
  import_header, invited, note_answer, previewed, private_file, record_result, saved_rows,
  set_address, start_book, taken,
}
import ./imports { Imported }
import ./main { play }
import ./results
import ./rows { Consent, Outcome, ResultDetails }
import ./candidates

type Who = ana | bo
type Start = absent | erased | edited_off | present(Consent)

// With so few values, results often share a day.
data Taken { is_coding: Bool, outcome: Outcome, is_recent: Bool }
data Line { who: Who, said: Consent, taken: Taken? }
data Earlier { who: Who, taken: Taken, is_anns: Bool }

type Lines = List<Line> where it.size <= 10
type Earliers = List<Earlier> where it.size <= 4

fn address_of(who: Who) -> Text { "{who.name}@example.com" }

fn Taken.assessment(self) -> Str {
  if @is_coding { "Coding" } else { "Screening" }
}

fn Taken.day(self) -> Str {
  if @is_recent { "2027-02-03" } else { "2026-11-05" }
}

fn Taken.cells(self) -> Text { "{@assessment()},{@outcome.name},{@day()}" }

fn Line.text(self) -> Text {
  answer = if @said is :unasked { "" } else { @said.name }
  "\n{@who.name},{address_of(@who)},{answer},{@taken.map(it => it.cells()) else ",,"}"
}

// ## The model

data Model { starts: List<Start>, earlier: List<Earlier>, lines: List<Line> }

fn Model.is_remembered(self, who: Who) -> Bool { @starts[Int(who)] is :erased | :edited_off }

fn Model.old_answer(self, who: Who) -> Consent? {
  if @starts[Int(who)] is :present(consent) { consent } else { none }
}

fn Model.new_answer(self, who: Who) -> Consent? {
  before = @old_answer(who) else :unasked
  said = @lines.filter(line => line.who == who).map(line => line.said)
  if said.has(:declined) and before is not :declined { return :declined }
  if said.has(:agreed) and before is :unasked { :agreed } else { none }
}

fn Model.people(self) -> List<Who> {
  var found = List<Who>()
  for line in @lines {
    if not found.has(line.who) and not @is_remembered(line.who) { found.push(line.who) }
  }

  found
}

fn Model.skip_reason(self, at: Size) -> Str? {
  who = @lines[at].who
  if @is_remembered(who) { return "remembered_address" }
  taken = try @lines[at].taken
  failure = Taken { ..taken, outcome: :failed }
  in_book = @earlier.filter(it => it.who == who).map(it => it.taken)
  has_failure = in_book.has(failure) or @lines.any(it => it.who == who and it.taken == failure)
  if in_book.has(taken) { return "in_the_book" }
  if taken.outcome is :passed and has_failure { return "failure_that_day" }
  if @lines[..at].any(it => it.who == who and it.taken == taken) { return "in_an_earlier_row" }
  none
}

fn Model.added(self, who: Who) -> List<Taken> {
  var added = List<Taken>()
  for at, line in @lines {
    if line.who == who and line.taken is some(taken) and @skip_reason(at) is none {
      added.push(taken)
    }
  }

  added
}

fn Model.counts(self) -> Imported {
  Imported {
    people: @people().count(who => @old_answer(who) is none),
    answers: @people().count(who => @new_answer(who) is not none),
    results: Who.all.sum(who => @added(who).size),
  }
}

fn Model.preview(self) -> List<Text> {
  var shown = @people().map(who => {
    answer = @new_answer(who).map(said => ", {said.name}") else ""
    "{who.name}: {if @old_answer(who) is none { "new" } else { "Known" }}{answer}"
  })

  shown.push("{@counts().results} to add")
  for at in 0..@lines.size {
    if @skip_reason(at) is some(reason) { shown.push("{at + 2} {reason}") }
  }

  shown
}

// ## The server

fn set_up(book: Book, ann: TestClient, model: Model, who: Who) {
  match model.starts[Int(who)] {
    :absent => {}
    :erased => erase_after_declining(book, address_of(who))
    :edited_off => {
      id = add_candidate(book, "Moved", address: address_of(who))
      note_answer(book, id, :declined)
      set_address(book, id, "")
    }
    :present(consent) => {
      id = add_candidate(book, "Known", address: address_of(who))
      if consent is not :unasked { note_answer(book, id, consent) }
      for it in model.earlier.filter(other => other.who == who) {
        author = if it.is_anns { copy ann } else { copy book.rita }
        assessment_id = if it.taken.is_coding { book.coding } else { book.screening }
        record_result(author, id, assessment_id, it.taken.outcome, it.taken.day())
      }
    }
  }
}

fn expect_saved(book: Book, model: Model, who: Who) {
  files = book.rita.send(Server.candidates.list()).map(it => private_file(book, it.profile.id))
  theirs = files.filter(file => file.details.email == Email.read(address_of(who)))
  expect theirs.size
    == if model.old_answer(who) is not none or model.people().has(who) { 1 } else { 0 }
  file = theirs.first() else return
  expect file.answer.consent == (model.new_answer(who) else (model.old_answer(who) else :unasked))
  expect (file.answer.noted_on == day("2027-03-02")) == (model.new_answer(who) is not none)

  // Only an author may edit a result, so that shows which are Rita's.
  saved = book.rita.send(Server.results.of_candidate(file.id))
    .sorted_by(it => it.shown.id[..])
    .map(it => {
      ("{it.assessment},{it.shown.details.outcome.name},{it.shown.details.held_on}", it.may_edit)
    })

  kept = model.earlier.filter(it => it.who == who).map(it => (it.taken.cells(), not it.is_anns))
  expect saved == kept + model.added(who).map(taken => (taken.cells(), true))
}

test "an import saves what it previewed, as a plain model says, and a second changes nothing" (
  starts: (Start, Start),
  earlier: Earliers,
  lines: Lines,
) with scenarios {
  set_time_limit(2m)
  play(() => {
    (book, (ann, _)) = (start_book(), invited("ann"))
    var model = Model { starts: [starts.0, starts.1], earlier: [], lines }
    model.earlier = earlier.filter(it => model.old_answer(it.who) is not none)
    for who in Who.all { set_up(book, ann, model, who) }
    wait(24h)

    (file, before) = (import_header + lines.map(line => line.text()).join(""), saved_rows())
    expect previewed(book, file) == model.preview() and saved_rows() == before
    expect import_file(book.rita, file) == model.counts()
    for who in Who.all { expect_saved(book, model, who) }

    after = saved_rows()
    expect import_file(book.rita, file) == Imported { people: 0, answers: 0, results: 0 }
    expect saved_rows() == after
  })
}

// ## One sheet, imported again and again

// A step acts on the result or the row at this place, counting round from the first.
type Place = Int where 0 <= it <= 3

type Step =
  | import_sheet
  | add_row(Taken)
  | drop_row(Place)
  | correct(Place, Taken)
  | delete(Place)
  | type_in(Taken)
  | erase
  | restart

// Bo's rows in the sheet, his results in the book, and all that imports have added to his entry.
data Ledger { rows: List<Taken>, in_book: List<Taken> = [], imported: List<Taken> = [] }

fn Ledger.skip_reason(self, at: Size) -> Str? {
  taken = @rows[at]
  failure = Taken { ..taken, outcome: :failed }
  if @in_book.has(taken) { return "in_the_book" }
  if @imported.has(taken) { return "imported_before" }
  if taken != failure and (@in_book + @rows).has(failure) { return "failure_that_day" }
  if @rows[..at].has(taken) { "in_an_earlier_row" } else { none }
}

fn Ledger.added(self) -> List<Taken> {
  var added = List<Taken>()
  for at, taken in @rows {
    if @skip_reason(at) is none { added.push(taken) }
  }

  added
}

fn Ledger.preview(self) -> List<Text> {
  var shown: List<Text> = ["bo: bo", "{@added().size} to add"]
  for at in 0..@rows.size {
    if @skip_reason(at) is some(reason) { shown.push("{at + 3} {reason}") }
  }

  shown
}

const bo_alone = "{import_header}\nbo,bo@example.com,,,,"

fn Ledger.file(self) -> Text {
  bo_alone + @rows.map(taken => Line { who: :bo, said: :unasked, taken }.text()).join("")
}

fn Taken.details(self, book: Book) -> ResultDetails {
  taken(if @is_coding { book.coding } else { book.screening }, @outcome, @day())
}

// This takes the step on the server too.
fn Ledger.take_step(edit self, book: Book, step: Step) {
  (rita, bo) = (copy book.rita, candidate_id_of(book, "bo"))
  saved =
    rita.send(Server.results.of_candidate(bo)).map(it => copy it.shown).sorted_by(it => it.id[..])
  expect saved.map(it => copy it.details) == @in_book.map(taken => taken.details(book))
  match step {
    :import_sheet => {
      added = @added()
      expect import_file(rita, @file()).results == added.size
      @in_book += added
      @imported += added
    }
    :add_row(taken) => @rows.push(taken)
    :drop_row(place) => if not @rows.is_empty() { _ = @rows.remove(place % @rows.size) }
    :correct(place, taken) => if not saved.is_empty() {
      shown = saved[place % saved.size]
      _ = rita.send(
        Server.results.update(bo, shown.id, Edit.of(shown.details, taken.details(book)))
      )
      @in_book[place % saved.size] = taken
    }
    :delete(place) => if not saved.is_empty() {
      rita.send(Server.results.delete(Seen.of(saved[place % saved.size])))
      _ = @in_book.remove(place % saved.size)
    }
    :type_in(taken) => {
      rita.send(Server.results.record(bo, taken.details(book)))
      @in_book.push(taken)
    }
    :erase => {
      erase_entry(book, bo)
      _ = import_file(rita, bo_alone)
      self = Ledger { rows: @rows }
    }
    :restart => {
      kill()
      start([])
    }
  }
}

type Rows = List<Taken> where 1 <= it.size <= 4
type Steps = List<Step> where it.size <= 10

test "no import adds a result to an entry twice, whatever was done to the first" (
  rows: Rows,
  steps: Steps,
) with scenarios {
  set_time_limit(2m)
  play(() => {
    book = start_book()
    _ = import_file(book.rita, bo_alone)
    var ledger = Ledger { rows }
    for step in [Step.import_sheet] + steps + [:delete(0), :import_sheet, :restart] {
      ledger.take_step(book, step)
      expect previewed(book, ledger.file()) == ledger.preview()
    }
  })
}
