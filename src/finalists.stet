// The people and results that a spreadsheet's rows describe, held to the same limits as a form's.
import email { Email }
import time { Date }
import unicode
import ../share/text_limits { max_line, max_name, max_notes }
import ./office
import ./rows { Consent, Line, Name, Notes, Outcome, ResultDetails }
import ./sheet { Column, Problem, Row, quoted }

// All that the rows with one address say. `said` is :unasked if none of them has an answer.
pub data Finalist {
  rows: List<Int> = [],
  name: Name,
  headline: Line = "",
  phone: Line = "",
  notes: Notes = "",
  said: Consent = :unasked,
}

pub data RowResult { row: Int, address: Email, details: ResultDetails }

// Both are in the file's order.
pub data Finalists { people: Map<Email, Finalist> = Map(), results: List<RowResult> = [] }

// `assessment_ids` is by each name's `unicode.name_key`. What's at fault is left out of the answer.
pub fn read(
  rows: [Row],
  assessment_ids: Map<Text, Text>,
  today: Date,
  edit problems: List<Problem>,
) -> Finalists {
  var found = Finalists {}
  for row in rows {
    var cells = Cells { row }
    found.add_row(edit cells, assessment_ids, today)
    problems.append(cells.problems)
  }

  found
}

fn Finalists.add_row(edit self, edit cells: Cells, assessment_ids: Map<Text, Text>, today: Date) {
  // Every cell is read first, so that all of the row's problems are listed.
  who = (cells.name(), cells.address())
  (headline, phone) = (cells.line(:headline), cells.line(:phone))
  (notes, said) = (cells.notes(:private_notes), cells.answer())
  taken = cells.result(assessment_ids, today)
  (some(name), some(address)) = who else return

  edit person = @people.get_or_insert(address, Finalist { name })
  if unicode.name_key(name) != unicode.name_key(person.name) {
    first = "Row {person.rows[0]} has this address with another name"
    cells.refuse(:full_name, "{first}, {quoted(person.name)}.")
  }

  person.rows.push(cells.row.number)
  if person.headline.is_empty() { person.headline = headline }
  if person.phone.is_empty() { person.phone = phone }
  if person.notes.is_empty() { person.notes = notes }
  person.said = combined(person.said, said)
  if taken is some(details) {
    @results.push(RowResult { row: cells.row.number, address, details })
  }
}

// What an answer becomes after a row's, whether the earlier one is the book's or another row's.
pub table combined(earlier: Consent, said: Consent) -> Consent {
  _        | :declined => :declined
  :unasked | :agreed   => :agreed
  _        | _         => earlier
}

// ## One row's cells

// Each method that reads a cell also notes what's wrong with it.
data Cells { row: read Row, problems: List<Problem> = [] }

fn Cells.refuse(edit self, column: Column, message: Str) {
  @problems.push(@row.problem(column, message))
}

fn Cells.required(edit self, column: Column, if_blank: Str) -> Text? {
  if not @row.cells.has(column) { @refuse(column, if_blank) }
  @row.cells.get(column)
}

fn too_long(limit: Int) -> Text { "Keep this to {limit.with_commas()} characters." }

fn Cells.name(edit self) -> Name? {
  name = Name.of(try @required(:full_name, "Every row needs a name."))
  if name is none { @refuse(:full_name, too_long(max_name)) }
  name
}

fn Cells.address(edit self) -> Email? {
  cell = try @required(:email, "Every row needs an email address.")
  address = Email.read(cell)
  if address is none { @refuse(:email, "{quoted(cell)} isn't an email address.") }
  address
}

fn Cells.line(edit self, column: Column) -> Line {
  if Line.of(@row.cells.get(column) else "") is some(line) { return line }
  @refuse(column, too_long(max_line))
  ""
}

fn Cells.notes(edit self, column: Column) -> Notes {
  if Notes.of(@row.cells.get(column) else "") is some(notes) { return notes }
  @refuse(column, too_long(max_notes))
  ""
}

fn Cells.answer(edit self) -> Consent {
  cell = @row.cells.get(:answer) else return :unasked
  if Consent.from_name(unicode.name_key(cell)) is some(said) and said is not :unasked {
    return said
  }

  @refuse(:answer, "{quoted(cell)} isn't an answer. Write agreed or declined, or leave it blank.")
  :unasked
}

const result_columns: List<Column> = [:assessment, :outcome, :date, :result_notes]

fn Cells.result(edit self, assessment_ids: Map<Text, Text>, today: Date) -> ResultDetails? {
  if not result_columns.any(column => @row.cells.has(column)) { return none }
  (assessment_id, outcome, held_on) = (@assessment(assessment_ids), @outcome(), @date(today))
  notes = @notes(:result_notes)
  ResultDetails {
    assessment_id: try assessment_id,
    outcome: try outcome,
    held_on: try held_on,
    notes,
  }
}

fn Cells.assessment(edit self, ids: Map<Text, Text>) -> Text? {
  cell = try @required(:assessment, "A result needs an assessment.")
  id = ids.get(unicode.name_key(cell))
  if id is none {
    @refuse(:assessment, "The book has no assessment called {quoted(cell)}.")
  }

  id
}

fn Cells.outcome(edit self) -> Outcome? {
  cell = try @required(:outcome, "A result needs an outcome, which is passed or failed.")
  outcome = Outcome.from_name(unicode.name_key(cell))
  if outcome is none {
    @refuse(:outcome, "{quoted(cell)} isn't an outcome. Write passed or failed.")
  }

  outcome
}

fn Cells.date(edit self, today: Date) -> Date? {
  cell = try @required(:date, "A result needs a date.")
  day = read_date(cell) else {
    @refuse(:date, "{quoted(cell)} isn't a date. Write it as 2026-03-31 or 31/03/2026, day first.")
    return none
  }

  fault = office.fault_of(day, today) else return day
  @refuse(:date, "{quoted(cell)} {fault}")
  none
}

// It needs every digit, since a month-first spreadsheet is the kind that leaves out the zeros.
fn read_date(cell: Str) -> Date? {
  [day, month, year] = cell.split('/').list() else return Date.parse(cell)
  Date.parse("{year}-{month}-{day}")
}
