// Reads a spreadsheet that was saved as CSV, and finds its cells by their headings.
import calls
import csv
import unicode
import ../share/import_limits { max_rows }

// No spreadsheet is this wide, and a row of millions of empty cells wouldn't fit in memory.
const max_cells = 20_000

pub table Column | heading: Str    | is_required: Bool {
  full_name      | "name"          | true
  email          | "email"         | true
  headline       | "headline"      | false
  phone          | "phone"         | false
  private_notes  | "private notes" | false
  answer         | "answer"        | false
  assessment     | "assessment"    | false
  outcome        | "outcome"       | false
  date           | "date"          | false
  result_notes   | "result notes"  | false
}

// `row` is the spreadsheet's number for it. `column` is a heading, or letters if there's none.
pub data Problem { row: Int, column: Text, message: Text }

// It has just the cells that aren't blank, without the spaces around them.
pub data Row { number: Int, cells: Map<Column, Text> }

pub fn Row.problem(self, column: Column, message: Str) -> Problem {
  Problem { row: @number, column: column.heading, message }
}

// Gives the rows after the header, apart from empty ones. It fails if the whole file is at fault.
pub fn read(bytes: [u8], edit problems: List<Problem>) -> List<Row> {
  text = decode(bytes)
  separator = separator_in(text)
  repaired = csv.repair(text, separator, csv.Leniency { trim_around_quotes: true })
  var reader = csv.reader(repaired, separator)
  reader.max_cells = max_cells

  var header = Header {}, rows = List<Row>()
  while next_row(edit reader, header, edit problems) {
    if header.headings.is_empty() {
      header = read_header(reader.row_number, reader.row, edit problems)
      if not header.has_required_columns() { break }
    } else if rows.size == max_rows {
      fail calls.invalid("A file can have at most {max_rows.with_commas()} rows after its header.")
    } else {
      rows.push(header.read_row(reader.row_number, reader.row, edit problems))
    }
  }

  if header.headings.is_empty() and problems.is_empty() {
    fail calls.invalid("That file is empty.")
  }

  rows
}

// A cell as a message quotes it.
pub fn quoted(cell: Str) -> Text { "“{excerpt(cell)}”" }

fn excerpt(cell: Str) -> Text {
  start = cell.first_bytes(120)
  if start.size < cell.size { "{start}…" } else { start }
}

// ## From bytes to cells

// Windows-1252 is Latin-1, but for these, which are its bytes from 0x80 to 0x9f.
const windows_extras: List<Char> =
  "€\u{81}‚ƒ„…†‡ˆ‰Š‹Œ\u{8d}Ž\u{8f}\u{90}‘’“”•–—˜™š›œ\u{9d}žŸ".chars.list()

fn decode(bytes: [u8]) -> Text {
  // A workbook and UTF-16 both have zeros, and would otherwise be read as Windows-1252.
  if bytes.has(0) {
    fail calls.invalid("That isn't a CSV file. Save the sheet as CSV UTF-8.")
  }

  if bytes.utf8() is some(text) { return text }

  var text = ""
  for byte in bytes {
    text.push_char(if 0x80 <= byte <= 0x9f { windows_extras[byte - 0x80] } else { Char(byte) })
  }

  text
}

// The header has the first one, so nothing that's written in the rows can mislead this.
fn separator_in(text: Str) -> csv.Separator {
  var is_quoted = false
  for byte in text.bytes {
    if byte == '"' { is_quoted = not is_quoted }
    if is_quoted { continue }
    if byte == ',' { return ',' }
    if byte == ';' { return ';' }
  }

  ','
}

// Moves to the next row that isn't empty. There's no telling where one starts after a broken quote.
fn next_row(edit reader: csv.Reader, header: Header, edit problems: List<Problem>) -> Bool {
  loop {
    has_row = reader.next() catch e {
      column = header.label(max(reader.row.size - 1, 0))
      message = "The file can't be read past here, because {e.kind.message()}."
      problems.push(Problem { row: reader.row_number, column, message })
      return false
    }

    if not has_row { return false }
    if reader.row.any(cell => not unicode.trim(cell).is_empty()) { return true }
  }
}

// ## The header

// `columns` has the ones that are understood, by their positions.
data Header { headings: List<Text> = [], columns: Map<Int, Column> = Map() }

fn read_header(row: Int, cells: [Text], edit problems: List<Problem>) -> Header {
  var header = Header { headings: cells.map(cell => excerpt(unicode.trim(cell))) }
  for at, heading in header.headings {
    if heading.is_empty() { continue }
    key = unicode.name_key(heading)
    column = Column.all.first_where(it => it.heading == key) else {
      problems.push(Problem { row, column: heading, message: "An import has no such column." })
      continue
    }

    if header.has(column) {
      problems.push(Problem { row, column: heading, message: "This column is repeated." })
    } else {
      header.columns[at] = column
    }
  }

  for column in Column.all {
    if column.is_required and not header.has(column) {
      problems.push(Problem { row, column: column.heading, message: "This column is missing." })
    }
  }

  header
}

fn Header.has(self, wanted: Column) -> Bool { @columns.any((_, column) => column == wanted) }

fn Header.has_required_columns(self) -> Bool {
  Column.all.all(column => not column.is_required or @has(column))
}

fn Header.has_heading(self, at: Size) -> Bool {
  at < @headings.size and not @headings[at].is_empty()
}

fn Header.label(self, at: Size) -> Text {
  if @has_heading(at) { @headings[at] } else { letters(at) }
}

// A spreadsheet's name for a column: A to Z, and then AA.
fn letters(at: Size) -> Text {
  var name = "", rest = at + 1
  while rest > 0 {
    name = "{Char(u8((rest - 1) % 26) + 'A')}{name}"
    rest = (rest - 1) / 26
  }

  name
}

fn Header.read_row(self, number: Int, cells: [Text], edit problems: List<Problem>) -> Row {
  var row = Row { number, cells: Map() }, has_stray_cell = false
  for at, written in cells {
    cell = unicode.trim(written)
    if cell.is_empty() { continue }
    if @columns.get(at) is some(column) { row.cells[column] = cell }

    // One problem stands for all of a row's stray cells, which a single separator can cause.
    if not @has_heading(at) and not has_stray_cell {
      has_stray_cell = true
      message = "{quoted(cell)} is in a column that has no heading."
      problems.push(Problem { row: number, column: letters(at), message })
    }
  }

  row
}
