import ./fixtures { described }

// Each row as its number and its cells, and then each problem.
fn reading(bytes: [u8]) -> List<Text> {
  var problems = List<Problem>()
  rows = read(bytes, edit problems).map(row => {
    "{row.number} {Column.all.filter_map(column => copy row.cells.get(column)).join("|")}"
  })

  rows + described(problems)
}

test "columns are found in any order and case, whichever separator and line ends the file has" {
  lines = [
    "Private Notes, EMAIL ,name",
    " \"a, b; c\" ,ana@example.com,\u{a0}Ana ",
    ",bo@example.com",
  ]
  (separator, line_end) = (each(",", ";"), each("\n", "\r\n", "\r"))
  text = each("", "\u{feff}") + lines.join(line_end).replace(",", separator) + each("", line_end)
  expect reading(text) == ["2 Ana|ana@example.com|a{separator} b; c", "3 bo@example.com"]
}

test "commas in the rows don't hide that the header has semicolons" {
  expect reading("name;email\nSouza, Maria, Dr.;m@example.com")
    == ["2 Souza, Maria, Dr.|m@example.com"]
  expect reading("\"a, b\";name;email") == ["1 a, b: An import has no such column."]
}

test "rows are numbered as the spreadsheet does, through empty ones and line breaks in cells" {
  expect reading("\n;;\nname;email\n\"Ana\nLima\";a\n ; \n\nBo;b\n;;\n")
    == ["4 Ana\nLima|a", "7 Bo|b"]
}

test "a file that isn't UTF-8 is Windows-1252" {
  bytes = concat(["name,email\nJo", [0xe3], "o ", [0x80, 0x8a, 0x92, 0x96, 0x9f, 0xff]])
  expect reading(bytes) == ["2 João €Š’–Ÿÿ"]
  expect windows_extras.size == 32
}

test "an unknown, repeated or missing column is a problem" {
  expect reading("name,anwser,email,Name\nAna,agreed,a,Bo")
    == ["2 Ana|a", "1 anwser: An import has no such column.", "1 Name: This column is repeated."]
  expect reading("name,e-mail\nAna,a")
    == ["1 e-mail: An import has no such column.", "1 email: This column is missing."]
}

test "a column with no heading is only a problem where it's filled in" {
  expect reading("name,,email,\nAna,,a,,\nBo,x,b\nCy,,c,,y,z") == [
    "2 Ana|a",
    "3 Bo|b",
    "4 Cy|c",
    "3 B: “x” is in a column that has no heading.",
    "4 E: “y” is in a column that has no heading.",
  ]

  expect [0, 25, 26, 701, 702].map(at => letters(at)) == ["A", "Z", "AA", "ZZ", "AAA"]
}

test "a broken quote is a problem, with its row and column" {
  unclosed = "The file can't be read past here, because a quote isn't closed."
  expect reading("name,email\n\"Ana\nLima\",a\nBo,\"b\nCy,c")
    == ["2 Ana\nLima|a", "3 email: {unclosed}"]
  expect reading("\"name,email") == ["1 A: {unclosed}"]
}

test "a file that's empty, or isn't text, is refused" {
  expect reading(each("", "\u{feff}", ";;\n \n")) fails e and e.message == "That file is empty."
  expect reading(concat(["PK", [3, 4, 20, 0]])) fails e
    and e.message.starts_with("That isn't a CSV file.")
}

test "a file has up to 20,000 rows after its header, not counting empty ones" {
  set_time_limit(2m)
  full = "name,email\n" + "Ana,a\n,\n".repeat(20_000)
  var problems = List<Problem>()
  expect read(full, edit problems).size == 20_000 and problems.is_empty()
  expect reading(full + "Bo,b") fails e
    and e.message == "A file can have at most 20,000 rows after its header."
}

type Piece = comma | semicolon | quote | line_break | letter

test "any note that a spreadsheet saves is read back whole" (pieces: List<Piece>) {
  note = "<{pieces.map(piece => [",", ";", "\"", "\r\n", "ã"][Int(piece)]).join("")}>"
  var file = csv.Writer.for_programs(if each(false, true) { ';' } else { ',' })
  file.write_row(["name", "result notes", "email"])
  file.write_row(["Ana", note, "a"])
  file.write_row(["Bo", "", "b"])
  expect reading(file.take_text()) == ["2 Ana|a|{note}", "3 Bo|b"]
}
