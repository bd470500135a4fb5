import calls { Edit }
import server/scenarios { TestClient, anonymous, stored_rows, wait }
import ./age_limit
import ./candidates { CandidateDetails }
import ./fixtures {
  Book, add_candidate, book_of_four, candidate_id_of, close_backend, download_header,
  download_of_four, invited, lines_of, note_answer, pick_up, previewed, private_file, rename_coding,
  start_book, terms,
}
import ./main { play }
import ./rows { Line, Name, OpeningDetails }
import ./offers

with scenarios

fn edit_person(book: Book, old_name: Str, name: Name, phone: Line) {
  saved = private_file(book, candidate_id_of(book, old_name))
  change = Edit.of(saved.details, CandidateDetails { ..saved.details, name, phone })
  _ = book.rita.send(Server.candidates.update(saved.id, change))
}

fn downloaded(reader: TestClient, book: Book) -> Download {
  reader.send(Server.downloads.of_opening(book.backend))
}

fn lines_for(reader: TestClient, book: Book) -> List<Text> {
  lines_of(downloaded(reader, book).text)
}

test "the file has the suggestions, for Excel in Brazil, and the book is as it was" {
  play(() => {
    book = book_of_four()
    before = stored_rows()
    file = downloaded(book.rita, book)
    expect file.file_name == "Backend 2027-03-01.csv"
    expect file.text.replace("\"", "") == "\u{feff}{download_of_four.join("\r\n")}\r\n"
    expect stored_rows() == before
  })
}

test "those in the opening come first, and are all that a closed one has" {
  play(() => {
    book = book_of_four()
    for name in ["João Lima", "Bia Reis"] { pick_up(book, name) }
    book.rita.send(Server.pipeline.stop(candidate_id_of(book, "João Lima"), book.backend))
    note_answer(book, candidate_id_of(book, "João Lima"), :declined)
    expect lines_for(book.rita, book) == [
      download_header,
      "Bia Reis;;;Not asked;Interviewing;2;Too old 28/02/2026;Not taken",
      "João Lima;joao@example.com;;Declined;Stopped;1;Passed 10/01/2027;Failed 20/01/2027",
      download_of_four[1],
    ]

    close_backend(book)
    expect lines_for(book.rita, book) == [
      download_header,
      "João Lima;joao@example.com;;Declined;Opening closed;1;Passed 10/01/2027;Failed 20/01/2027",
      "Bia Reis;;;Not asked;Opening closed;2;Too old 28/02/2026;Not taken",
    ]
  })
}

test "the file follows the age limit, and the order of the opening's assessments" {
  play(() => {
    book = book_of_four()
    _ = book.rita.send(Server.age_limit.set(Edit.of(12, 13)))
    saved = book.rita.send(Server.openings.one(book.backend)).details
    swapped = OpeningDetails { title: "Backend", assessment_ids: [book.coding, book.screening] }
    _ = book.rita.send(Server.openings.update(book.backend, Edit.of(saved, swapped)))
    expect lines_for(book.rita, book) == [
      "name;email;phone;answer;status;left;Coding;Screening",
      "Maria Souza;maria@example.com;;Agreed;Suggested;0;Passed 03/02/2027;Passed 05/11/2026",
      "Bia Reis;;;Not asked;Suggested;1;Not taken;Passed 28/02/2026",
      "João Lima;joao@example.com;;Not asked;Suggested;1;Failed 20/01/2027;Passed 10/01/2027",
    ]
  })
}

test "someone who was hired isn't suggested in the file" {
  play(() => {
    book = book_of_four()
    book.rita.send(
      Server.offers.record(candidate_id_of(book, "Maria Souza"), book.backend, terms(:accepted))
    )
    expect lines_for(book.rita, book) == [download_header, download_of_four[2], download_of_four[3]]
  })
}

test "formulas and phone numbers get an apostrophe, and a name can't add a cell" {
  play(() => {
    book = book_of_four()
    edit_person(book, "Maria Souza", `Souza; "Mari"`, "+55 11 91234-5678")
    edit_person(book, "João Lima", "=1+1", "011912345678")
    rename_coding(book, "@Coding")
    table_read = csv.rows(downloaded(book.rita, book).text, ';')
    expect table_read.map(cells => cells.size) == [8, 8, 8, 8]
    expect table_read[0][7] == "'@Coding"
    expect table_read[1][..3] == [`Souza; "Mari"`, "maria@example.com", "'+55 11 91234-5678"]
    expect table_read[2][..3] == ["'=1+1", "joao@example.com", "'011912345678"]
  })
}

test "a sign gets an apostrophe in each kind of cell that's typed" {
  play(() => {
    book = start_book(needs: [:screening, :coding])
    typed = each("=A1", "@A1", "+1", "-1", "+55-11-91234-5678", "-2+3", "+,", "-€")
    _ = add_candidate(book, "Ana", address: "+ana@example.com")
    edit_person(book, "Ana", typed, typed)
    rename_coding(book, typed)
    [headed, ana] = csv.rows(downloaded(book.rita, book).text, ';') else never
    expect headed[7] == "'{typed}" and ana[..3] == ["'{typed}", "'+ana@example.com", "'{typed}"]
  })
}

test "a phone number is marked unless a spreadsheet would leave it alone" {
  play(() => {
    book = start_book(needs: [:screening, :coding])
    (typed, cell) = each(
      ("5511912345678", "'5511912345678"),
      ("3456-12", "'3456-12"),
      ("(11) 91234-5678", "'(11) 91234-5678"),
      ("11912345678", "11912345678"),
      ("ramal 12", "ramal 12"),
    )
    _ = add_candidate(book, "Ana")
    edit_person(book, "Ana", "Ana", typed)
    expect lines_for(book.rita, book)[1] == "Ana;;{cell};Not asked;Suggested;2;Not taken;Not taken"
  })
}

// What could start a formula or end a cell, and some text.
const pieces: List<Text> = [
  "=", "+", "-", "@", ";", ",", "\"", "'", "\t", "\r", "\n", " ", "1", "é",
]

type Typing = List<u8> where it.size <= 8

fn typed_as(typing: Typing) -> Text { typing.map(n => pieces[n % pieces.size]).join("") }

test "whatever is typed stays in its own cell, with only apostrophes added" (a: Typing, b: Typing) {
  (name, phone) = (typed_as(a), typed_as(b))
  reach = Reach { email: none, phone, consent: :agreed }
  person = ListedPerson { id: "1", name, status: :suggested, standings: [:untaken], reach }
  [headed, row] = csv.rows(spreadsheet([name], [person]), ';') else panic("it has two rows")
  expect headed.size == 7 and row.size == 7
  for (cell, typed) in [(headed[6], name), (row[0], name), (row[2], phone)] {
    // The library only takes off its own apostrophes, and not one from `with_sign_marked`.
    is_signed = typed.starts_with("+") or typed.starts_with("-")
    read_back = csv.unescape_formula(cell)
    expect read_back == typed or (is_signed and read_back == "'{typed}")
    expect cell.bytes.first() is not some('=' | '+' | '-' | '@' | '\t' | '\r' | '\n')
  }
}

test "with no candidates the file is its header, and a visitor gets none" {
  play(() => {
    (book, (ann, _)) = (start_book(needs: [:screening, :coding]), invited("ann"))
    for reader in [copy book.rita, ann] {
      expect downloaded(reader, book).text == "\u{feff}{download_header}\r\n"
    }

    expect anonymous().post_call(Server.downloads.of_opening(book.backend)).status() == 401
    expect book.rita.post_call(Server.downloads.of_opening("gone")).status() == 404
  })
}

test "an interviewer's file has no suggestions, contact details or answers" {
  play(() => {
    (book, (ann, _)) = (book_of_four(), invited("ann"))
    expect lines_for(ann, book) == [download_header]

    edit_person(book, "João Lima", "João Lima", "11912345678")
    for name in ["João Lima", "Bia Reis"] { pick_up(book, name) }
    note_answer(book, candidate_id_of(book, "João Lima"), :declined)
    expect lines_for(ann, book) == [
      download_header,
      "João Lima;;;;Interviewing;1;Passed 10/01/2027;Failed 20/01/2027",
      "Bia Reis;;;;Interviewing;2;Too old 28/02/2026;Not taken",
    ]
  })
}

test "the file is named for the day in São Paulo" {
  play(() => {
    book = start_book(needs: [:screening, :coding])
    wait(17h)
    expect downloaded(book.rita, book).file_name == "Backend 2027-03-01.csv"
    wait(1h)
    expect downloaded(book.rita, book).file_name == "Backend 2027-03-02.csv"
  })
}

test "Import doesn't take the file" {
  play(() => {
    book = book_of_four()
    problems = previewed(book, downloaded(book.rita, book).text)
    expect problems[0] == "1 status: An import has no such column."
  })
}
