// Importing someone new who has the name of someone in the book.
import email { Email }
import server/scenarios
import ./access { fake_recruiter }
import ./fixtures {
  add_candidate, candidate_id_of, candidate_names, csv_file, day, described, import_file,
  import_header, note_answer, previewed, private_file, put_address, put_answer, put_candidate,
  sample_state, seal_of, set_address, start_book, suggested,
}
import ./import_plan
import ./main { play }
import ./rows { Consent, Name }
import ./imports

const advice = "Make the addresses agree, or add this person by hand first if they're someone else."

fn declined_in_book(row: Int, name: Str) -> Text {
  "{row} name: The book has a “{name}” who declined further contact, and this one hasn't. {advice}"
}

fn declined_in_file(row: Int, name: Str) -> Text {
  "{row} name: The book has a “{name}” who hasn't declined further contact, and this one has. {advice}"
}

const marias_file = "{import_header}\nMaria Souza,maria@example.com,agreed,,,"

test "an old sheet doesn't bring back someone who declined after their address was changed"
    with scenarios {
  play(() => {
    book = start_book(needs: [:screening, :coding])
    _ = import_file(book.rita, marias_file)
    maria = candidate_id_of(book, "Maria Souza")
    set_address(book, maria, "maria2@example.com")
    name = each("Maria Souza", "MARIA SOUZA")
    file = marias_file.replace("Maria Souza", name)
    earlier_seal = seal_of(book.rita, file)
    note_answer(book, maria, :declined)
    expect previewed(book, file) == [declined_in_book(2, name)]
    expect book.rita.send(Server.imports.save(csv_file(file), earlier_seal)) fails e
      and e.code == "preview_changed"

    _ = import_file(book.rita, file.replace("maria@", "maria2@"))
    expect private_file(book, maria).answer.consent is :declined
    expect candidate_names(book) == ["Maria Souza"] and suggested(book, book.backend).is_empty()
  })
}

test "a row for a remembered address is only skipped, whoever has its name" with scenarios {
  play(() => {
    book = start_book()
    _ = import_file(book.rita, marias_file)
    maria = candidate_id_of(book, "Maria Souza")
    note_answer(book, maria, :declined)
    set_address(book, maria, "maria2@example.com")
    expect previewed(book, marias_file) == ["0 to add", "2 remembered_address"]
  })
}

test "an imported refusal doesn't miss someone who is in the book with no address" with scenarios {
  play(() => {
    book = start_book()
    (bia, file) = (add_candidate(book, "Bia"), "{import_header}\nBia,bia@example.com,declined,,,")
    expect previewed(book, file) == [declined_in_file(2, "Bia")]
    set_address(book, bia, "bia@example.com")
    _ = import_file(book.rita, file)
    expect candidate_names(book) == ["Bia"] and private_file(book, bia).answer.consent is :declined
  })
}

test "a namesake of someone who declined is one problem, until they're added by hand"
    with scenarios {
  play(() => {
    book = start_book(needs: [:screening, :coding])
    first = add_candidate(book, "José Silva", address: "jose1@example.com")
    note_answer(book, first, :declined)
    file = """
      {import_header}
      José Silva,jose2@example.com,,Coding,passed,05/11/2026
      José Silva,jose2@example.com,agreed,,,
      """

    expect previewed(book, file) == [declined_in_book(2, "José Silva")]
    second = add_candidate(book, "José Silva", address: "jose2@example.com")
    _ = import_file(book.rita, file)
    expect [first, second].map(id => private_file(book, id).answer.consent) == [:declined, :agreed]
    expect suggested(book, book.backend) == ["José Silva 1"]  // He has only Screening left.
  })
}

test "a namesake is listed after its row's other problems, and before the next row's"
    with scenarios {
  play(() => {
    book = start_book(needs: [:coding])
    note_answer(book, add_candidate(book, "Maria"), :declined)
    file = """
      {import_header}
      Maria,maria@example.com,maybe,Coding,passed,31/12/1999
      Bo,,,,,
      """

    expect previewed(book, file) == [
      "2 answer: “maybe” isn't an answer. Write agreed or declined, or leave it blank.",
      "2 date: “31/12/1999” is before 1 January 2000. Check its year.",
      declined_in_book(2, "Maria"),
      "3 email: Every row needs an email address.",
    ]
  })
}

// ## A plain model

// The first two are one name, and the last is another, since accents count.
table Spelling | name: Name    | is_jose: Bool {
  usual        | "José Silva"  | true
  shouted      | " JOSÉ SILVA" | true
  unaccented   | "Jose Silva"  | false
}

// An entry and a row have the same address when they have the same number.
type Number = Int where 0 <= it <= 3
type Entries = List<(Spelling, Consent)> where it.size <= 3
type Lines = List<(Number, Consent)> where it.size <= 5

test "a file has a problem for just the new people whom a namesake's answer is at odds with" (
  entries: Entries,
  spellings: (Spelling, Spelling, Spelling, Spelling),
  lines: Lines,
) {
  var db = sample_state()
  for number, (spelling, consent) in entries {
    (id, address) = ("{number}", Email.read("{number}@example.com"))
    put_candidate(edit db, id, spelling.name)
    put_address(edit db, id, address)
    put_answer(edit db, id, consent)
  }

  spelled = [spellings.0, spellings.1, spellings.2, spellings.3]
  var file = Text("name,email,answer"), expected = List<Text>()
  for at, (number, said) in lines {
    (name, is_jose) = (Text(spelled[number].name.trim()), spelled[number].is_jose)
    file += "\n{name},{number}@example.com,{if said is :unasked { "" } else { said.name }}"
    if number < entries.size or lines[..at].any(it => it.0 == number) { continue }
    answers = entries.filter(it => it.0.is_jose == is_jose).map(it => it.1)
    if lines.has((number, :declined)) {
      if answers.any(it => it is not :declined) { expected.push(declined_in_file(at + 2, name)) }
    } else if answers.has(:declined) {
      expected.push(declined_in_book(at + 2, name))
    }
  }

  plan = import_plan.for_file(db, fake_recruiter(), "rita", day("2027-03-01"), file)
  expect described(plan.problems) == expected
}
