import server/scenarios { TestClient }
import ./account { signed_in }
import ./candidates { add_reachable, erase_after_declining, set_address }
import ./fixtures { Book, add_assessment, add_opening, note_answer, record_result }
import ./main { play }
import ./people { invited }
import ./sheet { described }

with scenarios

pub const header = "name,email,answer,assessment,outcome,date"

pub const file_a = """
  name,email,answer,assessment,outcome,date
  Maria Souza,maria@example.com,agreed,Screening,passed,2026-11-05
  Maria Souza,MARIA@example.com,,coding,Passed,03/02/2027
  João Lima,joao@example.com,agreed,Coding,passed,2027-01-10
  João Lima,joao@example.com,declined,,,
  Bia Reis,bia@example.com,,Screening,passed,28/02/2026
  """

// It has only Screening and Coding, and its opening needs both.
pub fn small_book() -> Book {
  rita = signed_in("rita")
  (screening, coding) = (add_assessment(rita, "Screening", 30), add_assessment(rita, "Coding", 90))
  backend = add_opening(rita, "Backend", [screening, coding])
  Book { rita, screening, coding, design: "", backend }
}

pub fn csv_file(bytes: [u8]) -> Upload<5_000_000> {
  Upload { client_file_name: "finalists.csv", client_content_type: "text/csv", bytes }
}

// A line for each person, one for the results, and one for each skip, or else one for each problem.
pub fn previewed(book: Book, file: [u8]) -> List<Text> {
  match book.rita.send(Server.imports.preview(csv_file(file))) {
    :faulty(first, more) => described(first) + if more > 0 { ["{more} more"] } else { [] }
    :ready(shown, _) => {
      people = shown.people.map(it => {
        "{it.name}: {it.name_in_book else "new"}{it.new_answer.map(said => ", {said.name}") else ""}"
      })

      skips = shown.skips.map(it => "{it.row} {it.reason.name}")
      people + ["{shown.result_count} to add"] + skips
    }
  }
}

test "a preview says who is new, and whose answer changes, and saves nothing" {
  play(() => {
    book = small_book()
    expect previewed(book, file_a)
      == ["Maria Souza: new, agreed", "João Lima: new, declined", "Bia Reis: new", "4 to add"]
    expect book.rita.send(Server.candidates.list()).is_empty()
  })
}

test "a preview skips an address that was edited off a declined entry, as it does an erased one" {
  play(() => {
    book = small_book()
    erase_after_declining(book, "joao@example.com")
    bia = add_reachable(book, "Bia", "bia@example.com")
    note_answer(book, bia, :declined)
    set_address(book, bia, "")
    skipped = [4, 5, 6].map(row => "{row} remembered_address")
    expect previewed(book, file_a) == ["Maria Souza: new, agreed", "2 to add"] + skipped

    // An entry that has a remembered address is in the book like any other.
    _ = add_reachable(book, "J. Lima", "joao@example.com")
    expect previewed(book, file_a)
      == ["Maria Souza: new, agreed", "João Lima: J. Lima", "3 to add", "6 remembered_address"]
  })
}

test "a preview gives the reason for each result that it skips" {
  play(() => {
    (book, (ann, _)) = (small_book(), invited("ann"))
    maria = add_reachable(book, "Maria", "maria@example.com")
    record_result(ann, maria, book.coding, :passed, "2027-01-01")
    record_result(ann, maria, book.coding, :failed, "2027-01-02")
    results = [
      "passed,2027-01-01",
      "passed,2027-01-02",
      "passed,2027-01-03",
      "failed,2027-01-03",
      "failed,03/01/2027",
    ]

    file = header + results.map(it => "\nMaria,maria@example.com,,Coding,{it}").join("")
    expect previewed(book, file) == [
      "Maria: Maria",
      "1 to add",
      "2 in_the_book",
      "3 failure_that_day",
      "4 failure_that_day",
      "6 in_an_earlier_row",
    ]
  })
}

pub const faulty_file = """
  name,email,answer,assessment,outcome,date
  Maria Souza,maria@example.com,agreed,Screening,passed,2026-11-05
  Ana,,,Coding,passed,2027-01-10
  Bo,bo@example.com,,Design,passed,2027-01-10
  Cy,cy@example.com,,Coding,passed,02/03/2027
  Di,di@example.com,,Coding,passed,31/02/2026
  Edu,edu@example.com,,Coding,passed,
  Marta Souza,maria@example.com,,Coding,passed,2027-01-10
  """

test "one preview lists a problem for each faulty row" {
  play(() => {
    book = small_book()
    expect previewed(book, faulty_file) == [
      "3 email: Every row needs an email address.",
      "4 assessment: The book has no assessment called “Design”.",
      "5 date: “02/03/2027” hasn't come yet in São Paulo.",
      "6 date: “31/02/2026” isn't a date. Write it as 2026-03-31 or 31/03/2026, day first.",
      "7 date: A result needs a date.",
      "8 name: Row 2 has this address with another name, “Maria Souza”.",
    ]

    expect previewed(book, file_a.replace("answer", "anwser"))
      == ["1 anwser: An import has no such column."]
  })
}

test "the first 100 problems are listed in the order of their rows, and the rest are counted" {
  play(() => {
    book = small_book()
    fifty_pairs = "name,email" + "\nAna,\nBo,bo@example.com,stray".repeat(50)
    listed = previewed(book, fifty_pairs)
    expect listed.map(it => it.cut(' ').0.to_int()) == List.filled_by(100, i => some(i + 2))
    expect previewed(book, fifty_pairs + "\nCy,\n,di@example.com") == listed + ["2 more"]
  })
}
