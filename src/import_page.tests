// The Import screen, as the recruiter uses it.
import calls { Seen }
import test_tabs { BrowserTab, css }
import server/scenarios { wait }
import ./fixtures {
  Book, add_candidate, candidate_id_of, candidate_names, erase_after_declining, faulty_file,
  import_file, invited, latest_result, note_answer, record_result, saved_rows, signed_in,
  sound_file, start_book,
}
import ./main { play }
import ./sheet
import ./results

with scenarios, test_tabs

fn choose(tab: BrowserTab, file: [u8]) {
  tab.add_file("finalists.csv", "text/csv", file)
  tab.drop_files(css(".drop-zone"), ["finalists.csv"])
}

fn previewing(book: Book, file: [u8]) -> BrowserTab {
  tab = book.rita.open_tab("/candidates")
  tab.click("Import")
  choose(tab, file)
  tab
}

// People who are new and in the book, answers changing, results to add and skipped, and rows
// skipped.
fn figures(tab: BrowserTab) -> Text { tab.texts(css(".stats dd")).join(" ") }

fn cells(tab: BrowserTab, title: Str) -> List<Text> {
  tab.texts(css("section[aria-label='{title}'] tbody td"))
}

test "the recruiter previews a file, cancels, and then imports it" {
  play(() => {
    book = start_book(needs: [:screening, :coding])
    tab = previewing(book, sound_file)
    expect figures(tab) == "3 0 2 4 0 0"
    expect cells(tab, "New people") == [
      "Maria Souza", "maria@example.com", "João Lima", "joao@example.com", "Bia Reis",
      "bia@example.com",
    ]
    expect cells(tab, "Answers changing")
      == ["Maria Souza", "maria@example.com", "Agreed", "João Lima", "joao@example.com", "Declined"]

    tab.click("Cancel")
    expect candidate_names(book).is_empty() and not tab.is_visible("Confirm import")
    choose(tab, sound_file)
    tab.click("Confirm import")
    expect tab.has_text(css(".alert"), "Added 3 people and 4 results, and changed 2 answers.")

    choose(tab, sound_file)
    expect figures(tab) == "0 3 0 0 4 0"
    expect cells(tab, "Skipped")[..3] == ["2", "Maria Souza", "Result: the book already has it."]
    tab.visit("/openings/{book.backend}")
    expect tab.texts(css(".suggestions .who a")) == ["Maria Souza", "Bia Reis"]
    expect tab.texts(css(".suggestions .distance strong")) == ["Nothing left", "2 left"]
    expect tab.has_text(css(".suggestions .people-rows > li:first-child"), "Feb 3, 2027")
    expect tab.has_text(css(".suggestions .people-rows > li:last-child"), "Ask first")
  })
}

test "a preview shows the name that someone has in the book, and the rows that are skipped" {
  play(() => {
    book = start_book()
    note_answer(book, add_candidate(book, "Maria S.", address: "maria@example.com"), :declined)
    erase_after_declining(book, "joao@example.com")
    tab = previewing(book, sound_file)
    expect figures(tab) == "1 1 0 3 0 2"
    expect cells(tab, "New people") == ["Bia Reis", "bia@example.com"]
    expect cells(tab, "Already in the book") == ["Maria Souza", "maria@example.com", "Maria S."]
    why = "Whole row: this address declined further contact before."
    expect cells(tab, "Skipped") == ["4", "João Lima", why, "5", "João Lima", why]
  })
}

test "a preview says that a result was imported before, once it's no longer in the book" {
  play(() => {
    book = start_book()
    _ = import_file(book.rita, sound_file)
    book.rita.send(
      Server.results.delete(Seen.of(latest_result(book.rita, candidate_id_of(book, "Bia Reis"))))
    )
    tab = previewing(book, sound_file)
    expect figures(tab) == "0 3 0 0 4 0"
    expect cells(tab, "Skipped")[9..]
      == ["6", "Bia Reis", "Result: it was imported before, and then corrected or deleted."]
  })
}

test "a long list in a preview has pages" {
  play(() => {
    lines = List.filled_by(26, n => "\nPerson {n},person{n}@example.com")
    tab = previewing(start_book(), "name,email" + lines.join(""))
    expect cells(tab, "New people").size == 2 * 25
    tab.click("Next page")
    expect cells(tab, "New people") == ["Person 25", "person25@example.com"]
  })
}

test "a file's problems are listed, and it can't be imported until they're corrected" {
  play(() => {
    tab = previewing(start_book(), faulty_file)
    expect tab.texts(css(".problems strong")).map(it => Text(it.trim())) == [
      "Row 3, email:",
      "Row 4, assessment:",
      "Row 5, date:",
      "Row 6, date:",
      "Row 7, date:",
      "Row 8, name:",
    ]

    expect tab.texts(css(".problems li"))[4] == "Row 7, date: A result needs a date."
    expect not tab.is_visible("Confirm import")
    choose(tab, "name,email" + "\nAna,".repeat(103))
    expect tab.has_text(css(".alert"), "it has 103 problems")
    expect tab.count(css(".problems strong")) == 100 and tab.is_visible("And 3 more.")
    choose(tab, sound_file)
    expect tab.is_visible("Confirm import") and tab.count(css(".problems")) == 0
  })
}

test "a file that's over a limit is refused with that limit" {
  set_time_limit(2m)
  play(() => {
    tab = previewing(start_book(), "name,email" + "\nAna,a".repeat(20_001))
    expect tab.has_text(css(".uploads"), "A file can have at most 20,000 rows after its header.")
    choose(tab, List.filled(5_000_001, u8(' ')))
    expect tab.has_text(css(".uploads"), "A file can have at most 5 MB.")
    expect not tab.has_text(css(".uploads"), "20,000")
  })
}

test "confirming saves nothing if the preview would differ, and other changes don't stop it" {
  play(() => {
    (book, (ann, _)) = (start_book(), invited("ann"))
    (maria, zeca) = (
      add_candidate(book, "Maria Souza", address: "maria@example.com"),
      add_candidate(book, "Zeca"),
    )
    tab = previewing(book, sound_file)
    expect figures(tab) == "2 1 2 4 0 0"
    record_result(ann, maria, book.screening, :passed, "2026-11-05")
    wait(5s)
    before = saved_rows()
    tab.click("Confirm import")
    expect saved_rows() == before and figures(tab) == "2 1 2 3 1 0"
    expect tab.has_text(
      css(".alert"),
      "The book has changed since that preview, so nothing was saved.",
    )

    record_result(ann, zeca, book.screening, :passed, "2026-11-05")
    wait(5s)
    tab.click("Confirm import")
    expect tab.texts(css(".alert"))
      == ["Added 2 people and 3 results, and changed 2 answers. See the candidates"]
  })
}

test "an import whose reply is lost is saved once, and still says what it added" {
  play(() => {
    book = start_book()
    tab = previewing(book, sound_file)
    tab.set_network(each(:lost_reply(1), :late_request(5s), :repeat(5s)))
    tab.click("Confirm import")
    wait(2m)
    expect tab.has_text(css(".alert"), "Added 3 people and 4 results")
      and candidate_names(book).size == 3
  })
}

test "Start your book leads to the columns, and an interviewer sees no Import" {
  play(() => {
    tab = signed_in("rita").open_tab("/")
    tab.click("import them from a spreadsheet")
    expect tab.texts(css(".import-guide code")) == sheet.Column.all.map(it => Text(it.heading))

    anns = invited("ann").0.open_tab("/candidates")
    expect not anns.is_visible("Import")
    anns.visit("/candidates/import")
    expect anns.is_visible("Only the recruiter can do that.") and anns.count(css(".drop-zone")) == 0
  })
}
