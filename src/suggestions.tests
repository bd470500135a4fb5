import calls { Edit, Seen }
import test_tabs { BrowserTab, css }
import server/scenarios { becomes_true, wait }
import ./age_limit
import ./fixtures {
  Book, add_candidate, add_opening, invited, latest_result, note_answer, record_result, start_book,
  suggested,
}
import ./main { play }
import ./results

with scenarios

fn names_suggested_on(tab: BrowserTab) -> List<Text> { tab.texts(css(".suggestions .who a")) }

// Ana has only a stale pass, Bo failed what he once passed, Cy has two passes, and Di, who passed
// everything, declined.
fn add_finalists(book: Book) {
  Book { rita, screening, coding, design, .. } = book
  [ana, bo, cy, di] = ["Ana", "Bo", "Cy", "Di"].map(name => add_candidate(book, name)) else never
  record_result(rita, ana, coding, :passed, "2026-02-28")
  record_result(rita, bo, screening, :passed, "2026-03-11")
  record_result(rita, bo, coding, :failed, "2027-01-20")
  record_result(rita, bo, coding, :passed, "2026-10-01")
  record_result(rita, cy, coding, :passed, "2026-11-05")
  record_result(rita, cy, design, :passed, "2026-04-01")
  for id in [screening, coding, design] { record_result(rita, di, id, :passed, "2027-02-01") }
  for id in [ana, cy] { note_answer(book, id, :agreed) }
  note_answer(book, di, :declined)
}

test "an opening ranks earlier candidates, and shows what each can skip" with test_tabs {
  play(() => {
    book = start_book()
    add_finalists(book)
    tab = book.rita.open_tab("/openings/{book.backend}")
    expect names_suggested_on(tab) == ["Cy", "Bo", "Ana"]
    expect tab.has_text(css(".suggestions"), "2 of 3 people you can approach have a head start.")
    expect tab.texts(css(".distance strong")) == ["1 left", "2 left", "3 left"]
    expect tab.texts(css(".distance small")) == [
      "Skips 2 of 3, saving 2 h 30 min",
      "Skips 1 of 3, saving 30 min",
      "Starts from the beginning",
    ]
    expect tab.texts(css(".tile.passed strong")) == ["Coding", "Design", "Screening"]
    expect tab.texts(css(".tile small")).chunks(3).map(row => row.join(" | ")) == [
      "Not taken | Passed Nov 5, 2026 | Passed Apr 1, 2026",
      "Passed Mar 11, 2026 | Failed Jan 20, 2027 | Not taken",
      "Not taken | Too old: Feb 28, 2026 | Not taken",
    ]
    expect tab.has_text(css(".suggestions"), "passed in the last 12 months")
    expect tab.texts(css(".lapsing")) == ["Counts 10 more days"]
    expect tab.count(css(".suggestions .badge")) == 1
    expect tab.has_text(css(".people-rows > li:nth-child(2)"), "Ask first")
  })
}

test "a pass gets a warning on its last day and the 30 before that" with test_tabs {
  play(() => {
    book = start_book()
    ana = add_candidate(book, "Ana")
    record_result(book.rita, ana, book.screening, :passed, "2026-03-01")
    record_result(book.rita, ana, book.coding, :passed, "2026-03-31")
    record_result(book.rita, ana, book.design, :passed, "2026-04-01")
    tab = book.rita.open_tab("/openings/{book.backend}")
    expect names_suggested_on(tab) == ["Ana"]
      and tab.texts(css(".distance strong")) == ["Nothing left"]
    expect tab.texts(css(".tile strong, .lapsing"))
      == ["Screening", "Counts until tonight", "Coding", "Counts 30 more days", "Design"]
  })
}

test "the first screen has the closest people for each opening" with test_tabs {
  play(() => {
    book = start_book()
    add_finalists(book)
    _ = add_opening(book.rita, "Support", [book.screening])
    tab = book.rita.open_tab("/")
    expect tab.texts(css(".opening-cards h2")) == ["Support", "Backend"]
    expect tab.texts(css(".preview a")) == ["Bo", "Cy", "Bo"]
    expect tab.texts(css(".preview .left")) == ["0 left", "1 left", "2 left"]
    expect tab.count(css(".pips i")) == 7 and tab.count(css(".pips .passed")) == 4
    expect tab.texts(css(".preview li")).map(row => row.contains("Ask first"))
      == [true, false, true]
    expect tab.is_visible("1 of 3 people you can approach has a head start.")
  })
}

test "someone who declines leaves a ranking that's already on the screen" with test_tabs {
  play(() => {
    book = start_book()
    ana = add_candidate(book, "Ana")
    tab = book.rita.open_tab("/openings/{book.backend}")
    expect names_suggested_on(tab) == ["Ana"]
    note_answer(book, ana, :declined)
    expect becomes_true(15s, () => tab.has_text(css("main"), "There's nobody to suggest."))
    expect names_suggested_on(tab).is_empty()
  })
}

test "a pass lapses at midnight in São Paulo, and a longer limit brings it back" {
  play(() => {
    book = start_book()
    record_result(book.rita, add_candidate(book, "Ana"), book.coding, :passed, "2026-03-01")
    wait(17h)
    expect suggested(book, book.backend) == ["Ana 2"]
    wait(1h)
    expect suggested(book, book.backend) == ["Ana 3"]
    _ = book.rita.send(Server.age_limit.set(Edit.of(12, 13)))
    expect suggested(book, book.backend) == ["Ana 2"]
  })
}

test "a failure on the same day replaces a pass, until it's deleted" {
  play(() => {
    book = start_book()
    ana = add_candidate(book, "Ana")
    record_result(book.rita, ana, book.coding, :passed, "2027-03-01")
    record_result(book.rita, ana, book.coding, :failed, "2027-03-01")
    expect suggested(book, book.backend) == ["Ana 3"]
    book.rita.send(Server.results.delete(Seen.of(latest_result(book.rita, ana))))
    expect suggested(book, book.backend) == ["Ana 2"]
  })
}

test "the second page goes on from the first" with test_tabs {
  play(() => {
    book = start_book()
    for number in 1..=12 { _ = add_candidate(book, "Person {number}") }
    tab = book.rita.open_tab("/openings/{book.backend}?page=-4")
    expect names_suggested_on(tab).size == 10
    tab.click(css("nav button", text: "2"))
    expect names_suggested_on(tab) == ["Person 11", "Person 12"]
      and tab.texts(css(".place")) == ["11", "12"]
    tab.visit("/openings/{book.backend}?page=99")
    expect tab.texts(css(".place")) == ["11", "12"]
  })
}

test "ten people fill just one page, and a preview has the first three" {
  play(() => {
    book = start_book()
    for number in 1..=10 { _ = add_candidate(book, "Person {number}") }
    only_page = book.rita.send(Server.suggestions.for_opening(book.backend, 2)) else never
    expect (only_page.page, only_page.page_count, only_page.suggestions.size) == (1, 1, 10)
    preview = copy book.rita.send(Server.suggestions.previews())[book.backend]
    expect preview.suggestions == only_page.suggestions[..3] and preview.total == 10
  })
}

test "an interviewer gets no suggestions" {
  play(() => {
    (book, (ivo, _)) = (start_book(), invited("ivo"))
    expect ivo.send(Server.suggestions.for_opening(book.backend, 1)) is none
    expect ivo.send(Server.suggestions.previews()).size == 0
  })
}
