// The Download button on an opening's page.
import test_tabs { BrowserTab, css }
import server/scenarios { anonymous, wait }
import ./fixtures {
  add_candidate, book_of_four, candidate_id_of, close_backend, download_header, download_of_four,
  invited, lines_of, note_answer, pick_up,
}
import ./main { play }
import ./people

with scenarios, test_tabs

// Presses the button, and gives the lines of the one file that it saves.
fn download(tab: BrowserTab) -> List<Text> {
  earlier = tab.downloads().size
  tab.click("Download")
  expect tab.downloads().size == earlier + 1
  lines_of(tab.downloads()[earlier].text())
}

fn names_in_file(lines: [Text]) -> List<Text> { lines[1..].map(line => Text(line.cut(';').0)) }

fn names_on_page(tab: BrowserTab) -> List<Text> { tab.texts(css(".people-rows .who a")) }

test "Download saves a file that's named for the opening and today, with one byte-order mark" {
  play(() => {
    book = book_of_four()
    tab = book.rita.open_tab("/openings/{book.backend}")
    expect download(tab) == download_of_four
    expect tab.downloads()[0].name == "Backend 2027-03-01.csv"
    expect tab.downloads()[0].body.starts_with(concat([[0xef, 0xbb, 0xbf], "name;"]))
  })
}

test "from the second page, the file has all three pages in their order" {
  play(() => {
    book = book_of_four()
    for number in 1..=25 { _ = add_candidate(book, "Person {number}") }
    tab = book.rita.open_tab("/openings/{book.backend}")
    var shown = List<Text>()
    for page in 1..=3 {
      tab.visit("/openings/{book.backend}?page={page}")
      shown.append(names_on_page(tab))
    }

    tab.click(css("nav button", text: "2"))
    expect names_on_page(tab) == shown[10..20]
    expect names_in_file(download(tab)) == shown
    expect shown.size == 28 and shown[0] == "Maria Souza"
  })
}

test "each press gets the book as it is then" {
  play(() => {
    book = book_of_four()
    tab = book.rita.open_tab("/openings/{book.backend}")
    expect download(tab) == download_of_four
    note_answer(book, candidate_id_of(book, "Maria Souza"), :declined)
    expect download(tab) == [download_header, download_of_four[2], download_of_four[3]]
  })
}

test "everyone on the team can download an opening, open or closed, and gets whom they see" {
  play(() => {
    (book, (ann, _)) = (book_of_four(), invited("ann"))
    for name in ["Bia Reis", "João Lima"] { pick_up(book, name) }
    (reader, is_closed) = (each(book.rita, ann), each(false, true))
    if is_closed { close_backend(book) }
    tab = reader.open_tab("/openings/{book.backend}")
    suggested = if reader == book.rita and not is_closed { ", Maria Souza" } else { "" }
    expect names_on_page(tab).join(", ") == "João Lima, Bia Reis{suggested}"
    expect names_in_file(download(tab)) == names_on_page(tab)
  })
}

test "a lost reply still gives one file" {
  play(() => {
    book = book_of_four()
    tab = book.rita.open_tab("/openings/{book.backend}")
    tab.set_network(:lost_reply(1), only: "downloads")
    tab.click("Download")
    wait(1m)
    expect tab.downloads().map(file => lines_of(file.text())) == [download_of_four]
  })
}

test "a visitor has no button, and someone who is disabled with the page open gets no file" {
  play(() => {
    (book, (ann, ann_id)) = (book_of_four(), invited("ann"))
    expect not anonymous().open_tab("/openings/{book.backend}").is_visible("Download")

    tab = ann.open_tab("/openings/{book.backend}")
    tab.set_network(:late_request(5s), only: "downloads")
    tab.click("Download")
    book.rita.send(Server.people.set_disabled(ann_id, true))
    wait(1m)
    expect tab.downloads().is_empty()
  })
}
