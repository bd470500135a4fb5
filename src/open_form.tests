// What becomes of an open form when someone else changes the book behind it.
import calls { Seen }
import test_tabs { BrowserTab, css }
import server/scenarios { TestClient, stored_rows, wait }
import ./candidates { erase_entry }
import ./fixtures { Book, add_candidate, start_book }
import ./main { play }
import ./openings
import ./people { invited }
import ./pipeline
import ./results

with scenarios, test_tabs

// Ann has chosen Fail on João's Coding form, and hasn't saved it. This also gives his id.
fn failing_joao(book: Book, notes: Str) -> (BrowserTab, Text) {
  joao = add_candidate(book, "João")
  book.rita.send(Server.pipeline.pick_up(joao, book.backend))
  tab = invited("ann").0.open_tab("/interviews")
  tab.click("Record Coding for João")
  tab.click("Fail")
  if notes != "" { tab.type("Notes for the team", notes) }
  (tab, joao)
}

fn close_opening(rita: TestClient, id: Str) {
  rita.send(Server.openings.set_open(Seen.of(rita.send(Server.openings.one(id))), false))
}

test "a failure is saved, though its candidate was stopped or the opening closed meanwhile" {
  play(() => {
    book = start_book()
    (tab, joao) = failing_joao(book, "Gave up")
    stage = each(pipeline.Stage.stopped, :opening_closed)
    if stage is :stopped {
      book.rita.send(Server.pipeline.stop(joao, book.backend))
    } else {
      close_opening(book.rita, book.backend)
    }

    wait(5s)
    expect tab.count(css(".people-rows > li")) == 0 and tab.count(css("dialog")) == 1
    expect tab.is_checked("Fail") and tab.value("Notes for the team") == "Gave up"
    tab.click("Save")
    expect tab.count(css("dialog")) == 0

    tab.visit("/candidates/{joao}")
    expect tab.texts(css(".results .badge, .results strong, .results small, .results .notes"))
      == ["Failed", "Coding", "Mar 1, 2027 · ann · Counts through Mar 1, 2028", "Gave up"]
    expect book.rita.send(Server.pipeline.of_candidate(joao)).map(it => it.stage) == [stage]
  })
}

test "an interviewer is told that a result can't be saved for someone who was just erased" {
  play(() => {
    book = start_book()
    (tab, joao) = failing_joao(book, each("", "Gave up"))
    erase_entry(book, joao)
    wait(5s)
    expect tab.texts(css("dialog [role=alert]"))
      == ["João is no longer in the book, so this can't be saved."]
    tab.click("Save")
    expect tab.texts(css(".form-error")) == ["That candidate isn't in the book."]
    expect tab.is_checked("Fail") and stored_rows("results").is_empty()
  })
}
