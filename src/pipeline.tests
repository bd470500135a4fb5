import calls { Edit, Seen }
import test_tabs { css }
import server/scenarios { becomes_true }
import ./age_limit
import ./fixtures {
  Book, add_candidate, add_opening, close_backend, invited, note_answer, record_result, start_book,
  suggested,
}
import ./main { play }
import ./openings
import ./rows { OpeningDetails }

with scenarios

test "someone who is in an opening, or was stopped, is only suggested for the others" {
  play(() => {
    book = start_book()
    (ana, support) =
      (add_candidate(book, "Ana"), add_opening(book.rita, "Support", [book.screening]))
    book.rita.send(Server.pipeline.pick_up(ana, book.backend))
    if each(false, true) { book.rita.send(Server.pipeline.stop(ana, book.backend)) }
    expect suggested(book, book.backend).is_empty() and suggested(book, support) == ["Ana 1"]
    expect book.rita.send(Server.pipeline.of_opening(support)).is_empty()
  })
}

test "someone who declined can't be picked up or resumed, until they agree again" {
  play(() => {
    book = start_book()
    ana = add_candidate(book, "Ana")
    picking_up = Server.pipeline.pick_up(ana, book.backend)
    if each(false, true) {
      book.rita.send(picking_up)
      book.rita.send(Server.pipeline.stop(ana, book.backend))
    }

    note_answer(book, ana, :declined)
    expect book.rita.send(picking_up) fails e and e.message == "Ana has declined further contact."
    note_answer(book, ana, :agreed)
    book.rita.send(picking_up)
  })
}

test "only the recruiter picks someone up, and only for an opening that's open" {
  play(() => {
    (book, (ivo, _)) = (start_book(), invited("ivo"))
    ana = add_candidate(book, "Ana")
    picking_up = Server.pipeline.pick_up(ana, book.backend)
    expect ivo.send(picking_up) fails e and e.kind is :forbidden
    expect ivo.send(Server.pipeline.stop(ana, book.backend)) fails e and e.kind is :forbidden

    close_backend(book)
    expect book.rita.send(picking_up) fails e and e.message == "That opening has been closed."
    expect suggested(book, book.backend).is_empty()
  })
}

test "the people in an opening follow the age limit, and the assessments that it needs now" {
  play(() => {
    book = start_book()
    (rita, ana) = (copy book.rita, add_candidate(book, "Ana"))
    record_result(rita, ana, book.coding, :passed, "2026-08-31")
    record_result(rita, ana, book.design, :passed, "2026-09-01")
    rita.send(Server.pipeline.pick_up(ana, book.backend))
    expect left_and_saved(book) == [(1, 150)]

    _ = rita.send(Server.age_limit.set(Edit.of(12, 6)))
    expect left_and_saved(book) == [(2, 60)]

    details = rita.send(Server.openings.one(book.backend)).details
    shorter = OpeningDetails { ..details, assessment_ids: [book.coding] }
    _ = rita.send(Server.openings.update(book.backend, Edit.of(details, shorter)))
    expect left_and_saved(book) == [(1, 0)]
  })
}

fn left_and_saved(book: Book) -> List<(Int, Int)> {
  applicants = book.rita.send(Server.pipeline.of_opening(book.backend))
  applicants.map(it => (it.progress.left, it.progress.minutes_saved))
}

// ## Through the page

test "the recruiter picks someone up, and watches an interviewer finish what was left"
    with test_tabs {
  play(() => {
    book = start_book()
    (ana, address) = (add_candidate(book, "Ana"), "/openings/{book.backend}")
    for id in [book.screening, book.design] {
      record_result(book.rita, ana, id, :passed, "2026-12-01")
    }

    office = book.rita.open_tab(address)
    office.click("Pick up with Ana")
    expect office.is_visible("Ana is now in this opening.")
    expect office.texts(css(".applicants .distance")) == ["1 left"]
    expect office.count(css(".suggestions .who")) == 0

    tab = invited("ivo").0.open_tab(address)
    expect tab.texts(css("main button")) == ["Download", "Record result"]
    tab.click("Record Coding for Ana")
    tab.click("Pass")
    tab.click("Save")
    expect becomes_true(15s, () => office.texts(css(".applicants .distance")) == ["Nothing left"])
  })
}

test "a refusal of contact that overtakes Pick up stops it, and the page says why" with test_tabs {
  play(() => {
    book = start_book()
    ana = add_candidate(book, "Ana")
    tab = book.rita.open_tab("/openings/{book.backend}")
    tab.set_network(:late_request(2s))
    tab.click("Pick up with Ana")
    note_answer(book, ana, :declined)
    expect becomes_true(10s, () => tab.has_text(css("body"), "Ana has declined further contact."))
    expect book.rita.send(Server.pipeline.of_opening(book.backend)).is_empty()
  })
}

test "a candidate is added to an opening from their page, stopped and resumed" with test_tabs {
  play(() => {
    book = start_book()
    tab = book.rita.open_tab("/candidates/{add_candidate(book, "Ana")}")
    tab.click("Add to an opening")
    tab.click("Backend")
    expect tab.texts(css(".distance")) == ["3 left"] and not tab.is_visible("Add to an opening")
    tab.click("Stop Ana for Backend")
    expect tab.texts(css(".distance")) == ["Stopped with 3 left"] and tab.count(css(".tile")) == 0
    tab.click("Resume Ana for Backend")
    tab.click("Declined")
    expect tab.texts(css(".distance")) == ["3 left"] and tab.is_visible("Declined further contact")
  })
}

test "an interviewer's screen has who is being interviewed, and their own results" with test_tabs {
  play(() => {
    (book, (ivo, _)) = (start_book(), invited("ivo"))
    [ana, bo, cy] = ["Ana", "Bo", "Cy"].map(name => add_candidate(book, name)) else never
    for id in [ana, bo, cy] { book.rita.send(Server.pipeline.pick_up(id, book.backend)) }
    book.rita.send(Server.pipeline.stop(cy, book.backend))
    record_result(ivo, bo, book.coding, :passed, "2027-02-20")
    record_result(ivo, ana, book.design, :failed, "2027-02-10")
    record_result(book.rita, bo, book.screening, :passed, "2027-02-01")
    _ = add_opening(book.rita, "Support", [book.screening])

    tab = ivo.open_tab("/")
    expect tab.texts(css(".opening-cards .badge")) == ["2 being interviewed"]
    tab.click("Interviews")
    expect tab.texts(css(".who a")) == ["Bo", "Ana"]
    expect tab.texts(css(".distance")) == ["1 left", "3 left"]
    expect tab.texts(css(".results a")) == ["Ana", "Bo"]
    expect tab.texts(css(".results strong")) == ["Design", "Coding"]
  })
}

test "reopening an opening doesn't bring back someone who has declined since" with test_tabs {
  play(() => {
    book = start_book()
    (ana, support) =
      (add_candidate(book, "Ana"), add_opening(book.rita, "Support", [book.screening]))
    book.rita.send(Server.pipeline.pick_up(ana, book.backend))
    book.rita.send(Server.pipeline.pick_up(add_candidate(book, "Bo"), support))
    tab = book.rita.open_tab("/openings/{book.backend}")
    tab.click("Close opening")
    tab.click("Close it")
    note_answer(book, ana, :declined)
    tab.click("Reopen")
    expect tab.is_disabled("Resume Ana for Backend")
    expect book.rita.send(Server.pipeline.under_way()).map(it => copy it.opening) == ["Support"]
  })
}

test "a late Close also stops someone who was picked up meanwhile" {
  play(() => {
    book = start_book()
    seen = Seen.of(book.rita.send(Server.openings.one(book.backend)))
    book.rita.send(Server.pipeline.pick_up(add_candidate(book, "Ana"), book.backend))
    book.rita.send(Server.openings.set_open(seen, false))
    closed = Seen.of(book.rita.send(Server.openings.one(book.backend)))
    book.rita.send(Server.openings.set_open(closed, true))
    expect book.rita.send(Server.pipeline.of_opening(book.backend)).map(it => it.stage)
      == [:stopped]
  })
}

test "an opening lists its closest people first, and those who were stopped last" with test_tabs {
  play(() => {
    book = start_book()
    [ana, bo, cy] = ["Ana", "Bo", "Cy"].map(name => add_candidate(book, name)) else never
    for id in [ana, bo, cy] { book.rita.send(Server.pipeline.pick_up(id, book.backend)) }
    for id in [ana, cy] {
      record_result(book.rita, id, book.coding, :passed, "2027-02-20")
    }

    book.rita.send(Server.pipeline.stop(ana, book.backend))
    tab = book.rita.open_tab("/openings/{book.backend}")
    expect tab.texts(css(".applicants .who a")) == ["Cy", "Bo", "Ana"]
  })
}
