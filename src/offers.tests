import test_tabs { css }
import server/scenarios
import ./fixtures {
  add_candidate, add_opening, close_backend, invited, start_book, suggested, terms, too_early,
}
import ./main { play }
import ./rows { OfferStatus }

with scenarios

test "only an offer that was accepted keeps someone out of the suggestions" {
  play(() => {
    book = start_book()
    support = add_opening(book.rita, "Support", [book.screening])
    for status in OfferStatus.all {
      id = add_candidate(book, status.name)
      book.rita.send(Server.offers.record(id, book.backend, terms(status)))
    }

    expect suggested(book, support) == ["pending 1", "turned_down 1", "withdrawn 1", "since_left 1"]
  })
}

test "an offer can't be dated in the future, or replace another" {
  play(() => {
    book = start_book()
    (rita, ana, ahead) =
      (copy book.rita, add_candidate(book, "Ana"), terms(:pending, made_on: "2027-03-02"))
    expect rita.send(Server.offers.record(ana, book.backend, ahead)) fails e
      and e.message.contains("hasn't come yet")

    rita.send(Server.offers.record(ana, book.backend, terms(:accepted)))
    expect rita.send(Server.offers.record(ana, book.backend, terms(:pending))) fails e
      and e.message.contains("already has an offer")
    expect rita.send(
      Server.offers.update(ana, book.backend, Edit.of(terms(:accepted), ahead))
    ) fails e and e.message.contains("hasn't come yet")
  })
}

test "an offer can't be dated before 2000, whether it's new or corrected" {
  play(() => {
    book = start_book()
    (rita, ana) = (copy book.rita, add_candidate(book, "Ana"))
    slip = terms(:pending, made_on: each("0027-01-05", "1999-12-31"))
    expect rita.send(Server.offers.record(ana, book.backend, slip)) fails e
      and e.message == too_early

    earliest = terms(:pending, made_on: "2000-01-01")
    rita.send(Server.offers.record(ana, book.backend, earliest))
    expect rita.send(Server.offers.update(ana, book.backend, Edit.of(earliest, slip))) fails e
      and e.message == too_early
  })
}

test "an interviewer can't read, record, edit or delete an offer" {
  play(() => {
    (book, (ivo, _)) = (start_book(), invited("ivo"))
    ana = add_candidate(book, "Ana")
    recording = Server.offers.record(ana, book.backend, terms(:pending))
    expect ivo.send(recording) fails e and e.kind is :forbidden

    book.rita.send(recording)
    seen = Seen.of(book.rita.send(Server.offers.list())[0])
    change = Edit.of(terms(:pending), terms(:accepted))
    expect ivo.send(Server.offers.list()) fails e and e.kind is :forbidden
    expect ivo.send(Server.offers.update(ana, book.backend, change)) fails e
      and e.kind is :forbidden
    expect ivo.send(Server.offers.delete(seen)) fails e and e.kind is :forbidden
  })
}

// ## Through the page

test "an offer that was turned down is mentioned when its candidate is next suggested"
    with test_tabs {
  play(() => {
    book = start_book()
    (_, support) = (add_candidate(book, "Ana"), add_opening(book.rita, "Support", [book.screening]))
    tab = book.rita.open_tab("/openings/{book.backend}")
    tab.click("Pick up with Ana")
    tab.click("Record offer to Ana for Backend")
    tab.type("Monthly salary (R$)", "18.000")  // This must never be taken for 18 reais.
    tab.click("Save")
    expect tab.count(css(".field-error")) == 1
    tab.type("Monthly salary (R$)", "18000")
    tab.click("Save")
    expect tab.texts(css(".offer-mention .badge")) == ["Awaiting answer"]

    tab.click("Offers")
    tab.click("Edit Ana's offer for Backend")
    tab.type("Where it stands", "Turned down")
    tab.click("Save")
    expect tab.texts(css("tbody td"))[1..4] == ["Mar 1, 2027", "Turned down", "R$18,000"]

    tab.visit("/openings/{support}")
    expect tab.texts(css(".suggestions .offer-mention span"))
      == ["Offered Backend on Mar 1, 2027", "Turned down"]
  })
}

test "an earlier offer is recorded on a candidate's page, and deleted" with test_tabs {
  play(() => {
    book = start_book()
    tab = book.rita.open_tab("/candidates/{add_candidate(book, "Ana")}")
    tab.click("Record an offer")
    tab.type("Opening", "Backend")
    tab.type("Day it was made", each("0026-08-14", "1926-08-14"))
    tab.click("Save")
    expect tab.texts(css(".field-error")) == [too_early]
    tab.type("Day it was made", "2026-08-14")
    tab.type("Monthly salary (R$)", "9500")
    tab.click("Save")
    expect tab.texts(css(".offers small")) == ["Aug 14, 2026 · R$9,500 a month"]
    tab.click("Delete Ana's offer for Backend")
    tab.click("Delete")
    expect tab.is_visible("They haven't had an offer.")
  })
}

test "an offer can be recorded for a closed opening, which is marked in the form" with test_tabs {
  play(() => {
    book = start_book()
    close_backend(book)
    tab = book.rita.open_tab("/candidates/{add_candidate(book, "Ana")}")
    tab.click("Record an offer")
    tab.type("Opening", "Backend (closed)")
    tab.click("Save")
    expect tab.texts(css(".offers strong, .offers .badge")) == ["Backend", "Awaiting answer"]
  })
}

test "the page says who was hired, and that they aren't suggested" with test_tabs {
  play(() => {
    book = start_book()
    for (name, status) in [("Ana"[..], OfferStatus.accepted), ("Bo", :pending)] {
      book.rita.send(Server.offers.record(add_candidate(book, name), book.backend, terms(status)))
    }

    tab = book.rita.open_tab("/candidates")
    expect tab.texts(css("tbody tr")).map(row => row.contains("Hired")) == [true, false]
    tab.click("Ana")
    expect tab.is_visible("They were hired, so they aren't suggested.")
  })
}

test "the newest offer is listed first" with test_tabs {
  play(() => {
    book = start_book()
    for month in [7, 9, 8] {
      offer = terms(:pending, made_on: "2026-0{month}-01")
      book.rita.send(
        Server.offers.record(add_candidate(book, "Month {month}"), book.backend, offer)
      )
    }

    expect book.rita.open_tab("/offers").texts(css(".who a")) == ["Month 9", "Month 8", "Month 7"]
  })
}
