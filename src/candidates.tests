import test_tabs { css }
import server/scenarios
import ./fixtures { add_candidate, record_result, start_book }
import ./main { play }
import ./people { invited }

with scenarios

pub fn reachable(name: Name, address: Str) -> CandidateDetails {
  CandidateDetails {
    name,
    email: Email.read(address),
    phone: "11 98888-0000",
    notes: "Wants remote",
  }
}

test "the recruiter adds a candidate, edits them and finds them" with test_tabs {
  play(() => {
    book = start_book()
    _ = add_candidate(book, "Ana")
    tab = book.rita.open_tab("/candidates")
    tab.click("New candidate")
    tab.type("Full name", "João")
    tab.type("Email", "Joao@example.com")
    tab.click("Save")
    tab.click("Edit details")
    tab.type("Phone", "11 97777-0000")
    tab.type("Private notes", "Call after six")
    tab.click("Save")
    expect tab.texts(css("aside dd")) == ["joao@example.com", "11 97777-0000", "Call after six"]

    tab.click("Candidates")
    expect tab.texts(css(".who a")) == ["Ana", "João"]
    tab.type(css("input[type=search]"), "joao")
    test_tabs.wait(1s)
    expect tab.texts(css(".who a")) == ["João"]
  })
}

test "nobody is in the book twice under one address" {
  play(() => {
    rita = start_book().rita
    _ = rita.send(Server.candidates.add(reachable("Ana", "ana@example.com")))
    expect rita.send(Server.candidates.add(reachable("Ana Lima", "ANA@example.com"))) fails e
      and e.message == "Ana is already in the book with that address."
  })
}

test "an interviewer sees who a candidate is, but not how to reach them" with test_tabs {
  play(() => {
    (book, (ivo, _)) = (start_book(), invited("ivo"))
    details = reachable("Ana", "ana@example.com")
    ana = book.rita.send(Server.candidates.add(details))
    tab = ivo.open_tab("/candidates/{ana}")
    expect tab.is_visible("Ana") and tab.count(css("aside")) == 0
    expect ivo.send(Server.candidates.private_file(ana)) is none
    expect ivo.send(Server.candidates.update(ana, Edit.of(details, details))) fails e
      and e.kind is :forbidden
  })
}

test "the list shows which of a candidate's passes count, and when they were last assessed"
    with test_tabs {
  play(() => {
    book = start_book()
    ana = add_candidate(book, "Ana")
    record_result(book.rita, ana, book.coding, :passed, "2026-12-01")
    record_result(book.rita, ana, book.design, :failed, "2027-01-05")
    record_result(book.rita, ana, book.screening, :passed, "2025-12-01")
    tab = book.rita.open_tab("/candidates")
    expect tab.texts(css("tbody .badge")) == ["Coding"]
      and tab.has_text(css("tbody"), "Jan 5, 2027")
  })
}
