import tasks
import test_tabs { css }
import server/scenarios { kill, start, stored_rows, wait }
import ./fixtures {
  Book, add_candidate, erase_after_declining, erase_entry, import_header, invited, note_answer,
  previewed, private_file, reachable, record_result, set_address, start_book, suggested, terms,
}
import ./main { play }
import ./pipeline
import ./results

with scenarios

test "the recruiter adds a candidate, edits them and finds them" with test_tabs {
  play(() => {
    book = start_book()
    _ = add_candidate(book, "Ana")
    tab = book.rita.open_tab("/candidates")
    tab.click("New candidate")
    tab.type("Full name", "João")
    tab.type("Email", "Joao@example.com")
    tab.click("Save")
    tab.click("Edit details")
    tab.type("Phone", "11 97777-0000")
    tab.type("Private notes", "Call after six")
    tab.click("Save")
    expect tab.texts(css("aside dd")) == ["joao@example.com", "11 97777-0000", "Call after six"]

    tab.click("Candidates")
    expect tab.texts(css(".who a")) == ["Ana", "João"]
    tab.type(css("input[type=search]"), "joao")
    test_tabs.wait(1s)
    expect tab.texts(css(".who a")) == ["João"]
  })
}

test "a detail that's too long is refused at its field, or in a file at its cell" with test_tabs {
  play(() => {
    book = start_book(needs: [:coding])
    ana = add_candidate(book, "Ana")
    tab = book.rita.open_tab("/candidates/{ana}")
    tab.click("Edit details")
    for (field, limit, message) in [
      ("Full name", 100, "Enter a name of up to 100 characters."),
      ("Headline", 120, "Keep this to 120 characters."),
    ] {
      tab.type(field, "a".repeat(limit + 1))
      tab.click("Save")
      expect tab.texts(css(".field-error")) == [message]
      expect tab.attribute(field, "aria-invalid") == "true"
      tab.type(field, "a".repeat(limit))
    }

    tab.click("Save")
    saved = private_file(book, ana).details
    expect (saved.name.size, saved.headline.size) == (100, 120)
    expect previewed(book, "{import_header}\n{"a".repeat(101)},a@example.com,,,,")
      == ["2 name: Keep this to 100 characters."]
  })
}

test "nobody is in the book twice under one address" {
  play(() => {
    rita = start_book().rita
    _ = rita.send(Server.candidates.add(reachable("Ana", "ana@example.com")))
    expect rita.send(Server.candidates.add(reachable("Ana Lima", "ANA@example.com"))) fails e
      and e.message == "Ana is already in the book with that address."
  })
}

test "an interviewer sees who a candidate is, but not how to reach them" with test_tabs {
  play(() => {
    (book, (ivo, _)) = (start_book(), invited("ivo"))
    details = reachable("Ana", "ana@example.com")
    ana = book.rita.send(Server.candidates.add(details))
    tab = ivo.open_tab("/candidates/{ana}")
    expect tab.is_visible("Ana") and tab.count(css("aside")) == 0
    expect ivo.send(Server.candidates.private_file(ana)) is none
    expect ivo.send(Server.candidates.update(ana, Edit.of(details, details))) fails e
      and e.kind is :forbidden
  })
}

test "the list shows which of a candidate's passes count, and when they were last assessed"
    with test_tabs {
  play(() => {
    book = start_book()
    ana = add_candidate(book, "Ana")
    record_result(book.rita, ana, book.coding, :passed, "2026-12-01")
    record_result(book.rita, ana, book.design, :failed, "2027-01-05")
    record_result(book.rita, ana, book.screening, :passed, "2025-12-01")
    tab = book.rita.open_tab("/candidates")
    expect tab.texts(css("tbody .badge")) == ["Coding"]
      and tab.has_text(css("tbody"), "Jan 5, 2027")
  })
}

test "erasing a candidate takes all that's about them, and nothing about anyone else"
    with test_tabs {
  play(() => {
    (book, (ivo, _)) = (start_book(), invited("ivo"))
    (rita, ana, bo) = (copy book.rita, add_candidate(book, "Ana"), add_candidate(book, "Bo"))
    for id in [ana, bo] {
      record_result(ivo, id, book.coding, :passed, "2027-02-01")
      note_answer(book, id, :agreed)
      rita.send(Server.pipeline.pick_up(id, book.backend))
      rita.send(Server.offers.record(id, book.backend, terms(:pending)))
    }

    expect ivo.send(Server.candidates.erase(Seen.of(private_file(book, ana)))) fails e
      and e.kind is :forbidden
    tab = rita.open_tab("/candidates/{ana}")
    tab.click("Erase…")
    tab.click("Erase")
    expect tab.address() == "/candidates" and tab.texts(css(".who a")) == ["Bo"]
    expect ivo.send(Server.results.my_newest()).map(it => copy it.candidate) == ["Bo"]
    expect rita.send(Server.offers.list()).map(it => copy it.candidate) == ["Bo"]
    expect rita.send(Server.pipeline.under_way()).size == 1
    expect record_result(ivo, ana, book.design, :passed, "2027-02-02") fails e
      and e.message == "That candidate isn't in the book."
  })
}

// ## Refusals that outlast an entry

fn answer_of(book: Book, id: Str) -> Consent { private_file(book, id).answer.consent }

test "someone who declined and was erased comes back as declined, until they agree" {
  play(() => {
    book = start_book()
    erase_after_declining(book, "joao@example.com")
    kill()
    start([])
    silva = add_candidate(book, "J. Silva", address: "JOAO@Example.com")
    expect answer_of(book, silva) is :declined and suggested(book, book.backend).is_empty()
    expect book.rita.send(Server.pipeline.pick_up(silva, book.backend)) fails e
      and e.message == "J. Silva has declined further contact."

    note_answer(book, silva, :agreed)
    expect suggested(book, book.backend) == ["J. Silva 3"]
    erase_entry(book, silva)
    expect answer_of(book, add_candidate(book, "João", address: "joao@example.com")) is :unasked
    expect suggested(book, book.backend) == ["João 3"]
  })
}

test "an address that was given to someone else by mistake is still remembered afterwards" {
  play(() => {
    book = start_book()
    erase_after_declining(book, "joao@example.com")
    pedro = add_candidate(book, "Pedro")
    note_answer(book, pedro, :agreed)
    set_address(book, pedro, "joao@example.com")
    expect answer_of(book, pedro) is :declined
    set_address(book, pedro, "pedro@example.com")
    expect answer_of(book, pedro) is :declined
    note_answer(book, pedro, :agreed)
    expect answer_of(book, add_candidate(book, "João", address: "joao@example.com")) is :declined
    expect suggested(book, book.backend) == ["Pedro 3"]
  })
}

test "a refusal isn't undone by taking its address off the entry, whether or not that's then erased" {
  play(() => {
    book = start_book()
    joao = add_candidate(book, "João", address: "joao@example.com")
    note_answer(book, joao, :declined)
    set_address(book, joao, each("", "silva@example.com"))
    if each(false, true) { erase_entry(book, joao) }
    _ = add_candidate(book, "J. Silva", address: "joao@example.com")
    expect suggested(book, book.backend).is_empty()
  })
}

test "erasing says what will be remembered, and a later entry says why it's declined"
    with test_tabs {
  play(() => {
    book = start_book()
    joao = add_candidate(book, "João", address: "joao@example.com")
    tab = book.rita.open_tab("/candidates/{joao}")
    tab.click("Erase…")
    expect not tab.has_text(css("dialog"), "remembers")
    tab.click("Cancel")
    tab.click("Declined")
    expect not tab.has_text(css("aside"), "declined before")
    tab.click("Erase…")
    expect tab.has_text(css("dialog"), "the book remembers each email address")
    tab.click("Erase")
    tab.close()

    wait(24h)
    later = book.rita.open_tab("/candidates")
    later.click("New candidate")
    later.type("Full name", "J. Silva")
    later.type("Email", "JOAO@Example.com")
    later.click("Save")
    expect later.texts(css("[aria-pressed=true]")) == ["Declined"]
    expect later.texts(css(".consent small"))
      == ["This address declined before. Noted Mar 2, 2027. They're never suggested."]
  })
}

test "erasing warns that someone who declined without an address won't be recognized"
    with test_tabs {
  play(() => {
    book = start_book()
    tab = book.rita.open_tab("/candidates/{add_candidate(book, "João")}")
    tab.click("Declined")
    tab.click("Erase…")
    expect tab.has_text(css("dialog"), "they may not be recognized")
  })
}

test "erasing leaves just the fingerprints of someone who declined, and nothing of anyone else" {
  play(() => {
    book = start_book()
    (joao, said) = (add_candidate(book, "João", address: "joao@example.com"), each(Consent.all))
    note_answer(book, joao, :declined)
    has_moved = each(false, true)
    set_address(book, joao, if has_moved { "silva@example.com" } else { "joao@example.com" })
    note_answer(book, joao, said)
    erase_entry(book, joao)
    for name in ["candidates", "contacts", "answers", "former_addresses"] {
      expect stored_rows(name).is_empty()
    }

    address_count = if has_moved { 2 } else { 1 }
    expect stored_rows("erased_refusals").size == if said is :declined { address_count } else { 0 }
  })
}

test "an entry that races the erasing of someone who declined doesn't get their address unmarked" {
  play(() => {
    book = start_book()
    joao = add_candidate(book, "João", address: "joao@example.com")
    note_answer(book, joao, :declined)
    erasing = Server.candidates.erase(Seen.of(private_file(book, joao)))
    adding = Server.candidates.add(reachable("J. Silva", "joao@example.com"))
    simulate(only: [], () => {
      _ = tasks.map_index(2, i => if i == 0 {
        book.rita.post_call(erasing)
      } else {
        book.rita.post_call(adding)
      })
    })

    expect not book.rita.send(Server.candidates.list()).any(it => it.profile.id == joao)
    expect suggested(book, book.backend).is_empty()
  })
}
