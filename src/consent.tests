import tasks
import test_tabs { BrowserTab, css }
import server/scenarios { becomes_true, wait }
import ./fixtures { add_candidate, day, invited, note_answer, private_file, start_book, suggested }
import ./main { play }

with scenarios

test "the recruiter notes an answer, and only they see it in the list" with test_tabs {
  play(() => {
    book = start_book()
    (ana, bo, _) =
      (add_candidate(book, "Ana"), add_candidate(book, "Bo"), add_candidate(book, "Cy"))
    note_answer(book, ana, :agreed)
    tab = book.rita.open_tab("/candidates/{bo}")
    expect tab.texts(css("[aria-pressed=true]")) == ["Not asked"]
    tab.click("Declined")
    expect tab.is_visible("Noted Mar 1, 2027. They're never suggested.")
    tab.click("Candidates")
    expect tab.texts(css("tbody .status")) == ["Agreed", "Declined", "Not asked"]

    ivos_tab = invited("ivo").0.open_tab("/candidates")
    expect ivos_tab.is_visible("Bo") and not ivos_tab.has_text(css("main"), "Further contact")
  })
}

test "an old screen can't undo a refusal, even one that was taken back and repeated" {
  play(() => {
    book = start_book()
    ana = add_candidate(book, "Ana")
    note_answer(book, ana, :declined)
    agreeing = Server.consent.note(Seen.of(private_file(book, ana).answer), :agreed)
    expect invited("ivo").0.send(agreeing) fails e and e.kind is :forbidden

    note_answer(book, ana, :agreed)
    note_answer(book, ana, :declined)
    expect book.rita.send(agreeing) fails e and e.code == "changed_elsewhere"
    expect private_file(book, ana).answer.consent is :declined
  })
}

test "the page asks before it replaces a refusal, and never before it saves one" with test_tabs {
  play(() => {
    book = start_book()
    maria = add_candidate(book, "Maria")
    note_answer(book, maria, :declined)
    refusal = private_file(book, maria).answer
    wait(24h)
    tab = book.rita.open_tab("/candidates/{maria}")
    tab.click("Not asked")
    expect suggested(book, book.backend).is_empty()
    expect tab.has_text(css("dialog"), "Maria") and tab.has_text(css("dialog"), "Mar 1, 2027")
    if each(false, true) { tab.click("Cancel") } else { tab.press("escape") }
    expect private_file(book, maria).answer == refusal

    tab.click("Agreed")
    tab.click("Replace it")
    expect suggested(book, book.backend) == ["Maria 3"]
    tab.click("Declined")
    expect tab.count(css("dialog")) == 0 and private_file(book, maria).answer.consent is :declined
  })
}

test "the answers stay where they were in their group while the page asks" with test_tabs {
  set_time_limit(2m)
  play(() => {
    book = start_book()
    maria = add_candidate(book, "Maria")
    note_answer(book, maria, :declined)
    tab = book.rita.open_tab("/candidates/{maria}")
    buttons = tab.bounding_boxes(css(".segmented > button"))
    tab.click(each("Agreed", "Not asked"))
    wait(2s)
    expect tab.is_visible("Replace it") and not tab.overflows_horizontally(css(".segmented"))
    expect tab.bounding_boxes(css(".segmented > button")) == buttons
  })
}

test "a slip onto Agreed is taken back by Declined, before the slip has been saved" with test_tabs {
  play(() => {
    book = start_book()
    ana = add_candidate(book, "Ana")
    note_answer(book, ana, :declined)
    tab = book.rita.open_tab("/candidates/{ana}")
    tab.set_network(:late_request(2s))
    tab.click("Agreed")
    tab.click("Replace it")
    tab.click("Declined")
    wait(20s)
    expect suggested(book, book.backend).is_empty()
  })
}

table button_for(said: Consent) -> Str {
  :agreed   => "Agreed"
  :unasked  => "Not asked"
  :declined => "Declined"
}

fn press_and_confirm(tab: BrowserTab, said: Consent) {
  tab.click(button_for(said))
  if said is not :declined and tab.is_visible("Replace it") { tab.click("Replace it") }
}

test "of two quick presses, a last Declined is saved, and no other is dropped without a word"
    with test_tabs {
  set_time_limit(2m)
  play(() => {
    book = start_book()
    (ana, last) = (add_candidate(book, "Ana"), each(Consent.all))
    note_answer(book, ana, each(Consent.all))
    tab = book.rita.open_tab("/candidates/{ana}")
    tab.set_network(each(:late_request(2s), :lost_reply(1)), optional: true)
    press_and_confirm(tab, each(Consent.all))
    press_and_confirm(tab, last)
    wait(5s)
    is_told = tab.has_text(css("body"), "That didn't go through")
    expect private_file(book, ana).answer.consent == last or (is_told and last is not :declined)
  })
}

type RefusalNoted = before_opening | just_now | elsewhere

test "however a refusal was noted, no presses replace it unless that's confirmed" with test_tabs {
  set_time_limit(2m)
  play(() => {
    book = start_book()
    (ana, noted) = (add_candidate(book, "Ana"), each(RefusalNoted.all))
    if noted is :before_opening { note_answer(book, ana, :declined) }
    tab = book.rita.open_tab("/candidates/{ana}")
    tab.set_network(each(:ok, :late_request(2s), :lost_reply(1)), optional: true)
    if noted is :just_now { tab.click("Declined") }
    if noted is :elsewhere { note_answer(book, ana, :declined) }

    // The presses come before the screen has caught up, and after.
    button = each("Agreed", "Not asked")
    for _ in 0..3 {
      tab.click(button)
      if tab.is_visible("Cancel") { tab.click("Cancel") }
      wait(10s)
      expect private_file(book, ana).answer.consent is :declined
    }
  })
}

test "a confirmation doesn't cover a refusal that was noted while its question was open"
    with test_tabs {
  play(() => {
    book = start_book()
    ana = add_candidate(book, "Ana")
    note_answer(book, ana, :declined)
    tab = book.rita.open_tab("/candidates/{ana}")
    tab.click("Agreed")
    note_answer(book, ana, :declined)
    wait(each(0s, 15s))
    tab.click("Replace it")
    expect private_file(book, ana).answer.consent is :declined
  })
}

test "Declined is saved at the first press, even if the answer has just changed elsewhere"
    with test_tabs {
  play(() => {
    book = start_book()
    ana = add_candidate(book, "Ana")
    tab = book.rita.open_tab("/candidates/{ana}")
    note_answer(book, ana, :agreed)
    expect becomes_true(15s, () => tab.texts(css("[aria-pressed=true]")) == ["Agreed"])
    tab.click("Declined")
    expect private_file(book, ana).answer.consent is :declined
  })
}

test "noting the same answer again keeps its date" {
  play(() => {
    book = start_book()
    ana = add_candidate(book, "Ana")
    note_answer(book, ana, :agreed)
    wait(24h)
    note_answer(book, ana, :agreed)
    expect private_file(book, ana).answer.noted_on == day("2027-03-01")
    note_answer(book, ana, :declined)
    expect private_file(book, ana).answer.noted_on == day("2027-03-02")
  })
}

test "a refusal that races an agreement is the answer that's left" {
  play(() => {
    book = start_book()
    ana = add_candidate(book, "Ana")
    seen = Seen.of(private_file(book, ana).answer)
    simulate(only: [], () => {
      _ = tasks.map_index(2, i => {
        book.rita.post_call(Server.consent.note(seen, [Consent.agreed, :declined][i]))
      })
    })

    expect private_file(book, ana).answer.consent is :declined
  })
}
