import tasks
import test_tabs { css }
import server/saved_state
import server/scenarios { TestClient, anonymous, kill, move_clock, power_loss, start, wait }
import ./fixtures {
  Book, add_assessment, add_candidate, add_opening, day, invited, latest_result, put_candidate,
  record_result, sample_state, start_book, suggested, taken, too_early,
}
import ./main { play }
import ./assessments
import ./rows { Outcome }
import ./people

with scenarios

fn turn_into_pass(editor: TestClient, shown: ShownResult) {
  change = Edit.of(shown.details, ResultDetails { ..shown.details, outcome: :passed })
  _ = editor.send(Server.results.update(shown.candidate_id, shown.id, change))
}

test "only its author can edit a result" {
  play(() => {
    (book, (ivo, _), (bia, _)) = (start_book(), invited("ivo"), invited("bia"))
    ana = add_candidate(book, "Ana")
    record_result(ivo, ana, book.coding, :failed, "2027-02-01")
    failure = latest_result(ivo, ana)
    for other in [bia, copy book.rita] {
      expect turn_into_pass(other, failure) fails e
        and e.message == "Only the person who entered a result can change it."
    }

    expect turn_into_pass(anonymous(), failure) fails e and e.kind is :signed_out
    expect latest_result(ivo, ana) == failure
    turn_into_pass(ivo, failure)
    expect latest_result(ivo, ana).details.outcome is :passed
  })
}

test "only its author or the recruiter can delete a result" {
  play(() => {
    (book, (ivo, _), (bia, _)) = (start_book(), invited("ivo"), invited("bia"))
    ana = add_candidate(book, "Ana")
    for allowed in [copy ivo, copy book.rita] {
      record_result(ivo, ana, book.coding, :failed, "2027-02-01")
      deleting = Server.results.delete(Seen.of(latest_result(ivo, ana)))
      expect bia.send(deleting) fails e and e.kind is :forbidden
      allowed.send(deleting)
      expect ivo.send(Server.results.of_candidate(ana)).is_empty()
    }
  })
}

test "someone who has left can't read or change their own results, which still count" {
  play(() => {
    (book, (ivo, ivo_id)) = (start_book(), invited("ivo"))
    ana = add_candidate(book, "Ana")
    record_result(ivo, ana, book.coding, :failed, "2027-02-01")
    failure = latest_result(ivo, ana)
    book.rita.send(Server.people.set_disabled(ivo_id, true))
    if each(false, true) {
      kill()
      start([])
    }

    expect turn_into_pass(ivo, failure) fails e and e.kind is :signed_out
    expect ivo.send(Server.results.delete(Seen.of(failure))) fails e and e.kind is :signed_out
    expect ivo.send(Server.results.my_newest()) fails e and e.kind is :signed_out
    expect anonymous().send(Server.account.sign_in("ivo@example.com", "a-password")) fails e
      and e.message == "That account has been disabled."

    [kept] = book.rita.send(Server.results.of_candidate(ana)) else never
    expect kept.shown == failure and kept.weight is :counts_until(_)
  })
}

test "a result isn't deleted if it has changed since it was seen" {
  play(() => {
    (book, (ivo, _)) = (start_book(), invited("ivo"))
    ana = add_candidate(book, "Ana")
    record_result(ivo, ana, book.coding, :failed, "2027-02-01")
    seen = latest_result(book.rita, ana)
    turn_into_pass(ivo, seen)
    expect book.rita.send(Server.results.delete(Seen.of(seen))) fails e
      and e.code == "changed_elsewhere"
  })
}

test "a result can't be dated after today in São Paulo" {
  play(() => {
    book = start_book()
    ana = add_candidate(book, "Ana")
    wait(17h)  // It's now 2 March in UTC, and 23:00 on the 1st in São Paulo.
    expect record_result(book.rita, ana, book.coding, :passed, "2027-03-02") fails e
      and e.message == "That day hasn't come yet in São Paulo."

    record_result(book.rita, ana, book.coding, :passed, "2027-03-01")
    saved = latest_result(book.rita, ana)
    postdating = Server.results.update(
      ana,
      saved.id,
      Edit.of(saved.details, taken(book.coding, :passed, "2027-03-02")),
    )
    expect book.rita.send(postdating) fails e and e.kind is :invalid
    wait(1h)
    expect book.rita.send(postdating).held_on == day("2027-03-02")
  })
}

test "a result can't be dated before 2000, whether it's new or corrected" {
  play(() => {
    (book, (ann, _)) = (start_book(), invited("ann"))
    (opening, joao) =
      (add_opening(book.rita, "Platform", [book.coding]), add_candidate(book, "João"))
    record_result(ann, joao, book.coding, :passed, "2026-10-01")
    (pass, slip) = (latest_result(ann, joao), each("0027-01-05", "1999-12-31"))
    expect record_result(ann, joao, book.coding, :failed, slip) fails e and e.message == too_early
    correction = Edit.of(pass.details, taken(book.coding, :passed, slip))
    expect ann.send(Server.results.update(joao, pass.id, correction)) fails e
      and e.message == too_early

    record_result(ann, joao, book.coding, :failed, "2000-01-01")
    expect suggested(book, opening) == ["João 0"]
  })
}

test "a result that was saved with a mistyped year can be corrected or deleted" {
  var before = sample_state()
  put_candidate(edit before, "joao", "João")
  (slip, meant) = (taken("coding", :failed, "0027-01-05"), taken("coding", :failed, "2027-01-05"))
  before.results.insert(("joao", "1"), Result { author_id: "ann", details: slip })

  var db = copy before, tx = saved_state.fake_tx("ann", Clock.now())
  ann = backend.fake_user("ann")
  if each(false, true) {
    expect update(ann, edit db, edit tx, "joao", "1", Edit.of(slip, meant)) == meant
  } else {
    delete(ann, edit db, Seen.of(ShownResult { candidate_id: "joao", id: "1", details: slip }))
  }

  saved_state.run_rules(before, db, edit tx)
  expect tx.broken_rule is none and db.results.get(("joao", "1"))?.details != slip
}

test "a result's candidate and assessment have to be in the book, and stay there" {
  play(() => {
    book = start_book()
    (ana, chess) = (add_candidate(book, "Ana"), add_assessment(book.rita, "Chess", 5))
    expect record_result(book.rita, "nobody", chess, :passed, "2027-02-01") fails e
      and e.kind is :not_found
    expect record_result(book.rita, ana, "nothing", :passed, "2027-02-01") fails e
      and e.kind is :not_found

    record_result(book.rita, ana, chess, :passed, "2027-02-01")
    seen = Seen.of(book.rita.send(Server.assessments.list())[0])
    expect book.rita.send(Server.assessments.delete(seen)) fails e
      and e.message.contains("has results")
  })
}

test "interviewers who record at the same time all keep their results, and just one counts" {
  play(() => {
    book = start_book()
    ana = add_candidate(book, "Ana")
    team = ["ivo", "bia", "caio"].map(name => invited(name).0)
    recording = Server.results.record(ana, taken(book.coding, :passed, "2027-03-01"))
    simulate(only: [], () => {
      _ = tasks.map_index(team.size, i => team[i].post_call(recording))
    })

    listed = book.rita.send(Server.results.of_candidate(ana))
    expect listed.map(entry => copy entry.author).sorted() == ["bia", "caio", "ivo"]
    expect listed.map(entry => entry.weight is :replaced) == [false, true, true]
  })
}

test "a result is saved once, even if the server crashes or its disk fails" {
  play(() => {
    book = start_book()
    ana = add_candidate(book, "Ana")
    same_call = book.rita.with_header("idempotency-key", "first-result")
    recording = Server.results.record(ana, taken(book.coding, :passed, "2027-03-01"))
    _ = simulate(() => same_call.post_call(recording))
    same_call.send(recording)
    kill()
    start([])
    expect book.rita.send(Server.results.of_candidate(ana)).size == 1
  })
}

test "a result keeps the store's id, unless that wouldn't sort last" {
  var db = State {}
  saved = Result { author_id: "ivo", details: taken("coding", :passed, "2027-02-01") }
  for id in ["3", "5"] { db.results.insert(("ana", id), saved) }
  expect next_id(db, "ana", "6") == "6" and next_id(db, "bo", "4") == "4"
  expect next_id(db, "ana", each("4", "5")) > "5"
}

type Interruption = nothing | crash | power_cut

test "of two results on one day the later entry counts, even if the clock is set back between them" {
  play(() => {
    book = start_book()
    (ana, interruption) =
      (add_candidate(book, "Ana"), each(Interruption.nothing, :crash, :power_cut))
    for outcome in [Outcome.passed, :failed, :passed, :failed] {
      record_result(book.rita, ana, book.coding, outcome, "2027-02-01")
      counted =
        book.rita.send(Server.results.of_candidate(ana)).filter(it => it.weight is :counts_until(_))
      expect counted.map(it => it.shown.details.outcome) == [outcome]
      expect book.rita.send(Server.results.my_newest())[0] == counted[0]

      if interruption is :crash { kill() }
      if interruption is :power_cut { power_loss() }
      move_clock(-25h)
      if interruption is not :nothing { start([]) }
    }
  })
}

// ## Colleagues who disagree

// Maria is the only candidate, and `opening` needs only Coding.
data Panel { book: Book, opening: Text, maria: Text, ann: TestClient, bo: TestClient }

fn start_panel() -> Panel {
  book = start_book()
  (opening, maria) =
    (add_opening(book.rita, "Platform", [book.coding]), add_candidate(book, "Maria"))
  Panel { book, opening, maria, ann: invited("ann").0, bo: invited("bo").0 }
}

fn Panel.enter(self, author: TestClient, outcome: Outcome, held_on: Str = "2027-03-01") {
  record_result(author, @maria, @book.coding, outcome, held_on)
}

// What Maria's page says under each result, the latest first.
fn Panel.captions(self) -> List<Text> {
  @book.rita.open_tab("/candidates/{@maria}").texts(css(".results small"))
}

test "a colleague's pass doesn't hide a failure that day, whoever types first" with test_tabs {
  play(() => {
    (panel, is_pass_first) = (start_panel(), each(false, true))
    if is_pass_first { panel.enter(panel.bo, :passed) }
    panel.enter(panel.ann, :failed)
    if not is_pass_first { panel.enter(panel.bo, :passed) }
    expect suggested(panel.book, panel.opening) == ["Maria 1"]
    expect panel.captions().sorted() == [
      "Mar 1, 2027 · ann · Counts through Mar 1, 2028",
      "Mar 1, 2027 · bo · Outweighed by a failure that day",
    ]

    failure = panel.ann.send(Server.results.my_newest())[0].shown
    panel.book.rita.send(Server.results.delete(Seen.of(failure)))
    expect suggested(panel.book, panel.opening) == ["Maria 0"]
  })
}

test "a failure gives way to its own author's later pass that day" with test_tabs {
  play(() => {
    panel = start_panel()
    panel.enter(panel.ann, :failed)
    panel.enter(panel.bo, :passed)
    panel.enter(panel.ann, :passed)
    expect suggested(panel.book, panel.opening) == ["Maria 0"]
    expect panel.captions() == [
      "Mar 1, 2027 · ann · Counts through Mar 1, 2028",
      "Mar 1, 2027 · bo · Replaced by a later result",
      "Mar 1, 2027 · ann · Replaced by a later result",
    ]
  })
}

test "a failure gives way to a colleague's pass on a later day" {
  play(() => {
    panel = start_panel()
    panel.enter(panel.ann, :failed, held_on: "2027-02-28")
    panel.enter(panel.bo, :passed)
    expect suggested(panel.book, panel.opening) == ["Maria 0"]
  })
}

// ## How many one account may enter

const has_too_many =
  "You can have at most 100 results for one candidate. Correct one of yours instead."

test "an account with 100 results for a candidate is refused another for them, and nothing else"
    with test_tabs {
  play(() => {
    panel = start_panel()
    Panel { book, maria, ann, bo, .. } = panel
    for i in 0..100 {
      record_result(ann, maria, [book.coding, book.design][i % 2], :failed, "2027-02-01")
    }

    tab = ann.open_tab("/candidates/{maria}")
    tab.click("Record a result")
    tab.type("Assessment", "Screening")
    tab.click("Pass")
    tab.click("Save")
    expect ann.send(Server.results.of_candidate(maria)).size == 100
    expect tab.texts(css(".form-error")) == [has_too_many]

    turn_into_pass(ann, latest_result(ann, maria))
    corrected = latest_result(ann, maria)
    record_result(ann, add_candidate(book, "João"), book.coding, :passed, "2027-03-01")
    panel.enter(bo, :passed)
    ann.send(Server.results.delete(Seen.of(corrected)))
    panel.enter(ann, :passed)
    expect panel.enter(ann, :passed) fails e and e.message == has_too_many
  })
}

test "of several results that race for an account's last place, one is saved" {
  play(() => {
    panel = start_panel()
    for _ in 0..99 { panel.enter(panel.ann, :failed) }
    recording = Server.results.record(panel.maria, taken(panel.book.coding, :passed, "2027-03-01"))
    statuses = tasks.map_index(3, _ => panel.ann.post_call(recording).status())
    expect statuses.sorted() == [200, 400, 400]
    expect panel.ann.send(Server.results.of_candidate(panel.maria)).size == 100
  })
}

// ## Through the page

test "an interviewer records a result, corrects it and deletes it" with test_tabs {
  play(() => {
    ana = add_candidate(start_book(), "Ana")
    tab = invited("ivo").0.open_tab("/candidates/{ana}")
    tab.click("Record a result")
    tab.type("Assessment", "Coding")
    expect tab.value("Day it was held") == "2027-03-01"
    tab.click("Save")
    expect tab.count(css(".field-error")) == 1  // Neither outcome is assumed.
    tab.click("Fail")
    tab.type("Day it was held", "2027-03-09")
    tab.click("Save")
    expect tab.texts(css(".field-error")) == ["That day hasn't come yet in São Paulo."]
    tab.type("Day it was held", "0027-02-09")
    tab.click("Save")
    expect tab.texts(css(".field-error")) == [too_early]
    tab.type("Day it was held", "2027-02-09")
    tab.set_network(each(:ok, :lost_reply(1)))
    tab.click("Save")
    wait(45s)
    expect tab.texts(css(".results .badge")) == ["Failed"]

    tab.click("Edit the Coding result of Feb 9, 2027")
    tab.click("Pass")
    tab.type("Notes for the team", "I ticked the wrong box")
    tab.click("Save")
    expect tab.texts(css(".results .badge")) == ["Passed"]
      and tab.is_visible("I ticked the wrong box")

    tab.click("Delete the Coding result of Feb 9, 2027")
    tab.click("Delete")
    expect tab.is_visible("No results yet.")
  })
}

test "a candidate's page says which results count, and offers only one's own to change"
    with test_tabs {
  play(() => {
    (book, (ivo, _), (bia, _)) = (start_book(), invited("ivo"), invited("bia"))
    ana = add_candidate(book, "Ana")
    record_result(ivo, ana, book.coding, :failed, "2027-02-10")
    record_result(bia, ana, book.design, :passed, "2026-02-28")
    record_result(bia, ana, book.coding, :passed, "2027-01-10")
    record_result(bia, add_candidate(book, "Bo"), book.coding, :passed, "2027-02-20")

    tab = ivo.open_tab("/candidates/{ana}")
    expect tab.texts(css(".results strong")) == ["Coding", "Coding", "Design"]
    expect tab.texts(css(".results .badge")) == ["Failed", "Passed", "Passed"]
    expect tab.texts(css(".results small")) == [
      "Feb 10, 2027 · ivo · Counts through Feb 10, 2028",
      "Jan 10, 2027 · bia · Replaced by a later result",
      "Feb 28, 2026 · bia · Outside the age limit",
    ]
    expect tab.count(css(".results button")) == 2
    expect tab.is_visible("Edit the Coding result of Feb 10, 2027")
  })
}

test "a correction doesn't overwrite one from another device unnoticed" with test_tabs {
  play(() => {
    book = start_book()
    ana = add_candidate(book, "Ana")
    record_result(book.rita, ana, book.coding, :failed, "2027-02-10")
    tab = book.rita.open_tab("/candidates/{ana}")
    tab.click("Edit the Coding result of Feb 10, 2027")
    tab.type("Notes for the team", "From the laptop")

    saved = latest_result(book.rita, ana)
    change = Edit.of(saved.details, ResultDetails { ..saved.details, notes: "From the phone" })
    _ = book.rita.send(Server.results.update(ana, saved.id, change))
    tab.click("Save")
    expect tab.has_text(css("dialog"), "“From the phone”")
    expect latest_result(book.rita, ana).details.notes == "From the phone"
  })
}

test "an interviewer's notes outlast a stray Escape" with test_tabs {
  play(() => {
    ana = add_candidate(start_book(), "Ana")
    tab = invited("ivo").0.open_tab("/candidates/{ana}")
    tab.click("Record a result")
    tab.type("Notes for the team", "An hour's notes")
    tab.press("escape")
    expect tab.is_visible("Notes for the team")
    expect tab.value("Notes for the team") == "An hour's notes"
  })
}
