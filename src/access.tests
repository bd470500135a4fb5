import calls { Edit, Seen }
import server/access_test { Customer }
import server/scenarios { TestClient, anonymous }
import server/two_worlds
import ./candidates { CandidateDetails }
import ./consent
import ./fixtures {
  add_assessment, add_candidate, add_opening, csv_file, erase_after_declining, import_file, invited,
  latest_result, private_file, reachable, record_result, signed_in, start_book, terms,
}
import ./main { play }
import ./pipeline
import ./openings
import ./rows { Consent }
import ./people
import ./offers
import ./results
import ./imports

// For a test that reads a plain State, with no server.
pub fn fake_recruiter() -> Recruiter { Recruiter { reader: private_rows.read_as(private_owner) } }

// The whole team works on one book, so this checks the roles, visitors and people who have left. It
// finds each export by itself.
test "each route refuses those whom it isn't for" with scenarios {
  set_time_limit(5m)
  access_test.run(play, set_up_users, [:shared(for_the_team)])
}

const for_anyone = "/_calls/account/sign_in /_calls/reset/* /_calls/session /_calls/sign_out"

// What an interviewer may use, so a route that's added later has to refuse them. If you add one
// here that uses the book, prove in privacy.stet that it tells no secret.
const for_the_team = """
  /_calls/account/me /_calls/account/is_recruiter
  /_calls/account/rename /_calls/account/change_password
  /_calls/age_limit/in_force /_calls/assessments/list /_calls/office/date
  /_calls/openings/list /_calls/openings/one /_calls/downloads/of_opening
  /_calls/results/of_candidate /_calls/results/my_newest
  /_calls/results/record /_calls/results/update /_calls/results/delete
  /_calls/candidates/list /_calls/candidates/profile /_calls/candidates/private_file
  /_calls/suggestions/for_opening /_calls/suggestions/previews
  /_calls/pipeline/of_opening /_calls/pipeline/of_candidate /_calls/pipeline/under_way
  """

const only_for_the_team = "/_calls/* except {for_anyone}"
const only_for_the_recruiter = "/_calls/* except {for_anyone} {for_the_team}"

// This is called for each of two users, on one server.
fn set_up_users(name: Str) -> Customer {
  (user, signed_out, rita) = (invited(name).0, invited("old-{name}").0, signed_in("rita"))
  expect signed_out.post("/_calls/sign_out", "").status() == 204
  (leaver, leaver_id) = invited("left-{name}", :recruiter)
  (disabled, disabled_id) = invited("disabled-{name}", :recruiter)
  (demoted, demoted_id) = invited("demoted-{name}", :recruiter)
  add_examples(rita, [copy leaver, copy disabled, copy demoted], name)
  rita.send(Server.people.set_disabled(disabled_id, true))
  rita.send(Server.people.set_role(demoted_id, :interviewer))
  note_each_answer(rita, name)
  Customer {
    people: [user],
    staff: [copy rita],
    staff_only: [only_for_the_recruiter],

    // `leavers` aren't tried on what's shared, so these try their old ids there too.
    refused: [
      (signed_out, only_for_the_team),
      (disabled, only_for_the_team),
      (demoted, only_for_the_recruiter),
    ],
    leavers: [(leaver, rita.new_call(Server.people.set_disabled(leaver_id, true)))],
  }
}

// These calls show the test how to make each route work.
fn add_examples(rita: TestClient, colleagues: [TestClient], name: Str) {
  details = reachable(name, "candidate-{name}@example.com")
  candidate = rita.send(Server.candidates.add(details))
  _ = rita.send(Server.candidates.update(candidate, Edit.of(details, details)))
  coding = add_assessment(rita, name, 60)
  for colleague in colleagues {
    record_result(colleague, candidate, coding, :passed, "2027-02-01")
  }

  record_result(rita, candidate, coding, :passed, "2027-02-02")
  opening = add_opening(rita, name, [coding])
  rita.send(Server.pipeline.pick_up(candidate, opening))
  rita.send(Server.offers.record(candidate, opening, terms(:pending)))
  _ = rita.send(Server.offers.update(candidate, opening, Edit.of(terms(:pending), terms(:pending))))
  saved = latest_result(rita, candidate)
  _ = rita.send(Server.results.update(candidate, saved.id, Edit.of(saved.details, saved.details)))

  // The second import changes nothing, so the test can repeat it.
  for _ in 0..2 {
    _ = import_file(rita, "name,email\n{name},sheet-{name}@example.com")
  }
}

// An answer can only be sent once, so this comes after the changes to the team.
fn note_each_answer(rita: TestClient, name: Str) {
  candidate = rita.send(Server.candidates.add(CandidateDetails { name }))
  for said in [Consent.declined, :unasked, :agreed] {
    file = rita.send(Server.candidates.private_file(candidate)) else panic("Rita is the recruiter")
    rita.send(Server.consent.note(Seen.of(file.answer), said))
  }
}

// This plays a scene twice, changing only a secret, and fails if any route then sends an outsider
// something different.
test "only the recruiter can tell what a colleague's email address is" with scenarios {
  set_time_limit(5m)
  two_worlds.run(play, worlds => {
    (book, (bo, _)) = (start_book(), invited("bo"))
    (rita, _) = (copy book.rita, add_candidate(book, "Ana"))
    _ = worlds.secretly_either(
      owner: rita,
      outsiders: [bo, anonymous()],
      () => rita.post_call(Server.people.invite("Ann", "ann@example.com", :interviewer)),
      () => rita.post_call(Server.people.invite("Ann", "amy@example.com", :interviewer)),
    )

    guess_at_secrets(bo)
  })
}

test "only the recruiter can tell how to reach a candidate, or what was noted about them"
    with scenarios {
  set_time_limit(5m)
  two_worlds.run(play, worlds => {
    (rita, (ivo, _)) = (start_book().rita, invited("ivo"))
    _ = worlds.secretly_either(
      owner: rita,
      outsiders: [ivo, anonymous()],
      () => rita.post_call(Server.candidates.add(reachable("Ana", "ana@example.com"))),
      () => rita.post_call(Server.candidates.add(CandidateDetails { name: "Ana" })),
    )

    guess_at_secrets(ivo)
  })
}

test "only the recruiter can tell who declined further contact" with scenarios {
  set_time_limit(5m)
  two_worlds.run(play, worlds => {
    (book, (ivo, _)) = (start_book(), invited("ivo"))
    (rita, ana) = (copy book.rita, add_candidate(book, "Ana"))
    rita.send(Server.pipeline.pick_up(ana, book.backend))
    unasked = Seen.of(private_file(book, ana).answer)
    _ = worlds.secretly_either(
      owner: rita,
      outsiders: [ivo, anonymous()],
      () => rita.post_call(Server.consent.note(unasked, :declined)),
      () => rita.post_call(Server.consent.note(unasked, :agreed)),
    )

    guess_at_secrets(ivo)
  })
}

test "only the recruiter can tell that an address is remembered" with scenarios {
  set_time_limit(5m)
  two_worlds.run(play, worlds => {
    (book, (ivo, _)) = (start_book(), invited("ivo"))
    rita = copy book.rita
    erase_after_declining(book, "ana@example.com")
    _ = worlds.secretly_either(
      owner: rita,
      outsiders: [ivo, anonymous()],
      () => rita.post_call(Server.candidates.add(reachable("Ana", "ana@example.com"))),
      () => rita.post_call(Server.candidates.add(reachable("Ana", "amy@example.com"))),
    )

    _ = ivo.post_call(Server.candidates.add(reachable("Ana", "ana@example.com")))
    guess_at_secrets(ivo)
  })
}

// Noting an answer uses up an id, so this would see a gap in the ids that an interviewer gets.
test "only the recruiter can tell that an answer was noted at all" with scenarios {
  set_time_limit(5m)
  two_worlds.run(play, worlds => {
    (book, (ivo, _)) = (start_book(), invited("ivo"))
    (rita, ana) = (copy book.rita, add_candidate(book, "Ana"))
    noting = Server.consent.note(Seen.of(private_file(book, ana).answer), :declined)
    _ = worlds.secretly(owner: rita, outsiders: [ivo, anonymous()], () => rita.post_call(noting))
    record_result(ivo, ana, book.coding, :passed, "2027-02-01")
    guess_at_secrets(ivo)
  })
}

test "only the recruiter can tell that an offer was made" with scenarios {
  set_time_limit(5m)
  two_worlds.run(play, worlds => {
    (book, (ivo, _)) = (start_book(), invited("ivo"))
    (rita, ana) = (copy book.rita, add_candidate(book, "Ana"))
    rita.send(Server.pipeline.pick_up(ana, book.backend))
    _ = worlds.secretly(
      owner: rita,
      outsiders: [ivo, anonymous()],
      () => rita.post_call(Server.offers.record(ana, book.backend, terms(:accepted))),
    )

    guess_at_secrets(ivo)
  })
}

// An Edit or a file holds a guess at what's saved, so its refusal mustn't depend on whether that
// was right.
fn guess_at_secrets(outsider: TestClient) {
  ana = copy outsider.send(Server.candidates.list())[0].profile.id
  backend = copy outsider.send(Server.openings.list())[0].id
  (details, offer) = (CandidateDetails { name: "Ana" }, terms(:accepted))
  _ = outsider.post_call(Server.candidates.update(ana, Edit.of(details, details)))
  _ = outsider.post_call(Server.offers.update(ana, backend, Edit.of(offer, offer)))
  file = csv_file("name,email,answer\nAna,ana@example.com,declined")
  _ = outsider.post_call(Server.imports.preview(file))
  _ = outsider.post_call(Server.imports.save(file, "a guess"))
}
