// These tests break each rule on purpose. The mutations never do, so nothing else would notice if a
// rule were weakened.
import email { Email }
import time { Date }
import ./access { for_recruiter }
import ./fixtures {
  day, opening_for, put_address, put_answer, put_assessment, put_candidate, sample_state,
}
import ./office
import ./rows { Consent, Outcome, ResultDetails }

const now = time.parse("2027-03-01T12:00:00Z") else never
const today = office.today(now)
const active = Application { is_active: true }
const offer = Offer { details: rows.OfferDetails { made_on: today } }

// Ana has failed Coding, and Di and Edu have declined.
fn sample() -> State {
  var book = sample_state()
  put_candidate(edit book, "ana", "Ana")
  book.results.insert(("ana", "1"), result_by("ivo", :failed))
  for id in ["di", "edu"] {
    put_candidate(edit book, id, "Someone who declined")
    put_answer(edit book, id, :declined)
  }

  book
}

fn result_by(
  author_id: Str,
  outcome: Outcome,
  assessment_id: Str = "coding",
  held_on: Date = today,
) -> Result {
  Result { author_id, details: ResultDetails { assessment_id, outcome, held_on } }
}

fn imported(candidate_id: Str, assessment_id: Str) -> ImportKey {
  (candidate_id, assessment_id, today, "passed")
}

// Returns the name of the rule that stops `user_id` from making this edit. Rita is the recruiter.
fn broken_rule(user_id: Str, make_edit: fn(edit State)) -> Text? {
  broken_rule_in(sample(), user_id, make_edit)
}

fn broken_rule_in(before: State, user_id: Str, make_edit: fn(edit State)) -> Text? {
  role: Role = if user_id == "rita" { :recruiter } else { :interviewer }
  var after = copy before, tx = saved_state.fake_tx(user_id, now, role.rank)
  make_edit(edit after)
  saved_state.run_rules(before, after, edit tx)
  tx.broken_rule.map(rule => "{rule.text()}")
}

fn expect_only_recruiter(make_edit: fn(edit State)) {
  expect broken_rule("rita", make_edit) is none
  expect broken_rule("ivo", make_edit) == "only the recruiter keeps the book"
}

test "only the recruiter keeps the book" {
  expect_only_recruiter(book => book.offers.put(("ana", "backend"), for_recruiter(offer)))
  expect_only_recruiter(book => book.applications.put(("ana", "backend"), active))
  expect_only_recruiter(book => put_answer(edit book, "ana", :agreed))
  expect_only_recruiter(book => { book.age_limit = 24 })
  expect_only_recruiter(book => book.imported_results.put(imported("ana", "coding"), ()))
  expect_only_recruiter(book => book.invited_by.put("bia", "ivo"))
  expect_only_recruiter(book => book.erased_refusals.put(dis_fingerprint, ()))
  expect_only_recruiter(book => book.former_addresses.put(("di", dis_fingerprint), ()))
  expect_only_recruiter(book => put_candidate(edit book, "ana", "Anna"))
  expect_only_recruiter(book => book.contacts.put("ana", for_recruiter(Contact { phone: "11" })))
  expect_only_recruiter(book => book.openings.put("mobile", opening_for("coding")))
  expect_only_recruiter(book => put_assessment(edit book, "coding", "Pairing"))
}

test "only the recruiter names someone else" {
  expect broken_rule(each("rita", "bia"), book => book.names.put("bia", "Bia")) is none
  expect broken_rule("ivo", book => book.names.put("bia", "Bia"))
    == "only the recruiter names someone else"
}

test "nobody is given a name that someone else has, though names that are shared already stay" {
  var before = sample()
  for id in ["ann", "another-ann"] { before.names.put(id, "Ann") }
  before.names.put("bo", "Bo")
  taken: Name = each("Ann", " ANN ")
  expect broken_rule_in(before, "rita", book => book.names.put(each("bo", "cy"), taken))
    == "nobody is given a name that someone else has"

  expect broken_rule_in(before, "bo", book => book.names.put("bo", each("BO", "Ann Lima"))) is none
  expect broken_rule_in(before, "ann", book => book.names.put("ann", "Ann")) is none
}

test "a row only refers to what's in the book" {
  rule = "a row only refers to what's in the book"
  expect broken_rule("rita", book => book.openings.put("backend", opening_for("chess"))) == rule
  expect broken_rule("ivo", book => book.results.put(("bo", "2"), result_by("ivo", :passed)))
    == rule
  expect broken_rule("rita", book => book.contacts.put("bo", for_recruiter(Contact {}))) == rule
  answer = for_recruiter(Answer { consent: :agreed })
  expect broken_rule("rita", book => book.answers.put("bo", answer)) == rule
  expect broken_rule("rita", book => book.applications.put(("bo", "backend"), active)) == rule
  expect broken_rule("rita", book => book.applications.put(("ana", "mobile"), active)) == rule
  expect broken_rule("rita", book => book.offers.put(("bo", "backend"), for_recruiter(offer)))
    == rule
  expect broken_rule("rita", book => book.offers.put(("ana", "mobile"), for_recruiter(offer)))
    == rule
  expect broken_rule("rita", book => book.former_addresses.put(("bo", dis_fingerprint), ())) == rule
  stray = each(imported("bo", "coding"), imported("ana", "chess"))
  expect broken_rule("rita", book => book.imported_results.put(stray, ())) == rule
  chess = result_by("ivo", :passed, assessment_id: "chess")
  expect broken_rule("ivo", book => book.results.put(("ana", "1"), chess)) == rule
}

test "nothing is removed while a row refers to it" {
  rule = "nothing is removed while a row refers to it"
  expect broken_rule("rita", book => book.assessments.remove("coding")) == rule
  expect broken_rule("rita", book => book.candidates.remove("ana")) == rule
}

test "each kind of reference is enough by itself to keep a row" {
  chess = result_by("rita", :passed, assessment_id: "chess")
  key: CandidateAndOpening = ("bo", "backend")
  expect_is_kept(book => book.candidates.remove("bo"), book => put_answer(edit book, "bo", :agreed))
  expect_is_kept(
    book => book.candidates.remove("bo"),
    book => book.contacts.put("bo", for_recruiter(Contact {})),
  )
  expect_is_kept(book => book.candidates.remove("bo"), book => book.results.put(("bo", "1"), chess))
  expect_is_kept(book => book.candidates.remove("bo"), book => book.applications.put(key, active))
  expect_is_kept(
    book => book.candidates.remove("bo"),
    book => book.offers.put(key, for_recruiter(offer)),
  )
  expect_is_kept(
    book => book.candidates.remove("bo"),
    book => book.former_addresses.put(("bo", dis_fingerprint), ()),
  )
  expect_is_kept(
    book => book.openings.remove("backend"),
    book => book.applications.put(key, active),
  )
  expect_is_kept(
    book => book.openings.remove("backend"),
    book => book.offers.put(key, for_recruiter(offer)),
  )
  expect_is_kept(
    book => book.assessments.remove("chess"),
    book => book.results.put(("bo", "1"), chess),
  )
  expect_is_kept(
    book => book.assessments.remove("chess"),
    book => book.openings.put("mobile", opening_for("chess")),
  )
  expect_is_kept(
    book => book.candidates.remove("bo"),
    book => book.imported_results.put(imported("bo", "chess"), ()),
  )
  expect_is_kept(
    book => book.assessments.remove("chess"),
    book => book.imported_results.put(imported("bo", "chess"), ()),
  )
}

// Expects that `remove` is allowed until `refer` has added a row.
fn expect_is_kept(remove: fn(edit State), refer: fn(edit State)) {
  var book = sample()
  put_candidate(edit book, "bo", "Bo")
  put_assessment(edit book, "chess", "Chess")
  expect broken_rule_in(book, "rita", remove) is none
  refer(edit book)
  expect broken_rule_in(book, "rita", remove) == "nothing is removed while a row refers to it"
}

test "only its author enters or edits a result" {
  rule = "only its author enters or edits a result"
  (other, ivos_pass) = (each("bia", "rita"), result_by("ivo", :passed))
  key: (Text, Text) = ("ana", each("1", "2"))
  expect broken_rule("ivo", book => book.results.put(key, ivos_pass)) is none
  expect broken_rule(other, book => book.results.put(key, ivos_pass)) == rule
  expect broken_rule(other, book => book.results.put(("ana", "1"), result_by(other, :failed)))
    == rule
}

test "only its author or the recruiter deletes a result" {
  expect broken_rule(each("ivo", "rita"), book => book.results.remove(("ana", "1"))) is none
  expect broken_rule("bia", book => book.results.remove(("ana", "1")))
    == "only its author or the recruiter deletes a result"
}

test "no result is dated in the future" {
  early = result_by("ivo", :passed, held_on: today.plus_days(1) else never)
  expect broken_rule("ivo", book => book.results.put(("ana", each("1", "2")), early))
    == "no result is dated in the future"
}

test "no result or offer is given a day before 2000, though one that has such a day can go" {
  dated = day(each("0027-01-05", "1999-12-31", "2000-01-01"))
  key: CandidateAndOpening = ("ana", "backend")
  failure = result_by("rita", :failed, held_on: dated)
  made = for_recruiter(Offer { details: rows.OfferDetails { made_on: dated } })
  for rule in [
    broken_rule("rita", book => book.results.put(("ana", "2"), failure)),
    broken_rule("rita", book => book.offers.put(key, made)),
  ] {
    expect if dated.year == 2000 {
      rule is none
    } else {
      rule == "no result or offer is given a day before 2000"
    }
  }

  var before = sample()
  before.results.put(("ana", "2"), failure)
  before.offers.put(key, made)
  expect broken_rule_in(before, "rita", book => book.results.remove(("ana", "2"))) is none
  expect broken_rule_in(before, "rita", book => book.offers.remove(key)) is none
}

test "a new result comes after its candidate's others" {
  pass = result_by("ivo", :passed)
  expect broken_rule("ivo", book => book.results.put(("ana", "2"), pass)) is none
  expect broken_rule("ivo", book => book.results.put(("di", "0"), pass)) is none
  expect broken_rule("ivo", book => book.results.put(("ana", "0"), pass))
    == "a new result comes after its candidate's others"
}

test "no result is added to an author's 100 for a candidate, though any can be edited or deleted" {
  var before = sample()
  (count, pass) = (each(99, 100, 150), result_by("ivo", :passed))
  for number in 2..=count {
    before.results.insert(("ana", "1-{number}"), result_by("ivo", :failed))
  }

  on_adding = broken_rule_in(before, "ivo", book => book.results.put(("ana", "2"), pass))
  expect if count < 100 {
    on_adding is none
  } else {
    on_adding == "no result is added to an author's 100 for a candidate"
  }

  expect broken_rule_in(before, "ivo", book => book.results.put(("ana", "1"), pass)) is none
  expect broken_rule_in(before, "ivo", book => book.results.remove(("ana", "1"))) is none
  expect broken_rule_in(before, "ivo", book => book.results.put(("di", "2"), pass)) is none
  expect broken_rule_in(
    before,
    "bia",
    book => book.results.put(("ana", "2"), result_by("bia", :passed)),
  ) is none
}

test "an import is only forgotten with its candidate or assessment" {
  var before = sample()
  put_candidate(edit before, "bo", "Bo")
  put_assessment(edit before, "chess", "Chess")
  before.imported_results.put(imported("bo", "chess"), ())
  (erases_bo, deletes_chess) = (each(false, true), each(false, true))
  rule = broken_rule_in(before, "rita", book => {
    book.imported_results.remove(imported("bo", "chess"))
    if erases_bo { book.candidates.remove("bo") }
    if deletes_chess { book.assessments.remove("chess") }
  })

  if erases_bo or deletes_chess {
    expect rule is none
  } else {
    expect rule == "an import is only forgotten with its candidate or assessment"
  }
}

test "nobody who declined is brought into an opening" {
  rule = broken_rule("rita", book => {
    put_answer(edit book, "ana", :declined)
    book.applications.put(("ana", "backend"), active)
  })

  expect rule == "nobody who declined is brought into an opening"
}

test "a refusal is only deleted with its candidate" {
  expect broken_rule("rita", book => book.answers.remove("di"))
    == "a refusal is only deleted with its candidate"

  on_erasing = broken_rule("rita", book => {
    book.answers.remove("di")
    book.candidates.remove("di")
  })

  expect on_erasing is none
}

test "a refusal is only replaced by a change of its own" {
  expect broken_rule("rita", book => put_answer(edit book, "di", each(:agreed, :unasked))) is none
  expect_keeps_refusal(book => put_candidate(edit book, "di", "Diana"))
  expect_keeps_refusal(book => book.contacts.put("di", for_recruiter(Contact { phone: "11" })))
  expect_keeps_refusal(book => book.offers.put(("di", "backend"), for_recruiter(offer)))
  expect_keeps_refusal(book => book.applications.put(("di", "backend"), active))
  expect_keeps_refusal(book => book.results.put(("di", "2"), result_by("rita", :passed)))
  expect_keeps_refusal(book => put_answer(edit book, "edu", :agreed))
}

// Expects that this edit can't also replace Di's refusal.
fn expect_keeps_refusal(make_edit: fn(edit State)) {
  for consent in [Consent.agreed, :unasked] {
    rule = broken_rule("rita", book => {
      make_edit(edit book)
      put_answer(edit book, "di", consent)
    })

    expect rule == "a refusal is only replaced by a change of its own"
  }
}

// ## Remembered addresses

const dis_address = Email.read("di@example.com") else never
const dis_fingerprint = fingerprints.of(dis_address)

test "an address that leaves a declined entry is remembered" {
  var before = sample()
  (id, is_remembered) = (each("di", "ana"), each(false, true))
  put_address(edit before, id, dis_address)
  rule = broken_rule_in(before, "rita", book => {
    put_address(edit book, id, each(none, Email.read("other@example.com")))
    if each(false, true) { book.contacts.remove(id) }
    if is_remembered { book.erased_refusals.put(dis_fingerprint, ()) }
  })

  if id == "di" and not is_remembered {
    expect rule == "an address that leaves a declined entry is remembered"
  } else {
    expect rule is none
  }
}

// Di's address is remembered, as someone's who was erased, or as one that Edu used to have.
fn remembering(is_former: Bool) -> State {
  var book = sample()
  if is_former {
    book.former_addresses.put(("edu", dis_fingerprint), ())
  } else {
    book.erased_refusals.put(dis_fingerprint, ())
  }

  book
}

fn forget(edit book: State) {
  book.erased_refusals.remove(dis_fingerprint)
  book.former_addresses.remove(("edu", dis_fingerprint))
}

test "an entry with a remembered address is declined" {
  rule = "an entry with a remembered address is declined"
  var before = remembering(is_former: each(false, true))
  expect broken_rule_in(before, "rita", book => put_address(edit book, "ana", dis_address)) == rule
  expect broken_rule_in(before, "rita", book => put_address(edit book, "di", dis_address)) is none
  put_address(edit before, "di", dis_address)
  expect broken_rule_in(
    before,
    "rita",
    book => put_answer(edit book, "di", each(:agreed, :unasked)),
  ) == rule
}

test "an address is only forgotten for another answer" {
  rule = "an address is only forgotten for another answer"
  is_former = each(false, true)
  var before = remembering(is_former)
  put_address(edit before, "di", dis_address)
  expect broken_rule_in(before, "rita", forget) == rule

  answered = each("ana", "di", "edu")
  broken = broken_rule_in(before, "rita", book => {
    put_answer(edit book, answered, :agreed)
    forget(edit book)
  })

  may_forget = answered == "di" or (answered == "edu" and is_former)
  expect if may_forget { broken is none } else { broken == rule }
}
