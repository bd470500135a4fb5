pub fn day(text: Str) -> Date { Date.parse(text) else panic("not a date") }

pub fn taken(assessment_id: Str, outcome: Outcome, held_on: Str) -> ResultDetails {
  ResultDetails { assessment_id, outcome, held_on: day(held_on) }
}

const a_year = Cutoff { today: day("2027-03-01"), months: 12 }

fn coding_standing(results: [(Outcome, Str)]) -> Standing {
  standing(results.map(((outcome, held_on)) => taken("coding", outcome, held_on)), "coding", a_year)
}

test "an assessment with no result of its own is untaken" {
  expect coding_standing([]) is :untaken
  expect standing([taken("design", :passed, "2027-02-01")], "coding", a_year) is :untaken
}

test "the later date decides, whichever result was entered first" {
  pass: (Outcome, Str) = (:passed, "2027-01-10")
  failure: (Outcome, Str) = (:failed, "2027-02-10")
  expect coding_standing([pass, failure]) == :failed(day("2027-02-10"))
  expect coding_standing([failure, pass]) == :failed(day("2027-02-10"))
  expect coding_standing([(:passed, "2027-02-11"), failure]).can_skip()
}

test "on the same day, the result that was entered last decides" {
  expect coding_standing([(:failed, "2027-02-10"), (:passed, "2027-02-10")]).can_skip()
  expect not coding_standing([(:passed, "2027-02-10"), (:failed, "2027-02-10")]).can_skip()
}

test "a result counts on the last day of the limit, and not after" {
  expect coding_standing([(:passed, "2026-03-11")]) == :passed(day("2026-03-11"), 10)
  expect coding_standing([(:passed, "2026-03-01")]) == :passed(day("2026-03-01"), 0)
  expect coding_standing([(each(:passed, :failed), "2026-02-28")])
    == :out_of_date(day("2026-02-28"))
}

test "a limit that ends in a shorter month ends on its last day" {
  expect Cutoff { today: day("2027-02-28"), months: 6 }.admits(day("2026-08-31"))
  expect not Cutoff { today: day("2027-03-01"), months: 6 }.admits(day("2026-08-31"))
}

test "the days left include a leap day, and stop where the calendar does" {
  expect coding_standing([(:passed, "2027-03-01")]) == :passed(day("2027-03-01"), 366)
  expect a_year.last_day(day("2028-02-29")) == day("2029-02-28")
  expect a_year.last_day(day("9999-06-01")) == day("9999-12-31")
}

// The server refuses such a date, but its clock may have been ahead when it was saved.
test "a pass that's dated in the future doesn't count" {
  expect not coding_standing([(:passed, each("2027-03-02", "9999-12-31"))]).can_skip()
}

test "each result says whether it counts" {
  history = [
    taken("coding", :failed, "2027-02-10"),
    taken("coding", :passed, "2027-01-10"),
    taken("design", :passed, "2025-01-10"),
  ]
  expect weights(history, a_year) == [:counts_until(day("2028-02-10")), :replaced, :out_of_date]
}
