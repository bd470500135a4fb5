import ./fixtures { day, entered }

const a_year = Cutoff { today: day("2027-03-01"), months: 12 }

fn coding_standing(results: [(Outcome, Str)]) -> Standing {
  standing(
    results.map(((outcome, held_on)) => entered("coding", outcome, held_on)),
    "coding",
    a_year,
  )
}

test "an assessment with no result of its own is untaken" {
  expect coding_standing([]) is :untaken
  expect standing([entered("design", :passed, "2027-02-01")], "coding", a_year) is :untaken
}

test "the later date decides, whichever result was entered first" {
  pass: (Outcome, Str) = (:passed, "2027-01-10")
  failure: (Outcome, Str) = (:failed, "2027-02-10")
  expect coding_standing([pass, failure]) == :failed(day("2027-02-10"))
  expect coding_standing([failure, pass]) == :failed(day("2027-02-10"))
  expect coding_standing([(:passed, "2027-02-11"), failure]).can_skip()
}

test "of one author's results on the same day, the one that was entered last decides" {
  expect coding_standing([(:failed, "2027-02-10"), (:passed, "2027-02-10")]).can_skip()
  expect not coding_standing([(:passed, "2027-02-10"), (:failed, "2027-02-10")]).can_skip()
}

test "a result counts on the last day of the limit, and not after" {
  expect coding_standing([(:passed, "2026-03-11")]) == :passed(day("2026-03-11"), 10)
  expect coding_standing([(:passed, "2026-03-01")]) == :passed(day("2026-03-01"), 0)
  expect coding_standing([(each(:passed, :failed), "2026-02-28")])
    == :out_of_date(day("2026-02-28"))
}

test "a limit that ends in a shorter month ends on its last day" {
  expect Cutoff { today: day("2027-02-28"), months: 6 }.admits(day("2026-08-31"))
  expect not Cutoff { today: day("2027-03-01"), months: 6 }.admits(day("2026-08-31"))
}

test "the days left include a leap day, and stop where the calendar does" {
  expect coding_standing([(:passed, "2027-03-01")]) == :passed(day("2027-03-01"), 366)
  expect a_year.last_day(day("2028-02-29")) == day("2029-02-28")
  expect a_year.last_day(day("9999-06-01")) == day("9999-12-31")
}

// The server refuses such a date, but its clock may have been ahead when it was saved.
test "a pass that's dated in the future doesn't count" {
  expect not coding_standing([(:passed, each("2027-03-02", "9999-12-31"))]).can_skip()
}

test "each result says whether it counts" {
  history = [
    entered("coding", :failed, "2027-02-10"),
    entered("coding", :passed, "2027-01-10"),
    entered("design", :passed, "2025-01-10"),
  ]
  expect weights(history, a_year) == [:counts_until(day("2028-02-10")), :replaced, :out_of_date]
}

// ## A plain model of one day

type Author = ann | bo | cy

test "each result of one day is worth what a plain model says" (entries: List<(Author, Outcome)>) {
  still_stand = Author.all.filter_map(author => entries.find_last_where(it => it.0 == author))
  last_failure = still_stand.filter(at => entries[at].1 is :failed).max()
  var expected = List.filled(entries.size, Weight.replaced)
  for at in still_stand {
    if last_failure is not none and entries[at].1 is :passed { expected[at] = :outweighed }
  }

  if (last_failure else still_stand.max()) is some(at) {
    expected[at] = :counts_until(day("2028-02-10"))
  }

  history = entries.map(
    ((author, outcome)) => entered("coding", outcome, "2027-02-10", author_id: author.name)
  )
  expect weights(history, a_year) == expected
}
