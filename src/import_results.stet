// Which of a file's results are added, and why each of the others is skipped.
part of import_plan

// One person's outcome for one assessment on one day. Results that agree in these are the same,
// whatever their notes say, and whoever entered them.
data Verdict { address: Email, assessment_id: Text, held_on: Date, outcome: Outcome }

fn verdict_of(address: Email, details: ResultDetails) -> Verdict {
  ResultDetails { assessment_id, held_on, outcome, .. } = details
  Verdict { address, assessment_id, held_on, outcome }
}

fn verdict_of_mark(address: Email, mark: Mark) -> Verdict {
  Mark { assessment_id, held_on, outcome, .. } = mark
  Verdict { address, assessment_id, held_on, outcome }
}

// What the book has for a file's people, whoever entered it, and what imports have added for them.
data Past { saved: Set<Verdict> = Set(), imported: Set<Verdict> = Set() }

fn Plan.pick_results(edit self, db: State, recruiter: Recruiter, offered: [RowResult]) {
  proved require @results.is_empty() and every it in offered { @people.has(it.address) }
  claim @hides_no_failure(db) and @repeats_no_import(db) and identical(@people, old @people)

  reasons = reasons_to_skip(offered, past_of(db, recruiter, @people))
  for at, it in offered {
    invariant every added in @results {
      any i in 0..at { identical(offered[i], added) and reasons[i] is none }
    }

    if reasons[at] is some(reason) {
      @skips.push(Skip { row: it.row, name: @people[it.address].finalist.name, reason })
    } else {
      @results.push(it)
    }
  }
}

fn past_of(db: State, recruiter: Recruiter, people: Map<Email, PlannedPerson>) -> Past {
  claim every id: Text {
    if on_record.email(db, id) is some(address) and people.has(address) {
      result.covers(db, id, address)
    }
  }

  var past = Past {}
  ids = db.contacts.all().keys()
  for done, id in ids {
    invariant every other: Text {
      if ids[..done].has(other)
          and on_record.email(db, other) is some(theirs)
          and people.has(theirs) {
        past.covers(db, other, theirs)
      }
    }

    address = recruiter.contact(db, id).email else continue
    if people.has(address) { past.add_entry(db, id, address) }
  }

  past
}

fn Past.add_entry(edit self, db: State, candidate_id: Str, address: Email) {
  claim @covers(db, candidate_id, address)
  claim every it in old @saved { @saved.has(it) }
  claim every it in old @imported { @imported.has(it) }

  marks = access.history(db, candidate_id)
  for done, mark in marks {
    invariant every it in marks[..done] { @saved.has(verdict_of_mark(address, it)) }

    @saved.add(verdict_of_mark(address, mark))
  }

  keys = db.imported_results.all().under(candidate_id).keys()
  for done, (_, assessment_id, held_on, name) in keys {
    invariant every details: ResultDetails {
      if keys[..done].has(import_key(candidate_id, details)) {
        @imported.has(verdict_of(address, details))
      }
    }

    outcome = Outcome.from_name(name) else panic("`import_key` made this key")
    @imported.add(Verdict { address, assessment_id, held_on, outcome })
  }
}

// Gives one for each result, which is none if it's to be added.
fn reasons_to_skip(offered: [RowResult], past: Past) -> List<Reason?> {
  claim result.size == offered.size
  claim every at in 0..offered.size { (result[at] is not none) == is_skipped(offered, at, past) }

  var failures = Set<Verdict>()
  for at, it in offered {
    invariant every seen: Verdict {
      failures.has(seen) == (seen.outcome is :failed and is_in_first(at, offered, seen))
    }

    if it.details.outcome is :failed { failures.add(verdict_of(it.address, it.details)) }
  }

  var earlier = Set<Verdict>(), reasons = List<Reason?>()
  for at, it in offered {
    invariant every seen: Verdict { earlier.has(seen) == is_in_first(at, offered, seen) }
    invariant every i in 0..at { (reasons[i] is not none) == is_skipped(offered, i, past) }

    verdict = verdict_of(it.address, it.details)
    failure = Verdict { ..verdict, outcome: :failed }
    reasons.push(
      if past.saved.has(verdict) {
        :in_the_book
      } else if past.imported.has(verdict) {
        :imported_before
      } else if verdict.outcome is :passed and (failures.has(failure) or past.saved.has(failure)) {
        :failure_that_day
      } else if earlier.has(verdict) {
        :in_an_earlier_row
      } else {
        none
      }
    )

    earlier.add(verdict)
  }

  reasons
}

fn Plan.results_over_the_limit(self, db: State, author_id: Str) -> List<Problem> {
  var counts = Map<Email, Int>(), problems = List<Problem>()
  for address, person in @people {
    counts[address] = person.entry_id.map(id => db.count_results(id, author_id)) else 0
  }

  for added in @results {
    counts[added.address] += 1
    if counts[added.address] > max_results {
      problems.push(Problem {
        row: added.row,
        column: sheet.Column.assessment.heading,
        message: "You can have at most {max_results} results for one candidate, and this is over that.",
      })
    }
  }

  problems
}

// ## What's claimed of them

// Neither the book nor the plan has a failure for the day of a pass that it adds.
pub spec fn Plan.hides_no_failure(self, db: State) -> Bool {
  every added in @results {
    if added.details.outcome is :passed {
      (every other in @results {
        not (other.address == added.address
          and on_record.fails_that_day(other.details, added.details))
      })
        and every key: (Text, Text) {
          if db.results.row(key) is some(saved) and on_record.email(db, key.0) == added.address {
            not on_record.fails_that_day(saved.details, added.details)
          }
        }
    }
  }
}

// It adds nothing that an earlier import added for that address.
pub spec fn Plan.repeats_no_import(self, db: State) -> Bool {
  every added in @results {
    every id: Text {
      if on_record.email(db, id) == added.address {
        not on_record.was_imported(db, id, added.details)
      }
    }
  }
}

// It has each of that entry's results, and each that was imported for it, under `address`.
spec fn Past.covers(self, db: State, candidate_id: Str, address: Email) -> Bool {
  (every key: (Text, Text) {
    if key.0 == candidate_id and db.results.row(key) is some(entry) {
      @saved.has(verdict_of(address, entry.details))
    }
  })
    and every details: ResultDetails {
      if on_record.was_imported(db, candidate_id, details) {
        @imported.has(verdict_of(address, details))
      }
    }
}

// This is the rule in NOTES.md.
spec fn is_skipped(offered: [RowResult], at: Int, past: Past) -> Bool {
  it = offered.get(at) else return false
  verdict = verdict_of(it.address, it.details)
  failure = Verdict { ..verdict, outcome: :failed }
  past.saved.has(verdict)
    or past.imported.has(verdict)
    or is_in_first(at, offered, verdict)
    or (verdict.outcome is :passed
      and (past.saved.has(failure) or is_in_first(offered.size, offered, failure)))
}

spec fn is_in_first(count: Int, offered: [RowResult], verdict: Verdict) -> Bool {
  any at, it in offered { at < count and verdict_of(it.address, it.details) == verdict }
}
