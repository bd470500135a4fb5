// What importing a file would do to the book. A preview shows this, and an import carries it out.
import email { Email }
import time { Date }
import unicode
import ./access { Recruiter }
import ./counting { Mark }
import ./finalists { Finalist, RowResult }
import ./fingerprints
import ./on_record
import ./rows { Consent, Outcome, ResultDetails }
import ./sheet { Problem, quoted }
import ./state { import_key, max_results, State }

// `entry_id` is none for someone new, and `new_answer` is none if their answer stays as it is.
pub data PlannedPerson { finalist: Finalist, entry_id: Text?, new_answer: Consent? }

// The first skips a whole row, and the others just its result.
pub type Reason =
  | remembered_address
  | in_the_book
  | imported_before
  | in_an_earlier_row
  | failure_that_day

pub data Skip { key row: Int, name: Text, reason: Reason }

// Each part is in the file's order.
pub data Plan {
  people: Map<Email, PlannedPerson> = Map(),
  results: List<RowResult> = [],
  skips: List<Skip> = [],
  problems: List<Problem> = [],
}

// Someone new has an address that's neither in the book nor remembered, and no refusal is replaced.
pub spec fn PlannedPerson.fits(self, db: State, address: Email) -> Bool {
  if @entry_id is some(id) {
    on_record.email(db, id) == address
      and (@new_answer is none or on_record.consent(db, id) != :declined)
  } else {
    not on_record.remembers(db, fingerprints.of(address))
      and every id: Text { on_record.email(db, id) != address }
  }
}

// Someone new and each entry with their name have both declined, or neither has.
pub spec fn PlannedPerson.agrees_with_namesakes(self, db: State) -> Bool {
  @entry_id is not none or every id: Text {
    if db.candidates.row(id) is some(known)
        and unicode.name_key(known.name) == unicode.name_key(@finalist.name) {
      (on_record.consent(db, id) == :declined) == (@new_answer == :declined)
    }
  }
}

// Neither the book nor the plan has a failure for the day of a pass that it adds.
pub spec fn Plan.hides_no_failure(self, db: State) -> Bool {
  every added in @results {
    if added.details.outcome is :passed {
      (every other in @results {
        not (other.address == added.address
          and on_record.fails_that_day(other.details, added.details))
      })
        and every key: (Text, Text) {
          if db.results.row(key) is some(saved) and on_record.email(db, key.0) == added.address {
            not on_record.fails_that_day(saved.details, added.details)
          }
        }
    }
  }
}

// It adds nothing that an earlier import added for that address.
pub spec fn Plan.repeats_no_import(self, db: State) -> Bool {
  every added in @results {
    every id: Text {
      if on_record.email(db, id) == added.address {
        not on_record.was_imported(db, id, added.details)
      }
    }
  }
}

pub fn for_file(db: State, recruiter: Recruiter, author_id: Str, today: Date, file: [u8]) -> Plan {
  claim if succeeds {
    every address, person in result.people { person.fits(db, address) }
  }

  claim if succeeds and result.problems.is_empty() {
    every _, person in result.people { person.agrees_with_namesakes(db) }
  }

  claim if succeeds { result.hides_no_failure(db) and result.repeats_no_import(db) }

  var plan = Plan {}
  rows = sheet.read(file, edit plan.problems)
  found = finalists.read(rows, assessments_by_name(db), today, edit plan.problems)
  plan.match_people(db, recruiter, found.people)
  plan.pick_results(db, recruiter, found.results.filter(it => plan.people.has(it.address)))
  plan.problems.append(namesakes_at_odds(db, recruiter, plan.people))
  plan.problems.append(plan.results_over_the_limit(db, author_id))
  plan.skips.sort_by(skip => skip.row)
  plan.problems.sort_by(problem => problem.row)
  plan
}

fn assessments_by_name(db: State) -> Map<Text, Text> {
  Map.of(db.assessments.all().to_list(), ((id, it)) => (unicode.name_key(it.details.name), copy id))
}

// ## People

pub fn entries_by_address(db: State, recruiter: Recruiter) -> Map<Email, Text> {
  claim every address, id in result { on_record.email(db, id) == address }
  claim every id: Text {
    if on_record.email(db, id) is some(address) { result.has(address) }
  }

  var ids = Map<Email, Text>()
  for id in db.contacts.all().keys() {
    if recruiter.contact(db, id).email is some(address) { ids[address] = id }
  }

  ids
}

fn Plan.match_people(edit self, db: State, recruiter: Recruiter, found: Map<Email, Finalist>) {
  proved require @people.is_empty()
  claim every address, person in @people { person.fits(db, address) }
  claim identical(@results, old @results)

  ids = entries_by_address(db, recruiter)
  for address, finalist in found {
    entry_id = copy ids.get(address)
    if entry_id is none and recruiter.remembers(db, address) {
      for row in finalist.rows {
        @skips.push(Skip { row, name: finalist.name, reason: :remembered_address })
      }

      continue
    }

    saved = entry_id.map(id => recruiter.answer(db, id).consent) else :unasked
    answer = finalists.combined(saved, finalist.said)
    new_answer = if answer == saved { none } else { some(answer) }
    @people[address] = PlannedPerson { finalist, entry_id, new_answer }
  }
}

// Someone new may be the person of that name in the book, whose refusal mustn't be on only one of
// two entries.
fn namesakes_at_odds(
  db: State,
  recruiter: Recruiter,
  people: Map<Email, PlannedPerson>,
) -> List<Problem> {
  claim if result.is_empty() {
    every _, person in people { person.agrees_with_namesakes(db) }
  }

  known = names_and_refusals(db, recruiter)
  var problems = List<Problem>()
  for _, person in people {
    if person.entry_id is not none { continue }
    (name, has_declined) = (person.finalist.name, person.new_answer == :declined)
    if not known.has((unicode.name_key(name), not has_declined)) { continue }
    contrast = if has_declined {
      "hasn't declined further contact, and this one has"
    } else {
      "declined further contact, and this one hasn't"
    }

    advice = "Make the addresses agree, or add this person by hand first if they're someone else."
    problems.push(Problem {
      row: person.finalist.rows[0],
      column: sheet.Column.full_name.heading,
      message: "The book has a {quoted(name)} who {contrast}. {advice}",
    })
  }

  problems
}

// Each entry's `unicode.name_key`, and whether it's declined.
fn names_and_refusals(db: State, recruiter: Recruiter) -> Set<(Text, Bool)> {
  claim every id: Text {
    if db.candidates.row(id) is some(known) {
      result.has((unicode.name_key(known.name), on_record.consent(db, id) == :declined))
    }
  }

  var found = Set<(Text, Bool)>()
  for (id, known) in db.candidates.all().to_list() {
    found.add((unicode.name_key(known.name), recruiter.answer(db, id).consent is :declined))
  }

  found
}

// ## Results

// One person's outcome for one assessment on one day. Results that agree in these are the same,
// whatever their notes say, and whoever entered them.
data Verdict { address: Email, assessment_id: Text, held_on: Date, outcome: Outcome }

fn verdict_of(address: Email, details: ResultDetails) -> Verdict {
  ResultDetails { assessment_id, held_on, outcome, .. } = details
  Verdict { address, assessment_id, held_on, outcome }
}

fn verdict_of_mark(address: Email, mark: Mark) -> Verdict {
  Mark { assessment_id, held_on, outcome, .. } = mark
  Verdict { address, assessment_id, held_on, outcome }
}

// What the book has for a file's people, whoever entered it, and what imports have added for them.
data Past { saved: Set<Verdict> = Set(), imported: Set<Verdict> = Set() }

fn Plan.pick_results(edit self, db: State, recruiter: Recruiter, offered: [RowResult]) {
  proved require @results.is_empty() and every it in offered { @people.has(it.address) }
  claim @hides_no_failure(db) and @repeats_no_import(db) and identical(@people, old @people)

  reasons = reasons_to_skip(offered, past_of(db, recruiter, @people))
  for at, it in offered {
    invariant every added in @results {
      any i in 0..at { identical(offered[i], added) and reasons[i] is none }
    }

    if reasons[at] is some(reason) {
      @skips.push(Skip { row: it.row, name: @people[it.address].finalist.name, reason })
    } else {
      @results.push(it)
    }
  }
}

fn past_of(db: State, recruiter: Recruiter, people: Map<Email, PlannedPerson>) -> Past {
  claim every id: Text {
    if on_record.email(db, id) is some(address) and people.has(address) {
      result.covers(db, id, address)
    }
  }

  var past = Past {}
  ids = db.contacts.all().keys()
  for done, id in ids {
    invariant every other: Text {
      if ids[..done].has(other)
          and on_record.email(db, other) is some(theirs)
          and people.has(theirs) {
        past.covers(db, other, theirs)
      }
    }

    address = recruiter.contact(db, id).email else continue
    if people.has(address) { past.add_entry(db, id, address) }
  }

  past
}

fn Past.add_entry(edit self, db: State, candidate_id: Str, address: Email) {
  claim @covers(db, candidate_id, address)
  claim every it in old @saved { @saved.has(it) }
  claim every it in old @imported { @imported.has(it) }

  marks = access.history(db, candidate_id)
  for done, mark in marks {
    invariant every it in marks[..done] { @saved.has(verdict_of_mark(address, it)) }

    @saved.add(verdict_of_mark(address, mark))
  }

  keys = db.imported_results.all().under(candidate_id).keys()
  for done, (_, assessment_id, held_on, name) in keys {
    invariant every details: ResultDetails {
      if keys[..done].has(import_key(candidate_id, details)) {
        @imported.has(verdict_of(address, details))
      }
    }

    outcome = Outcome.from_name(name) else panic("`import_key` made this key")
    @imported.add(Verdict { address, assessment_id, held_on, outcome })
  }
}

// It has each of that entry's results, and each that was imported for it, under `address`.
spec fn Past.covers(self, db: State, candidate_id: Str, address: Email) -> Bool {
  (every key: (Text, Text) {
    if key.0 == candidate_id and db.results.row(key) is some(entry) {
      @saved.has(verdict_of(address, entry.details))
    }
  })
    and every details: ResultDetails {
      if on_record.was_imported(db, candidate_id, details) {
        @imported.has(verdict_of(address, details))
      }
    }
}

// This is the rule in NOTES.md.
spec fn is_skipped(offered: [RowResult], at: Int, past: Past) -> Bool {
  it = offered.get(at) else return false
  verdict = verdict_of(it.address, it.details)
  failure = Verdict { ..verdict, outcome: :failed }
  past.saved.has(verdict)
    or past.imported.has(verdict)
    or is_in_first(at, offered, verdict)
    or (verdict.outcome is :passed
      and (past.saved.has(failure) or is_in_first(offered.size, offered, failure)))
}

spec fn is_in_first(count: Int, offered: [RowResult], verdict: Verdict) -> Bool {
  any at, it in offered { at < count and verdict_of(it.address, it.details) == verdict }
}

// Gives one for each result, which is none if it's to be added.
fn reasons_to_skip(offered: [RowResult], past: Past) -> List<Reason?> {
  claim result.size == offered.size
  claim every at in 0..offered.size { (result[at] is not none) == is_skipped(offered, at, past) }

  var failures = Set<Verdict>()
  for at, it in offered {
    invariant every seen: Verdict {
      failures.has(seen) == (seen.outcome is :failed and is_in_first(at, offered, seen))
    }

    if it.details.outcome is :failed { failures.add(verdict_of(it.address, it.details)) }
  }

  var earlier = Set<Verdict>(), reasons = List<Reason?>()
  for at, it in offered {
    invariant every seen: Verdict { earlier.has(seen) == is_in_first(at, offered, seen) }
    invariant every i in 0..at { (reasons[i] is not none) == is_skipped(offered, i, past) }

    verdict = verdict_of(it.address, it.details)
    failure = Verdict { ..verdict, outcome: :failed }
    reasons.push(
      if past.saved.has(verdict) {
        :in_the_book
      } else if past.imported.has(verdict) {
        :imported_before
      } else if verdict.outcome is :passed and (failures.has(failure) or past.saved.has(failure)) {
        :failure_that_day
      } else if earlier.has(verdict) {
        :in_an_earlier_row
      } else {
        none
      }
    )

    earlier.add(verdict)
  }

  reasons
}

fn Plan.results_over_the_limit(self, db: State, author_id: Str) -> List<Problem> {
  var counts = Map<Email, Int>(), problems = List<Problem>()
  for address, person in @people {
    counts[address] = person.entry_id.map(id => db.count_results(id, author_id)) else 0
  }

  for added in @results {
    counts[added.address] += 1
    if counts[added.address] > max_results {
      problems.push(Problem {
        row: added.row,
        column: sheet.Column.assessment.heading,
        message: "You can have at most {max_results} results for one candidate, and this is over that.",
      })
    }
  }

  problems
}
