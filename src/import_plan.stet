// What importing a file would do to the book. A preview shows this, and an import carries it out.
import email { Email }
import time { Date }
import unicode
import ./access { Recruiter }
import ./counting { Mark }
import ./finalists { Finalist, RowResult }
import ./fingerprints
import ./on_record
import ./rows { Consent, Outcome, ResultDetails }
import ./sheet { Problem, quoted }
import ./state { ImportKey, max_results, State }

// `entry_id` is none for someone new, and `new_answer` is none if their answer stays as it is.
pub data PlannedPerson { finalist: Finalist, entry_id: Text?, new_answer: Consent? }

// The first skips a whole row, and the others just its result.
pub type Reason =
  | remembered_address
  | in_the_book
  | imported_before
  | in_an_earlier_row
  | failure_that_day

pub data Skip { key row: Int, name: Text, reason: Reason }

// Each part is in the file's order.
pub data Plan {
  people: Map<Email, PlannedPerson> = Map(),
  results: List<RowResult> = [],
  skips: List<Skip> = [],
  problems: List<Problem> = [],
}

// Someone new has an address that's neither in the book nor remembered, and no refusal is replaced.
pub spec fn PlannedPerson.fits(self, db: State, address: Email) -> Bool {
  if @entry_id is some(id) {
    on_record.email(db, id) == address
      and (@new_answer is none or on_record.consent(db, id) != :declined)
  } else {
    not on_record.remembers(db, fingerprints.of(address))
      and every id: Text { on_record.email(db, id) != address }
  }
}

// Someone new and each entry with their name have both declined, or neither has.
pub spec fn PlannedPerson.agrees_with_namesakes(self, db: State) -> Bool {
  @entry_id is not none or every id: Text {
    if db.candidates.row(id) is some(known)
        and unicode.name_key(known.name) == unicode.name_key(@finalist.name) {
      (on_record.consent(db, id) == :declined) == (@new_answer == :declined)
    }
  }
}

// Neither the book nor the plan has a failure for the day of a pass that it adds.
pub spec fn Plan.hides_no_failure(self, db: State) -> Bool {
  every added in @results {
    if added.details.outcome is :passed {
      (every other in @results {
        not (other.address == added.address
          and on_record.fails_that_day(other.details, added.details))
      })
        and every key: (Text, Text) {
          if db.results.row(key) is some(saved) and on_record.email(db, key.0) == added.address {
            not on_record.fails_that_day(saved.details, added.details)
          }
        }
    }
  }
}

// It adds nothing that an earlier import added for that address.
pub spec fn Plan.repeats_no_import(self, db: State) -> Bool {
  every added in @results {
    every id: Text {
      if on_record.email(db, id) == added.address {
        not on_record.was_imported(db, id, added.details)
      }
    }
  }
}

pub fn for_file(db: State, recruiter: Recruiter, author_id: Str, today: Date, file: [u8]) -> Plan {
  claim if succeeds {
    every address, person in result.people { person.fits(db, address) }
  }

  claim if succeeds and result.problems.is_empty() {
    every _, person in result.people { person.agrees_with_namesakes(db) }
  }

  claim if succeeds { result.hides_no_failure(db) and result.repeats_no_import(db) }

  var plan = Plan {}
  rows = sheet.read(file, edit plan.problems)
  found = finalists.read(rows, assessments_by_name(db), today, edit plan.problems)
  plan.match_people(db, recruiter, found.people)
  plan.pick_results(db, recruiter, found.results.filter(it => plan.people.has(it.address)))
  plan.problems.append(namesakes_at_odds(db, recruiter, plan.people))
  plan.problems.append(plan.results_over_the_limit(db, author_id))
  plan.skips.sort_by(skip => skip.row)
  plan.problems.sort_by(problem => problem.row)
  plan
}

fn assessments_by_name(db: State) -> Map<Text, Text> {
  Map.of(db.assessments.all().to_list(), ((id, it)) => (unicode.name_key(it.details.name), copy id))
}

// ## People

pub fn entries_by_address(db: State, recruiter: Recruiter) -> Map<Email, Text> {
  claim every address, id in result { on_record.email(db, id) == address }
  claim every id: Text {
    if on_record.email(db, id) is some(address) { result.has(address) }
  }

  var ids = Map<Email, Text>()
  for id in db.contacts.all().keys() {
    if recruiter.contact(db, id).email is some(address) { ids[address] = id }
  }

  ids
}

fn Plan.match_people(edit self, db: State, recruiter: Recruiter, found: Map<Email, Finalist>) {
  proved require @people.is_empty()
  claim every address, person in @people { person.fits(db, address) }
  claim identical(@results, old @results)

  ids = entries_by_address(db, recruiter)
  for address, finalist in found {
    entry_id = copy ids.get(address)
    if entry_id is none and recruiter.remembers(db, address) {
      for row in finalist.rows {
        @skips.push(Skip { row, name: finalist.name, reason: :remembered_address })
      }

      continue
    }

    saved = entry_id.map(id => recruiter.answer(db, id).consent) else :unasked
    answer = finalists.combined(saved, finalist.said)
    new_answer = if answer == saved { none } else { some(answer) }
    @people[address] = PlannedPerson { finalist, entry_id, new_answer }
  }
}

// Someone new may be the person of that name in the book, whose refusal mustn't be on only one of
// two entries.
fn namesakes_at_odds(
  db: State,
  recruiter: Recruiter,
  people: Map<Email, PlannedPerson>,
) -> List<Problem> {
  claim if result.is_empty() {
    every _, person in people { person.agrees_with_namesakes(db) }
  }

  known = names_and_refusals(db, recruiter)
  var problems = List<Problem>()
  for _, person in people {
    if person.entry_id is not none { continue }
    (name, has_declined) = (person.finalist.name, person.new_answer == :declined)
    if not known.has((unicode.name_key(name), not has_declined)) { continue }
    contrast = if has_declined {
      "hasn't declined further contact, and this one has"
    } else {
      "declined further contact, and this one hasn't"
    }

    advice = "Make the addresses agree, or add this person by hand first if they're someone else."
    problems.push(Problem {
      row: person.finalist.rows[0],
      column: sheet.Column.full_name.heading,
      message: "The book has a {quoted(name)} who {contrast}. {advice}",
    })
  }

  problems
}

// Each entry's `unicode.name_key`, and whether it's declined.
fn names_and_refusals(db: State, recruiter: Recruiter) -> Set<(Text, Bool)> {
  claim every id: Text {
    if db.candidates.row(id) is some(known) {
      result.has((unicode.name_key(known.name), on_record.consent(db, id) == :declined))
    }
  }

  var found = Set<(Text, Bool)>()
  for (id, known) in db.candidates.all().to_list() {
    found.add((unicode.name_key(known.name), recruiter.answer(db, id).consent is :declined))
  }

  found
}

// ## Results

// One person's day on one assessment.
data Sitting { address: Email, assessment_id: Text, held_on: Date }

fn sitting_of(address: Email, details: ResultDetails) -> Sitting {
  Sitting { address, assessment_id: details.assessment_id, held_on: details.held_on }
}

fn Plan.pick_results(edit self, db: State, recruiter: Recruiter, offered: [RowResult]) {
  proved require @results.is_empty() and every it in offered { @people.has(it.address) }
  claim @hides_no_failure(db) and @repeats_no_import(db) and identical(@people, old @people)

  saved = saved_outcomes(db, recruiter, @people)
  reasons = reasons_to_skip(offered, saved, imported_outcomes(db, recruiter, @people))
  for at, it in offered {
    invariant every added in @results {
      any i in 0..at { identical(offered[i], added) and reasons[i] is none }
    }

    if reasons[at] is some(reason) {
      @skips.push(Skip { row: it.row, name: @people[it.address].finalist.name, reason })
    } else {
      @results.push(it)
    }
  }
}

// What the book has for these people, whoever entered it.
fn saved_outcomes(
  db: State,
  recruiter: Recruiter,
  people: Map<Email, PlannedPerson>,
) -> Set<(Sitting, Outcome)> {
  claim every key: (Text, Text) {
    if db.results.row(key) is some(entry)
        and on_record.email(db, key.0) is some(address)
        and people.has(address) {
      result.has((sitting_of(address, entry.details), entry.details.outcome))
    }
  }

  var saved = Set<(Sitting, Outcome)>()
  ids = db.contacts.all().keys()
  for done, id in ids {
    invariant every key: (Text, Text) {
      if ids[..done].has(key.0)
          and db.results.row(key) is some(entry)
          and on_record.email(db, key.0) is some(theirs)
          and people.has(theirs) {
        saved.has((sitting_of(theirs, entry.details), entry.details.outcome))
      }
    }

    address = recruiter.contact(db, id).email else continue
    if not people.has(address) { continue }
    for Mark { assessment_id, outcome, held_on, .. } in access.history(db, id) {
      saved.add((Sitting { address, assessment_id, held_on }, outcome))
    }
  }

  saved
}

// What earlier imports added for these people, with each outcome's name.
fn imported_outcomes(
  db: State,
  recruiter: Recruiter,
  people: Map<Email, PlannedPerson>,
) -> Set<(Sitting, Text)> {
  claim every key: ImportKey {
    if db.imported_results.row(key) is not none
        and on_record.email(db, key.0) is some(address)
        and people.has(address) {
      result.has((Sitting { address, assessment_id: key.1, held_on: key.2 }, key.3))
    }
  }

  var imported = Set<(Sitting, Text)>()
  ids = db.contacts.all().keys()
  for done, id in ids {
    invariant every key: ImportKey {
      if ids[..done].has(key.0)
          and db.imported_results.row(key) is not none
          and on_record.email(db, key.0) is some(theirs)
          and people.has(theirs) {
        imported.has((Sitting { address: theirs, assessment_id: key.1, held_on: key.2 }, key.3))
      }
    }

    address = recruiter.contact(db, id).email else continue
    if not people.has(address) { continue }
    for (_, assessment_id, held_on, outcome) in db.imported_results.all().under(id).keys() {
      imported.add((Sitting { address, assessment_id, held_on }, outcome))
    }
  }

  imported
}

// This is the rule in NOTES.md.
spec fn is_skipped(
  offered: [RowResult],
  at: Int,
  saved: Set<(Sitting, Outcome)>,
  imported: Set<(Sitting, Text)>,
) -> Bool {
  it = offered.get(at) else return false
  (sitting, outcome) = (sitting_of(it.address, it.details), it.details.outcome)
  saved.has((sitting, outcome))
    or imported.has((sitting, outcome.name))
    or is_in_first(at, offered, sitting, outcome)
    or (outcome is :passed
      and (saved.has((sitting, :failed)) or is_in_first(offered.size, offered, sitting, :failed)))
}

spec fn is_in_first(count: Int, offered: [RowResult], sitting: Sitting, outcome: Outcome) -> Bool {
  any at, it in offered {
    at < count and sitting_of(it.address, it.details) == sitting and it.details.outcome == outcome
  }
}

// Gives one for each result, which is none if it's to be added.
fn reasons_to_skip(
  offered: [RowResult],
  saved: Set<(Sitting, Outcome)>,
  imported: Set<(Sitting, Text)>,
) -> List<Reason?> {
  claim result.size == offered.size
  claim every at in 0..offered.size {
    (result[at] is not none) == is_skipped(offered, at, saved, imported)
  }

  var failures = Set<Sitting>()
  for at, it in offered {
    invariant every day: Sitting { failures.has(day) == is_in_first(at, offered, day, :failed) }

    if it.details.outcome is :failed { failures.add(sitting_of(it.address, it.details)) }
  }

  var earlier = Set<(Sitting, Outcome)>(), reasons = List<Reason?>()
  for at, it in offered {
    invariant every seen: (Sitting, Outcome) {
      earlier.has(seen) == is_in_first(at, offered, seen.0, seen.1)
    }

    invariant every i in 0..at {
      (reasons[i] is not none) == is_skipped(offered, i, saved, imported)
    }

    (sitting, outcome) = (sitting_of(it.address, it.details), it.details.outcome)
    reasons.push(
      if saved.has((sitting, outcome)) {
        :in_the_book
      } else if imported.has((sitting, outcome.name)) {
        :imported_before
      } else if outcome is :passed and (failures.has(sitting) or saved.has((sitting, :failed))) {
        :failure_that_day
      } else if earlier.has((sitting, outcome)) {
        :in_an_earlier_row
      } else {
        none
      }
    )

    earlier.add((sitting, outcome))
  }

  reasons
}

fn Plan.results_over_the_limit(self, db: State, author_id: Str) -> List<Problem> {
  var counts = Map<Email, Int>(), problems = List<Problem>()
  for address, person in @people {
    counts[address] = person.entry_id.map(id => db.count_results(id, author_id)) else 0
  }

  for added in @results {
    counts[added.address] += 1
    if counts[added.address] > max_results {
      problems.push(Problem {
        row: added.row,
        column: sheet.Column.assessment.heading,
        message: "You can have at most {max_results} results for one candidate, and this is over that.",
      })
    }
  }

  problems
}
