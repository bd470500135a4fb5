// What importing a file would do to the book. A preview shows this, and an import carries it out.
import email { Email }
import time { Date }
import unicode
import ./access { Recruiter }
import ./finalists { Finalist, RowResult }
import ./rows { Consent, Outcome, ResultDetails }
import ./sheet { Problem }
import ./state { max_results, State }

// `entry_id` is none for someone new, and `new_answer` is none if their answer stays as it is.
pub data Person { finalist: Finalist, entry_id: Text?, new_answer: Consent? }

// The first skips a whole row, and the others just its result.
pub type Reason = remembered_address | in_the_book | in_an_earlier_row | failure_that_day

pub data Skip { key row: Int, name: Text, reason: Reason }

// Each part is in the file's order.
pub data Plan {
  people: Map<Email, Person> = Map(),
  results: List<RowResult> = [],
  skips: List<Skip> = [],
  problems: List<Problem> = [],
}

pub fn for_file(db: State, recruiter: Recruiter, author_id: Str, today: Date, file: [u8]) -> Plan {
  var plan = Plan {}
  rows = sheet.read(file, edit plan.problems)
  found = finalists.read(rows, assessments_by_name(db), today, edit plan.problems)
  plan.match_people(db, recruiter, found.people)
  offered = found.results.filter(it => plan.people.has(it.address))
  for at, reason in reasons_to_skip(offered, saved_outcomes(db, recruiter, plan.people)) {
    if reason is some(why) {
      name = plan.people[offered[at].address].finalist.name
      plan.skips.push(Skip { row: offered[at].row, name, reason: why })
    } else {
      plan.results.push(offered[at])
    }
  }

  plan.problems.append(plan.results_over_the_limit(db, author_id))
  plan.skips.sort_by(skip => skip.row)
  plan.problems.sort_by(problem => problem.row)
  plan
}

fn assessments_by_name(db: State) -> Map<Text, Text> {
  Map.of(db.assessments.all().to_list(), ((id, it)) => (unicode.name_key(it.details.name), copy id))
}

// ## People

pub fn entries_by_address(db: State, recruiter: Recruiter) -> Map<Email, Text> {
  var ids = Map<Email, Text>()
  for id in db.contacts.all().keys() {
    if recruiter.contact(db, id).email is some(address) { ids[address] = id }
  }

  ids
}

fn Plan.match_people(edit self, db: State, recruiter: Recruiter, found: Map<Email, Finalist>) {
  ids = entries_by_address(db, recruiter)
  for address, finalist in found {
    entry_id = copy ids.get(address)
    if entry_id is none and recruiter.remembers(db, address) {
      for row in finalist.rows {
        @skips.push(Skip { row, name: finalist.name, reason: :remembered_address })
      }

      continue
    }

    saved = entry_id.map(id => recruiter.answer(db, id).consent) else :unasked
    answer = finalists.combined(saved, finalist.said)
    new_answer = if answer == saved { none } else { some(answer) }
    @people[address] = Person { finalist, entry_id, new_answer }
  }
}

// ## Results

// One person's day on one assessment.
data Sitting { address: Email, assessment_id: Text, held_on: Date }

fn sitting_of(address: Email, details: ResultDetails) -> Sitting {
  Sitting { address, assessment_id: details.assessment_id, held_on: details.held_on }
}

// What the book has for these people, whoever entered it.
fn saved_outcomes(
  db: State,
  recruiter: Recruiter,
  people: Map<Email, Person>,
) -> Set<(Sitting, Outcome)> {
  var saved = Set<(Sitting, Outcome)>()
  for id in db.contacts.all().keys() {
    address = recruiter.contact(db, id).email else continue
    if not people.has(address) { continue }
    for entry in access.history(db, id) {
      saved.add((sitting_of(address, entry.details), entry.details.outcome))
    }
  }

  saved
}

// Gives one for each result, which is none if it's to be added.
fn reasons_to_skip(offered: [RowResult], saved: Set<(Sitting, Outcome)>) -> List<Reason?> {
  var failures = Set<Sitting>()
  for it in offered {
    if it.details.outcome is :failed { failures.add(sitting_of(it.address, it.details)) }
  }

  var earlier = Set<(Sitting, Outcome)>(), reasons = List<Reason?>()
  for it in offered {
    (sitting, outcome) = (sitting_of(it.address, it.details), it.details.outcome)
    reasons.push(
      if saved.has((sitting, outcome)) {
        :in_the_book
      } else if outcome is :passed and (failures.has(sitting) or saved.has((sitting, :failed))) {
        :failure_that_day
      } else if earlier.has((sitting, outcome)) {
        :in_an_earlier_row
      } else {
        none
      }
    )

    earlier.add((sitting, outcome))
  }

  reasons
}

fn Plan.results_over_the_limit(self, db: State, author_id: Str) -> List<Problem> {
  var counts = Map<Email, Int>(), problems = List<Problem>()
  for address, person in @people {
    counts[address] = person.entry_id.map(id => db.count_results(id, author_id)) else 0
  }

  for added in @results {
    counts[added.address] += 1
    if counts[added.address] > max_results {
      problems.push(Problem {
        row: added.row,
        column: sheet.Column.assessment.heading,
        message: "You can have at most {max_results} results for one candidate, and this is over that.",
      })
    }
  }

  problems
}
