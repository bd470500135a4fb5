// What importing a file would do to the book. A preview shows this, and an import carries it out.
part import_people
part import_results

import email { Email }
import time { Date }
import unicode
import ./access { Recruiter }
import ./counting { Mark }
import ./finalists { Finalist, RowResult }
import ./fingerprints
import ./on_record
import ./rows { Consent, Outcome, ResultDetails }
import ./sheet { Problem, quoted }
import ./state { import_key, max_results, State }

// `entry_id` is none for someone new, and `new_answer` is none if their answer stays as it is.
pub data PlannedPerson { finalist: Finalist, entry_id: Text?, new_answer: Consent? }

// The first skips a whole row, and the others just its result.
pub type Reason =
  | remembered_address
  | in_the_book
  | imported_before
  | in_an_earlier_row
  | failure_that_day

pub data Skip { key row: Int, name: Text, reason: Reason }

// Each part is in the file's order.
pub data Plan {
  people: Map<Email, PlannedPerson> = Map(),
  results: List<RowResult> = [],
  skips: List<Skip> = [],
  problems: List<Problem> = [],
}

pub fn for_file(db: State, recruiter: Recruiter, author_id: Str, today: Date, file: [u8]) -> Plan {
  claim if succeeds {
    every address, person in result.people { person.fits(db, address) }
  }

  claim if succeeds and result.problems.is_empty() {
    every _, person in result.people { person.agrees_with_namesakes(db) }
  }

  claim if succeeds { result.hides_no_failure(db) and result.repeats_no_import(db) }

  var plan = Plan {}
  rows = sheet.read(file, edit plan.problems)
  found = finalists.read(rows, assessments_by_name(db), today, edit plan.problems)
  plan.match_people(db, recruiter, found.people)
  plan.pick_results(db, recruiter, found.results.filter(it => plan.people.has(it.address)))
  plan.problems.append(namesakes_at_odds(db, recruiter, plan.people))
  plan.problems.append(plan.results_over_the_limit(db, author_id))
  plan.skips.sort_by(skip => skip.row)
  plan.problems.sort_by(problem => problem.row)
  plan
}

fn assessments_by_name(db: State) -> Map<Text, Text> {
  Map.of(db.assessments.all().to_list(), ((id, it)) => (unicode.name_key(it.details.name), copy id))
}
