// The jobs to fill, and the assessments that each one needs.
import calls { Edit, Seen }
import time { Date }
import server/backend { Tx, User }
import ./access
import ./office
import ./rows { Application, Opening, OpeningDetails }
import ./state { CandidateAndOpening, State }

pub data ShownOpening {
  key id: Text,
  details: OpeningDetails,
  opened_on: Date,
  is_open: Bool,
  assessment_names: List<Text>,
  minutes: Int,
}

pub fn shown(db: State, id: Str) -> ShownOpening {
  Opening { details, opened_on, is_open } = access.opening(db, id)
  needed = details.assessment_ids.map(needed_id => access.assessment(db, needed_id).details)
  ShownOpening {
    id,
    details,
    opened_on,
    is_open,
    assessment_names: needed.map(assessment => Text(assessment.name)),
    minutes: needed.sum(assessment => assessment.minutes),
  }
}

// Gives the newest first.
export query list(_: User, db: State) -> List<ShownOpening> {
  db.openings.all().reversed().keys().map(id => shown(db, id))
}

export query one(_: User, db: State, id: Text) -> ShownOpening { shown(db, id) }

export mutation add(user: User, edit db: State, edit tx: Tx, details: OpeningDetails) -> Text {
  access.check_recruiter(user)
  check_assessments_exist(db, details)
  id = tx.new_id()
  db.openings.insert(id, Opening { details, opened_on: office.today(tx.now) })
  id
}

export mutation update(
  user: User,
  edit db: State,
  id: Text,
  change: Edit<OpeningDetails>,
) -> OpeningDetails {
  access.check_recruiter(user)
  saved = access.opening(db, id)
  details = change.over(saved.details)
  check_assessments_exist(db, details)
  db.openings.put(id, Opening { ..saved, details })
  details
}

export mutation set_open(user: User, edit db: State, seen: Seen<ShownOpening>, is_open: Bool) {
  access.check_recruiter(user)
  id = seen.value.id
  seen.check_unchanged(shown(db, id))
  db.openings.put(id, Opening { ..access.opening(db, id), is_open })
  if is_open { return }

  // Otherwise reopening it would resume the interviews of someone who has declined contact since.
  for key in db.applications.all().keys() {
    invariant every other: CandidateAndOpening {
      db.applications.row(other)?.is_active != true
        or identical(db.applications.row(other), (old db.applications).row(other))
    }

    if key.1 == id { db.applications.put(key, Application { is_active: false }) }
  }
}

// This is for one that was added by mistake.
export mutation delete(user: User, edit db: State, seen: Seen<ShownOpening>) {
  access.check_recruiter(user)
  id = seen.value.id
  seen.check_unchanged(shown(db, id))
  if db.has_had_anyone_in(id) {
    fail calls.invalid("This opening is part of a candidate's history, so it has to stay.")
  }

  db.openings.remove(id)
}

fn check_assessments_exist(db: State, details: OpeningDetails) {
  if not details.assessment_ids.all(id => db.assessments.has(id)) {
    fail calls.invalid("One of those assessments has just been deleted.")
  }
}
