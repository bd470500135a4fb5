// Passes and failures. Anyone on the team records them, and access.stet says who may change one.
import calls { Edit, Seen }
import server/backend { Now, Tx, User }
import ./access
import ./account
import ./counting { Weight }
import ./office
import ./rows { Result, ResultDetails }
import ./state { State }

pub data ShownResult { candidate_id: Text, key id: Text, details: ResultDetails }

pub data ListedResult {
  shown: ShownResult,
  candidate: Text,
  assessment: Text,
  author: Text,
  weight: Weight,
  may_edit: Bool,
  may_delete: Bool,
}

const newest_count = 10

// Gives the latest first.
export query of_candidate(user: User, db: State, now: Now, id: Text) -> List<ListedResult> {
  as_entered = db.results.all().under(id).keys().map(key => describe(db, user, now, key))
  as_entered.sorted_by(entry => entry.shown.details.held_on).reversed()
}

// Gives the last few that the user entered. Ids sort in the order that they were made.
export query my_newest(user: User, db: State, now: Now) -> List<ListedResult> {
  mine = db.results.all_with_key(it => it.author, user.id).keys()
  newest_first = mine.sorted_by(key => key.1[..]).reversed()
  newest_first[..min(newest_count, newest_first.size)].map(key => describe(db, user, now, key))
}

fn describe(db: State, user: User, now: Moment, key: (Text, Text)) -> ListedResult {
  (candidate_id, id) = key
  entries = db.results.all().under(candidate_id).to_list()
  at = entries.find_where(entry => entry.0 == key) else panic("the key came from this table")
  saved = entries[at].1
  ListedResult {
    shown: ShownResult { candidate_id, id, details: saved.details },
    candidate: access.candidate(db, candidate_id).name,
    assessment: access.assessment(db, saved.details.assessment_id).details.name,
    author: account.name_of(db, saved.author_id),
    weight: counting.weight(access.history(db, candidate_id), at, db.cutoff(now)),
    may_edit: access.result_refusal(user, saved, :update) is none,
    may_delete: access.result_refusal(user, saved, :delete) is none,
  }
}

export mutation record(
  user: User,
  edit db: State,
  edit tx: Tx,
  candidate_id: Text,
  details: ResultDetails,
) {
  _ = access.candidate(db, candidate_id)
  check_details(db, details, tx.now)
  db.results.insert((candidate_id, tx.new_id()), Result { author_id: user.id, details })
}

export mutation update(
  user: User,
  edit db: State,
  edit tx: Tx,
  candidate_id: Text,
  id: Text,
  change: Edit<ResultDetails>,
) -> ResultDetails {
  saved = access.result_to(:update, db, user, candidate_id, id)
  details = change.over(saved.details)
  check_details(db, details, tx.now)
  db.results.put((candidate_id, id), Result { ..saved, details })
  details
}

export mutation delete(user: User, edit db: State, seen: Seen<ShownResult>) {
  ShownResult { candidate_id, id, .. } = seen.value
  saved = access.result_to(:delete, db, user, candidate_id, id)
  seen.check_unchanged(ShownResult { candidate_id, id, details: saved.details })
  db.results.remove((candidate_id, id))
}

fn check_details(db: State, details: ResultDetails, now: Moment) {
  _ = access.assessment(db, details.assessment_id)
  office.check_has_come(details.held_on, now, field: "held_on")
}
