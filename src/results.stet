// Passes and failures. Anyone on the team records them, and access.stet says who may change one.
import calls { Edit, Seen }
import server/backend { Now, Tx, User }
import ./access
import ./account
import ./counting { Weight }
import ./office
import ./on_record
import ./rows { Result, ResultDetails }
import ./state { max_results, State }

pub data ShownResult { candidate_id: Text, key id: Text, details: ResultDetails }

pub data ListedResult {
  shown: ShownResult,
  candidate: Text,
  assessment: Text,
  author: Text,
  weight: Weight,
  may_edit: Bool,
  may_delete: Bool,
}

// It shows a saved result under its author's name, and what that's worth today under the saved age
// limit.
spec fn ListedResult.is_accurate(self, db: State, now: Moment) -> Bool {
  opaque

  theirs = on_record.results(db, @shown.candidate_id)
  any at in 0..theirs.size {
    theirs[at].0.1 == @shown.id
      and theirs[at].1.details == @shown.details
      and @author == (db.names.row(theirs[at].1.author_id) else "Someone")
      and @weight.fits(on_record.history(db, @shown.candidate_id), at, on_record.cutoff(db, now))
  }
}

spec fn has_each_once(listed: [ListedResult], db: State, candidate_id: Str) -> Bool {
  is_permutation(listed.map(id_of), on_record.results(db, candidate_id).map(((key, _)) => key.1))
}

spec fn id_of(entry: ListedResult) -> Text { entry.shown.id }

const newest_count = 10

// Gives the latest first.
export query of_candidate(user: User, db: State, now: Now, id: Text) -> List<ListedResult> {
  claim if succeeds {
    every entry in result {
      entry.shown.candidate_id == id and entry.is_accurate(db, now)
    }
  }

  claim if succeeds { has_each_once(result, db, id) }

  listed = as_entered(db, user, now, id)
  spec unsorted = listed
  latest_first = listed.sorted_by(entry => entry.shown.details.held_on).reversed()
  proof permutation_map(latest_first, unsorted, id_of)
  latest_first
}

// Gives the last few that the user entered. Ids sort in the order that they were made.
export query my_newest(user: User, db: State, now: Now) -> List<ListedResult> {
  claim if succeeds {
    every entry in result { entry.is_accurate(db, now) }
  }

  mine = db.results.all_with_key(it => it.author, user.id).keys()
  newest_first = mine.sorted_by(key => key.1[..]).reversed()
  newest_first[..min(newest_count, newest_first.size)].map(key => {
    at = access.result_keys(db, key.0).find(key) else panic("the key came from this table")
    weights = counting.weights(access.history(db, key.0), db.cutoff(now))
    listing(db, user, key, weights[at])
  })
}

fn as_entered(db: State, user: User, now: Moment, candidate_id: Str) -> List<ListedResult> {
  claim if succeeds {
    every entry in result {
      entry.shown.candidate_id == candidate_id and entry.is_accurate(db, now)
    }
  }

  claim if succeeds { has_each_once(result, db, candidate_id) }

  weights = counting.weights(access.history(db, candidate_id), db.cutoff(now))
  var listed = List<ListedResult>()
  for at, key in access.result_keys(db, candidate_id) {
    listed.push(listing(db, user, key, weights[at]))
  }

  listed
}

fn listing(db: State, user: User, key: (Text, Text), weight: Weight) -> ListedResult {
  (candidate_id, id) = key
  saved = db.results.get(key) else panic("the key came from this table")
  ListedResult {
    shown: ShownResult { candidate_id, id, details: saved.details },
    candidate: access.candidate(db, candidate_id).name,
    assessment: access.assessment(db, saved.details.assessment_id).details.name,
    author: account.name_of(db, saved.author_id),
    weight,
    may_edit: access.result_refusal(user, saved, :update) is none,
    may_delete: access.result_refusal(user, saved, :delete) is none,
  }
}

export mutation record(
  user: User,
  edit db: State,
  edit tx: Tx,
  candidate_id: Text,
  details: ResultDetails,
) {
  claim succeeds
    == (db.candidates.row(candidate_id) is not none
      and db.assessments.row(details.assessment_id) is not none
      and details.held_on.year >= 2000
      and details.held_on <= office.today(old tx.now)
      and on_record.count_by_author(old db, candidate_id, user.id) < 100)

  // It's saved as it was given, after all of the candidate's other results.
  claim if succeeds {
    any id: Text {
      db.results.row((candidate_id, id)) == Result { author_id: user.id, details }
        and db.results.differs_only_at(old db.results, (candidate_id, id))
        and on_record.sorts_last(old db, candidate_id, id)
    }
  }

  _ = access.candidate(db, candidate_id)
  check_details(db, details, tx.now)
  if db.count_results(candidate_id, user.id) >= max_results {
    fail calls.invalid(
      "You can have at most {max_results} results for one candidate. Correct one of yours instead."
    )
  }

  id = next_id(db, candidate_id, tx.new_id())
  db.results.insert((candidate_id, id), Result { author_id: user.id, details })
}

// Ids decide between two results on one day. The store's should always sort last already, but it
// has no claim that says so.
fn next_id(db: State, candidate_id: Str, proposed: Str) -> Text {
  claim on_record.sorts_last(db, candidate_id, result)

  later = db.results.all().under(candidate_id).from((candidate_id, proposed)).keys()
  (_, newest) = later.last() else return proposed
  "{newest}-{proposed}"
}

export mutation update(
  user: User,
  edit db: State,
  edit tx: Tx,
  candidate_id: Text,
  id: Text,
  change: Edit<ResultDetails>,
) -> ResultDetails {
  // A correction is saved whole, and keeps its place in the order of entry.
  claim if succeeds {
    (old db.results).row((candidate_id, id)) is some(previous)
      and change.over(previous.details) returns typed
      and db.results.row((candidate_id, id))?.details == typed
  }

  claim db.results.differs_only_at(old db.results, (candidate_id, id))

  saved = access.result_to(:update, db, user, candidate_id, id)
  details = change.over(saved.details)
  check_details(db, details, tx.now)
  db.results.put((candidate_id, id), Result { ..saved, details })
  details
}

export mutation delete(user: User, edit db: State, seen: Seen<ShownResult>) {
  spec key = (seen.value.candidate_id, seen.value.id)
  claim if succeeds { db.results.row(key) is none }
  claim db.results.differs_only_at(old db.results, key)

  ShownResult { candidate_id, id, .. } = seen.value
  saved = access.result_to(:delete, db, user, candidate_id, id)
  seen.check_unchanged(ShownResult { candidate_id, id, details: saved.details })
  db.results.remove((candidate_id, id))
}

fn check_details(db: State, details: ResultDetails, now: Moment) {
  _ = access.assessment(db, details.assessment_id)
  office.check_day(details.held_on, now, field: "held_on")
}
