// What the saved book says, for the claims about replies. This reads the tables themselves, and
// shares nothing with the code that fetches from them.
import ./counting { Cutoff }
import ./office
import ./rows { Result, ResultDetails }
import ./state { State }

// A candidate's rows, in the order of their ids.
pub spec fn results(db: State, candidate_id: Str) -> [((Text, Text), Result)] {
  db.results.entries().filter(((key, _)) => key.0 == candidate_id)
}

pub spec fn history(db: State, candidate_id: Str) -> [ResultDetails] {
  opaque

  results(db, candidate_id).map(((_, saved)) => saved.details)
}

pub spec fn cutoff(db: State, now: Moment) -> Cutoff {
  Cutoff { today: office.today(now), months: db.age_limit }
}
