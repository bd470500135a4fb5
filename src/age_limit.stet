// How long a result counts for. No standing is saved, so a new limit applies to every result at
// once.
import calls { Edit }
import server/backend { Now, User }
import ./access
import ./counting
import ./rows { AgeLimit }
import ./state { State }

pub data LimitInForce { months: AgeLimit, passes_that_count: Int }

export query in_force(_: User, db: State, now: Now) -> LimitInForce {
  (assessment_ids, cutoff) = (db.assessments.all().keys(), db.cutoff(now))
  passes_that_count = db.candidates.all().keys().sum(candidate_id => {
    history = access.history(db, candidate_id)
    assessment_ids.count(id => counting.standing(history, id, cutoff).can_skip())
  })

  LimitInForce { months: db.age_limit, passes_that_count }
}

export mutation set(user: User, edit db: State, months: Edit<AgeLimit>) -> AgeLimit {
  claim if succeeds {
    months.over(old db.age_limit) returns typed and db.age_limit == typed
  }

  access.check_recruiter(user)
  db.age_limit = months.over(db.age_limit)
  db.age_limit
}
