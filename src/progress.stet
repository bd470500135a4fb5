// How far a candidate is through an opening's assessments, as the whole team may see it.
import ./access
import ./candidates { Profile }
import ./counting { Standing }
import ./on_record
import ./ranking
import ./state { State }

pub data Step { key assessment_id: Text, name: Text, minutes: Int, standing: Standing }
pub data Progress { candidate: Profile, steps: List<Step>, left: Int, minutes_saved: Int }

// Every step and figure follows from the saved opening, results and age limit.
pub spec fn Progress.is_accurate(self, db: State, now: Moment, opening_id: Str) -> Bool {
  opaque

  needed = on_record.needed(db, opening_id)
  (history, cutoff) = (on_record.history(db, @candidate.id), on_record.cutoff(db, now))
  @lays_out(db, needed)
    and every step in @steps { step.standing.fits(history, step.assessment_id, cutoff) }
}

// It has the saved names and a step for each assessment, and its figures add up those steps.
pub spec fn Progress.lays_out(self, db: State, needed: [Text]) -> Bool {
  db.candidates.row(@candidate.id)?.name == @candidate.name
    and @steps.size == needed.size
    and (every i, step in @steps {
      step.assessment_id == needed[i]
        and db.assessments.row(needed[i]) is some(saved)
        and step.name == saved.details.name
        and step.minutes == saved.details.minutes
    })
    and @left == @steps.count(step => step.standing is not :passed(_, _))
    and @minutes_saved
      == @steps.sum(step => if step.standing is :passed(_, _) { step.minutes } else { 0 })
}

// `standings` has one for each assessment that's `needed`.
pub fn describe(db: State, candidate_id: Str, needed: [Text], standings: [Standing]) -> Progress {
  require standings.size == needed.size
  claim if succeeds {
    result.candidate.id == candidate_id and result.lays_out(db, needed)
  }

  claim if succeeds { result.steps.map(step => step.standing) == standings }
  claim if succeeds { result.left == ranking.count_left(standings) }

  var steps = List<Step>()
  for i, assessment_id in needed {
    details = access.assessment(db, assessment_id).details
    steps.push(Step {
      assessment_id,
      name: details.name,
      minutes: details.minutes,
      standing: standings[i],
    })
  }

  minutes_saved = steps.sum(step => if step.standing.can_skip() { step.minutes } else { 0 })
  Progress {
    candidate: candidates.profile_of(db, candidate_id),
    steps,
    left: ranking.count_left(standings),
    minutes_saved,
  }
}
