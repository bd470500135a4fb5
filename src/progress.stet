// How far a candidate is through an opening's assessments, as the whole team may see it.
import ./access
import ./candidates { Profile }
import ./counting { Standing }
import ./ranking
import ./state { State }

pub data Step { key assessment_id: Text, name: Text, minutes: Int, standing: Standing }
pub data Progress { candidate: Profile, steps: List<Step>, left: Int, minutes_saved: Int }

// `standings` has one for each assessment that's `needed`.
pub fn describe(db: State, candidate_id: Str, needed: [Text], standings: [Standing]) -> Progress {
  require standings.size == needed.size

  var steps = List<Step>()
  for i, assessment_id in needed {
    details = access.assessment(db, assessment_id).details
    steps.push(Step {
      assessment_id,
      name: details.name,
      minutes: details.minutes,
      standing: standings[i],
    })
  }

  minutes_saved = steps.sum(step => if step.standing.can_skip() { step.minutes } else { 0 })
  Progress {
    candidate: candidates.profile_of(db, candidate_id),
    steps,
    left: ranking.count_left(standings),
    minutes_saved,
  }
}
