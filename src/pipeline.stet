// Who is being interviewed for which opening.
import calls
import server/backend { Now, User }
import ./access
import ./offers { ShownOffer }
import ./progress { Progress }
import ./ranking
import ./rows { Application }
import ./state { CandidateAndOpening, State }

pub type Stage = interviewing | stopped | opening_closed

pub data Applicant {
  opening_id: Text,
  opening: Text,
  stage: Stage,
  progress: Progress,
  private_facts: PrivateFacts?,  // none for an interviewer
}

pub data PrivateFacts { has_declined: Bool, offers: List<ShownOffer> }

// Gives the closest first, and those who were stopped last.
export query of_opening(user: User, db: State, now: Now, id: Text) -> List<Applicant> {
  keys = db.applications.all().keys().filter(((_, opening_id)) => opening_id == id)
  keys
    .map(key => applicant(db, user, now, key))
    .sorted_by(it => (it.stage is :stopped, it.progress.left))
}

// Gives the newest opening first.
export query of_candidate(user: User, db: State, now: Now, id: Text) -> List<Applicant> {
  db.applications.all().under(id).reversed().keys().map(key => applicant(db, user, now, key))
}

// Gives everyone who is being interviewed, for any opening, with those who have finished last.
export query under_way(user: User, db: State, now: Now) -> List<Applicant> {
  keys = db.applications.all().keys().filter(key => stage_of(db, key) is :interviewing)
  applicants = keys.map(key => applicant(db, user, now, key))
  applicants.sorted_by(it => (it.progress.left == 0, it.progress.left))
}

// Brings a candidate into an opening, or resumes their interviews if those were stopped.
export mutation pick_up(user: User, edit db: State, candidate_id: Text, opening_id: Text) {
  recruiter = access.recruiter(user)
  name = access.candidate(db, candidate_id).name
  if not access.opening(db, opening_id).is_open {
    fail calls.invalid("That opening has been closed.")
  }

  if recruiter.answer(db, candidate_id).consent is :declined {
    fail calls.invalid("{name} has declined further contact.")
  }

  db.applications.put((candidate_id, opening_id), Application { is_active: true })
}

// The application stays, so that they aren't suggested for the same opening again.
export mutation stop(user: User, edit db: State, candidate_id: Text, opening_id: Text) {
  access.check_recruiter(user)
  is_found =
    db.applications.update((candidate_id, opening_id), saved => { saved.is_active = false })
  if not is_found { fail calls.not_found("They aren't in that opening.") }
}

fn applicant(db: State, user: User, now: Moment, key: CandidateAndOpening) -> Applicant {
  (candidate_id, opening_id) = key
  opening = access.opening(db, opening_id)
  needed = opening.details.assessment_ids
  standings = ranking.standings_of(access.history(db, candidate_id), needed, db.cutoff(now))
  Applicant {
    opening_id,
    opening: opening.details.title,
    stage: stage_of(db, key),
    progress: progress.describe(db, candidate_id, needed, standings),
    private_facts: access.as_recruiter(user).map(recruiter => PrivateFacts {
      has_declined: recruiter.answer(db, candidate_id).consent is :declined,
      offers: offers.made_to(db, recruiter, candidate_id),
    }),
  }
}

fn stage_of(db: State, key: CandidateAndOpening) -> Stage {
  if not access.opening(db, key.1).is_open { return :opening_closed }
  if db.applications.get(key)?.is_active == true { :interviewing } else { :stopped }
}
