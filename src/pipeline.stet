// Who is being interviewed for which opening.
import calls
import server/backend { Now, User }
import ./access { Recruiter }
import ./offers { ShownOffer }
import ./on_record
import ./progress { Progress }
import ./ranking
import ./roles { Role }
import ./rows { Application }
import ./state { CandidateAndOpening, State }

pub type Stage = interviewing | stopped | opening_closed

pub data Applicant {
  opening_id: Text,
  opening: Text,
  stage: Stage,
  progress: Progress,
  private_facts: PrivateFacts?,  // none for an interviewer
}

pub data PrivateFacts { has_declined: Bool, offers: List<ShownOffer> }

// They're in that opening, and their stage, their progress and the warning are as the book has
// them.
pub spec fn Applicant.is_accurate(self, db: State, now: Moment) -> Bool {
  opaque

  id = @progress.candidate.id
  @stage == saved_stage(db, (id, @opening_id))
    and @progress.is_accurate(db, now, @opening_id)
    and if @private_facts is some(facts) {
      facts.has_declined == (on_record.consent(db, id) == :declined)
    }
}

spec fn saved_stage(db: State, key: CandidateAndOpening) -> Stage? {
  (application, opening) = (try db.applications.row(key), try db.openings.row(key.1))
  if not opening.is_open { return :opening_closed }
  if application.is_active { :interviewing } else { :stopped }
}

// There's one applicant for each of these applications, and no others.
spec fn are_just(applicants: [Applicant], keys: [CandidateAndOpening]) -> Bool {
  is_permutation(applicants.map(key_of), keys)
}

spec fn are_saved(db: State, keys: [CandidateAndOpening]) -> Bool {
  every key in keys { db.applications.row(key) is not none }
}

spec fn key_of(shown: Applicant) -> CandidateAndOpening {
  (shown.progress.candidate.id, shown.opening_id)
}

// Gives the closest first, and those who were stopped last.
export query of_opening(user: User, db: State, now: Now, id: Text) -> List<Applicant> {
  claim if succeeds {
    every it in result { it.is_accurate(db, now) }
  }

  claim if succeeds {
    are_just(result, on_record.applications(db).filter(key => key.1 == id))
  }

  claim if succeeds { result.all_distinct(it => it.progress.candidate.id) }
  claim if succeeds {
    every i in 1..result.size {
      (result[i - 1].stage is :stopped, result[i - 1].progress.left)
        <= (result[i].stage is :stopped, result[i].progress.left)
    }
  }

  keys = db.applications.all().keys().filter(((_, opening_id)) => opening_id == id)
  prove identical(keys, on_record.applications(db).filter(key => key.1 == id))
  applicants = shown_to(user, db, now, keys)
  spec unsorted = applicants
  in_order = applicants.sorted_by(it => (it.stage is :stopped, it.progress.left))
  proof permutation_map(in_order, unsorted, key_of)
  in_order
}

// Gives the newest opening first.
export query of_candidate(user: User, db: State, now: Now, id: Text) -> List<Applicant> {
  claim if succeeds {
    every it in result { it.progress.candidate.id == id and it.is_accurate(db, now) }
  }

  claim if succeeds {
    result.size == db.applications.count_in(:under(id)) and result.all_distinct(it => it.opening_id)
  }

  shown_to(user, db, now, db.applications.all().under(id).reversed().keys())
}

// Gives everyone who is being interviewed, for any opening, with those who have finished last.
export query under_way(user: User, db: State, now: Now) -> List<Applicant> {
  claim if succeeds {
    every it in result { it.is_accurate(db, now) }
  }

  claim if succeeds {
    are_just(
      result,
      on_record.applications(db).filter(key => saved_stage(db, key) == :interviewing),
    )
  }

  applicants = shown_to(user, db, now, keys_under_way(db))
  spec unsorted = applicants
  in_order = applicants.sorted_by(it => (it.progress.left == 0, it.progress.left))
  proof permutation_map(in_order, unsorted, key_of)
  in_order
}

// Brings a candidate into an opening, or resumes their interviews if those were stopped.
export mutation pick_up(user: User, edit db: State, candidate_id: Text, opening_id: Text) {
  claim succeeds
    == (user.role >= Role.recruiter.rank
      and db.candidates.row(candidate_id) is not none
      and db.openings.row(opening_id)?.is_open == true
      and on_record.consent(old db, candidate_id) != :declined)
  claim if succeeds { saved_stage(db, (candidate_id, opening_id)) == :interviewing }

  recruiter = access.recruiter(user)
  name = access.candidate(db, candidate_id).name
  if not access.opening(db, opening_id).is_open {
    fail calls.invalid("That opening has been closed.")
  }

  if recruiter.answer(db, candidate_id).consent is :declined {
    fail calls.invalid("{name} has declined further contact.")
  }

  db.applications.put((candidate_id, opening_id), Application { is_active: true })
}

// The application stays, so that they aren't suggested for the same opening again.
export mutation stop(user: User, edit db: State, candidate_id: Text, opening_id: Text) {
  access.check_recruiter(user)
  is_found =
    db.applications.update((candidate_id, opening_id), saved => { saved.is_active = false })
  if not is_found { fail calls.not_found("They aren't in that opening.") }
}

// The team's view is made first, from no private row, which lets privacy.stet prove that it has
// none.
fn shown_to(user: User, db: State, now: Moment, keys: [CandidateAndOpening]) -> List<Applicant> {
  claim if succeeds { identical(result.map(key_of), keys) }
  claim if succeeds and are_saved(db, keys) {
    every it in result { it.is_accurate(db, now) }
  }

  for_team = shown_to_team(db, now, keys)
  recruiter = access.as_recruiter(user) else return for_team
  for_team.map(shown => with_private_facts(db, recruiter, shown))
}

fn with_private_facts(db: State, recruiter: Recruiter, shown: Applicant) -> Applicant {
  claim if succeeds { identical(key_of(result), key_of(shown)) }
  claim if succeeds {
    every now: Moment {
      if shown.is_accurate(db, now) { result.is_accurate(db, now) }
    }
  }

  id = shown.progress.candidate.id
  facts = PrivateFacts {
    has_declined: recruiter.answer(db, id).consent is :declined,
    offers: offers.made_to(db, recruiter, id),
  }

  Applicant { ..shown, private_facts: facts }
}

fn shown_to_team(db: State, now: Moment, keys: [CandidateAndOpening]) -> List<Applicant> {
  claim if succeeds { identical(result.map(key_of), keys) }
  claim if succeeds and are_saved(db, keys) {
    every it in result { it.is_accurate(db, now) }
  }

  keys.map(key => applicant(db, now, key))
}

fn applicant(db: State, now: Moment, key: CandidateAndOpening) -> Applicant {
  claim if succeeds {
    result.progress.candidate.id == key.0 and result.opening_id == key.1
  }

  claim if succeeds and db.applications.row(key) is not none { result.is_accurate(db, now) }

  (candidate_id, opening_id) = key
  opening = access.opening(db, opening_id)
  needed = opening.details.assessment_ids
  standings = ranking.standings_of(access.history(db, candidate_id), needed, db.cutoff(now))
  Applicant {
    opening_id,
    opening: opening.details.title,
    stage: stage_of(db, key),
    progress: progress.describe(db, candidate_id, needed, standings),
    private_facts: none,
  }
}

fn keys_under_way(db: State) -> List<CandidateAndOpening> {
  spec saved = on_record.applications(db).filter(key => saved_stage(db, key) == :interviewing)
  claim if succeeds { identical(result, saved) }

  db.applications.all().keys().filter(key => stage_of(db, key) is :interviewing)
}

fn stage_of(db: State, key: CandidateAndOpening) -> Stage {
  claim if succeeds and db.applications.row(key) is not none { result == saved_stage(db, key) }

  if not access.opening(db, key.1).is_open { return :opening_closed }
  if db.applications.get(key)?.is_active == true { :interviewing } else { :stopped }
}
