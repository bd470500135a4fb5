// Proves that nothing an interviewer is sent depends on contact details, answers or offers. Each
// export is run on two books that differ in any way in those tables. Nothing calls this code.
import server/backend { Now, User }
import ./account
import ./age_limit
import ./assessments
import ./candidates
import ./offers
import ./openings
import ./pipeline
import ./results
import ./roles { Role }
import ./state { State }
import ./suggestions

// A refusal could give a secret away too, so it's compared like any other reply.
type Reply<T, E> = sent(T) | refused(E)

fn reply_to<T: Owned, E>(call: fn() -> T fails E) -> Reply<T, E> {
  :sent(call() catch refusal { return :refused(refusal) })
}

// Any user, and any two books. The second lends only its secrets.
pub type Trial { user: User, db: State, other: State }

fn Trial.twin(self) -> State {
  var twin = copy @db
  twin.contacts = copy @other.contacts
  twin.answers = copy @other.answers
  twin.offers = copy @other.offers
  twin
}

// ## Queries
// This has every query that reads the book and doesn't take `Staff`. Add each new one.

fn Trial.reads_alike<T: Owned, E>(self, ask: fn(User, State) -> T fails E) -> ProofOnly<Bool> {
  if @user.role >= Role.recruiter.rank { return proof_only(true) }
  twin = @twin()
  (first, second) = (reply_to(() => ask(@user, @db)), reply_to(() => ask(@user, twin)))
  proof_only(identical(first, second))
}

pub fn account_me(trial: Trial) -> ProofOnly<Bool> fails nothing {
  claim result

  trial.reads_alike((user, db) => account.me(user, db))
}

pub fn age_limit_in_force(trial: Trial, now: Now) -> ProofOnly<Bool> fails nothing {
  claim result

  trial.reads_alike((user, db) => age_limit.in_force(user, db, now))
}

pub fn assessments_list(trial: Trial) -> ProofOnly<Bool> fails nothing {
  claim result

  trial.reads_alike((user, db) => assessments.list(user, db))
}

pub fn candidates_list(trial: Trial, now: Now) -> ProofOnly<Bool> fails nothing {
  claim result

  trial.reads_alike((user, db) => candidates.list(user, db, now))
}

pub fn candidates_profile(trial: Trial, id: Text) -> ProofOnly<Bool> fails nothing {
  claim result

  trial.reads_alike((user, db) => candidates.profile(user, db, id))
}

pub fn candidates_private_file(trial: Trial, id: Text) -> ProofOnly<Bool> fails nothing {
  claim result

  trial.reads_alike((user, db) => candidates.private_file(user, db, id))
}

pub fn offers_list(trial: Trial) -> ProofOnly<Bool> fails nothing {
  claim result

  trial.reads_alike((user, db) => offers.list(user, db))
}

pub fn openings_list(trial: Trial) -> ProofOnly<Bool> fails nothing {
  claim result

  trial.reads_alike((user, db) => openings.list(user, db))
}

pub fn openings_one(trial: Trial, id: Text) -> ProofOnly<Bool> fails nothing {
  claim result

  trial.reads_alike((user, db) => openings.one(user, db, id))
}

pub fn pipeline_of_opening(trial: Trial, now: Now, id: Text) -> ProofOnly<Bool> fails nothing {
  claim result

  trial.reads_alike((user, db) => pipeline.of_opening(user, db, now, id))
}

pub fn pipeline_of_candidate(trial: Trial, now: Now, id: Text) -> ProofOnly<Bool> fails nothing {
  claim result

  trial.reads_alike((user, db) => pipeline.of_candidate(user, db, now, id))
}

pub fn pipeline_under_way(trial: Trial, now: Now) -> ProofOnly<Bool> fails nothing {
  claim result

  trial.reads_alike((user, db) => pipeline.under_way(user, db, now))
}

pub fn results_of_candidate(trial: Trial, now: Now, id: Text) -> ProofOnly<Bool> fails nothing {
  claim result

  trial.reads_alike((user, db) => results.of_candidate(user, db, now, id))
}

pub fn results_my_newest(trial: Trial, now: Now) -> ProofOnly<Bool> fails nothing {
  claim result

  trial.reads_alike((user, db) => results.my_newest(user, db, now))
}

pub fn suggestions_for_opening(trial: Trial, now: Now, id: Text, page: Int) -> ProofOnly<Bool>
    fails nothing {
  claim result

  trial.reads_alike((user, db) => suggestions.for_opening(user, db, now, id, page))
}

pub fn suggestions_previews(trial: Trial, now: Now) -> ProofOnly<Bool> fails nothing {
  claim result

  trial.reads_alike((user, db) => suggestions.previews(user, db, now))
}
