// Proves that nothing an interviewer is sent depends on contact details, answers, remembered
// addresses or offers. Each export is run on two books that differ in any way in those tables.
// Nothing calls this code.
import calls { CallError, Edit, Seen, Upload }
import server/backend { Now, Tx, User }
import ../share/import_limits { max_bytes }
import ./account
import ./age_limit
import ./assessments { ListedAssessment }
import ./candidates { CandidateDetails, PrivateFile }
import ./consent { ShownAnswer }
import ./downloads
import ./imports
import ./offers { ShownOffer }
import ./on_record
import ./openings { ShownOpening }
import ./pipeline
import ./results { ShownResult }
import ./roles { Role }
import ./rows {
  AgeLimit, AssessmentDetails, Consent, Name, OfferDetails, OpeningDetails, ResultDetails,
}
import ./state { State }
import ./suggestions

// A refusal could give a secret away too, so it's compared like any other reply.
type Reply<T, E> = sent(T) | refused(E)

fn reply_to<T: Owned, E>(call: fn() -> T fails E) -> Reply<T, E> {
  :sent(call() catch refusal { return :refused(refusal) })
}

// Any user, and any two books. The second lends only its secrets.
pub type Trial { user: User, db: State, other: State }

fn Trial.twin(self) -> State {
  var twin = copy @db
  twin.contacts = copy @other.contacts
  twin.answers = copy @other.answers
  twin.offers = copy @other.offers
  twin.erased_refusals = copy @other.erased_refusals
  twin.former_addresses = copy @other.former_addresses
  twin
}

// ## Queries
// This has every query that reads the book and doesn't take `Staff`. Add each new one.

fn Trial.reads_alike<T: Owned, E>(self, ask: fn(User, State) -> T fails E) -> ProofOnly<Bool> {
  if @user.role >= Role.recruiter.rank { return proof_only(true) }
  twin = @twin()
  (first, second) = (reply_to(() => ask(@user, @db)), reply_to(() => ask(@user, twin)))
  proof_only(identical(first, second))
}

pub fn account_me(trial: Trial) -> ProofOnly<Bool> fails nothing {
  claim result

  trial.reads_alike((user, db) => account.me(user, db))
}

pub fn age_limit_in_force(trial: Trial, now: Now) -> ProofOnly<Bool> fails nothing {
  claim result

  trial.reads_alike((user, db) => age_limit.in_force(user, db, now))
}

pub fn assessments_list(trial: Trial) -> ProofOnly<Bool> fails nothing {
  claim result

  trial.reads_alike((user, db) => assessments.list(user, db))
}

pub fn candidates_list(trial: Trial, now: Now) -> ProofOnly<Bool> fails nothing {
  claim result

  trial.reads_alike((user, db) => candidates.list(user, db, now))
}

pub fn candidates_profile(trial: Trial, id: Text) -> ProofOnly<Bool> fails nothing {
  claim result

  trial.reads_alike((user, db) => candidates.profile(user, db, id))
}

pub fn candidates_private_file(trial: Trial, id: Text) -> ProofOnly<Bool> fails nothing {
  claim result

  trial.reads_alike((user, db) => candidates.private_file(user, db, id))
}

pub fn downloads_of_opening(trial: Trial, now: Now, id: Text) -> ProofOnly<Bool> fails nothing {
  claim result

  trial.reads_alike((user, db) => downloads.of_opening(user, db, now, id))
}

// `imports.preview` only passes the saved book to this.
pub fn imports_read_file(trial: Trial, now: Now, file: [u8]) -> ProofOnly<Bool> fails nothing {
  claim result

  trial.reads_alike((user, db) => imports.read_file(user, db, now, file))
}

pub fn offers_list(trial: Trial) -> ProofOnly<Bool> fails nothing {
  claim result

  trial.reads_alike((user, db) => offers.list(user, db))
}

pub fn openings_list(trial: Trial) -> ProofOnly<Bool> fails nothing {
  claim result

  trial.reads_alike((user, db) => openings.list(user, db))
}

pub fn openings_one(trial: Trial, id: Text) -> ProofOnly<Bool> fails nothing {
  claim result

  trial.reads_alike((user, db) => openings.one(user, db, id))
}

pub fn pipeline_of_opening(trial: Trial, now: Now, id: Text) -> ProofOnly<Bool> fails nothing {
  claim result

  trial.reads_alike((user, db) => pipeline.of_opening(user, db, now, id))
}

pub fn pipeline_of_candidate(trial: Trial, now: Now, id: Text) -> ProofOnly<Bool> fails nothing {
  claim result

  trial.reads_alike((user, db) => pipeline.of_candidate(user, db, now, id))
}

pub fn pipeline_under_way(trial: Trial, now: Now) -> ProofOnly<Bool> fails nothing {
  claim result

  trial.reads_alike((user, db) => pipeline.under_way(user, db, now))
}

pub fn results_of_candidate(trial: Trial, now: Now, id: Text) -> ProofOnly<Bool> fails nothing {
  claim result

  trial.reads_alike((user, db) => results.of_candidate(user, db, now, id))
}

pub fn results_my_newest(trial: Trial, now: Now) -> ProofOnly<Bool> fails nothing {
  claim result

  trial.reads_alike((user, db) => results.my_newest(user, db, now))
}

pub fn suggestions_for_opening(trial: Trial, now: Now, id: Text, page: Int) -> ProofOnly<Bool>
    fails nothing {
  claim result

  trial.reads_alike((user, db) => suggestions.for_opening(user, db, now, id, page))
}

pub fn suggestions_previews(trial: Trial, now: Now) -> ProofOnly<Bool> fails nothing {
  claim result

  trial.reads_alike((user, db) => suggestions.previews(user, db, now))
}

// ## The recruiter's mutations
// Every mutation that edits the book and doesn't take `Staff` is here or in the next section.

pub type Bookkeeping =
  | set_age_limit(change: Edit<AgeLimit>)
  | add_assessment(details: AssessmentDetails)
  | update_assessment(id: Text, change: Edit<AssessmentDetails>)
  | delete_assessment(seen: Seen<ListedAssessment>)
  | add_candidate(details: CandidateDetails)
  | update_candidate(id: Text, change: Edit<CandidateDetails>)
  | erase_candidate(seen: Seen<PrivateFile>)
  | import_file(file: Upload<max_bytes>, seal: Text)
  | note_answer(seen: Seen<ShownAnswer>, said: Consent)
  | record_offer(who: Text, opening: Text, details: OfferDetails)
  | update_offer(who: Text, opening: Text, change: Edit<OfferDetails>)
  | delete_offer(seen: Seen<ShownOffer>)
  | add_opening(details: OpeningDetails)
  | update_opening(id: Text, change: Edit<OpeningDetails>)
  | set_open(seen: Seen<ShownOpening>, is_open: Bool)
  | delete_opening(seen: Seen<ShownOpening>)
  | pick_up(who: Text, opening: Text)
  | stop(who: Text, opening: Text)

fn Bookkeeping.run(self, user: User, edit db: State, edit tx: Tx) {
  match self {
    :set_age_limit(change) => _ = age_limit.set(user, edit db, change)
    :add_assessment(details) => _ = assessments.add(user, edit db, edit tx, details)
    :update_assessment(id, change) => _ = assessments.update(user, edit db, id, change)
    :delete_assessment(seen) => assessments.delete(user, edit db, seen)
    :add_candidate(details) => _ = candidates.add(user, edit db, edit tx, details)
    :update_candidate(id, change) => _ = candidates.update(user, edit db, edit tx, id, change)
    :erase_candidate(seen) => candidates.erase(user, edit db, seen)
    :import_file(file, seal) => _ = imports.save(user, edit db, edit tx, file, seal)
    :note_answer(seen, said) => consent.note(user, edit db, edit tx, seen, said)
    :record_offer(who, opening, details) =>
      offers.record(user, edit db, edit tx, who, opening, details)
    :update_offer(who, opening, change) =>
      _ = offers.update(user, edit db, edit tx, who, opening, change)
    :delete_offer(seen) => offers.delete(user, edit db, seen)
    :add_opening(details) => _ = openings.add(user, edit db, edit tx, details)
    :update_opening(id, change) => _ = openings.update(user, edit db, id, change)
    :set_open(seen, is_open) => openings.set_open(user, edit db, seen, is_open)
    :delete_opening(seen) => openings.delete(user, edit db, seen)
    :pick_up(who, opening) => pipeline.pick_up(user, edit db, who, opening)
    :stop(who, opening) => pipeline.stop(user, edit db, who, opening)
  }
}

// An interviewer gets the same refusal whatever the book holds, so they can't test a guess.
pub fn bookkeeping_is_refused(
  user: User,
  edit db: State,
  edit tx: Tx,
  change: Bookkeeping,
) -> ProofOnly<Bool> fails nothing {
  claim result

  if user.role >= Role.recruiter.rank { return proof_only(true) }
  change.run(user, edit db, edit tx) catch refusal {
    expected = calls.forbidden("Only the recruiter can do that.")
    return proof_only(refusal is CallError(sent) and identical(sent, expected))
  }

  proof_only(false)
}

// ## An interviewer's mutations

// Both books give the same reply, and no secret is copied to where the team could read it.
fn Trial.writes_alike<T: Owned, E>(
  self,
  tx: Tx,
  change: fn(User, edit State, edit Tx) -> T fails E,
) -> ProofOnly<Bool> {
  if @user.role >= Role.recruiter.rank { return proof_only(true) }
  (first, db) = after_change(@user, copy @db, copy tx, change)
  (second, twin) = after_change(@user, @twin(), copy tx, change)
  proof_only(identical(first, second) and on_record.differ_only_in_secrets(db, twin))
}

fn after_change<T: Owned, E>(
  user: User,
  take db: State,
  take tx: Tx,
  change: fn(User, edit State, edit Tx) -> T fails E,
) -> (Reply<T, E>, State) {
  // allow(lost-edit): this run is only compared, and never saved.
  reply = change(user, edit db, edit tx) catch refusal { return (:refused(refusal), db) }
  (:sent(reply), db)
}

pub fn account_rename(trial: Trial, start: Tx, change: Edit<Name>) -> ProofOnly<Bool>
    fails nothing {
  claim result

  trial.writes_alike(start, (user, db, _) => account.rename(user, edit db, change))
}

pub fn results_record(trial: Trial, start: Tx, who: Text, details: ResultDetails) -> ProofOnly<Bool>
    fails nothing {
  claim result

  trial.writes_alike(start, (user, db, tx) => results.record(user, edit db, edit tx, who, details))
}

pub fn results_update(
  trial: Trial,
  start: Tx,
  who: Text,
  id: Text,
  change: Edit<ResultDetails>,
) -> ProofOnly<Bool> fails nothing {
  claim result

  trial.writes_alike(
    start,
    (user, db, tx) => results.update(user, edit db, edit tx, who, id, change),
  )
}

pub fn results_delete(trial: Trial, start: Tx, seen: Seen<ShownResult>) -> ProofOnly<Bool>
    fails nothing {
  claim result

  trial.writes_alike(start, (user, db, _) => results.delete(user, edit db, seen))
}
