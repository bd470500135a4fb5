// What the server saves, and the rules that every change has to follow.
part changes
part references

import email { Email }
import time { Date }
import unicode
import server/members
import server/private_rows { Private }
import server/saved_state { Tx }
import server/store
import ./counting { Cutoff }
import ./fingerprints { Fingerprint }
import ./office
import ./on_record
import ./roles { Role }
import ./rows {
  AgeLimit, Answer, Application, Assessment, Candidate, Contact, Name, Offer, Opening, Result,
  ResultDetails,
}

pub type CandidateAndOpening = (Text, Text)  // their ids

// A candidate's id, an assessment's id, a day and an outcome's name. It holds the name since a
// table's key can't hold a variant. Saved books have those names, so don't rename an Outcome's
// cases.
pub type ImportKey = (Text, Text, Date, Text)

pub fn import_key(candidate_id: Str, details: ResultDetails) -> ImportKey {
  (candidate_id, details.assessment_id, details.held_on, details.outcome.name)
}

pub type State {
  pub age_limit: AgeLimit = 12,
  pub names: store.Table<Text, Name> = store.Table(),       // the team's, by account id
  pub invited_by: store.Table<Text, Text> = store.Table(),  // who last invited each account
  pub assessments: store.Table<Text, Assessment> = store.Table(),
  pub openings: store.Table<Text, Opening> = store.Table(),
  pub candidates: store.Table<Text, Candidate> = store.Table(),

  // By candidate and id, so each candidate's are together, in the order that they were entered.
  pub results: store.Table<(Text, Text), Result, store.InMemory, ResultIndexes> = store.Table(),
  pub applications: store.Table<CandidateAndOpening, Application> = store.Table(),

  // Each result that an import has added, as it was then, whatever has become of it since.
  pub imported_results: store.Table<ImportKey, (), store.InMemory, ImportIndexes> = store.Table(),

  // Only the recruiter can look inside these rows. Their keys begin with a candidate's id.
  pub contacts: store.Table<Text, Private<Contact>> = store.Table(),
  pub answers: store.Table<Text, Private<Answer>> = store.Table(),
  pub offers: store.Table<CandidateAndOpening, Private<Offer>> = store.Table(),

  // The addresses that are remembered as having declined, which are for the recruiter alone too.
  // A former address is one that was taken off a declined entry, and is under that entry's id.
  pub erased_refusals: store.Table<Fingerprint, ()> = store.Table(),
  pub former_addresses: store.Table<(Text, Fingerprint), (), store.InMemory, AddressIndexes> =
    store.Table(),
}

pub State is store.Tables

pub data ResultIndexes {
  author: store.Index<Text>,
  assessment: store.Index<Text>,
  candidate_and_author: store.Index<(Text, Text)>,
}

pub ResultIndexes is store.Indexes<(Text, Text), Result> {
  fn add_keys(edit self, key: (Text, Text), saved: Result) {
    @author.add(saved.author_id)
    @assessment.add(saved.details.assessment_id)
    @candidate_and_author.add((key.0, saved.author_id))
  }
}

pub data ImportIndexes { assessment: store.Index<Text> }

pub ImportIndexes is store.Indexes<ImportKey, ()> {
  fn add_keys(edit self, key: ImportKey, _row: ()) {
    (_, assessment_id, _, _) = key
    @assessment.add(assessment_id)
  }
}

pub data AddressIndexes { address: store.Index<Fingerprint> }

pub AddressIndexes is store.Indexes<(Text, Fingerprint), ()> {
  fn add_keys(edit self, key: (Text, Fingerprint), _row: ()) { @address.add(key.1) }
}

// The most that one account may enter for one candidate.
pub const max_results = 100

pub fn State.count_results(self, candidate_id: Str, author_id: Str) -> Int {
  @results.count_by(it => it.candidate_and_author, (candidate_id, author_id))
}

pub fn State.cutoff(self, now: Moment) -> Cutoff {
  Cutoff { today: office.today(now), months: @age_limit }
}

// Whether anyone on the team but `user_id` has that name, even someone invited or disabled.
pub fn State.colleague_has_name(self, user_id: Str, name: Str) -> Bool {
  claim result == on_record.colleague_has_name(self, user_id, name)

  wanted = unicode.name_key(name)
  @names.all()
    .keys()
    .any(
      id => id != user_id and @names.get(id) is some(theirs) and unicode.name_key(theirs) == wanted
    )
}

pub fn State.remembers(self, address: Email) -> Bool {
  claim result == on_record.remembers(self, fingerprints.of(address))

  wanted = fingerprints.of(address)
  @erased_refusals.has(wanted) or @former_addresses.count_by(it => it.address, wanted) > 0
}

pub const database = saved_state.Database<State>.new()

// Users sign in with an email address that they've shown is theirs. Their session is in a cookie.
pub const store_options: saved_state.Options = saved_state.Options {
  members: members.Options {
    token_transport: :cookie,
    names: :confirmed_emails,
    top_role: Role.recruiter.rank,  // This lets a successor disable a recruiter who has left.
  },
}

pub State is saved_state.Stored {
  keeps_members = true
  keeps_jobs = true
  staff_role = Role.recruiter.rank

  // This runs after every change, and nothing is saved if a rule is broken.
  fn rules(before: State, after: State, edit tx: Tx) {
    // This one stays here, since a function only passes its helpers' proofs on to the routes if it
    // has a `proved require` of its own.
    is_kept = tx.keeps_rule(
      "only the recruiter keeps the book",
      is_by_recruiter(tx) or changes_only_results_and_names(before, after),
    )
    proved require is_kept

    keep_name_rules(before, after, edit tx)
    keep_result_rules(before, after, edit tx)
    keep_refusal_rules(before, after, edit tx)
    keep_address_rules(before, after, edit tx)
  }

  fn invariants(before: State, after: State, edit checks: saved_state.Checks) {
    checks.guard_rule("a row only refers to what's in the book", has_what_rows_name(before, after))
    checks.guard_rule(
      "nothing is removed while a row refers to it",
      removes_only_unused(before, after),
    )
  }
}

// ## The rules, by subject
// `keeps_rule` stops a change that breaks one, and the line after it has the prover show that no
// route makes such a change. changes.stet has the functions that judge them, in the same order.

fn is_by_recruiter(tx: Tx) -> Bool { tx.role >= Role.recruiter.rank }

fn keep_name_rules(before: State, after: State, edit tx: Tx) {
  var is_kept = tx.keeps_rule(
    "only the recruiter names someone else",
    is_by_recruiter(tx) or names_only_self(before, after, tx.user_id),
  )
  proved require is_kept

  is_kept = tx.keeps_rule(
    "nobody is given a name that someone else has",
    gives_no_taken_name(before, after),
  )
  proved require is_kept
}

fn keep_result_rules(before: State, after: State, edit tx: Tx) {
  var is_kept = tx.keeps_rule(
    "only its author enters or edits a result",
    writes_only_own_results(before, after, tx.user_id),
  )
  proved require is_kept

  is_kept = tx.keeps_rule(
    "only its author or the recruiter deletes a result",
    is_by_recruiter(tx) or deletes_only_own_results(before, after, tx.user_id),
  )
  proved require is_kept

  is_kept =
    tx.keeps_rule("no result is dated in the future", postdates_no_result(before, after, tx.now))
  proved require is_kept

  is_kept = tx.keeps_rule(
    "no result or offer is given a day before 2000",
    dates_nothing_before_2000(before, after),
  )
  proved require is_kept

  is_kept = tx.keeps_rule(
    "a new result comes after its candidate's others",
    adds_results_at_the_end(before, after),
  )
  proved require is_kept

  is_kept = tx.keeps_rule(
    "no result is added to an author's 100 for a candidate",
    adds_no_result_over_the_limit(before, after),
  )
  proved require is_kept

  is_kept = tx.keeps_rule(
    "an import is only forgotten with its candidate or assessment",
    keeps_what_was_imported(before, after),
  )
  proved require is_kept
}

fn keep_refusal_rules(before: State, after: State, edit tx: Tx) {
  var is_kept = tx.keeps_rule(
    "nobody who declined is brought into an opening",
    picks_up_nobody_who_declined(before, after),
  )
  proved require is_kept

  is_kept =
    tx.keeps_rule("a refusal is only deleted with its candidate", deletes_no_refusal(before, after))
  proved require is_kept

  is_kept = tx.keeps_rule(
    "a refusal is only replaced by a change of its own",
    replaces_refusal_only_by_itself(before, after),
  )
  proved require is_kept
}

fn keep_address_rules(before: State, after: State, edit tx: Tx) {
  var is_kept = tx.keeps_rule(
    "an address that leaves a declined entry is remembered",
    remembers_declined_addresses(before, after),
  )
  proved require is_kept

  is_kept = tx.keeps_rule(
    "an entry with a remembered address is declined",
    declines_remembered_addresses(before, after),
  )
  proved require is_kept

  is_kept = tx.keeps_rule(
    "an address is only forgotten for another answer",
    forgets_only_for_an_answer(before, after),
  )
  proved require is_kept
}
