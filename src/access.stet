// Who may see and do what. Queries and mutations get their rows from these functions, and don't
// test the user themselves.
import calls
import email { Email }
import server/backend { User }
import server/private_rows { Private, Reader }
import ./counting { Mark }
import ./on_record
import ./roles { Role }
import ./rows { Answer, Assessment, Candidate, Contact, Offer, Opening, Result, ResultDetails }
import ./state { CandidateAndOpening, State }

// ## The recruiter

// Only this module can make one, so a function that takes one can't be called for anyone else.
pub check Recruiter { reader: Reader }

// Private rows belong to the role and not to a person, so a new recruiter inherits them.
const private_owner = "recruiter"

pub fn as_recruiter(user: User) -> Recruiter? {
  claim (result is not none) == (user.role >= Role.recruiter.rank)

  if user.role < Role.recruiter.rank { return none }
  Recruiter { reader: private_rows.read_as(private_owner) }
}

pub fn recruiter(user: User) -> Recruiter {
  as_recruiter(user) else fail calls.forbidden("Only the recruiter can do that.")
}

pub fn check_recruiter(user: User) { _ = recruiter(user) }

// ## What only the recruiter may read

pub fn for_recruiter<T>(take row: T) -> Private<T> { Private(private_owner, row) }

fn Recruiter.open<T: Copy + Owned>(self, stored: Private<T>) -> T {
  stored.read(@reader) else panic("every private row is the recruiter's")
}

pub fn Recruiter.contact(self, db: State, candidate_id: Str) -> Contact {
  @open(db.contacts.get(candidate_id) else return Contact {})
}

pub fn Recruiter.answer(self, db: State, candidate_id: Str) -> Answer {
  claim if db.answers.row(candidate_id) is some(stored) { stored.read(@reader) == result }
  claim result.consent == on_record.consent(db, candidate_id)

  @open(db.answers.get(candidate_id) else return Answer { consent: :unasked })
}

pub fn Recruiter.remembers(self, db: State, address: Email) -> Bool { db.remembers(address) }

pub fn Recruiter.remembers_address_of(self, db: State, candidate_id: Str) -> Bool {
  address = @contact(db, candidate_id).email else return false
  db.remembers(address)
}

pub fn Recruiter.offer(self, db: State, key: CandidateAndOpening) -> Offer {
  @open(db.offers.get(key) else fail calls.not_found("That offer has been deleted."))
}

pub fn Recruiter.has_hired(self, db: State, candidate_id: Str) -> Bool {
  claim result == on_record.is_hired(db, candidate_id)

  db.offers.all()
    .under(candidate_id)
    .values()
    .any(stored => @open(stored).details.status is :accepted)
}

// ## What the whole team may read

pub fn assessment(db: State, id: Str) -> Assessment {
  db.assessments.get(id) else fail calls.not_found("That assessment isn't in the book.")
}

pub fn opening(db: State, id: Str) -> Opening {
  db.openings.get(id) else fail calls.not_found("That opening isn't in the book.")
}

pub fn candidate(db: State, id: Str) -> Candidate {
  db.candidates.get(id) else fail calls.not_found("That candidate isn't in the book.")
}

// Gives the keys of a candidate's results, in the order that they were entered.
pub fn result_keys(db: State, candidate_id: Str) -> List<(Text, Text)> {
  claim identical(result, on_record.results(db, candidate_id).map(((key, _)) => key))

  walked = db.results.all().under(candidate_id).keys()

  // Both lists are in order, and each has all of the other's keys.
  spec saved = on_record.results(db, candidate_id).map(((key, _)) => key)
  prove every key in saved { key.0 == candidate_id and db.results.row(key) is not none }
  proof same_members_sorted(walked, saved, (a, b) => a < b)
  walked
}

// This reads each row where it is, so it never copies a note.
pub fn history(db: State, candidate_id: Str) -> List<Mark> {
  claim identical(result, on_record.history(db, candidate_id))
  claim every key: (Text, Text) {
    if key.0 == candidate_id and db.results.row(key) is some(saved) { result.has(mark_of(saved)) }
  }

  spec keys = on_record.results(db, candidate_id).map(((key, _)) => key)
  var marks = List<Mark>()
  for row in db.results.all().under(candidate_id) {
    // The rows still to come are those of the keys that have no mark yet.
    invariant every key: (Text, Text) {
      if _rest.rows_left().has(key) {
        any i in marks.size..keys.size { keys[i] == key }
      }
    }

    invariant every i in marks.size..keys.size { _rest.rows_left().has(keys[i]) }
    invariant marks.size == keys.size or _rest.rows_left().has(keys[marks.size])
    invariant every i, mark in marks {
      db.results.row(keys[i]) is some(saved) and identical(mark, mark_of(saved))
    }

    marks.push(row.read(mark_of))
  }

  marks
}

fn mark_of(saved: Result) -> Mark {
  ResultDetails { assessment_id, outcome, held_on, .. } = saved.details
  Mark { author_id: saved.author_id, assessment_id, outcome, held_on }
}

// ## Changing a result

pub type ResultAction = update | delete

// Returns why `user` may not, or none if they may. Lists ask this too, so the page offers just what
// the server allows.
pub fn result_refusal(user: User, saved: Result, action: ResultAction) -> Str? {
  result_rules(action, roles.with_rank(user.role), is_author: saved.author_id == user.id)
}

table result_rules(action: ResultAction, role: Role, is_author: Bool) -> Str? {
  _       | _            | true  => none
  :update | _            | false => "Only the person who entered a result can change it."
  :delete | :recruiter   | false => none
  :delete | :interviewer | false => "Only its author or the recruiter can delete a result."
}

pub fn result_to(
  action: ResultAction,
  db: State,
  user: User,
  candidate_id: Str,
  id: Str,
) -> Result {
  saved =
    db.results.get((candidate_id, id)) else fail calls.not_found("That result has been deleted.")
  if result_refusal(user, saved, action) is some(reason) { fail calls.forbidden(reason) }
  saved
}
