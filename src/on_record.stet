// What the saved book says, for the claims about replies. This reads the tables themselves, and
// shares only `office.today` and `fingerprints.of` with the code that it judges.
import email { Email }
import unicode
import server/private_rows
import ./counting { Cutoff, Mark }
import ./fingerprints { Fingerprint }
import ./office
import ./rows { Consent, Result, ResultDetails }
import ./state { CandidateAndOpening, State }

// A candidate's rows, in the order of their ids.
pub spec fn results(db: State, candidate_id: Str) -> [((Text, Text), Result)] {
  db.results.entries().filter(((key, _)) => key.0 == candidate_id)
}

pub spec fn history(db: State, candidate_id: Str) -> [Mark] {
  opaque

  results(db, candidate_id).map(((_, saved)) => Mark {
    author_id: saved.author_id,
    assessment_id: saved.details.assessment_id,
    outcome: saved.details.outcome,
    held_on: saved.details.held_on,
  })
}

pub spec fn count_by_author(db: State, candidate_id: Str, author_id: Str) -> Int {
  db.results.rows_with(it => it.candidate_and_author, (candidate_id, author_id)).size()
}

// `failure` is one, for the same assessment and day as `other`.
pub spec fn fails_that_day(failure: ResultDetails, other: ResultDetails) -> Bool {
  failure.outcome is :failed
    and failure.assessment_id == other.assessment_id
    and failure.held_on == other.held_on
}

pub spec fn was_imported(db: State, candidate_id: Str, details: ResultDetails) -> Bool {
  key = (Text(candidate_id), details.assessment_id, details.held_on, Text(details.outcome.name))
  db.imported_results.row(key) is not none
}

// A result with this id would come after all that the candidate has.
pub spec fn sorts_last(db: State, candidate_id: Str, id: Str) -> Bool {
  every key: (Text, Text) {
    if key.0 == candidate_id and db.results.row(key) is not none { key.1 < id }
  }
}

pub spec fn colleague_has_name(db: State, user_id: Str, name: Str) -> Bool {
  any id: Text {
    id != user_id
      and db.names.row(id) is some(theirs)
      and unicode.name_key(theirs) == unicode.name_key(name)
  }
}

pub spec fn cutoff(db: State, now: Moment) -> Cutoff {
  Cutoff { today: office.today(now), months: db.age_limit }
}

pub spec fn needed(db: State, opening_id: Str) -> [Text] {
  opening = db.openings.row(opening_id) else return []
  opening.details.assessment_ids
}

pub spec fn applications(db: State) -> [CandidateAndOpening] {
  db.applications.entries().map(((key, _)) => key)
}

pub spec fn consent(db: State, candidate_id: Str) -> Consent? {
  opaque

  stored = db.answers.row(candidate_id) else return :unasked
  stored.read(private_rows.read_as(stored.owner))?.consent
}

pub spec fn email(db: State, candidate_id: Str) -> Email? {
  stored = try db.contacts.row(candidate_id)
  stored.read(private_rows.read_as(stored.owner))?.email
}

pub spec fn phone(db: State, candidate_id: Str) -> Str? {
  stored = db.contacts.row(candidate_id) else return ""
  stored.read(private_rows.read_as(stored.owner))?.phone
}

// That of the candidate's email address.
pub spec fn fingerprint(db: State, candidate_id: Str) -> Fingerprint? {
  stored = try db.contacts.row(candidate_id)
  fingerprints.of(try stored.read(private_rows.read_as(stored.owner))?.email)
}

pub spec fn remembers(db: State, wanted: Fingerprint) -> Bool {
  db.erased_refusals.row(wanted) is not none
    or any key: (Text, Fingerprint) { key.1 == wanted and db.former_addresses.row(key) is not none }
}

pub spec fn is_hired(db: State, candidate_id: Str) -> Bool {
  opaque

  any key: CandidateAndOpening {
    key.0 == candidate_id
      and db.offers.row(key) is some(stored)
      and stored.read(private_rows.read_as(stored.owner))?.details.status == :accepted
  }
}

pub spec fn differ_only_in_secrets(db: State, other: State) -> Bool {
  identical(other, State {
    ..db,
    contacts: other.contacts,
    answers: other.answers,
    offers: other.offers,
    erased_refusals: other.erased_refusals,
    former_addresses: other.former_addresses,
  })
}
