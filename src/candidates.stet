// The people in the book. The team sees who they are, and only the recruiter how to reach them.
import calls { Edit, Seen }
import email { Email }
import time { Date }
import server/backend { Now, Tx, User }
import ./access { Recruiter }
import ./consent { ShownAnswer }
import ./counting
import ./fingerprints { Fingerprint }
import ./offers { ShownOffer }
import ./on_record
import ./rows { Candidate, Consent, Contact, Line, Name, Notes }
import ./state { State }

pub data CandidateDetails {
  name: Name,
  headline: Line = "",
  email: Email? = none,
  phone: Line = "",
  notes: Notes = "",
}

// What the whole team may know about a candidate.
pub data Profile { key id: Text, name: Text, headline: Text }

// What only the recruiter may know.
pub data PrivateFile {
  key id: Text,
  details: CandidateDetails,
  answer: ShownAnswer,
  offers: List<ShownOffer>,
}

pub data ListedCandidate {
  profile: Profile,
  can_skip: List<Text>,  // the assessments' names
  last_assessed: Date?,
  consent: Consent?,  // none for an interviewer
  is_hired: Bool?,    // the same
}

pub fn profile_of(db: State, id: Str) -> Profile {
  Candidate { name, headline } = access.candidate(db, id)
  Profile { id, name, headline }
}

export query list(user: User, db: State, now: Now) -> List<ListedCandidate> {
  (catalog, cutoff) = (db.assessments.all().to_list(), db.cutoff(now))
  db.candidates.all().keys().map(id => {
    history = access.history(db, id)
    passed = catalog.filter(entry => counting.standing(history, entry.0, cutoff).can_skip())
    ListedCandidate {
      profile: profile_of(db, id),
      can_skip: passed.map(((_, assessment)) => Text(assessment.details.name)),
      last_assessed: history.map(entry => entry.held_on).max(),
      consent: access.as_recruiter(user).map(recruiter => recruiter.answer(db, id).consent),
      is_hired: access.as_recruiter(user).map(recruiter => recruiter.has_hired(db, id)),
    }
  })
}

export query profile(_: User, db: State, id: Text) -> Profile { profile_of(db, id) }

// Gives none to an interviewer.
export query private_file(user: User, db: State, id: Text) -> PrivateFile? {
  file_of(db, try access.as_recruiter(user), id)
}

export mutation add(user: User, edit db: State, edit tx: Tx, details: CandidateDetails) -> Text {
  id = tx.new_id()
  save(edit db, edit tx, access.recruiter(user), id, details)
  id
}

export mutation update(
  user: User,
  edit db: State,
  edit tx: Tx,
  id: Text,
  change: Edit<CandidateDetails>,
) -> CandidateDetails {
  recruiter = access.recruiter(user)
  details = change.over(details_of(db, recruiter, id))
  save(edit db, edit tx, recruiter, id, details)
  details
}

// This is for someone who asks to be forgotten.
export mutation erase(user: User, edit db: State, seen: Seen<PrivateFile>) {
  // Unless they're declined, it leaves no address remembered that wasn't already.
  claim if on_record.consent(old db, seen.value.id) != :declined {
    every fingerprint: Fingerprint {
      if on_record.remembers(db, fingerprint) { on_record.remembers(old db, fingerprint) }
    }
  }

  id = seen.value.id
  recruiter = access.recruiter(user)
  seen.check_unchanged(file_of(db, recruiter, id))
  consent.remember_any_refusal(edit db, recruiter, id)
  for key in db.results.all().under(id).keys() {
    invariant every other: (Text, Text) {
      db.results.row(other) is none or identical(db.results.row(other), (old db.results).row(other))
    }

    db.results.remove(key)
  }

  _ = db.imported_results.remove_range(:under(id))
  _ = db.applications.remove_range(:under(id))
  _ = db.offers.remove_range(:under(id))
  db.answers.remove(id)
  db.contacts.remove(id)
  db.candidates.remove(id)
}

fn file_of(db: State, recruiter: Recruiter, id: Str) -> PrivateFile {
  PrivateFile {
    id,
    details: details_of(db, recruiter, id),
    answer: consent.shown(db, recruiter, id),
    offers: offers.made_to(db, recruiter, id),
  }
}

fn details_of(db: State, recruiter: Recruiter, id: Str) -> CandidateDetails {
  Candidate { name, headline } = access.candidate(db, id)
  contact = recruiter.contact(db, id)
  CandidateDetails {
    name,
    headline,
    email: contact.email,
    phone: contact.phone,
    notes: contact.notes,
  }
}

fn save(edit db: State, edit tx: Tx, recruiter: Recruiter, id: Str, details: CandidateDetails) {
  // The row that the team reads gets none of the contact details.
  claim if succeeds {
    db.candidates.row(id) == Candidate { name: details.name, headline: details.headline }
  }

  // An address that it takes off a declined entry is remembered.
  claim if succeeds
      and on_record.consent(old db, id) == :declined
      and on_record.email(old db, id) is some(former)
      and details.email != former {
    on_record.remembers(db, fingerprints.of(former))
  }

  // An entry that it gives a remembered address is declined.
  claim if succeeds
      and details.email is some(address)
      and on_record.remembers(db, fingerprints.of(address)) {
    on_record.consent(db, id) == :declined
  }

  if details.email is some(address) { check_address_is_free(db, recruiter, id, address) }
  consent.remember_any_former_address(edit db, recruiter, id, details.email)
  contact = Contact { email: details.email, phone: details.phone, notes: details.notes }
  db.candidates.put(id, Candidate { name: details.name, headline: details.headline })
  db.contacts.put(id, access.for_recruiter(contact))
  consent.restore_any_refusal(edit db, edit tx, recruiter, id)
}

// A second entry for one person would have none of their history.
fn check_address_is_free(db: State, recruiter: Recruiter, id: Str, address: Email) {
  for row in db.candidates.all() {
    if row.key() != id and recruiter.contact(db, row.key()).email == address {
      fail calls.invalid(
        "{row.value().name} is already in the book with that address.",
        field: "email",
      )
    }
  }
}
