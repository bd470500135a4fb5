// The people in the book. The team sees who they are, and only the recruiter how to reach them.
import calls { Edit }
import email { Email }
import server/backend { Tx, User }
import ./access { Recruiter }
import ./rows { Candidate, Contact, Line, Name, Notes }
import ./state { State }

pub data CandidateDetails {
  name: Name,
  headline: Line = "",
  email: Email? = none,
  phone: Line = "",
  notes: Notes = "",
}

// What the whole team may know about a candidate.
pub data Profile { key id: Text, name: Text, headline: Text }

// What only the recruiter may know.
pub data PrivateFile { key id: Text, details: CandidateDetails }

pub data ListedCandidate { profile: Profile }

pub fn profile_of(db: State, id: Str) -> Profile {
  Candidate { name, headline } = access.candidate(db, id)
  Profile { id, name, headline }
}

export query list(_: User, db: State) -> List<ListedCandidate> {
  db.candidates.all().keys().map(id => ListedCandidate { profile: profile_of(db, id) })
}

export query profile(_: User, db: State, id: Text) -> Profile { profile_of(db, id) }

// Gives none to an interviewer.
export query private_file(user: User, db: State, id: Text) -> PrivateFile? {
  recruiter = try access.as_recruiter(user)
  PrivateFile { id, details: details_of(db, recruiter, id) }
}

export mutation add(user: User, edit db: State, edit tx: Tx, details: CandidateDetails) -> Text {
  id = tx.new_id()
  save(edit db, access.recruiter(user), id, details)
  id
}

export mutation update(
  user: User,
  edit db: State,
  id: Text,
  change: Edit<CandidateDetails>,
) -> CandidateDetails {
  recruiter = access.recruiter(user)
  details = change.over(details_of(db, recruiter, id))
  save(edit db, recruiter, id, details)
  details
}

fn details_of(db: State, recruiter: Recruiter, id: Str) -> CandidateDetails {
  Candidate { name, headline } = access.candidate(db, id)
  contact = recruiter.contact(db, id)
  CandidateDetails {
    name,
    headline,
    email: contact.email,
    phone: contact.phone,
    notes: contact.notes,
  }
}

fn save(edit db: State, recruiter: Recruiter, id: Str, details: CandidateDetails) {
  if details.email is some(address) { check_address_is_free(db, recruiter, id, address) }
  contact = Contact { email: details.email, phone: details.phone, notes: details.notes }
  db.candidates.put(id, Candidate { name: details.name, headline: details.headline })
  db.contacts.put(id, access.for_recruiter(contact))
}

// A second entry for one person would have none of their history.
fn check_address_is_free(db: State, recruiter: Recruiter, id: Str, address: Email) {
  for row in db.candidates.all() {
    if row.key() != id and recruiter.contact(db, row.key()).email == address {
      fail calls.invalid(
        "{row.value().name} is already in the book with that address.",
        field: "email",
      )
    }
  }
}
