// Importing past finalists from a spreadsheet. The server keeps nothing between the preview and the
// import, so the page sends the file for each.
import calls { Upload }
import codec
import email { Email }
import json { Json }
import sha256
import server/backend { Now, Request, Tx, User }
import ../share/import_limits { max_bytes }
import ./access { Recruiter }
import ./finalists { Finalist }
import ./import_plan { Person, Plan, Skip }
import ./office
import ./results
import ./rows { Answer, Candidate, Consent, Contact }
import ./sheet { Problem }
import ./state { database, State }

// `name` is the file's, and `name_in_book` is none for someone new.
pub data PreviewedPerson { key email: Text, name: Text, name_in_book: Text?, new_answer: Consent? }

pub data Preview { people: List<PreviewedPerson>, result_count: Int, skips: List<Skip> }

pub Preview is Json

// `seal` stands for the file and all that its preview shows, which may be too much to send back.
pub type Reading = ready(preview: Preview, seal: Text) | faulty(first: List<Problem>, more: Int)

const max_listed_problems = 100

// Only a mutation can take a file. This one isn't a transaction, so it can't edit the book, and its
// reply isn't kept.
export mutation preview(
  user: User,
  request: Request,
  now: Now,
  file: Upload<max_bytes>,
) -> Reading {
  safe to repeat

  database.read(request, db => read_file(user, db, now, file.bytes))
}

pub fn read_file(user: User, db: State, now: Moment, file: [u8]) -> Reading {
  plan = import_plan.for_file(db, access.recruiter(user), user.id, office.today(now), file)
  reading_of(db, plan, file)
}

fn reading_of(db: State, plan: Plan, file: [u8]) -> Reading {
  if not plan.problems.is_empty() {
    listed = min(plan.problems.size, max_listed_problems)
    return :faulty(plan.problems[..listed], plan.problems.size - listed)
  }

  people = plan.people.map((address, person) => PreviewedPerson {
    email: "{address}",
    name: person.finalist.name,
    name_in_book: person.entry_id.map(id => Text(access.candidate(db, id).name)),
    new_answer: person.new_answer,
  })

  shown = Preview { people, result_count: plan.results.size, skips: plan.skips }
  seal = codec.hex(sha256.sha256(concat([sha256.sha256(file), json.encode(shown)])))
  :ready(shown, seal)
}

// ## Saving

pub data Imported { people: Int, answers: Int, results: Int }

// `seal` is from the preview that the recruiter confirmed.
export mutation save(
  user: User,
  edit db: State,
  edit tx: Tx,
  file: Upload<max_bytes>,
  seal: Text,
) -> Imported {
  recruiter = access.recruiter(user)
  plan = import_plan.for_file(db, recruiter, user.id, office.today(tx.now), file.bytes)
  is_as_previewed = reading_of(db, plan, file.bytes) is :ready(_, current) and current == seal
  if not is_as_previewed {
    message = "The book has changed since that preview, so nothing was saved."
    fail calls.invalid(message).with_code("preview_changed")
  }

  for address, person in plan.people { save_person(edit db, edit tx, address, person) }
  ids = import_plan.entries_by_address(db, recruiter)
  for added in plan.results {
    results.record(user, edit db, edit tx, ids[added.address], added.details)
  }

  Imported {
    people: plan.people.count((_, person) => person.entry_id is none),
    answers: plan.people.count((_, person) => person.new_answer is not none),
    results: plan.results.size,
  }
}

fn save_person(edit db: State, edit tx: Tx, address: Email, person: Person) {
  id = person.entry_id else add_entry(edit db, edit tx, address, person.finalist)
  consent = person.new_answer else return
  answer = Answer { consent, noted_on: office.today(tx.now), revision: tx.new_id() }
  db.answers.put(id, access.for_recruiter(answer))
}

// The plan has found that this address is free. `candidates.add` would search the whole book again
// for each person.
fn add_entry(edit db: State, edit tx: Tx, address: Email, finalist: Finalist) -> Text {
  Finalist { name, headline, phone, notes, .. } = finalist
  id = tx.new_id()
  db.candidates.insert(id, Candidate { name, headline })
  db.contacts.insert(id, access.for_recruiter(Contact { email: address, phone, notes }))
  id
}
