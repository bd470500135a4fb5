// Importing past finalists from a spreadsheet. The server keeps nothing between the preview and the
// import, so the page sends the file for each.
part import_claims

import calls { Upload }
import codec
import email { Email }
import json { Json }
import sha256
import unicode
import server/backend { Now, Request, Tx, User }
import ../share/import_limits { max_bytes }
import ./access
import ./finalists { Finalist, RowResult }
import ./fingerprints
import ./import_plan { PlannedPerson, Plan, Skip }
import ./office
import ./on_record
import ./results
import ./roles { Role }
import ./rows { Answer, Candidate, Consent, Contact }
import ./sheet { Problem }
import ./state { ImportKey, database, import_key, State }

// `name` is the file's, and `name_in_book` is none for someone new.
pub data PreviewedPerson { key email: Text, name: Text, name_in_book: Text?, new_answer: Consent? }

pub data Preview { people: List<PreviewedPerson>, result_count: Int, skips: List<Skip> }

pub Preview is Json

// `seal` stands for the file and all that its preview shows, which may be too much to send back.
pub type Reading = ready(preview: Preview, seal: Text) | faulty(first: List<Problem>, more: Int)

const max_listed_problems = 100

// Only a mutation can take a file. This one isn't a transaction, so it can't edit the book, and its
// reply isn't kept.
export mutation preview(
  user: User,
  request: Request,
  now: Now,
  file: Upload<max_bytes>,
) -> Reading {
  safe to repeat

  database.read(request, db => read_file(user, db, now, file.bytes))
}

pub fn read_file(user: User, db: State, now: Moment, file: [u8]) -> Reading {
  claim if user.role < Role.recruiter.rank { fails }

  plan = import_plan.for_file(db, access.recruiter(user), user.id, office.today(now), file)
  reading_of(db, plan, file)
}

fn reading_of(db: State, plan: Plan, file: [u8]) -> Reading {
  if not plan.problems.is_empty() {
    listed = min(plan.problems.size, max_listed_problems)
    return :faulty(plan.problems[..listed], plan.problems.size - listed)
  }

  people = plan.people.map((address, person) => PreviewedPerson {
    email: "{address}",
    name: person.finalist.name,
    name_in_book: person.entry_id.map(id => Text(access.candidate(db, id).name)),
    new_answer: person.new_answer,
  })

  shown = Preview { people, result_count: plan.results.size, skips: plan.skips }
  seal = codec.hex(sha256.sha256(concat([sha256.sha256(file), json.encode(shown)])))
  :ready(shown, seal)
}

// ## Saving

pub data Imported { people: Int, answers: Int, results: Int }

// `seal` is from the preview that the recruiter confirmed. import_claims.stet spells out the
// claims.
export mutation save(
  user: User,
  edit db: State,
  edit tx: Tx,
  file: Upload<max_bytes>,
  seal: Text,
) -> Imported {
  claim if succeeds { keeps_people(old db, db) and keeps_results(old db, db) }
  claim if succeeds { adds_no_remembered_address(old db, db) }
  claim if succeeds { splits_no_refusal(old db, db) }
  claim if succeeds { hides_no_failure(old db, db) }
  claim if succeeds { remembers_new_results(old db, db) }
  claim if succeeds { repeats_no_import(old db, db) }
  claim if succeeds {
    result.was_previewed(user, old db, old tx.now, file.bytes, seal)
  }

  claim if succeeds { result.counts_what_was_added(old db, db) }

  recruiter = access.recruiter(user)
  plan = import_plan.for_file(db, recruiter, user.id, office.today(tx.now), file.bytes)
  is_as_previewed = reading_of(db, plan, file.bytes) is :ready(_, current) and current == seal
  if not is_as_previewed {
    message = "The book has changed since that preview, so nothing was saved."
    fail calls.invalid(message).with_code("preview_changed")
  }

  people = save_people(edit db, edit tx, plan.people)
  save_results(user, edit db, edit tx, import_plan.entries_by_address(db, recruiter), plan.results)
  answers = plan.people.count((_, person) => person.new_answer is not none)
  Imported { people, answers, results: plan.results.size }
}

// Returns how many are new.
fn save_people(edit db: State, edit tx: Tx, people: Map<Email, PlannedPerson>) -> Int {
  proved require every address, person in people { person.fits(db, address) }
  proved require every _, person in people { person.agrees_with_namesakes(db) }
  claim keeps_people(old db, db)
  claim db.candidates.size() == (old db.candidates).size() + result
  claim adds_no_remembered_address(old db, db)
  claim splits_no_refusal(old db, db)

  var added = 0
  for address, person in people {
    invariant keeps_people(old db, db) and adds_no_remembered_address(old db, db)
    invariant splits_no_refusal(old db, db)

    // An answer for someone in the book never lands on a new entry, nor one for a new entry on
    // another.
    invariant every id: Text {
      if (old db.candidates).row(id) is none and db.candidates.row(id) is not none {
        (old db.contacts).row(id) is none
      }
    }

    invariant every id: Text {
      if db.contacts.row(id) is none { identical(db.answers.row(id), (old db.answers).row(id)) }
    }

    spec earlier = db
    answer = person.new_answer.map(consent => {
      access.for_recruiter(Answer {
        consent,
        noted_on: office.today(tx.now),
        revision: tx.new_id(),
      })
    })

    if person.entry_id is some(id) {
      if answer is some(given) { db.answers.put(id, given) }
    } else {
      id = add_entry(edit db, edit tx, address, person.finalist)
      if answer is some(given) { db.answers.insert(id, given) }
      added += 1
      prove every other: Text {
        if other != id {
          on_record.consent(db, other) == on_record.consent(earlier, other)
        }
      }

      prove splits_no_refusal(old db, db)
    }
  }

  added
}

// The plan has found that this address is free. `candidates.add` would search the whole book again
// for each person.
fn add_entry(edit db: State, edit tx: Tx, address: Email, finalist: Finalist) -> Text {
  Finalist { name, headline, phone, notes, .. } = finalist
  id = tx.new_id()
  db.candidates.insert(id, Candidate { name, headline })
  db.contacts.insert(id, access.for_recruiter(Contact { email: address, phone, notes }))
  id
}

fn save_results(
  user: User,
  edit db: State,
  edit tx: Tx,
  ids: Map<Email, Text>,
  added: [RowResult],
) {
  claim if succeeds {
    keeps_results(old db, db) and remembers_new_results(old db, db)
  }

  claim every key: ImportKey {
    (old db.imported_results).row(key) is none or db.imported_results.row(key) is not none
  }

  claim if succeeds { db.results.size() == (old db.results).size() + added.size }
  claim if succeeds { adds_only(old db, db, user.id, ids, added) }
  claim if succeeds {
    every it in added {
      office.first_day <= it.details.held_on <= office.today(old tx.now)
    }
  }

  claim tx.now == old tx.now

  for it in added {
    invariant keeps_results(old db, db) and adds_only(old db, db, user.id, ids, added)
    invariant remembers_new_results(old db, db)

    results.record(user, edit db, edit tx, ids[it.address], it.details)
    db.imported_results.put(import_key(ids[it.address], it.details), ())
  }
}
