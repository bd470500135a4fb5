// Importing past finalists from a spreadsheet. The server keeps nothing between the preview and the
// import, so the page sends the file for each.
import calls { Upload }
import codec
import email { Email }
import json { Json }
import sha256
import unicode
import server/backend { Now, Request, Tx, User }
import ../share/import_limits { max_bytes }
import ./access
import ./finalists { Finalist, RowResult }
import ./fingerprints
import ./import_plan { PlannedPerson, Plan, Skip }
import ./office
import ./on_record
import ./results
import ./roles { Role }
import ./rows { Answer, Candidate, Consent, Contact }
import ./sheet { Problem }
import ./state { ImportKey, database, import_key, State }

// `name` is the file's, and `name_in_book` is none for someone new.
pub data PreviewedPerson { key email: Text, name: Text, name_in_book: Text?, new_answer: Consent? }

pub data Preview { people: List<PreviewedPerson>, result_count: Int, skips: List<Skip> }

pub Preview is Json

// `seal` stands for the file and all that its preview shows, which may be too much to send back.
pub type Reading = ready(preview: Preview, seal: Text) | faulty(first: List<Problem>, more: Int)

const max_listed_problems = 100

// Only a mutation can take a file. This one isn't a transaction, so it can't edit the book, and its
// reply isn't kept.
export mutation preview(
  user: User,
  request: Request,
  now: Now,
  file: Upload<max_bytes>,
) -> Reading {
  safe to repeat

  database.read(request, db => read_file(user, db, now, file.bytes))
}

pub fn read_file(user: User, db: State, now: Moment, file: [u8]) -> Reading {
  claim if user.role < Role.recruiter.rank { fails }

  plan = import_plan.for_file(db, access.recruiter(user), user.id, office.today(now), file)
  reading_of(db, plan, file)
}

fn reading_of(db: State, plan: Plan, file: [u8]) -> Reading {
  if not plan.problems.is_empty() {
    listed = min(plan.problems.size, max_listed_problems)
    return :faulty(plan.problems[..listed], plan.problems.size - listed)
  }

  people = plan.people.map((address, person) => PreviewedPerson {
    email: "{address}",
    name: person.finalist.name,
    name_in_book: person.entry_id.map(id => Text(access.candidate(db, id).name)),
    new_answer: person.new_answer,
  })

  shown = Preview { people, result_count: plan.results.size, skips: plan.skips }
  seal = codec.hex(sha256.sha256(concat([sha256.sha256(file), json.encode(shown)])))
  :ready(shown, seal)
}

// ## Saving

pub data Imported { people: Int, answers: Int, results: Int }

// `seal` is from the preview that the recruiter confirmed.
export mutation save(
  user: User,
  edit db: State,
  edit tx: Tx,
  file: Upload<max_bytes>,
  seal: Text,
) -> Imported {
  // It only adds to the book, but for answers, and no refusal is so much as given a new date.
  claim if succeeds { keeps_people(old db, db) and keeps_results(old db, db) }
  claim if succeeds { adds_no_remembered_address(old db, db) }
  claim if succeeds { splits_no_refusal(old db, db) }

  // No pass that it adds has a failure on its day, whether that was in the book or came with it.
  // The last condition leaves out a saved result with no candidate, which `State.invariants`
  // forbids.
  claim if succeeds {
    every key: (Text, Text), other: (Text, Text) {
      if (old db.results).row(key) is none
          and db.results.row(key) is some(added)
          and added.details.outcome is :passed
          and other.0 == key.0
          and db.results.row(other) is some(rival)
          and ((old db.candidates).row(key.0) is not none or (old db.results).row(other) is none) {
        not on_record.fails_that_day(rival.details, added.details)
      }
    }
  }

  // It remembers each result that it adds, and gives no entry one that's remembered for it.
  claim if succeeds { remembers_new_results(old db, db) }
  claim if succeeds {
    every key: (Text, Text) {
      if (old db.results).row(key) is none
          and db.results.row(key) is some(added)
          and (old db.candidates).row(key.0) is not none {
        not on_record.was_imported(old db, key.0, added.details)
      }
    }
  }

  // The file's preview still has that seal, and as many results are added as it shows.
  claim if succeeds {
    read_file(user, old db, old tx.now, file.bytes) returns reading
      and reading is :ready(shown, its_seal)
      and its_seal == seal
      and shown.result_count == result.results
  }

  claim if succeeds {
    db.candidates.size() == (old db.candidates).size() + result.people
      and db.results.size() == (old db.results).size() + result.results
  }

  recruiter = access.recruiter(user)
  plan = import_plan.for_file(db, recruiter, user.id, office.today(tx.now), file.bytes)
  is_as_previewed = reading_of(db, plan, file.bytes) is :ready(_, current) and current == seal
  if not is_as_previewed {
    message = "The book has changed since that preview, so nothing was saved."
    fail calls.invalid(message).with_code("preview_changed")
  }

  people = save_people(edit db, edit tx, plan.people)
  save_results(user, edit db, edit tx, import_plan.entries_by_address(db, recruiter), plan.results)
  answers = plan.people.count((_, person) => person.new_answer is not none)
  Imported { people, answers, results: plan.results.size }
}

spec fn keeps_people(before: State, after: State) -> Bool {
  every id: Text {
    (before.candidates.row(id) is none
        or identical(after.candidates.row(id), before.candidates.row(id)))
      and (before.contacts.row(id) is none
        or identical(after.contacts.row(id), before.contacts.row(id)))
      and (on_record.consent(before, id) != :declined
        or identical(after.answers.row(id), before.answers.row(id)))
  }
}

spec fn keeps_results(before: State, after: State) -> Bool {
  every key: (Text, Text) {
    before.results.row(key) is none or identical(after.results.row(key), before.results.row(key))
  }
}

spec fn remembers_new_results(before: State, after: State) -> Bool {
  every key: (Text, Text) {
    if before.results.row(key) is none and after.results.row(key) is some(added) {
      on_record.was_imported(after, key.0, added.details)
    }
  }
}

// An address only comes with a new entry, and isn't one that was remembered.
spec fn adds_no_remembered_address(before: State, after: State) -> Bool {
  every id: Text {
    if before.contacts.row(id) is none and on_record.email(after, id) is some(address) {
      before.candidates.row(id) is none
        and not on_record.remembers(before, fingerprints.of(address))
    }
  }
}

// Someone who is added may be the person of that name in the book. So they're declined if that
// entry was, and a refusal isn't put on them while that entry goes on being suggested.
spec fn splits_no_refusal(before: State, after: State) -> Bool {
  every id: Text, other: Text {
    if before.candidates.row(id) is none
        and after.candidates.row(id) is some(added)
        and before.candidates.row(other) is some(known)
        and unicode.name_key(added.name) == unicode.name_key(known.name) {
      if on_record.consent(before, other) == :declined {
        on_record.consent(after, id) == :declined
      } else {
        identical(after.answers.row(id), before.answers.row(id))
          or on_record.consent(after, id) != :declined
      }
    }
  }
}

// Returns how many are new.
fn save_people(edit db: State, edit tx: Tx, people: Map<Email, PlannedPerson>) -> Int {
  proved require every address, person in people { person.fits(db, address) }
  proved require every _, person in people { person.agrees_with_namesakes(db) }
  claim keeps_people(old db, db)
  claim db.candidates.size() == (old db.candidates).size() + result
  claim adds_no_remembered_address(old db, db)
  claim splits_no_refusal(old db, db)

  var added = 0
  for address, person in people {
    invariant keeps_people(old db, db) and adds_no_remembered_address(old db, db)
    invariant splits_no_refusal(old db, db)

    // An answer for someone in the book never lands on a new entry, nor one for a new entry on
    // another.
    invariant every id: Text {
      if (old db.candidates).row(id) is none and db.candidates.row(id) is not none {
        (old db.contacts).row(id) is none
      }
    }

    invariant every id: Text {
      if db.contacts.row(id) is none { identical(db.answers.row(id), (old db.answers).row(id)) }
    }

    spec earlier = db
    answer = person.new_answer.map(consent => {
      access.for_recruiter(Answer {
        consent,
        noted_on: office.today(tx.now),
        revision: tx.new_id(),
      })
    })

    if person.entry_id is some(id) {
      if answer is some(given) { db.answers.put(id, given) }
    } else {
      id = add_entry(edit db, edit tx, address, person.finalist)
      if answer is some(given) { db.answers.insert(id, given) }
      added += 1
      prove every other: Text {
        if other != id {
          on_record.consent(db, other) == on_record.consent(earlier, other)
        }
      }

      prove splits_no_refusal(old db, db)
    }
  }

  added
}

// The plan has found that this address is free. `candidates.add` would search the whole book again
// for each person.
fn add_entry(edit db: State, edit tx: Tx, address: Email, finalist: Finalist) -> Text {
  Finalist { name, headline, phone, notes, .. } = finalist
  id = tx.new_id()
  db.candidates.insert(id, Candidate { name, headline })
  db.contacts.insert(id, access.for_recruiter(Contact { email: address, phone, notes }))
  id
}

fn save_results(
  user: User,
  edit db: State,
  edit tx: Tx,
  ids: Map<Email, Text>,
  added: [RowResult],
) {
  claim if succeeds {
    keeps_results(old db, db) and remembers_new_results(old db, db)
  }

  claim every key: ImportKey {
    (old db.imported_results).row(key) is none or db.imported_results.row(key) is not none
  }

  claim if succeeds { db.results.size() == (old db.results).size() + added.size }
  claim if succeeds { adds_only(old db, db, user.id, ids, added) }
  claim if succeeds {
    every it in added {
      office.first_day <= it.details.held_on <= office.today(old tx.now)
    }
  }

  claim tx.now == old tx.now

  for it in added {
    invariant keeps_results(old db, db) and adds_only(old db, db, user.id, ids, added)
    invariant remembers_new_results(old db, db)

    results.record(user, edit db, edit tx, ids[it.address], it.details)
    db.imported_results.put(import_key(ids[it.address], it.details), ())
  }
}

// Each new result is one of `added`, and was entered as it would have been by a form.
spec fn adds_only(
  before: State,
  after: State,
  author_id: Str,
  ids: Map<Email, Text>,
  added: [RowResult],
) -> Bool {
  every key: (Text, Text) {
    if before.results.row(key) is none and after.results.row(key) is some(saved) {
      saved.author_id == author_id
        and on_record.sorts_last(before, key.0, key.1)
        and on_record.count_by_author(after, key.0, author_id) <= 100
        and any it in added { ids.get(it.address) == key.0 and it.details == saved.details }
    }
  }
}
