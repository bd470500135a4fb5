// What each candidate has said about being contacted again.
import calls { Seen }
import email { Email }
import time { Date }
import server/backend { Tx, User }
import ./access { Recruiter }
import ./fingerprints { Fingerprint }
import ./office
import ./on_record
import ./roles { Role }
import ./rows { Answer, Consent }
import ./state { State }

pub data ShownAnswer {
  candidate_id: Text,
  consent: Consent,
  noted_on: Date?,
  revision: Text,
  address_declined_before: Bool,
}

pub fn shown(db: State, recruiter: Recruiter, candidate_id: Str) -> ShownAnswer {
  Answer { consent, noted_on, revision } = recruiter.answer(db, candidate_id)
  address_declined_before = recruiter.remembers_address_of(db, candidate_id)
  ShownAnswer { candidate_id, consent, noted_on, revision, address_declined_before }
}

// This takes the answer that was on the screen, so a late "agreed" can't undo a newer "declined".
// A refusal is saved whatever was on the screen, since it's the safe answer to be left with.
export mutation note(
  user: User,
  edit db: State,
  edit tx: Tx,
  seen: Seen<ShownAnswer>,
  consent: Consent,
) {
  // It saves the answer that was given, and touches no other answer, and nothing that the team
  // reads.
  spec candidate_id = seen.value.candidate_id
  claim if succeeds { on_record.consent(db, candidate_id) == consent }
  claim db.answers.differs_only_at(old db.answers, candidate_id)
  claim on_record.differ_only_in_secrets(old db, db)

  // The recruiter can always note a refusal, and any other answer only over the one that they saw.
  claim if consent is :declined {
    succeeds == (user.role >= Role.recruiter.rank and db.candidates.row(candidate_id) is not none)
  } else if succeeds {
    seen.value.consent == on_record.consent(old db, candidate_id)
  }

  recruiter = access.recruiter(user)
  id = seen.value.candidate_id
  _ = access.candidate(db, id)
  saved = shown(db, recruiter, id)
  if consent is not :declined { seen.check_unchanged(saved) }
  noted_on = if consent == saved.consent { saved.noted_on } else { office.today(tx.now) }
  db.answers.put(id, access.for_recruiter(Answer { consent, noted_on, revision: tx.new_id() }))
  if saved.consent is :declined and consent is not :declined {
    forget_addresses(edit db, recruiter, id)
  }
}

// ## Refusals that outlast an entry, or its address

// This is for an entry that's about to be erased.
pub fn remember_any_refusal(edit db: State, recruiter: Recruiter, id: Str) {
  spec declined_under = if on_record.consent(old db, id) == :declined {
    on_record.fingerprint(old db, id)
  } else {
    none
  }

  claim changes_only_addresses(old db, db)
  claim every key: (Text, Fingerprint) {
    (db.former_addresses.row(key) is not none)
      == (key.0 != id and (old db.former_addresses).row(key) is not none)
  }

  claim every fingerprint: Fingerprint {
    (db.erased_refusals.row(fingerprint) is not none)
      == ((old db.erased_refusals).row(fingerprint) is not none
        or (old db.former_addresses).row((id, fingerprint)) is not none
        or declined_under == fingerprint)
  }

  keys = db.former_addresses.all().under(id).keys()
  for done, key in keys {
    invariant every other: (Text, Fingerprint) {
      (db.former_addresses.row(other) is not none)
        == (not keys[..done].has(other) and (old db.former_addresses).row(other) is not none)
    }

    invariant every fingerprint: Fingerprint {
      (db.erased_refusals.row(fingerprint) is not none)
        == (keys[..done].has((id, fingerprint))
          or (old db.erased_refusals).row(fingerprint) is not none)
    }

    db.former_addresses.remove(key)
    db.erased_refusals.put(key.1, ())
  }

  if declined_address(db, recruiter, id) is some(address) {
    db.erased_refusals.put(fingerprints.of(address), ())
  }
}

// This is for an entry that's about to be given `new_address`.
pub fn remember_any_former_address(
  edit db: State,
  recruiter: Recruiter,
  id: Str,
  new_address: Email?,
) {
  if declined_address(db, recruiter, id) is some(address) and new_address != address {
    db.former_addresses.put((id, fingerprints.of(address)), ())
  }
}

fn declined_address(db: State, recruiter: Recruiter, id: Str) -> Email? {
  if recruiter.answer(db, id).consent is not :declined { return none }
  recruiter.contact(db, id).email
}

// This is for an entry whose address has just been saved. The day of the first refusal isn't kept.
pub fn restore_any_refusal(edit db: State, edit tx: Tx, recruiter: Recruiter, id: Str) {
  if recruiter.answer(db, id).consent is :declined { return }
  if not recruiter.remembers_address_of(db, id) { return }
  refusal = Answer { consent: :declined, noted_on: office.today(tx.now), revision: tx.new_id() }
  db.answers.put(id, access.for_recruiter(refusal))
}

// Forgets the address that an entry has, whoever left it, and the former ones that this entry left.
fn forget_addresses(edit db: State, recruiter: Recruiter, id: Str) {
  spec theirs = on_record.fingerprint(old db, id)
  claim changes_only_addresses(old db, db)
  claim every fingerprint: Fingerprint {
    (db.erased_refusals.row(fingerprint) is not none)
      == (theirs != fingerprint and (old db.erased_refusals).row(fingerprint) is not none)
  }

  claim every key: (Text, Fingerprint) {
    (db.former_addresses.row(key) is not none)
      == (key.0 != id and theirs != key.1 and (old db.former_addresses).row(key) is not none)
  }

  current = recruiter.contact(db, id).email.map(address => fingerprints.of(address))
  if current is some(fingerprint) { db.erased_refusals.remove(fingerprint) }
  for key in db.former_addresses.all().keys() {
    if key.0 == id or key.1 == current { db.former_addresses.remove(key) }
  }
}

spec fn changes_only_addresses(before: State, after: State) -> Bool {
  identical(after, State {
    ..before,
    erased_refusals: after.erased_refusals,
    former_addresses: after.former_addresses,
  })
}
