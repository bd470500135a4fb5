// What each candidate has said about being contacted again.
import calls { Seen }
import time { Date }
import server/backend { Tx, User }
import ./access { Recruiter }
import ./office
import ./on_record
import ./roles { Role }
import ./rows { Answer, Consent }
import ./state { State }

pub data ShownAnswer { candidate_id: Text, consent: Consent, noted_on: Date?, revision: Text }

pub fn shown(db: State, recruiter: Recruiter, candidate_id: Str) -> ShownAnswer {
  Answer { consent, noted_on, revision } = recruiter.answer(db, candidate_id)
  ShownAnswer { candidate_id, consent, noted_on, revision }
}

// This takes the answer that was on the screen, so a late "agreed" can't undo a newer "declined".
// A refusal is saved whatever was on the screen, since it's the safe answer to be left with.
export mutation note(
  user: User,
  edit db: State,
  edit tx: Tx,
  seen: Seen<ShownAnswer>,
  consent: Consent,
) {
  // It saves the answer that was given, and touches nothing else.
  spec candidate_id = seen.value.candidate_id
  claim if succeeds { on_record.consent(db, candidate_id) == consent }
  claim db.answers.differs_only_at(old db.answers, candidate_id)
  claim on_record.differ_only_in_secrets(old db, db)

  // The recruiter can always note a refusal, and any other answer only over the one that they saw.
  claim if consent is :declined {
    succeeds == (user.role >= Role.recruiter.rank and db.candidates.row(candidate_id) is not none)
  } else if succeeds {
    seen.value.consent == on_record.consent(old db, candidate_id)
  }

  recruiter = access.recruiter(user)
  id = seen.value.candidate_id
  _ = access.candidate(db, id)
  saved = shown(db, recruiter, id)
  if consent is not :declined { seen.check_unchanged(saved) }
  noted_on = if consent == saved.consent { saved.noted_on } else { office.today(tx.now) }
  db.answers.put(id, access.for_recruiter(Answer { consent, noted_on, revision: tx.new_id() }))
}
