// The offers that were made, which only the recruiter sees. A candidate has at most one for each
// opening, and new terms are an edit of it.
import calls { Edit, Seen }
import server/backend { Tx, User }
import ./access { Recruiter }
import ./office
import ./on_record
import ./rows { Offer, OfferDetails }
import ./state { CandidateAndOpening, State }

pub data ShownOffer {
  candidate_id: Text,
  candidate: Text,
  opening_id: Text,
  opening: Text,
  details: OfferDetails,
}

// Gives the newest opening's first.
pub fn made_to(db: State, recruiter: Recruiter, candidate_id: Str) -> List<ShownOffer> {
  db.offers.all().under(candidate_id).reversed().keys().map(key => shown(db, recruiter, key))
}

export query list(user: User, db: State) -> List<ShownOffer> {
  recruiter = access.recruiter(user)
  db.offers.all().keys().map(key => shown(db, recruiter, key))
}

export mutation record(
  user: User,
  edit db: State,
  edit tx: Tx,
  candidate_id: Text,
  opening_id: Text,
  details: OfferDetails,
) {
  claim on_record.differ_only_in_secrets(old db, db)

  access.check_recruiter(user)
  name = access.candidate(db, candidate_id).name
  _ = access.opening(db, opening_id)
  if db.offers.has((candidate_id, opening_id)) {
    fail calls.invalid("{name} already has an offer for that opening. Edit that one instead.")
  }

  office.check_day(details.made_on, tx.now, field: "made_on")
  db.offers.insert((candidate_id, opening_id), access.for_recruiter(Offer { details }))
}

export mutation update(
  user: User,
  edit db: State,
  edit tx: Tx,
  candidate_id: Text,
  opening_id: Text,
  change: Edit<OfferDetails>,
) -> OfferDetails {
  claim on_record.differ_only_in_secrets(old db, db)

  details = change.over(access.recruiter(user).offer(db, (candidate_id, opening_id)).details)
  office.check_day(details.made_on, tx.now, field: "made_on")
  db.offers.put((candidate_id, opening_id), access.for_recruiter(Offer { details }))
  details
}

export mutation delete(user: User, edit db: State, seen: Seen<ShownOffer>) {
  claim on_record.differ_only_in_secrets(old db, db)

  key: CandidateAndOpening = (seen.value.candidate_id, seen.value.opening_id)
  seen.check_unchanged(shown(db, access.recruiter(user), key))
  db.offers.remove(key)
}

fn shown(db: State, recruiter: Recruiter, key: CandidateAndOpening) -> ShownOffer {
  (candidate_id, opening_id) = key
  ShownOffer {
    candidate_id,
    candidate: access.candidate(db, candidate_id).name,
    opening_id,
    opening: access.opening(db, opening_id).details.title,
    details: recruiter.offer(db, key).details,
  }
}
