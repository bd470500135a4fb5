// What a change did to the tables, for `State.rules` to judge.
part of state

// ## The whole book

fn is_unchanged<K: store.SavedKey, V: Copy + Owned + Equal, By: store.Indexes<K, V>>(
  before: store.Table<K, V, store.InMemory, By>,
  after: store.Table<K, V, store.InMemory, By>,
) -> Bool {
  after.all_changes(before, (_, _, _) => false)
}

fn changes_only_results_and_names(before: State, after: State) -> Bool {
  changes_only_answers_results_and_names(before, after)
    and is_unchanged(before.answers, after.answers)
    and is_unchanged(before.erased_refusals, after.erased_refusals)
    and is_unchanged(before.former_addresses, after.former_addresses)
}

// The remembered addresses count as answers here.
fn changes_only_answers_results_and_names(before: State, after: State) -> Bool {
  // A new table won't compile until it's listed here. Those marked _ have rules of their own.
  State {
    names: _,
    results: _,
    answers: _,
    erased_refusals: _,
    former_addresses: _,
    invited_by,
    age_limit,
    applications,
    imported_results,
    offers,
    assessments,
    openings,
    candidates,
    contacts,
  } = after

  age_limit == before.age_limit
    and is_unchanged(before.invited_by, invited_by)
    and is_unchanged(before.assessments, assessments)
    and is_unchanged(before.openings, openings)
    and is_unchanged(before.candidates, candidates)
    and is_unchanged(before.contacts, contacts)
    and is_unchanged(before.applications, applications)
    and is_unchanged(before.imported_results, imported_results)
    and is_unchanged(before.offers, offers)
}

// ## Names

fn names_only_self(before: State, after: State, user_id: Str) -> Bool {
  after.names.all_changes(before.names, (id, _, _) => id == user_id)
}

fn gives_no_taken_name(before: State, after: State) -> Bool {
  after.names.all_changes(before.names, (id, _, current) => {
    name = current else return true
    not after.colleague_has_name(id, name)
  })
}

// ## Results

fn writes_only_own_results(before: State, after: State, user_id: Str) -> Bool {
  after.results.all_changes(before.results, (_, previous, current) => {
    saved = current else return true
    saved.author_id == user_id and (previous is none or previous?.author_id == user_id)
  })
}

fn deletes_only_own_results(before: State, after: State, user_id: Str) -> Bool {
  after.results.all_changes(before.results, (_, previous, current) => {
    current is not none or previous?.author_id == user_id
  })
}

fn postdates_no_result(before: State, after: State, now: Moment) -> Bool {
  after.results.all_new_values(
    before.results,
    saved => saved.details.held_on,
    held_on => held_on <= office.today(now),
  )
}

// This passes a row that's left alone, since an earlier release may have saved such a day.
fn dates_nothing_before_2000(before: State, after: State) -> Bool {
  after.results.all_changes(before.results, (_, _, current) => {
    saved = current else return true
    saved.details.held_on.year >= 2000
  })
    and after.offers.all_changes(before.offers, (_, _, current) => {
      stored = current else return true
      offer = stored.read(private_rows.read_as(stored.owner)) else return false
      offer.details.made_on.year >= 2000
    })
}

fn adds_results_at_the_end(before: State, after: State) -> Bool {
  after.results.all_changes(before.results, ((candidate_id, id), previous, current) => {
    previous is not none or current is none or is_after_the_others(before, candidate_id, id)
  })
}

fn is_after_the_others(db: State, candidate_id: Str, id: Str) -> Bool {
  claim result == on_record.sorts_last(db, candidate_id, id)

  db.results.all().under(candidate_id).from((candidate_id, id)).keys().is_empty()
}

// This passes an edit, since an earlier release may have saved more.
fn adds_no_result_over_the_limit(before: State, after: State) -> Bool {
  after.results.all_changes(before.results, ((candidate_id, _), previous, current) => {
    saved = current else return true
    previous is not none or after.count_results(candidate_id, saved.author_id) <= max_results
  })
}

fn keeps_what_was_imported(before: State, after: State) -> Bool {
  after.imported_results.all_changes(before.imported_results, (key, _, kept) => {
    (candidate_id, assessment_id, _, _) = key
    kept is not none
      or not after.candidates.has(candidate_id)
      or not after.assessments.has(assessment_id)
  })
}

// ## Refusals

fn is_refusal(answer: Private<Answer>?) -> Bool {
  stored = answer else return false
  stored.read(private_rows.read_as(stored.owner))?.consent == :declined
}

fn picks_up_nobody_who_declined(before: State, after: State) -> Bool {
  after.applications.all_changes(before.applications, ((candidate_id, _), _, current) => {
    current?.is_active != true or not is_refusal(after.answers.get(candidate_id))
  })
}

fn deletes_no_refusal(before: State, after: State) -> Bool {
  after.answers.all_changes(before.answers, (id, previous, current) => {
    current is not none or not is_refusal(previous) or not after.candidates.has(id)
  })
}

// A change that replaces a refusal may do nothing else to the book but forget its addresses, so it
// can't be the side effect of another. The team's names are left out of that.
fn replaces_refusal_only_by_itself(before: State, after: State) -> Bool {
  after.answers.all_changes(before.answers, (id, previous, current) => {
    if current is none or is_refusal(current) or not is_refusal(previous) { return true }
    changes_only_answers_results_and_names(before, after)
      and is_unchanged(before.results, after.results)
      and after.answers.all_changes(before.answers, (other_id, _, _) => other_id == id)
  })
}

// ## Remembered addresses

fn address_in(contact: Private<Contact>?) -> Email? {
  stored = try contact
  stored.read(private_rows.read_as(stored.owner))?.email
}

fn remembers_declined_addresses(before: State, after: State) -> Bool {
  after.contacts.all_changes(before.contacts, (id, previous, current) => {
    address = address_in(previous) else return true
    address_in(current) == address
      or not is_refusal(before.answers.get(id))
      or after.remembers(address)
  })
}

// An entry isn't given a remembered address without a refusal, and doesn't lose that refusal while
// its address is still remembered.
fn declines_remembered_addresses(before: State, after: State) -> Bool {
  after.contacts.all_changes(before.contacts, (id, _, _) => is_declined_if_remembered(after, id))
    and after.answers.all_changes(before.answers, (id, previous, _) => {
      not is_refusal(previous) or is_declined_if_remembered(after, id)
    })
}

fn is_declined_if_remembered(db: State, candidate_id: Str) -> Bool {
  address = address_in(db.contacts.get(candidate_id)) else return true
  is_refusal(db.answers.get(candidate_id)) or not db.remembers(address)
}

fn forgets_only_for_an_answer(before: State, after: State) -> Bool {
  keeps_erased = after.erased_refusals.all_changes(
    before.erased_refusals,
    (fingerprint, _, kept) => {
      kept is not none or lifts_refusal_at(before, after, fingerprint)
    },
  )

  keeps_former = after.former_addresses.all_changes(
    before.former_addresses,
    ((left_by, fingerprint), _, kept) => {
      kept is not none
        or after.erased_refusals.has(fingerprint)
        or lifts_refusal_of(before, after, left_by)
        or lifts_refusal_at(before, after, fingerprint)
    },
  )

  keeps_erased and keeps_former
}

fn lifts_refusal_of(before: State, after: State, candidate_id: Str) -> Bool {
  answer = after.answers.get(candidate_id)
  is_refusal(before.answers.get(candidate_id)) and answer is not none and not is_refusal(answer)
}

fn lifts_refusal_at(before: State, after: State, fingerprint: Fingerprint) -> Bool {
  after.contacts.all()
    .keys()
    .any(id => lifts_refusal_of(before, after, id) and has_address(after, id, fingerprint))
}

fn has_address(db: State, candidate_id: Str, wanted: Fingerprint) -> Bool {
  address_in(db.contacts.get(candidate_id)) is some(address) and fingerprints.of(address) == wanted
}
