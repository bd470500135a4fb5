// What the claims in imports.stet say of the book before and after an import. None of this runs.
part of imports

// ## People

// Everyone in the book keeps their details, and no refusal is so much as given a new date.
spec fn keeps_people(before: State, after: State) -> Bool {
  every id: Text {
    (before.candidates.row(id) is none
        or identical(after.candidates.row(id), before.candidates.row(id)))
      and (before.contacts.row(id) is none
        or identical(after.contacts.row(id), before.contacts.row(id)))
      and (on_record.consent(before, id) != :declined
        or identical(after.answers.row(id), before.answers.row(id)))
  }
}

// An address only comes with a new entry, and isn't one that was remembered.
spec fn adds_no_remembered_address(before: State, after: State) -> Bool {
  every id: Text {
    if before.contacts.row(id) is none and on_record.email(after, id) is some(address) {
      before.candidates.row(id) is none
        and not on_record.remembers(before, fingerprints.of(address))
    }
  }
}

// Someone who is added may be the person of that name in the book. So they're declined if that
// entry was, and a refusal isn't put on them while that entry goes on being suggested.
spec fn splits_no_refusal(before: State, after: State) -> Bool {
  every id: Text, other: Text {
    if before.candidates.row(id) is none
        and after.candidates.row(id) is some(added)
        and before.candidates.row(other) is some(known)
        and unicode.name_key(added.name) == unicode.name_key(known.name) {
      if on_record.consent(before, other) == :declined {
        on_record.consent(after, id) == :declined
      } else {
        identical(after.answers.row(id), before.answers.row(id))
          or on_record.consent(after, id) != :declined
      }
    }
  }
}

// ## Results

spec fn keeps_results(before: State, after: State) -> Bool {
  every key: (Text, Text) {
    before.results.row(key) is none or identical(after.results.row(key), before.results.row(key))
  }
}

// No pass that it adds has a failure on its day, whether that was in the book or came with it. The
// last condition leaves out a saved result with no candidate, which `State.invariants` forbids.
spec fn hides_no_failure(before: State, after: State) -> Bool {
  every key: (Text, Text), other: (Text, Text) {
    if before.results.row(key) is none
        and after.results.row(key) is some(added)
        and added.details.outcome is :passed
        and other.0 == key.0
        and after.results.row(other) is some(rival)
        and (before.candidates.row(key.0) is not none or before.results.row(other) is none) {
      not on_record.fails_that_day(rival.details, added.details)
    }
  }
}

spec fn remembers_new_results(before: State, after: State) -> Bool {
  every key: (Text, Text) {
    if before.results.row(key) is none and after.results.row(key) is some(added) {
      on_record.was_imported(after, key.0, added.details)
    }
  }
}

// It gives no entry a result that's remembered for it.
spec fn repeats_no_import(before: State, after: State) -> Bool {
  every key: (Text, Text) {
    if before.results.row(key) is none
        and after.results.row(key) is some(added)
        and before.candidates.row(key.0) is not none {
      not on_record.was_imported(before, key.0, added.details)
    }
  }
}

// Each new result is one of `added`, and was entered as it would have been by a form.
spec fn adds_only(
  before: State,
  after: State,
  author_id: Str,
  ids: Map<Email, Text>,
  added: [RowResult],
) -> Bool {
  every key: (Text, Text) {
    if before.results.row(key) is none and after.results.row(key) is some(saved) {
      saved.author_id == author_id
        and on_record.sorts_last(before, key.0, key.1)
        and on_record.count_by_author(after, key.0, author_id) <= 100
        and any it in added { ids.get(it.address) == key.0 and it.details == saved.details }
    }
  }
}

// ## The reply

// The file's preview still has that seal, and shows as many results as this reports.
spec fn Imported.was_previewed(
  self,
  user: User,
  before: State,
  now: Moment,
  file: [u8],
  seal: Str,
) -> Bool {
  read_file(user, before, now, file) returns reading
    and reading is :ready(shown, its_seal)
    and its_seal == seal
    and shown.result_count == @results
}

spec fn Imported.counts_what_was_added(self, before: State, after: State) -> Bool {
  after.candidates.size() == before.candidates.size() + @people
    and after.results.size() == before.results.size() + @results
}
