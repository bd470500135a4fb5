// Which of a file's people are in the book already, and what becomes of their answers.
part of import_plan

pub fn entries_by_address(db: State, recruiter: Recruiter) -> Map<Email, Text> {
  claim every address, id in result { on_record.email(db, id) == address }
  claim every id: Text {
    if on_record.email(db, id) is some(address) { result.has(address) }
  }

  var ids = Map<Email, Text>()
  for id in db.contacts.all().keys() {
    if recruiter.contact(db, id).email is some(address) { ids[address] = id }
  }

  ids
}

fn Plan.match_people(edit self, db: State, recruiter: Recruiter, found: Map<Email, Finalist>) {
  proved require @people.is_empty()
  claim every address, person in @people { person.fits(db, address) }
  claim identical(@results, old @results)

  ids = entries_by_address(db, recruiter)
  for address, finalist in found {
    entry_id = copy ids.get(address)
    if entry_id is none and recruiter.remembers(db, address) {
      for row in finalist.rows {
        @skips.push(Skip { row, name: finalist.name, reason: :remembered_address })
      }

      continue
    }

    saved = entry_id.map(id => recruiter.answer(db, id).consent) else :unasked
    answer = finalists.combined(saved, finalist.said)
    new_answer = if answer == saved { none } else { some(answer) }
    @people[address] = PlannedPerson { finalist, entry_id, new_answer }
  }
}

// Someone new may be the person of that name in the book, whose refusal mustn't be on only one of
// two entries.
fn namesakes_at_odds(
  db: State,
  recruiter: Recruiter,
  people: Map<Email, PlannedPerson>,
) -> List<Problem> {
  claim if result.is_empty() {
    every _, person in people { person.agrees_with_namesakes(db) }
  }

  known = names_and_refusals(db, recruiter)
  var problems = List<Problem>()
  for _, person in people {
    if person.entry_id is not none { continue }
    (name, has_declined) = (person.finalist.name, person.new_answer == :declined)
    if not known.has((unicode.name_key(name), not has_declined)) { continue }
    contrast = if has_declined {
      "hasn't declined further contact, and this one has"
    } else {
      "declined further contact, and this one hasn't"
    }

    advice = "Make the addresses agree, or add this person by hand first if they're someone else."
    problems.push(Problem {
      row: person.finalist.rows[0],
      column: sheet.Column.full_name.heading,
      message: "The book has a {quoted(name)} who {contrast}. {advice}",
    })
  }

  problems
}

// Each entry's `unicode.name_key`, and whether it's declined.
fn names_and_refusals(db: State, recruiter: Recruiter) -> Set<(Text, Bool)> {
  claim every id: Text {
    if db.candidates.row(id) is some(known) {
      result.has((unicode.name_key(known.name), on_record.consent(db, id) == :declined))
    }
  }

  var found = Set<(Text, Bool)>()
  for (id, known) in db.candidates.all().to_list() {
    found.add((unicode.name_key(known.name), recruiter.answer(db, id).consent is :declined))
  }

  found
}

// ## What's claimed of each person

// Someone new has an address that's neither in the book nor remembered, and no refusal is replaced.
pub spec fn PlannedPerson.fits(self, db: State, address: Email) -> Bool {
  if @entry_id is some(id) {
    on_record.email(db, id) == address
      and (@new_answer is none or on_record.consent(db, id) != :declined)
  } else {
    not on_record.remembers(db, fingerprints.of(address))
      and every id: Text { on_record.email(db, id) != address }
  }
}

// Someone new and each entry with their name have both declined, or neither has.
pub spec fn PlannedPerson.agrees_with_namesakes(self, db: State) -> Bool {
  @entry_id is not none or every id: Text {
    if db.candidates.row(id) is some(known)
        and unicode.name_key(known.name) == unicode.name_key(@finalist.name) {
      (on_record.consent(db, id) == :declined) == (@new_answer == :declined)
    }
  }
}
