// An opening's list, as a CSV file for Excel in Brazil. It's made from what the opening's page
// gets, so an interviewer's has no suggestions, and no contact details or answers.
import csv
import email { Email }
import time { Date }
import server/backend { Now, User }
import ./access { Recruiter }
import ./counting { Standing }
import ./office
import ./on_record
import ./openings
import ./pipeline { Applicant, Stage }
import ./progress { Progress }
import ./ranking { Ranked }
import ./roles { Role }
import ./rows { Consent }
import ./state { State }
import ./suggestions

pub data Download { file_name: Text, text: Text }

export query of_opening(user: User, db: State, now: Now, id: Text) -> Download {
  claim if succeeds { has_no_formula(result.text) }

  opening = openings.shown(db, id)
  Download {
    file_name: "{opening.details.title} {office.today(now)}.csv",
    text: spreadsheet(opening.assessment_names, listed(user, db, now, id)),
  }
}

// ## Who is in it

type Status = in_opening(Stage) | suggested

// It isn't a Progress, since 20,000 copies of each assessment's details may not fit in memory.
data ListedPerson {
  id: Text,
  name: Text,
  status: Status,
  standings: List<Standing>,
  reach: Reach? = none,
}

// What only the recruiter may know.
data Reach { email: Email?, phone: Text, consent: Consent }

fn listed(user: User, db: State, now: Now, opening_id: Text) -> List<ListedPerson> {
  applicants = applicants_to(user, db, now, opening_id)
  recruiter = access.as_recruiter(user) else return applicants
  suggested = suggested_for(db, recruiter, now, opening_id)
  (applicants + suggested).map(it => ListedPerson { ..it, reach: reach_of(db, recruiter, it.id) })
}

fn applicants_to(user: User, db: State, now: Now, opening_id: Text) -> List<ListedPerson> {
  claim if succeeds {
    pipeline.of_opening(user, db, now, opening_id) returns shown
      and shown.size == result.size
      and every i, it in shown { result[i].is_shown_as(it.progress, :in_opening(it.stage)) }
  }

  claim if succeeds {
    every person in result { person.is_accurate(db, now, opening_id) }
  }

  claim if succeeds {
    every person in result {
      person.status is :in_opening(_) and db.applications.row((person.id, opening_id)) is not none
    }
  }

  claim if succeeds { result.all_distinct(person => person.id) }

  pipeline.of_opening(user, db, now, opening_id).map(from_applicant)
}

fn suggested_for(
  db: State,
  recruiter: Recruiter,
  now: Now,
  opening_id: Text,
) -> List<ListedPerson> {
  claim if succeeds {
    every person in result { person.is_accurate(db, now, opening_id) }
  }

  claim if succeeds {
    every person in result { suggestions.may_be_suggested(db, person.id, opening_id) }
  }

  claim if succeeds { result.all_distinct(person => person.id) }

  suggestions.all_pages(db, recruiter, now, opening_id).map(entry => from_ranked(db, entry))
}

fn from_applicant(applicant: Applicant) -> ListedPerson {
  claim every db: State, now: Moment {
    if applicant.is_accurate(db, now) {
      result.is_accurate(db, now, applicant.opening_id)
        and result.is_shown_as(applicant.progress, :in_opening(applicant.stage))
    }
  }

  ListedPerson {
    id: applicant.progress.candidate.id,
    name: applicant.progress.candidate.name,
    status: :in_opening(applicant.stage),
    standings: applicant.progress.steps.map(step => step.standing),
  }
}

fn from_ranked(db: State, entry: Ranked) -> ListedPerson {
  name = access.candidate(db, entry.id).name
  ListedPerson { id: entry.id, name, status: :suggested, standings: entry.standings }
}

fn reach_of(db: State, recruiter: Recruiter, id: Str) -> Reach {
  contact = recruiter.contact(db, id)
  Reach { email: contact.email, phone: contact.phone, consent: recruiter.answer(db, id).consent }
}

// ## What's proved of that list
// These are lemmas, since claims on `listed` would hide its code from the proof in privacy.stet.

spec fn ListedPerson.is_shown_as(self, progress: Progress, status: Status) -> Bool {
  @id == progress.candidate.id
    and @name == progress.candidate.name
    and @status == status
    and ranking.count_left(@standings) == progress.left
}

// Their name and their standing on each of the opening's assessments follow from the saved book.
spec fn ListedPerson.is_accurate(self, db: State, now: Moment, opening_id: Str) -> Bool {
  (history, needed) = (on_record.history(db, @id), on_record.needed(db, opening_id))
  db.candidates.row(@id)?.name == @name
    and ranking.all_fit(@standings, history, needed, on_record.cutoff(db, now))
}

spec fn Reach.is_saved_for(self, db: State, id: Str) -> Bool {
  @email == on_record.email(db, id)
    and @phone == on_record.phone(db, id)
    and @consent == on_record.consent(db, id)
}

// It begins with those whom the page has in the opening. The rest are the suggestions, each at the
// place that it has on whichever page shows it.
pub proof fn agrees_with_the_page(user: User, db: State, now: Now, id: Text, page: Int) {
  claim if listed(user, db, now, id) returns people
      and pipeline.of_opening(user, db, now, id) returns shown {
    shown.size <= people.size
      and every i, it in shown { people[i].is_shown_as(it.progress, :in_opening(it.stage)) }
  }

  claim if listed(user, db, now, id) returns people
      and pipeline.of_opening(user, db, now, id) returns shown
      and suggestions.for_opening(user, db, now, id, page) returns shortlist {
    people.size == shown.size + (shortlist?.total else 0)
      and if shortlist is some(found) {
        every it in found.suggestions {
          people.get(shown.size + it.place - 1) is some(person)
            and person.is_shown_as(it.progress, :suggested)
        }
      }
  }
}

pub proof fn agrees_with_the_book(user: User, db: State, now: Now, id: Text) {
  claim if listed(user, db, now, id) returns people {
    every person in people { person.is_accurate(db, now, id) }
  }

  // Nobody is written to twice, at another person's address, or as a suggestion after declining.
  claim if listed(user, db, now, id) returns people { people.all_distinct(person => person.id) }
  claim if listed(user, db, now, id) returns people {
    every person in people {
      if person.reach is some(reach) {
        reach.is_saved_for(db, person.id)
      } else {
        user.role < Role.recruiter.rank
      }
    }
  }

  claim if listed(user, db, now, id) returns people {
    every person in people {
      if person.status is :suggested { on_record.consent(db, person.id) != :declined }
    }
  }
}

// ## How it's written

const headings: List<Text> = ["name", "email", "phone", "answer", "status", "left"]

// Without this, Excel shows accents wrongly.
const byte_order_mark = "\u{feff}"

spec fn has_no_formula(file: Str) -> Bool {
  file.starts_with(byte_order_mark) and csv.is_formula_free(file.bytes[byte_order_mark.size..])
}

fn spreadsheet(assessment_names: [Text], people: [ListedPerson]) -> Text {
  claim has_no_formula(result)

  header = headings + assessment_names

  // The default format wouldn't mark a phone number, or a name or a heading such as +55-11-9123.
  var writer = csv.Writer.for_people(';', List.filled(header.size, csv.ColumnFormat.words))
  writer.write_row(header.map(cell => with_sign_marked(cell)))
  for person in people {
    writer.write_row(person.cells().map(cell => with_sign_marked(cell)))
  }

  byte_order_mark + writer.take_text()
}

// The writer takes a few cells such as +€ for amounts, and leaves their sign bare. Nothing here is
// an amount. The rest are left for it to mark, since it would double their apostrophe.
fn with_sign_marked(cell: Str) -> Text {
  if cell.bytes.first() is not some('+' | '-') { return cell }
  var trial = csv.Writer.for_people(';', [:words])
  trial.write_cell(cell)
  if trial.take_text().starts_with(`"'`) { cell } else { "'{cell}" }
}

fn ListedPerson.cells(self) -> List<Text> {
  var cells: List<Text> = [
    @name,
    (@reach?.email).map(address => "{address}") else "",
    @reach?.phone else "",
    @reach.map(reach => answer_cell(reach.consent)) else "",
    status_cell(@status),
    "{ranking.count_left(@standings)}",
  ]

  for standing in @standings { cells.push(standing_cell(standing)) }

  cells
}

table answer_cell(said: Consent) -> Str {
  :agreed   => "Agreed"
  :unasked  => "Not asked"
  :declined => "Declined"
}

table status_cell(status: Status) -> Str {
  :in_opening(:interviewing)   => "Interviewing"
  :in_opening(:stopped)        => "Stopped"
  :in_opening(:opening_closed) => "Opening closed"
  :suggested                   => "Suggested"
}

fn standing_cell(standing: Standing) -> Text {
  match standing {
    :passed(day, _) => "Passed {day_first(day)}"
    :failed(day) => "Failed {day_first(day)}"
    :out_of_date(day) => "Too old {day_first(day)}"
    :untaken => "Not taken"
  }
}

fn day_first(date: Date) -> Text {
  "{date.day.zero_pad(2)}/{date.month.zero_pad(2)}/{date.year.zero_pad(4)}"
}
