// An opening's list, as a CSV file for Excel in Brazil. It's made from what the opening's page
// gets, so an interviewer's has no suggestions, and no contact details or answers.
import csv
import time { Date }
import server/backend { Now, User }
import ./access { Recruiter }
import ./counting { Standing }
import ./office
import ./openings
import ./pipeline { Applicant, Stage }
import ./ranking { Ranked }
import ./rows { Consent }
import ./state { State }
import ./suggestions

pub data Download { file_name: Text, text: Text }

export query of_opening(user: User, db: State, now: Now, id: Text) -> Download {
  opening = openings.shown(db, id)
  Download {
    file_name: "{opening.details.title} {office.today(now)}.csv",
    text: spreadsheet(opening.assessment_names, listed(user, db, now, id)),
  }
}

// ## Who is in it

type Status = in_opening(Stage) | suggested

// Unlike a Progress, it doesn't repeat the assessments' details, which a large book has no room
// for.
data Person {
  id: Text,
  name: Text,
  status: Status,
  standings: List<Standing>,
  reach: Reach? = none,
}

// What only the recruiter may know. A detail that isn't in the book is blank.
data Reach { email: Text, phone: Text, consent: Consent }

fn listed(user: User, db: State, now: Now, opening_id: Text) -> List<Person> {
  applicants = pipeline.of_opening(user, db, now, opening_id).map(from_applicant)
  recruiter = access.as_recruiter(user) else return applicants
  suggested = suggestions.all_pages(db, recruiter, now, opening_id).map(it => from_ranked(db, it))
  (applicants + suggested).map(it => Person { ..it, reach: reach_of(db, recruiter, it.id) })
}

fn from_applicant(applicant: Applicant) -> Person {
  Person {
    id: applicant.progress.candidate.id,
    name: applicant.progress.candidate.name,
    status: :in_opening(applicant.stage),
    standings: applicant.progress.steps.map(step => step.standing),
  }
}

fn from_ranked(db: State, entry: Ranked) -> Person {
  name = access.candidate(db, entry.id).name
  Person { id: entry.id, name, status: :suggested, standings: entry.standings }
}

fn reach_of(db: State, recruiter: Recruiter, id: Str) -> Reach {
  contact = recruiter.contact(db, id)
  Reach {
    email: contact.email.map(address => "{address}") else "",
    phone: contact.phone,
    consent: recruiter.answer(db, id).consent,
  }
}

// ## How it's written

const headings: List<Text> = ["name", "email", "phone", "answer", "status", "left"]

// Without this, Excel shows accents wrongly.
const byte_order_mark = "\u{feff}"

fn spreadsheet(assessment_names: [Text], people: [Person]) -> Text {
  header = headings + assessment_names

  // Any other format leaves the + unmarked in a name or a heading that looks like a number.
  var writer = csv.Writer.for_people(';', List.filled(header.size, csv.ColumnFormat.words))
  writer.write_row(header)
  for person in people { writer.write_row(person.cells()) }

  byte_order_mark + writer.take_text()
}

fn Person.cells(self) -> List<Text> {
  var cells: List<Text> = [
    @name,
    @reach?.email else "",
    @reach?.phone else "",
    @reach.map(reach => answer_cell(reach.consent)) else "",
    status_cell(@status),
    "{ranking.count_left(@standings)}",
  ]

  for standing in @standings { cells.push(standing_cell(standing)) }

  cells
}

table answer_cell(said: Consent) -> Str {
  :agreed   => "Agreed"
  :unasked  => "Not asked"
  :declined => "Declined"
}

table status_cell(status: Status) -> Str {
  :in_opening(:interviewing)   => "Interviewing"
  :in_opening(:stopped)        => "Stopped"
  :in_opening(:opening_closed) => "Opening closed"
  :suggested                   => "Suggested"
}

fn standing_cell(standing: Standing) -> Text {
  match standing {
    :passed(day, _) => "Passed {day_first(day)}"
    :failed(day) => "Failed {day_first(day)}"
    :out_of_date(day) => "Too old {day_first(day)}"
    :untaken => "Not taken"
  }
}

fn day_first(date: Date) -> Text {
  "{date.day.zero_pad(2)}/{date.month.zero_pad(2)}/{date.year.zero_pad(4)}"
}
