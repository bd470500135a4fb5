// An opening's list, as a CSV file for Excel in Brazil. It's made from what the opening's page
// gets, so an interviewer's has no suggestions, and no contact details or answers.
import csv
import time { Date }
import server/backend { Now, User }
import ./access { Recruiter }
import ./counting { Standing }
import ./office
import ./openings
import ./pipeline { Stage }
import ./progress { Progress }
import ./rows { Consent }
import ./state { State }
import ./suggestions

pub data Download { file_name: Text, text: Text }

export query of_opening(user: User, db: State, now: Now, id: Text) -> Download {
  opening = openings.shown(db, id)
  Download {
    file_name: "{opening.details.title} {office.today(now)}.csv",
    text: spreadsheet(opening.assessment_names, listed(user, db, now, id)),
  }
}

// ## Who is in it

type Status = in_opening(Stage) | suggested

data Person { progress: Progress, status: Status, reach: Reach? = none }

// What only the recruiter may know. A detail that isn't in the book is blank.
data Reach { email: Text, phone: Text, consent: Consent }

fn listed(user: User, db: State, now: Now, opening_id: Text) -> List<Person> {
  applicants = pipeline.of_opening(user, db, now, opening_id)
    .map(it => Person { progress: it.progress, status: :in_opening(it.stage) })
  recruiter = access.as_recruiter(user) else return applicants
  suggested = suggestions.all_pages(db, recruiter, now, opening_id)
    .map(progress => Person { progress, status: :suggested })
  (applicants + suggested).map(person => with_reach(db, recruiter, person))
}

fn with_reach(db: State, recruiter: Recruiter, person: Person) -> Person {
  id = person.progress.candidate.id
  contact = recruiter.contact(db, id)
  reach = Reach {
    email: contact.email.map(address => "{address}") else "",
    phone: contact.phone,
    consent: recruiter.answer(db, id).consent,
  }

  Person { ..person, reach }
}

// ## How it's written

const headings: List<Text> = ["name", "email", "phone", "answer", "status", "left"]

// Without this, Excel shows accents wrongly.
const byte_order_mark = "\u{feff}"

fn spreadsheet(assessment_names: [Text], people: [Person]) -> Text {
  header = headings + assessment_names

  // Any other format leaves the + unmarked in a name or a heading that looks like a number.
  var writer = csv.Writer.for_people(';', List.filled(header.size, csv.ColumnFormat.words))
  writer.write_row(header)
  for person in people { writer.write_row(person.cells()) }

  byte_order_mark + writer.take_text()
}

fn Person.cells(self) -> List<Text> {
  var cells: List<Text> = [
    @progress.candidate.name,
    @reach?.email else "",
    @reach?.phone else "",
    @reach.map(reach => answer_cell(reach.consent)) else "",
    status_cell(@status),
    "{@progress.left}",
  ]

  for step in @progress.steps { cells.push(standing_cell(step.standing)) }

  cells
}

table answer_cell(said: Consent) -> Str {
  :agreed   => "Agreed"
  :unasked  => "Not asked"
  :declined => "Declined"
}

table status_cell(status: Status) -> Str {
  :in_opening(:interviewing)   => "Interviewing"
  :in_opening(:stopped)        => "Stopped"
  :in_opening(:opening_closed) => "Opening closed"
  :suggested                   => "Suggested"
}

fn standing_cell(standing: Standing) -> Text {
  match standing {
    :passed(day, _) => "Passed {day_first(day)}"
    :failed(day) => "Failed {day_first(day)}"
    :out_of_date(day) => "Too old {day_first(day)}"
    :untaken => "Not taken"
  }
}

fn day_first(date: Date) -> Text {
  "{date.day.zero_pad(2)}/{date.month.zero_pad(2)}/{date.year.zero_pad(4)}"
}
