// Everything that tests share, so that no test file borrows from another. Only `play`, in
// main.tests, and `fake_recruiter`, in access.tests, are elsewhere, since each needs something
// that's private to its module. A scene's first day is 2027-03-01.
import calls { Edit, Seen, Upload }
import csv
import email { Email }
import test_tabs { BrowserTab }
import time { Date }
import server/scenarios {
  Checkpoint, StoredRow, TestClient, anonymous, as_user, becomes_true, checkpoint, last_as_reply,
  stored_rows,
}
import ../share/import_limits { max_bytes }
import ./access { for_recruiter }
import ./account
import ./assessments
import ./candidates { CandidateDetails, PrivateFile }
import ./consent
import ./counting { Mark }
import ./imports { Imported }
import ./openings
import ./people
import ./pipeline
import ./reset
import ./results { ShownResult }
import ./roles { Role }
import ./rows {
  Answer, Assessment, AssessmentDetails, Candidate, Consent, Contact, Minutes, Name, OfferDetails,
  OfferStatus, Opening, OpeningDetails, Outcome, ResultDetails,
}
import ./sheet { Problem }
import ./state { State }
import ./suggestions

// ## Plain values

pub fn day(text: Str) -> Date { Date.parse(text) else panic("not a date") }

pub fn taken(assessment_id: Str, outcome: Outcome, held_on: Str) -> ResultDetails {
  ResultDetails { assessment_id, outcome, held_on: day(held_on) }
}

pub fn entered(assessment_id: Str, outcome: Outcome, held_on: Str, author_id: Str = "ann") -> Mark {
  Mark { author_id, assessment_id, outcome, held_on: day(held_on) }
}

pub fn terms(status: OfferStatus, made_on: Str = "2027-02-01") -> OfferDetails {
  OfferDetails { made_on: day(made_on), status, monthly_salary: 18_000 }
}

// Someone with every kind of private detail.
pub fn reachable(name: Name, address: Str) -> CandidateDetails {
  CandidateDetails {
    name,
    email: Email.read(address),
    phone: "11 98888-0000",
    notes: "Wants remote",
  }
}

// What a form says of a day before 2000.
pub const too_early = "That day is before 1 January 2000. Check its year."

// ## A plain State, for a test with no server

// It has the assessment "coding", and the opening "backend", which needs that.
pub fn sample_state() -> State {
  var db = State {}
  put_assessment(edit db, "coding", "Coding")
  db.openings.insert("backend", opening_for("coding"))
  db
}

pub fn put_assessment(edit db: State, id: Str, name: Name) {
  db.assessments.put(id, Assessment { details: AssessmentDetails { name } })
}

pub fn opening_for(assessment_id: Str) -> Opening {
  details = OpeningDetails { title: "Backend", assessment_ids: [assessment_id] }
  Opening { details, opened_on: day("2027-03-01") }
}

pub fn put_candidate(edit db: State, id: Str, name: Name) {
  db.candidates.put(id, Candidate { name })
}

pub fn put_address(edit db: State, candidate_id: Str, email: Email?) {
  db.contacts.put(candidate_id, for_recruiter(Contact { email }))
}

pub fn put_answer(edit db: State, candidate_id: Str, said: Consent) {
  db.answers.put(candidate_id, for_recruiter(Answer { consent: said }))
}

// ## The team

// The settings in `play` add the recruiter, who is `signed_in("rita")`.
pub fn signed_in(name: Str) -> TestClient {
  signing_in = Server.account.sign_in("{name}@example.com", "a-password")
  as_user(name).with_login(anonymous().post_call(signing_in))
}

// Returns someone whom the recruiter has invited, and their account's id.
pub fn invited(name: Str, role: Role = :interviewer) -> (TestClient, Text) {
  rita = signed_in("rita")
  accept(send_invitation(rita, name, role))
  (signed_in(name), account_id_of(rita, name))
}

// Returns the code in their link.
pub fn send_invitation(sender: TestClient, name: Str, role: Role = :interviewer) -> Text {
  since = checkpoint()
  sender.send(Server.people.invite(name, "{name}@example.com", role))
  mailed_code(name, since)
}

pub fn accept(code: Str) {
  anonymous().send(Server.reset.set_password(code, "a-password"))
}

// Returns the code in the newest mail to them, which starts with that or with a link that ends in
// it.
pub fn mailed_code(name: Str, since: Checkpoint) -> Text {
  to_them: Text = "MAIL {name.lower_ascii()}@example.com"
  expect becomes_true(20s, () => not since.outgoing_calls(to_them).is_empty())
  line = copy last_as_reply(since.outgoing_calls(to_them)).body.lines()[0]
  Text(line.cut('#').1 else line)
}

pub fn sign_in_by_form(tab: BrowserTab, name: Str, password: Str) {
  tab.type("Email", "{name}@example.com")
  tab.type("Password", password)
  tab.click("Sign in")
}

pub fn team_names(recruiter: TestClient) -> List<Text> {
  recruiter.send(Server.people.list()).map(person => copy person.name).sorted()
}

pub fn account_id_of(recruiter: TestClient, name: Str) -> Text {
  everyone = recruiter.send(Server.people.list())
  copy (everyone.first_where(it => it.email == "{name}@example.com") else panic("not listed")).id
}

// ## Assessments and openings

// Rita is the recruiter. The rest are the ids of three assessments and an opening.
pub data Book { rita: TestClient, screening: Text, coding: Text, design: Text, backend: Text }

pub type Round = screening | coding | design

// `needs` has the assessments that the opening needs.
pub fn start_book(needs: [Round] = Round.all) -> Book {
  rita = signed_in("rita")
  screening = add_assessment(rita, "Screening", 30)
  coding = add_assessment(rita, "Coding", 90)
  design = add_assessment(rita, "Design", 60)
  ids = [screening, coding, design]
  backend = add_opening(rita, "Backend", needs.map(round => copy ids[Int(round)]))
  Book { rita, screening, coding, design, backend }
}

pub fn add_assessment(rita: TestClient, name: Name, minutes: Minutes) -> Text {
  rita.send(Server.assessments.add(AssessmentDetails { name, minutes }))
}

pub fn rename_coding(book: Book, name: Name) {
  saved = AssessmentDetails { name: "Coding", minutes: 90 }
  change = Edit.of(saved, AssessmentDetails { ..saved, name })
  _ = book.rita.send(Server.assessments.update(book.coding, change))
}

pub fn add_opening(rita: TestClient, title: Name, assessment_ids: [Text]) -> Text {
  rita.send(Server.openings.add(OpeningDetails { title, assessment_ids }))
}

pub fn close_backend(book: Book) {
  seen = Seen.of(book.rita.send(Server.openings.one(book.backend)))
  book.rita.send(Server.openings.set_open(seen, false))
}

pub fn pick_up(book: Book, name: Str) {
  book.rita.send(Server.pipeline.pick_up(candidate_id_of(book, name), book.backend))
}

// Each suggestion's name and how many assessments they have left.
pub fn suggested(book: Book, opening_id: Str) -> List<Text> {
  found = book.rita.send(Server.suggestions.for_opening(opening_id, 1)) else return []
  found.suggestions.map(it => "{it.progress.candidate.name} {it.progress.left}")
}

// ## Candidates

pub fn add_candidate(book: Book, name: Name, address: Str = "") -> Text {
  book.rita.send(Server.candidates.add(CandidateDetails { name, email: Email.read(address) }))
}

pub fn candidate_names(book: Book) -> List<Text> {
  book.rita.send(Server.candidates.list()).map(it => copy it.profile.name)
}

pub fn candidate_id_of(book: Book, name: Str) -> Text {
  listed = book.rita.send(Server.candidates.list()).first_where(it => it.profile.name == name)
  listed?.profile.id else panic("they aren't in the book")
}

pub fn private_file(book: Book, candidate_id: Str) -> PrivateFile {
  book.rita.send(Server.candidates.private_file(candidate_id)) else panic("Rita is the recruiter")
}

pub fn note_answer(book: Book, candidate_id: Str, said: Consent) {
  book.rita.send(Server.consent.note(Seen.of(private_file(book, candidate_id).answer), said))
}

pub fn set_address(book: Book, id: Str, address: Str) {
  saved = private_file(book, id).details
  changed = CandidateDetails { ..saved, email: Email.read(address) }
  _ = book.rita.send(Server.candidates.update(id, Edit.of(saved, changed)))
}

pub fn erase_entry(book: Book, id: Str) {
  book.rita.send(Server.candidates.erase(Seen.of(private_file(book, id))))
}

pub fn erase_after_declining(book: Book, address: Str) {
  joao = add_candidate(book, "João", address: address)
  note_answer(book, joao, :declined)
  erase_entry(book, joao)
}

// ## Results

pub fn record_result(
  author: TestClient,
  candidate_id: Str,
  assessment_id: Str,
  outcome: Outcome,
  held_on: Str,
) {
  author.send(Server.results.record(candidate_id, taken(assessment_id, outcome, held_on)))
}

pub fn latest_result(viewer: TestClient, candidate_id: Str) -> ShownResult {
  copy viewer.send(Server.results.of_candidate(candidate_id))[0].shown
}

// Each of their results, the latest first.
pub fn results_of(book: Book, name: Str) -> List<Text> {
  book.rita.send(Server.results.of_candidate(candidate_id_of(book, name))).map(it => {
    "{it.assessment} {it.shown.details.outcome.name} {it.shown.details.held_on}"
  })
}

// ## Imports

pub const import_header = "name,email,answer,assessment,outcome,date"

pub const sound_file = """
  name,email,answer,assessment,outcome,date
  Maria Souza,maria@example.com,agreed,Screening,passed,2026-11-05
  Maria Souza,MARIA@example.com,,coding,Passed,03/02/2027
  João Lima,joao@example.com,agreed,Coding,passed,2027-01-10
  João Lima,joao@example.com,declined,,,
  Bia Reis,bia@example.com,,Screening,passed,28/02/2026
  """

pub const faulty_file = """
  name,email,answer,assessment,outcome,date
  Maria Souza,maria@example.com,agreed,Screening,passed,2026-11-05
  Ana,,,Coding,passed,2027-01-10
  Bo,bo@example.com,,Chess,passed,2027-01-10
  Cy,cy@example.com,,Coding,passed,02/03/2027
  Di,di@example.com,,Coding,passed,31/02/2026
  Edu,edu@example.com,,Coding,passed,
  Marta Souza,maria@example.com,,Coding,passed,2027-01-10
  """

pub fn csv_file(bytes: [u8]) -> Upload<max_bytes> {
  Upload { client_file_name: "finalists.csv", client_content_type: "text/csv", bytes }
}

// A line for each person, one for the results, and one for each skip, or else one for each problem.
pub fn previewed(book: Book, file: [u8]) -> List<Text> {
  match book.rita.send(Server.imports.preview(csv_file(file))) {
    :faulty(first, more) => described(first) + if more > 0 { ["{more} more"] } else { [] }
    :ready(shown, _) => {
      people = shown.people.map(it => {
        "{it.name}: {it.name_in_book else "new"}{it.new_answer.map(said => ", {said.name}") else ""}"
      })

      skips = shown.skips.map(it => "{it.row} {it.reason.name}")
      people + ["{shown.result_count} to add"] + skips
    }
  }
}

pub fn described(problems: [Problem]) -> List<Text> {
  problems.map(it => "{it.row} {it.column}: {it.message}")
}

pub fn seal_of(rita: TestClient, file: [u8]) -> Text {
  :ready(_, seal) = rita.send(Server.imports.preview(csv_file(file))) else panic("it has problems")
  seal
}

pub fn import_file(rita: TestClient, file: [u8]) -> Imported {
  rita.send(Server.imports.save(csv_file(file), seal_of(rita, file)))
}

pub fn saved_rows() -> List<List<StoredRow>> {
  tables = [
    "candidates", "contacts", "answers", "results", "imported_results", "erased_refusals",
    "former_addresses",
  ]
  tables.map(name => stored_rows(name))
}

// ## Downloads

// Maria passed both, João failed what he once passed, Bia's pass is too old, and Davi declined.
pub fn book_of_four() -> Book {
  book = start_book(needs: [:screening, :coding])
  Book { rita, screening, coding, .. } = book
  maria = add_candidate(book, "Maria Souza", address: "maria@example.com")
  joao = add_candidate(book, "João Lima", address: "joao@example.com")
  bia = add_candidate(book, "Bia Reis")
  davi = add_candidate(book, "Davi Rocha", address: "davi@example.com")
  record_result(rita, maria, screening, :passed, "2026-11-05")
  record_result(rita, maria, coding, :passed, "2027-02-03")
  record_result(rita, joao, screening, :passed, "2027-01-10")
  record_result(rita, joao, coding, :passed, "2026-10-01")
  record_result(rita, joao, coding, :failed, "2027-01-20")
  record_result(rita, bia, screening, :passed, "2026-02-28")
  for id in [screening, coding] { record_result(rita, davi, id, :passed, "2027-02-01") }
  note_answer(book, maria, :agreed)
  note_answer(book, davi, :declined)
  book
}

pub const download_header = "name;email;phone;answer;status;left;Screening;Coding"

pub const download_of_four: List<Text> = [
  download_header,
  "Maria Souza;maria@example.com;;Agreed;Suggested;0;Passed 05/11/2026;Passed 03/02/2027",
  "João Lima;joao@example.com;;Not asked;Suggested;1;Passed 10/01/2027;Failed 20/01/2027",
  "Bia Reis;;;Not asked;Suggested;2;Too old 28/02/2026;Not taken",
]

// Each line as it reads without its quotes.
pub fn lines_of(text: Str) -> List<Text> { csv.rows(text, ';').map(cells => cells.join(";")) }
