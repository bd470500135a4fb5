// What scenes start from. A scene's first day is 2027-03-01.
import calls { Seen }
import server/scenarios { TestClient }
import ./account { signed_in }
import ./assessments
import ./candidates { CandidateDetails, PrivateFile }
import ./consent
import ./counting { taken }
import ./openings
import ./results
import ./rows { AssessmentDetails, Consent, Minutes, Name, OpeningDetails, Outcome }

// Rita is the recruiter. The rest are the ids of three assessments, and of an opening that needs
// all three.
pub data Book { rita: TestClient, screening: Text, coding: Text, design: Text, backend: Text }

pub fn start_book() -> Book {
  rita = signed_in("rita")
  screening = add_assessment(rita, "Screening", 30)
  coding = add_assessment(rita, "Coding", 90)
  design = add_assessment(rita, "Design", 60)
  backend = add_opening(rita, "Backend", [screening, coding, design])
  Book { rita, screening, coding, design, backend }
}

pub fn add_assessment(rita: TestClient, name: Name, minutes: Minutes) -> Text {
  rita.send(Server.assessments.add(AssessmentDetails { name, minutes }))
}

pub fn add_opening(rita: TestClient, title: Name, assessment_ids: [Text]) -> Text {
  rita.send(Server.openings.add(OpeningDetails { title, assessment_ids }))
}

pub fn add_candidate(book: Book, name: Name) -> Text {
  book.rita.send(Server.candidates.add(CandidateDetails { name }))
}

pub fn record_result(
  author: TestClient,
  candidate_id: Str,
  assessment_id: Str,
  outcome: Outcome,
  held_on: Str,
) {
  author.send(Server.results.record(candidate_id, taken(assessment_id, outcome, held_on)))
}

pub fn private_file(book: Book, candidate_id: Str) -> PrivateFile {
  book.rita.send(Server.candidates.private_file(candidate_id)) else panic("Rita is the recruiter")
}

pub fn note_answer(book: Book, candidate_id: Str, said: Consent) {
  book.rita.send(Server.consent.note(Seen.of(private_file(book, candidate_id).answer), said))
}
