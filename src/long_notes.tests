// No read may hold the notes on results that it doesn't show. A request has 256 MiB, and these get
// so much less that a small book is enough to tell.
import email { Email }
import tasks
import time
import server/backend
import ./access { fake_recruiter }
import ./age_limit
import ./candidates
import ./downloads
import ./fixtures { day, put_address, put_candidate, sample_state }
import ./import_plan
import ./pipeline
import ./results
import ./rows { Application, Notes, Result, ResultDetails }
import ./state { State }
import ./suggestions

const result_count = 400  // Their notes come to 6.4 MB.
const limits = tasks.Limits { memory: 2 << 20 }
const today = day("2027-03-01")

// The results are dealt out among the people, and then among the authors. Some of those people are
// in the opening.
fn book_with(people: Int, authors: Int, in_opening: Int) -> State {
  var db = sample_state()
  for id in 0..people {
    put_candidate(edit db, "{id}", "Ana")
    put_address(edit db, "{id}", Email.read("{id}@example.com"))
    if id < in_opening {
      db.applications.insert(("{id}", "backend"), Application { is_active: true })
    }
  }

  notes = Notes.of("😀".repeat(4_000)) else never
  for number in 0..result_count {
    db.results.insert(("{number % people}", number.zero_pad(3)), Result {
      author_id: "{number / people % authors}",
      details: ResultDetails { assessment_id: "coding", outcome: :passed, held_on: today, notes },
    })
  }

  db
}

type Read =
  | ranking
  | download
  | applicants
  | applications
  | under_way
  | candidates
  | age_limit
  | import_preview
  | my_newest  // This shows the notes of ten.

// Returns how many rows it gave.
fn Read.run(self, db: State) -> Int {
  (user, now) = (
    backend.fake_user("0"),
    backend.Now.of(time.parse("2027-03-01T12:00:00Z") else never) else never,
  )
  file = "name,email,assessment,outcome,date\nAna,0@example.com,Coding,passed,2027-03-01"
  match self {
    :ranking => suggestions.all_pages(db, fake_recruiter(), now, "backend").size
    :download => downloads.of_opening(user, db, now, "backend").text.lines().size - 1
    :applicants => pipeline.of_opening(user, db, now, "backend").size
    :applications => pipeline.of_candidate(user, db, now, "0").size
    :under_way => pipeline.under_way(user, db, now).size
    :candidates => candidates.list(user, db, now).size
    :age_limit => age_limit.in_force(user, db, now).passes_that_count
    :import_preview => import_plan.for_file(db, fake_recruiter(), "rita", today, file).skips.size
    :my_newest => results.my_newest(user, db, now).size
  }
}

test "a read fits in far less memory than the notes take, however they're spread" {
  (people, authors) = (each(1, 2, 40), each(4, 10))
  in_opening = each(0, 1, people)
  (db, read) = (book_with(people, authors, in_opening), each(Read.all))
  expect tasks.isolated(limits: limits, () => read.run(db)) == match read {
    :ranking => people - in_opening
    :download | :applicants | :under_way => in_opening
    :applications => min(1, in_opening)
    :candidates | :age_limit => people
    :import_preview => 1
    :my_newest => 10
  }
}
