// Runs generated actions on the server and on a plain model of NOTES.md, and compares what they
// accept and what they then show. The claims about replies would all hold of a server that refused
// everything, and this test wouldn't.
import calls { Edit, Seen }
import server/scenarios { TestClient, kill, move_clock, start }
import ./age_limit
import ./candidates
import ./fixtures {
  Book, add_candidate, day, invited, lines_of, note_answer, pick_up, start_book, terms,
}
import ./main { play }
import ./pipeline
import ./progress { Progress }
import ./results { ShownResult }
import ./rows { AgeLimit, Consent, Outcome, ResultDetails }
import ./suggestions
import ./offers
import ./downloads

type Person = ana | bo | cy
type Subject = coding | design
type Member = rita | ivo

// Each limit's first day, worked out by hand for a scene's 2027-03-01, and the day before it.
table Limit | months: AgeLimit | first_day: Str {
  year      | 12               | "2026-03-01"
  month     | 1                | "2027-02-01"
}

table Held     | date: Str    | day_first: Str {
  within_month | "2027-02-01" | "01/02/2027"
  over_month   | "2027-01-31" | "31/01/2027"
  within_year  | "2026-03-01" | "01/03/2026"
  over_year    | "2026-02-28" | "28/02/2026"
}

data Sitting { subject: Subject, outcome: Outcome, held: Held }

// `correct` and `delete` act on the first of that person's results to be entered.
type Action =
  | record(Member, Person, Sitting)
  | correct(Member, Person, Sitting)
  | delete(Member, Person)
  | note(Person, Consent)
  | hire(Person)
  | pick_up(Person)
  | set_limit(Limit)
  | restart_earlier

// ## The model

data File {
  sittings: List<(Member, Sitting)> = [],
  consent: Consent = :unasked,
  is_hired: Bool = false,
  is_in_opening: Bool = false,
}

data Model { files: List<File> = List.filled(3, File {}), limit: Limit = :year }

// Returns whether the action is allowed.
fn Model.apply(edit self, action: Action) -> Bool {
  match action {
    :record(member, person, sitting) => @files[Int(person)].sittings.push((member, sitting))
    :correct(member, person, sitting) => {
      (author, _) = @files[Int(person)].sittings.first() else return false
      if member != author { return false }
      @files[Int(person)].sittings[0] = (member, sitting)
    }
    :delete(member, person) => {
      (author, _) = @files[Int(person)].sittings.first() else return false
      if member != author and member is not :rita { return false }
      @files[Int(person)].sittings.remove(0)
    }
    :note(person, consent) => @files[Int(person)].consent = consent
    :hire(person) => {
      if @files[Int(person)].is_hired { return false }
      @files[Int(person)].is_hired = true
    }
    :pick_up(person) => {
      if @files[Int(person)].consent is :declined { return false }
      @files[Int(person)].is_in_opening = true
    }
    :set_limit(limit) => @limit = limit
    :restart_earlier => {}
  }

  true
}

// The sittings that count, and had this outcome.
fn Model.counted(self, person: Person, outcome: Outcome) -> List<Sitting> {
  deciding = Subject.all.filter_map(subject => @files[Int(person)].deciding(subject))
  deciding.filter(it => it.outcome == outcome and it.held.date >= @limit.first_day)
}

fn File.deciding(self, subject: Subject) -> Sitting? {
  theirs = @sittings.filter(it => it.1.subject == subject)
  latest = (try theirs.max_by(it => it.1.held.date)).1.held
  last_words = Member.all.filter_map(member => {
    theirs.last_where(it => it.0 == member and it.1.held == latest)?.1
  })

  last_words.first_where(it => it.outcome is :failed) else last_words[0]
}

fn Model.skips(self, person: Person) -> Text {
  line(person.name, @counted(person, :passed).map(it => Text(it.subject.name)))
}

fn Model.ranking(self) -> List<Person> {
  approachable = Person.all.filter(person => {
    file = @files[Int(person)]
    file.consent is not :declined and not file.is_hired and not file.is_in_opening
  })

  approachable.sorted_by(person => {
    passes = @counted(person, :passed)
    oldest_pass = passes.map(it => Int(it.held)).max() else 0
    (
      -passes.size,
      @counted(person, :failed).size,
      @files[Int(person)].consent is :unasked,
      oldest_pass,
    )
  })
}

// A person's line in the opening's file. Nobody here has contact details, or has taken Screening.
fn Model.downloaded_line(self, person: Person, status: Str, reader: Member) -> Text {
  file = @files[Int(person)]
  answer = match (reader, file.consent) {
    (:ivo, _) => ""
    (_, :agreed) => "agreed"
    (_, :unasked) => "not asked"
    (_, :declined) => "declined"
  }

  cells = Subject.all.map(subject => {
    sitting = file.deciding(subject) else return Text("not taken")
    word = if sitting.held.date < @limit.first_day { "too old" } else { sitting.outcome.name }
    "{word} {sitting.held.day_first}"
  })

  left = 3 - @counted(person, :passed).size
  "{person.name};;;{answer};{status};{left};not taken;{cells.join(";")}"
}

fn line(name: Str, skipped: [Text]) -> Text { "{name} skips {skipped.join(", ")}".lower_ascii() }

// ## The server

data Office { book: Book, team: List<TestClient>, ids: List<Text> }

// Returns whether the server accepted the action.
fn Office.apply(self, action: Action) -> Bool {
  Book { rita, backend, .. } = @book
  reply = match action {
    :record(member, person, sitting) =>
      @team[Int(member)].post_call(Server.results.record(@ids[Int(person)], @details(sitting)))
    :correct(member, person, sitting) => {
      first = @first_result(person) else return false
      change = Edit.of(first.details, @details(sitting))
      @team[Int(member)].post_call(Server.results.update(first.candidate_id, first.id, change))
    }
    :delete(member, person) => {
      first = @first_result(person) else return false
      @team[Int(member)].post_call(Server.results.delete(Seen.of(first)))
    }
    :hire(person) =>
      rita.post_call(Server.offers.record(@ids[Int(person)], backend, terms(:accepted)))
    :pick_up(person) => rita.post_call(Server.pipeline.pick_up(@ids[Int(person)], backend))
    :set_limit(limit) => {
      in_force = rita.send(Server.age_limit.in_force()).months
      rita.post_call(Server.age_limit.set(Edit.of(in_force, limit.months)))
    }
    :note(person, consent) => {
      note_answer(@book, @ids[Int(person)], consent)
      return true
    }
    :restart_earlier => {
      kill()
      move_clock(-10m)
      start([])
      return true
    }
  }

  expect reply.status() < 500  // A route has to refuse a change before a rule of the store does.
  reply.status() == 200
}

fn Office.details(self, sitting: Sitting) -> ResultDetails {
  assessment_id = if sitting.subject is :coding { @book.coding } else { @book.design }
  ResultDetails { assessment_id, outcome: sitting.outcome, held_on: day(sitting.held.date) }
}

fn Office.first_result(self, person: Person) -> ShownResult? {
  listed = @book.rita.send(Server.results.of_candidate(@ids[Int(person)]))
  copy listed.min_by(it => it.shown.id[..])?.shown
}

fn skips_in(progress: Progress) -> Text {
  skipped = progress.steps.filter(step => step.standing is :passed(_, _))
  line(progress.candidate.name, skipped.map(step => copy step.name))
}

fn Office.expect_matches(self, model: Model) {
  Book { rita, backend, .. } = @book
  suggested = (rita.send(Server.suggestions.for_opening(backend, 1)) else never).suggestions
  expect suggested.map(it => (skips_in(it.progress), it.has_agreed)) == model.ranking()
    .map(person => (model.skips(person), model.files[Int(person)].consent is :agreed))

  in_opening = Person.all.filter(person => model.files[Int(person)].is_in_opening)
  closest_first = in_opening.sorted_by(person => -model.counted(person, :passed).size)
  for member in @team {
    expect member.send(Server.pipeline.of_opening(backend)).map(it => skips_in(it.progress))
      == closest_first.map(person => model.skips(person))
    expect member.send(Server.candidates.list()).map(it => line(it.profile.name, it.can_skip))
      == Person.all.map(person => model.skips(person))
  }

  for reader in Member.all {
    text = @team[Int(reader)].send(Server.downloads.of_opening(backend)).text
    ranked = model.ranking().filter(_ => reader is :rita)
    expect lines_of(text.lower_ascii())[1..]
      == closest_first.map(person => model.downloaded_line(person, "interviewing", reader))
        + ranked.map(person => model.downloaded_line(person, "suggested", reader))
  }

  expect rita.send(Server.age_limit.in_force()).passes_that_count
    == Person.all.sum(person => model.counted(person, :passed).size)
}

type Past = List<(Member, Person, Sitting)> where it.size <= 12
type Actions = List<Action> where it.size <= 12

test "the server agrees with a plain model of the book" (past: Past, actions: Actions)
    with scenarios {
  set_time_limit(2m)
  play(() => {
    book = start_book()
    ids = ["Ana", "Bo", "Cy"].map(name => add_candidate(book, name))
    office = Office { team: [copy book.rita, invited("ivo").0], book, ids }
    var model = Model {}
    for action in past.map(it => Action.record(it.0, it.1, it.2)) + actions {
      is_allowed = model.apply(action)
      expect office.apply(action) == is_allowed
      office.expect_matches(model)
    }
  })
}
