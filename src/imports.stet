// Importing past finalists from a spreadsheet. The server keeps nothing between the preview and the
// import, so the page sends the file for each.
import calls { Upload }
import codec
import json { Json }
import sha256
import server/backend { Now, Request, User }
import ./access
import ./import_plan { Plan, Skip }
import ./office
import ./rows { Consent }
import ./sheet { Problem }
import ./state { database, State }

// `name` is the file's, and `name_in_book` is none for someone new.
pub data PreviewedPerson { key email: Text, name: Text, name_in_book: Text?, new_answer: Consent? }

pub data Preview { people: List<PreviewedPerson>, result_count: Int, skips: List<Skip> }

pub Preview is Json

// `seal` stands for the file and all that its preview shows, which may be too much to send back.
pub type Reading = ready(preview: Preview, seal: Text) | faulty(first: List<Problem>, more: Int)

const max_listed_problems = 100

// Only a mutation can take a file. This one isn't a transaction, so it can't edit the book, and its
// reply isn't kept.
export mutation preview(
  user: User,
  request: Request,
  now: Now,
  file: Upload<5_000_000>,
) -> Reading {
  safe to repeat

  database.read(request, db => read_file(user, db, now, file.bytes))
}

pub fn read_file(user: User, db: State, now: Moment, file: [u8]) -> Reading {
  plan = import_plan.for_file(db, access.recruiter(user), user.id, office.today(now), file)
  reading_of(db, plan, file)
}

fn reading_of(db: State, plan: Plan, file: [u8]) -> Reading {
  if not plan.problems.is_empty() {
    listed = min(plan.problems.size, max_listed_problems)
    return :faulty(plan.problems[..listed], plan.problems.size - listed)
  }

  people = plan.people.map((address, person) => PreviewedPerson {
    email: "{address}",
    name: person.finalist.name,
    name_in_book: person.entry_id.map(id => Text(access.candidate(db, id).name)),
    new_answer: person.new_answer,
  })

  shown = Preview { people, result_count: plan.results.size, skips: plan.skips }
  seal = codec.hex(sha256.sha256(concat([sha256.sha256(file), json.encode(shown)])))
  :ready(shown, seal)
}
