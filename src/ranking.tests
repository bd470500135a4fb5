import ./fixtures { day, entered }
import ./rows { Outcome }

const a_year = Cutoff { today: day("2027-03-01"), months: 12 }
const needed_ids: List<Text> = ["coding", "design"]

fn order_of(prospects: [Prospect]) -> List<Text> {
  rank(prospects, needed_ids, a_year).map(entry => copy entry.id)
}

fn who_passed(
  id: Str,
  passed: [Str],
  consent: Consent = :agreed,
  held_on: Str = "2027-01-01",
) -> Prospect {
  Prospect { id, consent, history: passed.map(name => entered(name, :passed, held_on)) }
}

test "those with the fewest left come first, whatever else they've passed" {
  expect order_of([]).is_empty()
  expect order_of([
    who_passed("ana", ["chess", "sales", "poetry"]),
    who_passed("bo", ["coding", "coding", "coding"]),
    who_passed("cy", ["design", "coding"], consent: :unasked),
  ]) == ["cy", "bo", "ana"]
}

test "someone who declined is left out, even with nothing left to do" {
  expect order_of([who_passed("ana", ["coding", "design"], consent: :declined)]).is_empty()
}

test "ties go to fewer failures, then to those who agreed, then to the fresher pass" {
  var failed = who_passed("failed", ["coding"], held_on: "2027-02-20")
  failed.history.push(entered("design", :failed, "2027-02-21"))
  expect order_of([
    failed,
    who_passed("unasked", ["coding"], consent: :unasked, held_on: "2027-02-10"),
    who_passed("older", ["coding"], held_on: "2026-06-01"),
    who_passed("fresher", ["design"]),
  ]) == ["fresher", "older", "unasked", "failed"]
}

// ## A plain model

type Subject = coding | design | chess
type Author = ann | bo

// These ages make ties likely, and lie on both sides of the limit.
table Age  | days: Int {
  today    | 0
  recent   | 40
  last_day | 365
  lapsed   | 366
  ancient  | 900
}

data Sitting { subject: Subject, outcome: Outcome, age: Age, author: Author }

fn model_can_skip(sittings: [Sitting], subject: Subject) -> Bool {
  theirs = sittings.filter(it => it.subject == subject)
  days = theirs.map(it => it.age.days).min() else return false
  days <= 365 and Author.all.all(author => {
    theirs.last_where(it => it.age.days == days and it.author == author)?.outcome != :failed
  })
}

fn as_mark(sitting: Sitting) -> Mark {
  held_on = a_year.today.plus_days(-sitting.age.days) else never
  Sitting { subject, outcome, author, .. } = sitting
  Mark { author_id: author.name, assessment_id: subject.name, outcome, held_on }
}

test "the ranking agrees with a plain model" (people: List<(Consent, List<Sitting>)>) {
  var prospects = List<Prospect>(), expected = Map<Text, List<Bool>>()
  for i, (consent, sittings) in people {
    prospects.push(Prospect { id: "{i}", consent, history: sittings.map(as_mark) })
    if consent is not :declined {
      expected["{i}"] = [model_can_skip(sittings, :coding), model_can_skip(sittings, :design)]
    }
  }

  var most_skips = 2
  for entry in rank(prospects, needed_ids, a_year) {
    skips = entry.standings.map(standing => standing.can_skip())
    expect expected.swap_remove(entry.id) == skips
    expect skips.count(it => it) <= most_skips
    most_skips = skips.count(it => it)
  }

  expect expected.is_empty()
}
