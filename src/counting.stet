// Which results count. A `history` is all of one candidate's results, in the order that they were
// entered.
import time { Date }
import ./rows { AgeLimit, Outcome }

// A result without its notes, which count for nothing, and may be too long for a request to hold.
pub data Mark { author_id: Text, assessment_id: Text, outcome: Outcome, held_on: Date }

// ## The age limit

pub data Cutoff { today: Date, months: AgeLimit }

const end_of_time = Date { year: 9999, month: 12, day: 31 }

pub fn Cutoff.last_day(self, held_on: Date) -> Date {
  claim is_last_day(result, held_on, @months)

  held_on.plus_months(@months) else end_of_time
}

pub fn Cutoff.admits(self, held_on: Date) -> Bool {
  claim result == is_within_limit(held_on, self)

  held_on <= @today <= @last_day(held_on)
}

// This counts calendar months forward from the result, and shares no arithmetic with the code.
spec fn is_within_limit(held_on: Date, cutoff: Cutoff) -> Bool {
  today = cutoff.today
  age = (today.year - held_on.year) * 12 + today.month - held_on.month
  held_on <= today and (age < cutoff.months or (age == cutoff.months and today.day <= held_on.day))
}

// A result is within the limit on every day from `held_on` through `last`, and on no other.
spec fn is_last_day(last: Date, held_on: Date, months: AgeLimit) -> Bool {
  every today: Date {
    is_within_limit(held_on, Cutoff { today, months }) == (held_on <= today <= last)
  }
}

// ## The result that decides

// It's its author's last entry for the assessment's latest day.
spec fn stands(history: [Mark], assessment_id: Str, at: Int) -> Bool {
  0 <= at < history.size
    and history[at].assessment_id == assessment_id
    and every other in 0..history.size {
      (ours, theirs) = (history[at], history[other])
      if theirs.assessment_id == assessment_id {
        theirs.held_on < ours.held_on
          or (theirs.held_on == ours.held_on
            and (other <= at or theirs.author_id != ours.author_id))
      }
    }
}

// Of the entries that stand, it's the last failure, or the last pass if none is a failure.
spec fn decides(history: [Mark], assessment_id: Str, at: Int) -> Bool {
  stands(history, assessment_id, at) and every other in 0..history.size {
    if stands(history, assessment_id, other) {
      outcome = history[at].outcome
      if history[other].outcome == outcome { other <= at } else { outcome is :failed }
    }
  }
}

// The positions of the entries that stand, by author, and of the one that decides.
data Verdict { by_author: Map<Text, Size>, deciding: Size }

spec fn Verdict.fits(self, history: [Mark], assessment_id: Str) -> Bool {
  decides(history, assessment_id, @deciding) and every at, entry in history {
    stands(history, assessment_id, at) == (@by_author.get(entry.author_id) == at)
  }
}

fn verdict(history: [Mark], assessment_id: Str) -> Verdict? {
  claim if result is some(found) {
    found.fits(history, assessment_id)
  } else {
    every other in history { other.assessment_id != assessment_id }
  }

  by_author = last_entries(history, assessment_id, try latest_day(history, assessment_id))
  deciding = try by_author.values().max_by(at => (history[at].outcome is :failed, at))
  Verdict { by_author, deciding }
}

fn latest_day(history: [Mark], assessment_id: Str) -> Date? {
  claim every entry in history {
    if entry.assessment_id == assessment_id { result is some(day) and entry.held_on <= day }
  }

  claim if result is some(day) {
    any entry in history { is_for(entry, assessment_id, day) }
  }

  var latest: Date? = none
  for entry in history {
    if entry.assessment_id != assessment_id { continue }
    latest = max(entry.held_on, latest else entry.held_on)
  }

  latest
}

// The position of each author's last entry for that day.
fn last_entries(history: [Mark], assessment_id: Str, day: Date) -> Map<Text, Size> {
  claim every author_id, at in result {
    at < history.size
      and history[at].author_id == author_id
      and is_for(history[at], assessment_id, day)
  }

  claim every at, entry in history {
    if is_for(entry, assessment_id, day) {
      result.get(entry.author_id) is some(last) and at <= last
    }
  }

  var by_author = Map<Text, Size>()
  for at, entry in history {
    if entry.assessment_id == assessment_id and entry.held_on == day {
      by_author[entry.author_id] = at
    }
  }

  by_author
}

spec fn is_for(entry: Mark, assessment_id: Str, day: Date) -> Bool {
  entry.assessment_id == assessment_id and entry.held_on == day
}

// ## Where a candidate stands on an assessment

pub type Standing =
  | passed(held_on: Date, days_left: Int)
  | failed(held_on: Date)
  | out_of_date(held_on: Date)
  | untaken

pub fn Standing.can_skip(self) -> Bool { self is :passed(_, _) }

// This is the brief's rule.
spec fn counts_as(outcome: Outcome, history: [Mark], assessment_id: Str, cutoff: Cutoff) -> Bool {
  any at in 0..history.size {
    decides(history, assessment_id, at)
      and history[at].outcome == outcome
      and is_within_limit(history[at].held_on, cutoff)
  }
}

// All that a standing tells the reader. The claims about rankings and openings use this too.
pub spec fn Standing.fits(self, history: [Mark], assessment_id: Str, cutoff: Cutoff) -> Bool {
  opaque

  has_right_case = (self is :passed(_, _)) == counts_as(:passed, history, assessment_id, cutoff)
    and (self is :failed(_)) == counts_as(:failed, history, assessment_id, cutoff)
    and (self is :untaken) == every other in history { other.assessment_id != assessment_id }

  has_latest_day = if self is :passed(day, _) | :failed(day) | :out_of_date(day) {
    any at in 0..history.size {
      decides(history, assessment_id, at) and history[at].held_on == day
    }
  }

  has_days_left = if self is :passed(passed_on, days_left) {
    days_left >= 0
      and cutoff.today.plus_days(days_left) is some(last)
      and is_last_day(last, passed_on, cutoff.months)
  }

  has_right_case and has_latest_day and has_days_left
}

// This shows that `fits` leaves nothing about a standing open.
pub proof fn only_one_standing_fits(
  a: Standing,
  b: Standing,
  history: [Mark],
  assessment_id: Str,
  cutoff: Cutoff,
) {
  require a.fits(history, assessment_id, cutoff) and b.fits(history, assessment_id, cutoff)
  claim a == b
}

pub fn standing(history: [Mark], assessment_id: Str, cutoff: Cutoff) -> Standing {
  claim result.fits(history, assessment_id, cutoff)

  // Nobody skips an assessment that they've failed since, or on a pass that hasn't happened yet.
  claim if result is :passed(passed_on, _) {
    passed_on <= cutoff.today and every other in history {
      if other.assessment_id == assessment_id and other.outcome is :failed {
        other.held_on <= passed_on
      }
    }
  }

  // Nor while anyone's last entry for that day is a failure, whoever typed first.
  claim if result is :passed(passed_on, _) {
    every at, entry in history {
      if is_for(entry, assessment_id, passed_on) and entry.outcome is :failed {
        any later in at + 1..history.size {
          history[later].author_id == entry.author_id
            and is_for(history[later], assessment_id, passed_on)
        }
      }
    }
  }

  found = verdict(history, assessment_id) else return :untaken
  Mark { outcome, held_on, .. } = history[found.deciding]
  if not cutoff.admits(held_on) { return :out_of_date(held_on) }
  match outcome {
    :passed => :passed(held_on, cutoff.last_day(held_on).day_number() - cutoff.today.day_number())
    :failed => :failed(held_on)
  }
}

// ## What one result is worth

pub type Weight = counts_until(Date) | outweighed | replaced | out_of_date

pub spec fn Weight.fits(self, history: [Mark], at: Int, cutoff: Cutoff) -> Bool {
  opaque

  entry = history.get(at) else return false
  if is_outweighed(history, entry.assessment_id, at) { return self is :outweighed }
  if not decides(history, entry.assessment_id, at) { return self is :replaced }
  if not is_within_limit(entry.held_on, cutoff) { return self is :out_of_date }
  self is :counts_until(last) and is_last_day(last, entry.held_on, cutoff.months)
}

// It's a pass that stands, and so does a failure.
spec fn is_outweighed(history: [Mark], assessment_id: Str, at: Int) -> Bool {
  stands(history, assessment_id, at)
    and history[at].outcome is :passed
    and any other in 0..history.size {
      stands(history, assessment_id, other) and history[other].outcome is :failed
    }
}

// Gives one for each result. Anyone on the team can make a history long, so this looks for each
// assessment's verdict only once.
pub fn weights(history: [Mark], cutoff: Cutoff) -> List<Weight> {
  claim result.size == history.size
  claim every at in 0..history.size { result[at].fits(history, at, cutoff) }

  var verdicts = Map<Text, Verdict>(), found = List<Weight>()
  for at, entry in history {
    invariant every known, kept in verdicts { kept.fits(history, known) }

    id = entry.assessment_id
    if not verdicts.has(id) {
      verdicts[id] = verdict(history, id) else panic("it has this result")
    }

    found.push(verdicts[id].weight_of(history, at, cutoff))
  }

  found
}

fn Verdict.weight_of(self, history: [Mark], at: Size, cutoff: Cutoff) -> Weight {
  proved require at < history.size and @fits(history, history[at].assessment_id)
  claim result.fits(history, at, cutoff)

  Mark { outcome, held_on, .. } = history[at]
  if at == @deciding {
    return if cutoff.admits(held_on) {
      :counts_until(cutoff.last_day(held_on))
    } else {
      :out_of_date
    }
  }

  is_standing_pass = outcome is :passed and @by_author.get(history[at].author_id) == at
  if is_standing_pass and history[@deciding].outcome is :failed { :outweighed } else { :replaced }
}
