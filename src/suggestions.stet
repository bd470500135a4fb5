// Who in the book is closest to an opening. Interviewers get none of this, since who is missing
// from a ranking would tell them who declined.
import server/backend { Now, User }
import ./access { Recruiter }
import ./offers { ShownOffer }
import ./on_record
import ./progress { Progress }
import ./ranking { Prospect, Ranked }
import ./roles { Role }
import ./state { State }

pub data Suggestion { place: Int, progress: Progress, has_agreed: Bool, offers: List<ShownOffer> }

// One page of a ranking. `head_starts` is how many of the `total` can skip something.
pub data Shortlist {
  suggestions: List<Suggestion>,
  total: Size,
  head_starts: Size,
  page: Size,
  page_count: Size,
  age_limit: Int,
}

const page_size = 10
const preview_size = 3

// Gives none to an interviewer, and for a closed opening.
export query for_opening(user: User, db: State, now: Now, id: Text, page: Int) -> Shortlist? {
  claim if succeeds { (result is not none) == gets_suggestions(user, db, id) }
  claim if succeeds and result is some(found) {
    found.is_accurate(user, db, now, id, page, page_size)
  }

  claim if succeeds and result is some(found) { found.respects_answers(db) }

  recruiter = try access.as_recruiter(user)
  if not access.opening(db, id).is_open { return none }
  shortlist(db, recruiter, now, id, page, page_size)
}

// The first few for each open opening, by its id.
export query previews(user: User, db: State, now: Now) -> Map<Text, Shortlist> {
  claim if succeeds {
    every id: Text { result.has(id) == gets_suggestions(user, db, id) }
  }

  claim if succeeds {
    every id, preview in result { preview.is_accurate(user, db, now, id, 1, preview_size) }
  }

  claim if succeeds {
    every _, preview in result { preview.respects_answers(db) }
  }

  var found = Map<Text, Shortlist>()
  recruiter = access.as_recruiter(user) else return found
  for (id, opening) in db.openings.all().to_list() {
    if not opening.is_open { continue }
    found[id] = shortlist(db, recruiter, now, id, 1, preview_size)
  }

  found
}

// Everyone on all of `for_opening`'s pages, in their order.
pub fn all_pages(db: State, recruiter: Recruiter, now: Moment, opening_id: Str) -> List<Ranked> {
  if not access.opening(db, opening_id).is_open { return [] }
  ranking_for(db, recruiter, now, opening_id)
}

spec fn gets_suggestions(user: User, db: State, opening_id: Str) -> Bool {
  user.role >= Role.recruiter.rank and db.openings.row(opening_id)?.is_open == true
}

// Nobody who declined is suggested, and "Ask first" is left off only for those who agreed.
spec fn Shortlist.respects_answers(self, db: State) -> Bool {
  opaque

  every suggestion in @suggestions {
    said = on_record.consent(db, suggestion.progress.candidate.id)
    said != :declined and suggestion.has_agreed == (said == :agreed)
  }
}

// Every page and preview is cut from the same ranking, so nobody falls between two pages.
spec fn Shortlist.is_accurate(
  self,
  user: User,
  db: State,
  now: Moment,
  opening_id: Str,
  wanted_page: Int,
  size: Size,
) -> Bool {
  opaque

  access.as_recruiter(user) is some(recruiter)
    and ranking_for(db, recruiter, now, opening_id) returns ranked
    and @is_page_of(ranked, wanted_page, size)
    and @age_limit == db.age_limit
    and every suggestion in @suggestions { suggestion.progress.is_accurate(db, now, opening_id) }
}

// ## The whole ranking

pub spec fn may_be_suggested(db: State, candidate_id: Str, opening_id: Str) -> Bool {
  is_outside(db, candidate_id, opening_id) and on_record.consent(db, candidate_id) != :declined
}

spec fn is_outside(db: State, candidate_id: Str, opening_id: Str) -> Bool {
  db.candidates.row(candidate_id) is not none
    and db.applications.row((candidate_id, opening_id)) is none
    and not on_record.is_hired(db, candidate_id)
}

fn ranking_for(db: State, recruiter: Recruiter, now: Moment, opening_id: Str) -> List<Ranked> {
  claim succeeds == (db.openings.row(opening_id) is not none)

  // It has everyone who may be suggested, once, and nobody else.
  claim if succeeds {
    every entry in result { may_be_suggested(db, entry.id, opening_id) }
  }

  claim if succeeds {
    every id: Text {
      if may_be_suggested(db, id, opening_id) {
        any entry in result { entry.id == id }
      }
    }
  }

  claim if succeeds {
    result.all_distinct(entry => entry.id) and ranking.is_in_order(result)
  }

  // They're judged by the saved answers, results and age limit.
  claim if succeeds {
    every entry in result {
      entry.consent == on_record.consent(db, entry.id)
        and ranking.all_fit(
          entry.standings,
          on_record.history(db, entry.id),
          on_record.needed(db, opening_id),
          on_record.cutoff(db, now),
        )
    }
  }

  needed = access.opening(db, opening_id).details.assessment_ids
  ranking.rank(prospects_for(db, recruiter, opening_id), needed, db.cutoff(now))
}

// Everyone who isn't in the opening already, and doesn't work here.
fn prospects_for(db: State, recruiter: Recruiter, opening_id: Str) -> List<Prospect> {
  claim result.all_distinct(prospect => prospect.id)
  claim every id: Text {
    if is_outside(db, id, opening_id) {
      any prospect in result { prospect.id == id }
    }
  }

  claim every prospect in result {
    is_outside(db, prospect.id, opening_id)
      and prospect.consent == on_record.consent(db, prospect.id)
      and identical(prospect.history, on_record.history(db, prospect.id))
  }

  outside = db.candidates.all()
    .keys()
    .filter(id => not db.applications.has((id, opening_id)) and not recruiter.has_hired(db, id))
  outside.map(id => Prospect {
    id,
    consent: recruiter.answer(db, id).consent,
    history: access.history(db, id),
  })
}

// ## One page of it

spec fn Shortlist.is_page_of(self, ranked: [Ranked], wanted_page: Int, size: Size) -> Bool {
  skipped = (@page - 1) * size
  has_right_counts = @total == ranked.size
    and @head_starts
      == ranked.count(entry => entry.standings.any(standing => standing is :passed(_, _)))
    and (@page_count - 1) * size < max(1, @total) <= @page_count * size

  has_right_rows = @page == max(1, min(wanted_page, @page_count))
    and @suggestions.size == min(size, ranked.size - skipped)
    and every i, suggestion in @suggestions {
      suggestion.place == skipped + i + 1 and suggestion.has_its_place_in(ranked)
    }

  has_right_counts and has_right_rows
}

spec fn Suggestion.has_its_place_in(self, ranked: [Ranked]) -> Bool {
  entry = ranked.get(@place - 1) else return false
  @progress.candidate.id == entry.id and @progress.left == ranking.count_left(entry.standings)
}

// A page that's past the end gives the last one, since a ranking can shrink while it's being read.
fn shortlist(
  db: State,
  recruiter: Recruiter,
  now: Moment,
  opening_id: Str,
  wanted_page: Int,
  size: Size,
) -> Shortlist {
  claim if succeeds {
    result.respects_answers(db) and result.age_limit == db.age_limit
  }

  claim if succeeds {
    every suggestion in result.suggestions { suggestion.progress.is_accurate(db, now, opening_id) }
  }

  claim if succeeds {
    ranking_for(db, recruiter, now, opening_id) returns whole
      and result.is_page_of(whole, wanted_page, size)
  }

  needed = access.opening(db, opening_id).details.assessment_ids
  ranked = ranking_for(db, recruiter, now, opening_id)
  page_count = max(1, ranked.size.ceil_div(size))
  page = wanted_page.clamp(1, page_count)
  var suggestions = List<Suggestion>()
  for at in (page - 1) * size..min(page * size, ranked.size) {
    invariant suggestions.size == at - (page - 1) * size
    invariant every i, done in suggestions { done.place == (page - 1) * size + i + 1 }
    invariant every done in suggestions { done.has_its_place_in(ranked) }
    invariant every done in suggestions { done.progress.is_accurate(db, now, opening_id) }

    Ranked { id, consent, standings } = ranked[at]
    suggestions.push(Suggestion {
      place: at + 1,
      progress: progress.describe(db, id, needed, standings),
      has_agreed: consent is :agreed,
      offers: offers.made_to(db, recruiter, id),
    })
  }

  head_starts = ranked.count(entry => entry.standings.any(standing => standing.can_skip()))
  Shortlist {
    suggestions,
    total: ranked.size,
    head_starts,
    page,
    page_count,
    age_limit: db.age_limit,
  }
}
