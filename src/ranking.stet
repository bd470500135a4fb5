// Puts candidates in order of how close they are to an opening.
import ./counting { Cutoff, Mark, Standing }
import ./rows { Consent }

pub data Prospect { id: Text, consent: Consent, history: List<Mark> }

// `standings` has one for each of the opening's assessments.
pub data Ranked { id: Text, consent: Consent, standings: List<Standing> }

pub fn rank(prospects: [Prospect], needed: [Text], cutoff: Cutoff) -> List<Ranked> {
  // Nobody who declined is ranked, and everyone else is.
  claim every entry in result {
    any prospect in prospects {
      prospect.consent is not :declined and describes(entry, prospect, needed, cutoff)
    }
  }

  claim every prospect in prospects {
    prospect.consent is :declined or any entry in result { entry.id == prospect.id }
  }

  // Nobody is listed twice.
  claim result.size == prospects.count(prospect => prospect.consent is not :declined)
  claim if prospects.all_distinct(prospect => prospect.id) {
    result.all_distinct(entry => entry.id)
  }

  claim is_in_order(result)

  // Nobody is below a person who has more left to do.
  claim every i in 1..result.size {
    count_left(result[i - 1].standings) <= count_left(result[i].standings)
  }

  var ranked = List<Ranked>()
  for prospect in prospects {
    if prospect.consent is :declined { continue }
    standings = standings_of(prospect.history, needed, cutoff)
    ranked.push(Ranked { id: prospect.id, consent: prospect.consent, standings })
  }

  ranked.sort_by(
    entry => (
      count_left(entry.standings),
      entry.standings.count(standing => standing is :failed(_)),
      Int(entry.consent),
      -days_until_a_pass_lapses(entry.standings),
    )
  )

  ranked
}

spec fn describes(entry: Ranked, prospect: Prospect, needed: [Text], cutoff: Cutoff) -> Bool {
  entry.id == prospect.id
    and entry.consent == prospect.consent
    and all_fit(entry.standings, prospect.history, needed, cutoff)
}

pub spec fn is_in_order(ranked: [Ranked]) -> Bool {
  every below in 0..ranked.size {
    every above in 0..below { may_come_before(ranked[above], ranked[below]) }
  }
}

spec fn may_come_before(first: Ranked, second: Ranked) -> Bool {
  (ours, theirs) = (first.standings, second.standings)
  if count_left(ours) != count_left(theirs) { return count_left(ours) < count_left(theirs) }
  if count_failed(ours) != count_failed(theirs) { return count_failed(ours) < count_failed(theirs) }
  if first.consent != second.consent { return first.consent is :agreed }
  days_until_a_pass_lapses(ours) >= days_until_a_pass_lapses(theirs)
}

pub spec fn all_fit(
  standings: [Standing],
  history: [Mark],
  needed: [Text],
  cutoff: Cutoff,
) -> Bool {
  standings.size == needed.size
    and every i in 0..needed.size { standings[i].fits(history, needed[i], cutoff) }
}

pub fn standings_of(history: [Mark], needed: [Text], cutoff: Cutoff) -> List<Standing> {
  claim all_fit(result, history, needed, cutoff)

  needed.map(id => counting.standing(history, id, cutoff))
}

pub fn count_left(standings: [Standing]) -> Int {
  claim result == standings.count(standing => standing is not :passed(_, _))

  standings.count(standing => not standing.can_skip())
}

spec fn count_failed(standings: [Standing]) -> Int {
  standings.count(standing => standing is :failed(_))
}

fn days_until_a_pass_lapses(standings: [Standing]) -> Int {
  claim every standing in standings {
    if standing is :passed(_, days) { result <= days }
  }

  claim if standings.any(standing => standing is :passed(_, _)) {
    any standing in standings { standing is :passed(_, days) and result == days }
  } else {
    result == 0
  }

  standings
      .filter_map(standing => if standing is :passed(_, days) { some(days) } else { none })
      .min()
    else 0
}
