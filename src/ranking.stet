// Puts candidates in order of how close they are to an opening.
import ./counting { Cutoff, Standing, counts_as }
import ./rows { Consent, ResultDetails }

pub data Prospect { id: Text, consent: Consent, history: List<ResultDetails> }

// `standings` has one for each of the opening's assessments.
pub data Ranked { id: Text, consent: Consent, standings: List<Standing> }

pub fn rank(prospects: [Prospect], needed: [Text], cutoff: Cutoff) -> List<Ranked> {
  // Nobody who declined is ranked, and everyone else is.
  claim every entry in result {
    any prospect in prospects {
      prospect.consent is not :declined and describes(entry, prospect, needed, cutoff)
    }
  }

  claim every prospect in prospects {
    prospect.consent is :declined or any entry in result { entry.id == prospect.id }
  }

  // Nobody is below a person who has more left to do.
  claim every i in 1..result.size {
    count_left(result[i - 1].standings) <= count_left(result[i].standings)
  }

  var ranked = List<Ranked>()
  for prospect in prospects {
    if prospect.consent is :declined { continue }
    standings = standings_of(prospect.history, needed, cutoff)
    ranked.push(Ranked { id: prospect.id, consent: prospect.consent, standings })
  }

  ranked.sort_by(
    entry => (
      count_left(entry.standings),
      entry.standings.count(standing => standing is :failed(_)),
      Int(entry.consent),
      -days_until_a_pass_lapses(entry.standings),
    )
  )

  ranked
}

spec fn describes(entry: Ranked, prospect: Prospect, needed: [Text], cutoff: Cutoff) -> Bool {
  entry.id == prospect.id and entry.standings.size == needed.size and every i in 0..needed.size {
    (entry.standings[i] is :passed(_, _)) == counts_as(:passed, prospect.history, needed[i], cutoff)
  }
}

pub fn standings_of(history: [ResultDetails], needed: [Text], cutoff: Cutoff) -> List<Standing> {
  needed.map(id => counting.standing(history, id, cutoff))
}

pub fn count_left(standings: [Standing]) -> Int {
  claim result == standings.count(standing => standing is not :passed(_, _))

  standings.count(standing => not standing.can_skip())
}

fn days_until_a_pass_lapses(standings: [Standing]) -> Int {
  standings
      .filter_map(standing => if standing is :passed(_, days) { some(days) } else { none })
      .min()
    else 0
}
