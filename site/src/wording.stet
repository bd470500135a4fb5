// How the page words its figures.
import locale
import ../../src/openings { ShownOpening }
import ../../src/rows { OfferStatus }
import ../../src/suggestions { Shortlist }

pub fn length(minutes: Int) -> Text {
  match (minutes / 60, minutes % 60) {
    (0, rest) => "{rest} min"
    (hours, 0) => "{hours} h"
    (hours, rest) => "{hours} h {rest} min"
  }
}

expect [0, 45, 60, 150].map(length) == ["0 min", "45 min", "1 h", "2 h 30 min"]

pub fn opening_facts(opening: ShownOpening) -> Text {
  count = opening.assessment_names.size.with_noun("assessment", "assessments")
  "Opened {locale.date(opening.opened_on)} · {count} · {length(opening.minutes)} from start to finish"
}

pub fn head_starts(shortlist: Shortlist) -> Text {
  if shortlist.head_starts == 0 { return "Nobody you can approach has a head start." }
  verb = if shortlist.head_starts == 1 { "has" } else { "have" }
  everyone = shortlist.total.with_noun("person", "people")
  "{shortlist.head_starts} of {everyone} you can approach {verb} a head start."
}

pub fn left(count: Int) -> Text {
  if count == 0 { "Nothing left" } else { "{count} left" }
}

pub fn reais(amount: Int) -> Text { locale.money(amount, "BRL", decimals: 0) }

pub table offer_status(status: OfferStatus) -> Str {
  :pending     => "Awaiting answer"
  :accepted    => "Accepted"
  :turned_down => "Turned down"
  :withdrawn   => "Withdrawn"
  :since_left  => "Accepted, has since left"
}
