// The rows of the book. A row's `details` are what its form may set, and the server sets the rest.
// A form shows the message that follows each `where`.
import email { Email }
import time { Date }
import ../share/text_limits { max_line, max_name, max_notes }

// Those messages can't use a constant, so rows.tests checks that these three give their limits.
pub type Name = Text
  where not it.is_blank() and it.char_count() <= max_name, "Enter a name of up to 100 characters."

pub type Line = Text where it.char_count() <= max_line, "Keep this to 120 characters."
pub type Notes = Text where it.char_count() <= max_notes, "Keep this to 4,000 characters."

// ## Assessments

pub type Minutes = Int where 1 <= it <= 2_400, "Enter from 1 to 2,400 minutes."

pub data AssessmentDetails { name: Name, minutes: Minutes = 60, description: Notes = "" }
pub data Assessment { details: AssessmentDetails }

// ## Openings

pub data OpeningDetails { title: Name, assessment_ids: List<Text> }
  where 0 < assessment_ids.size == Set.of(assessment_ids).size,
    "Pick at least one assessment, and none twice."

pub data Opening { details: OpeningDetails, opened_on: Date, is_open: Bool = true }

// A candidate's place in an opening. It's inactive once the recruiter has stopped their interviews.
pub data Application { is_active: Bool }

// ## Candidates

pub data Candidate { name: Name, headline: Line = "" }
pub data Contact { email: Email? = none, phone: Line = "", notes: Notes = "" }

// The ranking breaks ties in this order.
pub type Consent = agreed | unasked | declined

// `revision` is new each time that an answer is noted.
pub data Answer { consent: Consent, noted_on: Date? = none, revision: Text = "" }

// ## Results

pub type Outcome = passed | failed

pub data ResultDetails { assessment_id: Text, outcome: Outcome, held_on: Date, notes: Notes = "" }
pub data Result { author_id: Text, details: ResultDetails }

// How many months a result counts for.
pub type AgeLimit = Int where 1 <= it <= 120, "Enter from 1 to 120 months."

// ## Offers

// `since_left` is for someone who accepted, and no longer works here.
pub type OfferStatus = pending | accepted | turned_down | withdrawn | since_left

pub type Reais = Int where it > 0, "Enter a whole number of reais, above zero."

pub data OfferDetails {
  made_on: Date,
  status: OfferStatus = :pending,
  monthly_salary: Reais? = none,
  notes: Notes = "",
}

pub data Offer { details: OfferDetails }
