// The rows of the book. A row's `details` are what its form may set, and the server sets the rest.
// A form shows the message that follows each `where`.

pub type Name = Text
  where not it.is_blank() and it.char_count() <= 100, "Enter a name of up to 100 characters."

pub type Notes = Text where it.char_count() <= 4_000, "Keep this to 4,000 characters."

// ## Assessments

pub type Minutes = Int where 1 <= it <= 2_400, "Enter from 1 to 2,400 minutes."

pub data AssessmentDetails { name: Name, minutes: Minutes = 60, description: Notes = "" }
pub data Assessment { details: AssessmentDetails }
