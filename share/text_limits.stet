// The most characters that each kind of text may have, in a form and in an import's file alike.

pub const max_name = 100
pub const max_line = 120
pub const max_notes = 4_000
