// The most that an import's file may have.

pub const max_megabytes = 5
pub const max_bytes = max_megabytes * 1_000_000
pub const max_rows = 20_000  // after its header
