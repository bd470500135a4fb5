// An email address in a form that can be matched, but not read back.
import email { Email }
import sha256

pub type Fingerprint = [u8; 32]

// The prefix keeps these from matching the lists of hashed addresses that others have made.
pub fn of(address: Email) -> Fingerprint { sha256.sha256("declined further contact: {address}") }
