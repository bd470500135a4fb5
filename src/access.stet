// Who may see and do what. Queries and mutations get their rows from these functions, and don't
// test the user themselves.
import calls
import server/backend { User }
import ./roles { Role }
import ./rows { Assessment, Opening }
import ./state { State }

// ## The recruiter

// Only this module can make one, so a function that takes one can't be called for anyone else.
pub check Recruiter { id: Text }

pub fn as_recruiter(user: User) -> Recruiter? {
  claim (result is not none) == (user.role >= Role.recruiter.rank)

  if user.role >= Role.recruiter.rank { Recruiter { id: user.id } } else { none }
}

pub fn recruiter(user: User) -> Recruiter {
  as_recruiter(user) else fail calls.forbidden("Only the recruiter can do that.")
}

pub fn check_recruiter(user: User) { _ = recruiter(user) }

// ## What the whole team may read

pub fn assessment(db: State, id: Str) -> Assessment {
  db.assessments.get(id) else fail calls.not_found("That assessment isn't in the book.")
}

pub fn opening(db: State, id: Str) -> Opening {
  db.openings.get(id) else fail calls.not_found("That opening isn't in the book.")
}
