// Each account has one role, which is saved as its rank (`user.role`). An export that takes `Staff`
// in place of `User` is for the recruiter alone.

// The gap is for roles that are added later, since a saved rank can't change its meaning.
pub table Role | rank: Int {
  interviewer  | 0
  recruiter    | 5
}

pub fn with_rank(rank: Int) -> Role {
  if rank >= Role.recruiter.rank { :recruiter } else { :interviewer }
}
