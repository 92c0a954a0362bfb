// Each account has one role, which is saved as its rank (`user.role`). An export that takes `Staff`
// in place of `User` refuses anyone who isn't a facilitator.
//
// There's no admin above the facilitators, since nobody else may read a sealed note.

pub table Role | label: Str {
  member       | "Member"
  facilitator  | "Facilitator"
}

// The gap is for roles that are added later, since a saved rank can't change its meaning.
pub table Role.rank(self) -> Int {
  :member      => 0
  :facilitator => 5
}

pub fn with_rank(rank: Int) -> Role {
  if rank >= Role.facilitator.rank() { :facilitator } else { :member }
}
