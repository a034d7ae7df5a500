// Each account has one role, which is saved as its rank (`user.role`). An export that takes `Staff`
// in place of `User` is for the workshop head alone.

pub type Role = member | head

// The gap is for roles that are added later, since a saved rank can't change its meaning.
pub table Role.rank(self) -> Int {
  :member => 0
  :head   => 5
}

pub fn is_head(rank: Int) -> Bool { rank >= Role.head.rank() }

pub fn with_rank(rank: Int) -> Role {
  if is_head(rank) { :head } else { :member }
}
