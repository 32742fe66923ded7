// Each account has one role, which is saved as its rank (`user.role`). An export that takes `Staff`
// in place of `User` refuses anyone who isn't a keeper.

pub type Role = developer | keeper

// The gap is for roles that are added later, since a saved rank can't change its meaning.
pub table Role.rank(self) -> Int {
  :developer => 0
  :keeper    => 5
}

pub fn with_rank(rank: Int) -> Role {
  if rank >= Role.keeper.rank() { :keeper } else { :developer }
}
