// Each account has one role, which is saved as its rank (`user.role`). An export that takes `Staff`
// in place of `User` refuses anyone whose rank is below a lecturer's.

pub type Role = student | lecturer | admin

// Ranks are saved, so none can change its meaning. The gap leaves room for another role.
pub table Role.rank(self) -> Int {
  :student  => 0
  :lecturer => 1
  :admin    => 5
}

pub fn with_rank(rank: Int) -> Role {
  Role.all.filter(role => role.rank() <= rank).max_by(role => role.rank()) else :student
}
