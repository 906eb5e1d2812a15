// Each account has one role, which is saved as its rank (`user.role`). An export that takes `Staff`
// in place of `User` refuses anyone whose rank is below reception's.
import calls

pub type Role = guardian | reception | admin

// The gap is for roles that you add later, since a saved rank can't change its meaning.
pub table Role.rank(self) -> Int {
  :guardian  => 0
  :reception => 1
  :admin     => 5
}

// The same ranks again, for claims alone. If a claim called `Role.rank` as the code does, a slip in
// that table would change both, and the proof would still pass.
pub const guardian_rank = 0
pub const reception_rank = 1
pub const admin_rank = 5

pub fn with_rank(rank: Int) -> Role {
  Role.all.filter(role => role.rank() <= rank).max_by(role => role.rank()) else :guardian
}

pub fn check_at_least(rank: Int, least: Role) {
  if rank < least.rank() { fail calls.forbidden("You aren't allowed to do that.") }
}
