// Each account has one role, which is saved as its rank (`user.role`). An export that takes `Staff`
// in place of `User` refuses anyone below a clerk.
import calls

pub type Role = employee | clerk | admin

// The gap leaves room for new roles, since a saved rank can't change its meaning.
pub table Role.rank(self) -> Int {
  :employee => 0
  :clerk    => 1
  :admin    => 5
}

pub fn with_rank(rank: Int) -> Role {
  Role.all.filter(role => role.rank() <= rank).max_by(role => role.rank()) else :employee
}

// An admin is a clerk too.
pub fn is_clerk(rank: Int) -> Bool { rank >= Role.clerk.rank() }

// The mutations and the rules both call that, so only this would notice a mistake in it.
claim every role: Role { is_clerk(role.rank()) == (role is :clerk | :admin) }

pub fn check_at_least(rank: Int, least: Role) {
  if rank < least.rank() { fail calls.forbidden("You aren't allowed to do that.") }
}
