// Each account has one role, which is saved as its rank (`user.role`). An export that takes `Staff`
// in place of `User` refuses anyone whose rank is below a manager's.
import calls

pub type Role = rep | manager | admin

// The gap is for roles that you add later, since a saved rank can't change its meaning.
pub table Role.rank(self) -> Int {
  :rep     => 0
  :manager => 1
  :admin   => 5
}

pub fn with_rank(rank: Int) -> Role {
  Role.all.filter(role => role.rank() <= rank).max_by(role => role.rank()) else :rep
}

// An admin counts as a manager.
pub fn is_manager(rank: Int) -> Bool {
  claim if rank == Role.rep.rank() { not result }
  claim if rank == Role.manager.rank() or rank == Role.admin.rank() { result }

  rank >= Role.manager.rank()
}

pub fn check_at_least(rank: Int, least: Role) {
  if rank < least.rank() { fail calls.forbidden("You aren't allowed to do that.") }
}
