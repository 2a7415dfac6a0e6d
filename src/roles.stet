// Each account has one role, which is saved as its rank (`user.role`). An export that takes `Staff`
// in place of `User` refuses anyone whose rank is below an assistant's.
import calls

pub type Role = student | assistant | instructor

// The gap is for roles that you add later, since a saved rank can't change its meaning.
pub table Role.rank(self) -> Int {
  :student    => 0
  :assistant  => 1
  :instructor => 5
}

pub fn with_rank(rank: Int) -> Role {
  Role.all.filter(role => role.rank() <= rank).max_by(role => role.rank()) else :student
}

pub fn is_staff(rank: Int) -> Bool { rank >= Role.assistant.rank() }
pub fn is_instructor(rank: Int) -> Bool { rank >= Role.instructor.rank() }

pub fn check_staff(rank: Int) {
  if not is_staff(rank) { fail calls.forbidden("Only staff can do that.") }
}

pub fn check_instructor(rank: Int) {
  if not is_instructor(rank) { fail calls.forbidden("Only an instructor can do that.") }
}
