// Who may see and do what. Queries and mutations get their rows from these functions, and don't
// test the user themselves.
import calls
import server/backend { Staff, User }
import server/members { Member }
import ../share/plan { Course }
import ./roles
import ./state { State }

// Anyone can create an account, so having one isn't enough to see anything.
pub fn is_waiting(db: State, id: Str, rank: Int) -> Bool {
  not roles.is_staff(rank) and not db.students.has(id)
}

pub fn course(db: State, user: User) -> Course {
  if is_waiting(db, user.id, user.role) { fail calls.forbidden("You haven't been enrolled yet.") }
  db.course
}

pub fn may_plan(user: User) -> Bool { roles.is_instructor(user.role) }
pub fn check_may_plan(user: User) { roles.check_instructor(user.role) }

// ## People

pub fn may_change(staff: Staff, member: Member) -> Bool {
  member.role < staff.role or (roles.is_instructor(staff.role) and member.id != staff.id)
}

// Students can't rename themselves, since staff go by the name when they confirm a weighing.
pub fn may_rename(staff: Staff, member: Member) -> Bool {
  member.id == staff.id or may_change(staff, member)
}
