// Who may see and do what. Queries and mutations get their rows from these functions, and don't
// test the user themselves.
import server/backend { User }
import ../share/plan { Course }
import ./roles
import ./state { State }

pub fn course(db: State, _user: User) -> Course { db.course }

pub fn may_plan(user: User) -> Bool { roles.is_instructor(user.role) }
pub fn check_may_plan(user: User) { roles.check_instructor(user.role) }
