// Who did what in a notebook, and when.
import server/backend { User }
import ./access
import ./account
import ./event { Action }
import ./state { State }

pub data Line { at: Moment, name: Text, step_number: Int, run: Size, action: Action }

// The oldest line is first.
export query of_student(user: User, db: State, student_id: Text) -> List<Line> {
  access.read_history(db, user, student_id).map(event => Line {
    at: event.at,
    name: account.name_of(db, event.user_id),
    step_number: event.step + 1,
    run: event.run,
    action: event.action,
  })
}
