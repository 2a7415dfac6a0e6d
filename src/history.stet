// Who did what in a notebook, and when.
import server/backend { User }
import ./access
import ./account
import ./entries { Entry }
import ./event { Action }
import ./state { State }

// `step` and `run` are positions.
pub data Line { at: Moment, name: Text, step: Size, run: Size, action: Action }

// The oldest line is first.
export query of_student(user: User, db: State, student_id: Text) -> List<Line> {
  access.read_history(db, user, student_id).map(event => Line {
    at: event.at,
    name: account.name_of(db, event.user_id),
    step: event.step,
    run: event.run,
    action: event.action,
  })
}

// Sending a run back wipes its confirmation from the notebook, but not from here.
pub fn was_ever_confirmed(db: State, user: User, entry: Entry) -> Bool {
  claim if succeeds {
    result == db.has_confirmation(entry.student_id, entry.step, entry.run)
  }

  claim if entry.student_id == user.id and db.has_notebook(user.id) { succeeds }

  access.read_history(db, user, entry.student_id)
    .any(event => event.confirms(entry.step, entry.run))
}
