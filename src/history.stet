// Who did what in a notebook, and when.
import server/backend { User }
import ./access
import ./account
import ./entries { Entry }
import ./event { Action }
import ./notebook { Lock, Notebook }
import ./state { State }

pub data Line { at: Moment, name: Text, step_number: Int, run: Size, action: Action }

// The oldest line is first.
export query of_student(user: User, db: State, student_id: Text) -> List<Line> {
  access.read_history(db, user, student_id).map(event => Line {
    at: event.at,
    name: account.name_of(db, event.user_id),
    step_number: event.step + 1,
    run: event.run,
    action: event.action,
  })
}

// Sending a run back wipes its confirmation from the notebook, but not from here.
pub fn was_ever_confirmed(db: State, user: User, entry: Entry) -> Bool {
  claim if succeeds {
    result == db.was_ever_confirmed(entry.student_id, entry.step, entry.run)
  }

  claim if entry.student_id == user.id and db.has_notebook(user.id) { succeeds }

  access.read_history(db, user, entry.student_id)
    .any(event => event.confirms(entry.step, entry.run))
}

// A cancelled run leaves the notebook, but the run before it stays locked. This is that lock, if
// it's on the notebook's last run.
pub fn lock_left_by_cancel(db: State, user: User, student_id: Str, book: Notebook) -> Lock? {
  claim if succeeds {
    (result is not none) == db.is_locked_by_cancel(student_id, book)
  }

  runs = try book.started.last()
  if runs.latest.review is not :confirmed { return none }
  (step, run) = (book.started.size - 1, runs.earlier.size)
  events = access.read_history(db, user, student_id)
  confirmed = try events.find_where(it => it.confirms(step, run))
  cancel = try events[confirmed..].first_where(it => it.cancels_later_than(step, run))
  if cancel.step == step { :later_run(cancel.run) } else { :later_step(cancel.step) }
}
