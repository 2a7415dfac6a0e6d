// Which runs are locked. A run is locked once a later run or step has been started, even one that
// was then cancelled. The notebook has only the runs that stand, so this asks its history too.
import server/backend { User }
import ./access
import ./notebook { Lock, Notebook }
import ./state { State }

// For each step that has been started, the lock on each of its runs.
pub fn on_every_run(db: State, user: User, student_id: Str, book: Notebook) -> List<List<Lock?>> {
  by_cancel = lock_by_cancel(db, user, student_id, book)
  List.filled_by(book.started.size, step => {
    run_count = book.started[step].earlier.size + 1
    List.filled_by(run_count, run => lock_in_notebook(book, step, run) else by_cancel)
  })
}

pub fn check_is_unlocked(
  db: State,
  user: User,
  student_id: Str,
  book: Notebook,
  step: Size,
  run: Size,
) {
  lock = lock_in_notebook(book, step, run) else lock_by_cancel(db, user, student_id, book)
  if lock is some(found) { fail found.refusal() }
}

// Every run but the notebook's last has this.
fn lock_in_notebook(book: Notebook, step: Size, run: Size) -> Lock? {
  book.lock_by_later_run(step, run) else book.lock_by_later_step(step)
}

// The last run has this if it was confirmed, and a later one was then started and cancelled.
fn lock_by_cancel(db: State, user: User, student_id: Str, book: Notebook) -> Lock? {
  claim if succeeds {
    (result is not none) == db.is_locked_by_cancel(student_id, book)
  }

  runs = try book.started.last()
  if runs.latest.review is not :confirmed { return none }
  (step, run) = (book.started.size - 1, runs.earlier.size)
  events = access.read_history(db, user, student_id)
  confirmed = try events.find_where(it => it.confirms(step, run))
  cancel = try events[confirmed..].first_where(it => it.cancels_later_than(step, run))
  if cancel.step == step { :later_run(cancel.run) } else { :later_step(cancel.step) }
}
