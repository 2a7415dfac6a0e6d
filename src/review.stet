// Staff confirm a weighing, or send it back.
import calls { Seen }
import server/backend { Tx, User }
import ./access
import ./history
import ./ledger
import ./notebook { Notebook, Reason, Weighing }
import ./roles
import ./state { State }

// A weighing as someone saw it when they decided. If it has changed since, they're told.
pub data Entry { student_id: Text, step: Size, run: Size, weighing: Weighing }

export mutation confirm(user: User, edit db: State, edit tx: Tx, seen: Seen<Entry>) {
  spec entry = seen.value
  spec was = (old db).saved_notebook(seen.value.student_id)
  spec is_valid = access.may_decide(old db, user, entry.student_id)
    and ledger.may_confirm(was, entry.step)
    and was.started[entry.step].earlier.size == entry.run
    and was.started[entry.step].latest == entry.weighing
  claim if access.is_caller(user, old tx) { succeeds == is_valid }
  claim if succeeds { db.is_lawful_save(old db, old tx, entry.student_id) }
  claim if succeeds {
    ledger.is_confirmed(db.saved_notebook(entry.student_id), entry.step)
  }

  Entry { student_id, step, run, weighing } = seen.value
  var book = notebook_as_seen(db, user, tx, seen)
  book.confirm(step)
  db.save(tx, student_id, book, step, run, :confirmed(weighing.figures))
}

export mutation send_back(
  user: User,
  edit db: State,
  edit tx: Tx,
  seen: Seen<Entry>,
  reason: Reason,
) {
  Entry { student_id, step, run, .. } = seen.value
  var book = access.notebook_to_review(db, user, tx, student_id)
  check_is_not_cancelled(db, user, book, seen.value)
  weighing = book.weighing_to_change(step, run)

  // Being told only that it has changed would have them try again, so a lock is named first.
  check_is_unlocked(db, user, student_id, book, step)
  seen.check_unchanged(Entry { student_id, step, run, weighing })
  book.send_back(step, reason)
  db.save(tx, student_id, book, step, run, :sent_back(reason))
}

fn notebook_as_seen(db: State, user: User, tx: Tx, seen: Seen<Entry>) -> Notebook {
  claim if succeeds {
    identical(result, db.current_notebook(seen.value.student_id))
  }

  claim if succeeds {
    roles.is_staff(tx.role) and seen.value.student_id != tx.user_id
  }

  book = access.notebook_to_review(db, user, tx, seen.value.student_id)
  check_is_as_seen(db, user, book, seen)
  book
}

pub fn check_is_as_seen(db: State, user: User, book: Notebook, seen: Seen<Entry>) {
  Entry { student_id, step, run, .. } = seen.value
  check_is_not_cancelled(db, user, book, seen.value)
  seen.check_unchanged(Entry {
    student_id,
    step,
    run,
    weighing: book.weighing_to_change(step, run),
  })
}

fn check_is_not_cancelled(db: State, user: User, book: Notebook, entry: Entry) {
  Entry { step, run, weighing, .. } = entry
  is_latest =
    book.started.get(step) is some(runs) and runs.earlier.size == run and runs.latest == weighing
  if not is_latest and history.was_cancelled(db, user, entry) {
    fail calls.invalid("That run has since been cancelled.")
  }
}

// Refuses a change to a step's latest run if a later one was started, even one that was cancelled.
pub fn check_is_unlocked(db: State, user: User, student_id: Str, book: Notebook, step: Size) {
  book.check_is_unlocked(step)
  if history.lock_left_by_cancel(db, user, student_id, book) is some(lock) { fail lock.refusal() }
}
