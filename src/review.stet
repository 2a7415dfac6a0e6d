// Staff confirm a weighing, or send it back.
import calls { Seen }
import server/backend { Tx, User }
import ./access
import ./entries { Entry }
import ./ledger
import ./locks
import ./notebook { Notebook, Reason }
import ./roles
import ./state { State }

export mutation confirm(user: User, edit db: State, edit tx: Tx, seen: Seen<Entry>) {
  spec entry = seen.value
  spec was = (old db).saved_notebook(seen.value.student_id)
  spec is_valid = access.may_decide(old db, user, entry.student_id)
    and ledger.may_confirm(was, entry.step)
    and was.started[entry.step].earlier.size == entry.run
    and was.started[entry.step].latest == entry.weighing
  claim if access.is_caller(user, old tx) { succeeds == is_valid }
  claim if succeeds { db.is_lawful_save(old db, old tx, entry.student_id) }
  claim if succeeds {
    ledger.is_confirmed(db.saved_notebook(entry.student_id), entry.step)
  }

  Entry { student_id, step, run, weighing } = seen.value
  var book = notebook_as_seen(db, user, tx, seen)
  book.confirm(step)
  db.save(tx, student_id, book, step, run, :confirmed(weighing.figures))
}

export mutation send_back(
  user: User,
  edit db: State,
  edit tx: Tx,
  seen: Seen<Entry>,
  reason: Reason,
) {
  Entry { student_id, step, run, .. } = seen.value
  var book = access.notebook_to_review(db, user, tx, student_id)
  standing = entries.as_it_stands(db, user, book, seen.value)

  // Being told only that it has changed would have them try again, so a lock is named first.
  locks.check_is_unlocked(db, user, student_id, book, step, run)
  seen.check_unchanged(standing)
  book.send_back(step, reason)
  db.save(tx, student_id, book, step, run, :sent_back(reason))
}

fn notebook_as_seen(db: State, user: User, tx: Tx, seen: Seen<Entry>) -> Notebook {
  claim if succeeds {
    identical(result, db.current_notebook(seen.value.student_id))
  }

  claim if succeeds {
    roles.is_staff(tx.role) and seen.value.student_id != tx.user_id
  }

  book = access.notebook_to_review(db, user, tx, seen.value.student_id)
  seen.check_unchanged(entries.as_it_stands(db, user, book, seen.value))
  book
}
