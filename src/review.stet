// Staff confirm a weighing, or send it back.
import calls { Seen }
import server/backend { Tx, User }
import ./access
import ./notebook { Notebook, Reason, Weighing }
import ./state { State }

// A weighing as staff saw it when they decided. If the student has changed it since, they're told.
pub data Entry { student_id: Text, step: Size, weighing: Weighing }

export mutation confirm(user: User, edit db: State, edit tx: Tx, seen: Seen<Entry>) {
  Entry { student_id, step, weighing } = seen.value
  var book = notebook_as_seen(db, user, tx, seen)
  book.confirm(step)
  db.save(tx, student_id, book, step, :confirmed(weighing.figures))
}

export mutation send_back(
  user: User,
  edit db: State,
  edit tx: Tx,
  seen: Seen<Entry>,
  reason: Reason,
) {
  Entry { student_id, step, .. } = seen.value
  var book = notebook_as_seen(db, user, tx, seen)
  book.send_back(step, reason)
  db.save(tx, student_id, book, step, :sent_back(reason))
}

fn notebook_as_seen(db: State, user: User, tx: Tx, seen: Seen<Entry>) -> Notebook {
  Entry { student_id, step, .. } = seen.value
  book = access.notebook_to_review(db, user, tx, student_id)
  seen.check_unchanged(Entry { student_id, step, weighing: book.weighing(step) })
  book
}
