// Staff answer requests for top-ups.
import calls { Seen }
import server/backend { Tx, User }
import ./access
import ./ledger
import ./notebook { Reason, TopUp }
import ./state { State }

// A request or a top-up as staff saw it when they decided. Each mutation compares that with the one
// that it has acted on, and saves nothing if they differ.
pub data Slip { student_id: Text, top_up: TopUp }

export mutation grant(user: User, edit db: State, edit tx: Tx, seen: Seen<Slip>) {
  spec slip = seen.value
  spec was = (old db).current_notebook(seen.value.student_id)
  spec is_valid = access.may_decide(old db, user, slip.student_id)
    and was.request == slip.top_up
    and (old db).course.steps.get(slip.top_up.step) is some(planned)
    and ledger.may_grant(was, planned.details.targets.minimum, planned.details.runs_allowed)
  claim if access.is_caller(user, old tx) { succeeds == is_valid }
  claim if succeeds { db.is_lawful_save(old db, old tx, slip.student_id) }
  claim if succeeds {
    db.saved_notebook(slip.student_id).top_ups.last() == slip.top_up
  }

  student_id = seen.value.student_id
  var book = access.notebook_to_review(db, user, tx, student_id)
  step = db.course.steps.get(seen.value.top_up.step)
    else fail calls.not_found("That step has been removed.")
  top_up = book.grant(step.details.targets.minimum, allowed: step.details.runs_allowed)
  seen.check_unchanged(Slip { student_id, top_up })
  db.save(tx, student_id, book, top_up.step, top_up.run, :granted(top_up))
}

export mutation decline(user: User, edit db: State, edit tx: Tx, seen: Seen<Slip>, reason: Reason) {
  student_id = seen.value.student_id
  var book = access.notebook_to_review(db, user, tx, student_id)
  top_up = book.close_request()
  seen.check_unchanged(Slip { student_id, top_up })
  db.save(tx, student_id, book, top_up.step, top_up.run, :declined(reason))
}

export mutation take_back(user: User, edit db: State, edit tx: Tx, seen: Seen<Slip>) {
  student_id = seen.value.student_id
  var book = access.notebook_to_review(db, user, tx, student_id)
  top_up = book.take_back()
  seen.check_unchanged(Slip { student_id, top_up })
  db.save(tx, student_id, book, top_up.step, top_up.run, :took_back(top_up))
}
