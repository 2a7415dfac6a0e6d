// What a student does in their own notebook.
import calls { Edit, Seen }
import server/backend { Tx, User }
import ../share/amounts { Portion, Price, cost_of }
import ../share/plan { Details }
import ./access
import ./course
import ./entries { Entry }
import ./history
import ./ledger
import ./locks
import ./notebook { Figures, Note, Notebook, TopUp }
import ./state { State }

export mutation start_step(
  user: User,
  edit db: State,
  edit tx: Tx,
  step_id: Text,
  figures: Figures,
) {
  spec was = (old db).current_notebook(user.id)
  spec steps = (old db).course.steps
  spec is_valid = (old db).may_write(user.id, (old tx).now)
    and steps.find_where(it => it.id == step_id) is some(at)
    and ledger.may_start_step(was, at, figures, steps[at].details.targets)
  claim if access.is_caller(user, old tx) { succeeds == is_valid }
  claim if succeeds and user.id == (old tx).user_id { db.is_lawful_save(old db, old tx, user.id) }
  claim if succeeds {
    db.saved_notebook(tx.user_id).started.last()?.latest.figures == figures
  }

  var book = access.own_notebook(db, user, tx)
  step = course.position_of(db, step_id)
  book.start_step(step, figures, db.course.steps[step].details.targets, tx.now)
  db.save(tx, tx.user_id, book, step, 0, :logged(figures))
}

export mutation run_again(
  user: User,
  edit db: State,
  edit tx: Tx,
  step_id: Text,
  run: Size,
  figures: Figures,
) {
  spec was = (old db).current_notebook(user.id)
  spec steps = (old db).course.steps
  spec is_valid = (old db).may_write(user.id, (old tx).now)
    and steps.find_where(it => it.id == step_id) is some(at)
    and ledger.may_start_run(
      was,
      at,
      run,
      figures,
      steps[at].details.targets,
      steps[at].details.runs_allowed,
    )
  claim if access.is_caller(user, old tx) { succeeds == is_valid }
  claim if succeeds and user.id == (old tx).user_id { db.is_lawful_save(old db, old tx, user.id) }
  claim if succeeds {
    db.saved_notebook(tx.user_id).started.last() is some(runs)
      and runs.earlier.size == run
      and runs.latest.figures == figures
  }

  var book = access.own_notebook(db, user, tx)
  step = course.position_of(db, step_id)
  Details { targets, runs_allowed, .. } = db.course.steps[step].details
  book.run_again(step, run, figures, targets, runs_allowed, tx.now)
  db.save(tx, tx.user_id, book, step, run, :logged(figures))
}

export mutation correct(
  user: User,
  edit db: State,
  edit tx: Tx,
  step_id: Text,
  run: Size,
  change: Edit<Figures>,
) -> Figures {
  claim if succeeds and user.id == (old tx).user_id { db.is_lawful_save(old db, old tx, user.id) }

  var book = access.own_notebook(db, user, tx)
  step = course.position_of(db, step_id)
  figures = change.over(book.weighing_to_change(step, run).figures)
  locks.check_is_unlocked(db, user, user.id, book, step, run)
  book.correct(step, figures, db.course.steps[step].details.targets, tx.now)
  db.save(tx, tx.user_id, book, step, run, :logged(figures))
  figures
}

export mutation cancel_run(user: User, edit db: State, edit tx: Tx, seen: Seen<Entry>) {
  spec entry = seen.value
  spec was = (old db).current_notebook(user.id)
  spec is_valid = (old db).may_write(user.id, (old tx).now)
    and entry.student_id == user.id
    and ledger.is_open(was, entry.step)
    and was.started[entry.step].earlier.size == entry.run
    and was.started[entry.step].latest == entry.weighing
    and not (old db).has_confirmation(user.id, entry.step, entry.run)
  claim if access.is_caller(user, old tx) { succeeds == is_valid }
  claim if succeeds and user.id == (old tx).user_id { db.is_lawful_save(old db, old tx, user.id) }
  claim if succeeds {
    ledger.lacks_only_last_run(db.saved_notebook(tx.user_id), was)
  }

  // The run before it stays locked.
  claim if succeeds and user.id == (old tx).user_id {
    now = db.saved_notebook(user.id)
    last = now.started.size - 1
    db.is_locked_by_cancel(user.id, now)
      or not ledger.is_confirmed(now, last)
      or not (old db).has_confirmation(user.id, last, now.started[last].earlier.size)
  }

  Entry { student_id, step, run, .. } = seen.value
  var book = access.notebook_to_cancel_in(db, user, tx, student_id)
  seen.check_unchanged(entries.as_it_stands(db, user, book, seen.value))
  if history.was_ever_confirmed(db, user, seen.value) {
    fail calls.invalid("A run that has been confirmed can't be cancelled.")
  }

  book.cancel(step)
  db.save(tx, tx.user_id, book, step, run, :cancelled)
}

pub data Wanted { amount: Portion, note: Note = "" }

// `seen_price` is the one that the student was shown, so they can't be charged at another.
export mutation ask_for_top_up(
  user: User,
  edit db: State,
  edit tx: Tx,
  step_id: Text,
  run: Size,
  seen_price: Seen<Price>,
  wanted: Wanted,
) {
  spec was = (old db).current_notebook(user.id)
  spec steps = (old db).course.steps
  spec is_valid = (old db).may_write(user.id, (old tx).now)
    and steps.find_where(it => it.id == step_id) is some(at)
    and seen_price.value == steps[at].details.price
    and ledger.may_ask(
      was,
      at,
      run,
      wanted.amount,
      steps[at].details.targets.minimum,
      steps[at].details.runs_allowed,
    )
  claim if access.is_caller(user, old tx) { succeeds == is_valid }
  claim if succeeds and user.id == (old tx).user_id { db.is_lawful_save(old db, old tx, user.id) }
  claim if succeeds {
    db.saved_notebook(tx.user_id).request is some(saved)
      and saved.amount == wanted.amount
      and saved.run == run
  }

  var book = access.own_notebook(db, user, tx)
  step = course.position_of(db, step_id)
  Details { price, targets, runs_allowed, .. } = db.course.steps[step].details
  seen_price.check_unchanged(price, message: "The price has changed. Check it, and ask again.")

  Wanted { amount, note } = wanted
  request = TopUp { step, run, amount, cost: cost_of(amount, price), note, asked_at: tx.now }
  book.ask(request, targets.minimum, allowed: runs_allowed)
  db.save(tx, tx.user_id, book, step, run, :asked(request))
}

export mutation withdraw_request(user: User, edit db: State, edit tx: Tx, seen: Seen<TopUp>) {
  var book = access.own_notebook(db, user, tx)
  request = book.close_request()
  seen.check_unchanged(request)
  db.save(tx, tx.user_id, book, request.step, request.run, :withdrew)
}
