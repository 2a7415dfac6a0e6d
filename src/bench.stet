// What a student does in their own notebook.
import calls { Edit, Seen }
import server/backend { Tx, User }
import ../share/amounts { Portion, Price, cost_of }
import ../share/plan { Details }
import ./access
import ./course
import ./ledger
import ./notebook { Figures, Note, Notebook, TopUp }
import ./state { State }

export mutation start_step(
  user: User,
  edit db: State,
  edit tx: Tx,
  step_id: Text,
  figures: Figures,
) {
  spec was = (old db).current_notebook(user.id)
  spec steps = (old db).course.steps
  spec is_valid = (old db).may_write(user.id, (old tx).now)
    and steps.find_where(it => it.id == step_id) is some(at)
    and ledger.is_next(was, at)
    and ledger.may_log(was, at, figures, steps[at].details.targets)
  claim if access.is_caller(user, old tx) { succeeds == is_valid }
  claim if succeeds {
    db.saved_notebook(tx.user_id).started.last()?.latest.figures == figures
  }

  book = access.own_notebook(db, user, tx)
  step = course.position_of(db, step_id)
  if step < book.started.size {
    fail calls.invalid("You've already logged this step, perhaps on another device.")
  }

  log(edit db, tx, book, step, figures)
}

export mutation correct(
  user: User,
  edit db: State,
  edit tx: Tx,
  step_id: Text,
  change: Edit<Figures>,
) -> Figures {
  book = access.own_notebook(db, user, tx)
  step = course.position_of(db, step_id)
  figures = change.over(book.weighing(step).figures)
  log(edit db, tx, book, step, figures)
  figures
}

fn log(edit db: State, tx: Tx, take book: Notebook, step: Size, figures: Figures) {
  book.log(step, figures, db.course.steps[step].details.targets, tx.now)
  db.save(tx, tx.user_id, book, step, :logged(figures))
}

pub data Wanted { amount: Portion, note: Note = "" }

// `seen_price` is the one that the student was shown, so they can't be charged at another.
export mutation ask_for_top_up(
  user: User,
  edit db: State,
  edit tx: Tx,
  step_id: Text,
  seen_price: Seen<Price>,
  wanted: Wanted,
) {
  spec was = (old db).current_notebook(user.id)
  spec steps = (old db).course.steps
  spec is_valid = (old db).may_write(user.id, (old tx).now)
    and steps.find_where(it => it.id == step_id) is some(at)
    and seen_price.value == steps[at].details.price
    and ledger.may_ask(was, at, 0, wanted.amount, steps[at].details.targets.minimum, 1)
  claim if access.is_caller(user, old tx) { succeeds == is_valid }
  claim if succeeds {
    db.saved_notebook(tx.user_id).request?.amount == wanted.amount
  }

  var book = access.own_notebook(db, user, tx)
  step = course.position_of(db, step_id)
  Details { price, targets, .. } = db.course.steps[step].details
  seen_price.check_unchanged(price, message: "The price has changed. Check it, and ask again.")

  Wanted { amount, note } = wanted
  request = TopUp { step, amount, cost: cost_of(amount, price), note, asked_at: tx.now }
  book.ask(request, targets.minimum)
  db.save(tx, tx.user_id, book, step, :asked(request))
}

export mutation withdraw_request(user: User, edit db: State, edit tx: Tx, seen: Seen<TopUp>) {
  var book = access.own_notebook(db, user, tx)
  request = book.close_request()
  seen.check_unchanged(request)
  db.save(tx, tx.user_id, book, request.step, :withdrew)
}
