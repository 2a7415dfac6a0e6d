// What a student does in their own notebook.
import calls { Edit, Seen }
import server/backend { Tx, User }
import ../share/amounts { Portion, Price, cost_of }
import ../share/plan { Details }
import ./access
import ./course
import ./notebook { Figures, Note, Notebook, TopUp }
import ./state { State }

export mutation start_step(
  user: User,
  edit db: State,
  edit tx: Tx,
  step_id: Text,
  figures: Figures,
) {
  book = access.own_notebook(db, user)
  step = course.position_of(db, step_id)
  if step < book.weighings.size {
    fail calls.invalid("You've already logged this step, perhaps on another device.")
  }

  log(edit db, tx, book, step, figures)
}

export mutation correct(
  user: User,
  edit db: State,
  edit tx: Tx,
  step_id: Text,
  change: Edit<Figures>,
) -> Figures {
  book = access.own_notebook(db, user)
  step = course.position_of(db, step_id)
  figures = change.over(book.weighing(step).figures)
  log(edit db, tx, book, step, figures)
  figures
}

fn log(edit db: State, tx: Tx, take book: Notebook, step: Size, figures: Figures) {
  book.log(step, figures, db.course.steps[step].details.targets, tx.now)
  db.save(tx, tx.user_id, book, step, :logged(figures))
}

pub data Wanted { amount: Portion, note: Note = "" }

// `seen_price` is the one that the student was shown, so they can't be charged at another.
export mutation ask_for_top_up(
  user: User,
  edit db: State,
  edit tx: Tx,
  step_id: Text,
  seen_price: Seen<Price>,
  wanted: Wanted,
) {
  var book = access.own_notebook(db, user)
  step = course.position_of(db, step_id)
  Details { price, targets, .. } = db.course.steps[step].details
  seen_price.check_unchanged(price, message: "The price has changed. Check it, and ask again.")

  Wanted { amount, note } = wanted
  request = TopUp { step, amount, cost: cost_of(amount, price), note, asked_at: tx.now }
  book.ask(request, targets.minimum)
  db.save(tx, tx.user_id, book, step, :asked(request))
}

export mutation withdraw_request(user: User, edit db: State, edit tx: Tx, seen: Seen<TopUp>) {
  var book = access.own_notebook(db, user)
  request = book.close_request()
  seen.check_unchanged(request)
  db.save(tx, tx.user_id, book, request.step, :withdrew)
}
