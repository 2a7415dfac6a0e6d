// What a student does in their own notebook.
import calls { Edit }
import server/backend { Tx, User }
import ./access
import ./course
import ./notebook { Figures, Notebook }
import ./state { State }

export mutation start_step(
  user: User,
  edit db: State,
  edit tx: Tx,
  step_id: Text,
  figures: Figures,
) {
  book = access.own_notebook(db, user)
  step = course.position_of(db, step_id)
  if step < book.weighings.size {
    fail calls.invalid("You've already logged this step, perhaps on another device.")
  }

  log(edit db, tx, book, step, figures)
}

export mutation correct(
  user: User,
  edit db: State,
  edit tx: Tx,
  step_id: Text,
  change: Edit<Figures>,
) -> Figures {
  book = access.own_notebook(db, user)
  step = course.position_of(db, step_id)
  figures = change.over(book.weighing(step).figures)
  log(edit db, tx, book, step, figures)
  figures
}

fn log(edit db: State, tx: Tx, take book: Notebook, step: Size, figures: Figures) {
  book.log(step, figures, db.course.steps[step].details.targets, tx.now)
  db.save(tx, tx.user_id, book, step, :logged(figures))
}
