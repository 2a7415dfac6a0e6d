// Notebooks for tests that need no server. These call a notebook's own methods, so as there, a step
// and a run are both positions, from 0.
import ../../share/amounts { Milligrams, Portion, Targets, cost_of }
import ../../share/plan { RunsAllowed }
import ../notebook { Figures, Notebook, TopUp }

pub const first = Targets { minimum: 1_000, best_yield: 1_200 }
pub const second = Targets { minimum: 800, best_yield: 600 }

// Starts the step, or corrects its latest run if it has one.
pub fn write(edit book: Notebook, step: Size, used: Int, recovered: Milligrams?, targets: Targets) {
  figures = Figures { used, recovered }
  if step < book.started.size {
    book.correct(step, figures, targets, Moment.epoch())
  } else {
    book.start_step(step, figures, targets, Moment.epoch())
  }
}

pub fn rerun(
  edit book: Notebook,
  step: Size,
  used: Int,
  recovered: Milligrams?,
  targets: Targets,
  allowed: RunsAllowed = 2,
) {
  run = book.current_run(step)
  book.run_again(step, run, Figures { used, recovered }, targets, allowed, Moment.epoch())
}

pub fn top_up_for_step(step: Size, amount: Portion) -> TopUp {
  TopUp { step, amount, cost: cost_of(amount, 1.5), note: "", asked_at: Moment.epoch() }
}

pub fn top_up_for_run(step: Size, run: Size, amount: Portion) -> TopUp {
  TopUp { ..top_up_for_step(step, amount), run }
}

// A notebook whose first step is confirmed.
pub fn with_product(recovered: Milligrams) -> Notebook {
  var book = Notebook { issued: 2_000 }
  write(edit book, 0, 1_500, recovered, first)
  book.confirm(0)
  book
}

// The first run has made 600 mg, and left 1,000 mg of the issue.
pub fn with_enough_left() -> Notebook {
  var book = Notebook { issued: 2_000 }
  write(edit book, 0, 1_000, 600, first)
  book.confirm(0)
  book
}
