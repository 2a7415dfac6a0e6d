// What the rules and the claims look for in a history, which is the only record of a cancelled
// run, or of a confirmation that was undone by sending the run back.
//
// Each `finds_` function is run by a rule. The spec function below it asks the same question for
// the claims, and is written out again so that one slip can't change both.
part of state

// ## One line

fn line_confirms(state: State, id: Str, line: Int, step: Int, run: Int) -> Bool {
  state.history.get((id, line))?.read(private_rows.read_as(id)) is some(event)
    and event.confirms(step, run)
}

// The step and the position of the run that this line cancels.
fn run_cancelled_on(state: State, id: Str, line: Int) -> (Int, Int)? {
  event = try state.history.get((id, line))?.read(private_rows.read_as(id))
  if event.action is :cancelled { (event.step, event.run) } else { none }
}

// ## Was this run ever confirmed?

fn finds_confirmation(state: State, id: Str, step: Int, run: Int) -> Bool {
  any line in 0..state.history.count_under(id) { line_confirms(state, id, line, step, run) }
}

pub spec fn State.has_confirmation(self, id: Text, step: Int, run: Int) -> Bool {
  any line: Size {
    line < @history.count_in(:under(id))
      and @history.row((id, line))?.read(private_rows.read_as(id)) is some(event)
      and event.step == step
      and event.run == run
      and event.action is :confirmed(_)
  }
}

// ## Was a later run cancelled after this one was confirmed?

// A run that was only made after the cancel wasn't drawn on, wherever it is in the chain.
fn finds_later_cancel(state: State, id: Str, step: Int, run: Int) -> Bool {
  any line in 0..state.history.count_under(id) {
    run_cancelled_on(state, id, line) is some(cancelled)
      and cancelled > (step, run)
      and any earlier in 0..line { line_confirms(state, id, earlier, step, run) }
  }
}

spec fn State.has_later_cancel(self, id: Text, step: Int, run: Int) -> Bool {
  any line in 0..@history.count_in(:under(id)) {
    run_cancelled_on(self, id, line) is some(cancelled)
      and cancelled > (step, run)
      and any earlier in 0..line { line_confirms(self, id, earlier, step, run) }
  }
}

// Whether that's so of this notebook's last run, and it's confirmed now.
pub spec fn State.is_locked_by_cancel(self, id: Text, book: Notebook) -> Bool {
  book.started.last() is some(runs)
    and runs.latest.review is :confirmed
    and @has_later_cancel(id, book.started.size - 1, runs.earlier.size)
}

// ## Was a run of this step cancelled?

// This looks in everybody's history.
fn finds_cancel_in_step(state: State, step: Int) -> Bool {
  claim if result {
    any id: Text {
      state.notebooks.row(id) is not none and not state.has_no_cancel_from_step(id, step)
    }
  }

  state.notebooks.all().keys().any(id => {
    any line in 0..state.history.count_under(id) { run_cancelled_on(state, id, line)?.0 == step }
  })
}

// Whether this student has cancelled no run of this step, or of any after it.
pub spec fn State.has_no_cancel_from_step(self, id: Text, step: Int) -> Bool {
  every line in 0..@history.count_under(id) { (run_cancelled_on(self, id, line)?.0 else -1) < step }
}
