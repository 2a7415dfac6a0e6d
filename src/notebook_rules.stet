// What the rules in rules/ ask of every change to a notebook, under the same subjects. These don't
// use the notebook's own methods, so that a mistake in one of those can't get into the rule that's
// meant to catch it.
import ../share/plan { Step }
import ./ledger
import ./notebook { Notebook, Runs, TopUp, Weighing }

// ## Finding a run

pub fn run_at(book: Notebook, step: Int, run: Int) -> Weighing? {
  runs = try book.started.get(step)
  if run == runs.earlier.size { runs.latest } else { runs.earlier.get(run) }
}

// What `other` has in the place of this step's latest run in `book`.
fn same_run(other: Notebook, book: Notebook, step: Int) -> Weighing? {
  run_at(other, step, book.started[step].earlier.size)
}

// The step and the position of the last run that was started, if a change has removed it.
pub fn cancelled_run(was: Notebook, now: Notebook) -> (Int, Int)? {
  (step, run) = (was.started.size - 1, (try was.started.last()).earlier.size)
  if run_at(now, step, run) is none { (step, run) } else { none }
}

// ## The course

// A notebook knows its steps by position, so those positions have to go on meaning the same steps.
pub fn keeps_its_steps(book: Notebook, was: [Step], now: [Step]) -> Bool {
  every step in 0..was.size {
    is_reached = step < book.started.size
      or book.request?.step == step
      or book.top_ups.any(top_up => top_up.step == step)
    not is_reached or now.get(step)?.id == was[step].id
  }
}

// ## Supply

// A step's runs together use no more than its product and the top-ups that were granted for them.
// That holds up to each earlier run too, since cancelling makes one of those the latest again.
pub fn is_within_supply(book: Notebook) -> Bool {
  claim result == ledger.uses_nothing_twice(book)

  every step in 0..book.started.size {
    product = if step == 0 { book.issued } else { confirmed_product(book.started[step - 1]) }
    Runs { earlier, latest } = book.started[step]
    earlier.sum(weighing => Int(weighing.figures.used)) + latest.figures.used
        <= product + granted_through(book, step, earlier.size)
      and every run in 0..earlier.size {
        earlier[..run + 1].sum(weighing => Int(weighing.figures.used))
          <= product + granted_through(book, step, run)
      }
  }
}

fn granted_through(book: Notebook, step: Int, run: Int) -> Int {
  book.top_ups.sum(it => if it.step == step and it.run <= run { it.amount } else { 0 })
}

fn confirmed_product(runs: Runs) -> Int {
  latest = if runs.latest.review is :confirmed { runs.latest.figures.recovered else 0 } else { 0 }
  runs.earlier.sum(weighing => weighing.figures.recovered else 0) + latest
}

// The issue never falls, and is settled while the first run is confirmed or locked.
pub fn keeps_its_issue(was: Notebook, now: Notebook) -> Bool {
  is_settled = was.started.size > 1 or run_at(was, 0, 0)?.review == :confirmed
  if is_settled { now.issued == was.issued } else { now.issued >= was.issued }
}

// ## Runs

// No step is started until the one before it is confirmed, which takes both of its figures.
pub fn is_in_order(book: Notebook) -> Bool {
  every step in 0..book.started.size {
    Runs { earlier, latest } = book.started[step]
    earlier.all(weighing => weighing.figures.recovered is not none)
      and if latest.review is :confirmed {
        latest.figures.recovered is not none
      } else {
        step == book.started.size - 1
      }
  }
}

// A run is started or topped up only if it's allowed, and isn't started while a request waits.
pub fn reruns_as_allowed(was: Notebook, now: Notebook, steps: [Step]) -> Bool {
  starts = every step in 0..min(was.started.size, now.started.size) {
    run = now.started[step].earlier.size
    run <= was.started[step].earlier.size
      or (was.request is none and is_allowed(was, step, run, steps))
  }

  starts and every at in was.top_ups.size..now.top_ups.size {
    is_allowed(was, now.top_ups[at].step, now.top_ups[at].run, steps)
  }
}

fn is_allowed(book: Notebook, step: Int, run: Int, steps: [Step]) -> Bool {
  run < (steps.get(step)?.details.runs_allowed else 1)
    or book.top_ups.any(top_up => top_up.step == step and top_up.run == run)
}

// Figures are logged under the course's targets or those that they had, and meet them. Someone who
// has started may keep to their minimum or to what they used, even if the course now asks for more.
pub fn logs_within_targets(was: Notebook, now: Notebook, steps: [Step]) -> Bool {
  every step in 0..now.started.size {
    Weighing { figures, targets, .. } = now.started[step].latest
    (earlier, planned) = (same_run(was, now, step), steps.get(step)?.details.targets)
    is_enough = (planned is some(asked) and figures.used >= asked.minimum)
      or (earlier is some(kept) and figures.used >= min(minimum_of(kept), kept.figures.used))
    is_valid = (planned == targets or earlier?.targets == targets)
      and is_enough
      and (figures.recovered else 0) * targets.minimum <= figures.used * targets.best_yield
    is_valid or (earlier?.figures == figures and earlier?.targets == targets)
  }
}

// A milligram that has gone into a run is never worth less product than it was.
pub fn keeps_its_best_yields(was: Notebook, now: Notebook) -> Bool {
  every step in 0..now.started.size {
    later = now.started[step].latest.targets
    earlier = same_run(was, now, step)?.targets else later
    later.best_yield * earlier.minimum >= earlier.best_yield * later.minimum
  }
}

// However often a run is saved, it never needs more than it did. It starts with the minimum of its
// targets, and can get a lower one only from those.
pub fn keeps_its_minimums(was: Notebook, now: Notebook) -> Bool {
  every step in 0..now.started.size {
    later = now.started[step].latest
    match same_run(was, now, step) {
      some(earlier) => minimum_of(later) == min(minimum_of(earlier), later.targets.minimum)
      none => minimum_of(later) == later.targets.minimum
    }
  }
}

fn minimum_of(weighing: Weighing) -> Int {
  min(weighing.targets.minimum, weighing.kept_minimum else weighing.targets.minimum)
}

// ## Locks

// Every run but the last is locked, just as it was, and stays so in a change that removes the last.
// So the other rules only have to look at each step's latest run.
pub fn keeps_what_was_drawn_on(was: Notebook, now: Notebook) -> Bool {
  if cancelled_run(was, now) is some((last, run)) {
    has_earlier_runs = if run == 0 {
      now.started.size == last
    } else {
      now.started.size == last + 1
        and now.started[last].earlier + [now.started[last].latest] == was.started[last].earlier
    }

    return has_earlier_runs and every step in 0..last { now.started[step] == was.started[step] }
  }

  now.started.size >= was.started.size and every step in 0..now.started.size {
    runs = now.started[step]
    if was.started.get(step) is not some(before) {
      runs.earlier.is_empty()
    } else if step + 1 < now.started.size {
      runs == before
    } else {
      runs.earlier == before.earlier or runs.earlier == before.earlier + [before.latest]
    }
  }
}

// A top-up is the same compound as the product that it makes up. If that were weighed again, or
// pooled with another run's, the balance would take both for the student's own.
pub fn keeps_what_was_topped_up(was: Notebook, now: Notebook) -> Bool {
  every step in 0..was.started.size {
    is_topped_up =
      now.request?.step == step + 1 or now.top_ups.any(top_up => top_up.step == step + 1)
    not is_topped_up
      or was.started[step].latest.review is not :confirmed
      or now.started.get(step) == was.started[step]
  }
}

// A run's top-up was worked out from what the run before it left, and is the same compound.
pub fn keeps_the_run_before_a_top_up(was: Notebook, now: Notebook) -> Bool {
  every step in 0..was.started.size {
    run = was.started[step].earlier.size + 1
    is_topped_up = (now.request?.step == step and now.request?.run == run)
      or now.top_ups.any(top_up => top_up.step == step and top_up.run == run)
    not is_topped_up
      or was.started[step].latest.review is not :confirmed
      or same_run(now, was, step) == was.started[step].latest
  }
}

// ## Cancels

// A cancel neither costs nor refunds any marks, and no confirmed product comes or goes.
pub fn cancels_for_nothing(was: Notebook, now: Notebook) -> Bool {
  if cancelled_run(was, now) is none { return true }
  now.top_ups == was.top_ups and every step in 0..was.started.size {
    (now.started.get(step).map(runs => confirmed_product(runs)) else 0)
      == confirmed_product(was.started[step])
  }
}

// ## Authors

// Whether a change leaves alone all that's for staff to decide.
pub fn decides_nothing(was: Notebook, now: Notebook) -> Bool {
  now.top_ups == was.top_ups and has_confirmed_of(was, now) and has_confirmed_of(now, was)
}

fn has_confirmed_of(book: Notebook, other: Notebook) -> Bool {
  every step in 0..other.started.size {
    other.started[step].latest.review is not :confirmed
      or same_run(book, other, step) == other.started[step].latest
  }
}

// Whether a change leaves alone all that's for the student to write.
pub fn writes_nothing(was: Notebook, now: Notebook) -> Bool {
  (now.request is none or now.request == was.request)
    and now.started.size == was.started.size
    and every step in 0..was.started.size {
      now.started[step].earlier.size == was.started[step].earlier.size
        and now.started[step].latest.figures == was.started[step].latest.figures
    }
}

// ## Top-ups

// The only top-up that may be added is the one that was asked for, which uses up the request.
pub fn charges_as_agreed(was: Notebook, now: Notebook) -> Bool {
  every at in 0..now.top_ups.size {
    if at < was.top_ups.size {
      now.top_ups[at] == was.top_ups[at]
    } else {
      at == was.top_ups.size and was.request == now.top_ups[at] and now.request is none
    }
  }
}

// A new request costs its step's price for that amount, rounded up to a hundredth of a mark.
pub fn asks_at_the_price(was: Notebook, now: Notebook, steps: [Step]) -> Bool {
  request = now.request else return true
  if was.request == request { return true }
  step = steps.get(request.step) else return false
  request.cost.units == (request.amount * step.details.price.units + 99) / 100
}

// Once a run or a later step has started, the run's top-ups are paid for, even if they go unused.
pub fn keeps_started_top_ups(was: Notebook, now: Notebook) -> Bool {
  every at in 0..was.top_ups.size {
    TopUp { step, run, .. } = was.top_ups[at]
    is_started = step + 1 < now.started.size or run_at(now, step, run) is not none
    not is_started or now.top_ups.get(at) == was.top_ups[at]
  }
}

// ## The history

// Whether a change has confirmed this step's latest run.
pub fn confirms(was: Notebook, now: Notebook, step: Int) -> Bool {
  now.started[step].latest.review is :confirmed and same_run(was, now, step)?.review != :confirmed
}
