// The words that the claims about a notebook are written in. They come from NOTES.md, and call none
// of the notebook's methods, so that a mistake in one of those can't get into its own claim.
import ../share/amounts { Targets }
import ./notebook { Figures, Notebook, Weighing }

// Whether this step's latest run is confirmed.
pub spec fn is_confirmed(book: Notebook, step: Int) -> Bool {
  0 <= step < book.started.size and book.started[step].latest.review is :confirmed
}

pub spec fn runs_confirmed(book: Notebook, step: Int) -> Int {
  runs = book.started.get(step) else return 0
  runs.earlier.size + if is_confirmed(book, step) { 1 } else { 0 }
}

// Whether this is the step to start now.
pub spec fn is_next(book: Notebook, step: Int) -> Bool {
  step == book.started.size and (step == 0 or is_confirmed(book, step - 1))
}

// Whether this step has been started, and its student may still correct its latest run.
pub spec fn is_open(book: Notebook, step: Int) -> Bool {
  step >= 0 and step == book.started.size - 1 and not is_confirmed(book, step)
}

// Whether the notebook has nothing for any step past the first `count`.
pub spec fn stays_within(book: Notebook, count: Int) -> Bool {
  book.started.size <= count
    and (book.request?.step else -1) < count
    and every top_up in book.top_ups { top_up.step < count }
}

// The first issue, or else the confirmed products of the step before.
pub spec fn carried(book: Notebook, step: Int) -> Int {
  if step == 0 { return book.issued }
  runs = book.started.get(step - 1) else return 0
  latest = if is_confirmed(book, step - 1) { runs.latest.figures.recovered else 0 } else { 0 }
  runs.earlier.sum(weighing => weighing.figures.recovered else 0) + latest
}

pub spec fn granted(book: Notebook, step: Int) -> Int {
  book.top_ups.sum(top_up => if top_up.step == step { top_up.amount } else { 0 })
}

// All that the student may use in a step.
pub spec fn supply(book: Notebook, step: Int) -> Int { carried(book, step) + granted(book, step) }

// What was granted for this run of a step and those before it.
pub spec fn granted_through(book: Notebook, step: Int, run: Int) -> Int {
  book.top_ups.sum(it => if it.step == step and it.run <= run { it.amount } else { 0 })
}

// What the step's first unconfirmed run may use of its supply. It can't have a later run's top-up.
pub spec fn left(book: Notebook, step: Int) -> Int {
  carried(book, step) + granted_through(book, step, runs_confirmed(book, step)) - spent(book, step)
}

// Whether each step's runs together use no more than was carried into it and granted for them,
// and did so at each earlier run too.
pub spec fn uses_nothing_twice(book: Notebook) -> Bool {
  every step in 0..book.started.size {
    runs = book.started[step]
    runs.earlier.sum(weighing => Int(weighing.figures.used)) + runs.latest.figures.used
        <= carried(book, step) + granted_through(book, step, runs.earlier.size)
      and every run in 0..runs.earlier.size {
        runs.earlier[..run + 1].sum(weighing => Int(weighing.figures.used))
          <= carried(book, step) + granted_through(book, step, run)
      }
  }
}

// What the step's confirmed runs have used.
pub spec fn spent(book: Notebook, step: Int) -> Int {
  runs = book.started.get(step) else return 0
  latest = if is_confirmed(book, step) { runs.latest.figures.used } else { 0 }
  runs.earlier.sum(weighing => Int(weighing.figures.used)) + latest
}

pub spec fn is_topped_up(book: Notebook, step: Int, run: Int) -> Bool {
  any top_up in book.top_ups { top_up.step == step and top_up.run == run }
}

pub spec fn is_within_best_yield(figures: Figures, targets: Targets) -> Bool {
  (figures.recovered else 0) * targets.minimum <= figures.used * targets.best_yield
}

pub spec fn own_minimum(weighing: Weighing) -> Int {
  kept = weighing.kept_minimum else return weighing.targets.minimum
  min(kept, weighing.targets.minimum)
}

// Whether a run that's under way allowed these figures when it was last logged.
pub spec fn was_promised(book: Notebook, step: Int, figures: Figures) -> Bool {
  is_open(book, step)
    and own_minimum(book.started[step].latest) <= figures.used <= left(book, step)
    and is_within_best_yield(figures, book.started[step].latest.targets)
}

// Whether `book` is `other` without the last run that was started.
pub spec fn lacks_only_last_run(book: Notebook, other: Notebook) -> Bool {
  last = other.started.last() else return false
  step = other.started.size - 1
  has_the_rest = if last.earlier.is_empty() {
    book.started.size == step
  } else {
    book.started.size == step + 1
      and book.started[step].earlier + [book.started[step].latest] == last.earlier
  }

  has_the_rest
    and (every before in 0..step { book.started[before] == other.started[before] })
    and book.issued == other.issued
    and book.top_ups == other.top_ups
    and book.request == other.request
}

// ## When each change is allowed

pub spec fn may_start_step(book: Notebook, step: Int, figures: Figures, planned: Targets) -> Bool {
  is_next(book, step)
    and book.request is none
    and planned.minimum <= figures.used <= left(book, step)
    and is_within_best_yield(figures, planned)
}

// It's enough to meet either the course's targets or the run's own, and the student may always keep
// to what they used.
pub spec fn may_correct(book: Notebook, step: Int, figures: Figures, planned: Targets) -> Bool {
  if not is_open(book, step) or figures.used > left(book, step) { return false }
  was = book.started[step].latest
  is_enough = figures.used >= planned.minimum
    or figures.used >= own_minimum(was)
    or figures.used >= was.figures.used
  is_enough
    and (is_within_best_yield(figures, planned) or is_within_best_yield(figures, was.targets))
}

// This leaves out whether there's enough material.
pub spec fn may_run_again(book: Notebook, step: Int, allowed: Int) -> Bool {
  step == book.started.size - 1
    and is_confirmed(book, step)
    and (runs_confirmed(book, step) < allowed
      or is_topped_up(book, step, runs_confirmed(book, step)))
    and book.request is none
    and every top_up in book.top_ups { top_up.step != step + 1 }
}

pub spec fn may_start_run(
  book: Notebook,
  step: Int,
  run: Int,
  figures: Figures,
  planned: Targets,
  allowed: Int,
) -> Bool {
  may_run_again(book, step, allowed)
    and run == runs_confirmed(book, step)
    and planned.minimum <= figures.used <= left(book, step)
    and is_within_best_yield(figures, planned)
}

pub spec fn may_confirm(book: Notebook, step: Int) -> Bool {
  is_open(book, step)
    and book.started[step].latest.review is :unconfirmed
    and book.started[step].latest.figures.recovered is not none
}

pub spec fn may_send_back(book: Notebook, step: Int) -> Bool {
  step >= 0
    and step == book.started.size - 1
    and book.started[step].latest.review is not :sent_back(_)
    and not is_topped_up(book, step, book.started[step].earlier.size + 1)
    and book.request is none
    and every top_up in book.top_ups { top_up.step != step + 1 }
}

pub spec fn may_ask(
  book: Notebook,
  step: Int,
  run: Int,
  amount: Int,
  minimum: Int,
  allowed: Int,
) -> Bool {
  (is_next(book, step) or may_run_again(book, step, allowed))
    and run == runs_confirmed(book, step)
    and book.request is none
    and 0 < minimum - left(book, step) <= amount <= minimum
}

pub spec fn may_grant(book: Notebook, minimum: Int, allowed: Int) -> Bool {
  book.request is some(request)
    and (request.run < allowed or is_topped_up(book, request.step, request.run))
    and left(book, request.step) < minimum
}

pub spec fn may_take_back(book: Notebook) -> Bool {
  latest = book.top_ups.last() else return false
  is_for_next_run =
    latest.step == book.started.size - 1 and latest.run > book.started[latest.step].earlier.size
  (latest.step >= book.started.size or is_for_next_run) and book.request is none
}
