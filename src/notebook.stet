// One student's notebook, and each change that can be made to it. Who may make a change is decided
// in access.stet. A step is known here by its position in the chain, and a run by its position in
// its step, both from 0.
part notebook_targets, notebook_top_ups

import calls
import server/store
import ../share/amounts { Marks, Milligrams, Portion, Targets, mg }
import ../share/plan { RunsAllowed }
import ./ledger

pub type Note = Text where it.char_count() <= 300, "Keep the note to 300 characters."

pub type Reason = Text
  where not it.is_blank() and it.char_count() <= 300, "Give a reason of up to 300 characters."

// What the student writes down. `recovered` is none until the product has been weighed.
pub data Figures { used: Portion, recovered: Milligrams?, note: Note = "" }

pub type Review = unconfirmed | confirmed | sent_back(reason: Reason)

// One run. `targets` are what its best yield is scaled from, so for its minimum call `own_minimum`,
// which notebook_targets.stet explains. `kept_minimum` is what that was before the last correction.
// `cancels_before` is the notebook's count when the run was started, which tells it from any
// cancelled run whose place it took.
pub data Weighing {
  figures: Figures,
  targets: Targets,
  logged_at: Moment,
  review: Review,
  cancels_before: Size = 0,
  kept_minimum: Portion? = none,
}

// A step's weighings, one for each time that it has been run. Only the latest can still change.
pub data Runs { earlier: List<Weighing> = [], latest: Weighing }
  where earlier.all(weighing => weighing.review is :confirmed)

pub fn Runs.all(self) -> List<Weighing> { @earlier + [@latest] }

// What was started after a run, and so keeps it from changing. Each has that one's position. A
// notebook doesn't know of a run that was cancelled, so only locks.stet can say that there's none.
pub type Lock = later_run(Int) | later_step(Int)

pub fn Lock.refusal(self) -> calls.CallError {
  calls.invalid(match self {
    :later_run(run) => "Run {run + 1} has been started, so this weighing can't change."
    :later_step(step) => "Step {step + 1} has drawn on this weighing, so it can't change."
  })
}

// Starting material from the stockroom, for one run of a step. Later runs may use what that leaves.
pub data TopUp {
  step: Size,
  run: Size = 0,
  amount: Portion,
  cost: Marks,
  note: Note,
  asked_at: Moment,
}

pub data Notebook {
  issued: Milligrams = 0,     // for the first step
  started: List<Runs> = [],   // one for each step that has been started
  top_ups: List<TopUp> = [],  // those that have been granted
  request: TopUp? = none,
  cancels: Size = 0,  // This leaves out any that an older release saved.
}

pub Notebook is store.Row {
  version = 2

  fn upgrade(take old: NotebookV1) -> Notebook {
    Notebook {
      issued: old.issued,
      started: old.weighings.map(latest => Runs { latest }),
      top_ups: old.top_ups,
      request: old.request,
    }
  }
}

// A notebook as it was saved when each step had just one run.
data NotebookV1 {
  issued: Milligrams = 0,
  weighings: List<Weighing> = [],
  top_ups: List<TopUp> = [],
  request: TopUp? = none,
}

pub NotebookV1 is store.Row

// The first step that isn't confirmed.
pub fn Notebook.current_step(self) -> Size {
  claim ledger.is_next(self, result) or ledger.is_open(self, result)

  is_open = @started.last()?.latest is some(last) and last.review is not :confirmed
  if is_open { @started.size - 1 } else { @started.size }
}

// Adds up an amount over a step's confirmed runs.
fn Notebook.sum_confirmed(self, step: Size, amount: fn(Weighing) -> Int) -> Int {
  runs = @started.get(step) else return 0
  runs.earlier.sum(amount) + if runs.latest.review is :confirmed { amount(runs.latest) } else { 0 }
}

// A step's first run that isn't confirmed, which may not have been started.
pub fn Notebook.current_run(self, step: Size) -> Size {
  claim result == ledger.runs_confirmed(self, step)

  runs = @started.get(step) else return 0
  runs.earlier.size + if runs.latest.review is :confirmed { 1 } else { 0 }
}

// What the student brings to a step: the pool of the confirmed products of the step before.
pub fn Notebook.carried_into(self, step: Size) -> Int {
  claim result == ledger.carried(self, step)

  if step == 0 { return @issued }
  @sum_confirmed(step - 1, weighing => weighing.figures.recovered else 0)
}

pub fn Notebook.granted_for(self, step: Size) -> Int {
  @top_ups.sum(top_up => if top_up.step == step { top_up.amount } else { 0 })
}

// The most that a step's current run may use.
pub fn Notebook.available_for(self, step: Size) -> Int {
  claim result == ledger.left(self, step)

  spent = @sum_confirmed(step, weighing => Int(weighing.figures.used))
  run = @current_run(step)
  granted = @top_ups.sum(it => if it.step == step and it.run <= run { it.amount } else { 0 })
  @carried_into(step) + granted - spent
}

fn Notebook.has_later_step(self, step: Size) -> Bool { step + 1 < @started.size }

pub fn Notebook.lock_by_later_step(self, step: Size) -> Lock? {
  if @has_later_step(step) { :later_step(step + 1) } else { none }
}

pub fn Notebook.lock_by_later_run(self, step: Size, run: Size) -> Lock? {
  runs = try @started.get(step)
  if run < runs.earlier.size { :later_run(run + 1) } else { none }
}

// How many steps have a weighing, a top-up or a request.
pub fn Notebook.steps_reached(self) -> Int {
  claim ledger.stays_within(self, result)

  supplied = @top_ups.map(top_up => top_up.step + 1).max() else 0
  asked = @request.map(request => request.step + 1) else 0
  max(@started.size, max(supplied, asked))
}

// A larger issue reaches a student until their first run is confirmed. Once saved, it's theirs.
pub fn Notebook.receive_issue(edit self, amount: Milligrams) {
  if @current_step() == 0 and @current_run(0) == 0 { @issued = max(@issued, amount) }
}

// A run that has just been started, under the course's targets.
fn Notebook.new_weighing(self, figures: Figures, planned: Targets, now: Moment) -> Weighing {
  Weighing {
    figures,
    targets: planned,
    logged_at: now,
    review: :unconfirmed,
    cancels_before: @cancels,
  }
}

// Starts the first run of the current step. `planned` is what the course asks now.
pub fn Notebook.start_step(edit self, step: Size, figures: Figures, planned: Targets, now: Moment) {
  claim succeeds == ledger.may_start_step(old self, step, figures, planned)
  claim if succeeds and ledger.uses_nothing_twice(old self) { ledger.uses_nothing_twice(self) }
  claim if succeeds {
    @started[step].latest == Weighing {
      figures,
      targets: planned,
      logged_at: now,
      review: :unconfirmed,
      cancels_before: @cancels,
    }
  }

  // A run starts under the course's minimum.
  claim if succeeds { ledger.own_minimum(@started[step].latest) == planned.minimum }

  // Nobody starts with less than the minimum, or recovers more than the chemistry allows.
  claim if succeeds { figures.used >= planned.minimum }
  claim if succeeds {
    ledger.is_within_best_yield(figures, @started[step].latest.targets)
  }

  if step < @started.size {
    fail calls.invalid("You've already logged this step, perhaps on another device.")
  }

  @check_is_current(step)
  @check_figures(step, figures, limits_to_start(planned))
  if @request is not none { fail calls.invalid("Withdraw your top-up request first.") }
  @started.push(Runs { latest: @new_weighing(figures, planned, now) })
}

// Changes the figures of the run that's under way. `planned` is what the course asks now.
pub fn Notebook.correct(edit self, step: Size, figures: Figures, planned: Targets, now: Moment) {
  claim succeeds == ledger.may_correct(old self, step, figures, planned)
  claim if succeeds and ledger.uses_nothing_twice(old self) { ledger.uses_nothing_twice(self) }
  claim if succeeds {
    (was, saved) = ((old self).started[step].latest, @started[step].latest)
    saved.figures == figures
      and saved.logged_at == now
      and saved.review is :unconfirmed
      and saved.cancels_before == was.cancels_before
      and (saved.targets == planned or saved.targets == was.targets)
  }

  // A run's own minimum never rises.
  claim if succeeds {
    (was, saved) = ((old self).started[step].latest, @started[step].latest)
    ledger.own_minimum(saved) == min(ledger.own_minimum(was), saved.targets.minimum)
  }

  // Nobody recovers more than the chemistry allows.
  claim if succeeds {
    ledger.is_within_best_yield(figures, @started[step].latest.targets)
  }

  // Whatever the course has become, it takes nothing from a student who has started.
  claim if ledger.was_promised(old self, step, figures) { succeeds }

  was = @weighing(step)
  @check_is_current(step)
  limits = was.limits_to_correct(planned)
  @check_figures(step, figures, limits)
  @started[step].latest = Weighing {
    figures,
    targets: limits.yield_basis,
    logged_at: now,
    review: :unconfirmed,
    cancels_before: was.cancels_before,
    kept_minimum: was.own_minimum(),
  }
}

// A student keeps a run that they've paid for, even if the step now allows fewer.
fn Notebook.is_allowed(self, step: Size, run: Size, allowed: RunsAllowed) -> Bool {
  run < allowed or @has_top_up(step, run)
}

// Why the student can't start another run of this step, however much they have left for it.
pub fn Notebook.bar_to_another_run(self, step: Size, allowed: RunsAllowed) -> Text? {
  claim (result is none) == ledger.may_run_again(self, step, allowed)

  runs = @started.get(step) else return "That step hasn't been started."
  if @has_later_step(step) {
    return "Step {step + 2} has been started, so this can't be run again."
  }

  if runs.latest.review is not :confirmed { return "Your latest run has to be confirmed first." }
  if not @is_allowed(step, @current_run(step), allowed) {
    return "This step allows {allowed.with_noun("run", "runs")}."
  }

  if @request is not none { return "Withdraw your top-up request first." }
  if @top_ups.any(top_up => top_up.step == step + 1) {
    return "Step {step + 2} has a top-up. Ask an assistant to take that back first."
  }

  none
}

// Starts another run of a step, which locks the one before it.
pub fn Notebook.run_again(
  edit self,
  step: Size,
  run: Size,
  figures: Figures,
  planned: Targets,
  allowed: RunsAllowed,
  now: Moment,
) {
  claim succeeds == ledger.may_start_run(old self, step, run, figures, planned, allowed)
  claim if succeeds and ledger.uses_nothing_twice(old self) { ledger.uses_nothing_twice(self) }
  claim if succeeds {
    was = (old self).started[step]
    @started[step].earlier == was.earlier + [was.latest]
      and @started[step].latest == Weighing {
        figures,
        targets: planned,
        logged_at: now,
        review: :unconfirmed,
        cancels_before: @cancels,
      }
  }

  // It takes nothing from the pool that the student has, but the step is theirs to finish again.
  claim if succeeds {
    ledger.carried(self, step + 1) == ledger.carried(old self, step + 1)
      and ledger.is_open(self, step)
  }

  @check_may_start(step, run, allowed)
  @check_figures(step, figures, limits_to_start(planned))
  latest = @new_weighing(figures, planned, now)

  // allow(slow-guard): a step has at most three runs.
  @started[step] = Runs { earlier: @started[step].all(), latest }
}

// Removes a step's open run. A notebook doesn't know whether that was confirmed and then sent back,
// so the caller has to ask its history.
pub fn Notebook.cancel(edit self, step: Size) {
  claim succeeds == ledger.is_open(old self, step)
  claim if succeeds and ledger.uses_nothing_twice(old self) { ledger.uses_nothing_twice(self) }
  claim if succeeds { ledger.lacks_only_last_run(self, old self) }
  claim if succeeds { @cancels == old @cancels + 1 }

  // It neither costs nor refunds any marks, and no confirmed product comes or goes.
  claim @top_ups == old @top_ups
  claim every other: Int {
    ledger.carried(self, other) == ledger.carried(old self, other)
  }

  // All that the run had taken is there to use again.
  claim if succeeds { ledger.left(self, step) == ledger.left(old self, step) }

  @check_has_no_later_step(step)
  if @weighing(step).review is :confirmed {
    fail calls.invalid("A run that has been confirmed can't be cancelled.")
  }

  @cancels += 1
  var earlier = @started[step].earlier
  if earlier.pop() is some(latest) {
    @started[step] = Runs { earlier, latest }
  } else {
    _ = @started.pop()
  }
}

pub fn Notebook.confirm(edit self, step: Size) {
  claim succeeds == ledger.may_confirm(old self, step)
  claim if succeeds and ledger.uses_nothing_twice(old self) { ledger.uses_nothing_twice(self) }

  // The next step's pool grows by just what was weighed.
  claim if succeeds {
    (old self).started[step].latest.figures.recovered
      == ledger.carried(self, step + 1) - ledger.carried(old self, step + 1)
  }

  @check_has_no_later_step(step)
  weighing = @weighing(step)
  if weighing.review is :confirmed {
    fail calls.invalid("That weighing has already been confirmed.")
  }

  if weighing.review is :sent_back(_) {
    fail calls.invalid("That weighing was sent back, and hasn't been logged again yet.")
  }

  if weighing.figures.recovered is none {
    fail calls.invalid("The product hasn't been weighed yet.")
  }

  @started[step].latest.review = :confirmed
}

// A notebook doesn't know what a cancelled run has locked, so the caller has to ask locks.stet.
pub fn Notebook.send_back(edit self, step: Size, reason: Reason) {
  claim succeeds == ledger.may_send_back(old self, step)
  claim if succeeds and ledger.uses_nothing_twice(old self) { ledger.uses_nothing_twice(self) }
  claim if succeeds { @started[step].latest.review == :sent_back(reason) }

  if @weighing(step).review is :sent_back(_) {
    fail calls.invalid("That weighing has already been sent back.")
  }

  @check_has_no_later_step(step)
  if @request is not none {
    fail calls.invalid("A top-up request rests on this weighing. Decline that first.")
  }

  if @top_ups.any(top_up => top_up.step == step + 1)
      or @has_top_up(step, @started[step].earlier.size + 1) {
    fail calls.invalid("A top-up rests on this weighing. Take that back first.")
  }

  @started[step].latest.review = :sent_back(reason)
}

// The weighing that a caller means to change, which has to be its step's latest.
pub fn Notebook.weighing_to_change(self, step: Size, run: Size) -> Weighing {
  weighing = @weighing(step)
  if @lock_by_later_run(step, run) is some(lock) { fail lock.refusal() }
  if run > @started[step].earlier.size {
    fail calls.not_found("Nothing has been logged for that run.")
  }

  weighing
}

fn Notebook.weighing(self, step: Size) -> Weighing {
  @started.get(step)?.latest else fail calls.not_found("Nothing has been logged for that step.")
}

fn Notebook.check_has_no_later_step(self, step: Size) {
  if @lock_by_later_step(step) is some(lock) { fail lock.refusal() }
}

fn Notebook.check_is_current(self, step: Size) {
  @check_has_no_later_step(step)
  current = @current_step()
  if step < current {
    fail calls.invalid(
      "That step has been confirmed. If it's wrong, ask an assistant to send it back."
    )
  }

  if step > current {
    fail calls.invalid("Step {current + 1} has to be confirmed first.")
  }
}

// The caller names the run, so that a form that was left open can't start the one after it.
fn Notebook.check_may_start(self, step: Size, run: Size, allowed: RunsAllowed) {
  if run < @current_run(step) {
    fail calls.invalid("You've already logged that run, perhaps on another device.")
  }

  if @bar_to_another_run(step, allowed) is some(reason) { fail calls.invalid(reason) }
  if run > @current_run(step) { fail calls.invalid("Run {run} has to be confirmed first.") }
}
