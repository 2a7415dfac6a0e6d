// A notebook read against the course: where its student stands, and the figures for each step. A
// report doesn't say which runs are locked, since that takes the history too.
import ../share/amounts { Marks, Targets, percent }
import ../share/plan { Link }
import ./ledger
import ./notebook { Limits, Notebook, TopUp, Weighing }
import ./own_yield { Batch, Flow }

pub type Stage =
  | short
  | top_up_asked
  | sent_back
  | awaiting_confirmation
  | at_bench
  | ready
  | finished

// One run. `recovery` is the product as a percentage of `best`. `granted` is the top-ups that were
// for this run, and `cost` is what they cost.
pub data Work {
  weighing: Weighing,
  flow: Flow,
  own_minimum: Int,
  best: Int,
  recovery: Int,
  granted: Int,
  cost: Marks,
}

// `carried` and `granted` are what the step's runs may use together. The fields after `runs` are
// about its first run that isn't confirmed, which may not have been started.
pub data StepReport {
  link: Link,
  carried: Int,
  granted: Int,
  runs: List<Work>,
  current_run: Size,
  limits: Limits,
  available: Int,
  shortfall: Int,
}

pub fn StepReport.confirmed_runs(self) -> [Work] { @runs[..@current_run] }

// `current` is the position of the first step that isn't confirmed, and `product` is the pool of
// the last step that has a confirmed run. `rerun` is the position of a step that the student could
// run again, given enough material.
pub data Report {
  stage: Stage,
  current: Int,
  shortfall: Int,
  product: Batch?,
  steps: List<StepReport>,
  rerun: Size?,
  request: TopUp?,
  unused_top_up: TopUp?,
  marks_lost: Marks,
}

pub fn report_on(book: Notebook, chain: [Link]) -> Report {
  claim ledger.is_next(book, result.current) or ledger.is_open(book, result.current)
  claim (result.stage is :finished) == (result.current >= chain.size)

  // "Enough" and "short" are true, and the shortfall is just what's missing.
  claim if result.current < chain.size and ledger.is_next(book, result.current) {
    missing = chain[result.current].details.targets.minimum - ledger.left(book, result.current)
    result.shortfall == max(0, missing)
      and (result.stage is :top_up_asked) == (book.request is not none)
      and (result.stage is :short) == (book.request is none and missing > 0)
      and (result.stage is :ready) == (book.request is none and missing <= 0)
  } else {
    result.shortfall == 0 and result.stage is not (:short | :ready | :top_up_asked)
  }

  // The queue goes by this stage, so no weighed product is left waiting unseen.
  claim (result.stage is :awaiting_confirmation)
    == (result.current < chain.size
      and ledger.is_open(book, result.current)
      and book.started[result.current].latest.review is :unconfirmed
      and book.started[result.current].latest.figures.recovered is not none)

  claim result.steps.size == chain.size
  claim every step in 0..chain.size {
    result.steps[step].link == chain[step]
      and result.steps[step].carried == ledger.carried(book, step)
      and result.steps[step].granted == ledger.granted(book, step)
      and result.steps[step].current_run == ledger.runs_confirmed(book, step)
      and result.steps[step].available == ledger.left(book, step)
      and result.steps[step].shortfall
        == max(0, chain[step].details.targets.minimum - ledger.left(book, step))
  }

  // Each run has its own weighing and its own yield.
  claim every step in 0..chain.size {
    runs = result.steps[step].runs
    if book.started.get(step) is some(started) {
      runs.size == started.earlier.size + 1 and every run in 0..runs.size {
        runs[run].weighing == (started.earlier.get(run) else started.latest)
          and runs[run].flow == own_yield.flows(book)[step][run]
      }
    } else {
      runs.is_empty()
    }
  }

  // Only confirmed runs are in the product.
  spec last = if ledger.runs_confirmed(book, result.current) > 0 {
    result.current
  } else {
    result.current - 1
  }

  claim (result.product is none) == (last < 0)
  claim if result.product is some(product) {
    confirmed = own_yield.flows(book)[last][..ledger.runs_confirmed(book, last)]
    product.total == own_yield.total_made(confirmed)
      and product.own == own_yield.own_made(confirmed)
  }

  // Another run is offered just when it's allowed.
  claim every step in 0..chain.size {
    (result.rerun == step) == ledger.may_run_again(book, step, chain[step].details.runs_allowed)
  }

  // Only a top-up that has been granted costs anything.
  claim result.marks_lost == book.top_ups.sum(top_up => top_up.cost)

  flows = own_yield.flows(book)
  shortfall = shortfall_now(book, chain)
  Report {
    stage: stage_of(book, chain.size, shortfall),
    current: book.current_step(),
    shortfall,
    product: last_product(book, flows),
    steps: List.filled_by(chain.size, step => step_report(book, step, chain[step], flows)),
    rerun: rerun_of(book, chain),
    request: book.request,
    unused_top_up: book.unused_top_up(),
    marks_lost: book.marks_lost(),
  }
}

fn step_report(book: Notebook, step: Size, link: Link, flows: [List<Flow>]) -> StepReport {
  planned = link.details.targets
  run_count = flows.get(step)?.size else 0
  StepReport {
    link,
    carried: book.carried_into(step),
    granted: book.granted_for(step),
    runs: List.filled_by(run_count, run => work_on(book, step, run, planned, flows[step][run])),
    current_run: book.current_run(step),
    limits: book.limits_for(step, planned),
    available: book.available_for(step),
    shortfall: book.shortfall(step, planned.minimum),
  }
}

fn last_product(book: Notebook, flows: [List<Flow>]) -> Batch? {
  current = book.current_step()
  step = if book.current_run(current) > 0 { current } else { current - 1 }
  runs = try flows.get(step)
  own_yield.pool(runs[..book.current_run(step)])
}

fn rerun_of(book: Notebook, chain: [Link]) -> Size? {
  step = try Size.of(book.started.size - 1)
  link = try chain.get(step)
  if book.bar_to_another_run(step, link.details.runs_allowed) is none { step } else { none }
}

// Only a step that's waiting to be started can be short.
fn shortfall_now(book: Notebook, chain: [Link]) -> Int {
  step = book.current_step()
  link = chain.get(step) else return 0
  if step < book.started.size { 0 } else { book.shortfall(step, link.details.targets.minimum) }
}

fn stage_of(book: Notebook, step_count: Int, shortfall: Int) -> Stage {
  step = book.current_step()
  if step >= step_count { return :finished }
  if book.started.get(step)?.latest is some(weighing) {
    if weighing.review is :sent_back(_) { return :sent_back }
    return if weighing.figures.recovered is none { :at_bench } else { :awaiting_confirmation }
  }

  if book.request is not none { return :top_up_asked }
  if shortfall > 0 { :short } else { :ready }
}

fn work_on(book: Notebook, step: Size, run: Size, planned: Targets, flow: Flow) -> Work {
  runs = book.started[step]
  weighing = runs.earlier.get(run) else runs.latest
  top_ups = book.top_ups.filter(top_up => top_up.step == step and top_up.run == run)

  // A product that's still to be weighed will be judged by the limits as they are now.
  is_weighed = weighing.figures.recovered is not none
  basis = if is_weighed { weighing.targets } else { book.limits_for(step, planned).yield_basis }
  best = basis.best_from(weighing.figures.used)
  Work {
    weighing,
    flow,
    own_minimum: weighing.own_minimum(),
    best,
    recovery: percent(flow.product.total, best),
    granted: top_ups.sum(top_up => Int(top_up.amount)),
    cost: top_ups.sum(top_up => top_up.cost),
  }
}
