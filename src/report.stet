// A notebook read against the course: where its student stands, and the figures for each step.
import ../share/amounts { Marks, Targets, percent }
import ../share/plan { Link }
import ./ledger
import ./notebook { Limits, Notebook, TopUp, Weighing }
import ./own_yield { Batch, Flow }

pub type Stage =
  | short
  | top_up_asked
  | sent_back
  | awaiting_confirmation
  | at_bench
  | ready
  | finished

// A step that has been started. `recovery` is the product as a percentage of `best`.
pub data Work { weighing: Weighing, flow: Flow, best: Int, recovery: Int, is_locked: Bool }

// `carried` and `granted` are what the student may use, and `cost` is what the second cost them.
pub data StepReport {
  link: Link,
  limits: Limits,
  carried: Int,
  granted: Int,
  cost: Marks,
  work: Work?,
}

pub fn StepReport.confirmed_work(self) -> Work? {
  if @work?.weighing.review == :confirmed { @work } else { none }
}

// `current` is the position of the first step that isn't confirmed, and `product` is what the one
// before it made.
pub data Report {
  stage: Stage,
  current: Int,
  shortfall: Int,
  product: Batch?,
  steps: List<StepReport>,
  request: TopUp?,
  unused_top_up: TopUp?,
  marks_lost: Marks,
}

pub fn report_on(book: Notebook, chain: [Link]) -> Report {
  claim ledger.is_next(book, result.current) or ledger.is_open(book, result.current)
  claim (result.stage is :finished) == (result.current >= chain.size)

  // "Enough" and "short" are true, and the shortfall is just what's missing.
  claim if result.current < chain.size and ledger.is_next(book, result.current) {
    missing = chain[result.current].details.targets.minimum - ledger.left(book, result.current)
    result.shortfall == max(0, missing)
      and (result.stage is :top_up_asked) == (book.request is not none)
      and (result.stage is :short) == (book.request is none and missing > 0)
      and (result.stage is :ready) == (book.request is none and missing <= 0)
  } else {
    result.shortfall == 0 and result.stage is not (:short | :ready | :top_up_asked)
  }

  // The queue goes by this stage, so no weighed product is left waiting unseen.
  claim (result.stage is :awaiting_confirmation)
    == (result.current < chain.size
      and ledger.is_open(book, result.current)
      and book.started[result.current].latest.review is :unconfirmed
      and book.started[result.current].latest.figures.recovered is not none)

  claim result.steps.size == chain.size
  claim every step in 0..chain.size {
    result.steps[step].link == chain[step]
      and result.steps[step].carried == ledger.carried(book, step)
      and result.steps[step].granted == ledger.granted(book, step)
  }

  // Each step has its own weighing and its own yield.
  claim every step in 0..chain.size {
    result.steps[step].work?.weighing == book.started.get(step)?.latest
      and result.steps[step].work?.flow == own_yield.flows(book).get(step)
  }

  claim result.product == own_yield.flows(book).get(result.current - 1)?.product

  // Only a top-up that has been granted costs anything.
  claim result.marks_lost == book.top_ups.sum(top_up => top_up.cost)

  flows = own_yield.flows(book)
  shortfall = shortfall_now(book, chain)
  Report {
    stage: stage_of(book, chain.size, shortfall),
    current: book.current_step(),
    shortfall,
    product: flows.get(book.current_step() - 1)?.product,
    steps: List.filled_by(chain.size, step => StepReport {
      link: chain[step],
      limits: book.limits_for(step, chain[step].details.targets),
      carried: book.carried_into(step),
      granted: book.granted_for(step),
      cost: book.top_ups.filter(top_up => top_up.step == step).sum(top_up => top_up.cost),
      work: flows.get(step).map(flow => work_on(book, step, chain[step].details.targets, flow)),
    }),
    request: book.request,
    unused_top_up: book.unused_top_up(),
    marks_lost: book.marks_lost(),
  }
}

// Only a step that's waiting to be started can be short.
fn shortfall_now(book: Notebook, chain: [Link]) -> Int {
  step = book.current_step()
  link = chain.get(step) else return 0
  if step < book.started.size { 0 } else { book.shortfall(step, link.details.targets.minimum) }
}

fn stage_of(book: Notebook, step_count: Int, shortfall: Int) -> Stage {
  step = book.current_step()
  if step >= step_count { return :finished }
  if book.started.get(step)?.latest is some(weighing) {
    if weighing.review is :sent_back(_) { return :sent_back }
    return if weighing.figures.recovered is none { :at_bench } else { :awaiting_confirmation }
  }

  if book.request is not none { return :top_up_asked }
  if shortfall > 0 { :short } else { :ready }
}

fn work_on(book: Notebook, step: Size, planned: Targets, flow: Flow) -> Work {
  weighing = book.started[step].latest

  // A product that's still to be weighed will be judged by the limits as they are now.
  is_weighed = weighing.figures.recovered is not none
  targets = if is_weighed { weighing.targets } else { book.limits_for(step, planned).targets }
  best = targets.best_from(weighing.figures.used)
  Work {
    weighing,
    flow,
    best,
    recovery: percent(flow.product.total, best),
    is_locked: book.is_locked(step),
  }
}
