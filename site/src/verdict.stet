// The answer to "Is there enough for next week?"
import locale
import ../../share/amounts { cost_of, marks, mg, percent }
import ../../share/run_names { with_run_number }
import ../../src/report { Report, StepReport, Work }
import ./parts { tone_of }

pub view Verdict(report: Report) {
  <div class="card stack verdict tone-{tone_of(report.stage)}">
    if report.steps.get(report.current) is some(step) {
      <p class="eyebrow">
        "Step {step.link.number} of {report.steps.size} · "
        {with_run_number(step.link.details.title, step.current_run)}
        if step.link.details.day is some(day) { " · {locale.date(day)}" }
      </p>
      if step.runs.last() is some(work) {
        <InProgress work={work} next={report.steps.get(report.current + 1)}/>
      } else {
        <NotStarted step={step}/>
      }
    } else {
      <h2>"The chain is complete"</h2>
      <p>"Every step has been weighed and confirmed."</p>
    }
    if report.rerun is some(at) { <AnotherRun step={report.steps[at]}/> }
  </div>
}

view NotStarted(step: StepReport) {
  live details = step.link.details
  live shortfall = step.shortfall

  <h2>
    if @shortfall > 0 { "{mg(@shortfall)} short" } else { "Enough to continue" }
  </h2>
  <p>
    "There's {mg(step.available)} of {step.link.material}, and this step needs {mg(@details.targets.minimum)}."
  </p>
  <Gauge
    product={step.carried}
    granted={step.granted}
    minimum={@details.targets.minimum}
    source={if step.link.position == 0 { "Issued" } else { "Confirmed product" }}
  />
  if @shortfall > 0 { <p><SmallestTopUp step={step}/></p> }
}

view AnotherRun(step: StepReport) {
  <p class="another-run">
    if step.shortfall > 0 {
      "Step {step.link.number} can be run again, with a top-up. There's "
      <strong>{mg(step.available)}</strong>
      " left, and a run needs {mg(step.link.details.targets.minimum)}. "
      <SmallestTopUp step={step}/>
    } else {
      "Step {step.link.number} can be run again from the " <strong>{mg(step.available)}</strong>
      " left, for "
      <strong>
        if step.granted > 0 { "nothing more" } else { "nothing" }
      </strong> "."
    }
  </p>
}

view SmallestTopUp(step: StepReport) {
  "The smallest top-up that would do is " <strong>{mg(step.shortfall)}</strong> ", for "
  <strong>{marks(cost_of(step.shortfall, step.link.details.price))}</strong> "."
}

view InProgress(work: Work, next: read StepReport?) {
  live used = mg(work.weighing.figures.used)

  if work.weighing.review is :sent_back(reason) {
    <h2>"Sent back"</h2>
    <p>"The weighing has to be logged again. Staff wrote:"</p>
    <blockquote>{reason}</blockquote>
  } else if work.weighing.figures.recovered is some(recovered) {
    <h2>"Waiting to be confirmed"</h2>
    <p>"{@used} gave {mg(recovered)}, which is {work.recovery}% of the best possible."</p>
    if next is some(step) {
      <Gauge
        source="Unconfirmed product"
        product={recovered}
        earlier={step.carried}
        minimum={step.link.details.targets.minimum}
      />
      <p>{forecast(recovered, step)}</p>
    }
  } else {
    <h2>"At the bench"</h2>
    <p>"{@used} has gone in, which can give up to {mg(work.best)}."</p>
    if next is some(step) {
      <p>
        "Step {step.link.number} will need {mg(step.link.details.targets.minimum)} of it"
        if step.carried > 0 { ", and earlier runs have made {mg(step.carried)}" }
        "."
      </p>
    }
  }
}

// Says how the next step would stand with this much more product in its pool.
pub fn forecast(recovered: Int, next: StepReport) -> Text {
  missing = next.link.details.targets.minimum - next.carried - recovered
  outcome: Text = if missing > 0 { "{mg(missing)} short" } else { "enough" }
  "Once confirmed, that's {outcome} for step {next.link.number}."
}

// A graduated tube on its side, filled with what there is, and marked at what's needed.
// `earlier` is what a step's earlier runs have made.
view Gauge(source: Str, product: Int, minimum: Int, granted: Int = 0, earlier: Int = 0) {
  live capacity = max(earlier + product + granted, minimum) * 11 / 10

  <div class="gauge" aria-hidden="true">
    <span class="fill-product" style.width="{percent(earlier + product, @capacity)}%"></span>
    <span class="fill-top-up" style.width="{percent(granted, @capacity)}%"></span>
    <span class="gauge-mark" style.left="{percent(minimum, @capacity)}%"></span>
  </div>
  <ul class="legend">
    if earlier > 0 {
      <li><i class="fill-product"></i>"Earlier runs {mg(earlier)}"</li>
    }
    <li><i class="fill-product"></i>"{source} {mg(product)}"</li>
    if granted > 0 { <li><i class="fill-top-up"></i>"Top-up {mg(granted)}"</li> }
    <li><i class="key-mark"></i>"Minimum {mg(minimum)}"</li>
  </ul>
}
