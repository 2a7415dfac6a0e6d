// The forms in which a student logs what they used and recovered.
import calls
import editing { Draft }
import widgets/dialog
import widgets/toasts
import ../../share/amounts { mg, percent }
import ../../share/run_names { run_name }
import ../../src/bench
import ../../src/notebook { Figures, Weighing }
import ../../src/report { StepReport }
import ../../src/entries { Entry }
import ./forms { Field, MassField }
import ./verdict { forecast }

// `children` says what starting rules out.
pub view StartForm(step: StepReport, next: read StepReport?, children: view()) {
  live title: Text = "Log {run_name(step.link.position, step.current_run)}"
  var draft = Draft<Figures>.blank()

  <form
    class="card"
    aria-label={@title}
    edits={edit @draft}
    key={(step.link.id, step.current_run)}
    on.submit={
      if step.current_run == 0 {
        await Server.bench.start_step(step.link.id, form)
      } else {
        await Server.bench.run_again(step.link.id, step.current_run, form)
      }
    }
  >
    <h3>{@title}</h3>
    <FigureFields figures={edit @draft} step={step} next={next}/>
    if step.link.position > 0 or step.current_run > 0 { <small class="muted">children()</small> }
    <button class="primary">
      if step.current_run == 0 { "Log weighing" } else { "Log run {step.current_run + 1}" }
    </button>
  </form>
}

// `children` goes beside its button.
pub view CorrectionForm(
  weighing: Weighing,
  step: StepReport,
  next: read StepReport?,
  children: view(),
) {
  var draft = Draft.of(weighing.figures)

  <form
    class="card"
    edits={edit @draft}
    key={(step.link.id, step.current_run)}
    on.submit={
      await Server.bench.correct(step.link.id, step.current_run, form)
      toasts.show("Your weighing is saved.", kind: :success)
    }
  >
    <h3>
      if weighing.figures.recovered is none { "Log your product" } else { "Correct your figures" }
    </h3>
    <FigureFields figures={edit @draft} step={step} next={next}/>
    <div class="row buttons">
      <button class="primary">"Save weighing"</button>
      children()
    </div>
  </form>
}

pub view CancelRunButton(entry: Entry) {
  live decision = calls.deciding_on(entry)

  fn cancel() {
    question: Text = "Are you sure you want to cancel {run_name(entry.step, entry.run)}?"
    detail: Text = "Its weighing is removed, and its {mg(entry.weighing.figures.used)} is yours to use again. Any top-up stays paid for."
    if await dialog.confirm(
      question,
      detail: detail,
      accept: "Cancel the run",
      decline: "Keep it",
      is_destructive: true,
    ) {
      await Server.bench.cancel_run(@decision.seen)
    }
  }

  <button type="button" on.click={await cancel()}>"Cancel this run"</button>
}

view FigureFields(edit figures: Draft<Figures>, step: StepReport, next: read StepReport?) {
  live least = step.limits.least_to_use
  live available = step.available

  <div class="field-pairs">
    <MassField
      label="Used"
      hint={
        if @least < @available {
          "From {mg(@least)} to {mg(@available)}."
        } else {
          "You have {mg(@available)}."
        }
      }
      value={edit @figures.used}
      required
    />
    <MassField
      label="Recovered"
      hint="Leave blank until it's dry."
      value={edit @figures.recovered}
    />
  </div>
  if @figures.value() is some(typed) and typed.used <= @available {
    <Preview figures={typed} step={step} next={next}/>
  }
  <Field
    label="Observations (optional)"
    placeholder="White needles, m.p. 148–150 °C"
    autocomplete="off"
    value={edit @figures.note}
  />
}

view Preview(figures: Figures, step: StepReport, next: read StepReport?) {
  best = step.limits.yield_basis.best_from(figures.used)

  <p class="preview">
    if figures.recovered is some(recovered) and recovered <= best {
      "{percent(recovered, best)}% of a possible {mg(best)}."
      if next is some(following) { " {forecast(recovered, following)}" }
    } else {
      "The best possible yield is {mg(best)}."
    }
  </p>
}
