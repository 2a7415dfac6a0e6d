// A student's side of a top-up: asking for one, and waiting for the answer.
import calls
import editing { Draft }
import ../../share/amounts { cost_of, marks, mg }
import ../../share/run_names { run_name }
import ../../src/bench { Wanted }
import ../../src/history
import ../../src/notebook { TopUp }
import ../../src/report { StepReport }
import ./forms { Field, MassField }
import ./parts { describe_top_up }

// `forgoes_run` says that the student could run the step before again instead.
pub view TopUpForm(student_id: Str, step: StepReport, forgoes_run: Bool) {
  live link = step.link
  live purpose = run_name(step.link.position, step.current_run)
  live title: Text = if forgoes_run or step.current_run > 0 {
    "Ask the stockroom for {@purpose}"
  } else {
    "Ask the stockroom"
  }

  live price = calls.deciding_on(step.link.details.price)
  live lines = Server.history.of_student(student_id)
  var draft = Draft<Wanted>.blank().preset((edit wanted) => wanted.amount.set(step.shortfall))

  <form
    class="card"
    aria-label={@title}
    edits={edit @draft}
    key={(@link.id, step.current_run)}
    on.submit={await Server.bench.ask_for_top_up(@link.id, step.current_run, @price.seen, form)}
  >
    <h3>{@title}</h3>
    if @lines?.last() is some(line)
        and line.step == @link.position
        and line.action is :declined(reason) {
      <p class="alert warning">"Your last request was declined: “{reason}”"</p>
    }
    <MassField
      label="Top-up"
      hint="From {mg(step.shortfall)} to {mg(@link.details.targets.minimum)}."
      value={edit @draft.amount}
      required
    />
    if @draft.amount.value() is some(amount) {
      <p class="preview">
        "If it's granted, this costs "
        <strong>{marks(cost_of(amount, @link.details.price))}</strong>
        ". It won't count toward your own yield."
      </p>
    }
    <Field label="What happened? (optional)" autocomplete="off" value={edit @draft.note}/>
    if forgoes_run {
      <small class="muted">
        "Step {@link.number - 1} can't be run again while this is waiting or granted."
      </small>
    }
    <button class="primary">
      "Ask for a top-up"
      if step.current_run > 0 { " for run {step.current_run + 1}" }
    </button>
  </form>
}

pub view WaitingRequest(request: TopUp) {
  live decision = calls.deciding_on(request)

  <div class="card stack">
    <h3>"Your request is with the stockroom"</h3>
    <p>"You asked for {describe_top_up(request)}, at {marks(request.cost)}."</p>
    <p class="muted">"It costs nothing unless it's granted. The answer will show here."</p>
    if request.run > 0 {
      <p class="muted">"You can't start anything while it waits."</p>
    }
    <button on.click={await Server.bench.withdraw_request(@decision.seen)}>
      "Withdraw request"
    </button>
  </div>
}
