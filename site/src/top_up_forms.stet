// A student's side of a top-up: asking for one, and waiting for the answer.
import calls
import editing { Draft }
import ../../share/amounts { Portion, cost_of, marks, mg }
import ../../src/bench { Wanted }
import ../../src/history
import ../../src/notebook { TopUp }
import ../../share/plan { Link }
import ./forms { Field, MassField }

pub view TopUpForm(student_id: Str, link: Link, shortfall: Portion) {
  live price = calls.deciding_on(link.details.price)
  live lines = Server.history.of_student(student_id)
  var draft = Draft<Wanted>.blank().preset((edit wanted) => wanted.amount.set(shortfall))

  <form
    class="card"
    edits={edit @draft}
    key={link.id}
    on.submit={await Server.bench.ask_for_top_up(link.id, 0, @price.seen, form)}
  >
    <h3>"Ask the stockroom"</h3>
    if @lines?.last()?.action is some(:declined(reason)) {
      <p class="alert warning">"Your last request was declined: “{reason}”"</p>
    }
    <MassField
      label="Top-up"
      hint="From {mg(shortfall)} to {mg(link.details.targets.minimum)}."
      value={edit @draft.amount}
      required
    />
    if @draft.amount.value() is some(amount) {
      <p class="preview">
        "If it's granted, this costs "
        <strong>{marks(cost_of(amount, link.details.price))}</strong>
        ". It won't count toward your own yield."
      </p>
    }
    <Field label="What happened? (optional)" autocomplete="off" value={edit @draft.note}/>
    <button class="primary">"Ask for a top-up"</button>
  </form>
}

pub view WaitingRequest(request: TopUp) {
  live decision = calls.deciding_on(request)

  <div class="card stack">
    <h3>"Your request is with the stockroom"</h3>
    <p>"You asked for {mg(request.amount)}, at {marks(request.cost)}."</p>
    <p class="muted">"It costs nothing unless it's granted. The answer will show here."</p>
    <button on.click={await Server.bench.withdraw_request(@decision.seen)}>
      "Withdraw request"
    </button>
  </div>
}
