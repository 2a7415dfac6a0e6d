// The buttons with which staff answer a request, or undo a grant.
import calls
import icons { Icon }
import widgets/dialog
import ../../share/amounts { marks, mg }
import ../../share/plan { run_name }
import ../../src/stockroom { Slip }
import ./forms { ReasonDialog }
import ./parts { purpose_of }

pub view RequestButtons(name: Str, slip: Slip) {
  live decision = calls.deciding_on(slip)
  var is_declining = false

  fn grant() {
    question: Text = "Grant {mg(slip.top_up.amount)} to {name}{purpose_of(slip.top_up)}?"
    detail: Text = "It costs them {marks(slip.top_up.cost)}."
    if await dialog.confirm(question, detail: detail, accept: "Grant top-up") {
      await Server.stockroom.grant(@decision.seen)
    }
  }

  <div class="row buttons">
    <button class="primary small" aria-label="Grant {name}" on.click={await grant()}>
      <Icon name={icons.check}/>"Grant"
    </button>
    <button class="small" aria-label="Decline {name}" on.click={@is_declining = true}>
      "Decline"
    </button>
  </div>
  if @is_declining {
    <ReasonDialog
      title="Decline {name}'s request"
      detail="It's for {mg(slip.top_up.amount)}, in {run_name(slip.top_up.step, slip.top_up.run)}."
      accept="Decline request"
      on.close={@is_declining = false}
      on.give={await Server.stockroom.decline(@decision.seen, value)}
    />
  }
}

pub view TakeBackButton(slip: Slip) {
  live decision = calls.deciding_on(slip)

  fn take_back() {
    top_up = slip.top_up
    question: Text =
      "Take back {mg(top_up.amount)}{purpose_of(top_up)}, and refund {marks(top_up.cost)}?"
    if await dialog.confirm(question, accept: "Take it back") {
      await Server.stockroom.take_back(@decision.seen)
    }
  }

  <div><button class="small" on.click={await take_back()}>"Take back"</button></div>
}
