// The buttons with which staff answer a request, or undo a grant.
import calls
import icons { Icon }
import widgets/dialog
import ../../share/amounts { marks, mg }
import ../../share/run_names { run_name, with_top_up_purpose }
import ../../src/stockroom { Slip }
import ./parts { describe_top_up }
import ./reason_dialog { ReasonDialog, keeping_to_run }

pub view RequestButtons(name: Str, slip: Slip) {
  live decision = calls.deciding_on(slip)
  live declining = keeping_to_run(slip, @decision.seen, it => is_for_same_run(it, slip))

  fn grant() {
    top_up = slip.top_up
    offer = with_top_up_purpose("{mg(top_up.amount)} to {name}", top_up.step, top_up.run)
    question: Text = "Grant {offer}?"
    detail: Text = "It costs them {marks(top_up.cost)}."
    if await dialog.confirm(question, detail: detail, accept: "Grant top-up") {
      await Server.stockroom.grant(@decision.seen)
    }
  }

  <div class="row buttons">
    <button class="primary small" aria-label="Grant {name}" on.click={await grant()}>
      <Icon name={icons.check}/>"Grant"
    </button>
    <button class="small" aria-label="Decline {name}" on.click={@declining.open()}>
      "Decline"
    </button>
  </div>
  if @declining.subject?.top_up is some(top_up) {
    <ReasonDialog
      title="Decline {name}'s request"
      detail="It's for {mg(top_up.amount)}, in {run_name(top_up.step, top_up.run)}."
      accept="Decline request"
      on.close={@declining.close()}
      on.give={await Server.stockroom.decline(@declining.seen, value)}
    />
  }
}

fn is_for_same_run(a: Slip, b: Slip) -> Bool {
  a.top_up.step == b.top_up.step and a.top_up.run == b.top_up.run
}

pub view TakeBackButton(slip: Slip) {
  live decision = calls.deciding_on(slip)

  fn take_back() {
    top_up = slip.top_up
    question: Text = "Take back {describe_top_up(top_up)}, and refund {marks(top_up.cost)}?"
    if await dialog.confirm(question, accept: "Take it back") {
      await Server.stockroom.take_back(@decision.seen)
    }
  }

  <div><button class="small" on.click={await take_back()}>"Take back"</button></div>
}
