// The buttons with which staff answer a request, or undo a grant.
import calls { Seen }
import icons { Icon }
import widgets/dialog
import ../../share/amounts { marks, mg }
import ../../share/run_names { run_name, with_top_up_purpose }
import ../../src/stockroom { Slip }
import ./forms { ReasonDialog }
import ./parts { describe_top_up }

pub view RequestButtons(name: Str, slip: Slip) {
  live decision = calls.deciding_on(slip)
  var declining: Slip? = none  // as it was when the dialog opened

  fn grant() {
    top_up = slip.top_up
    offer = with_top_up_purpose("{mg(top_up.amount)} to {name}", top_up.step, top_up.run)
    question: Text = "Grant {offer}?"
    detail: Text = "It costs them {marks(top_up.cost)}."
    if await dialog.confirm(question, detail: detail, accept: "Grant top-up") {
      await Server.stockroom.grant(@decision.seen)
    }
  }

  <div class="row buttons">
    <button class="primary small" aria-label="Grant {name}" on.click={await grant()}>
      <Icon name={icons.check}/>"Grant"
    </button>
    <button class="small" aria-label="Decline {name}" on.click={@declining = slip}>
      "Decline"
    </button>
  </div>
  if @declining is some(opened) {
    // The reason isn't meant for a newer request for another run. The server refuses the older one.
    is_too_late = (slip.top_up.step, slip.top_up.run) != (opened.top_up.step, opened.top_up.run)
    top_up = if is_too_late { opened.top_up } else { slip.top_up }
    <ReasonDialog
      title="Decline {name}'s request"
      detail="It's for {mg(top_up.amount)}, in {run_name(top_up.step, top_up.run)}."
      accept="Decline request"
      on.close={@declining = none}
      on.give={
        // allow(unchecked-edit): `opened` is just what the dialog shows, and no refresh changes it.
        await Server.stockroom.decline(
          if is_too_late { Seen.of(opened) } else { @decision.seen },
          value,
        )
      }
    />
  }
}

pub view TakeBackButton(slip: Slip) {
  live decision = calls.deciding_on(slip)

  fn take_back() {
    top_up = slip.top_up
    question: Text = "Take back {describe_top_up(top_up)}, and refund {marks(top_up.cost)}?"
    if await dialog.confirm(question, accept: "Take it back") {
      await Server.stockroom.take_back(@decision.seen)
    }
  }

  <div><button class="small" on.click={await take_back()}>"Take back"</button></div>
}
