// The buttons with which staff confirm a weighing or send it back.
import calls { Seen }
import icons { Icon }
import widgets/dialog
import ../../share/amounts { mg }
import ../../share/run_names { run_name }
import ../../src/entries { Entry }
import ../../src/review
import ./forms { ReasonDialog }

pub view ReviewButtons(name: Str, entry: Entry, is_locked: Bool = false) {
  live decision = calls.deciding_on(entry)
  var sending_back: Entry? = none  // as it was when the dialog opened

  // Rows move up as other assistants work, so this asks in case the press landed on the wrong one.
  fn confirm(recovered: Int) {
    question: Text = "Confirm {mg(recovered)} for {name}?"
    detail: Text =
      "It was made from {mg(entry.weighing.figures.used)}, in {run_name(entry.step, entry.run)}."
    if await dialog.confirm(question, detail: detail, accept: "Confirm weighing") {
      await Server.review.confirm(@decision.seen)
    }
  }

  <div class="row buttons">
    if entry.weighing.review is :unconfirmed
        and entry.weighing.figures.recovered is some(recovered) {
      <button class="primary small" aria-label="Confirm {name}" on.click={await confirm(recovered)}>
        <Icon name={icons.check}/>"Confirm"
      </button>
    }
    if entry.weighing.review is not :sent_back(_) and not is_locked {
      <button class="small" aria-label="Send back to {name}" on.click={@sending_back = entry}>
        "Send back"
      </button>
    }
  </div>
  if @sending_back is some(opened) {
    // The row may move on to another run, which the reason isn't meant for. The dialog then keeps
    // to its own, and the server says why that can't be sent back, as it does for a locked one.
    is_too_late = is_locked or run_of(entry) != run_of(opened)
    <ReasonDialog
      title="Send {name}'s weighing back"
      detail={describe(if is_too_late { opened } else { entry })}
      accept="Send it back"
      on.close={@sending_back = none}
      on.give={
        // allow(unchecked-edit): `opened` is just what the dialog shows, and no refresh changes it.
        await Server.review.send_back(
          if is_too_late { Seen.of(opened) } else { @decision.seen },
          value,
        )
      }
    />
  }
}

// A run that's started after a cancel can have the cancelled one's place.
fn run_of(entry: Entry) -> (Size, Size, Size) {
  (entry.step, entry.run, entry.weighing.cancels_before)
}

fn describe(entry: Entry) -> Text {
  figures = entry.weighing.figures
  outcome: Text = figures.recovered.map(it => "gave {mg(it)}") else "has gone in"
  "In {run_name(entry.step, entry.run)}, {mg(figures.used)} {outcome}."
}
