// The buttons with which staff confirm a weighing or send it back.
import calls
import icons { Icon }
import widgets/dialog
import ../../share/amounts { mg }
import ../../share/plan { run_name }
import ../../src/review { Entry }
import ./forms { ReasonDialog }

pub view ReviewButtons(name: Str, entry: Entry) {
  live decision = calls.deciding_on(entry)
  var is_sending_back = false

  // Rows move up as other assistants work, so this asks in case the press landed on the wrong one.
  fn confirm(recovered: Int) {
    question: Text = "Confirm {mg(recovered)} for {name}?"
    detail: Text =
      "It was made from {mg(entry.weighing.figures.used)}, in {run_name(entry.step, entry.run)}."
    if await dialog.confirm(question, detail: detail, accept: "Confirm weighing") {
      await Server.review.confirm(@decision.seen)
    }
  }

  <div class="row buttons">
    if entry.weighing.review is :unconfirmed
        and entry.weighing.figures.recovered is some(recovered) {
      <button class="primary small" aria-label="Confirm {name}" on.click={await confirm(recovered)}>
        <Icon name={icons.check}/>"Confirm"
      </button>
    }
    if entry.weighing.review is not :sent_back(_) {
      <button class="small" aria-label="Send back to {name}" on.click={@is_sending_back = true}>
        "Send back"
      </button>
    }
  </div>
  if @is_sending_back {
    <ReasonDialog
      title="Send {name}'s weighing back"
      detail={describe(entry)}
      accept="Send it back"
      on.close={@is_sending_back = false}
      on.give={await Server.review.send_back(@decision.seen, value)}
    />
  }
}

fn describe(entry: Entry) -> Text {
  figures = entry.weighing.figures
  outcome: Text = figures.recovered.map(it => "gave {mg(it)}") else "has gone in"
  "In {run_name(entry.step, entry.run)}, {mg(figures.used)} {outcome}."
}
