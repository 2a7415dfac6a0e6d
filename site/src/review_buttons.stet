// The buttons with which staff confirm a weighing or send it back.
import calls
import icons { Icon }
import widgets/dialog
import ../../share/amounts { mg }
import ../../share/run_names { run_name }
import ../../src/entries { Entry }
import ../../src/review
import ./reason_dialog { ReasonDialog, keeping_to_run }

pub view ReviewButtons(name: Str, entry: Entry, is_locked: Bool = false) {
  live decision = calls.deciding_on(entry)
  live sending_back =
    keeping_to_run(entry, @decision.seen, it => is_same_run(it, entry) and not is_locked)

  // Rows move up as other assistants work, so this asks in case the press landed on the wrong one.
  fn confirm(recovered: Int) {
    question: Text = "Confirm {mg(recovered)} for {name}?"
    detail: Text =
      "It was made from {mg(entry.weighing.figures.used)}, in {run_name(entry.step, entry.run)}."
    if await dialog.confirm(question, detail: detail, accept: "Confirm weighing") {
      await Server.review.confirm(@decision.seen)
    }
  }

  <div class="row buttons">
    if entry.weighing.review is :unconfirmed
        and entry.weighing.figures.recovered is some(recovered) {
      <button class="primary small" aria-label="Confirm {name}" on.click={await confirm(recovered)}>
        <Icon name={icons.check}/>"Confirm"
      </button>
    }
    if entry.weighing.review is not :sent_back(_) and not is_locked {
      <button class="small" aria-label="Send back to {name}" on.click={@sending_back.open()}>
        "Send back"
      </button>
    }
  </div>
  if @sending_back.subject is some(subject) {
    <ReasonDialog
      title="Send {name}'s weighing back"
      detail={describe(subject)}
      accept="Send it back"
      on.close={@sending_back.close()}
      on.give={await Server.review.send_back(@sending_back.seen, value)}
    />
  }
}

// A run that's started after a cancel can have the cancelled one's place.
fn is_same_run(a: Entry, b: Entry) -> Bool {
  a.step == b.step and a.run == b.run and a.weighing.cancels_before == b.weighing.cancels_before
}

fn describe(entry: Entry) -> Text {
  figures = entry.weighing.figures
  outcome: Text = figures.recovered.map(it => "gave {mg(it)}") else "has gone in"
  "In {run_name(entry.step, entry.run)}, {mg(figures.used)} {outcome}."
}
