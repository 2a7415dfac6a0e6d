// A notebook's history, newest first.
import widgets/relative_time { RelativeTime }
import ../../share/amounts { marks, mg }
import ../../share/run_names { run_name }
import ../../src/history { Line }
import ./parts { describe_top_up }

const recent_lines = 6

pub view HistoryView(student_id: Str) {
  live history = Server.history.of_student(student_id)
  var shows_all = false

  lines = @history else return

  if lines.is_empty() { return }
  <section>
    <h2>"History"</h2>
    <ul class="list history">
      for i, line in lines.reversed() key lines.size - i {
        if @shows_all or i < recent_lines {
          <li>
            <div><strong>{line.name}</strong> " {describe(line)}"</div>
            <RelativeTime at={line.at} is_past={true} class="muted"/>
          </li>
        }
      }
    </ul>
    if not @shows_all and lines.size > recent_lines {
      <div><button class="link" on.click={@shows_all = true}>"Show all {lines.size}"</button></div>
    }
  </section>
}

fn describe(line: Line) -> Text {
  step = run_name(line.step, line.run)
  match line.action {
    :logged(figures) => match figures.recovered {
      some(recovered) => "logged {mg(recovered)} from {mg(figures.used)} in {step}."
      none => "started {step} with {mg(figures.used)}."
    }
    :confirmed(figures) => "confirmed {mg(figures.recovered else 0)} in {step}."
    :sent_back(reason) => "sent {step} back: “{reason}”"
    :cancelled => "cancelled {step}."
    :asked(top_up) => "asked for {mg(top_up.amount)} for {step}, at {marks(top_up.cost)}."
    :withdrew => "withdrew the request for {step}."
    :granted(top_up) => "granted {mg(top_up.amount)} for {step}, at {marks(top_up.cost)}."
    :declined(reason) => "declined the request for {step}: “{reason}”"
    :took_back(top_up) => "took back {describe_top_up(top_up)}, and refunded {marks(top_up.cost)}."
  }
}
