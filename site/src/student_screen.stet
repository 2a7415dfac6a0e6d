// A student's notebook as staff see it.
import ../../share/amounts { marks, mg }
import ../../share/run_names { with_run_number }
import ../../src/account
import ../../src/notebooks { Opened }
import ../../src/stockroom { Slip }
import ./layout { Shell }
import ./notebook_view { NotebookView }
import ./parts { describe_top_up }
import ./review_buttons { ReviewButtons }
import ./stockroom_buttons { RequestButtons, TakeBackButton }

view StudentScreen(id: Text) at "/students/{id}" in Shell {
  live opened = await Server.notebooks.of_student(id)
  live me = await Server.account.me()

  <title>{@opened.name}</title>
  <header><hgroup><h1>{@opened.name}</h1><p>{@opened.course}</p></hgroup></header>
  <NotebookView opened={@opened}>
    if @me.role is not :student {
      <div class="stack decisions">
        <LatestTopUp opened={@opened}/><LatestWeighing opened={@opened}/>
      </div>
    }
  </NotebookView>
}

view LatestWeighing(opened: Opened) {
  entry = opened.latest else return
  step = opened.report.steps[entry.step]
  (weighing, run) = (entry.weighing, entry.run)
  is_locked = opened.locks[entry.step][run] is not none
  is_held = opened.report.request is not none or opened.report.unused_top_up is not none

  if weighing.review is not :sent_back(_) and not is_held {
    <div class="card stack">
      <h3>{with_run_number("Step {step.link.number}'s weighing", run)}</h3>
      <dl class="figures">
        <div><dt>"Used"</dt><dd>{mg(weighing.figures.used)}</dd></div>
        <div><dt>"Recovered"</dt><dd>{weighing.figures.recovered.map(mg) else "Not yet"}</dd></div>
      </dl>
      <p class="muted">
        if is_locked {
          "It's locked, since a later run or step was started and then cancelled."
        } else {
          "It can be sent back until a later step draws on it"
          if run + 1 < step.link.details.runs_allowed { ", or another run is started" }
          "."
        }
      </p>
      <ReviewButtons name={opened.name} entry={entry} is_locked={is_locked}/>
    </div>
  }
}

view LatestTopUp(opened: Opened) {
  student_id = opened.student_id

  if opened.report.request is some(top_up) {
    <div class="card stack">
      <h3>"Top-up request"</h3>
      <p>"{describe_top_up(top_up)}, at {marks(top_up.cost)}."</p>
      if not top_up.note.is_blank() { <p class="note">"“{top_up.note}”"</p> }
      <RequestButtons name={opened.name} slip={Slip { student_id, top_up }}/>
    </div>
  } else if opened.report.unused_top_up is some(top_up) {
    <div class="card stack">
      <h3>"Unused top-up"</h3>
      <p>"{describe_top_up(top_up)}, at {marks(top_up.cost)}."</p>
      if opened.locks.any(runs => runs.any(lock => lock is none)) {
        <p class="muted">"The weighing before it can't be sent back while it's out."</p>
      }
      <TakeBackButton slip={Slip { student_id, top_up }}/>
    </div>
  }
}
