// A student's notebook as staff see it.
import ../../src/account
import ../../src/notebooks { Opened }
import ../../src/review { Entry }
import ./layout { Shell }
import ./notebook_view { NotebookView }
import ./review_buttons { ReviewButtons }

view StudentScreen(id: Text) at "/students/{id}" in Shell {
  live opened = await Server.notebooks.of_student(id)
  live me = await Server.account.me()

  <title>{@opened.name}</title>
  <header><hgroup><h1>{@opened.name}</h1><p>{@opened.course}</p></hgroup></header>
  <NotebookView student_id={id} report={@opened.report}>
    if @me.role is not :student {
      <div class="stack decisions"><LatestWeighing opened={@opened}/></div>
    }
  </NotebookView>
}

// Every earlier weighing is locked, so this is the only one to decide on.
view LatestWeighing(opened: Opened) {
  step = opened.report.steps.last_where(it => it.work is not none) else return
  weighing = step.work?.weighing else return

  if weighing.review is not :sent_back(_) {
    <div class="card stack">
      <h3>"Step {step.link.number}'s weighing"</h3>
      <p class="muted">"It can be sent back until a later step draws on it."</p>
      <ReviewButtons
        name={opened.name}
        entry={Entry { student_id: opened.student_id, step: step.link.number - 1, weighing }}
      />
    </div>
  }
}
