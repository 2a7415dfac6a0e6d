// A student's own notebook, with the form for whatever they have to do next.
import ../../src/notebooks { Opened }
import ../../src/report { Report }
import ../../src/entries { Entry }
import ./notebook_view { NotebookView }
import ./top_up_forms { TopUpForm, WaitingRequest }
import ./weighing_forms { CancelRunButton, CorrectionForm, StartForm }

pub view MyNotebook(opened: Opened, cancellable: Entry?) {
  <title>"My notebook"</title>
  <header><hgroup><h1>"My notebook"</h1><p>{opened.course}</p></hgroup></header>
  <NotebookView opened={opened}>
    <NextTask student_id={opened.student_id} report={opened.report} cancellable={cancellable}/>
  </NotebookView>
}

view NextTask(student_id: Str, report: Report, cancellable: Entry?) {
  if report.steps.get(report.current) is some(step) and step.runs.last() is some(work) {
    <CorrectionForm
      weighing={work.weighing}
      step={step}
      next={report.steps.get(report.current + 1)}
    >
      if cancellable is some(entry) { <CancelRunButton entry={entry}/> }
    </CorrectionForm>
  } else if report.request is some(request) {
    <WaitingRequest request={request}/>
  } else {
    <WayOn student_id={student_id} report={report} at={report.current}/>
    if report.rerun is some(at) {
      <WayOn student_id={student_id} report={report} at={at}/>
    }
  }
}

// The form that starts a step's next run, or else asks for what that lacks.
view WayOn(student_id: Str, report: Report, at: Int) {
  step = report.steps.get(at) else return
  forgoes_run = report.rerun == at - 1
  step_before = step.link.number - 1  // as people number it

  if step.shortfall > 0 {
    <TopUpForm student_id={student_id} step={step} forgoes_run={forgoes_run}/>
  } else {
    <StartForm step={step} next={report.steps.get(at + 1)}>
      if step.current_run > 0 {
        "This locks run {step.current_run}'s weighing for good."
      } else if forgoes_run {
        "This locks step {step_before}'s weighing for good. That step can then be run again only if this run is cancelled."
        if report.unused_top_up?.step == at - 1 { " Step {step_before}'s top-up stays paid for." }
      } else {
        "This locks step {step_before}'s weighing for good."
      }
    </StartForm>
  }
}
