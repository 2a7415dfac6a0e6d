// A student's own notebook, with the form for whatever they have to do next.
import ../../src/notebooks { Opened }
import ../../src/report { Report }
import ./notebook_view { NotebookView }
import ./top_up_forms { TopUpForm, WaitingRequest }
import ./weighing_forms { CorrectionForm, StartForm }

pub view MyNotebook(opened: Opened) {
  <title>"My notebook"</title>
  <header><hgroup><h1>"My notebook"</h1><p>{opened.course}</p></hgroup></header>
  <NotebookView student_id={opened.student_id} report={opened.report}>
    <NextTask student_id={opened.student_id} report={opened.report}/>
  </NotebookView>
}

view NextTask(student_id: Str, report: Report) {
  step = report.steps.get(report.current) else return
  next = report.steps.get(report.current + 1)

  if step.runs.last() is some(work) {
    <CorrectionForm weighing={work.weighing} step={step} next={next}/>
  } else if report.request is some(request) {
    <WaitingRequest request={request}/>
  } else if report.shortfall > 0 {
    <TopUpForm student_id={student_id} link={step.link} shortfall={report.shortfall}/>
  } else {
    <StartForm step={step} next={next}/>
  }
}
