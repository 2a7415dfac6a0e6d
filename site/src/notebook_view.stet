// One student's notebook. They and staff see the same thing, each with their own buttons.
import ../../share/amounts { mg }
import ../../src/notebooks { Opened }
import ../../src/report { Report }
import ./chart { MaterialChart }
import ./history_view { HistoryView }
import ./step_table { StepTable }
import ./verdict { Verdict }

pub view NotebookView(opened: Opened, children: view()) {
  report = opened.report

  if report.steps.is_empty() {
    <p class="empty">"The instructor hasn't set the first step yet."</p>
  } else {
    <div class="now">
      <Verdict report={report}/>
      children()
    </div>
    <Totals report={report}/>
    <section>
      <h2>"Material through the term"</h2>
      <MaterialChart report={report}/>
    </section>
    <section>
      <h2>"Weighings"</h2>
      <StepTable steps={report.steps} locks={opened.locks}/>
    </section>
    <HistoryView student_id={opened.student_id}/>
  }
}

view Totals(report: Report) {
  <dl class="stats">
    <div><dt>"Steps confirmed"</dt><dd>"{report.current} of {report.steps.size}"</dd></div>
    <div>
      <dt>"Last confirmed product"</dt><dd>{report.product.map(it => mg(it.total)) else "–"}</dd>
    </div>
    <div><dt>"Own yield in it"</dt><dd>{report.product.map(it => mg(it.own)) else "–"}</dd></div>
    <div><dt>"Marks spent on top-ups"</dt><dd>"{report.marks_lost}"</dd></div>
  </dl>
}
