// The class's results as a spreadsheet, for the grade book. Only confirmed runs are in it.
import csv
import server/backend { User }
import ./notebooks
import ./own_yield
import ./report { StepReport }
import ./state { database }

const step_headings: [Str] = ["top-up", "used", "recovered", "own yield"]

export query as_csv(user: User) -> Text {
  db = database.state()
  var sheet = csv.Writer.for_people(',', [:words, :words])
  for heading in ["Student", "Email", "Marks spent"] { sheet.write_cell(heading) }
  for link in db.course.chain() {
    for heading in step_headings { sheet.write_cell("Step {link.number} {heading} (mg)") }
    sheet.write_cell("Step {link.number} runs")
  }

  sheet.end_row()
  for listed in notebooks.list_class(db, user).sorted_by(it => it.name) {
    email = database.members().get(listed.student_id)?.name else ""
    student: List<Text> = [listed.name, email, "{listed.report.marks_lost}"]
    sheet.write_row(student + listed.report.steps.flat_map(step_cells))
  }

  // Excel needs this mark to show accents.
  "\u{feff}{sheet.take_text()}"
}

fn step_cells(step: StepReport) -> List<Text> {
  flows = step.confirmed_runs().map(work => work.flow)
  if flows.is_empty() { return ["{step.granted}", "", "", "", "0"] }
  (used, product) = (flows.sum(flow => Int(flow.used.total)), own_yield.pool(flows))
  ["{step.granted}", "{used}", "{product.total}", "{product.own}", "{flows.size}"]
}
