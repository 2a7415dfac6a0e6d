// The whole class at a glance, for staff.
import fields
import server/backend { User }
import ../share/amounts { Marks, percent }
import ../share/plan { Link }
import ./notebooks { Listed }
import ./report { Report, Stage, StepReport }
import ./state { State }

pub type Progress = not_started | started | confirmed | confirmed_with_top_up

// `product` and `own` are from the last step that has a confirmed run.
pub data StudentRow {
  id: Text,
  name: Text,
  steps_confirmed: Int,
  progress: List<Progress>,
  stage: Stage,
  shortfall: Int,
  product: Int?,
  own: Int?,
  marks_lost: Marks,
}

// `confirmed` counts students. `recovery` is the product of every confirmed run as a percentage of
// the best possible. `needed` is what the stockroom would have to give out for everyone who is
// short to start the step, and leaves out further runs.
pub data StepRow {
  step: Text,
  material: Text,
  confirmed: Int,
  confirmed_runs: Int,
  recovery: Int,
  granted: Int,
  short: Int,
  needed: Int,
}

pub StudentRow is fields.Fields
pub StepRow is fields.Fields

pub data Overview { course: Text, students: List<StudentRow>, steps: List<StepRow> }

export query overview(user: User, db: State) -> Overview {
  class = notebooks.list_class(db, user)
  reports = class.map(listed => listed.report)
  Overview {
    course: db.course.settings.title,
    students: class.map(student_row),
    steps: db.course.chain().map(link => step_row(link, reports)),
  }
}

fn student_row(listed: Listed) -> StudentRow {
  report = listed.report
  StudentRow {
    id: listed.student_id,
    name: listed.name,
    steps_confirmed: report.current,
    progress: report.steps.map(progress_of),
    stage: report.stage,
    shortfall: report.shortfall,
    product: report.product?.total,
    own: report.product?.own,
    marks_lost: report.marks_lost,
  }
}

fn progress_of(step: StepReport) -> Progress {
  if step.runs.is_empty() { return :not_started }
  if step.current_run < step.runs.size { return :started }
  if step.granted > 0 { :confirmed_with_top_up } else { :confirmed }
}

fn step_row(link: Link, reports: [Report]) -> StepRow {
  at = link.position
  done = reports.flat_map(report => report.steps[at].confirmed_runs())
  short = reports.filter(report => report.current == at and report.shortfall > 0)
  StepRow {
    step: link.label(),
    material: link.material,
    confirmed: reports.count(report => report.current > at),
    confirmed_runs: done.size,
    recovery: percent(done.sum(work => work.flow.product.total), done.sum(work => work.best)),
    granted: reports.sum(report => report.steps[at].granted),
    short: short.size,
    needed: short.sum(report => report.shortfall),
  }
}
