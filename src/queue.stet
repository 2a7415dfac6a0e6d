// What's waiting for staff, oldest first.
import fields
import server/backend { User }
import ../share/amounts { Marks }
import ../share/run_names { with_run_number, with_top_up_purpose }
import ./entries { Entry }
import ./notebooks { Listed }
import ./state { State }
import ./stockroom { Slip }

pub data WaitingWeighing {
  name: Text,
  step: Text,
  used: Int,
  recovered: Int,
  recovery: Int,
  logged_at: Moment,
  entry: Entry,
}

pub WaitingWeighing is fields.Fields

pub data WaitingRequest {
  name: Text,
  material: Text,
  shortfall: Int,
  amount: Int,
  cost: Marks,
  asked_at: Moment,
  slip: Slip,
}

pub WaitingRequest is fields.Fields

pub data Queue {
  course: Text,
  has_steps: Bool,
  weighings: List<WaitingWeighing>,
  requests: List<WaitingRequest>,
}

pub fn gather(db: State, user: User) -> Queue {
  class = notebooks.list_class(db, user)
  Queue {
    course: db.course.settings.title,
    has_steps: not db.course.steps.is_empty(),
    weighings: class.filter_map(waiting_weighing).sorted_by(waiting => waiting.logged_at),
    requests: class.filter_map(waiting_request).sorted_by(waiting => waiting.asked_at),
  }
}

fn waiting_weighing(listed: Listed) -> WaitingWeighing? {
  Listed { student_id, name, report, .. } = listed
  if report.stage is not :awaiting_confirmation { return none }
  entry = try entries.latest(student_id, report)
  step = report.steps[entry.step]
  work = step.runs[entry.run]
  WaitingWeighing {
    name,
    step: with_run_number(step.link.label(), entry.run),
    used: work.flow.used.total,
    recovered: work.flow.product.total,
    recovery: work.recovery,
    logged_at: work.weighing.logged_at,
    entry,
  }
}

fn waiting_request(listed: Listed) -> WaitingRequest? {
  Listed { student_id, name, report, .. } = listed
  top_up = try report.request
  step = report.steps[top_up.step]
  WaitingRequest {
    name,
    material: with_top_up_purpose(step.link.material, top_up.step, top_up.run),
    shortfall: step.shortfall,
    amount: top_up.amount,
    cost: top_up.cost,
    asked_at: top_up.asked_at,
    slip: Slip { student_id, top_up },
  }
}
