// The figures of each run that a student has started.
import fields
import icons { Icon }
import extra/data_table { Query }
import ../../share/amounts { Marks, mg }
import ../../share/run_names { with_run_number }
import ../../src/notebook { Lock, Weighing }
import ../../src/report { StepReport }
import ./parts { WithNote, on_one_page }

table Status  | label: Str     | tone: Literal {
  at_bench    | "At the bench" | "primary"
  unconfirmed | "Unconfirmed"  | "primary"
  sent_back   | "Sent back"    | "danger"
  confirmed   | "Confirmed"    | "success"
  locked      | "Locked"       | "muted"
}

data Row {
  step: Text,
  note: Text,
  granted: Int,
  cost: Marks,
  used: Int,
  recovered: Int?,
  recovery: Int,
  own: Int,
  status: Status,
  lock: Lock?,
}

Row is fields.Fields

fn rows_for(steps: [StepReport], locks: [List<Lock?>]) -> List<Row> {
  steps.flat_map(step => {
    List.filled_by(step.runs.size, run => row_for(step, run, locks[step.link.position][run]))
  })
}

fn row_for(step: StepReport, run: Size, lock: Lock?) -> Row {
  work = step.runs[run]
  Row {
    step: with_run_number(step.link.label(), run),
    note: work.weighing.figures.note,
    granted: work.granted,
    cost: work.cost,
    used: work.weighing.figures.used,
    recovered: work.weighing.figures.recovered,
    recovery: work.recovery,
    own: work.flow.product.own,
    status: status_of(work.weighing, lock),
    lock,
  }
}

fn status_of(weighing: Weighing, lock: Lock?) -> Status {
  match weighing.review {
    :confirmed => if lock is none { :confirmed } else { :locked }
    :sent_back(_) => :sent_back
    :unconfirmed => if weighing.figures.recovered is none { :at_bench } else { :unconfirmed }
  }
}

pub view StepTable(steps: [StepReport], locks: [List<Lock?>]) {
  live columns = [
    data_table.column("step", "Step", sortable: false, cell_class: "wrap"),
    data_table.column("granted", "Top-up", sortable: false),
    data_table.column("cost", "Marks", sortable: false),
    data_table.column("used", "Used", sortable: false),
    data_table.column("recovered", "Recovered", sortable: false),
    data_table.column("recovery", "Of best", sortable: false),
    data_table.column("own", "Own yield", sortable: false),
    data_table.column("status", "Status", sortable: false, cell_class: "card-top"),
  ]
  live rows = rows_for(steps, locks)
  live table =
    data_table.table(@rows, row => row.step, @columns, query: on_one_page(Query {}, @rows.size))

  <data_table.Table
    table={@table}
    label="Weighings"
    empty="Nothing has been logged yet."
    class="steps"
  >
    view cell(row, field) {
      match field {
        "step" => <WithNote text={row.step} note={row.note}/>
        "granted" | "cost" if row.granted == 0 => <span class="muted">"–"</span>
        "granted" => "{mg(row.granted)}"
        "cost" => "{row.cost}"
        "used" => "{mg(row.used)}"
        "recovered" | "recovery" | "own" if row.recovered is none => <span class="muted">"–"</span>
        "recovered" => "{mg(row.recovered else 0)}"
        "recovery" => "{row.recovery}%"
        "own" => <strong>{mg(row.own)}</strong>
        else => <StatusBadge status={row.status} lock={row.lock}/>
      }
    }
  </data_table.Table>
}

view StatusBadge(status: Status, lock: Lock?) {
  live cause = if lock is some(:later_run(_)) {
    "A later run has locked this"
  } else {
    "A later step has drawn on this"
  }

  <span
    class="badge {status.tone}"
    tabindex={if status is :locked { 0 }}
    data-tip={if status is :locked { "{@cause}, so it can't change." }}
  >
    if status is :locked { <Icon name={icons.lock}/> }
    {status.label}
  </span>
}
