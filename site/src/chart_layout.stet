// Where everything goes in the chart of a student's material. Each step has a column, with one bar
// for what went in and one for what came out, over all of its runs. Amounts are in milligrams, and
// the rest in pixels.
import ../../share/plan { Link }
import ../../src/report { Report, StepReport }

pub const left = 48
pub const baseline = 270

const plot_height = 240
const least_column_width = 48  // Below this the chart scrolls.

// The rest of `total`, after `own` and `top_up`, was made from top-ups.
pub data Bar {
  key name: Text,
  x: Int,
  total: Int,
  own: Int,
  top_up: Int = 0,
  is_settled: Bool,
  is_short: Bool = false,
}

pub data Column { link: Link, in_x: Int, out_x: Int, minimum: Int, best: Int }

pub data Chart {
  width: Int,
  column_width: Int,
  bar_width: Int,
  tick: Int,
  columns: List<Column>,
  bars: List<Bar>,
}

pub const tick_count = 4

pub fn Chart.y(self, amount: Int) -> Int { baseline - amount * plot_height / (@tick * tick_count) }

// Whether the columns have room for words and amounts. The table below the chart has them too.
pub fn Chart.is_roomy(self) -> Bool { @column_width >= 100 }

// A short bar has the minimum's mark just above it, so its amount goes inside if that fits.
pub fn Chart.label_y(self, bar: Bar) -> Int {
  top = @y(bar.total)
  if bar.is_short and baseline - top >= 20 { top + 16 } else { top - 7 }
}

pub fn lay_out(report: Report, width: Int) -> Chart {
  column_width = max(least_column_width, (width - left) / max(1, report.steps.size))
  bar_width = (column_width / 4).clamp(16, 56)
  columns = report.steps.map(step => column_for(step, column_width, bar_width))
  var bars = List<Bar>()
  for at, step in report.steps { bars.append(bars_for(step, columns[at])) }
  if report.steps.get(report.current) is some(step) and step.runs.is_empty() {
    bars.push(on_hand(step, columns[report.current], report.product?.own else step.carried))
  }

  heights = bars.map(bar => bar.total) + columns.map(column => max(column.minimum, column.best))
  Chart {
    width: left + column_width * columns.size,
    column_width,
    bar_width,
    tick: tick_for(heights.max() else 0),
    columns,
    bars,
  }
}

fn column_for(step: StepReport, width: Int, bar_width: Int) -> Column {
  middle = left + step.link.position * width + width / 2
  targets = step.link.details.targets
  Column {
    link: step.link,
    in_x: middle - bar_width / 4 - bar_width,
    out_x: middle + bar_width / 4,
    minimum: step.runs.first()?.own_minimum else targets.minimum,
    best: if step.runs.is_empty() { targets.best_yield } else { step.runs.sum(work => work.best) },
  }
}

fn bars_for(step: StepReport, column: Column) -> List<Bar> {
  if step.runs.is_empty() { return [] }
  var bars: List<Bar> = [
    Bar {
      name: "Step {step.link.number} used",
      x: column.in_x,
      total: step.runs.sum(work => Int(work.flow.used.total)),
      own: step.runs.sum(work => Int(work.flow.used.own)),
      top_up: step.runs.sum(work => Int(work.flow.topped_up)),
      is_settled: true,
    },
  ]
  weighed = step.runs.filter(work => work.weighing.figures.recovered is not none)
  if not weighed.is_empty() {
    bars.push(Bar {
      name: "Step {step.link.number} gave",
      x: column.out_x,
      total: weighed.sum(work => Int(work.flow.product.total)),
      own: weighed.sum(work => Int(work.flow.product.own)),
      is_settled: weighed.all(work => work.weighing.review is :confirmed),
    })
  }

  bars
}

fn on_hand(step: StepReport, column: Column, own: Int) -> Bar {
  Bar {
    name: "Step {step.link.number} can draw on",
    x: column.in_x,
    total: step.carried + step.granted,
    own,
    top_up: step.granted,
    is_settled: false,
    is_short: step.carried + step.granted < column.minimum,
  }
}

// The smallest round gap between grid lines at which `highest` fits.
fn tick_for(highest: Int) -> Int {
  var unit = 1
  loop {
    for multiple in [10, 15, 20, 25, 30, 40, 50, 60, 80] {
      if multiple * unit * tick_count >= highest { return multiple * unit }
    }

    unit *= 10
  }
}

expect tick_for(0) == 10 and tick_for(2_000) == 500 and tick_for(2_001) == 600
