// The chart that follows a student's material through the term.
import ../../share/amounts { mg }
import ../../src/report { Report }
import ./chart_layout { Bar, Chart, Column, baseline, lay_out, left, tick_count }

const page_margins = 32
const widest = 1_080

pub view MaterialChart(report: Report) {
  var window_width = Window.size().0
  live chart = lay_out(report, min(@window_width - page_margins, widest))

  task resizing {
    loop {
      await Window.wait_for(["resize"])
      @window_width = Window.size().0
    }
  }

  <div class="chart" tabindex="0" role="group" aria-label="Material through the term">
    <svg viewBox="0 0 {@chart.width} {baseline + 48}" style.min-width="{@chart.width * 4 / 5}px">
      <Grid chart={@chart}/>
      for at in 1..@chart.bars.size {
        <Ribbon chart={@chart} from={@chart.bars[at - 1]} to={@chart.bars[at]}/>
      }
      for column in @chart.columns key column.link.id { <Backdrop chart={@chart} column={column}/> }
      for bar in @chart.bars { <StackedBar chart={@chart} bar={bar}/> }
      for column in @chart.columns key column.link.id {
        <MinimumMark chart={@chart} column={column}/>
      }
      for bar in @chart.bars if @chart.is_roomy() {
        <text class="amount" x="{bar.x + @chart.bar_width / 2}" y="{@chart.label_y(bar)}">
          {bar.total.with_commas()}
        </text>
      }
    </svg>
  </div>
  <ul class="legend">
    <li><i class="fill-own"></i>"Own material"</li>
    <li><i class="fill-top-up"></i>"Top-up"</li>
    <li><i class="fill-borrowed"></i>"Made from top-ups"</li>
    <li><i class="fill-own unsettled"></i>"Not yet used or confirmed"</li>
    <li><i class="key-minimum"></i>"Minimum to start"</li>
    <li><i class="key-best"></i>"Best possible yield"</li>
  </ul>
}

view Grid(chart: Chart) {
  <text class="tick" x="{left - 8}" y="12">"mg"</text>
  for line in 0..=tick_count {
    amount = line * chart.tick
    y = chart.y(amount)
    <line class="grid" x1="{left}" x2="{chart.width}" y1="{y}" y2="{y}"/>
    <text class="tick" x="{left - 8}" y="{y + 4}">{amount.with_commas()}</text>
  }
}

// Joins two bars, so that the material reads as one stream.
view Ribbon(chart: Chart, from: Bar, to: Bar) {
  (start, end) = (from.x + chart.bar_width, to.x)
  (own_start, own_end) = (chart.y(from.own), chart.y(to.own))
  (top_start, top_end) = (chart.y(from.total), chart.y(to.total - to.top_up))

  <polygon
    class="ribbon fill-own"
    points="{start},{baseline} {start},{own_start} {end},{own_end} {end},{baseline}"
  />
  <polygon
    class="ribbon fill-top-up"
    points="{start},{own_start} {start},{top_start} {end},{top_end} {end},{own_end}"
  />
}

view Backdrop(chart: Chart, column: Column) {
  top = chart.y(column.best)

  <rect
    class="best"
    x="{column.out_x}"
    y="{top}"
    width="{chart.bar_width}"
    height="{baseline - top}"
    tabindex="0"
    role="img"
    aria-label="Step {column.link.number} gives at best {mg(column.best)}"
    data-tip="At best {mg(column.best)}"
  />
  <text x="{column.in_x + chart.bar_width / 2}" y="{baseline + 16}">"in"</text>
  <text x="{column.out_x + chart.bar_width / 2}" y="{baseline + 16}">"out"</text>
  <text class="title" x="{(column.in_x + column.out_x + chart.bar_width) / 2}" y="{baseline + 38}">
    if chart.is_roomy() {
      {shortened(column.link.label(), chart.column_width / 8)}
    } else {
      "{column.link.number}"
    }
  </text>
}

view MinimumMark(chart: Chart, column: Column) {
  y = chart.y(column.minimum)

  <line
    class="minimum"
    x1="{column.in_x - 3}"
    x2="{column.in_x + chart.bar_width + 3}"
    y1="{y}"
    y2="{y}"
    tabindex="0"
    role="img"
    aria-label="Step {column.link.number} needs at least {mg(column.minimum)}"
    data-tip="At least {mg(column.minimum)}"
  />
}

view StackedBar(chart: Chart, bar: Bar) {
  carried = bar.total - bar.top_up
  words: Text =
    "{bar.name} {mg(bar.total)}: {mg(bar.own)} own, {mg(bar.total - bar.own)} from top-ups"

  <g
    class="bar"
    class.unsettled={not bar.is_settled}
    tabindex="0"
    role="img"
    aria-label={words}
    data-tip={words}
  >
    <Layer chart={chart} x={bar.x} from={0} to={bar.own} fill="fill-own"/>
    <Layer chart={chart} x={bar.x} from={bar.own} to={carried} fill="fill-borrowed"/>
    <Layer chart={chart} x={bar.x} from={carried} to={bar.total} fill="fill-top-up"/>
  </g>
}

view Layer(chart: Chart, x: Int, from: Int, to: Int, fill: Literal) {
  <rect
    class={fill}
    x="{x}"
    y="{chart.y(to)}"
    width="{chart.bar_width}"
    height="{chart.y(from) - chart.y(to)}"
  />
}

// Text in a drawing doesn't wrap, so a long title would run into its neighbor.
fn shortened(text: Str, limit: Size) -> Text {
  if text.size <= limit { text } else { "{text.first_bytes(limit)}…" }
}
