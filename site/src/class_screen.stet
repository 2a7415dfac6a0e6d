// The whole class, by student and by step.
import browser
import icons { Icon }
import extra/data_table { DataTable, FilterOption }
import ../../share/amounts { mg }
import ../../src/class { StepRow, StudentRow }
import ../../src/marks_sheet
import ../../src/report { Stage }
import ./layout { Shell }
import ./parts { StudentLink, tone_of }

view ClassScreen() at "/class" in Shell {
  live overview = await Server.class.overview()

  <title>"Class"</title>
  <header>
    <hgroup>
      <h1>"Class"</h1>
      <p>"{@overview.course} · {@overview.students.size.with_noun("student", "students")}"</p>
    </hgroup>
    <button on.click={await download_marks()}><Icon name={icons.download}/>"Download marks"</button>
  </header>
  <Students rows={@overview.students}/>
  <ul class="legend">
    <li><i class="pip confirmed"></i>"Confirmed"</li>
    <li><i class="pip confirmed_with_top_up"></i>"Confirmed, with a top-up"</li>
    <li><i class="pip started"></i>"Started"</li>
  </ul>
  <section>
    <h2>"Steps and the stockroom"</h2>
    <Steps rows={@overview.steps}/>
  </section>
}

fn download_marks() {
  sheet = await Server.marks_sheet.as_csv()
  Files.download(File([sheet], "marks.csv"))
}

table label_of(stage: Stage) -> Str {
  :short                 => "Short"
  :top_up_asked          => "Asked for a top-up"
  :sent_back             => "Sent back"
  :awaiting_confirmation => "To be confirmed"
  :at_bench              => "At the bench"
  :ready                 => "Has enough"
  :finished              => "Finished"
}

view Students(rows: List<StudentRow>) {
  live stages = Stage.all.map(stage => FilterOption { value: stage.name, label: label_of(stage) })
  live columns = [
    data_table.column("name", "Student"),
    data_table.column("stage", "Standing", options: @stages),
    data_table.column("steps_confirmed", "Progress"),
    data_table.column("shortfall", "Short by"),
    data_table.column("product", "Last product"),
    data_table.column("own", "Own yield"),
    data_table.column("marks_lost", "Marks spent"),
  ]
  live table = data_table.table(rows, row => row.id, @columns, default_sort: "stage,name")

  <DataTable table={@table} label="Students" empty="Nobody is enrolled yet." class="students">
    view cell(row, field) {
      match field {
        "name" => <StudentLink id={row.id} name={row.name}/>
        "stage" => <span class="status {tone_of(row.stage)}">{label_of(row.stage)}</span>
        "steps_confirmed" => <Pips row={row}/>
        "shortfall" => "{mg_if_any(row.shortfall)}"
        "product" => "{row.product.map(mg) else "–"}"
        "own" => "{row.own.map(mg) else "–"}"
        else => "{row.marks_lost}"
      }
    }
  </DataTable>
}

view Pips(row: StudentRow) {
  <span class="pips" role="img" aria-label="{row.steps_confirmed} of {row.progress.size} confirmed">
    for at, progress in row.progress key at { <i class="pip {progress.name}"></i> }
  </span>
}

view Steps(rows: List<StepRow>) {
  live columns = [
    data_table.column("step", "Step", sortable: false),
    data_table.column("material", "Starts from", sortable: false, cell_class: "wrap"),
    data_table.column("confirmed", "Confirmed"),
    data_table.column("recovery", "Of best"),
    data_table.column("granted", "Granted"),
    data_table.column("short", "Students short"),
    data_table.column("needed", "Still needed"),
  ]
  live table = data_table.table(rows, row => row.step, @columns)

  <data_table.Table table={@table} label="Steps" empty="The course has no steps yet." class="steps">
    view cell(row, field) {
      match field {
        "recovery" => if row.confirmed_runs > 0 { "{row.recovery}%" } else { "–" }
        "granted" => "{mg_if_any(row.granted)}"
        "needed" => <strong>{mg_if_any(row.needed)}</strong>
        else => "{@table.cell_text(row, field)}"
      }
    }
  </data_table.Table>
}

fn mg_if_any(amount: Int) -> Text {
  if amount > 0 { mg(amount) } else { "–" }
}
