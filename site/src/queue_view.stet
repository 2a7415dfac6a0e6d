// What's waiting for staff. It follows the lab as students log their work.
import extra/data_table { Query }
import widgets/relative_time { RelativeTime }
import ../../share/amounts { mg }
import ../../src/people
import ../../src/queue { Queue, WaitingRequest, WaitingWeighing }
import ./parts { StudentLink, WithNote, on_one_page }
import ./review_buttons { ReviewButtons }
import ./stockroom_buttons { RequestButtons }

pub view QueueView(queue: Queue) {
  <title>"Queue"</title>
  <header><hgroup><h1>"Queue"</h1><p>{queue.course}</p></hgroup></header>
  <Newcomers/>
  if not queue.has_steps {
    <p class="alert">
      <span>
        "Students can start once an instructor has "
        <a href="/course">"set the course's steps"</a> "."
      </span>
    </p>
  }
  <section>
    <h2>"Weighings to confirm ({queue.weighings.size})"</h2>
    if queue.weighings.is_empty() {
      <p class="empty">"Nobody is waiting at the balance."</p>
    } else {
      <Weighings rows={queue.weighings}/>
    }
  </section>
  <section>
    <h2>"Top-up requests ({queue.requests.size})"</h2>
    if queue.requests.is_empty() {
      <p class="empty">"Nobody is waiting at the stockroom."</p>
    } else {
      <Requests rows={queue.requests}/>
    }
  </section>
}

view Newcomers() {
  live everyone = Server.people.list()

  waiting = @everyone?.count(person => person.status is :waiting) else 0

  if waiting > 0 {
    <p class="alert">
      <a href="/people">"{waiting.with_noun("person is", "people are")} waiting to be enrolled."</a>
    </p>
  }
}

// Each table has one page, since a row that moved to another would take its open dialog with it.
view Weighings(rows: List<WaitingWeighing>) {
  var query = Query {}
  live columns = [
    data_table.column("name", "Student", cell_class: "wrap"),
    data_table.column("step", "Step", cell_class: "wrap"),
    data_table.column("logged_at", "Logged"),
    data_table.column("used", "Used"),
    data_table.column("recovered", "Recovered"),
    data_table.column("recovery", "Of best"),
    data_table.column("decide", "Decision", cell_class: "decision", has_data: false),
  ]
  live table = data_table.table(
    rows,
    row => row.entry.student_id,
    @columns,
    query: on_one_page(@query, rows.size),
    on.query: @query = value,
  )

  <data_table.Table table={@table} label="Weighings to confirm" class="queue weighings">
    view cell(row, field) {
      match field {
        "name" => <StudentLink id={row.entry.student_id} name={row.name}/>
        "step" => <WithNote text={row.step} note={row.entry.weighing.figures.note}/>
        "logged_at" => <RelativeTime at={row.logged_at} is_past={true} class="muted"/>
        "used" => "{mg(row.used)}"
        "recovered" => <strong>{mg(row.recovered)}</strong>
        "recovery" => "{row.recovery}%"
        else => <ReviewButtons name={row.name} entry={row.entry}/>
      }
    }
  </data_table.Table>
}

view Requests(rows: List<WaitingRequest>) {
  var query = Query {}
  live columns = [
    data_table.column("name", "Student", cell_class: "wrap"),
    data_table.column("material", "Material", cell_class: "wrap"),
    data_table.column("asked_at", "Asked"),
    data_table.column("shortfall", "Short by"),
    data_table.column("amount", "Asks for"),
    data_table.column("cost", "Marks"),
    data_table.column("decide", "Decision", cell_class: "decision", has_data: false),
  ]
  live table = data_table.table(
    rows,
    row => row.slip.student_id,
    @columns,
    query: on_one_page(@query, rows.size),
    on.query: @query = value,
  )

  <data_table.Table table={@table} label="Top-up requests" class="queue requests">
    view cell(row, field) {
      match field {
        "name" => <StudentLink id={row.slip.student_id} name={row.name}/>
        "material" => <WithNote text={row.material} note={row.slip.top_up.note}/>
        "asked_at" => <RelativeTime at={row.asked_at} is_past={true} class="muted"/>
        "shortfall" => "{mg(row.shortfall)}"
        "amount" => <strong>{mg(row.amount)}</strong>
        "cost" => "{row.cost}"
        else => <RequestButtons name={row.name} slip={row.slip}/>
      }
    }
  </data_table.Table>
}
