import ../share/amounts { Targets }
import ../share/plan { Course, Step }
import ./course { step }
import ./notebook { write }

type Share = Int where 0 <= it <= 100

type Move =
  | log(used: Share, recovered: Share?)
  | complete(used: Share, recovered: Share?)
  | send_back
  | ask(extra: Share)
  | grant
  | top_up(extra: Share)
  | decline
  | take_back

const targets = Targets { minimum: 1_000, best_yield: 1_200 }

// Amounts are shares of what's possible, so that most moves are accepted.
fn make(edit book: Notebook, move: Move) {
  at = book.current_step()
  match move {
    :log(used, recovered) | :complete(used, recovered) => {
      amount = 1_000 + max(0, book.available_for(at) - 1_000) * used / 100
      write(edit book, at, amount, recovered.map(share => amount * share / 100), targets)
      if move is :complete(_, _) { book.confirm(at) }
    }
    :ask(extra) | :top_up(extra) => {
      book.ask(notebook.top_up(at, max(1, book.shortfall(at, 1_000) + extra)), 1_000)
      if move is :top_up(_) { _ = book.grant(1_000) }
    }
    :send_back => book.send_back(max(0, book.started.size - 1), "Damp.")
    :grant => { _ = book.grant(1_000) }
    :decline => { _ = book.close_request() }
    :take_back => { _ = book.take_back() }
  }
}

// The fraction of the latest product that goes back to the first issue, with no rounding.
fn own_fraction(book: Notebook) -> F64 {
  var fraction = 1.0
  for at in 1..book.current_step() {
    carried = book.started[at - 1].latest.figures.recovered else 0
    fraction *= min(1.0, F64(carried) / F64(book.started[at].latest.figures.used))
  }

  fraction
}

test "after any moves, the report says truly whether the next step can start" (moves: List<Move>) {
  steps = List.filled(moves.size + 1, Step { id: "", details: step("A", "b", 1_000, 1_200, 1.5) })
  chain = Course { steps }.chain()
  var book = Notebook { issued: 2_000 }
  for move in moves {
    var changed = copy book
    make(edit changed, move) catch _ { continue }
    book = changed

    report = report_on(book, chain)
    if report.steps[report.current].runs.is_empty() {
      var trial = copy book
      expect (report.shortfall > 0)
        == (write(edit trial, report.current, 1_000, none, targets) fails _)
    }

    // Each step rounds down twice.
    if report.product is some(product) {
      lost = own_fraction(book) * F64(product.total) - F64(product.own)
      expect -0.001 <= lost <= 2.0 * F64(report.current)
    }
  }
}
