import ../share/plan { Course, Details, Step }
import ./helpers/books { rerun, top_up_for_run, top_up_for_step, write }
import ./helpers/courses { step }

type Share = Int where 0 <= it <= 100

type Move =
  | log(used: Share, recovered: Share?)
  | complete(used: Share, recovered: Share?)
  | run_again(used: Share, recovered: Share?)
  | ask_for_run(extra: Share)
  | top_up_run(extra: Share)
  | confirm
  | send_back
  | ask(extra: Share)
  | grant
  | top_up(extra: Share)
  | decline
  | take_back
  | cancel

const targets = Targets { minimum: 1_000, best_yield: 1_200 }

// Amounts are shares of what's possible, so that most moves are accepted.
fn make(edit book: Notebook, move: Move) {
  (at, last) = (book.current_step(), max(0, book.started.size - 1))
  match move {
    :log(used, recovered) | :complete(used, recovered) => {
      amount = 1_000 + max(0, book.available_for(at) - 1_000) * used / 100
      write(edit book, at, amount, recovered.map(share => amount * share / 100), targets)
      if move is :complete(_, _) { book.confirm(at) }
    }
    :ask(extra) | :top_up(extra) => {
      book.ask(top_up_for_step(at, max(1, book.shortfall(at, 1_000) + extra)), 1_000, allowed: 1)
      if move is :top_up(_) { _ = book.grant(1_000, allowed: 1) }
    }
    :run_again(used, recovered) => {
      amount = 1_000 + max(0, book.available_for(last) - 1_000) * used / 100
      product = recovered.map(share => amount * share / 100)
      rerun(edit book, last, amount, product, targets, allowed: 3)
      if product is not none { book.confirm(last) }
    }
    :ask_for_run(extra) | :top_up_run(extra) => {
      amount = (book.shortfall(last, 1_000) + extra).clamp(1, 1_000)
      book.ask(top_up_for_run(last, book.current_run(last), amount), 1_000, allowed: 3)
      if move is :top_up_run(_) { _ = book.grant(1_000, allowed: 3) }
    }
    :confirm => book.confirm(last)
    :send_back => book.send_back(last, "Damp.")
    :grant => { _ = book.grant(1_000, allowed: 3) }
    :decline => { _ = book.close_request() }
    :take_back => { _ = book.take_back() }
    :cancel => book.cancel(last)
  }
}

// How much of the latest confirmed pool goes back to the first issue, with no rounding, and how
// many runs it took to get there.
fn exact_own(book: Notebook) -> (F64, Int) {
  var total = F64(book.issued), own = F64(book.issued), count = 0
  for runs in book.started {
    confirmed = runs.all().filter(weighing => weighing.review is :confirmed)
    if confirmed.is_empty() { break }
    fraction = if total == 0.0 { 0.0 } else { own / total }
    var left = total
    total = 0.0
    own = 0.0
    for weighing in confirmed {
      (used, recovered) = (F64(weighing.figures.used), F64(weighing.figures.recovered else 0))
      drawn = min(used, left)
      left -= drawn
      total += recovered
      own += recovered * fraction * drawn / used
      count += 1
    }
  }

  (own, count)
}

test "after any moves, the report says truly whether the next step or run can start" (
  moves: List<Move>,
) {
  details = Details { ..step("A", "b", 1_000, 1_200, 1.5), runs_allowed: 3 }
  chain = Course { steps: List.filled(moves.size + 1, Step { id: "", details }) }.chain()
  var book = Notebook { issued: 2_000 }
  for move in moves {
    var changed = copy book
    make(edit changed, move) catch _ { continue }
    if move is :cancel {
      (was, now) = (report_on(book, chain), report_on(changed, chain))
      expect now.product == was.product and now.marks_lost == was.marks_lost
    }

    book = changed

    // Only a request for another run can hold up a student who has enough.
    report = report_on(book, chain)
    if report.steps[report.current].runs.is_empty() {
      var trial = copy book
      expect (report.shortfall > 0 or (book.request?.run else 0) > 0)
        == (write(edit trial, report.current, 1_000, none, targets) fails _)
    }

    var again = copy book
    expect (report.rerun is some(at) and report.steps[at].shortfall == 0)
      != (rerun(
        edit again,
        max(0, book.started.size - 1),
        1_000,
        none,
        targets,
        allowed: 3,
      ) fails _)
    for shown in report.steps {
      expect shown.runs.sum(work => Int(work.weighing.figures.used))
        <= shown.carried + shown.granted
    }

    // Each run rounds down twice.
    if report.product is some(product) {
      (own, runs) = exact_own(book)
      expect -0.001 <= own - F64(product.own) <= 2.0 * F64(runs)
    }
  }
}
