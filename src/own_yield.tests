import ../share/amounts { Targets }
import ./helpers/books {
  first, rerun, second, top_up_for_run, top_up_for_step, with_product, write,
}

fn topped_up(recovered: Milligrams, amount: Portion) -> Notebook {
  var book = with_product(recovered)
  book.ask(top_up_for_step(1, amount), 800, allowed: 1)
  _ = book.grant(800, allowed: 1)
  book
}

// For each run, the own material and the fresh top-up that went in, and its own yield.
fn own_amounts(book: Notebook) -> List<(Int, Int, Int)> {
  flows(book)
    .flat_map(runs => runs.map(it => (Int(it.used.own), Int(it.topped_up), Int(it.product.own))))
}

test "a top-up's share is left out of that step's own yield, and of every later one" {
  var book = topped_up(600, 200)
  write(edit book, 1, 800, 500, second)
  book.confirm(1)
  write(edit book, 2, 400, 402, Targets { minimum: 300, best_yield: 360 })
  expect own_amounts(book) == [(1_500, 0, 600), (600, 200, 375), (300, 0, 301)]
}

test "a part of a mixed product is as mixed as the rest" {
  flow = react(Batch { total: 500, own: 375 }, 0, 400, 400)
  expect flow.used == Batch { total: 400, own: 300 } and flow.topped_up == 0
}

test "top-up that stays in the vial doesn't count against the student" {
  var book = topped_up(600, 800)
  write(edit book, 1, 800, 500, second)
  expect flows(book)[1][0].product.own == 375
}

test "a student who lost everything has no own yield" {
  var book = topped_up(0, 800)
  write(edit book, 1, 800, 600, second)
  expect flows(book)[1][0].product == Batch { total: 600, own: 0 }
}

// Gets the smallest top-up for another run, which uses the minimum and is confirmed.
fn top_up_and_rerun(edit book: Notebook, step: Size, recovered: Milligrams, targets: Targets) {
  (run, amount) = (book.current_run(step), book.shortfall(step, targets.minimum))
  book.ask(top_up_for_run(step, run, amount), targets.minimum, allowed: 3)
  _ = book.grant(targets.minimum, allowed: 3)
  rerun(edit book, step, targets.minimum, recovered, targets)
  book.confirm(step)
}

test "a student who lost everything has own yield again from what they had left" {
  var book = with_product(0)
  top_up_and_rerun(edit book, 0, 901, first)
  write(edit book, 1, 800, 500, second)
  expect own_amounts(book) == [(1_500, 0, 0), (500, 500, 450), (399, 0, 249)]
}

test "each run draws the whole pool's share, and the product goes in before any top-up" {
  var book = with_product(1_000)
  top_up_and_rerun(edit book, 0, 900, first)
  write(edit book, 1, 1_200, 200, second)
  book.confirm(1)
  top_up_and_rerun(edit book, 1, 560, second)
  top_up_and_rerun(edit book, 1, 600, second)
  expect own_amounts(book)[2..] == [(915, 0, 152), (534, 100, 373), (0, 800, 0)]
  expect flows(book).map(runs => pool(runs))
    == [Batch { total: 1_900, own: 1_450 }, Batch { total: 1_360, own: 525 }]
}

test "a pool may hold more than any one weighing" {
  var book = Notebook { issued: 1_000_000 }
  targets = Targets { minimum: 1, best_yield: 1_000_000 }
  write(edit book, 0, 1, 1_000_000, targets)
  for _ in 0..2 {
    book.confirm(0)
    rerun(edit book, 0, 1, 1_000_000, targets, allowed: 3)
  }

  book.confirm(0)
  write(edit book, 1, 1_000_000, 1_000_000, targets)
  expect pool(flows(book)[0]) == Batch { total: 3_000_000, own: 3_000_000 }
  expect flows(book)[1][0].product.own == 1_000_000 and book.available_for(1) == 3_000_000
}

expect flows(Notebook {}).is_empty()
