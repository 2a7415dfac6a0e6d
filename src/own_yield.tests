import ../share/amounts { Targets }
import ./notebook { second, top_up, with_product, write }

fn topped_up(recovered: Milligrams, amount: Portion) -> Notebook {
  var book = with_product(recovered)
  book.ask(top_up(1, amount), 800)
  _ = book.grant(800)
  book
}

test "a top-up's share is left out of that step's own yield, and of every later one" {
  var book = topped_up(600, 200)
  write(edit book, 1, 800, 500, second)
  book.confirm(1)
  write(edit book, 2, 400, 402, Targets { minimum: 300, best_yield: 360 })
  expect flows(book).map(flow => (flow.used.own, flow.topped_up, flow.product.own))
    == [(1_500, 0, 600), (600, 200, 375), (300, 0, 301)]
}

test "a part of a mixed product is as mixed as the rest" {
  flow = react(Batch { total: 500, own: 375 }, 400, 400)
  expect flow.used == Batch { total: 400, own: 300 } and flow.topped_up == 0
}

test "top-up that stays in the vial doesn't count against the student" {
  var book = topped_up(600, 800)
  write(edit book, 1, 800, 500, second)
  expect flows(book)[1].product.own == 375
}

test "a student who lost everything has no own yield" {
  var book = topped_up(0, 800)
  write(edit book, 1, 800, 600, second)
  expect flows(book)[1].product == Batch { total: 600, own: 0 }
}

expect flows(Notebook {}).is_empty()
