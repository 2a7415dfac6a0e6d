import ../../share/amounts { Marks, Targets }
import ../notebook { TopUp }
import ../helpers/books {
  first, rerun, second, top_up_for_run, top_up_for_step, with_enough_left, with_product, write,
}

test "a student is charged once, for what they asked for" {
  asking = Notebook { ..with_product(700), request: top_up_for_step(1, 100) }
  granted = Notebook { ..with_product(700), top_ups: [top_up_for_step(1, 100)] }
  expect broken_by("tom", :assistant, asking, book => { book = granted }) == ""
  expect broken_by("tom", :assistant, asking, book => book.top_ups.push(top_up_for_step(1, 100)))
    .contains("charged once")
  expect broken_by_staff(book => book.top_ups.push(top_up_for_step(2, 50))).contains("charged once")
  expect broken_by_staff(book => { book.top_ups[0].cost = 9 }).contains("charged once")
}

test "a request is made at its step's price" {
  // 101 mg at 1.50 marks comes to 1.515, and the steps on either side would give 1.01 and 2.02.
  cost: Marks = each(0, 1.01, 1.51, 1.52, 1.53, 2.02)
  broken = broken_by("ann", :student, with_product(700), book => {
    book.request = TopUp { ..top_up_for_step(1, 101), cost }
  })

  expect broken == if cost == 1.52 { "" } else { "a request is made at its step's price" }
}

test "a request can't grow at its old cost, or be for a step that isn't there" {
  asking = Notebook { ..with_product(700), request: top_up_for_step(1, 100) }
  request = each(TopUp { ..top_up_for_step(1, 100), amount: 800 }, top_up_for_step(3, 100))
  expect broken_by("ann", :student, asking, book => { book.request = request }).contains("price")
}

test "a top-up stays once its step has started, even if it wasn't needed" {
  var book = Notebook {
    ..with_product(700),
    top_ups: [top_up_for_step(1, 100), top_up_for_step(1, 50)],
  }

  expect broken_by("tom", :instructor, book, it => it.top_ups.truncate(1)) == ""
  write(edit book, 1, 800, none, second)
  expect broken_by("tom", :instructor, book, it => it.top_ups.truncate(1)).contains("top-up stays")
}

test "a run's top-up stays once that run or the next step has started" {
  var book = Notebook { ..with_enough_left(), top_ups: [top_up_for_run(0, 1, 500)] }
  expect broken_by("tom", :instructor, book, it => it.top_ups.clear()) == ""
  if each(true, false) {
    rerun(edit book, 0, 1_000, none, first)
  } else {
    write(edit book, 1, 600, none, Targets { minimum: 600, best_yield: 600 })
  }

  expect broken_by("tom", :instructor, book, it => it.top_ups.clear()).contains("top-up stays")
}
