import ../../share/amounts { Targets }
import ../notebook { Figures, Weighing }
import ../helpers/books {
  first, second, top_up_for_run, top_up_for_step, with_enough_left, with_product,
}

test "steps are weighed and confirmed in order, even if a top-up would cover the next" {
  var covered = Notebook { ..with_product(0), top_ups: [top_up_for_step(1, 800)] }
  started = copy anns_notebook().started[1]
  expect broken_by("ann", :student, covered, book => book.started.push(started)) == ""
  covered.started[0].latest.review = :sent_back("Damp.")
  expect broken_by("ann", :student, covered, book => book.started.push(started))
    .contains("in order")

  var drying = anns_notebook()
  drying.started[1].latest.figures.recovered = none
  expect broken_by("tom", :assistant, drying, confirm_second).contains("in order")
}

test "a step is run again only as the course allows, and only by its student" {
  rule = "a step is run again only as the course allows"
  var twice = Notebook { ..in_second_run(), issued: 3_000 }
  twice.confirm(0)
  expect broken_by("ann", :student, twice, book => add_run(edit book, 1_000)) == rule

  asking = Notebook { ..with_enough_left(), request: top_up_for_step(1, 200) }
  expect broken_by("ann", :student, asking, book => add_run(edit book, 1_000)) == rule
  granted = Notebook { ..with_enough_left(), top_ups: [top_up_for_step(1, 200)] }
  expect broken_by("ann", :student, granted, book => add_run(edit book, 1_000)).contains("rests on")
  expect broken_by("tom", :instructor, with_enough_left(), book => add_run(edit book, 1_000))
    .contains("only the student")
}

test "a run that was granted a top-up stays allowed, but no other is topped up" {
  rule = "a step is run again only as the course allows"
  var twice = in_second_run()
  twice.confirm(0)
  granted = Notebook { ..twice, top_ups: [top_up_for_run(0, 2, 1_000)] }
  expect broken_by("ann", :student, granted, book => add_run(edit book, 1_000)) == ""
  asking = Notebook { ..twice, request: top_up_for_run(0, 2, 1_000) }
  expect broken_by("tom", :instructor, asking, book => { book = granted }) == rule
}

test "a weighing meets its step's minimum and best yield" {
  rule = "a weighing meets its step's minimum and best yield"
  (used, recovered) = each((800, 600), (799, 1), (800, 601))
  var started = copy anns_notebook().started[1]
  started.latest.figures = Figures { used, recovered }
  expect broken_by("ann", :student, with_product(900), book => book.started.push(started))
    == if recovered == 600 { "" } else { rule }

  // Nobody brings targets of their own.
  expect broken_by_ann(book => { book.started[1].latest.targets.minimum = 700 }) == rule
  expect broken_by_staff(book => { book.started[1].latest.targets.best_yield = 700 }) == rule
}

test "a new run meets the course's targets, and not those of the run before" {
  var book = with_enough_left()
  book.started[0].latest.targets = Targets { minimum: 900, best_yield: 1_200 }
  expect broken_by("ann", :student, book, it => add_run(edit it, 1_000)).contains("minimum")
  used = each(999, 1_000)
  broken = broken_by("ann", :student, book, it => {
    add_run(edit it, used)
    it.started[0].latest.targets = first
  })

  expect broken
    == if used == 1_000 { "" } else { "a weighing meets its step's minimum and best yield" }
}

test "a started step's best yield never falls, even to the course's" {
  var book = anns_notebook()
  best_yield = each(599, 601)
  book.started[1].latest.targets.best_yield = best_yield
  expect broken_by("ann", :student, book, it => { it.started[1].latest.targets = second })
    == if best_yield < 600 { "" } else { "a started step's best yield never falls" }
}

test "a started run's minimum never rises, even to the course's" {
  var book = anns_notebook()
  minimum = each(799, 801)
  book.started[1].latest.targets = Targets { minimum, best_yield: 500 }
  expect broken_by("ann", :student, book, it => { it.started[1].latest.targets = second })
    == if minimum > 800 { "" } else { "a started run's minimum never rises" }

  // It may take the course's best yield and keep its own minimum, but not make one up.
  kept_minimum = each(798, 799)
  broken = broken_by("ann", :student, book, it => {
    it.started[1].latest = Weighing { ..it.started[1].latest, targets: second, kept_minimum }
  })

  expect (broken == "") == (kept_minimum == minimum)
}
