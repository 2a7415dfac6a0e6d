import ../helpers/books {
  first, rerun, second, top_up_for_run, top_up_for_step, with_enough_left, with_product, write,
}

test "nobody uses more than their confirmed product and granted top-ups" {
  expect broken_by_ann(book => { book.started[1].latest.figures.recovered = 499 }) == ""
  expect broken_by_ann(book => { book.started[1].latest.figures.used = 801 }).contains("uses more")
  expect broken_by_staff(book => book.top_ups.clear()).contains("uses more")
  expect broken_by_ann(book => {
    book.started.push(book.started[1])
    book.started[2].latest.figures.used = 1
  }).contains("uses more")
}

test "a step's runs together use no more than its supply, and the next no more than their pool" {
  expect broken_by("ann", :student, with_enough_left(), book => add_run(edit book, 1_000)) == ""
  expect broken_by("ann", :student, with_enough_left(), book => add_run(edit book, 1_001))
    .contains("uses more")

  var book = in_second_run()
  book.confirm(0)
  write(edit book, 1, 800, none, second)
  used = each(1_300, 1_301)
  expect broken_by("ann", :student, book, it => { it.started[1].latest.figures.used = used })
    == if used == 1_300 { "" } else { "nobody uses more than their product and top-ups" }
}

test "a run can't use a later run's top-up" {
  book = Notebook { ..in_second_run(), top_ups: [top_up_for_run(0, each(1, 2), 1)] }
  broken = broken_by("ann", :student, book, it => { it.started[0].latest.figures.used = 1_001 })
  expect broken.contains("uses more") == (book.top_ups[0].run == 2)
}

test "an earlier run stays within its own supply and weighed, since it may be the latest again" {
  var book = Notebook { ..with_product(700), top_ups: [top_up_for_run(0, 1, 1_000)] }
  rerun(edit book, 0, 1_000, none, first)
  expect broken_by("ann", :student, book, it => {
    it.started[0].earlier[0].figures.used = 2_001
    it.started[0].latest.figures.used = 999
  }).contains("uses more")

  expect broken_by("ann", :student, book, it => {
    it.started[0].earlier[0].figures.recovered = none
  }).contains("in order")
}

test "nobody is issued more than the course gives" {
  expect broken_by_ann(book => { book.issued = 2_001 }).contains("issued more")
}

test "an issue only grows, until a run is confirmed" {
  rule = "an issue only grows, until a run is confirmed"
  var book = Notebook { ..each(with_product(700), anns_notebook()), issued: 1_800 }
  issued = each(1_799, 1_801)
  expect broken_by("tom", :instructor, book, it => { it.issued = issued }) == rule

  book.started.truncate(1)
  book.started[0].latest.review = :sent_back("Damp.")
  expect broken_by("tom", :instructor, book, it => { it.issued = issued })
    == if issued > 1_800 { "" } else { rule }
}

test "a second run doesn't reopen the issue" {
  var book = Notebook { ..in_second_run(), issued: 1_999, top_ups: [top_up_for_step(0, 1)] }
  expect broken_by("ann", :student, book, it => { it.issued = 2_000 }).contains("issue only grows")
}
