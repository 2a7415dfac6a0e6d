import ../helpers/books { top_up_for_run, top_up_for_step, with_enough_left, with_product }

test "a weighing that has been drawn on never changes" {
  expect broken_by_staff(book => { book.started[0].latest.figures.recovered = 900 })
    .contains("drawn on")
  expect broken_by_ann(book => book.started.clear()).contains("drawn on")
  expect broken_by_ann(book => {
    book.started.truncate(1)
    book.started[0].latest.figures.used = 1_000
  }).contains("drawn on")
}

test "a run never changes once a later one has been started" {
  (user_id, role) = each(("ann", Role.student), ("tom", Role.instructor))
  expect broken_by(user_id, role, in_second_run(), book => {
    book.started[0].earlier[0].figures.recovered = 601
  }).contains("drawn on")

  expect broken_by(user_id, role, in_second_run(), book => {
    book = with_enough_left()
    book.started[0].latest.figures.recovered = 601
  }).contains("drawn on")

  expect broken_by(user_id, role, in_second_run(), book => book.started.clear())
    .contains("drawn on")
  expect broken_by(user_id, role, with_enough_left(), book => {
    book.started[0].latest.figures.recovered = 601
    add_run(edit book, 1_000)
  }).contains("drawn on")

  expect broken_by(user_id, role, Notebook {}, book => { book = in_second_run() })
    .contains("drawn on")
}

test "a weighing stays locked when the run after it is cancelled" {
  var book = in_second_run()
  book.confirm(0)
  (past, is_locked): ([Event], Bool) = each(
    ([confirming(0, 1), cancelling(1, 0)], true),
    ([confirming(0, 1), cancelling(0, 2), some_event], true),
    ([confirming(0, 1), cancelling(1, 0), confirming(0, 1)], true),
    ([confirming(0, 0), cancelling(1, 0), confirming(0, 1)], false),
    ([confirming(0, 0), cancelling(0, 1), confirming(0, 1)], false),
    ([confirming(0, 1), Event { ..some_event, step: 1, action: :withdrew }], false),
  )

  broken = broken_by("tom", :instructor, book, past: past, it => it.send_back(0, "Damp."))
  expect broken
    == if is_locked { "a weighing stays locked when the run after it is cancelled" } else { "" }
}

test "a weighing that a top-up rests on doesn't change" {
  book = each(
    Notebook { ..with_product(700), request: top_up_for_step(1, 100) },
    Notebook { ..with_product(700), top_ups: [top_up_for_step(1, 100)] },
  )

  expect broken_by("tom", :instructor, book, it => {
    it.started[0].latest.review = :sent_back("Damp.")
  }) == "a weighing that a top-up rests on doesn't change"
}

test "a run doesn't change while the next has a request or a top-up" {
  book = each(
    Notebook { ..with_product(700), request: top_up_for_run(0, 1, 500) },
    Notebook { ..with_product(700), top_ups: [top_up_for_run(0, 1, 500)] },
  )

  expect broken_by("tom", :instructor, book, it => {
    it.started[0].latest.review = :sent_back("Damp.")
  }) == "a weighing that a top-up rests on doesn't change"
}
