import ../helpers/books { with_product }

const cancel_rule = "only its student cancels a run, if it was never confirmed"

test "only its own student cancels a run" {
  (user_id, role) = each(
    ("ann", Role.student),
    ("bo", Role.student),
    ("tom", Role.assistant),
    ("ida", Role.instructor),
  )
  (book, line) = each((anns_notebook(), cancelling(1, 0)), (in_second_run(), cancelling(0, 1)))
  expect broken_by(user_id, role, book, line: line, it => it.cancel(line.step))
    == if user_id == "ann" { "" } else { cancel_rule }
}

test "a run isn't cancelled if it's confirmed, or its history says that it ever was" {
  expect broken_by("ann", :student, with_product(700), it => it.started.clear()) == cancel_rule

  (step, run) = (each(0, 1), each(0, 1))
  (past, line) = ([some_event, confirming(step, run), some_event], cancelling(0, 1))
  expect broken_by("ann", :student, in_second_run(), past: past, line: line, it => it.cancel(0))
    == if (step, run) == (0, 1) { cancel_rule } else { "" }
}

test "cancelling changes no marks" {
  expect broken_by_ann(book => {
    book.cancel(1)
    book.top_ups.clear()
  }) == "cancelling changes no marks and no confirmed product"
}
