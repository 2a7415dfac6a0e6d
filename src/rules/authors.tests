import ../helpers/books { top_up_for_step, with_product }

test "only staff confirm or grant, and not for themselves" {
  role = each(Role.student, Role.instructor)
  expect broken_by_staff(confirm_second) == ""
  expect broken_by("ann", role, anns_notebook(), confirm_second).contains("only staff")
  expect broken_by("bo", :student, anns_notebook(), confirm_second).contains("only staff")
  expect broken_by_ann(book => book.top_ups.push(top_up_for_step(2, 50))).contains("only staff")
  expect broken_by("ann", role, with_product(700), book => {
    book.started[0].latest.review = :unconfirmed
  }).contains("only staff")
}

test "only the student writes their figures and requests" {
  expect broken_by_staff(book => { book.started[1].latest.figures.recovered = 1 })
    .contains("only the student")
  expect broken_by_staff(book => { book.request = top_up_for_step(2, 50) })
    .contains("only the student")
}
