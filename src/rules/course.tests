import ../helpers/books { top_up_for_step, with_product }

test "only an instructor sets the course" {
  role = each(Role.student, Role.assistant, Role.instructor)
  expect is_allowed("bo", role.rank(), current => { current.course.settings.issued = 5 })
    == (role is :instructor)
}

test "a step that somebody has reached keeps its place" {
  var before = State { course: three_steps() }
  before.put_notebook(
    "ann",
    each(
      Notebook { ..with_product(700), request: top_up_for_step(1, 100) },
      Notebook { ..with_product(700), top_ups: [top_up_for_step(1, 100)] },
      Notebook { ..anns_notebook(), top_ups: [] },
    ),
  )

  var after = copy before, tx = saved_state.fake_tx("tom", Moment.epoch(), Role.instructor.rank())
  removed = each(0, 1, 2)
  _ = after.course.steps.remove(removed)
  saved_state.run_rules(before, after, edit tx)
  expect (tx.broken_rule is none) == (removed == 2)
}

test "a step keeps its place when a run is cancelled" {
  var before = State { course: three_steps() }
  before.put_notebook("ann", with_product(900))
  before.add_event("ann", cancelling(1, 0))
  var after = copy before, tx = saved_state.fake_tx("tom", Moment.epoch(), Role.instructor.rank())
  removed = each(1, 2)
  _ = after.course.steps.remove(removed)
  saved_state.run_rules(before, after, edit tx)
  expect (tx.broken_rule is none) == (removed == 2)
}
