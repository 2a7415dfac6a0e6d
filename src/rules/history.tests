test "every change to a notebook goes in its history" {
  is_recorded = each(true, false)
  expect is_recorded == is_allowed("ann", current => {
    current.put_notebook("ann", Notebook { issued: 1 })
    if is_recorded {
      current.add_event("ann", Event { ..some_event, user_id: "ann" })
    }
  })
}

test "the history says which run was confirmed" {
  line = each(confirming(1, 0), confirming(0, 0), confirming(1, 1), Event { ..some_event, step: 1 })
  expect broken_by("tom", :assistant, anns_notebook(), line: line, confirm_second)
    == if line == confirming(1, 0) { "" } else { "the history says which run was confirmed" }
}

test "the history says which run was cancelled" {
  line = each(cancelling(1, 0), cancelling(0, 0), cancelling(1, 1), confirming(1, 0))
  expect broken_by("ann", :student, anns_notebook(), line: line, it => it.cancel(1))
    == if line == cancelling(1, 0) { "" } else { "the history says which run was cancelled" }
}

test "the history says who made a change, and when" {
  later = Event { ..some_event, at: Moment.epoch() + 1s }
  expect is_allowed("tom", current => current.add_event("ann", some_event))
  expect not is_allowed("ann", current => current.add_event("ann", some_event))
  expect not is_allowed("tom", current => current.add_event("ann", later))
}

test "the history is never rewritten" {
  var before = State {}
  before.add_event("ann", some_event)
  var after = copy before, tx = saved_state.fake_tx("tom", Moment.epoch(), Role.instructor.rank())
  after.history.remove(("ann", 0))
  if each(true, false) {
    after.add_event("ann", Event { ..some_event, user_id: "bo" })
  }

  saved_state.run_rules(before, after, edit tx)
  expect tx.broken_rule is not none
}

test "a student adds only so many lines in a day" {
  (lines, age, user_id) = (each(199, 200), each(24h - 1ms, 24h), each("ann", "tom"))
  var before = State {}
  for _ in 0..lines { before.add_event("ann", some_event) }
  var after = copy before, tx = saved_state.fake_tx(user_id, Moment.epoch() + age)
  after.add_event("ann", Event { ..some_event, user_id, at: tx.now })
  saved_state.run_rules(before, after, edit tx)
  expect (tx.broken_rule is none) == (lines == 199 or age == 24h or user_id == "tom")
}
