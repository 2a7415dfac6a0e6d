test "only staff can set someone else's name" {
  expect is_allowed("ann", current => current.names.put("ann", "Ann"))
  expect not is_allowed("bo", current => current.names.put("ann", "Ann"))
  expect is_allowed("bo", Role.assistant.rank(), current => current.names.put("ann", "Ann"))
}

test "only staff say who is in the class" {
  role = each(Role.student, Role.assistant)
  expect is_allowed("bo", role.rank(), current => current.students.put("bo", Student {}))
    == (role is :assistant)
}

test "only an instructor adds a sample student" {
  role = each(Role.assistant, Role.instructor)
  expect is_allowed("bo", role.rank(), current => current.students.put("x", Student {
    is_sample: true,
  })) == (role is :instructor)
}

// The other rules let a sample student off, so they all rest on this.
test "nobody with an account can be passed off as a sample student" {
  var after = State {}, tx = saved_state.fake_tx("tom", Moment.epoch(), Role.instructor.rank())
  ann = members.add_account(edit tx, "ann@example.com", members.no_password(), database)
  after.students.put(ann.id, Student { is_sample: true })
  saved_state.run_rules(State {}, after, edit tx)
  expect tx.broken_rule is some(rule) and "{rule.text()}".contains("who has no account")
}
