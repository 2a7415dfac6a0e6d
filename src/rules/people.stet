// The rules on names, and on who is in the class.
part of state

fn rules_on_people(before: State, after: State, edit tx: saved_state.Tx) {
  only_own_name = after.names.all_changes(before.names, (id, _, _) => id == tx.user_id)
  tx.guard_rule("only staff can set someone else's name", only_own_name or roles.is_staff(tx.role))

  staff_enroll =
    after.students.all_changes(before.students, (_, _, _) => false) or roles.is_staff(tx.role)
  kept_staff_enroll = tx.keeps_rule("only staff say who is in the class", staff_enroll)
  proved require kept_staff_enroll

  only_made_up = after.students.all_changes(before.students, (id, _, _) => {
    not comes_or_goes(before, after, id)
      or (roles.is_instructor(tx.role) and tx.members.get(id) is none)
  })

  tx.guard_rule(
    "only an instructor adds or removes a sample student, who has no account",
    only_made_up,
  )
}
