// The rules on what staff may write in a notebook, and what its student may.
part of state

fn rules_on_authors(before: State, after: State, edit tx: saved_state.Tx) {
  staff_decide = all_edits(before, after, (id, was, now) => {
    (roles.is_staff(tx.role) and id != tx.user_id) or decides_nothing(was, now)
  })

  kept_staff_decide =
    tx.keeps_rule("only staff confirm or grant, and not for themselves", staff_decide)
  proved require kept_staff_decide

  student_writes =
    all_edits(before, after, (id, was, now) => id == tx.user_id or writes_nothing(was, now))
  kept_student_writes =
    tx.keeps_rule("only the student writes their figures and requests", student_writes)
  proved require kept_student_writes
}

spec fn meets_rules_on_authors(tx: saved_state.Tx, id: Text, was: Notebook, now: Notebook) -> Bool {
  ((roles.is_staff(tx.role) and id != tx.user_id) or decides_nothing(was, now))
    and (id == tx.user_id or writes_nothing(was, now))
}
