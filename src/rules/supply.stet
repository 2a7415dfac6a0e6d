// The rules on how much material a student has to use.
part of state

fn rules_on_supply(before: State, after: State, edit tx: saved_state.Tx) {
  // A blank notebook is within its supply, so every real one is.
  within_supply =
    all_edits(before, after, (_, was, now) => is_within_supply(now) or not is_within_supply(was))
  kept_within_supply =
    tx.keeps_rule("nobody uses more than their product and top-ups", within_supply)
  proved require kept_within_supply

  as_issued =
    all_edits(before, after, (_, was, now) => now.issued <= max(was.issued, after.course.issue()))
  kept_as_issued = tx.keeps_rule("nobody is issued more than the course gives", as_issued)
  proved require kept_as_issued

  issue_grows = all_edits(before, after, (_, was, now) => keeps_its_issue(was, now))
  kept_issue_grows = tx.keeps_rule("an issue only grows, until a run is confirmed", issue_grows)
  proved require kept_issue_grows
}

spec fn meets_rules_on_supply(before: State, was: Notebook, now: Notebook) -> Bool {
  (ledger.uses_nothing_twice(now) or not ledger.uses_nothing_twice(was))
    and now.issued <= max(was.issued, before.course.issue())
    and keeps_its_issue(was, now)
}
