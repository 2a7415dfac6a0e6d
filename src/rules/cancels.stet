// The rules on cancelling a run. Those on what a cancel leaves locked are in locks.stet and
// course.stet, beside this file.
part of state

fn rules_on_cancels(before: State, after: State, edit tx: saved_state.Tx) {
  may_cancel =
    all_edits(before, after, (id, was, now) => cancels_as_allowed(before, tx.user_id, id, was, now))
  kept_may_cancel =
    tx.keeps_rule("only its student cancels a run, if it was never confirmed", may_cancel)
  proved require kept_may_cancel

  cancel_is_free = all_edits(before, after, (_, was, now) => cancels_for_nothing(was, now))
  kept_cancel_is_free =
    tx.keeps_rule("cancelling changes no marks and no confirmed product", cancel_is_free)
  proved require kept_cancel_is_free
}

spec fn meets_rules_on_cancels(
  before: State,
  tx: saved_state.Tx,
  id: Text,
  was: Notebook,
  now: Notebook,
) -> Bool {
  cancels_as_allowed(before, tx.user_id, id, was, now) and cancels_for_nothing(was, now)
}

// A run that was sent back may have been confirmed before, which only its history shows.
fn cancels_as_allowed(before: State, user_id: Str, id: Str, was: Notebook, now: Notebook) -> Bool {
  (step, run) = cancelled_run(was, now) else return true
  id == user_id
    and was.started[step].latest.review is not :confirmed
    and not finds_confirmation(before, id, step, run)
}
