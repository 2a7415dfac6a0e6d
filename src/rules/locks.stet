// The rules on which weighings can no longer change.
part of state

fn rules_on_locks(before: State, after: State, edit tx: saved_state.Tx) {
  drawn_on_stays = all_edits(before, after, (_, was, now) => keeps_what_was_drawn_on(was, now))
  kept_drawn_on_stays =
    tx.keeps_rule("a weighing that has been drawn on never changes", drawn_on_stays)
  proved require kept_drawn_on_stays

  locked_by_cancel =
    all_edits(before, after, (id, was, now) => keeps_what_a_cancel_locked(before, id, was, now))
  kept_locked_by_cancel =
    tx.keeps_rule("a weighing stays locked when the run after it is cancelled", locked_by_cancel)
  proved require kept_locked_by_cancel

  topped_up_stays = all_edits(before, after, (_, was, now) => {
    keeps_what_was_topped_up(was, now) and keeps_the_run_before_a_top_up(was, now)
  })

  kept_topped_up_stays =
    tx.keeps_rule("a weighing that a top-up rests on doesn't change", topped_up_stays)
  proved require kept_topped_up_stays
}

spec fn meets_rules_on_locks(before: State, id: Text, was: Notebook, now: Notebook) -> Bool {
  keeps_what_was_drawn_on(was, now)
    and keeps_what_a_cancel_locked(before, id, was, now)
    and keeps_what_was_topped_up(was, now)
    and keeps_the_run_before_a_top_up(was, now)
}

// The runs before the last are locked by the last. An older release may have sent this one back
// after a cancel, so it's only held while it's confirmed.
fn keeps_what_a_cancel_locked(before: State, id: Str, was: Notebook, now: Notebook) -> Bool {
  Runs { earlier, latest } = was.started.last() else return true
  (step, run) = (was.started.size - 1, earlier.size)
  latest.review is not :confirmed
    or run_at(now, step, run) == latest
    or not finds_later_cancel(before, id, step, run)
}
