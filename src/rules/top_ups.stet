// The rules on what a top-up costs, and on when it can be taken back.
part of state

fn rules_on_top_ups(before: State, after: State, edit tx: saved_state.Tx) {
  charged_as_agreed = all_edits(before, after, (_, was, now) => charges_as_agreed(was, now))
  kept_charged_as_agreed =
    tx.keeps_rule("a student is charged once, for what they asked for", charged_as_agreed)
  proved require kept_charged_as_agreed

  at_the_price =
    all_edits(before, after, (_, was, now) => asks_at_the_price(was, now, after.course.steps))
  kept_at_the_price = tx.keeps_rule("a request is made at its step's price", at_the_price)
  proved require kept_at_the_price

  top_up_stays = all_edits(before, after, (_, was, now) => keeps_started_top_ups(was, now))
  kept_top_up_stays =
    tx.keeps_rule("a top-up stays once its run or a later step has started", top_up_stays)
  proved require kept_top_up_stays
}

spec fn meets_rules_on_top_ups(before: State, was: Notebook, now: Notebook) -> Bool {
  charges_as_agreed(was, now)
    and asks_at_the_price(was, now, before.course.steps)
    and keeps_started_top_ups(was, now)
}
