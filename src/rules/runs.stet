// The rules on when a run may start, and on its minimum and best yield.
part of state

fn rules_on_runs(before: State, after: State, edit tx: saved_state.Tx) {
  in_order = all_edits(before, after, (_, was, now) => is_in_order(now) or not is_in_order(was))
  kept_in_order = tx.keeps_rule("steps are weighed and confirmed in order", in_order)
  proved require kept_in_order

  runs_allowed =
    all_edits(before, after, (_, was, now) => reruns_as_allowed(was, now, after.course.steps))
  kept_runs_allowed = tx.keeps_rule("a step is run again only as the course allows", runs_allowed)
  proved require kept_runs_allowed

  on_target =
    all_edits(before, after, (_, was, now) => logs_within_targets(was, now, after.course.steps))
  kept_on_target = tx.keeps_rule("a weighing meets its step's minimum and best yield", on_target)
  proved require kept_on_target

  best_yield_holds = all_edits(before, after, (_, was, now) => keeps_its_best_yields(was, now))
  kept_best_yield_holds = tx.keeps_rule("a started step's best yield never falls", best_yield_holds)
  proved require kept_best_yield_holds

  minimum_holds = all_edits(before, after, (_, was, now) => keeps_its_minimums(was, now))
  kept_minimum_holds = tx.keeps_rule("a started run's minimum never rises", minimum_holds)
  proved require kept_minimum_holds
}

spec fn meets_rules_on_runs(before: State, was: Notebook, now: Notebook) -> Bool {
  (is_in_order(now) or not is_in_order(was))
    and reruns_as_allowed(was, now, before.course.steps)
    and logs_within_targets(was, now, before.course.steps)
    and keeps_its_best_yields(was, now)
    and keeps_its_minimums(was, now)
}
