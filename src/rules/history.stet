// The rules on a notebook's history.
part of state

fn rules_on_history(before: State, after: State, edit tx: saved_state.Tx) {
  is_recorded = after.notebooks.all_changes(before.notebooks, (id, _, _) => {
    after.history.count_under(id) > before.history.count_under(id)
      or comes_or_goes(before, after, id)
  })

  kept_is_recorded = tx.keeps_rule("every change to a notebook goes in its history", is_recorded)
  proved require kept_is_recorded

  // The rule on cancelling goes by these lines.
  names_confirmed =
    all_edits(before, after, (id, was, now) => records_confirming(before, after, id, was, now))
  kept_names_confirmed = tx.keeps_rule("the history says which run was confirmed", names_confirmed)
  proved require kept_names_confirmed

  // The rules on what a cancelled run leaves locked go by these, and by those above.
  names_cancelled =
    all_edits(before, after, (id, was, now) => records_cancelling(before, after, id, was, now))
  kept_names_cancelled = tx.keeps_rule("the history says which run was cancelled", names_cancelled)
  proved require kept_names_cancelled

  only_grows = after.history.all_changes(before.history, (key, was, _) => {
    was is none or comes_or_goes(before, after, key.0)
  })

  kept_only_grows = tx.keeps_rule("the history is never rewritten", only_grows)
  proved require kept_only_grows

  is_signed = after.history.all_changes(before.history, (key, _, now) => {
    event = now?.read(private_rows.read_as(key.0))
    comes_or_goes(before, after, key.0) or (event?.user_id == tx.user_id and event?.at == tx.now)
  })

  kept_is_signed = tx.keeps_rule("the history says who made a change, and when", is_signed)
  proved require kept_is_signed

  is_paced = after.history.all_changes(before.history, (key, _, _) => {
    earlier = before.history.get((key.0, key.1 - daily_lines))
    is_too_soon =
      earlier?.read(private_rows.read_as(key.0)) is some(event) and tx.now - event.at < 24h
    comes_or_goes(before, after, key.0) or key.0 != tx.user_id or not is_too_soon
  })

  kept_is_paced = tx.keeps_rule("a student adds only so many lines in a day", is_paced)
  proved require kept_is_paced
}

// `State.only_saves` says the rest: that there's just one new line, which is signed and dated.
spec fn meets_rules_on_history(before: State, after: State, tx: saved_state.Tx, id: Text) -> Bool {
  (was, now) = (before.saved_notebook(id), after.saved_notebook(id))
  records_confirming(before, after, id, was, now)
    and records_cancelling(before, after, id, was, now)
    and (id != tx.user_id or before.may_write(id, tx.now))
}

// Whether this is an enrolled student whose history has room for another line.
pub spec fn State.may_write(self, id: Text, now: Moment) -> Bool {
  earlier = @history.row((id, @history.count_under(id) - daily_lines))
  is_too_soon = earlier?.read(private_rows.read_as(id)) is some(event) and now - event.at < 24h
  @students.has(id) and not is_too_soon
}

fn records_confirming(before: State, after: State, id: Str, was: Notebook, now: Notebook) -> Bool {
  every step in 0..now.started.size {
    not confirms(was, now, step)
      or line_confirms(
        after,
        id,
        before.history.count_under(id),
        step,
        now.started[step].earlier.size,
      )
  }
}

fn records_cancelling(before: State, after: State, id: Str, was: Notebook, now: Notebook) -> Bool {
  (step, run) = cancelled_run(was, now) else return true
  run_cancelled_on(after, id, before.history.count_under(id)) == (step, run)
}
