// What the server saves, and the rules that it follows. Rows are held in memory, and each change is
// synced to a log on disk before the reply is sent.
part state_saving, state_searches

import server/members
import server/private_rows { Private }
import server/saved_state
import server/store
import ../share/plan { Course }
import ./event { Action, Event, daily_lines }
import ./ledger
import ./notebook { Notebook, Runs }
import ./notebook_rules {
  asks_at_the_price, cancelled_run, cancels_for_nothing, charges_as_agreed, confirms,
  decides_nothing, is_in_order, is_within_supply, keeps_its_best_yields, keeps_its_issue,
  keeps_its_minimums, keeps_its_steps, keeps_started_top_ups, keeps_the_run_before_a_top_up,
  keeps_what_was_drawn_on, keeps_what_was_topped_up, logs_within_targets, reruns_as_allowed, run_at,
  writes_nothing,
}
import ./roles { Role }

// A form shows the message that follows each `where`.
pub type UserName = Text
  where not it.is_blank() and it.char_count() <= 100, "Enter a name of up to 100 characters."

// A sample student has a name and a notebook, but no account.
pub data Student { is_sample: Bool = false }

pub type State {
  // By user id. Show these to others, and not email addresses.
  pub names: store.Table<Text, UserName> = store.Table(),
  pub course: Course = Course {},
  pub students: store.Table<Text, Student> = store.Table(),  // those who are enrolled, by user id

  // By the student's id. Someone who has no row here has a blank notebook.
  pub notebooks: store.Table<Text, Private<Notebook>> = store.Table(),

  // By the student's id, and then in order.
  pub history: store.Table<(Text, Int), Private<Event>> = store.Table(),
}

pub State is store.Tables

pub const database = saved_state.Database<State>.new()

// Users sign in with an email address that they've shown is theirs. Their session is in a cookie.
pub const store_options: saved_state.Options = saved_state.Options {
  members: members.Options {
    token_transport: :cookie,
    names: :confirmed_emails,
    // So that an instructor who leaves can be removed by another. Any of them can then demote or
    // disable the rest.
    top_role: Role.instructor.rank(),
  },
}

pub State is saved_state.Stored {
  keeps_members = true
  keeps_jobs = true
  staff_role = Role.assistant.rank()  // The lowest rank for an export that takes `Staff`.

  // This runs after every change, whichever mutation, job or sign-up made it. If a rule is broken,
  // nothing is saved.
  fn rules(before: State, after: State, edit tx: saved_state.Tx) {
    State { names, course, students, notebooks, history } = after

    only_own_name = names.all_changes(before.names, (member_id, _, _) => member_id == tx.user_id)
    tx.guard_rule(
      "only staff can set someone else's name",
      only_own_name or roles.is_staff(tx.role),
    )

    as_planned = course == before.course or roles.is_instructor(tx.role)
    kept_course = tx.keeps_rule("only an instructor sets the course", as_planned)
    proved require kept_course

    same_class = students.all_changes(before.students, (_, _, _) => false)
    kept_class =
      tx.keeps_rule("only staff say who is in the class", same_class or roles.is_staff(tx.role))
    proved require kept_class

    only_made_up = students.all_changes(before.students, (id, _, _) => {
      not comes_or_goes(before, after, id)
        or (roles.is_instructor(tx.role) and tx.members.get(id) is none)
    })

    tx.guard_rule(
      "only an instructor adds or removes a sample student, who has no account",
      only_made_up,
    )

    // A blank notebook is within its supply, so every real one is.
    within_supply =
      all_edits(before, after, (_, was, now) => is_within_supply(now) or not is_within_supply(was))
    kept_supply = tx.keeps_rule("nobody uses more than their product and top-ups", within_supply)
    proved require kept_supply

    in_order = all_edits(before, after, (_, was, now) => is_in_order(now) or not is_in_order(was))
    kept_order = tx.keeps_rule("steps are weighed and confirmed in order", in_order)
    proved require kept_order

    on_target =
      all_edits(before, after, (_, was, now) => logs_within_targets(was, now, course.steps))
    kept_targets = tx.keeps_rule("a weighing meets its step's minimum and best yield", on_target)
    proved require kept_targets

    as_promised = all_edits(before, after, (_, was, now) => keeps_its_best_yields(was, now))
    kept_promise = tx.keeps_rule("a started step's best yield never falls", as_promised)
    proved require kept_promise

    as_started = all_edits(before, after, (_, was, now) => keeps_its_minimums(was, now))
    kept_minimum = tx.keeps_rule("a started run's minimum never rises", as_started)
    proved require kept_minimum

    as_issued =
      all_edits(before, after, (_, was, now) => now.issued <= max(was.issued, course.issue()))
    kept_issue = tx.keeps_rule("nobody is issued more than the course gives", as_issued)
    proved require kept_issue

    stays_locked = all_edits(before, after, (_, was, now) => keeps_what_was_drawn_on(was, now))
    kept_locks = tx.keeps_rule("a weighing that has been drawn on never changes", stays_locked)
    proved require kept_locks

    stays_drawn_on =
      all_edits(before, after, (id, was, now) => keeps_what_a_cancel_locked(before, id, was, now))
    kept_drawn_on =
      tx.keeps_rule("a weighing stays locked when the run after it is cancelled", stays_drawn_on)
    proved require kept_drawn_on

    as_allowed =
      all_edits(before, after, (_, was, now) => reruns_as_allowed(was, now, course.steps))
    kept_runs = tx.keeps_rule("a step is run again only as the course allows", as_allowed)
    proved require kept_runs

    stays_apart = all_edits(before, after, (_, was, now) => {
      keeps_what_was_topped_up(was, now) and keeps_the_run_before_a_top_up(was, now)
    })

    kept_apart = tx.keeps_rule("a weighing that a top-up rests on doesn't change", stays_apart)
    proved require kept_apart

    may_cancel = all_edits(before, after, (id, was, now) => {
      cancels_as_allowed(before, tx.user_id, id, was, now)
    })

    kept_cancels =
      tx.keeps_rule("only its student cancels a run, if it was never confirmed", may_cancel)
    proved require kept_cancels

    is_free = all_edits(before, after, (_, was, now) => cancels_for_nothing(was, now))
    kept_free = tx.keeps_rule("cancelling changes no marks and no confirmed product", is_free)
    proved require kept_free

    staff_decide = all_edits(before, after, (id, was, now) => {
      (roles.is_staff(tx.role) and id != tx.user_id) or decides_nothing(was, now)
    })

    kept_roles = tx.keeps_rule("only staff confirm or grant, and not for themselves", staff_decide)
    proved require kept_roles

    own_figures =
      all_edits(before, after, (id, was, now) => id == tx.user_id or writes_nothing(was, now))
    kept_figures = tx.keeps_rule("only the student writes their figures and requests", own_figures)
    proved require kept_figures

    as_agreed = all_edits(before, after, (_, was, now) => charges_as_agreed(was, now))
    kept_charges = tx.keeps_rule("a student is charged once, for what they asked for", as_agreed)
    proved require kept_charges

    as_priced = all_edits(before, after, (_, was, now) => asks_at_the_price(was, now, course.steps))
    kept_price = tx.keeps_rule("a request is made at its step's price", as_priced)
    proved require kept_price

    stays_paid = all_edits(before, after, (_, was, now) => keeps_started_top_ups(was, now))
    kept_top_ups =
      tx.keeps_rule("a top-up stays once its run or a later step has started", stays_paid)
    proved require kept_top_ups

    issue_stays = all_edits(before, after, (_, was, now) => keeps_its_issue(was, now))
    kept_settled = tx.keeps_rule("an issue only grows, until a run is confirmed", issue_stays)
    proved require kept_settled

    // This walks every notebook, but only when an instructor changes the steps.
    steps_stay = course.steps == before.course.steps or notebooks.all().values().all(stored => {
      keeps_its_steps(opened(stored), before.course.steps, course.steps)
    })

    kept_steps = tx.keeps_rule("a step that somebody has reached keeps its place", steps_stay)
    proved require kept_steps

    // A history knows its steps by position too.
    cancelled_stay = every step in 0..before.course.steps.size {
      course.steps.get(step)?.id == before.course.steps[step].id
        or not finds_cancel_in_step(before, step)
    }

    kept_cancelled = tx.keeps_rule("a step keeps its place when a run is cancelled", cancelled_stay)
    proved require kept_cancelled

    is_recorded = notebooks.all_changes(before.notebooks, (id, _, _) => {
      history.count_under(id) > before.history.count_under(id) or comes_or_goes(before, after, id)
    })

    kept_record = tx.keeps_rule("every change to a notebook goes in its history", is_recorded)
    proved require kept_record

    // The rule on cancelling goes by these lines.
    is_noted = all_edits(before, after, (id, was, now) => {
      records_confirming(before, after, id, was, now)
    })

    kept_noted = tx.keeps_rule("the history says which run was confirmed", is_noted)
    proved require kept_noted

    // The rules on what a cancelled run leaves locked go by these, and by those above.
    is_named = all_edits(before, after, (id, was, now) => {
      records_cancelling(before, after, id, was, now)
    })

    kept_named = tx.keeps_rule("the history says which run was cancelled", is_named)
    proved require kept_named

    only_grows = history.all_changes(
      before.history,
      (key, was, _) => was is none or comes_or_goes(before, after, key.0),
    )
    kept_history = tx.keeps_rule("the history is never rewritten", only_grows)
    proved require kept_history

    is_signed = history.all_changes(before.history, (key, _, now) => {
      event = now?.read(private_rows.read_as(key.0))
      comes_or_goes(before, after, key.0) or (event?.user_id == tx.user_id and event?.at == tx.now)
    })

    kept_signed = tx.keeps_rule("the history says who made a change, and when", is_signed)
    proved require kept_signed

    is_paced = history.all_changes(before.history, (key, _, _) => {
      earlier = before.history.get((key.0, key.1 - daily_lines))
      is_too_soon =
        earlier?.read(private_rows.read_as(key.0)) is some(event) and tx.now - event.at < 24h
      comes_or_goes(before, after, key.0) or key.0 != tx.user_id or not is_too_soon
    })

    kept_pace = tx.keeps_rule("a student adds only so many lines in a day", is_paced)
    proved require kept_pace
  }
}

// Tests each notebook that a change has edited, given its student's id and how it was and is.
fn all_edits(before: State, after: State, rule: fn(Str, Notebook, Notebook) -> Bool) -> Bool {
  after.notebooks.all_changes(before.notebooks, (id, was, now) => {
    comes_or_goes(before, after, id) or rule(id, opened(was), opened(now))
  })
}

// A run that was sent back may have been confirmed before, which only its history shows.
fn cancels_as_allowed(before: State, user_id: Str, id: Str, was: Notebook, now: Notebook) -> Bool {
  (step, run) = cancelled_run(was, now) else return true
  id == user_id
    and was.started[step].latest.review is not :confirmed
    and not finds_confirmation(before, id, step, run)
}

fn records_confirming(before: State, after: State, id: Str, was: Notebook, now: Notebook) -> Bool {
  every step in 0..now.started.size {
    not confirms(was, now, step)
      or line_confirms(
        after,
        id,
        before.history.count_under(id),
        step,
        now.started[step].earlier.size,
      )
  }
}

fn records_cancelling(before: State, after: State, id: Str, was: Notebook, now: Notebook) -> Bool {
  (step, run) = cancelled_run(was, now) else return true
  run_cancelled_on(after, id, before.history.count_under(id)) == (step, run)
}

// The runs before the last are locked by the last. An older release may have sent this one back
// after a cancel, so it's only held while it's confirmed.
fn keeps_what_a_cancel_locked(before: State, id: Str, was: Notebook, now: Notebook) -> Bool {
  Runs { earlier, latest } = was.started.last() else return true
  (step, run) = (was.started.size - 1, earlier.size)
  latest.review is not :confirmed
    or run_at(now, step, run) == latest
    or not finds_later_cancel(before, id, step, run)
}

// A sample student arrives with weeks of work done, and takes it all away again.
fn comes_or_goes(before: State, after: State, id: Str) -> Bool {
  before.is_sample(id) != after.is_sample(id)
}

pub fn State.has_notebook(self, id: Str) -> Bool { @students.has(id) or @notebooks.has(id) }
pub fn State.is_sample(self, id: Str) -> Bool { @students.get(id)?.is_sample == true }

// This is for the rules alone. Everything else gets a notebook from access.stet.
fn opened(stored: Private<Notebook>?) -> Notebook {
  row = stored else return Notebook {}
  row.read(private_rows.read_as(row.owner)) else panic("a row's owner can read it")
}
