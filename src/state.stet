// What the server saves, and the rules that it follows. Rows are held in memory, and each change is
// synced to a log on disk before the reply is sent.
part state_saving, state_searches
part rules/people, rules/course, rules/supply, rules/runs, rules/locks
part rules/cancels, rules/authors, rules/top_ups, rules/history

import server/members
import server/private_rows { Private }
import server/saved_state
import server/store
import ../share/plan { Course }
import ./event { Action, Event, daily_lines }
import ./ledger
import ./notebook { Notebook, Runs }
import ./notebook_rules {
  asks_at_the_price, cancelled_run, cancels_for_nothing, charges_as_agreed, confirms,
  decides_nothing, is_in_order, is_within_supply, keeps_its_best_yields, keeps_its_issue,
  keeps_its_minimums, keeps_its_steps, keeps_started_top_ups, keeps_the_run_before_a_top_up,
  keeps_what_was_drawn_on, keeps_what_was_topped_up, logs_within_targets, reruns_as_allowed, run_at,
  writes_nothing,
}
import ./roles { Role }

// A form shows the message that follows each `where`.
pub type UserName = Text
  where not it.is_blank() and it.char_count() <= 100, "Enter a name of up to 100 characters."

// A sample student has a name and a notebook, but no account.
pub data Student { is_sample: Bool = false }

pub type State {
  // By user id. Show these to others, and not email addresses.
  pub names: store.Table<Text, UserName> = store.Table(),
  pub course: Course = Course {},
  pub students: store.Table<Text, Student> = store.Table(),  // those who are enrolled, by user id

  // By the student's id. Someone who has no row here has a blank notebook.
  pub notebooks: store.Table<Text, Private<Notebook>> = store.Table(),

  // By the student's id, and then in order.
  pub history: store.Table<(Text, Int), Private<Event>> = store.Table(),
}

pub State is store.Tables

pub const database = saved_state.Database<State>.new()

// Users sign in with an email address that they've shown is theirs. Their session is in a cookie.
pub const store_options: saved_state.Options = saved_state.Options {
  members: members.Options {
    token_transport: :cookie,
    names: :confirmed_emails,
    // So that an instructor who leaves can be removed by another. Any of them can then demote or
    // disable the rest.
    top_role: Role.instructor.rank(),
  },
}

pub State is saved_state.Stored {
  keeps_members = true
  keeps_jobs = true
  staff_role = Role.assistant.rank()  // The lowest rank for an export that takes `Staff`.

  // This runs after every change, whichever mutation, job or sign-up made it. If a rule is broken,
  // nothing is saved. Each subject has a file in rules/. If it's about notebooks, it also has a
  // spec function there, such as `meets_rules_on_locks`, which says the same of a single save.
  fn rules(before: State, after: State, edit tx: saved_state.Tx) {
    // A new table won't compile until it's listed here, so that its rules aren't forgotten.
    State { names: _, course: _, students: _, notebooks: _, history: _ } = after

    rules_on_people(before, after, edit tx)
    rules_on_course(before, after, edit tx)
    rules_on_supply(before, after, edit tx)
    rules_on_runs(before, after, edit tx)
    rules_on_locks(before, after, edit tx)
    rules_on_cancels(before, after, edit tx)
    rules_on_authors(before, after, edit tx)
    rules_on_top_ups(before, after, edit tx)
    rules_on_history(before, after, edit tx)

    // Only a function that has such a line hands those of its helpers on to its callers. So this is
    // what has each change prove the rules above.
    proved require true
  }
}

// Tests each notebook that a change has edited, given its student's id and how it was and is.
fn all_edits(before: State, after: State, rule: fn(Str, Notebook, Notebook) -> Bool) -> Bool {
  after.notebooks.all_changes(before.notebooks, (id, was, now) => {
    comes_or_goes(before, after, id) or rule(id, opened(was), opened(now))
  })
}

// A sample student arrives with weeks of work done, and takes it all away again.
fn comes_or_goes(before: State, after: State, id: Str) -> Bool {
  before.is_sample(id) != after.is_sample(id)
}

pub fn State.has_notebook(self, id: Str) -> Bool { @students.has(id) or @notebooks.has(id) }
pub fn State.is_sample(self, id: Str) -> Bool { @students.get(id)?.is_sample == true }

// This is for the rules alone. Everything else gets a notebook from access.stet.
fn opened(stored: Private<Notebook>?) -> Notebook {
  row = stored else return Notebook {}
  row.read(private_rows.read_as(row.owner)) else panic("a row's owner can read it")
}
