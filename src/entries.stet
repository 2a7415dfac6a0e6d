// One run as somebody was shown it, which is what they confirm, send back or cancel.
import calls
import server/backend { User }
import ./access
import ./notebook { Notebook, Weighing }
import ./report { Report }
import ./state { State }

// `step` and `run` are positions. If the weighing has changed since it was shown, a decision on it
// is refused.
pub data Entry { student_id: Text, step: Size, run: Size, weighing: Weighing }

// The last run that was started. Every earlier one is locked, so it's the only one to decide on.
pub fn latest(student_id: Str, report: Report) -> Entry? {
  step = try report.steps.find_last_where(it => not it.runs.is_empty())
  runs = report.steps[step].runs
  Entry { student_id, step, run: runs.size - 1, weighing: runs[runs.size - 1].weighing }
}

// The same run as it stands in `book`, to compare with what was shown. This fails if the run has
// been cancelled, or is no longer its step's latest.
pub fn as_it_stands(db: State, user: User, book: Notebook, shown: Entry) -> Entry {
  Entry { student_id, step, run, weighing } = shown
  is_unchanged =
    book.started.get(step) is some(runs) and runs.earlier.size == run and runs.latest == weighing
  if not is_unchanged and was_cancelled(db, user, shown) {
    fail calls.invalid("That run has since been cancelled.")
  }

  Entry { student_id, step, run, weighing: book.weighing_to_change(step, run) }
}

// Whether the run was cancelled after this weighing was logged. Another may have its place by now.
fn was_cancelled(db: State, user: User, entry: Entry) -> Bool {
  Entry { student_id, step, run, weighing } = entry
  events = access.read_history(db, user, student_id).filter(it => it.step == step and it.run == run)
  logged = events.find_last_where(
    it => it.at == weighing.logged_at and it.action == :logged(weighing.figures)
  ) else return false
  events[logged..].any(it => it.action is :cancelled)
}
