// The course's chain of steps, which the class reads and an instructor sets.
import calls { Edit, Seen }
import server/backend { Tx, User }
import ../share/plan { Details, Link, Settings, Step, max_steps }
import ./access
import ./state { State }

// The user can't move or remove the first `fixed_steps` of the chain.
pub data Outline {
  settings: Settings,
  issue: Int,
  chain: List<Link>,
  may_edit: Bool,
  fixed_steps: Int,
  has_sample: Bool,
}

export query outline(user: User, db: State) -> Outline {
  course = access.course(db, user)
  may_edit = access.may_plan(user)
  reached = if may_edit { access.steps_reached(db, user) } else { course.steps.size }
  Outline {
    settings: course.settings,
    issue: course.issue(),
    chain: course.chain(),
    may_edit,
    has_sample: may_edit and db.students.all().values().any(student => student.is_sample),
    // An older release may have removed a step in which a run was cancelled.
    fixed_steps: min(reached, course.steps.size),
  }
}

export mutation set_settings(user: User, edit db: State, change: Edit<Settings>) -> Settings {
  access.check_may_plan(user)
  db.course.settings = change.over(db.course.settings)
  db.course.settings
}

export mutation add_step(user: User, edit db: State, edit tx: Tx, details: Details) {
  access.check_may_plan(user)
  if db.course.steps.size >= max_steps {
    fail calls.invalid("A course can have up to {max_steps} steps.")
  }

  db.course.steps.push(Step { id: tx.new_id(), details })
}

export mutation update_step(
  user: User,
  edit db: State,
  id: Text,
  change: Edit<Details>,
) -> Details {
  access.check_may_plan(user)
  at = position_of(db, id)
  details = change.over(db.course.steps[at].details)
  db.course.steps[at].details = details
  details
}

export mutation remove_step(user: User, edit db: State, id: Text, seen: Seen<Details>) {
  access.check_may_plan(user)
  at = position_of(db, id)
  seen.check_unchanged(db.course.steps[at].details)
  check_is_unreached(db, user, at)
  _ = db.course.steps.remove(at)
}

// Puts a step just before another, or else last.
export mutation move_step(user: User, edit db: State, id: Text, before_id: Text?) {
  access.check_may_plan(user)
  from = position_of(db, id)
  step = db.course.steps.remove(from)
  to = if before_id is some(other) { position_of(db, other) } else { db.course.steps.size }
  check_is_unreached(db, user, min(from, to))
  db.course.steps.insert(to, step)
}

fn check_is_unreached(db: State, user: User, position: Size) {
  if position < access.steps_reached(db, user) {
    fail calls.invalid("Students have reached step {position + 1}, so it has to stay where it is.")
  }
}

pub fn position_of(db: State, id: Str) -> Size {
  db.course.steps.find_where(step => step.id == id)
    else fail calls.not_found("That step has been removed.")
}
