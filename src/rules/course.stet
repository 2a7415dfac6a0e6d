// The rules on who sets the course, and on which steps keep their place.
part of state

fn rules_on_course(before: State, after: State, edit tx: saved_state.Tx) {
  instructor_plans = after.course == before.course or roles.is_instructor(tx.role)
  kept_instructor_plans = tx.keeps_rule("only an instructor sets the course", instructor_plans)
  proved require kept_instructor_plans

  // This walks every notebook, but only when an instructor changes the steps.
  reached_stay = after.course.steps == before.course.steps
    or after.notebooks.all()
      .values()
      .all(stored => keeps_its_steps(opened(stored), before.course.steps, after.course.steps))

  kept_reached_stay =
    tx.keeps_rule("a step that somebody has reached keeps its place", reached_stay)
  proved require kept_reached_stay

  // A history knows its steps by position too.
  cancelled_stay = every step in 0..before.course.steps.size {
    after.course.steps.get(step)?.id == before.course.steps[step].id
      or not finds_cancel_in_step(before, step)
  }

  kept_cancelled_stay =
    tx.keeps_rule("a step keeps its place when a run is cancelled", cancelled_stay)
  proved require kept_cancelled_stay
}
