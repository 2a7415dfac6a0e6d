// A run's minimum and best yield. It starts under the course's targets, and if the instructor then
// changes those, the change reaches it only where it's in the student's favor. So once a run has
// been corrected, three amounts can differ:
// - `Weighing.own_minimum()` is the run's minimum. It never rises, and the chart marks it.
// - `Weighing.targets.minimum` is only what its best yield is scaled from. A correction takes the
//   course's targets if they give more for each milligram, even if their minimum is higher.
// - `Limits.least_to_use` is the least that a correction may use. The form shows it.
part of notebook

// The lowest minimum of any targets that the run has had.
pub fn Weighing.own_minimum(self) -> Portion {
  claim result == ledger.own_minimum(self)

  min(@targets.minimum, @kept_minimum else @targets.minimum)
}

// What a run's figures have to meet. Its best yield is scaled from `yield_basis`.
pub data Limits { least_to_use: Portion, yield_basis: Targets }

fn limits_to_start(planned: Targets) -> Limits {
  Limits { least_to_use: planned.minimum, yield_basis: planned }
}

// The student may always keep to what they used, which a lower minimum may once have allowed.
fn Weighing.limits_to_correct(self, planned: Targets) -> Limits {
  gives_more = planned.best_yield * @targets.minimum > @targets.best_yield * planned.minimum
  Limits {
    least_to_use: min(planned.minimum, min(@own_minimum(), @figures.used)),
    yield_basis: if gives_more { planned } else { @targets },
  }
}

// The limits on a step's first run that isn't confirmed, given the course's targets for that step.
pub fn Notebook.limits_for(self, step: Size, planned: Targets) -> Limits {
  if @started.get(step)?.latest is some(weighing) and weighing.review is not :confirmed {
    weighing.limits_to_correct(planned)
  } else {
    limits_to_start(planned)
  }
}

fn Notebook.check_figures(self, step: Size, figures: Figures, limits: Limits) {
  available = @available_for(step)
  if figures.used > available {
    fail calls.invalid("You only have {mg(available)} to use.", field: "used")
  }

  if figures.used < limits.least_to_use {
    fail calls.invalid("This step needs at least {mg(limits.least_to_use)}.", field: "used")
  }

  best = limits.yield_basis.best_from(figures.used)
  if (figures.recovered else 0) > best {
    fail calls.invalid(
      "{mg(figures.used)} can give at most {mg(best)}. Dry your product and weigh it again.",
      field: "recovered",
    )
  }
}
