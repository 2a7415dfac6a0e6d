import ./helpers/books {
  first, rerun, second, top_up_for_run, top_up_for_step, with_enough_left, with_product, write,
}

test "the first step draws on the issue, and needs its minimum" {
  var book = Notebook { issued: 2_000 }
  expect write(edit book, 0, 2_001, 900, first) fails e
    and e.message == "You only have 2,000 mg to use."
  expect write(edit book, 0, 999, 900, first) fails e
    and e.message == "This step needs at least 1,000 mg."
  write(edit book, 0, each(1_000, 2_000), 900, first)
}

test "the best possible yield scales with what was used" {
  var book = Notebook { issued: 2_000 }
  expect write(edit book, 0, 1_501, 1_802, first) fails e and e.message.contains("at most 1,801 mg")
  write(edit book, 0, 1_501, 1_801, first)
  write(edit book, 0, 1_501, 0, first)
}

test "a product can't be used until it's weighed and confirmed" {
  var book = Notebook { issued: 2_000 }
  write(edit book, 0, 1_000, none, first)
  expect book.confirm(0) fails e and e.message == "The product hasn't been weighed yet."
  write(edit book, 0, 1_000, 900, first)
  expect book.available_for(1) == 0
  expect write(edit book, 1, 800, 500, second) fails e
    and e.message == "Step 1 has to be confirmed first."
  book.confirm(0)
  expect book.available_for(1) == 900
}

test "a confirmed weighing changes only after it's sent back" {
  var book = with_product(900)
  expect write(edit book, 0, 1_500, 950, first) fails e and e.message.contains("has been confirmed")
  book.send_back(0, "Still damp.")
  expect book.available_for(1) == 0
  expect book.confirm(0) fails e and e.message.contains("hasn't been logged again")
  write(edit book, 0, 1_500, 850, first)
  book.confirm(0)
  expect book.available_for(1) == 850
}

test "starting a step locks the weighing that it draws on" {
  var book = with_product(900)
  write(edit book, 1, 800, none, second)
  locked = "Step 2 has drawn on this weighing, so it can't change."
  expect book.send_back(0, "Still damp.") fails e and e.message == locked
  book.send_back(1, "Wrong flask.")
  expect write(edit book, 0, 1_500, 950, first) fails e and e.message == locked
}

// ## Changes to the course

test "a step that has been started can be finished after its minimum is raised" {
  var book = with_product(900)
  write(edit book, 1, 850, none, second)
  raised = Targets { minimum: 1_000, best_yield: 750 }
  expect write(edit book, 1, 799, 500, raised) fails e
    and e.message == "This step needs at least 800 mg."
  write(edit book, 1, each(800, 850), 500, raised)
}

type Hundreds = Int where 1 <= it <= 20
type Save { minimum: Hundreds, best_yield: Hundreds, used: Hundreds, is_sent_back: Bool }

test "whatever the course becomes between saves, a run can go back to the minimum it started under" (
  saves: List<Save>,
) {
  var book = Notebook { issued: 2_000 }
  write(edit book, 0, 1_500, none, first)
  for save in saves {
    planned = Targets { minimum: save.minimum * 100, best_yield: save.best_yield * 100 }
    write(edit book, 0, save.used * 100, 0, planned) catch _ {
      expect save.used * 100 < min(1_000, planned.minimum)
      continue
    }

    if save.is_sent_back {
      book.confirm(0)
      book.send_back(0, "Still damp.")
    }

    expect book.limits_for(0, planned).least_to_use <= 1_000
  }
}

test "an issue only grows, and only until the first step is confirmed" {
  var book = Notebook { issued: 2_000 }
  book.receive_issue(2_500)
  book.receive_issue(1_000)
  expect book.issued == 2_500
  book = with_product(900)
  book.receive_issue(2_500)
  expect book.issued == 2_000
}

test "a raised issue doesn't reach a second run, even one that's sent back" {
  var book = with_enough_left()
  rerun(edit book, 0, 1_000, 500, first)
  if each(true, false) { book.send_back(0, "Still damp.") }
  book.receive_issue(3_000)
  expect write(edit book, 0, 1_001, 500, first) fails e
    and e.message == "You only have 1,000 mg to use."
}

// ## Running a step again

test "another run draws on what's left, and has its own minimum and best yield" {
  var book = with_enough_left()
  expect rerun(edit book, 0, 999, 700, first) fails e
    and e.message == "This step needs at least 1,000 mg."
  expect rerun(edit book, 0, 1_001, 700, first) fails e
    and e.message == "You only have 1,000 mg to use."
  expect rerun(edit book, 0, 1_000, 1_201, first) fails e and e.message.contains("at most 1,200 mg")

  // The first run's targets were easier, but they were that run's alone.
  expect rerun(edit book, 0, 1_000, 700, Targets { minimum: 1_001, best_yield: 1_200 }) fails _
  expect rerun(edit book, 0, 1_000, 700, Targets { minimum: 1_000, best_yield: 699 }) fails _
  rerun(edit book, 0, 1_000, 1_200, first)
}

test "a step is current again until its new run is confirmed, and its products are then pooled" {
  var book = with_enough_left()
  rerun(edit book, 0, 1_000, 700, first)
  expect book.current_step() == 0 and book.carried_into(1) == 600
  expect write(edit book, 1, 600, none, Targets { minimum: 600, best_yield: 600 }) fails e
    and e.message == "Step 1 has to be confirmed first."
  expect rerun(edit book, 0, 1_000, 700, first, allowed: 3) fails e
    and e.message == "Your latest run has to be confirmed first."
  book.confirm(0)
  expect write(edit book, 1, 1_301, none, second) fails e
    and e.message == "You only have 1,300 mg to use."
  write(edit book, 1, 1_300, none, second)
}

test "only the last step that was started is run again, as often as it allows" {
  var book = Notebook { issued: 5_000 }
  expect rerun(edit book, 0, 1_000, 900, first) fails e
    and e.message.contains("hasn't been started")
  write(edit book, 0, 1_000, 900, first)
  book.confirm(0)
  var moved_on = copy book
  write(edit moved_on, 1, 800, none, second)
  expect rerun(edit moved_on, 0, 1_000, 900, first) fails e
    and e.message == "Step 2 has been started, so this can't be run again."

  allowed = each(1, 2, 3)
  for _ in 1..allowed {
    rerun(edit book, 0, 1_000, 900, first, allowed: allowed)
    book.confirm(0)
  }

  expect rerun(edit book, 0, 1_000, 900, first, allowed: allowed) fails e
    and e.message.starts_with("This step allows {allowed} run")
  expect book.available_for(0) == 5_000 - 1_000 * allowed and book.carried_into(1) == 900 * allowed
}

// ## Top-ups

test "the smallest top-up is just enough, and can be used only once it's granted" {
  var book = with_product(619)
  expect book.shortfall(1, 800) == 181
  book.ask(top_up_for_step(1, 181), 800, allowed: 1)
  expect write(edit book, 1, 800, 500, second) fails e
    and e.message == "You only have 619 mg to use."
  expect book.marks_lost() == 0
  _ = book.grant(800, allowed: 1)
  expect book.marks_lost() == 2.72
  expect write(edit book, 1, 801, 500, second) fails _
  write(edit book, 1, 800, 500, second)
}

test "only a student who is short can ask, once, for an amount that would do" {
  var enough = with_product(800), short = with_product(700)
  expect enough.ask(top_up_for_step(1, 50), 800, allowed: 1) fails e
    and e.message.contains("You have enough")
  expect short.ask(top_up_for_step(1, each(99, 801)), 800, allowed: 1) fails e
    and e.message == "Ask for at least 100 mg and at most 800 mg."
  expect short.ask(top_up_for_step(2, 300), 300, allowed: 1) fails e
    and e.message == "Step 2 has to be confirmed first."
  short.ask(top_up_for_step(1, 800), 800, allowed: 1)
  expect short.ask(top_up_for_step(1, 100), 800, allowed: 1) fails e
    and e.message.contains("already waiting")
}

test "a request holds the weighing before it, and isn't granted once it's needless" {
  var book = with_product(700)
  book.ask(top_up_for_step(1, 100), 800, allowed: 1)
  expect book.send_back(0, "Still damp.") fails e and e.message.contains("Decline that first.")
  expect book.grant(700, allowed: 1) fails e and e.message.contains("They have enough now")
}

test "a top-up can be taken back until it's used, and its leftovers don't carry on" {
  var book = with_product(700)
  book.ask(top_up_for_step(1, 400), 800, allowed: 1)
  _ = book.grant(800, allowed: 1)
  var refunded = copy book
  _ = refunded.take_back()
  expect refunded.marks_lost() == 0 and refunded.available_for(1) == 700

  write(edit book, 1, 800, 500, second)
  expect book.take_back() fails _
  book.confirm(1)
  expect book.available_for(2) == 500
}

// ## Top-ups for another run

// The first run has left 500 mg, and a request for as much again is waiting.
fn asking_to_run_again(recovered: Milligrams) -> Notebook {
  var book = with_product(recovered)
  book.ask(top_up_for_run(0, 1, 500), 1_000, allowed: 2)
  book
}

test "a top-up for another run is for the next one, if that's allowed and short" {
  var enough = with_enough_left(), short = with_product(0)
  expect enough.ask(top_up_for_run(0, 1, 50), 1_000, allowed: 2) fails e
    and e.message.contains("You have enough")
  expect short.ask(top_up_for_run(0, 1, each(499, 1_001)), 1_000, allowed: 2) fails e
    and e.message == "Ask for at least 500 mg and at most 1,000 mg."
  expect short.ask(top_up_for_run(0, 1, 500), 1_000, allowed: 1) fails e
    and e.message == "This step allows 1 run."
  expect short.ask(top_up_for_run(0, 2, 500), 1_000, allowed: 3) fails e
    and e.message == "Run 2 has to be confirmed first."
  expect short.ask(top_up_for_run(1, 1, 800), 800, allowed: 3) fails e
    and e.message == "That step hasn't been started."
  short.ask(top_up_for_run(0, 1, 1_000), 1_000, allowed: 2)
  expect short.ask(top_up_for_step(1, 800), 800, allowed: 1) fails e
    and e.message.contains("already waiting")
}

test "a run's top-up can be taken back until that run starts, and a later run has what's left" {
  var book = with_product(0)
  book.ask(top_up_for_run(0, 1, 1_000), 1_000, allowed: 3)
  _ = book.grant(1_000, allowed: 3)
  var refunded = copy book
  _ = refunded.take_back()
  expect refunded.marks_lost() == 0 and refunded.available_for(0) == 500

  rerun(edit book, 0, 1_000, 0, first, allowed: 3)
  expect book.take_back() fails _
  book.send_back(0, "Weigh the flask.")
  write(edit book, 0, 1_100, 0, first)
  book.confirm(0)
  expect book.shortfall(0, 1_000) == 600
}

test "a top-up for the next step holds up a run that has its own, until it's taken back" {
  var book = asking_to_run_again(600)
  _ = book.grant(1_000, allowed: 2)
  book.ask(top_up_for_step(1, 200), 800, allowed: 1)
  _ = book.grant(800, allowed: 1)
  expect rerun(edit book, 0, 1_000, none, first) fails e
    and e.message.contains("Step 2 has a top-up")
  expect book.take_back().step == 1
  rerun(edit book, 0, 1_000, none, first)
}

test "a run that's no longer allowed isn't topped up, unless it already has been" {
  var book = asking_to_run_again(600), lowered = copy book
  expect lowered.grant(1_000, allowed: 1) fails e and e.message.contains("no longer allows")
  _ = book.grant(1_000, allowed: 2)
  book.ask(top_up_for_run(0, 1, 100), 1_100, allowed: 1)
  _ = book.grant(1_100, allowed: 1)
  rerun(edit book, 0, 1_100, 0, first, allowed: 1)
  book.confirm(0)
  expect book.ask(top_up_for_run(0, 2, 1_000), 1_000, allowed: 1) fails e
    and e.message == "This step allows 1 run."
}

// ## Cancelling a run

test "cancelling leaves the notebook as it was before the run, however far that got" {
  topped_up = Notebook { ..with_product(700), top_ups: [top_up_for_step(1, 100)] }
  var twice = Notebook { ..with_enough_left(), issued: 3_000 }
  rerun(edit twice, 0, 1_000, 700, first)
  twice.confirm(0)
  (before, step) =
    each((Notebook { issued: 2_000 }, 0), (topped_up, 1), (with_enough_left(), 0), (twice, 0))

  var book = copy before
  (used, recovered) = (book.available_for(step), each(none, some(500)))
  if book.current_run(step) == 0 {
    write(edit book, step, used, recovered, second)
  } else {
    rerun(edit book, step, used, recovered, second, allowed: 3)
  }

  if each(true, false) { book.send_back(step, "Wrong form.") }
  book.cancel(step)
  expect book == Notebook { ..before, cancels: 1 }
}

test "only the run that's open can be cancelled" {
  var book = with_product(900)
  expect book.cancel(0) fails e and e.message == "A run that has been confirmed can't be cancelled."
  expect book.cancel(1) fails e and e.message == "Nothing has been logged for that step."
  write(edit book, 1, 800, none, second)
  expect book.cancel(0) fails e and e.message.contains("Step 2 has drawn on")
}

// ## What an older release saved

test "a notebook that was saved before there were runs has one for each of its steps" {
  var book = Notebook { ..with_product(700), top_ups: [top_up_for_step(1, 100)] }
  write(edit book, 1, 800, 250, second)
  book.confirm(1)
  book.request = top_up_for_step(2, 50)
  weighings = book.started.map(runs => runs.latest)
  saved = NotebookV1 { issued: 2_000, weighings, top_ups: book.top_ups, request: book.request }
  expect Notebook.upgrade(saved) == book
}
