// Asking the stockroom for more starting material, and its answers.
part of notebook

// The smallest top-up that would let a step's next run start. It's 0 for a student who has enough.
pub fn Notebook.shortfall(self, step: Size, minimum: Portion) -> Milligrams {
  claim ledger.left(self, step) + result >= minimum
  claim every less in 0..result { ledger.left(self, step) + less < minimum }

  max(0, minimum - @available_for(step))
}

pub fn Notebook.marks_lost(self) -> Marks { @top_ups.sum(top_up => top_up.cost) }

fn Notebook.has_top_up(self, step: Size, run: Size) -> Bool {
  @top_ups.any(top_up => top_up.step == step and top_up.run == run)
}

pub fn Notebook.ask(edit self, request: TopUp, minimum: Portion, allowed: RunsAllowed) {
  claim succeeds
    == ledger.may_ask(old self, request.step, request.run, request.amount, minimum, allowed)
  claim if succeeds { @request == request }
  claim @top_ups == old @top_ups  // Asking is free, and brings no material.

  if request.run == 0 {
    @check_is_current(request.step)
    if request.step < @started.size { fail calls.invalid("You've already started this step.") }
  }

  if @request is not none { fail calls.invalid("You're already waiting for a top-up.") }
  if request.run > 0 { @check_may_start(request.step, request.run, allowed) }

  shortfall = @shortfall(request.step, minimum)
  if shortfall == 0 {
    fail calls.invalid("You have enough, so you don't need a top-up.")
  }

  if not (shortfall <= request.amount <= minimum) {
    fail calls.invalid(
      "Ask for at least {mg(shortfall)} and at most {mg(minimum)}.",
      field: "amount",
    )
  }

  @request = request
}

// Removes the request that's waiting, as when it's withdrawn or declined.
pub fn Notebook.close_request(edit self) -> TopUp {
  claim succeeds == (old @request is not none)
  claim if succeeds { old @request == result and @request is none }
  claim @top_ups == old @top_ups

  @request.take() else fail calls.invalid("That request has already been answered or withdrawn.")
}

pub fn Notebook.grant(edit self, minimum: Portion, allowed: RunsAllowed) -> TopUp {
  claim succeeds == ledger.may_grant(old self, minimum, allowed)
  claim if succeeds and ledger.uses_nothing_twice(old self) { ledger.uses_nothing_twice(self) }
  claim if succeeds {
    every step: Int {
      added = if step == result.step { result.amount } else { 0 }
      ledger.supply(self, step) == ledger.supply(old self, step) + added
    }
  }

  // The student is charged just what they agreed to, and can't be charged for it again.
  claim if succeeds { old @request == result and @request is none }
  claim if succeeds { @marks_lost() == old @marks_lost() + result.cost }

  // Nobody is charged who could have started without it.
  claim if succeeds { ledger.left(old self, result.step) < minimum }

  request = @close_request()
  if not @is_allowed(request.step, request.run, allowed) {
    fail calls.invalid("This step no longer allows that run, so decline this.")
  }

  if @shortfall(request.step, minimum) == 0 {
    fail calls.invalid("They have enough now, so decline this and save them the marks.")
  }

  @top_ups.push(request)
  request
}

// The latest top-up, if neither its run nor a later step has been started.
pub fn Notebook.unused_top_up(self) -> TopUp? {
  latest = try @top_ups.last()
  runs = @started.get(latest.step) else return latest
  if latest.run > runs.earlier.size and not @has_later_step(latest.step) { latest } else { none }
}

pub fn Notebook.take_back(edit self) -> TopUp {
  claim succeeds == ledger.may_take_back(old self)
  claim if succeeds and ledger.uses_nothing_twice(old self) { ledger.uses_nothing_twice(self) }
  claim if succeeds { @marks_lost() == old @marks_lost() - result.cost }

  top_up =
    @unused_top_up() else fail calls.invalid("That top-up has already been used or taken back.")
  if @request is not none { fail calls.invalid("Answer their newer request first.") }
  _ = @top_ups.pop()
  top_up
}
