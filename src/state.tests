// These tests break each rule in `State.rules` on purpose. The mutations never do, so nothing else
// would notice if a rule were weakened or removed.
import ../share/amounts { Marks, Targets }
import ../share/plan { Details, Step }
import ./notebook { Figures, TopUp, Weighing }
import ./helpers/books {
  first, rerun, second, top_up_for_run, top_up_for_step, with_enough_left, with_product, write,
}
import ./helpers/courses { step }

// Returns whether the rules let `user_id` make this edit.
fn is_allowed(user_id: Str, role: Int = 0, make_edit: fn(edit State)) -> Bool {
  before = State {}
  var after = copy before, tx = saved_state.fake_tx(user_id, Moment.epoch(), role)
  make_edit(edit after)
  saved_state.run_rules(before, after, edit tx)
  tx.broken_rule is none  // It's an Error, whose text() is the rule's message, or else its name.
}

test "only staff can set someone else's name" {
  expect is_allowed("ann", current => current.names.put("ann", "Ann"))
  expect not is_allowed("bo", current => current.names.put("ann", "Ann"))
  expect is_allowed("bo", Role.assistant.rank(), current => current.names.put("ann", "Ann"))
}

test "only an instructor sets the course" {
  role = each(Role.student, Role.assistant, Role.instructor)
  expect is_allowed("bo", role.rank(), current => { current.course.settings.issued = 5 })
    == (role is :instructor)
}

test "only staff say who is in the class" {
  role = each(Role.student, Role.assistant)
  expect is_allowed("bo", role.rank(), current => current.students.put("bo", Student {}))
    == (role is :assistant)
}

test "only an instructor adds a sample student" {
  role = each(Role.assistant, Role.instructor)
  expect is_allowed("bo", role.rank(), current => current.students.put("x", Student {
    is_sample: true,
  })) == (role is :instructor)
}

// The other rules let a sample student off, so they all rest on this.
test "nobody with an account can be passed off as a sample student" {
  var after = State {}, tx = saved_state.fake_tx("tom", Moment.epoch(), Role.instructor.rank())
  ann = members.add_account(edit tx, "ann@example.com", members.no_password(), database)
  after.students.put(ann.id, Student { is_sample: true })
  saved_state.run_rules(State {}, after, edit tx)
  expect tx.broken_rule is some(rule) and "{rule.text()}".contains("who has no account")
}

const some_event = Event {
  at: Moment.epoch(),
  user_id: "tom",
  step: 0,
  action: :sent_back("Damp."),
}

fn three_steps() -> Course {
  Course {
    steps: [
      Step {
        id: "a",
        details: Details { ..step("Acetylation", "amide", 1_000, 1_200, 1), runs_allowed: 2 },
      },
      Step { id: "b", details: step("Oxidation", "acid", 800, 600, 1.5) },
      Step { id: "c", details: step("Esterification", "ester", 300, 360, 2) },
    ],
  }
}

// Ann has made 700 mg, been granted 100 more, and logged her second step.
fn anns_notebook() -> Notebook {
  var book = with_product(700)
  book.top_ups.push(top_up_for_step(1, 100))
  write(edit book, 1, 800, 500, second)
  book
}

fn confirming(step: Size, run: Size) -> Event {
  Event { ..some_event, step, run, action: :confirmed(Figures { used: 800, recovered: 500 }) }
}

fn cancelling(step: Size, run: Size) -> Event {
  Event { ..some_event, step, run, action: :cancelled }
}

// Returns the rule that's broken if someone edits Ann's notebook in this way, or else "". Her
// history has the lines in `past`, and gains `line`.
fn broken_by(
  user_id: Str,
  role: Role,
  was: Notebook,
  past: [Event] = [],
  line: Event = confirming(1, 0),
  make_edit: fn(edit Notebook),
) -> Text {
  var before = State { course: three_steps() }, book = copy was
  before.put_notebook("ann", was)
  for event in past { before.add_event("ann", event) }
  var after = copy before, tx = saved_state.fake_tx(user_id, Moment.epoch(), role.rank())
  make_edit(edit book)
  after.save(tx, "ann", book, line.step, line.run, line.action)
  saved_state.run_rules(before, after, edit tx)
  tx.broken_rule.map(rule => "{rule.text()}") else ""
}

fn broken_by_ann(make_edit: fn(edit Notebook)) -> Text {
  broken_by("ann", :student, anns_notebook(), make_edit)
}

fn broken_by_staff(make_edit: fn(edit Notebook)) -> Text {
  broken_by("tom", :instructor, anns_notebook(), make_edit)
}

fn confirm_second(edit book: Notebook) { book.started[1].latest.review = :confirmed }

test "nobody uses more than their confirmed product and granted top-ups" {
  expect broken_by_ann(book => { book.started[1].latest.figures.recovered = 499 }) == ""
  expect broken_by_ann(book => { book.started[1].latest.figures.used = 801 }).contains("uses more")
  expect broken_by_staff(book => book.top_ups.clear()).contains("uses more")
  expect broken_by_ann(book => {
    book.started.push(book.started[1])
    book.started[2].latest.figures.used = 1
  }).contains("uses more")
}

test "steps are weighed and confirmed in order, even if a top-up would cover the next" {
  var covered = Notebook { ..with_product(0), top_ups: [top_up_for_step(1, 800)] }
  started = copy anns_notebook().started[1]
  expect broken_by("ann", :student, covered, book => book.started.push(started)) == ""
  covered.started[0].latest.review = :sent_back("Damp.")
  expect broken_by("ann", :student, covered, book => book.started.push(started))
    .contains("in order")

  var drying = anns_notebook()
  drying.started[1].latest.figures.recovered = none
  expect broken_by("tom", :assistant, drying, confirm_second).contains("in order")
}

test "a weighing meets its step's minimum and best yield" {
  rule = "a weighing meets its step's minimum and best yield"
  (used, recovered) = each((800, 600), (799, 1), (800, 601))
  var started = copy anns_notebook().started[1]
  started.latest.figures = Figures { used, recovered }
  expect broken_by("ann", :student, with_product(900), book => book.started.push(started))
    == if recovered == 600 { "" } else { rule }

  // Nobody brings targets of their own.
  expect broken_by_ann(book => { book.started[1].latest.targets.minimum = 700 }) == rule
  expect broken_by_staff(book => { book.started[1].latest.targets.best_yield = 700 }) == rule
}

test "a started step's best yield never falls, even to the course's" {
  var book = anns_notebook()
  best_yield = each(599, 601)
  book.started[1].latest.targets.best_yield = best_yield
  expect broken_by("ann", :student, book, it => { it.started[1].latest.targets = second })
    == if best_yield < 600 { "" } else { "a started step's best yield never falls" }
}

test "a started run's minimum never rises, even to the course's" {
  var book = anns_notebook()
  minimum = each(799, 801)
  book.started[1].latest.targets = Targets { minimum, best_yield: 500 }
  expect broken_by("ann", :student, book, it => { it.started[1].latest.targets = second })
    == if minimum > 800 { "" } else { "a started run's minimum never rises" }

  // It may take the course's best yield and keep its own minimum, but not make one up.
  kept_minimum = each(798, 799)
  broken = broken_by("ann", :student, book, it => {
    it.started[1].latest = Weighing { ..it.started[1].latest, targets: second, kept_minimum }
  })

  expect (broken == "") == (kept_minimum == minimum)
}

test "a weighing that has been drawn on never changes" {
  expect broken_by_staff(book => { book.started[0].latest.figures.recovered = 900 })
    .contains("drawn on")
  expect broken_by_ann(book => book.started.clear()).contains("drawn on")
  expect broken_by_ann(book => {
    book.started.truncate(1)
    book.started[0].latest.figures.used = 1_000
  }).contains("drawn on")
}

test "a weighing that a top-up rests on doesn't change" {
  book = each(
    Notebook { ..with_product(700), request: top_up_for_step(1, 100) },
    Notebook { ..with_product(700), top_ups: [top_up_for_step(1, 100)] },
  )

  expect broken_by("tom", :instructor, book, it => {
    it.started[0].latest.review = :sent_back("Damp.")
  }) == "a weighing that a top-up rests on doesn't change"
}

test "only staff confirm or grant, and not for themselves" {
  role = each(Role.student, Role.instructor)
  expect broken_by_staff(confirm_second) == ""
  expect broken_by("ann", role, anns_notebook(), confirm_second).contains("only staff")
  expect broken_by("bo", :student, anns_notebook(), confirm_second).contains("only staff")
  expect broken_by_ann(book => book.top_ups.push(top_up_for_step(2, 50))).contains("only staff")
  expect broken_by("ann", role, with_product(700), book => {
    book.started[0].latest.review = :unconfirmed
  }).contains("only staff")
}

test "only the student writes their figures and requests" {
  expect broken_by_staff(book => { book.started[1].latest.figures.recovered = 1 })
    .contains("only the student")
  expect broken_by_staff(book => { book.request = top_up_for_step(2, 50) })
    .contains("only the student")
}

test "a student is charged once, for what they asked for" {
  asking = Notebook { ..with_product(700), request: top_up_for_step(1, 100) }
  granted = Notebook { ..with_product(700), top_ups: [top_up_for_step(1, 100)] }
  expect broken_by("tom", :assistant, asking, book => { book = granted }) == ""
  expect broken_by("tom", :assistant, asking, book => book.top_ups.push(top_up_for_step(1, 100)))
    .contains("charged once")
  expect broken_by_staff(book => book.top_ups.push(top_up_for_step(2, 50))).contains("charged once")
  expect broken_by_staff(book => { book.top_ups[0].cost = 9 }).contains("charged once")
}

test "nobody is issued more than the course gives" {
  expect broken_by_ann(book => { book.issued = 2_001 }).contains("issued more")
}

test "a request is made at its step's price" {
  // 101 mg at 1.50 marks comes to 1.515, and the steps on either side would give 1.01 and 2.02.
  cost: Marks = each(0, 1.01, 1.51, 1.52, 1.53, 2.02)
  broken = broken_by("ann", :student, with_product(700), book => {
    book.request = TopUp { ..top_up_for_step(1, 101), cost }
  })

  expect broken == if cost == 1.52 { "" } else { "a request is made at its step's price" }
}

test "a request can't grow at its old cost, or be for a step that isn't there" {
  asking = Notebook { ..with_product(700), request: top_up_for_step(1, 100) }
  request = each(TopUp { ..top_up_for_step(1, 100), amount: 800 }, top_up_for_step(3, 100))
  expect broken_by("ann", :student, asking, book => { book.request = request }).contains("price")
}

test "a top-up stays once its step has started, even if it wasn't needed" {
  var book = Notebook {
    ..with_product(700),
    top_ups: [top_up_for_step(1, 100), top_up_for_step(1, 50)],
  }

  expect broken_by("tom", :instructor, book, it => it.top_ups.truncate(1)) == ""
  write(edit book, 1, 800, none, second)
  expect broken_by("tom", :instructor, book, it => it.top_ups.truncate(1)).contains("top-up stays")
}

test "an issue only grows, until a run is confirmed" {
  rule = "an issue only grows, until a run is confirmed"
  var book = Notebook { ..each(with_product(700), anns_notebook()), issued: 1_800 }
  issued = each(1_799, 1_801)
  expect broken_by("tom", :instructor, book, it => { it.issued = issued }) == rule

  book.started.truncate(1)
  book.started[0].latest.review = :sent_back("Damp.")
  expect broken_by("tom", :instructor, book, it => { it.issued = issued })
    == if issued > 1_800 { "" } else { rule }
}

// ## Runs

// Adds a run to the last step that was started, with none of the notebook's checks.
fn add_run(edit book: Notebook, used: Int) {
  edit runs = book.started[book.started.size - 1]
  latest = Weighing {
    ..runs.latest,
    figures: Figures { used, recovered: 100 },
    review: :unconfirmed,
  }

  runs = Runs { earlier: runs.all(), latest }
}

fn in_second_run() -> Notebook {
  var book = with_enough_left()
  rerun(edit book, 0, 1_000, 700, first)
  book
}

test "a step's runs together use no more than its supply, and the next no more than their pool" {
  expect broken_by("ann", :student, with_enough_left(), book => add_run(edit book, 1_000)) == ""
  expect broken_by("ann", :student, with_enough_left(), book => add_run(edit book, 1_001))
    .contains("uses more")

  var book = in_second_run()
  book.confirm(0)
  write(edit book, 1, 800, none, second)
  used = each(1_300, 1_301)
  expect broken_by("ann", :student, book, it => { it.started[1].latest.figures.used = used })
    == if used == 1_300 { "" } else { "nobody uses more than their product and top-ups" }
}

test "a new run meets the course's targets, and not those of the run before" {
  var book = with_enough_left()
  book.started[0].latest.targets = Targets { minimum: 900, best_yield: 1_200 }
  expect broken_by("ann", :student, book, it => add_run(edit it, 1_000)).contains("minimum")
  used = each(999, 1_000)
  broken = broken_by("ann", :student, book, it => {
    add_run(edit it, used)
    it.started[0].latest.targets = first
  })

  expect broken
    == if used == 1_000 { "" } else { "a weighing meets its step's minimum and best yield" }
}

test "a run never changes once a later one has been started" {
  (user_id, role) = each(("ann", Role.student), ("tom", Role.instructor))
  expect broken_by(user_id, role, in_second_run(), book => {
    book.started[0].earlier[0].figures.recovered = 601
  }).contains("drawn on")

  expect broken_by(user_id, role, in_second_run(), book => {
    book = with_enough_left()
    book.started[0].latest.figures.recovered = 601
  }).contains("drawn on")

  expect broken_by(user_id, role, in_second_run(), book => book.started.clear())
    .contains("drawn on")
  expect broken_by(user_id, role, with_enough_left(), book => {
    book.started[0].latest.figures.recovered = 601
    add_run(edit book, 1_000)
  }).contains("drawn on")

  expect broken_by(user_id, role, Notebook {}, book => { book = in_second_run() })
    .contains("drawn on")
}

test "a step is run again only as the course allows, and only by its student" {
  rule = "a step is run again only as the course allows"
  var twice = Notebook { ..in_second_run(), issued: 3_000 }
  twice.confirm(0)
  expect broken_by("ann", :student, twice, book => add_run(edit book, 1_000)) == rule

  asking = Notebook { ..with_enough_left(), request: top_up_for_step(1, 200) }
  expect broken_by("ann", :student, asking, book => add_run(edit book, 1_000)) == rule
  granted = Notebook { ..with_enough_left(), top_ups: [top_up_for_step(1, 200)] }
  expect broken_by("ann", :student, granted, book => add_run(edit book, 1_000)).contains("rests on")
  expect broken_by("tom", :instructor, with_enough_left(), book => add_run(edit book, 1_000))
    .contains("only the student")
}

test "a run that was granted a top-up stays allowed, but no other is topped up" {
  rule = "a step is run again only as the course allows"
  var twice = in_second_run()
  twice.confirm(0)
  granted = Notebook { ..twice, top_ups: [top_up_for_run(0, 2, 1_000)] }
  expect broken_by("ann", :student, granted, book => add_run(edit book, 1_000)) == ""
  asking = Notebook { ..twice, request: top_up_for_run(0, 2, 1_000) }
  expect broken_by("tom", :instructor, asking, book => { book = granted }) == rule
}

test "a run can't use a later run's top-up" {
  book = Notebook { ..in_second_run(), top_ups: [top_up_for_run(0, each(1, 2), 1)] }
  broken = broken_by("ann", :student, book, it => { it.started[0].latest.figures.used = 1_001 })
  expect broken.contains("uses more") == (book.top_ups[0].run == 2)
}

test "the run before a top-up doesn't change" {
  book = each(
    Notebook { ..with_product(700), request: top_up_for_run(0, 1, 500) },
    Notebook { ..with_product(700), top_ups: [top_up_for_run(0, 1, 500)] },
  )

  expect broken_by("tom", :instructor, book, it => {
    it.started[0].latest.review = :sent_back("Damp.")
  }) == "a weighing that a top-up rests on doesn't change"
}

test "a run's top-up stays once that run or the next step has started" {
  var book = Notebook { ..with_enough_left(), top_ups: [top_up_for_run(0, 1, 500)] }
  expect broken_by("tom", :instructor, book, it => it.top_ups.clear()) == ""
  if each(true, false) {
    rerun(edit book, 0, 1_000, none, first)
  } else {
    write(edit book, 1, 600, none, Targets { minimum: 600, best_yield: 600 })
  }

  expect broken_by("tom", :instructor, book, it => it.top_ups.clear()).contains("top-up stays")
}

test "a second run doesn't reopen the issue" {
  var book = Notebook { ..in_second_run(), issued: 1_999, top_ups: [top_up_for_step(0, 1)] }
  expect broken_by("ann", :student, book, it => { it.issued = 2_000 }).contains("issue only grows")
}

// ## Cancelling

const cancel_rule = "only its student cancels a run, if it was never confirmed"

test "only its own student cancels a run" {
  (user_id, role) = each(
    ("ann", Role.student),
    ("bo", Role.student),
    ("tom", Role.assistant),
    ("ida", Role.instructor),
  )
  (book, line) = each((anns_notebook(), cancelling(1, 0)), (in_second_run(), cancelling(0, 1)))
  expect broken_by(user_id, role, book, line: line, it => it.cancel(line.step))
    == if user_id == "ann" { "" } else { cancel_rule }
}

test "a run isn't cancelled if it's confirmed, or its history says that it ever was" {
  expect broken_by("ann", :student, with_product(700), it => it.started.clear()) == cancel_rule

  (step, run) = (each(0, 1), each(0, 1))
  (past, line) = ([some_event, confirming(step, run), some_event], cancelling(0, 1))
  expect broken_by("ann", :student, in_second_run(), past: past, line: line, it => it.cancel(0))
    == if (step, run) == (0, 1) { cancel_rule } else { "" }
}

test "cancelling changes no marks" {
  expect broken_by_ann(book => {
    book.cancel(1)
    book.top_ups.clear()
  }) == "cancelling changes no marks and no confirmed product"
}

test "the history says which run was confirmed" {
  line = each(confirming(1, 0), confirming(0, 0), confirming(1, 1), Event { ..some_event, step: 1 })
  expect broken_by("tom", :assistant, anns_notebook(), line: line, confirm_second)
    == if line == confirming(1, 0) { "" } else { "the history says which run was confirmed" }
}

test "the history says which run was cancelled" {
  line = each(cancelling(1, 0), cancelling(0, 0), cancelling(1, 1), confirming(1, 0))
  expect broken_by("ann", :student, anns_notebook(), line: line, it => it.cancel(1))
    == if line == cancelling(1, 0) { "" } else { "the history says which run was cancelled" }
}

test "a weighing stays locked when the run after it is cancelled" {
  var book = in_second_run()
  book.confirm(0)
  (past, is_locked): ([Event], Bool) = each(
    ([confirming(0, 1), cancelling(1, 0)], true),
    ([confirming(0, 1), cancelling(0, 2), some_event], true),
    ([confirming(0, 1), cancelling(1, 0), confirming(0, 1)], true),
    ([confirming(0, 0), cancelling(1, 0), confirming(0, 1)], false),
    ([confirming(0, 0), cancelling(0, 1), confirming(0, 1)], false),
    ([confirming(0, 1), Event { ..some_event, step: 1, action: :withdrew }], false),
  )

  broken = broken_by("tom", :instructor, book, past: past, it => it.send_back(0, "Damp."))
  expect broken
    == if is_locked { "a weighing stays locked when the run after it is cancelled" } else { "" }
}

test "an earlier run stays within its own supply and weighed, since it may be the latest again" {
  var book = Notebook { ..with_product(700), top_ups: [top_up_for_run(0, 1, 1_000)] }
  rerun(edit book, 0, 1_000, none, first)
  expect broken_by("ann", :student, book, it => {
    it.started[0].earlier[0].figures.used = 2_001
    it.started[0].latest.figures.used = 999
  }).contains("uses more")

  expect broken_by("ann", :student, book, it => {
    it.started[0].earlier[0].figures.recovered = none
  }).contains("in order")
}

// ## The course and the history

test "a step that somebody has reached keeps its place" {
  var before = State { course: three_steps() }
  before.put_notebook(
    "ann",
    each(
      Notebook { ..with_product(700), request: top_up_for_step(1, 100) },
      Notebook { ..with_product(700), top_ups: [top_up_for_step(1, 100)] },
      Notebook { ..anns_notebook(), top_ups: [] },
    ),
  )

  var after = copy before, tx = saved_state.fake_tx("tom", Moment.epoch(), Role.instructor.rank())
  removed = each(0, 1, 2)
  _ = after.course.steps.remove(removed)
  saved_state.run_rules(before, after, edit tx)
  expect (tx.broken_rule is none) == (removed == 2)
}

test "a step keeps its place when a run is cancelled" {
  var before = State { course: three_steps() }
  before.put_notebook("ann", with_product(900))
  before.add_event("ann", cancelling(1, 0))
  var after = copy before, tx = saved_state.fake_tx("tom", Moment.epoch(), Role.instructor.rank())
  removed = each(1, 2)
  _ = after.course.steps.remove(removed)
  saved_state.run_rules(before, after, edit tx)
  expect (tx.broken_rule is none) == (removed == 2)
}

test "every change to a notebook goes in its history" {
  is_recorded = each(true, false)
  expect is_recorded == is_allowed("ann", current => {
    current.put_notebook("ann", Notebook { issued: 1 })
    if is_recorded {
      current.add_event("ann", Event { ..some_event, user_id: "ann" })
    }
  })
}

test "the history says who made a change, and when" {
  later = Event { ..some_event, at: Moment.epoch() + 1s }
  expect is_allowed("tom", current => current.add_event("ann", some_event))
  expect not is_allowed("ann", current => current.add_event("ann", some_event))
  expect not is_allowed("tom", current => current.add_event("ann", later))
}

test "the history is never rewritten" {
  var before = State {}
  before.add_event("ann", some_event)
  var after = copy before, tx = saved_state.fake_tx("tom", Moment.epoch(), Role.instructor.rank())
  after.history.remove(("ann", 0))
  if each(true, false) {
    after.add_event("ann", Event { ..some_event, user_id: "bo" })
  }

  saved_state.run_rules(before, after, edit tx)
  expect tx.broken_rule is not none
}

test "a student adds only so many lines in a day" {
  (lines, age, user_id) = (each(199, 200), each(24h - 1ms, 24h), each("ann", "tom"))
  var before = State {}
  for _ in 0..lines { before.add_event("ann", some_event) }
  var after = copy before, tx = saved_state.fake_tx(user_id, Moment.epoch() + age)
  after.add_event("ann", Event { ..some_event, user_id, at: tx.now })
  saved_state.run_rules(before, after, edit tx)
  expect (tx.broken_rule is none) == (lines == 199 or age == 24h or user_id == "tom")
}
