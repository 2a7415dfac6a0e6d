// Helpers for the tests in rules/, which break each rule on purpose. The mutations never do, so
// nothing else would notice if a rule were weakened or removed. Steps and runs are positions here.
import ../share/plan { Details, Step }
import ./notebook { Figures, Weighing }
import ./helpers/books {
  first, rerun, second, top_up_for_step, with_enough_left, with_product, write,
}
import ./helpers/courses { step }

// Returns whether the rules let `user_id` make this edit.
fn is_allowed(user_id: Str, role: Int = 0, make_edit: fn(edit State)) -> Bool {
  before = State {}
  var after = copy before, tx = saved_state.fake_tx(user_id, Moment.epoch(), role)
  make_edit(edit after)
  saved_state.run_rules(before, after, edit tx)
  tx.broken_rule is none  // It's an Error, whose text() is the rule's message, or else its name.
}

const some_event = Event {
  at: Moment.epoch(),
  user_id: "tom",
  step: 0,
  action: :sent_back("Damp."),
}

fn three_steps() -> Course {
  Course {
    steps: [
      Step {
        id: "a",
        details: Details { ..step("Acetylation", "amide", 1_000, 1_200, 1), runs_allowed: 2 },
      },
      Step { id: "b", details: step("Oxidation", "acid", 800, 600, 1.5) },
      Step { id: "c", details: step("Esterification", "ester", 300, 360, 2) },
    ],
  }
}

// Ann has made 700 mg, been granted 100 more, and logged her second step.
fn anns_notebook() -> Notebook {
  var book = with_product(700)
  book.top_ups.push(top_up_for_step(1, 100))
  write(edit book, 1, 800, 500, second)
  book
}

fn confirming(step: Size, run: Size) -> Event {
  Event { ..some_event, step, run, action: :confirmed(Figures { used: 800, recovered: 500 }) }
}

fn cancelling(step: Size, run: Size) -> Event {
  Event { ..some_event, step, run, action: :cancelled }
}

// Returns the rule that's broken if someone edits Ann's notebook in this way, or else "". Her
// history has the lines in `past`, and gains `line`.
fn broken_by(
  user_id: Str,
  role: Role,
  was: Notebook,
  past: [Event] = [],
  line: Event = confirming(1, 0),
  make_edit: fn(edit Notebook),
) -> Text {
  var before = State { course: three_steps() }, book = copy was
  before.put_notebook("ann", was)
  for event in past { before.add_event("ann", event) }
  var after = copy before, tx = saved_state.fake_tx(user_id, Moment.epoch(), role.rank())
  make_edit(edit book)
  after.save(tx, "ann", book, line.step, line.run, line.action)
  saved_state.run_rules(before, after, edit tx)
  tx.broken_rule.map(rule => "{rule.text()}") else ""
}

fn broken_by_ann(make_edit: fn(edit Notebook)) -> Text {
  broken_by("ann", :student, anns_notebook(), make_edit)
}

fn broken_by_staff(make_edit: fn(edit Notebook)) -> Text {
  broken_by("tom", :instructor, anns_notebook(), make_edit)
}

fn confirm_second(edit book: Notebook) { book.started[1].latest.review = :confirmed }

// Adds a run to the last step that was started, with none of the notebook's checks.
fn add_run(edit book: Notebook, used: Int) {
  edit runs = book.started[book.started.size - 1]
  latest = Weighing {
    ..runs.latest,
    figures: Figures { used, recovered: 100 },
    review: :unconfirmed,
  }

  runs = Runs { earlier: runs.all(), latest }
}

fn in_second_run() -> Notebook {
  var book = with_enough_left()
  rerun(edit book, 0, 1_000, 700, first)
  book
}
