// Acts out a sample student's term, by the same notebook methods that real work goes through.
import ../share/amounts { cost_of }
import ../share/plan { Course, Details }
import ./event { Action, Event }
import ./notebook { Figures, Notebook, TopUp }
import ./sample_data { Story, this_week }

pub type Term {
  student_id: Text,
  staff_id: Text,
  now: Moment,
  pub readonly book: Notebook,
  pub readonly events: List<Event> = [],
}

pub fn act_out(
  story: Story,
  course: Course,
  student_id: Str,
  staff_id: Str,
  today: Moment,
) -> Term {
  var term = Term { student_id, staff_id, now: today, book: Notebook { issued: course.issue() } }
  for step, recovery in story.recoveries {
    term.now = today - 168h * (this_week - step)
    term.complete(step, course.steps[step].details, recovery)
  }

  next = story.recoveries.size
  if story.second_run is some(recovery) {
    term.complete(next - 1, course.steps[next - 1].details, recovery)
  }

  term.now = max(term.now, today)
  term.reach_stage(next, course.steps[next].details, story)
  term
}

fn Term.complete(edit self, step: Size, details: Details, recovery: Int) {
  run = @book.current_run(step)
  @log(step, details, recovery, "")
  @book.confirm(step)
  @record(@staff_id, step, run, :confirmed(@book.started[step].latest.figures))
}

fn Term.reach_stage(edit self, step: Size, details: Details, story: Story) {
  match story.stage {
    :top_up_asked => @ask(step, details, story.note)
    :at_bench => @log(step, details, none, story.note)
    :awaiting_confirmation => @log(step, details, story.recoveries[0], story.note)
    :sent_back => {
      reason = "Still damp. Give it 20 minutes in the oven."
      @log(step, details, 98, story.note)
      @book.send_back(step, reason)
      @record(@staff_id, step, 0, :sent_back(reason))
    }
    :ready | :short | :finished => {}
  }
}

// Starts a step's next run, and gets a top-up first if that's needed.
fn Term.log(edit self, step: Size, details: Details, recovery: Int?, note: Str) {
  (run, targets) = (@book.current_run(step), details.targets)
  if @book.shortfall(step, targets.minimum) > 0 {
    @ask(step, details, "")
    top_up = @book.grant(targets.minimum, allowed: details.runs_allowed)
    @record(@staff_id, step, run, :granted(top_up))
  }

  // A little is kept back for a melting point.
  used = max(targets.minimum, @book.available_for(step) - 25)
  recovered = recovery.map(percent => targets.best_from(used) * percent / 100)
  figures = Figures { used, recovered, note }
  if run == 0 {
    @book.start_step(step, figures, targets, @now)
  } else {
    @book.run_again(step, run, figures, targets, details.runs_allowed, @now)
  }

  @record(@student_id, step, run, :logged(figures))
}

fn Term.ask(edit self, step: Size, details: Details, note: Str) {
  (run, amount) = (@book.current_run(step), @book.shortfall(step, details.targets.minimum))
  request = TopUp { step, run, amount, cost: cost_of(amount, details.price), note, asked_at: @now }
  @book.ask(request, details.targets.minimum, allowed: details.runs_allowed)
  @record(@student_id, step, run, :asked(request))
}

fn Term.record(edit self, take user_id: Text, step: Size, run: Size, take action: Action) {
  @events.push(Event { at: @now, user_id, step, run, action })
  @now = @now + 2m
}
