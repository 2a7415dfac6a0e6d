// Acts out a sample student's term, by the same notebook methods that real work goes through.
import ../share/amounts { cost_of }
import ../share/plan { Course, Details }
import ./event { Action, Event }
import ./notebook { Figures, Notebook, TopUp }
import ./sample_data { Story, this_week }

pub type Term {
  student_id: Text,
  staff_id: Text,
  now: Moment,
  pub readonly book: Notebook,
  pub readonly events: List<Event> = [],
}

pub fn act_out(
  story: Story,
  course: Course,
  student_id: Str,
  staff_id: Str,
  today: Moment,
) -> Term {
  var term = Term { student_id, staff_id, now: today, book: Notebook { issued: course.issue() } }
  for step, recovery in story.recoveries {
    term.now = today - 168h * (this_week - step)
    term.complete(course.steps[step].details, recovery)
  }

  term.now = max(term.now, today)
  term.reach_stage(course.steps[story.recoveries.size].details, story)
  term
}

fn Term.complete(edit self, details: Details, recovery: Int) {
  step = @book.current_step()
  @log(details, recovery, "")
  @book.confirm(step)
  @record(@staff_id, step, :confirmed(@book.started[step].latest.figures))
}

fn Term.reach_stage(edit self, details: Details, story: Story) {
  (step, recovery) = (@book.current_step(), story.recoveries[0])
  match story.stage {
    :top_up_asked => @ask(details, story.note)
    :at_bench => @log(details, none, story.note)
    :awaiting_confirmation => @log(details, recovery, story.note)
    :sent_back => {
      reason = "Still damp. Give it 20 minutes in the oven."
      @log(details, 98, story.note)
      @book.send_back(step, reason)
      @record(@staff_id, step, :sent_back(reason))
    }
    :ready | :short | :finished => {}
  }
}

// Gets a top-up first if that's needed.
fn Term.log(edit self, details: Details, recovery: Int?, note: Str) {
  (step, targets) = (@book.current_step(), details.targets)
  if @book.shortfall(step, targets.minimum) > 0 {
    @ask(details, "")
    top_up = @book.grant(targets.minimum)
    @record(@staff_id, step, :granted(top_up))
  }

  // A little is kept back for a melting point.
  used = max(targets.minimum, @book.available_for(step) - 25)
  recovered = recovery.map(percent => targets.best_from(used) * percent / 100)
  figures = Figures { used, recovered, note }
  @book.log(step, figures, targets, @now)
  @record(@student_id, step, :logged(figures))
}

fn Term.ask(edit self, details: Details, note: Str) {
  step = @book.current_step()
  amount = @book.shortfall(step, details.targets.minimum)
  request = TopUp { step, amount, cost: cost_of(amount, details.price), note, asked_at: @now }
  @book.ask(request, details.targets.minimum)
  @record(@student_id, step, :asked(request))
}

fn Term.record(edit self, take user_id: Text, step: Size, take action: Action) {
  @events.push(Event { at: @now, user_id, step, action })
  @now = @now + 2m
}
