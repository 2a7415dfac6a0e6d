import calls { Edit }
import random
import test_tabs { css }
import server/scenarios
import ./bench
import ./course
import ./home
import ./notebook { Figures, Review, TopUp }
import ./notebooks { Opened }
import ./helpers/accounts { invited }
import ./helpers/courses { chain, replan, step }
import ./helpers/lab {
  allow_runs, anns_history, anns_report, ask, complete, complete_again, confirm_latest,
  correct_latest, decline_latest, open_lab, send_back_as, send_back_latest, top_up, weigh,
  withdraw_latest,
}
import ./helpers/moves { Move, make }
import ./helpers/openings { lab_with_ann_short }
import ./helpers/server { play }

test "the history says who did what, and keeps a figure that was corrected"
    with scenarios, test_tabs {
  play(() => {
    lab = open_lab()
    complete(lab, 1, 1_500, 900)
    send_back_as(lab.instructor, lab.ann_id, 1)
    correct_latest(lab, 1, 1_500, 850)
    confirm_latest(lab, 1)
    complete(lab, 2, 800, 400)
    scenarios.wait(10m)
    weigh(lab.ann, 3, 350, none)
    scenarios.wait(5m)

    tab = lab.ann.open_tab("/")
    expect tab.texts(css(".history div")) == [
      "ann started step 3 with 350 mg.",
      "tom confirmed 400 mg in step 2.",
      "ann logged 400 mg from 800 mg in step 2.",
      "tom confirmed 850 mg in step 1.",
      "ann logged 850 mg from 1,500 mg in step 1.",
      "Instructor sent step 1 back: “Still damp.”",
    ]
    expect tab.texts(css(".history time"))[..2] == ["5 minutes ago", "15 minutes ago"]
    tab.click("Show all 8")
    expect tab.is_visible("ann logged 900 mg from 1,500 mg in step 1.")
    expect invited("bo").0.send(Server.history.of_student(lab.ann_id)) fails e
      and e.kind is :not_found
  })
}

test "a request doesn't vanish without a line when its step is started" with scenarios {
  play(() => {
    lab = lab_with_ann_short()
    ask(lab.ann, 2, 181)
    replan(lab.instructor, 2, details => { details.targets.minimum = 600 })
    expect weigh(lab.ann, 2, 619, none) fails e
      and e.message == "Withdraw your top-up request first."
    withdraw_latest(lab)
    weigh(lab.ann, 2, 619, none)
    expect anns_history(lab)[3].action is :withdrew
  })
}

test "a student can't bury their history, or fill the server with it" with scenarios {
  set_time_limit(2m)
  play(() => {
    lab = open_lab()
    weigh(lab.ann, 1, 1_500, 900)
    figures = Figures { used: 1_500, recovered: 900 }
    correcting = Server.bench.correct(chain(lab.ann)[0].id, 0, Edit.of(figures, figures))
    for _ in 1..200 { _ = lab.ann.send(correcting) }
    scenarios.wait(23h)
    expect lab.ann.send(correcting) fails e and e.message.contains("200 changes in a day")

    // Staff aren't held up, and she can go on once the day is over.
    confirm_latest(lab, 1)
    scenarios.wait(1h + 1m)
    weigh(lab.ann, 2, 800, none)
    expect anns_history(lab).size == 202
  })
}

test "a student can copy in the longest course in one day, with a mishap at every step"
    with scenarios {
  set_time_limit(2m)
  play(() => {
    lab = open_lab()
    for _ in 3..20 {
      lab.instructor.send(Server.course.add_step(step("A", "b", 300, 360, 1)))
    }

    for link in chain(lab.ann) {
      (number, used) = (link.number, link.details.targets.minimum)
      if number > 1 {
        ask(lab.ann, number, used)
        decline_latest(lab, "Ask for less.")
        top_up(lab, number, used - 100)
      }

      weigh(lab.ann, number, used, none)
      correct_latest(lab, number, used, 120)
      send_back_latest(lab, number)
      correct_latest(lab, number, used, 100)
      confirm_latest(lab, number)
    }

    expect anns_report(lab).stage is :finished
  })
}

// ## The history tells the whole story

// Works a notebook out from its history alone, and compares it with the one that's shown, with the
// run that its student is offered to cancel, and with how many steps the instructor can't move.
fn check_story(lines: [Line], opened: Opened, cancellable: Entry?, fixed_steps: Int) {
  Opened { report, locks, .. } = opened
  var weighings = Map<(Int, Int), (Figures, Review)>()
  var ever_confirmed = Set<(Int, Int)>()
  var locked = Set<(Int, Int)>()
  var steps_started = 0
  var top_ups = List<TopUp>()
  var request: TopUp? = none
  for Line { step: at, run, action, .. } in lines {
    expect not locked.has((at, run))
    match action {
      :logged(figures) => {
        // Starting a run locks all the others, for good.
        for other in weighings.keys() {
          if other != (at, run) { locked.add(other) }
        }

        steps_started = max(steps_started, at + 1)
        weighings[(at, run)] = (figures, :unconfirmed)
      }
      :confirmed(figures) => {
        weighings[(at, run)] = (figures, :confirmed)
        ever_confirmed.add((at, run))
      }
      :cancelled => {
        expect weighings.swap_remove((at, run)) is not none
        expect not ever_confirmed.has((at, run))
      }
      :sent_back(reason) => weighings[(at, run)].1 = :sent_back(reason)
      :asked(asked) => request = asked
      :withdrew | :declined(_) => {
        expect request.take() is some(closed) and closed.step == at and closed.run == run
      }
      :granted(granted) => {
        expect request.take() == granted
        top_ups.push(granted)
      }
      :took_back(returned) => { expect top_ups.pop() == returned }
    }
  }

  expect cancellable.map(it => (it.step, it.run))
    == weighings.keys().first_where(it => not ever_confirmed.has(it))
  expect report.request == request and report.marks_lost == top_ups.sum(it => it.cost)
  supplied = top_ups.map(it => it.step + 1).max() else 0
  expect fixed_steps == max(steps_started, max(supplied, request.map(it => it.step + 1) else 0))
  for at, shown in report.steps {
    expect shown.granted == top_ups.filter(it => it.step == at).sum(it => it.amount)
    for run in 0..=3 {
      expect shown.runs.get(run).map(it => (it.weighing.figures, it.weighing.review))
        == weighings.get((at, run))
      expect (run < shown.runs.size and locks[at][run] is not none) == locked.has((at, run))
    }
  }
}

test "after any calls, the notebook is just what its history says" with scenarios {
  set_time_limit(5m)
  play(() => {
    lab = lab_with_ann_short()
    seed = each(0..24)
    if seed % 3 > 0 {
      for number in 1..=3 { allow_runs(lab, number, 3) }
    }

    // Random moves seldom get as far as a third run by themselves.
    if seed % 3 == 2 {
      top_up(lab, 1, 500, run: 2)
      complete_again(lab, 1, 1_000, 100)
      top_up(lab, 1, 1_000, run: 3)
    }

    var rng = random.new(seed)
    for _ in 0..110 {
      make(lab, Move.all[rng.below(Move.all.size)], rng.below(256)) catch refusal {
        expect 400 <= (refusal.status else 0) < 500
      }

      lines = anns_history(lab)
      :student(_, cancellable) = lab.ann.send(Server.home.screen()) else panic("she's a student")
      fixed_steps = lab.instructor.send(Server.course.outline()).fixed_steps
      opened = lab.tom.send(Server.notebooks.of_student(lab.ann_id))
      check_story(lines, opened, cancellable, fixed_steps)
    }
  })
}
