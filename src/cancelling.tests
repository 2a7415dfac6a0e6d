// Cancelling a run. What that leaves locked is in locks.tests.
import test_tabs { css }
import server/scenarios { becomes_true, kill, start, wait }
import ./bench
import ./course
import ./history
import ./home
import ./own_yield { Batch }
import ./review
import ./helpers/accounts { invited }
import ./helpers/courses { replan }
import ./helpers/lab {
  allow_runs, anns_cells, anns_locks, anns_report, cancel_in, cancel_latest, complete,
  complete_again, correct_latest, entry, open_lab, send_back_latest, start_run, take_back_latest,
  top_up, type_in, weigh, weigh_again,
}
import ./helpers/openings { lab_after_one_run, lab_with_ann_finished }
import ./helpers/refusals { locked_by_step_2, was_cancelled }
import ./helpers/server { play }

const was_confirmed = "A run that has been confirmed can't be cancelled."

test "a student who filled in the wrong form cancels it, and goes on" with scenarios {
  play(() => {
    lab = lab_after_one_run(1_000, 1_100)
    expected = anns_report(lab)
    weigh_again(lab, 1, 1_000, none)
    cancel_latest(lab, 1)

    report = anns_report(lab)
    expect report == expected and report.stage is :ready and report.rerun == 0
    expect anns_locks(lab) == [[some(:later_run(1))]]
    expect report.steps.map(it => it.available) == [1_000, 1_100, 0]
    expect lab.ann.send(Server.history.of_student(lab.ann_id)).size == 4
    expect anns_cells(lab) == "0.00,0,1000,1100,1100,1,0,,,,0,0,,,,0"
    weigh(lab.ann, 2, 1_000, none)
  })
}

test "a student who cancels a step's first run may run the step before again" with scenarios {
  play(() => {
    lab = lab_after_one_run(1_000, 900)
    weigh(lab.ann, 2, 800, 500)
    older = entry(lab.tom, lab.ann_id, 2)
    cancel_latest(lab, 2)
    expect lab.tom.send(Server.home.screen()) is :staff(queue) and queue.weighings.is_empty()
    expect lab.tom.send(Server.review.confirm(older)) fails e and e.message == was_cancelled

    complete_again(lab, 1, 1_000, 700)
    expect anns_report(lab).product == Batch { total: 1_600, own: 1_600 }
  })
}

test "a cancelled run's top-up stays paid for, until it's used or taken back" with scenarios {
  play(() => {
    lab = lab_after_one_run(1_500, 0)
    top_up(lab, 1, 500, run: 2)
    weigh_again(lab, 1, 1_000, none)
    cancel_latest(lab, 1)
    expect anns_report(lab).steps[0].available == 1_000 and anns_report(lab).marks_lost == 5

    if each(true, false) {
      complete_again(lab, 1, 1_000, 901)
      expect anns_report(lab).product == Batch { total: 901, own: 450 }
    } else {
      take_back_latest(lab)
      expect anns_report(lab).steps[0].available == 500 and anns_report(lab).marks_lost == 0
    }
  })
}

test "a run that was sent back is cancelled only if it was never confirmed" with scenarios {
  play(() => {
    lab = open_lab()
    for number in 1..=3 { allow_runs(lab, number, 2) }
    blank = anns_report(lab)
    weigh(lab.ann, 1, 2_000, 2_400)
    send_back_latest(lab, 1)
    cancel_latest(lab, 1)
    expect anns_report(lab) == blank and blank.steps[0].available == 2_000

    complete(lab, 1, 1_000, 600)
    expect cancel_latest(lab, 1) fails e and e.message == was_confirmed
    send_back_latest(lab, 1)
    expect cancel_latest(lab, 1) fails e and e.message == was_confirmed
    correct_latest(lab, 1, 1_000, 550)
    expect cancel_latest(lab, 1) fails e and e.message == was_confirmed
    kill()
    start([])
    expect cancel_latest(lab, 1) fails e and e.message == was_confirmed
  })
}

test "only its student cancels a run, as they saw it, and the course then applies as it is"
    with scenarios {
  play(() => {
    lab = lab_after_one_run(1_000, 900)
    weigh_again(lab, 1, 1_000, none)
    cancelling = Server.bench.cancel_run(entry(lab.ann, lab.ann_id, 1))
    for other in [invited("bo").0, copy lab.tom, copy lab.instructor] {
      expect other.send(cancelling) fails e
        and e.kind is :forbidden
        and e.message == "Only its own student can cancel a run."
    }

    correct_latest(lab, 1, 1_000, 700)
    expect lab.ann.send(cancelling) fails e and e.code == "changed_elsewhere"
    allow_runs(lab, 1, 1)
    cancel_latest(lab, 1)
    report = anns_report(lab)
    expect report.current == 1 and report.steps[1].available == 900 and report.rerun is none
    expect weigh_again(lab, 1, 1_000, none) fails e and e.message == "This step allows 1 run."
  })
}

test "a student who cancels another run of the last step has finished again" with scenarios {
  play(() => {
    lab = lab_with_ann_finished()
    weigh_again(lab, 3, 500, none)
    cancel_latest(lab, 3)
    report = anns_report(lab)
    expect report.stage is :finished and report.product == Batch { total: 400, own: 400 }
  })
}

test "a cancel is refused once the run has been sent back unseen" with scenarios {
  play(() => {
    lab = open_lab()
    weigh(lab.ann, 1, 1_000, 900)
    cancelling = Server.bench.cancel_run(entry(lab.ann, lab.ann_id, 1))
    send_back_latest(lab, 1)
    expect lab.ann.send(cancelling) fails e and e.code == "changed_elsewhere"
  })
}

test "a decision on a cancelled run says so, and doesn't fall on one that took its place"
    with scenarios {
  play(() => {
    (lab, number) = (lab_after_one_run(1_000, 900), each(1, 2))
    start_run(lab, number)
    older = entry(lab.tom, lab.ann_id, number)
    if each(true, false) { send_back_latest(lab, number) }
    cancel_latest(lab, number)
    wait(1s)
    if each(true, false) { start_run(lab, number) }

    before = (anns_report(lab), anns_locks(lab))
    expect lab.tom.send(Server.review.confirm(older)) fails e and e.message == was_cancelled
    expect lab.tom.send(Server.review.send_back(older, "No.")) fails e
      and e.message == was_cancelled
    expect lab.ann.send(Server.bench.cancel_run(older)) fails e and e.message == was_cancelled
    expect (anns_report(lab), anns_locks(lab)) == before
  })
}

test "a run that was only corrected isn't said to be cancelled, though an earlier try was"
    with scenarios {
  play(() => {
    lab = lab_after_one_run(1_000, 900)
    start_run(lab, 1)
    cancel_latest(lab, 1)
    start_run(lab, 1)
    older = entry(lab.tom, lab.ann_id, 1)
    correct_latest(lab, 1, 1_000, 550)
    expect lab.tom.send(Server.review.confirm(older)) fails e and e.code == "changed_elsewhere"
  })
}

// Ann now holds 800 mg of amide, all of which the balance would take for her own.
test "a cancelled step's top-up holds up another run, until it's taken back" with scenarios {
  play(() => {
    lab = lab_after_one_run(1_000, 600)
    top_up(lab, 2, 200)
    weigh(lab.ann, 2, 800, none)
    cancel_latest(lab, 2)
    expect weigh_again(lab, 1, 1_000, 700) fails e and e.message.contains("Step 2 has a top-up")

    // Taking it back wouldn't unlock the weighing, so staff aren't told to.
    expect send_back_latest(lab, 1) fails e and e.message == locked_by_step_2
    take_back_latest(lab)
    expect send_back_latest(lab, 1) fails e and e.message == locked_by_step_2
    weigh_again(lab, 1, 1_000, 700)
  })
}

test "a top-up that was left behind is unused again once the next step is cancelled"
    with scenarios {
  play(() => {
    lab = lab_after_one_run(1_500, 900)
    top_up(lab, 1, 500, run: 2)
    weigh(lab.ann, 2, 900, none)
    allow_runs(lab, 1, 1)
    cancel_latest(lab, 2)
    expect anns_report(lab).rerun == 0 and anns_report(lab).marks_lost == 5
    take_back_latest(lab)
    expect anns_report(lab).rerun is none and anns_report(lab).marks_lost == 0
  })
}

test "a cancelled run loses its targets, but keeps its step's place" with scenarios {
  play(() => {
    lab = lab_after_one_run(1_000, 900)
    weigh(lab.ann, 2, 800, none)
    replan(lab.instructor, 2, details => { details.targets.minimum = 950 })
    expect lab.instructor.send(Server.course.outline()).fixed_steps == 2
    cancel_latest(lab, 2)
    expect anns_report(lab).stage is :short and anns_report(lab).shortfall == 50
    expect lab.instructor.send(Server.course.outline()).fixed_steps == 2
  })
}

test "a cancel counts toward the daily limit, and is held to it" with scenarios {
  set_time_limit(2m)
  play(() => {
    lab = open_lab()
    weigh(lab.ann, 1, 1_000, 900)
    send_back_latest(lab, 1)
    for _ in 0..99 {
      cancel_latest(lab, 1)
      weigh(lab.ann, 1, 1_000, none)
    }

    expect cancel_latest(lab, 1) fails e and e.message.contains("200 changes in a day")
    wait(24h)
    cancel_latest(lab, 1)
  })
}

// ## Through the page

test "a student fills in the wrong form, cancels it, and can go on or run again as before"
    with scenarios, test_tabs {
  play(() => {
    tab = lab_after_one_run(1_000, 1_100).ann.open_tab("/")
    expect not tab.is_visible("Cancel this run")
    type_in(tab, "Log step 1, run 2", "Used", "1000")
    tab.click("Log run 2")
    expect tab.texts(css(".chart .amount")) == ["2,000", "1,100"]

    tab.click("Cancel this run")
    expect tab.is_visible("Are you sure you want to cancel step 1, run 2?")
    expect tab.is_visible(
      "Its weighing is removed, and its 1,000 mg is yours to use again. Any top-up stays paid for."
    )
    tab.click("Keep it")
    expect tab.is_visible("At the bench")

    // What she had begun to type goes with the run.
    tab.type("Recovered", "555")
    cancel_in(tab)
    expect tab.texts(css(".verdict h2, .verdict p"))[1..] == [
      "Enough to continue",
      "There's 1,100 mg of amide, and this step needs 800 mg.",
      "Step 1 can be run again from the 1,000 mg left, for nothing.",
    ]
    expect tab.texts(css(".now h3")) == ["Log step 2", "Log step 1, run 2"]
    expect tab.value(css("form[aria-label='Log step 1, run 2'] input[aria-label='Used']")) == ""
    expect not tab.screen().contains("555")
    expect tab.texts(css(".steps td")).join(" | ")
      == "1. Acetylation | – | – | 1,000 mg | 1,100 mg | 92% | 1,100 mg | Locked"
    expect tab.texts(css(".chart .amount")) == ["1,000", "1,100", "1,100"]
    expect tab.texts(css(".history div")) == [
      "ann cancelled step 1, run 2.",
      "ann started step 1, run 2 with 1,000 mg.",
      "tom confirmed 1,100 mg in step 1.",
      "ann logged 1,100 mg from 1,000 mg in step 1.",
    ]

    type_in(tab, "Log step 2", "Used", "1000")
    tab.click("Log weighing")
    expect tab.is_visible("1,000 mg has gone in, which can give up to 750 mg.")
  })
}

test "a run that was sent back has a button to cancel it, unless it was ever confirmed"
    with scenarios, test_tabs {
  play(() => {
    lab = open_lab()
    weigh(lab.ann, 1, 2_000, 2_400)
    send_back_latest(lab, 1)
    tab = lab.ann.open_tab("/")
    tab.click("Cancel this run")
    expect tab.is_visible("Are you sure you want to cancel step 1?")
    tab.click("Cancel the run")
    expect tab.is_visible("There's 2,000 mg of starting material, and this step needs 1,000 mg.")
    expect tab.is_visible("Nothing has been logged yet.")
      and tab.is_visible("ann cancelled step 1.")

    complete(lab, 1, 1_000, 600)
    send_back_latest(lab, 1)
    tab.reload()
    expect tab.texts(css(".now button")) == ["Save weighing"]
    tab.type("Recovered", "550")
    tab.click("Save weighing")
    expect tab.is_visible("Waiting to be confirmed")
      and tab.texts(css(".now button")) == ["Save weighing"]
  })
}

test "a student can cancel straight after their own correction" with scenarios, test_tabs {
  play(() => {
    lab = lab_with_ann_finished()
    weigh_again(lab, 3, 500, none)
    tab = lab.ann.open_tab("/")
    tab.type("Recovered", "450")
    tab.click("Save weighing")
    cancel_in(tab)
    expect tab.is_visible("The chain is complete")
    expect tab.texts(css(".stats dd")) == ["3 of 3", "400 mg", "400 mg", "0.00"]
  })
}

test "staff have no button to cancel with, and can take back the top-up afterwards"
    with scenarios, test_tabs {
  play(() => {
    lab = lab_after_one_run(1_500, 0)
    top_up(lab, 1, 500, run: 2)
    weigh_again(lab, 1, 1_000, none)
    tom = lab.tom.open_tab("/students/{lab.ann_id}")
    expect tom.texts(css(".now button")) == ["Send back"]

    ann = lab.ann.open_tab("/")
    cancel_in(ann)
    expect ann.is_visible("Step 1 can be run again from the 1,000 mg left, for nothing more.")
    expect ann.texts(css(".stats dd")) == ["1 of 3", "0 mg", "0 mg", "5.00"]
    expect becomes_true(15s, () => tom.texts(css(".now button")) == ["Take back"])
    expect not tom.has_text(css(".decisions"), "sent back")
    tom.click("Take back")
    tom.click("Take it back")
    expect tom.has_text(css(".another-run"), "There's 500 mg left")
    expect tom.texts(css(".stats dd"))[3] == "0.00"
  })
}
