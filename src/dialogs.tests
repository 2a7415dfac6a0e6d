// What becomes of an open dialog while other people go on working.
import calls { Edit }
import random
import test_tabs { BrowserTab, css }
import server/scenarios { becomes_true, wait }
import ./bench
import ./notebook { Figures }
import ./report { Stage }
import ./helpers/accounts { invited }
import ./helpers/courses { chain, set_course }
import ./helpers/lab {
  Lab, allow_runs, anns_history, anns_report, ask, cancel_in, cancel_latest, complete, confirm_as,
  confirm_latest, correct_latest, open_lab, start_run, weigh, weigh_again, withdraw_latest,
}
import ./helpers/moves { Move, make }
import ./helpers/openings { lab_after_one_run, lab_with_ann_short }
import ./helpers/refusals { locked_by_step_2, was_cancelled }
import ./helpers/server { play }

// ## Sending back

fn begin_sending_back(lab: Lab) -> BrowserTab {
  tom = lab.tom.open_tab("/students/{lab.ann_id}")
  tom.click("Send back to ann")
  tom.type("Reason", "Wrong form.")
  tom
}

test "a reason for a cancelled run is never sent back with the run before"
    with scenarios, test_tabs {
  play(() => {
    (lab, number) = (lab_after_one_run(1_000, 900), each(1, 2))
    start_run(lab, number)
    tom = lab.tom.open_tab("/students/{lab.ann_id}")
    tom.click("Send back to ann")
    tom.type("Reason", "Still damp.")
    cancel_latest(lab, number)
    wait(15s)

    for _ in 0..2 {
      tom.click("Send it back")
      expect tom.has_text(css("dialog"), "That run has since been cancelled.")
      expect tom.has_text(css("dialog"), "gave 500 mg.") and anns_report(lab).stage is :ready
    }
  })
}

test "a reason for a cancelled run isn't sent back with one that's started after it"
    with scenarios, test_tabs {
  play(() => {
    lab = lab_after_one_run(1_000, 1_100)
    weigh_again(lab, 1, 1_000, 500)
    tom = begin_sending_back(lab)
    cancel_latest(lab, 1)
    if each(true, false) { wait(15s) }

    goes_on = each(true, false)
    if goes_on {
      weigh(lab.ann, 2, 1_000, 500)
    } else {
      weigh_again(lab, 1, 1_000, 700)
      confirm_as(lab.instructor, lab.ann_id, 1)
    }

    wait(15s)
    for _ in 0..2 {
      tom.click("Send it back")
      expect tom.has_text(css("dialog"), was_cancelled)
      expect tom.has_text(css("dialog"), "In step 1, run 2, 1,000 mg gave 500 mg.")
    }

    report = anns_report(lab)
    expect report.stage == if goes_on { :awaiting_confirmation } else { :ready }
    expect report.steps[1].carried == if goes_on { 1_100 } else { 1_800 }
  })
}

test "a reason for a run that has since been locked isn't sent back with the next"
    with scenarios, test_tabs {
  play(() => {
    (runs_allowed, recovered, stage): (Int, Int?, Stage) =
      each((1, none, :at_bench), (2, 500, :awaiting_confirmation))
    lab = lab_after_one_run(1_000, 900)
    allow_runs(lab, 1, runs_allowed)
    tom = begin_sending_back(lab)
    expect tom.texts(css("dialog p")) == ["In step 1, 1,000 mg gave 900 mg."]

    weigh(lab.ann, 2, 800, recovered)
    wait(15s)
    for _ in 0..2 {
      tom.click("Send it back")
      expect tom.has_text(css("dialog"), locked_by_step_2)
      expect tom.has_text(css("dialog"), "In step 1, 1,000 mg gave 900 mg.")
    }

    expect anns_report(lab).stage == stage
    expect anns_history(lab).size == 3
  })
}

test "a dialog for sending back names the lock, whatever else has happened to its run"
    with scenarios, test_tabs {
  play(() => {
    lab = lab_after_one_run(1_000, 900)
    weigh_again(lab, 1, 1_000, 500)
    is_confirmed_first = each(true, false)
    if is_confirmed_first { confirm_latest(lab, 1) }
    tom = begin_sending_back(lab)
    if not is_confirmed_first { confirm_latest(lab, 1) }
    weigh(lab.ann, 2, 800, 500)
    if each(true, false) { wait(15s) }
    if each(true, false) { cancel_latest(lab, 2) }
    wait(15s)
    for _ in 0..2 {
      tom.click("Send it back")
      expect tom.has_text(css("dialog"), locked_by_step_2)
    }
  })
}

test "a dialog for sending back follows a correction of its own run, and says so first"
    with scenarios, test_tabs {
  play(() => {
    lab = lab_after_one_run(1_000, 900)
    weigh_again(lab, 1, 1_000, none)
    cancel_latest(lab, 1)
    weigh_again(lab, 1, 1_000, 500)
    tom = begin_sending_back(lab)
    correct_latest(lab, 1, 1_000, 550)
    wait(15s)
    tom.click("Send it back")
    expect tom.has_text(css("dialog"), "changed since")
    expect tom.has_text(css("dialog"), "In step 1, run 2, 1,000 mg gave 550 mg.")
    tom.click("Send it back")
    expect anns_report(lab).stage is :sent_back
  })
}

// ## Confirming and cancelling

test "an assistant never confirms a figure that they weren't shown" with scenarios, test_tabs {
  play(() => {
    lab = open_lab()
    weigh(lab.ann, 1, 1_500, 600)
    change =
      Edit.of(Figures { used: 1_500, recovered: 600 }, Figures { used: 1_500, recovered: 1_600 })
    correcting = Server.bench.correct(chain(lab.ann)[0].id, 0, change)
    tab = lab.tom.open_tab("/")
    tab.click("Confirm ann")

    // Ann's change reaches Tom's page while he's being asked, or else overtakes his answer.
    if each(true, false) {
      _ = lab.ann.send(correcting)
      wait(15s)
      tab.click("Confirm weighing")
    } else {
      tab.set_network(:late_request(2s))
      tab.click("Confirm weighing")
      _ = lab.ann.send(correcting)
    }

    expect becomes_true(10s, () => tab.has_text(css("body"), "changed since"))
    expect anns_report(lab).stage is :awaiting_confirmation
  })
}

test "a cancelled run leaves the queue, and a confirmation that comes too late is told why"
    with scenarios, test_tabs {
  play(() => {
    lab = lab_after_one_run(1_000, 900)
    start_run(lab, 2)
    tom = lab.tom.open_tab("/")
    tom.click("Confirm ann")
    tom.set_network(:late_request(2s))
    tom.click("Confirm weighing")
    cancel_latest(lab, 2)
    expect becomes_true(10s, () => tom.has_text(css("body"), "That run has since been cancelled."))
    expect tom.is_visible("Nobody is waiting at the balance.")
  })
}

test "a student never cancels figures that they weren't shown" with scenarios, test_tabs {
  play(() => {
    lab = lab_after_one_run(1_000, 900)
    weigh_again(lab, 1, 1_000, none)
    laptop = lab.ann.open_tab("/")
    laptop.click("Cancel this run")

    // The phone's change reaches the laptop while she's being asked, or else overtakes her answer.
    if each(true, false) {
      correct_latest(lab, 1, 1_000, 700)
      wait(15s)
      laptop.click("Cancel the run")
    } else {
      laptop.set_network(:late_request(2s))
      laptop.click("Cancel the run")
      correct_latest(lab, 1, 1_000, 700)
    }

    expect becomes_true(10s, () => laptop.has_text(css("body"), "changed since"))
    expect anns_report(lab).stage is :awaiting_confirmation

    allow_runs(lab, 1, 1)
    laptop.reload()
    cancel_in(laptop)
    expect laptop.texts(css(".now h3")) == ["Log step 2"]
    expect laptop.is_visible("There's 900 mg of amide, and this step needs 800 mg.")
  })
}

// ## Any dialog, whatever happens behind it

// Makes up to four moves, by Ann or by Tom on another device. The page may see each or only the
// last.
fn work_behind_dialog(lab: Lab, seed: Int) {
  moves: [Move] = [:cancel, :cancel, :run_again, :run_again, :log, :log, :confirm, :send_back]
  var rng = random.new(seed), left = 1 + seed % 4
  while left > 0 {
    make(lab, moves[rng.below(moves.size)], 500 + rng.below(2)) catch _ { continue }
    left -= 1
    if rng.below(4) == 0 { wait(15s) }
  }

  wait(15s)
}

test "a decision only ever lands on the run that its dialog was opened for"
    with scenarios, test_tabs {
  set_time_limit(5m)
  (is_on_her_page, opener, accept) = each(
    (true, "Send back to ann", "Send it back"),
    (false, "Send back to ann", "Send it back"),
    (true, "Confirm ann", "Confirm weighing"),
    (false, "Confirm ann", "Confirm weighing"),
    (false, "Cancel this run", "Cancel the run"),
  )

  play(() => {
    lab = lab_after_one_run(1_000, 1_100)
    weigh_again(lab, 1, 1_000, 500)
    person = if opener == "Cancel this run" { copy lab.ann } else { copy lab.instructor }
    tab = person.open_tab(if is_on_her_page { "/students/{lab.ann_id}" } else { "/" })
    tab.click(opener)
    if accept == "Send it back" { tab.type("Reason", "Wrong form.") }
    work_behind_dialog(lab, each(0..16))

    lines = anns_history(lab)
    is_cancelled = lines.any(it => it.step == 0 and it.run == 1 and it.action is :cancelled)
    for _ in 0..3 {
      if not tab.is_visible(accept) { break }
      tab.click(accept)

      // A question closes when it's answered, so it needs only to say that things have changed.
      if is_cancelled and accept == "Send it back" {
        expect tab.has_text(css("dialog"), was_cancelled)
      } else if is_cancelled {
        expect tab.has_text(css("[role='alert']"), "has changed since")
        expect not tab.is_visible(accept)
      }
    }

    added = anns_history(lab)[lines.size..]
    expect added.size <= if is_cancelled { 0 } else { 1 }
    expect added.all(it => it.step == 0 and it.run == 1)
  })
}

test "an answer only ever lands on a request for the run that its dialog was opened for"
    with scenarios, test_tabs {
  (opener, accept) = each(("Decline ann", "Decline request"), ("Grant ann", "Grant top-up"))
  play(() => {
    lab = lab_after_one_run(1_500, 600)
    ask(lab.ann, 2, 200)
    tom = lab.tom.open_tab(if each(true, false) { "/students/{lab.ann_id}" } else { "/" })
    tom.click(opener)
    if opener == "Decline ann" { tom.type("Reason", "Run step 1 again.") }

    // His page never sees her without a request.
    tom.set_network(:offline)
    withdraw_latest(lab)
    ask(lab.ann, 1, 500, run: 2)
    tom.set_network(:ok)
    wait(1m)
    expect tom.has_text(css("main"), "step 1, run 2")
    for _ in 0..3 {
      if tom.is_visible(accept) { tom.click(accept) }
    }

    expect anns_report(lab).request?.run == 1
  })
}

// ## What has been typed

test "a step's dialog stays open when a student starts that step" with scenarios, test_tabs {
  play(() => {
    (instructor, (ann, _)) = (set_course(), invited("ann"))
    tab = instructor.open_tab("/course")
    tab.click("Edit Acetylation")
    tab.type("Best possible yield", "1450")
    weigh(ann, 1, 1_000, none)
    expect becomes_true(15s, () => tab.count(css("[aria-label='Remove Acetylation']")) == 0)
    expect tab.is_visible("Save")
    tab.click("Save")
    expect chain(ann)[0].details.targets.best_yield == 1_450
  })
}

// Each of these dialogs is opened from a row. Other people's work then moves that row to another
// list, or past the 25 that a table has on a page.
test "a dialog keeps its typing wherever its row goes" with scenarios, test_tabs {
  set_time_limit(2m)
  (address, sort_by, clicks, field): (Str, Str, [Str], Str) = each(
    ("/course", "", ["Edit Esterification"], "Experiment"),
    ("/people", "", ["Manage ann@example.com", "Rename"], "New name"),
    ("/", ".weighings", ["Send back to bo"], "Reason"),
    ("/", ".requests", ["Decline ann"], "Reason"),
  )

  play(() => {
    lab = lab_with_ann_short()
    ask(lab.ann, 2, 181)
    weigh(invited("bo").0, 1, 1_000, 900)
    tab = invited("ida", :instructor).0.open_tab(address)
    if not sort_by.is_empty() { tab.click(css("{sort_by} th button", text: "Student")) }
    for target in clicks { tab.click(target) }
    tab.type(field, "Half typed")

    for number in 0..25 { work_ahead(lab, "a{number}", sort_by == ".requests") }
    wait(15s)
    expect tab.count(css("dialog input")) > 0 and tab.value(field) == "Half typed"
  })
}

// A new student gets to the third step, and waits there for the stockroom or else the balance.
fn work_ahead(lab: Lab, name: Str, asks: Bool) {
  (student, id) = invited(name)
  theirs = Lab { ..lab, ann: copy student, ann_id: id }
  complete(theirs, 1, 1_000, 900)
  complete(theirs, 2, 900, if asks { 200 } else { 400 })
  if asks { ask(student, 3, 100) } else { weigh(student, 3, 400, 300) }
}
