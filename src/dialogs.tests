// What becomes of an open dialog while its student goes on working. Every step allows 2 runs here.
import random
import test_tabs { BrowserTab, css }
import server/scenarios { wait }
import ./helpers/lab {
  Lab, anns_history, anns_report, ask, cancel_latest, confirm_as, confirm_latest, correct_latest,
  weigh, weigh_again, withdraw_latest,
}
import ./helpers/moves { Move, make }
import ./helpers/openings { lab_after_one_run }
import ./helpers/refusals { locked_by_step_2, was_cancelled }
import ./helpers/server { play }

fn begin_sending_back(lab: Lab) -> BrowserTab {
  tom = lab.tom.open_tab("/students/{lab.ann_id}")
  tom.click("Send back to ann")
  tom.type("Reason", "Wrong form.")
  tom
}

test "a reason for a cancelled run isn't sent back with one that's started after it"
    with scenarios, test_tabs {
  play(() => {
    lab = lab_after_one_run(1_000, 1_100)
    weigh_again(lab, 1, 1_000, 500)
    tom = begin_sending_back(lab)
    cancel_latest(lab, 1)
    if each(true, false) { wait(15s) }

    goes_on = each(true, false)
    if goes_on {
      weigh(lab.ann, 2, 1_000, 500)
    } else {
      weigh_again(lab, 1, 1_000, 700)
      confirm_as(lab.instructor, lab.ann_id, 1)
    }

    wait(15s)
    for _ in 0..2 {
      tom.click("Send it back")
      expect tom.has_text(css("dialog"), was_cancelled)
      expect tom.has_text(css("dialog"), "In step 1, run 2, 1,000 mg gave 500 mg.")
    }

    report = anns_report(lab)
    expect report.stage == if goes_on { :awaiting_confirmation } else { :ready }
    expect report.steps[1].carried == if goes_on { 1_100 } else { 1_800 }
  })
}

test "a reason for a run that has since been locked isn't sent back with the next"
    with scenarios, test_tabs {
  play(() => {
    lab = lab_after_one_run(1_000, 900)
    tom = begin_sending_back(lab)
    weigh(lab.ann, 2, 800, 500)
    wait(15s)
    for _ in 0..2 {
      tom.click("Send it back")
      expect tom.has_text(css("dialog"), locked_by_step_2)
      expect tom.has_text(css("dialog"), "In step 1, 1,000 mg gave 900 mg.")
    }

    expect anns_report(lab).stage is :awaiting_confirmation
    expect anns_history(lab).size == 3
  })
}

test "a dialog names the lock, whatever else has happened to its run" with scenarios, test_tabs {
  play(() => {
    lab = lab_after_one_run(1_000, 900)
    weigh_again(lab, 1, 1_000, 500)
    is_confirmed_first = each(true, false)
    if is_confirmed_first { confirm_latest(lab, 1) }
    tom = begin_sending_back(lab)
    if not is_confirmed_first { confirm_latest(lab, 1) }
    weigh(lab.ann, 2, 800, 500)
    if each(true, false) { wait(15s) }
    if each(true, false) { cancel_latest(lab, 2) }
    wait(15s)
    for _ in 0..2 {
      tom.click("Send it back")
      expect tom.has_text(css("dialog"), locked_by_step_2)
    }
  })
}

test "a dialog follows a correction of its own run, and says so first" with scenarios, test_tabs {
  play(() => {
    lab = lab_after_one_run(1_000, 900)
    weigh_again(lab, 1, 1_000, none)
    cancel_latest(lab, 1)
    weigh_again(lab, 1, 1_000, 500)
    tom = begin_sending_back(lab)
    correct_latest(lab, 1, 1_000, 550)
    wait(15s)
    tom.click("Send it back")
    expect tom.has_text(css("dialog"), "changed since")
    expect tom.has_text(css("dialog"), "In step 1, run 2, 1,000 mg gave 550 mg.")
    tom.click("Send it back")
    expect anns_report(lab).stage is :sent_back
  })
}

// ## Any dialog, whatever happens behind it

// Makes up to four moves, by Ann or by Tom on another device. The page may see each or only the
// last.
fn work_behind_dialog(lab: Lab, seed: Int) {
  moves: [Move] = [:cancel, :cancel, :run_again, :run_again, :log, :log, :confirm, :send_back]
  var rng = random.new(seed), left = 1 + seed % 4
  while left > 0 {
    make(lab, moves[rng.below(moves.size)], 500 + rng.below(2)) catch _ { continue }
    left -= 1
    if rng.below(4) == 0 { wait(15s) }
  }

  wait(15s)
}

test "a decision only ever lands on the run that its dialog was opened for"
    with scenarios, test_tabs {
  set_time_limit(5m)
  (is_on_her_page, opener, accept) = each(
    (true, "Send back to ann", "Send it back"),
    (false, "Send back to ann", "Send it back"),
    (true, "Confirm ann", "Confirm weighing"),
    (false, "Confirm ann", "Confirm weighing"),
    (false, "Cancel this run", "Cancel the run"),
  )

  play(() => {
    lab = lab_after_one_run(1_000, 1_100)
    weigh_again(lab, 1, 1_000, 500)
    person = if opener == "Cancel this run" { copy lab.ann } else { copy lab.instructor }
    tab = person.open_tab(if is_on_her_page { "/students/{lab.ann_id}" } else { "/" })
    tab.click(opener)
    if accept == "Send it back" { tab.type("Reason", "Wrong form.") }
    work_behind_dialog(lab, each(0..16))

    lines = anns_history(lab)
    is_cancelled = lines.any(it => it.step_number == 1 and it.run == 1 and it.action is :cancelled)
    for _ in 0..3 {
      if not tab.is_visible(accept) { break }
      tab.click(accept)

      // A question closes when it's answered, so it needs only to say that things have changed.
      if is_cancelled and accept == "Send it back" {
        expect tab.has_text(css("dialog"), was_cancelled)
      } else if is_cancelled {
        expect tab.has_text(css("[role='alert']"), "has changed since")
        expect not tab.is_visible(accept)
      }
    }

    added = anns_history(lab)[lines.size..]
    expect added.size <= if is_cancelled { 0 } else { 1 }
    expect added.all(it => it.step_number == 1 and it.run == 1)
  })
}

test "an answer only ever lands on a request for the run that its dialog was opened for"
    with scenarios, test_tabs {
  (opener, accept) = each(("Decline ann", "Decline request"), ("Grant ann", "Grant top-up"))
  play(() => {
    lab = lab_after_one_run(1_500, 600)
    ask(lab.ann, 2, 200)
    tom = lab.tom.open_tab(if each(true, false) { "/students/{lab.ann_id}" } else { "/" })
    tom.click(opener)
    if opener == "Decline ann" { tom.type("Reason", "Run step 1 again.") }

    // His page never sees her without a request.
    tom.set_network(:offline)
    withdraw_latest(lab)
    ask(lab.ann, 1, 500, run: 2)
    tom.set_network(:ok)
    wait(1m)
    expect tom.has_text(css("main"), "step 1, run 2")
    for _ in 0..3 {
      if tom.is_visible(accept) { tom.click(accept) }
    }

    expect anns_report(lab).request?.run == 1
  })
}
