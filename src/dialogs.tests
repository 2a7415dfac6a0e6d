// What becomes of an open dialog while its student goes on working. Every step allows 2 runs here.
import test_tabs { BrowserTab, css }
import server/scenarios { wait }
import ./bench { weigh }
import ./cancelling { cancel_latest, was_cancelled }
import ./locking { drawn_on }
import ./main { play }
import ./review { Lab, entry }
import ./runs { anns_report, lab_after_one_run, weigh_again }
import ./history

fn begin_sending_back(lab: Lab) -> BrowserTab {
  tom = lab.tom.open_tab("/students/{lab.ann_id}")
  tom.click("Send back to ann")
  tom.type("Reason", "Wrong form.")
  tom
}

test "a reason for a cancelled run isn't sent back with one that's started after it"
    with scenarios, test_tabs {
  play(() => {
    lab = lab_after_one_run(1_000, 1_100)
    weigh_again(lab, 1, 1_000, 500)
    tom = begin_sending_back(lab)
    cancel_latest(lab, 1)
    if each(true, false) { wait(15s) }

    goes_on = each(true, false)
    if goes_on {
      weigh(lab.ann, 2, 1_000, 500)
    } else {
      weigh_again(lab, 1, 1_000, 700)
      lab.instructor.send(Server.review.confirm(entry(lab.instructor, lab.ann_id, 1)))
    }

    wait(15s)
    for _ in 0..2 {
      tom.click("Send it back")
      expect tom.has_text(css("dialog"), was_cancelled)
      expect tom.has_text(css("dialog"), "In step 1, run 2, 1,000 mg gave 500 mg.")
    }

    report = anns_report(lab)
    expect report.stage == if goes_on { :awaiting_confirmation } else { :ready }
    expect report.steps[1].carried == if goes_on { 1_100 } else { 1_800 }
  })
}

test "a reason for a run that has since been locked isn't sent back with the next"
    with scenarios, test_tabs {
  play(() => {
    lab = lab_after_one_run(1_000, 900)
    tom = begin_sending_back(lab)
    weigh(lab.ann, 2, 800, 500)
    wait(15s)
    for _ in 0..2 {
      tom.click("Send it back")
      expect tom.has_text(css("dialog"), drawn_on)
      expect tom.has_text(css("dialog"), "In step 1, 1,000 mg gave 900 mg.")
    }

    expect anns_report(lab).stage is :awaiting_confirmation
    expect lab.tom.send(Server.history.of_student(lab.ann_id)).size == 3
  })
}
