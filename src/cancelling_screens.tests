// What people see of cancelling a run, read back against figures worked out by hand.
import test_tabs { css }
import server/scenarios { becomes_true }
import ./helpers/lab {
  cancel_in, complete, open_lab, send_back_latest, top_up, type_in, weigh, weigh_again,
}
import ./helpers/openings { lab_after_one_run, lab_with_ann_finished }
import ./helpers/server { play }

test "a student fills in the wrong form, cancels it, and has both ways on again"
    with scenarios, test_tabs {
  play(() => {
    tab = lab_after_one_run(1_000, 1_100).ann.open_tab("/")
    expect not tab.is_visible("Cancel this run")
    type_in(tab, "Log step 1, run 2", "Used", "1000")
    tab.click("Log run 2")
    expect tab.texts(css(".chart .amount")) == ["2,000", "1,100"]

    tab.click("Cancel this run")
    expect tab.is_visible("Are you sure you want to cancel step 1, run 2?")
    expect tab.is_visible(
      "Its weighing is removed, and its 1,000 mg is yours to use again. Any top-up stays paid for."
    )
    tab.click("Keep it")
    expect tab.is_visible("At the bench")

    // What she had begun to type goes with the run.
    tab.type("Recovered", "555")
    cancel_in(tab)
    expect tab.texts(css(".verdict h2, .verdict p"))[1..] == [
      "Enough to continue",
      "There's 1,100 mg of amide, and this step needs 800 mg.",
      "Step 1 can be run again from the 1,000 mg left, for nothing.",
    ]
    expect tab.texts(css(".now h3")) == ["Log step 2", "Log step 1, run 2"]
    expect tab.value(css("form[aria-label='Log step 1, run 2'] input[aria-label='Used']")) == ""
    expect not tab.screen().contains("555")
    expect tab.texts(css(".steps td")).join(" | ")
      == "1. Acetylation | – | – | 1,000 mg | 1,100 mg | 92% | 1,100 mg | Locked"
    expect tab.texts(css(".chart .amount")) == ["1,000", "1,100", "1,100"]
    expect tab.texts(css(".history div")) == [
      "ann cancelled step 1, run 2.",
      "ann started step 1, run 2 with 1,000 mg.",
      "tom confirmed 1,100 mg in step 1.",
      "ann logged 1,100 mg from 1,000 mg in step 1.",
    ]

    type_in(tab, "Log step 2", "Used", "1000")
    tab.click("Log weighing")
    expect tab.is_visible("1,000 mg has gone in, which can give up to 750 mg.")
  })
}

test "the button is there for a run that was sent back, unless it was ever confirmed"
    with scenarios, test_tabs {
  play(() => {
    lab = open_lab()
    weigh(lab.ann, 1, 2_000, 2_400)
    send_back_latest(lab, 1)
    tab = lab.ann.open_tab("/")
    tab.click("Cancel this run")
    expect tab.is_visible("Are you sure you want to cancel step 1?")
    tab.click("Cancel the run")
    expect tab.is_visible("There's 2,000 mg of starting material, and this step needs 1,000 mg.")
    expect tab.is_visible("Nothing has been logged yet.")
      and tab.is_visible("ann cancelled step 1.")

    complete(lab, 1, 1_000, 600)
    send_back_latest(lab, 1)
    tab.reload()
    expect tab.texts(css(".now button")) == ["Save weighing"]
    tab.type("Recovered", "550")
    tab.click("Save weighing")
    expect tab.is_visible("Waiting to be confirmed")
      and tab.texts(css(".now button")) == ["Save weighing"]
  })
}

test "a student can cancel straight after their own correction" with scenarios, test_tabs {
  play(() => {
    lab = lab_with_ann_finished()
    weigh_again(lab, 3, 500, none)
    tab = lab.ann.open_tab("/")
    tab.type("Recovered", "450")
    tab.click("Save weighing")
    cancel_in(tab)
    expect tab.is_visible("The chain is complete")
    expect tab.texts(css(".stats dd")) == ["3 of 3", "400 mg", "400 mg", "0.00"]
  })
}

test "staff have no button to cancel with, and can take back the top-up afterwards"
    with scenarios, test_tabs {
  play(() => {
    lab = lab_after_one_run(1_500, 0)
    top_up(lab, 1, 500, run: 2)
    weigh_again(lab, 1, 1_000, none)
    tom = lab.tom.open_tab("/students/{lab.ann_id}")
    expect tom.texts(css(".now button")) == ["Send back"]

    ann = lab.ann.open_tab("/")
    cancel_in(ann)
    expect ann.is_visible("Step 1 can be run again from the 1,000 mg left, for nothing more.")
    expect ann.texts(css(".stats dd")) == ["1 of 3", "0 mg", "0 mg", "5.00"]
    expect becomes_true(15s, () => tom.texts(css(".now button")) == ["Take back"])
    expect not tom.has_text(css(".decisions"), "sent back")
    tom.click("Take back")
    tom.click("Take it back")
    expect tom.has_text(css(".another-run"), "There's 500 mg left")
    expect tom.texts(css(".stats dd"))[3] == "0.00"
  })
}
