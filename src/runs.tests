// Running a step again. Every step allows 2 runs here.
import calls { Edit }
import test_tabs { css }
import server/scenarios { becomes_true }
import ./bench
import ./notebook { Figures }
import ./own_yield { Batch }
import ./review
import ./stockroom
import ./helpers/courses { chain }
import ./helpers/lab {
  Lab, allow_runs, anns_report, anns_slip, ask, complete, complete_again, confirm_latest,
  correct_latest, decline_latest, entry, grant_latest, send_back_latest, set_issue, top_up, type_in,
  weigh, weigh_again, withdraw_latest,
}
import ./helpers/openings { lab_after_one_run, lab_with_ann_finished, lab_with_two_pools }
import ./helpers/refusals { locked_by_run_2 }
import ./helpers/server { play }

// The own material that went into a run, and its own yield.
fn own_in(lab: Lab, step: Int, run: Int) -> (Int, Int) {
  flow = anns_report(lab).steps[step - 1].runs[run - 1].flow
  (flow.used.own, flow.product.own)
}

test "a student with enough left runs a step again, for nothing" with scenarios {
  play(() => {
    lab = lab_after_one_run(1_000, 600)
    first_run = entry(lab.tom, lab.ann_id, 1)
    expect weigh_again(lab, 1, 999, 700) fails e and e.message.contains("at least 1,000 mg")
    expect weigh_again(lab, 1, 1_001, 700) fails e and e.message.contains("only have 1,000 mg")
    expect weigh_again(lab, 1, 1_000, 1_201) fails e and e.message.contains("at most 1,200 mg")
    weigh_again(lab, 1, 1_000, 700)

    expect lab.tom.send(Server.review.send_back(first_run, "Still damp.")) fails e
      and e.message == locked_by_run_2
    expect weigh(lab.ann, 2, 800, none) fails e and e.message == "Step 1 has to be confirmed first."
    expect ask(lab.ann, 2, 200) fails e and e.message == "Step 1 has to be confirmed first."

    confirm_latest(lab, 1)
    report = anns_report(lab)
    expect report.product == Batch { total: 1_300, own: 1_300 }
    expect report.stage is :ready and report.marks_lost == 0
    expect weigh_again(lab, 1, 1_000, 700, run: 3) fails e
      and e.message == "This step allows 2 runs."
  })
}

test "a student who lost everything buys what a second run lacks" with scenarios {
  play(() => {
    lab = lab_after_one_run(1_500, 0)
    expect ask(lab.ann, 1, each(499, 1_001), run: 2) fails e
      and e.message == "Ask for at least 500 mg and at most 1,000 mg."
    top_up(lab, 1, 500, run: 2)
    complete_again(lab, 1, 1_000, 901)
    expect anns_report(lab).product == Batch { total: 901, own: 450 }
    complete(lab, 2, 800, 500)
    expect anns_report(lab).product == Batch { total: 500, own: 249 }
    expect anns_report(lab).marks_lost == 5
  })
}

test "own yield is followed through two pools" with scenarios {
  play(() => {
    lab = lab_with_two_pools()
    expect own_in(lab, 2, 1) == (915, 152) and own_in(lab, 2, 2) == (534, 373)
    report = anns_report(lab)
    expect report.product == Batch { total: 760, own: 525 } and report.steps[2].available == 760
    expect report.marks_lost == 6.5
  })
}

test "a step isn't run again while the next has a request or a top-up" with scenarios {
  play(() => {
    lab = lab_after_one_run(1_000, 600)
    ask(lab.ann, 2, 200)
    expect weigh_again(lab, 1, 1_000, 700) fails e and e.message.contains("Withdraw your top-up")
    slip = anns_slip(lab)
    lab.tom.send(Server.stockroom.grant(slip))
    expect weigh_again(lab, 1, 1_000, 700) fails e and e.message.contains("Step 2 has a top-up")
    lab.tom.send(Server.stockroom.take_back(slip))
    expect anns_report(lab).marks_lost == 0
    weigh_again(lab, 1, 1_000, 700)
  })
}

test "a student who goes on without using a run's top-up still pays for it" with scenarios {
  play(() => {
    lab = lab_after_one_run(1_500, 900)
    ask(lab.ann, 1, 500, run: 2)
    expect weigh(lab.ann, 2, 900, none) fails e and e.message.contains("Withdraw your top-up")
    expect send_back_latest(lab, 1) fails e and e.message.contains("Decline that first.")
    slip = anns_slip(lab)
    lab.tom.send(Server.stockroom.grant(slip))
    expect send_back_latest(lab, 1) fails e and e.message.contains("Take that back first.")

    expect weigh(lab.ann, 2, 901, none) fails e and e.message == "You only have 900 mg to use."
    weigh(lab.ann, 2, 900, none)
    expect lab.tom.send(Server.stockroom.take_back(slip)) fails e and e.kind is :invalid
    expect weigh_again(lab, 1, 1_000, none) fails e
      and e.message.contains("Step 2 has been started")
    expect anns_report(lab).marks_lost == 5
  })
}

test "allowing fewer runs leaves one that was started or paid for" with scenarios {
  play(() => {
    is_started = each(true, false)
    lab = lab_after_one_run(if is_started { 1_000 } else { 1_500 }, 600)
    if is_started { weigh_again(lab, 1, 1_000, none) } else { top_up(lab, 1, 500, run: 2) }
    allow_runs(lab, 1, 1)
    if is_started { correct_latest(lab, 1, 1_000, 700) } else { weigh_again(lab, 1, 1_000, 700) }
    confirm_latest(lab, 1)
    expect anns_report(lab).product?.total == 1_300
  })
}

test "allowing fewer runs stops a request from being granted, but not from being closed"
    with scenarios {
  play(() => {
    lab = lab_after_one_run(1_500, 600)
    ask(lab.ann, 1, 500, run: 2)
    allow_runs(lab, 1, 1)
    expect grant_latest(lab) fails e and e.message.contains("no longer allows")
    if each(true, false) { decline_latest(lab, "No.") } else { withdraw_latest(lab) }

    expect anns_report(lab).request is none and anns_report(lab).marks_lost == 0
    expect ask(lab.ann, 1, 500, run: 2) fails e and e.message == "This step allows 1 run."
  })
}

test "a second run is corrected and sent back like a first, but gets no raised issue"
    with scenarios {
  play(() => {
    lab = lab_after_one_run(1_000, 600)
    weigh_again(lab, 1, 1_000, none)
    set_issue(lab, 3_000)
    expect correct_latest(lab, 1, 1_001, 500) fails e
      and e.message == "You only have 1,000 mg to use."

    correct_latest(lab, 1, 1_000, 500)
    confirm_latest(lab, 1)
    send_back_latest(lab, 1)
    report = anns_report(lab)
    expect report.current == 0 and report.stage is :sent_back and report.product?.total == 600
    correct_latest(lab, 1, 1_000, 450)
    confirm_latest(lab, 1)
    expect anns_report(lab).product?.total == 1_050
  })
}

test "a student who runs the last step again hasn't finished until that's confirmed"
    with scenarios {
  play(() => {
    lab = lab_with_ann_finished()
    expect anns_report(lab).stage is :finished
    weigh_again(lab, 3, 500, 450)
    expect anns_report(lab).stage is :awaiting_confirmation and anns_report(lab).current == 2
    confirm_latest(lab, 3)
    expect anns_report(lab).stage is :finished
    expect anns_report(lab).product == Batch { total: 850, own: 850 }
  })
}

test "a call that was meant for one run doesn't fall on the next" with scenarios {
  play(() => {
    lab = lab_after_one_run(2_000, 2_400)
    allow_runs(lab, 2, 3)
    complete(lab, 2, 800, 100)
    expect weigh(lab.ann, 2, 800, 100) fails e and e.message.contains("already logged")
    expect ask(lab.ann, 2, 800) fails e and e.message.contains("has been confirmed")
    complete_again(lab, 2, 900, 100)
    expect weigh_again(lab, 2, 800, 100) fails e and e.message.contains("already logged")
    expect ask(lab.ann, 2, 100, run: 2) fails e and e.message.contains("already logged")

    top_up(lab, 2, 200, run: 3)
    weigh_again(lab, 2, 900, 100, run: 3)
    change = Edit.of(Figures { used: 900, recovered: 100 }, Figures { used: 900, recovered: 600 })
    expect lab.ann.send(Server.bench.correct(chain(lab.ann)[1].id, 1, change)) fails e
      and e.message == "Run 3 has been started, so this weighing can't change."
    expect lab.ann.send(Server.bench.correct(chain(lab.ann)[1].id, 3, change)) fails e
      and e.kind is :not_found
  })
}

// ## What the student sees

test "a student who is short is offered a top-up or another run, and runs the step again"
    with scenarios, test_tabs {
  play(() => {
    lab = lab_after_one_run(1_000, 600)
    tab = lab.ann.open_tab("/")
    expect tab.texts(css(".verdict h2, .verdict p"))[1..] == [
      "200 mg short",
      "There's 600 mg of amide, and this step needs 800 mg.",
      "The smallest top-up that would do is 200 mg, for 3.00 marks.",
      "Step 1 can be run again from the 1,000 mg left, for nothing.",
    ]
    expect tab.texts(css(".now h3")) == ["Ask the stockroom for step 2", "Log step 1, run 2"]
    expect tab.is_visible("Step 1 can't be run again while this is waiting or granted.")
    expect tab.is_visible("You have 1,000 mg.")
      and tab.is_visible("This locks run 1's weighing for good.")
    tab.type("Used", "1001")
    tab.click("Log run 2")
    expect tab.is_visible("You only have 1,000 mg to use.") and tab.is_focused("Used")
    tab.type("Used", "1000")
    tab.click("Log run 2")
    expect tab.texts(css(".verdict h2, .verdict p")) == [
      "Step 1 of 3 · Acetylation, run 2",
      "At the bench",
      "1,000 mg has gone in, which can give up to 1,200 mg.",
      "Step 2 will need 800 mg of it, and earlier runs have made 600 mg.",
    ]
    expect tab.texts(css(".stats dd")) == ["0 of 3", "600 mg", "600 mg", "0.00"]

    // The forecast counts the first run's product.
    tab.type("Recovered", "199")
    expect tab.is_visible(
      "17% of a possible 1,200 mg. Once confirmed, that's 1 mg short for step 2."
    )
    tab.type("Recovered", "700")
    tab.click("Save weighing")
    expect tab.is_visible("Once confirmed, that's enough for step 2.")
    expect tab.texts(css(".verdict li"))
      == ["Earlier runs 600 mg", "Unconfirmed product 700 mg", "Minimum 800 mg"]
    expect (tab.attribute(css(".gauge .fill-product"), "style") else "").contains("91%")

    confirm_latest(lab, 1)
    expect becomes_true(
      15s,
      () => tab.is_visible("There's 1,300 mg of amide, and this step needs 800 mg."),
    )
    expect tab.texts(css(".stats dd")) == ["1 of 3", "1,300 mg", "1,300 mg", "0.00"]
    expect tab.texts(css(".now h3")) == ["Log step 2"] and tab.count(css(".another-run")) == 0
  })
}

test "a student who is short for the next step and for another run sees each at its own price"
    with scenarios, test_tabs {
  play(() => {
    lab = lab_after_one_run(1_500, 0)
    tab = lab.ann.open_tab("/")
    expect tab.texts(css(".verdict strong"))
      == ["800 mg", "12.00 marks", "500 mg", "500 mg", "5.00 marks"]
    expect tab.is_visible("From 800 mg to 800 mg.") and tab.is_visible("From 500 mg to 1,000 mg.")
    expect tab.texts(css(".preview strong")) == ["12.00 marks", "5.00 marks"]
    form = "Ask the stockroom for step 1, run 2"
    type_in(tab, form, "Top-up", "600")
    tab.click("Ask for a top-up for run 2")
    expect tab.is_visible("You asked for 600 mg for step 1, run 2, at 6.00 marks.")
    expect tab.count(css("main form, .another-run")) == 0

    decline_latest(lab, "Ask for less.")
    expect becomes_true(15s, () => tab.count(css("form[aria-label='{form}'] .alert")) == 1)
    expect tab.texts(css("form .alert")) == ["Your last request was declined: “Ask for less.”"]
    tab.click("Ask for a top-up for run 2")
    grant_latest(lab)
    offer = "Step 1 can be run again from the 1,000 mg left, for nothing more."
    expect becomes_true(15s, () => tab.is_visible(offer))
  })
}

test "a student who could go on or run again is told what going on gives up"
    with scenarios, test_tabs {
  play(() => {
    lab = lab_after_one_run(1_600, 900)
    tab = lab.ann.open_tab("/")
    expect tab.texts(css(".another-run")) == [
      "Step 1 can be run again, with a top-up. There's 400 mg left, and a run needs 1,000 mg. The smallest top-up that would do is 600 mg, for 6.00 marks.",
    ]

    top_up(lab, 1, 650, run: 2)
    tab.reload()
    expect tab.is_visible("From 800 mg to 900 mg.") and tab.is_visible("From 1,000 mg to 1,050 mg.")
    expect tab.is_visible(
      "This locks step 1's weighing for good. That step can then be run again only if this run is cancelled. Step 1's top-up stays paid for."
    )
    type_in(tab, "Log step 1, run 2", "Used", "1050")
    type_in(tab, "Log step 2", "Used", "900")
    tab.click("Log weighing")
    expect tab.is_visible("900 mg has gone in, which can give up to 675 mg.")
    expect tab.count(css(".another-run")) == 0 and tab.texts(css(".stats dd"))[3] == "6.50"
  })
}

test "a second run isn't offered, and is refused, once its step allows only one"
    with scenarios, test_tabs {
  play(() => {
    lab = lab_after_one_run(1_000, 600)
    allow_runs(lab, 1, 1)
    tab = lab.ann.open_tab("/")
    expect tab.texts(css(".now h3")) == ["Ask the stockroom"]
      and tab.count(css(".another-run")) == 0
    expect weigh_again(lab, 1, 1_000, 700) fails e and e.message == "This step allows 1 run."
  })
}

test "a student who has finished can run the last step again, or ask for it"
    with scenarios, test_tabs {
  play(() => {
    lab = lab_with_ann_finished()
    tab = lab.ann.open_tab("/")
    expect tab.is_visible("The chain is complete")
    expect tab.is_visible("Step 3 can be run again from the 500 mg left, for nothing.")
    tab.type("Used", "500")
    tab.type("Recovered", "450")
    tab.click("Log run 2")
    expect tab.is_visible("Waiting to be confirmed") and tab.texts(css(".stats dd"))[0] == "2 of 3"

    confirm_latest(lab, 3)
    allow_runs(lab, 3, 3)
    tab.reload()
    expect tab.texts(css(".stats dd")) == ["3 of 3", "850 mg", "850 mg", "0.00"]
    tab.click("Ask for a top-up for run 3")
    expect tab.is_visible("You asked for 300 mg for step 3, run 3, at 6.00 marks.")
    expect lab.tom.open_tab("/").texts(css(".requests td"))[3] == "300 mg"
    tab.click("Withdraw request")
    expect anns_report(lab).request is none
  })
}

// ## What staff see

test "the queue, the dialogs and the history name a second run's weighing"
    with scenarios, test_tabs {
  play(() => {
    lab = lab_after_one_run(1_000, 600)
    weigh_again(lab, 1, 1_000, 700)
    tab = lab.tom.open_tab("/")
    cells = tab.texts(css(".weighings td"))
    expect cells[1] == "1. Acetylation, run 2" and cells[3..6] == ["1,000 mg", "700 mg", "58%"]
    tab.click("Confirm ann")
    expect tab.is_visible("It was made from 1,000 mg, in step 1, run 2.")
    tab.click("Confirm weighing")

    tab.visit("/students/{lab.ann_id}")
    expect tab.texts(css(".decisions h3, .decisions dd"))
      == ["Step 1's weighing, run 2", "1,000 mg", "700 mg"]
    tab.click("Send back to ann")
    expect tab.is_visible("In step 1, run 2, 1,000 mg gave 700 mg.")
    tab.type("Reason", "Still damp.")
    tab.click("Send it back")
    expect tab.texts(css(".history div")) == [
      "tom sent step 1, run 2 back: “Still damp.”",
      "tom confirmed 700 mg in step 1, run 2.",
      "ann logged 700 mg from 1,000 mg in step 1, run 2.",
      "tom confirmed 600 mg in step 1.",
      "ann logged 600 mg from 1,000 mg in step 1.",
    ]
  })
}

test "the queue, the dialogs and the history name a second run's top-up, with its shortfall"
    with scenarios, test_tabs {
  play(() => {
    lab = lab_after_one_run(1_500, 600)
    ask(lab.ann, 1, 500, run: 2)
    withdraw_latest(lab)
    ask(lab.ann, 1, 550, run: 2)
    tab = lab.tom.open_tab("/")
    cells = tab.texts(css(".requests td"))
    expect cells[1] == "starting material for step 1, run 2"
    expect cells[3..6] == ["500 mg", "550 mg", "5.50"]
    tab.click("Decline ann")
    expect tab.is_visible("It's for 550 mg, in step 1, run 2.")
    tab.type("Reason", "Ask for less.")
    tab.click("Decline request")

    ask(lab.ann, 1, 500, run: 2)
    tab.visit("/students/{lab.ann_id}")
    expect tab.is_visible("500 mg for step 1, run 2, at 5.00 marks.")
    tab.click("Grant ann")
    expect tab.is_visible("Grant 500 mg to ann for step 1, run 2?")
    tab.click("Grant top-up")
    expect tab.texts(css(".decisions button")) == ["Take back"]
    tab.click("Take back")
    expect tab.is_visible("Take back 500 mg for step 1, run 2, and refund 5.00 marks?")
    tab.click("Take it back")
    expect tab.is_visible(
      "It can be sent back until a later step draws on it, or another run is started."
    )
    expect tab.texts(css(".history div")) == [
      "tom took back 500 mg for step 1, run 2, and refunded 5.00 marks.",
      "tom granted 500 mg for step 1, run 2, at 5.00 marks.",
      "ann asked for 500 mg for step 1, run 2, at 5.00 marks.",
      "tom declined the request for step 1, run 2: “Ask for less.”",
      "ann asked for 550 mg for step 1, run 2, at 5.50 marks.",
      "ann withdrew the request for step 1, run 2.",
    ]
  })
}
