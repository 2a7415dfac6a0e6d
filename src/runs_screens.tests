// What a student sees of running a step again, read back against figures worked out by hand.
import test_tabs { css }
import server/scenarios { becomes_true }
import ../share/plan { Details, max_steps }
import ./course
import ./helpers/accounts { invited, signed_in }
import ./helpers/courses { step }
import ./helpers/lab {
  Lab, allow_runs, anns_report, complete, confirm_latest, decline_latest, grant_latest, top_up,
  type_in, weigh_again,
}
import ./helpers/openings { lab_after_one_run, lab_with_ann_finished, lab_with_two_pools }
import ./helpers/server { play }

test "a student who is short sees both ways on, and runs the step again" with scenarios, test_tabs {
  play(() => {
    lab = lab_after_one_run(1_000, 600)
    tab = lab.ann.open_tab("/")
    expect tab.texts(css(".verdict h2, .verdict p"))[1..] == [
      "200 mg short",
      "There's 600 mg of amide, and this step needs 800 mg.",
      "The smallest top-up that would do is 200 mg, for 3.00 marks.",
      "Step 1 can be run again from the 1,000 mg left, for nothing.",
    ]
    expect tab.texts(css(".now h3")) == ["Ask the stockroom for step 2", "Log step 1, run 2"]
    expect tab.is_visible("Step 1 can't be run again while this is waiting or granted.")
    expect tab.is_visible("You have 1,000 mg.")
      and tab.is_visible("This locks run 1's weighing for good.")
    tab.type("Used", "1001")
    tab.click("Log run 2")
    expect tab.is_visible("You only have 1,000 mg to use.") and tab.is_focused("Used")
    tab.type("Used", "1000")
    tab.click("Log run 2")
    expect tab.texts(css(".verdict h2, .verdict p")) == [
      "Step 1 of 3 · Acetylation, run 2",
      "At the bench",
      "1,000 mg has gone in, which can give up to 1,200 mg.",
      "Step 2 will need 800 mg of it, and earlier runs have made 600 mg.",
    ]
    expect tab.texts(css(".stats dd")) == ["0 of 3", "600 mg", "600 mg", "0.00"]

    // The forecast counts the first run's product.
    tab.type("Recovered", "199")
    expect tab.is_visible(
      "17% of a possible 1,200 mg. Once confirmed, that's 1 mg short for step 2."
    )
    tab.type("Recovered", "700")
    tab.click("Save weighing")
    expect tab.is_visible("Once confirmed, that's enough for step 2.")
    expect tab.texts(css(".verdict li"))
      == ["Earlier runs 600 mg", "Unconfirmed product 700 mg", "Minimum 800 mg"]
    expect (tab.attribute(css(".gauge .fill-product"), "style") else "").contains("91%")

    confirm_latest(lab, 1)
    expect becomes_true(
      15s,
      () => tab.is_visible("There's 1,300 mg of amide, and this step needs 800 mg."),
    )
    expect tab.texts(css(".stats dd")) == ["1 of 3", "1,300 mg", "1,300 mg", "0.00"]
    expect tab.texts(css(".now h3")) == ["Log step 2"] and tab.count(css(".another-run")) == 0
  })
}

test "a student who is short both ways sees each top-up at its own price"
    with scenarios, test_tabs {
  play(() => {
    lab = lab_after_one_run(1_500, 0)
    tab = lab.ann.open_tab("/")
    expect tab.texts(css(".verdict strong"))
      == ["800 mg", "12.00 marks", "500 mg", "500 mg", "5.00 marks"]
    expect tab.is_visible("From 800 mg to 800 mg.") and tab.is_visible("From 500 mg to 1,000 mg.")
    expect tab.texts(css(".preview strong")) == ["12.00 marks", "5.00 marks"]
    form = "Ask the stockroom for step 1, run 2"
    type_in(tab, form, "Top-up", "600")
    tab.click("Ask for a top-up for run 2")
    expect tab.is_visible("You asked for 600 mg for step 1, run 2, at 6.00 marks.")
    expect tab.count(css("main form, .another-run")) == 0

    decline_latest(lab, "Ask for less.")
    expect becomes_true(15s, () => tab.count(css("form[aria-label='{form}'] .alert")) == 1)
    expect tab.texts(css("form .alert")) == ["Your last request was declined: “Ask for less.”"]
    tab.click("Ask for a top-up for run 2")
    grant_latest(lab)
    offer = "Step 1 can be run again from the 1,000 mg left, for nothing more."
    expect becomes_true(15s, () => tab.is_visible(offer))
  })
}

test "a student who has enough both ways is told what going on gives up" with scenarios, test_tabs {
  play(() => {
    lab = lab_after_one_run(1_600, 900)
    tab = lab.ann.open_tab("/")
    expect tab.texts(css(".another-run")) == [
      "Step 1 can be run again, with a top-up. There's 400 mg left, and a run needs 1,000 mg. The smallest top-up that would do is 600 mg, for 6.00 marks.",
    ]

    top_up(lab, 1, 650, run: 2)
    tab.reload()
    expect tab.is_visible("From 800 mg to 900 mg.") and tab.is_visible("From 1,000 mg to 1,050 mg.")
    expect tab.is_visible(
      "This locks step 1's weighing for good. That step can then be run again only if this run is cancelled. Step 1's top-up stays paid for."
    )
    type_in(tab, "Log step 1, run 2", "Used", "1050")
    type_in(tab, "Log step 2", "Used", "900")
    tab.click("Log weighing")
    expect tab.is_visible("900 mg has gone in, which can give up to 675 mg.")
    expect tab.count(css(".another-run")) == 0 and tab.texts(css(".stats dd"))[3] == "6.50"
  })
}

test "a run isn't offered, and is refused, once the setting is lowered" with scenarios, test_tabs {
  play(() => {
    lab = lab_after_one_run(1_000, 600)
    allow_runs(lab, 1, 1)
    tab = lab.ann.open_tab("/")
    expect tab.texts(css(".now h3")) == ["Ask the stockroom"]
      and tab.count(css(".another-run")) == 0
    expect weigh_again(lab, 1, 1_000, 700) fails e and e.message == "This step allows 1 run."
  })
}

test "a student who has finished can run the last step again, or ask for it"
    with scenarios, test_tabs {
  play(() => {
    lab = lab_with_ann_finished()
    tab = lab.ann.open_tab("/")
    expect tab.is_visible("The chain is complete")
    expect tab.is_visible("Step 3 can be run again from the 500 mg left, for nothing.")
    tab.type("Used", "500")
    tab.type("Recovered", "450")
    tab.click("Log run 2")
    expect tab.is_visible("Waiting to be confirmed") and tab.texts(css(".stats dd"))[0] == "2 of 3"

    confirm_latest(lab, 3)
    allow_runs(lab, 3, 3)
    tab.reload()
    expect tab.texts(css(".stats dd")) == ["3 of 3", "850 mg", "850 mg", "0.00"]
    tab.click("Ask for a top-up for run 3")
    expect tab.is_visible("You asked for 300 mg for step 3, run 3, at 6.00 marks.")
    expect lab.tom.open_tab("/").texts(css(".requests td"))[3] == "300 mg"
    tab.click("Withdraw request")
    expect anns_report(lab).request is none
  })
}

// ## The table and the chart

test "the table has a row for each run, and the chart has each step's totals"
    with scenarios, test_tabs {
  play(() => {
    tab = lab_with_two_pools().ann.open_tab("/")
    expect tab.texts(css(".steps td")).chunks(8).map(row => row.join(" | ")) == [
      "1. Acetylation | – | – | 1,500 mg | 1,000 mg | 56% | 1,000 mg | Locked",
      "1. Acetylation, run 2 | 500 mg | 5.00 | 1,000 mg | 900 mg | 75% | 450 mg | Locked",
      "2. Oxidation | – | – | 1,200 mg | 200 mg | 22% | 152 mg | Locked",
      "2. Oxidation, run 2 | 100 mg | 1.50 | 800 mg | 560 mg | 93% | 373 mg | Confirmed",
    ]
    expect tab.count(css(".badge[data-tip^='A later run']")) == 2
    expect tab.count(css(".badge[data-tip^='A later step']")) == 1

    for bar in [
      "Step 1 used 2,500 mg: 2,000 mg own, 500 mg from top-ups",
      "Step 1 gave 1,900 mg: 1,450 mg own, 450 mg from top-ups",
      "Step 2 used 2,000 mg: 1,449 mg own, 551 mg from top-ups",
      "Step 2 gave 760 mg: 525 mg own, 235 mg from top-ups",
      "Step 3 can draw on 760 mg: 525 mg own, 235 mg from top-ups",
    ] {
      expect tab.count(css(".bar[aria-label='{bar}']")) == 1
    }

    // The 3,200 mg of the axis take 240 pixels, so these are step 2's fresh top-up of 100 mg.
    expect tab.attribute(css(".bar[aria-label^='Step 2 used'] .fill-top-up"), "height") == "8"
    expect ["3,000", "1,500"].all(
      best => tab.count(css(".best[data-tip='At best {best} mg']")) == 1
    )
  })
}

test "the chart fades a step's product while it has an unconfirmed run in it"
    with scenarios, test_tabs {
  play(() => {
    (lab, is_weighed) = (lab_after_one_run(1_000, 600), each(true, false))
    weigh_again(lab, 1, 1_000, if is_weighed { 700 } else { none })
    tab = lab.ann.open_tab("/")
    expect tab.texts(css(".chart .amount")) == ["2,000", if is_weighed { "1,300" } else { "600" }]
    expect tab.count(css(".bar.unsettled")) == if is_weighed { 1 } else { 0 }
  })
}

// The course has as many steps and runs as it can. In all of them, Ann's 300 mg has given 300 mg.
fn lab_after_every_run() -> Lab {
  (instructor, (ann, ann_id)) = (signed_in("admin"), invited("ann"))
  lab = Lab { instructor, tom: invited("tom", :assistant).0, ann, ann_id }
  details = Details { ..step("Coupling", "amide", 100, 100, 1), runs_allowed: 3 }
  for number in 1..=max_steps {
    lab.instructor.send(Server.course.add_step(details))
    complete(lab, number, 300, 300)
    for run in 2..=3 {
      weigh_again(lab, number, 300, 300, run: run)
      confirm_latest(lab, number)
    }
  }

  lab
}

test "the tables have every run and step of the longest course" with scenarios, test_tabs {
  set_time_limit(5m)
  play(() => {
    lab = lab_after_every_run()
    for tab in [lab.ann.open_tab("/"), lab.tom.open_tab("/students/{lab.ann_id}")] {
      rows = tab.texts(css(".steps td:first-child"))
      expect rows.size == 60 and rows.last() == "20. Coupling, run 3"
    }

    // The class's table of steps has no footer either, so it has to fit on its first page.
    expect lab.tom.open_tab("/class").count(css(".steps td:first-child")) == max_steps
  })
}
