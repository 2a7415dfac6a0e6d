// These read the notebook's screen back, and compare it with figures that were worked out by hand.
import test_tabs { css }
import time
import server/scenarios
import ../share/plan { Details, max_steps }
import ./course
import ./review
import ./helpers/accounts { invited, signed_in }
import ./helpers/courses { replan, step }
import ./helpers/lab { Lab, complete, confirm_latest, entry, open_lab, top_up, weigh, weigh_again }
import ./helpers/openings { lab_with_ann_short, lab_with_two_pools, lab_with_two_top_ups }
import ./helpers/server { play }

test "a notebook is empty until the course has a step" with scenarios, test_tabs {
  play(() => {
    expect invited("ann").0
      .open_tab("/")
      .is_visible("The instructor hasn't set the first step yet.")
  })
}

test "a new notebook has the issue, and no totals" with scenarios, test_tabs {
  play(() => {
    lab = open_lab()
    replan(lab.instructor, 1, details => { details.day = time.Date.parse("2027-03-09") })
    tab = lab.ann.open_tab("/")
    expect tab.texts(css(".verdict p, .verdict h2, .verdict li")) == [
      "Step 1 of 3 · Acetylation · Mar 9, 2027",
      "Enough to continue",
      "There's 2,000 mg of starting material, and this step needs 1,000 mg.",
      "Issued 2,000 mg",
      "Minimum 1,000 mg",
    ]
    expect tab.texts(css(".stats dd")) == ["0 of 3", "–", "–", "0.00"]
    expect tab.is_visible("Nothing has been logged yet.")
    expect tab.attribute(css(".bar"), "aria-label")
      == "Step 1 can draw on 2,000 mg: 2,000 mg own, 0 mg from top-ups"
  })
}

test "a student sees whether they have enough, and the smallest top-up that would do"
    with scenarios, test_tabs {
  play(() => {
    (lab, recovered) = (open_lab(), each(619, 799, 800))
    complete(lab, 1, 1_500, recovered)
    tab = lab.ann.open_tab("/")
    expect tab.is_visible("There's {recovered} mg of amide, and this step needs 800 mg.")
    expect tab.texts(css(".verdict li")) == ["Confirmed product {recovered} mg", "Minimum 800 mg"]
    expect tab.texts(css(".verdict h2, .verdict strong")).join("; ") == match recovered {
      619 => "181 mg short; 181 mg; 2.72 marks"
      799 => "1 mg short; 1 mg; 0.02 marks"
      else => "Enough to continue"
    }

    tone = if recovered < 800 { "danger" } else { "success" }
    expect tab.is_visible(css(".verdict.tone-{tone}"))
  })
}

test "an unconfirmed product is forecast, but isn't in the totals" with scenarios, test_tabs {
  play(() => {
    lab = open_lab()
    complete(lab, 1, 1_500, 900)
    weigh(lab.ann, 2, 880, 260)
    tab = lab.ann.open_tab("/")
    expect tab.is_visible("880 mg gave 260 mg, which is 39% of the best possible.")
    expect tab.is_visible("Once confirmed, that's 40 mg short for step 3.")
    expect tab.texts(css(".stats dd")) == ["1 of 3", "900 mg", "900 mg", "0.00"]
    expect tab.texts(css(".steps .badge")) == ["Locked", "Unconfirmed"]
  })
}

test "a step at the bench has no product yet, and staff decide on that one"
    with scenarios, test_tabs {
  play(() => {
    lab = open_lab()
    complete(lab, 1, 1_500, 900)
    ann = lab.ann.open_tab("/")
    ann.type("Used", "880")
    ann.type("Observations (optional)", "Yellow oil")
    ann.click("Log weighing")

    tom = lab.tom.open_tab("/students/{lab.ann_id}")
    expect tom.texts(css("hgroup > *")) == ["ann", "Synthesis lab"]
    expect tom.texts(css(".steps .note")) == ["“Yellow oil”"]
    expect tom.texts(css(".steps td"))[9..] == ["–", "–", "880 mg", "–", "–", "–", "At the bench"]
    expect tom.texts(css(".chart .amount")) == ["1,500", "900", "880"]
    expect tom.texts(css(".decisions h3, .decisions dd, .decisions button"))
      == ["Step 2's weighing", "880 mg", "Not yet", "Send back"]

    tom.click("Send back to ann")
    tom.type("Reason", "Wrong flask.")
    tom.click("Send it back")
    expect tom.texts(css(".steps .badge")) == ["Locked", "Sent back"]
  })
}

test "staff confirm the last step from the student's notebook" with scenarios, test_tabs {
  play(() => {
    lab = open_lab()
    complete(lab, 1, 1_500, 900)
    complete(lab, 2, 900, 500)
    weigh(lab.ann, 3, 500, 450)
    tab = lab.tom.open_tab("/")
    tab.click("ann")
    tab.click("Confirm ann")
    tab.click("Confirm weighing")
    expect tab.is_visible("The chain is complete")
    expect tab.texts(css(".stats dd")) == ["3 of 3", "450 mg", "450 mg", "0.00"]
  })
}

test "a granted top-up counts toward what there is, until it's taken back"
    with scenarios, test_tabs {
  play(() => {
    lab = lab_with_ann_short()
    top_up(lab, 2, 250)
    tom = lab.tom.open_tab("/students/{lab.ann_id}")
    expect tom.is_visible("There's 869 mg of amide, and this step needs 800 mg.")
    expect tom.is_visible("250 mg, at 3.75 marks.")
    expect tom.texts(css(".verdict li"))
      == ["Confirmed product 619 mg", "Top-up 250 mg", "Minimum 800 mg"]
    expect tom.texts(css(".decisions button")) == ["Take back"]

    tom.click("Take back")
    tom.click("Take it back")
    expect tom.texts(css(".decisions dd")) == ["1,500 mg", "619 mg"]
    lab.tom.send(Server.review.send_back(entry(lab.tom, lab.ann_id, 1), "Still damp."))
    ann = lab.ann.open_tab("/")
    ann.type("Recovered", "540")
    ann.click("Save weighing")
    expect ann.is_visible("Once confirmed, that's 260 mg short for step 2.")
    expect ann.texts(css(".verdict li")) == ["Unconfirmed product 540 mg", "Minimum 800 mg"]
  })
}

// ## The weighings table

test "the notebook keeps top-ups out of own yield, step after step" with scenarios, test_tabs {
  play(() => {
    tab = lab_with_two_top_ups().ann.open_tab("/")
    expect tab.texts(css(".steps td")).chunks(8).map(row => row.join(" | ")) == [
      "1. Acetylation | – | – | 1,500 mg | 619 mg | 34% | 619 mg | Locked",
      "2. Oxidation | 250 mg | 3.75 | 800 mg | 200 mg | 33% | 154 mg | Locked",
      "3. Esterification | 100 mg | 2.00 | 300 mg | 330 mg | 92% | 169 mg | Confirmed",
    ]
    expect tab.texts(css(".stats dd")) == ["3 of 3", "330 mg", "169 mg", "5.75"]
  })
}

test "the weighings table has a row for each run" with scenarios, test_tabs {
  play(() => {
    tab = lab_with_two_pools().ann.open_tab("/")
    expect tab.texts(css(".steps td")).chunks(8).map(row => row.join(" | ")) == [
      "1. Acetylation | – | – | 1,500 mg | 1,000 mg | 56% | 1,000 mg | Locked",
      "1. Acetylation, run 2 | 500 mg | 5.00 | 1,000 mg | 900 mg | 75% | 450 mg | Locked",
      "2. Oxidation | – | – | 1,200 mg | 200 mg | 22% | 152 mg | Locked",
      "2. Oxidation, run 2 | 100 mg | 1.50 | 800 mg | 560 mg | 93% | 373 mg | Confirmed",
    ]
    expect tab.count(css(".badge[data-tip^='A later run']")) == 2
    expect tab.count(css(".badge[data-tip^='A later step']")) == 1
  })
}

// The course has as many steps and runs as it can. In all of them, Ann's 300 mg has given 300 mg.
fn lab_after_every_run() -> Lab {
  (instructor, (ann, ann_id)) = (signed_in("admin"), invited("ann"))
  lab = Lab { instructor, tom: invited("tom", :assistant).0, ann, ann_id }
  details = Details { ..step("Coupling", "amide", 100, 100, 1), runs_allowed: 3 }
  for number in 1..=max_steps {
    lab.instructor.send(Server.course.add_step(details))
    complete(lab, number, 300, 300)
    for run in 2..=3 {
      weigh_again(lab, number, 300, 300, run: run)
      confirm_latest(lab, number)
    }
  }

  lab
}

test "the weighings table and the class's steps have every row of the longest course"
    with scenarios, test_tabs {
  set_time_limit(5m)
  play(() => {
    lab = lab_after_every_run()
    for tab in [lab.ann.open_tab("/"), lab.tom.open_tab("/students/{lab.ann_id}")] {
      rows = tab.texts(css(".steps td:first-child"))
      expect rows.size == 60 and rows.last() == "20. Coupling, run 3"
    }

    // The class's table of steps has no footer either, so it has to fit on its first page.
    expect lab.tom.open_tab("/class").count(css(".steps td:first-child")) == max_steps
  })
}
