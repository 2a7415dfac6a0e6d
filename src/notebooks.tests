// These read the notebook's screen back, and compare it with figures that were worked out by hand.
import test_tabs { BrowserTab, css }
import time
import server/scenarios
import ./review
import ./helpers/accounts { invited }
import ./helpers/courses { replan }
import ./helpers/lab { complete, entry, open_lab, top_up, weigh }
import ./helpers/openings { lab_with_ann_short, lab_with_two_top_ups }
import ./helpers/server { play }

test "a notebook is empty until the course has a step" with scenarios, test_tabs {
  play(() => {
    expect invited("ann").0
      .open_tab("/")
      .is_visible("The instructor hasn't set the first step yet.")
  })
}

test "a new notebook has the issue, and no totals" with scenarios, test_tabs {
  play(() => {
    lab = open_lab()
    replan(lab.instructor, 1, details => { details.day = time.Date.parse("2027-03-09") })
    tab = lab.ann.open_tab("/")
    expect tab.texts(css(".verdict p, .verdict h2, .verdict li")) == [
      "Step 1 of 3 · Acetylation · Mar 9, 2027",
      "Enough to continue",
      "There's 2,000 mg of starting material, and this step needs 1,000 mg.",
      "Issued 2,000 mg",
      "Minimum 1,000 mg",
    ]
    expect tab.texts(css(".stats dd")) == ["0 of 3", "–", "–", "0.00"]
    expect tab.is_visible("Nothing has been logged yet.")
    expect tab.attribute(css(".bar"), "aria-label")
      == "Step 1 can draw on 2,000 mg: 2,000 mg own, 0 mg from top-ups"
  })
}

test "a student sees whether they have enough, and the smallest top-up that would do"
    with scenarios, test_tabs {
  play(() => {
    (lab, recovered) = (open_lab(), each(619, 799, 800))
    complete(lab, 1, 1_500, recovered)
    tab = lab.ann.open_tab("/")
    expect tab.is_visible("There's {recovered} mg of amide, and this step needs 800 mg.")
    expect tab.texts(css(".verdict li")) == ["Confirmed product {recovered} mg", "Minimum 800 mg"]
    expect tab.texts(css(".verdict h2, .verdict strong")).join("; ") == match recovered {
      619 => "181 mg short; 181 mg; 2.72 marks"
      799 => "1 mg short; 1 mg; 0.02 marks"
      else => "Enough to continue"
    }

    tone = if recovered < 800 { "danger" } else { "success" }
    expect tab.is_visible(css(".verdict.tone-{tone}"))
  })
}

test "an unconfirmed product is forecast, but isn't in the totals" with scenarios, test_tabs {
  play(() => {
    lab = open_lab()
    complete(lab, 1, 1_500, 900)
    weigh(lab.ann, 2, 880, 260)
    tab = lab.ann.open_tab("/")
    expect tab.is_visible("880 mg gave 260 mg, which is 39% of the best possible.")
    expect tab.is_visible("Once confirmed, that's 40 mg short for step 3.")
    expect tab.texts(css(".stats dd")) == ["1 of 3", "900 mg", "900 mg", "0.00"]
    expect tab.texts(css(".steps .badge")) == ["Locked", "Unconfirmed"]
  })
}

test "a step at the bench has no product yet, and staff decide on that one"
    with scenarios, test_tabs {
  play(() => {
    lab = open_lab()
    complete(lab, 1, 1_500, 900)
    ann = lab.ann.open_tab("/")
    ann.type("Used", "880")
    ann.type("Observations (optional)", "Yellow oil")
    ann.click("Log weighing")

    tom = lab.tom.open_tab("/students/{lab.ann_id}")
    expect tom.texts(css("hgroup > *")) == ["ann", "Synthesis lab"]
    expect tom.texts(css(".steps .note")) == ["“Yellow oil”"]
    expect tom.texts(css(".steps td"))[9..] == ["–", "–", "880 mg", "–", "–", "–", "At the bench"]
    expect tom.texts(css(".chart .amount")) == ["1,500", "900", "880"]
    expect tom.texts(css(".decisions h3, .decisions dd, .decisions button"))
      == ["Step 2's weighing", "880 mg", "Not yet", "Send back"]

    tom.click("Send back to ann")
    tom.type("Reason", "Wrong flask.")
    tom.click("Send it back")
    expect tom.texts(css(".steps .badge")) == ["Locked", "Sent back"]
  })
}

test "staff confirm the last step from the student's notebook" with scenarios, test_tabs {
  play(() => {
    lab = open_lab()
    complete(lab, 1, 1_500, 900)
    complete(lab, 2, 900, 500)
    weigh(lab.ann, 3, 500, 450)
    tab = lab.tom.open_tab("/")
    tab.click("ann")
    tab.click("Confirm ann")
    tab.click("Confirm weighing")
    expect tab.is_visible("The chain is complete")
    expect tab.texts(css(".stats dd")) == ["3 of 3", "450 mg", "450 mg", "0.00"]
  })
}

test "a granted top-up counts toward what there is, until it's taken back"
    with scenarios, test_tabs {
  play(() => {
    lab = lab_with_ann_short()
    top_up(lab, 2, 250)
    tom = lab.tom.open_tab("/students/{lab.ann_id}")
    expect tom.is_visible("There's 869 mg of amide, and this step needs 800 mg.")
    expect tom.is_visible("250 mg, at 3.75 marks.")
    expect tom.texts(css(".verdict li"))
      == ["Confirmed product 619 mg", "Top-up 250 mg", "Minimum 800 mg"]
    expect tom.texts(css(".decisions button")) == ["Take back"]

    tom.click("Take back")
    tom.click("Take it back")
    expect tom.texts(css(".decisions dd")) == ["1,500 mg", "619 mg"]
    lab.tom.send(Server.review.send_back(entry(lab.tom, lab.ann_id, 1), "Still damp."))
    ann = lab.ann.open_tab("/")
    ann.type("Recovered", "540")
    ann.click("Save weighing")
    expect ann.is_visible("Once confirmed, that's 260 mg short for step 2.")
    expect ann.texts(css(".verdict li")) == ["Unconfirmed product 540 mg", "Minimum 800 mg"]
  })
}

// ## The chart

// The heights of a bar's own material, what was made from top-ups, and its fresh top-up.
fn layers(tab: BrowserTab, bar: Str) -> List<Text> {
  ["fill-own", "fill-borrowed", "fill-top-up"].map(fill => {
    tab.attribute(css(".bar[aria-label^='{bar}'] .{fill}"), "height") else ""
  })
}

test "the chart draws each step's material to scale, by where it came from"
    with scenarios, test_tabs {
  play(() => {
    tab = lab_with_two_top_ups().ann.open_tab("/")
    expect tab.texts(css(".chart .amount")) == ["1,500", "619", "800", "200", "300", "330"]

    // The 2,000 mg of the axis take 240 pixels, up from a baseline at 270.
    expect tab.texts(css(".chart .tick")) == ["mg", "0", "500", "1,000", "1,500", "2,000"]
    expect layers(tab, "Step 1 used") == ["180", "0", "0"]
    expect layers(tab, "Step 2 used") == ["74", "0", "22"]
    expect layers(tab, "Step 3 used") == ["18", "6", "12"]
    expect layers(tab, "Step 3 gave") == ["20", "19", "0"]
    expect [150, 174, 234].all(y => tab.count(css(".minimum[y1='{y}']")) == 1)
    expect [216, 72, 43].all(height => tab.count(css(".best[height='{height}']")) == 1)
    expect tab.attribute(css(".bar[aria-label^='Step 3 used'] .fill-top-up"), "y") == "234"
    expect tab.texts(css(".chart .title"))
      == ["1. Acetylation", "2. Oxidation", "3. Esterification"]
  })
}

test "the chart's ribbons join each bar to the next, and leave out a fresh top-up"
    with scenarios, test_tabs {
  play(() => {
    tab = lab_with_two_top_ups().ann.open_tab("/")

    // Each of the three columns is 344 pixels wide, from 48, and each bar is 56.
    bars = ["1 used", "1 gave", "2 used", "2 gave", "3 used", "3 gave"]
    expect bars.filter_map(it => tab.attribute(css(".bar[aria-label^='Step {it}'] .fill-own"), "x"))
      == ["150", "234", "494", "578", "838", "922"]

    // These run from step 2's 800 mg to its 200 mg, and on into step 3.
    for (fill, points) in [
      ("fill-own", "550,270 550,196 578,252 578,270"),
      ("fill-top-up", "550,196 550,174 578,246 578,252"),
      ("fill-own", "634,270 634,252 838,252 838,270"),
      ("fill-top-up", "634,252 634,246 838,246 838,252"),
    ] {
      expect tab.count(css(".ribbon.{fill}[points='{points}']")) == 1
    }

    expect tab.count(css(".ribbon")) == 10
  })
}

test "the chart marks the targets that a step was logged under, or else the course's"
    with scenarios, test_tabs {
  play(() => {
    lab = lab_with_ann_short()
    replan(lab.instructor, 1, details => { details.targets.minimum = 1_100 })
    tab = lab.ann.open_tab("/")
    for (minimum, best) in [("1,000", "1,800"), ("800", "600"), ("300", "360")] {
      expect tab.count(css(".minimum[data-tip='At least {minimum} mg']")) == 1
      expect tab.count(css(".best[data-tip='At best {best} mg']")) == 1
    }
  })
}

test "the chart fades what hasn't been used or confirmed yet" with scenarios, test_tabs {
  play(() => {
    lab = lab_with_ann_short()
    top_up(lab, 2, 250)
    tab = lab.ann.open_tab("/")
    expect tab.attribute(css(".bar.unsettled"), "aria-label")
      == "Step 2 can draw on 869 mg: 619 mg own, 250 mg from top-ups"
    weigh(lab.ann, 2, 800, 200)
    tab.reload()
    expect tab.attribute(css(".bar.unsettled"), "aria-label")
      == "Step 2 gave 200 mg: 154 mg own, 46 mg from top-ups"
    lab.tom.send(Server.review.confirm(entry(lab.tom, lab.ann_id, 2)))
    tab.reload()
    expect tab.attribute(css(".bar.unsettled"), "aria-label")
      == "Step 3 can draw on 200 mg: 154 mg own, 46 mg from top-ups"
  })
}

test "the chart's figures can be read with the keyboard alone" with scenarios, test_tabs {
  play(() => {
    tab = lab_with_two_top_ups().ann.open_tab("/")
    tab.press_in(css(".chart"), "tab")
    var tips = List<Text>()
    for _ in 0..12 {
      scenarios.wait(1s)
      tips.append(tab.texts(css("[role='tooltip']")))
      tab.press("tab")
    }

    expect tips.has("At best 1,800 mg") and tips.has("At least 800 mg")
    expect tips.has("Step 3 used 300 mg: 154 mg own, 146 mg from top-ups")
  })
}
