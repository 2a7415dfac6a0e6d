// The chart of a student's material, read back against figures that were worked out by hand.
import test_tabs { BrowserTab, css }
import server/scenarios
import ./review
import ./helpers/courses { replan }
import ./helpers/lab { entry, top_up, weigh, weigh_again }
import ./helpers/openings {
  lab_after_one_run, lab_with_ann_short, lab_with_two_pools, lab_with_two_top_ups,
}
import ./helpers/server { play }

// The heights of a bar's own material, what was made from top-ups, and its fresh top-up.
fn layers(tab: BrowserTab, bar: Str) -> List<Text> {
  ["fill-own", "fill-borrowed", "fill-top-up"].map(fill => {
    tab.attribute(css(".bar[aria-label^='{bar}'] .{fill}"), "height") else ""
  })
}

test "the chart draws each step's material to scale, by where it came from"
    with scenarios, test_tabs {
  play(() => {
    tab = lab_with_two_top_ups().ann.open_tab("/")
    expect tab.texts(css(".chart .amount")) == ["1,500", "619", "800", "200", "300", "330"]

    // The 2,000 mg of the axis take 240 pixels, up from a baseline at 270.
    expect tab.texts(css(".chart .tick")) == ["mg", "0", "500", "1,000", "1,500", "2,000"]
    expect layers(tab, "Step 1 used") == ["180", "0", "0"]
    expect layers(tab, "Step 2 used") == ["74", "0", "22"]
    expect layers(tab, "Step 3 used") == ["18", "6", "12"]
    expect layers(tab, "Step 3 gave") == ["20", "19", "0"]
    expect [150, 174, 234].all(y => tab.count(css(".minimum[y1='{y}']")) == 1)
    expect [216, 72, 43].all(height => tab.count(css(".best[height='{height}']")) == 1)
    expect tab.attribute(css(".bar[aria-label^='Step 3 used'] .fill-top-up"), "y") == "234"
    expect tab.texts(css(".chart .title"))
      == ["1. Acetylation", "2. Oxidation", "3. Esterification"]
  })
}

test "the chart's ribbons join each bar to the next, and leave out a fresh top-up"
    with scenarios, test_tabs {
  play(() => {
    tab = lab_with_two_top_ups().ann.open_tab("/")

    // Each of the three columns is 344 pixels wide, from 48, and each bar is 56.
    bars = ["1 used", "1 gave", "2 used", "2 gave", "3 used", "3 gave"]
    expect bars.filter_map(it => tab.attribute(css(".bar[aria-label^='Step {it}'] .fill-own"), "x"))
      == ["150", "234", "494", "578", "838", "922"]

    // These run from step 2's 800 mg to its 200 mg, and on into step 3.
    for (fill, points) in [
      ("fill-own", "550,270 550,196 578,252 578,270"),
      ("fill-top-up", "550,196 550,174 578,246 578,252"),
      ("fill-own", "634,270 634,252 838,252 838,270"),
      ("fill-top-up", "634,252 634,246 838,246 838,252"),
    ] {
      expect tab.count(css(".ribbon.{fill}[points='{points}']")) == 1
    }

    expect tab.count(css(".ribbon")) == 10
  })
}

test "the chart has each step's totals, over all of its runs" with scenarios, test_tabs {
  play(() => {
    tab = lab_with_two_pools().ann.open_tab("/")
    for bar in [
      "Step 1 used 2,500 mg: 2,000 mg own, 500 mg from top-ups",
      "Step 1 gave 1,900 mg: 1,450 mg own, 450 mg from top-ups",
      "Step 2 used 2,000 mg: 1,449 mg own, 551 mg from top-ups",
      "Step 2 gave 760 mg: 525 mg own, 235 mg from top-ups",
      "Step 3 can draw on 760 mg: 525 mg own, 235 mg from top-ups",
    ] {
      expect tab.count(css(".bar[aria-label='{bar}']")) == 1
    }

    // The 3,200 mg of the axis take 240 pixels, so these are step 2's fresh top-up of 100 mg.
    expect tab.attribute(css(".bar[aria-label^='Step 2 used'] .fill-top-up"), "height") == "8"
    expect ["3,000", "1,500"].all(
      best => tab.count(css(".best[data-tip='At best {best} mg']")) == 1
    )
  })
}

test "the chart marks the targets that a step was logged under, or else the course's"
    with scenarios, test_tabs {
  play(() => {
    lab = lab_with_ann_short()
    replan(lab.instructor, 1, details => { details.targets.minimum = 1_100 })
    tab = lab.ann.open_tab("/")
    for (minimum, best) in [("1,000", "1,800"), ("800", "600"), ("300", "360")] {
      expect tab.count(css(".minimum[data-tip='At least {minimum} mg']")) == 1
      expect tab.count(css(".best[data-tip='At best {best} mg']")) == 1
    }
  })
}

test "the chart fades what hasn't been used or confirmed yet" with scenarios, test_tabs {
  play(() => {
    lab = lab_with_ann_short()
    top_up(lab, 2, 250)
    tab = lab.ann.open_tab("/")
    expect tab.attribute(css(".bar.unsettled"), "aria-label")
      == "Step 2 can draw on 869 mg: 619 mg own, 250 mg from top-ups"
    weigh(lab.ann, 2, 800, 200)
    tab.reload()
    expect tab.attribute(css(".bar.unsettled"), "aria-label")
      == "Step 2 gave 200 mg: 154 mg own, 46 mg from top-ups"
    lab.tom.send(Server.review.confirm(entry(lab.tom, lab.ann_id, 2)))
    tab.reload()
    expect tab.attribute(css(".bar.unsettled"), "aria-label")
      == "Step 3 can draw on 200 mg: 154 mg own, 46 mg from top-ups"
  })
}

test "the chart fades a step's product while it has an unconfirmed run in it"
    with scenarios, test_tabs {
  play(() => {
    (lab, is_weighed) = (lab_after_one_run(1_000, 600), each(true, false))
    weigh_again(lab, 1, 1_000, if is_weighed { 700 } else { none })
    tab = lab.ann.open_tab("/")
    expect tab.texts(css(".chart .amount")) == ["2,000", if is_weighed { "1,300" } else { "600" }]
    expect tab.count(css(".bar.unsettled")) == if is_weighed { 1 } else { 0 }
  })
}

test "the chart's figures can be read with the keyboard alone" with scenarios, test_tabs {
  play(() => {
    tab = lab_with_two_top_ups().ann.open_tab("/")
    tab.press_in(css(".chart"), "tab")
    var tips = List<Text>()
    for _ in 0..12 {
      scenarios.wait(1s)
      tips.append(tab.texts(css("[role='tooltip']")))
      tab.press("tab")
    }

    expect tips.has("At best 1,800 mg") and tips.has("At least 800 mg")
    expect tips.has("Step 3 used 300 mg: 154 mg own, 146 mg from top-ups")
  })
}
