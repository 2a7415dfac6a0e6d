// Which minimum and best yield a run has, when the instructor changes them while it's under way.
import test_tabs { css }
import server/scenarios
import ../share/amounts { Targets }
import ./helpers/accounts { invited }
import ./helpers/courses { replan }
import ./helpers/lab {
  Lab, complete, confirm_latest, correct_latest, open_lab, send_back_latest, weigh,
}
import ./helpers/server { play }

test "a student finishes a step whose minimum has risen past what they have"
    with scenarios, test_tabs {
  play(() => {
    lab = open_lab()
    complete(lab, 1, 1_500, 900)
    weigh(lab.ann, 2, 840, none)
    replan(lab.instructor, 2, details => { details.targets.minimum = 1_000 })
    tab = lab.ann.open_tab("/")
    expect tab.is_visible("840 mg has gone in, which can give up to 630 mg.")
    expect tab.is_visible("From 800 mg to 900 mg.") and tab.value("Used") == "840"
    tab.type("Recovered", "252")
    tab.click("Save weighing")
    expect tab.is_visible("840 mg gave 252 mg, which is 40% of the best possible.")
  })
}

test "a student can log the yield that they were promised, whatever the instructor changes"
    with scenarios, test_tabs {
  play(() => {
    lab = open_lab()
    complete(lab, 1, 1_500, 900)
    weigh(lab.ann, 2, 840, none)
    (minimum, best_yield) = each((1_000, 600), (800, 400))
    replan(lab.instructor, 2, details => { details.targets = Targets { minimum, best_yield } })
    tab = lab.ann.open_tab("/")
    expect tab.is_visible("840 mg has gone in, which can give up to 630 mg.")
    tab.type("Recovered", "630")
    tab.click("Save weighing")
    expect tab.is_visible("840 mg gave 630 mg, which is 100% of the best possible.")

    // She can still mend a slip in what she used, down to the minimum that she started under.
    expect tab.is_visible("From 800 mg to 900 mg.")
    tab.type("Used", "800")
    tab.type("Recovered", "300")
    expect tab.has_text(css(".preview"), "50% of a possible 600 mg.")
    tab.click("Save weighing")
    expect tab.is_visible("800 mg gave 300 mg, which is 50% of the best possible.")
  })
}

test "a best yield that was set too low can be raised for a student who has started"
    with scenarios, test_tabs {
  play(() => {
    lab = open_lab()
    complete(lab, 1, 1_500, 900)
    weigh(lab.ann, 2, 840, none)
    replan(lab.instructor, 2, details => { details.targets.best_yield = 800 })
    tab = lab.ann.open_tab("/")
    expect tab.is_visible("840 mg has gone in, which can give up to 840 mg.")
    expect tab.is_visible("The best possible yield is 840 mg.")
    tab.type("Recovered", "756")
    tab.click("Save weighing")
    expect tab.is_visible("840 mg gave 756 mg, which is 90% of the best possible.")
  })
}

test "a student keeps the minimum that they started under, however often they save"
    with scenarios, test_tabs {
  play(() => {
    lab = open_lab()
    weigh(lab.ann, 1, 1_500, none)
    replan(lab.instructor, 1, details => {
      details.targets = Targets { minimum: 1_800, best_yield: 2_400 }
    })

    tab = lab.ann.open_tab("/")
    tab.type("Recovered", "900")
    tab.click("Save weighing")
    expect tab.is_visible("1,500 mg gave 900 mg, which is 45% of the best possible.")
    expect tab.is_visible("From 1,000 mg to 2,000 mg.")
    expect tab.count(css(".minimum[aria-label='Step 1 needs at least 1,000 mg']")) == 1

    expect correct_latest(lab, 1, 1_450, 1_934) fails e and e.message.contains("at most 1,933 mg")
    correct_latest(lab, 1, 1_450, 1_933)
    confirm_latest(lab, 1)
    tab.reload()
    expect tab.count(css(".minimum[aria-label='Step 1 needs at least 1,000 mg']")) == 1

    send_back_latest(lab, 1)
    expect correct_latest(lab, 1, 999, 900) fails e
      and e.message == "This step needs at least 1,000 mg."
    correct_latest(lab, 1, 1_000, 900)
    expect weigh(invited("hal").0, 1, 1_799, none) fails e
      and e.message == "This step needs at least 1,800 mg."
  })
}

// Ann starts step 1 with 1,500 mg. She corrects that to 700 mg while the step has these targets,
// and it then gets its own back.
fn lab_after_saving_under(targets: Targets) -> Lab {
  lab = open_lab()
  weigh(lab.ann, 1, 1_500, none)
  replan(lab.instructor, 1, details => { details.targets = targets })
  correct_latest(lab, 1, 700, none)
  replan(lab.instructor, 1, details => {
    details.targets = Targets { minimum: 1_000, best_yield: 1_200 }
  })

  lab
}

test "a minimum that was lowered for a while lets a student keep just to what they used"
    with scenarios, test_tabs {
  play(() => {
    lab = lab_after_saving_under(Targets { minimum: 600, best_yield: 600 })
    tab = lab.ann.open_tab("/")
    expect tab.is_visible("From 700 mg to 2,000 mg.")
    expect tab.count(css(".minimum[aria-label='Step 1 needs at least 1,000 mg']")) == 1
    expect correct_latest(lab, 1, 699, none) fails e
      and e.message == "This step needs at least 700 mg."
    expect correct_latest(lab, 1, 700, 841) fails e and e.message.contains("at most 840 mg")
    correct_latest(lab, 1, 700, 840)
  })
}

test "a lowered minimum becomes a run's own if it's saved with a higher best yield"
    with scenarios, test_tabs {
  play(() => {
    lab = lab_after_saving_under(Targets { minimum: 600, best_yield: 900 })
    tab = lab.ann.open_tab("/")
    expect tab.is_visible("From 600 mg to 2,000 mg.")
    expect tab.count(css(".minimum[aria-label='Step 1 needs at least 600 mg']")) == 1
    expect correct_latest(lab, 1, 599, none) fails e
      and e.message == "This step needs at least 600 mg."
    expect correct_latest(lab, 1, 600, 901) fails e and e.message.contains("at most 900 mg")
    correct_latest(lab, 1, 600, 900)
  })
}
