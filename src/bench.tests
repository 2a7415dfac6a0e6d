import test_tabs { css }
import server/scenarios { becomes_true }
import ../share/amounts { Targets }
import ./notebooks
import ./review
import ./helpers/accounts { invited, joined }
import ./helpers/courses { chain, replan, set_course }
import ./helpers/lab {
  Lab, cancel_latest, complete, confirm_latest, correct_latest, entry, open_lab, send_back_latest,
  set_issue, weigh,
}
import ./helpers/server { play }

test "a student logs a step once, and only the one that they've reached" with scenarios {
  play(() => {
    (_, (ann, ann_id)) = (set_course(), invited("ann"))
    expect weigh(ann, 2, 800, 500) fails e and e.message == "Step 1 has to be confirmed first."
    weigh(ann, 1, 1_500, 900)
    expect weigh(ann, 1, 1_500, 950) fails e and e.message.contains("already logged")
    expect ann.send(Server.notebooks.of_student(ann_id)).report.stage is :awaiting_confirmation
  })
}

test "only an enrolled student has a notebook, and only they and staff can read it" with scenarios {
  play(() => {
    (instructor, (_, ann_id), stranger) = (set_course(), invited("ann"), joined("mal"))
    starting =
      Server.bench.start_step(chain(instructor)[0].id, Figures { used: 1_000, recovered: 1 })
    expect stranger.send(starting) fails e and e.kind is :forbidden
    expect instructor.send(starting) fails e and e.kind is :forbidden

    reading = Server.notebooks.of_student(ann_id)
    expect instructor.send(reading).name == "ann"
    expect stranger.send(reading) fails e and e.kind is :not_found
    expect invited("bo").0.send(reading) fails e and e.kind is :not_found
  })
}

test "a step that a student has reached keeps its place" with scenarios {
  play(() => {
    instructor = set_course()
    weigh(invited("ann").0, 1, 1_000, none)
    links = chain(instructor)
    replies = [
      instructor.post_call(Server.course.remove_step(links[0].id, Seen.of(links[0].details))),
      instructor.post_call(Server.course.move_step(links[0].id, none)),
      instructor.post_call(Server.course.move_step(links[2].id, links[0].id)),
    ]
    expect replies.all(reply => reply.contains("Students have reached step 1"))
    expect instructor.send(Server.course.outline()).fixed_steps == 1
    instructor.send(Server.course.move_step(links[2].id, links[1].id))
  })
}

test "nobody can change a weighing once the next step has started" with scenarios {
  play(() => {
    lab = open_lab()
    complete(lab, 1, 1_500, 900)
    first = entry(lab.tom, lab.ann_id, 1)
    change = Edit.of(first.value.weighing.figures, Figures { used: 1_500, recovered: 1_000 })
    correcting = Server.bench.correct(chain(lab.ann)[0].id, 0, change)
    expect lab.ann.send(correcting) fails e and e.message.contains("has been confirmed")

    weigh(lab.ann, 2, 800, none)
    expect lab.ann.send(correcting) fails e and e.message.contains("Step 2 has drawn on")
    expect lab.instructor.send(Server.review.send_back(first, "Damp.")) fails e
      and e.message.contains("Step 2 has drawn on")
  })
}

// ## Through the page

test "a student logs what they used, and later what they recovered" with scenarios, test_tabs {
  play(() => {
    tab = open_lab().ann.open_tab("/")
    expect tab.is_visible("From 1,000 mg to 2,000 mg.")
    tab.type("Used", "2001")
    tab.click("Log weighing")
    expect tab.is_visible("You only have 2,000 mg to use.") and tab.is_focused("Used")
    tab.type("Used", "1500")
    expect tab.is_visible("The best possible yield is 1,800 mg.")
    tab.click("Log weighing")
    expect tab.is_visible("1,500 mg has gone in, which can give up to 1,800 mg.")
    expect tab.is_visible("Step 2 will need 800 mg of it.")

    tab.type("Recovered", "1801")
    tab.click("Save weighing")
    expect tab.has_text(css("form"), "Dry your product and weigh it again.")
    tab.type("Recovered", "800")
    expect tab.is_visible("44% of a possible 1,800 mg. Once confirmed, that's enough for step 2.")
    tab.click("Save weighing")
    expect tab.is_visible("Waiting to be confirmed")
  })
}

test "a student is told why a weighing came back, and can stand by it or change it"
    with scenarios, test_tabs {
  play(() => {
    lab = open_lab()
    complete(lab, 1, 1_500, 900)
    tab = lab.ann.open_tab("/")
    send_back_latest(lab, 1)
    expect becomes_true(15s, () => tab.is_visible("Still damp."))
    if each(true, false) { tab.type("Recovered", "850") }
    tab.click("Save weighing")
    expect tab.is_visible("Waiting to be confirmed")
  })
}

test "the form names the step that it locks, and forecasts the one after"
    with scenarios, test_tabs {
  play(() => {
    lab = open_lab()
    complete(lab, 1, 1_500, 800)
    tab = lab.ann.open_tab("/")
    expect tab.is_visible("Log step 2") and tab.is_visible("You have 800 mg.")
    expect tab.is_visible("This locks step 1's weighing for good.")
    tab.type("Used", "800")
    for (recovered, preview) in [
      ("299", "50% of a possible 600 mg. Once confirmed, that's 1 mg short for step 3."),
      ("600", "100% of a possible 600 mg. Once confirmed, that's enough for step 3."),
      ("601", "The best possible yield is 600 mg."),
    ] {
      tab.type("Recovered", recovered)
      expect tab.texts(css(".preview")) == [preview]
    }

    tab.type("Used", "801")
    expect tab.count(css(".preview")) == 0
  })
}

test "a student finishes a step whose minimum has risen past what they have"
    with scenarios, test_tabs {
  play(() => {
    lab = open_lab()
    complete(lab, 1, 1_500, 900)
    weigh(lab.ann, 2, 840, none)
    replan(lab.instructor, 2, details => { details.targets.minimum = 1_000 })
    tab = lab.ann.open_tab("/")
    expect tab.is_visible("840 mg has gone in, which can give up to 630 mg.")
    expect tab.is_visible("From 800 mg to 900 mg.") and tab.value("Used") == "840"
    tab.type("Recovered", "252")
    tab.click("Save weighing")
    expect tab.is_visible("840 mg gave 252 mg, which is 40% of the best possible.")
  })
}

test "a student can log the yield that they were promised, whatever the instructor changes"
    with scenarios, test_tabs {
  play(() => {
    lab = open_lab()
    complete(lab, 1, 1_500, 900)
    weigh(lab.ann, 2, 840, none)
    (minimum, best_yield) = each((1_000, 600), (800, 400))
    replan(lab.instructor, 2, details => { details.targets = Targets { minimum, best_yield } })
    tab = lab.ann.open_tab("/")
    expect tab.is_visible("840 mg has gone in, which can give up to 630 mg.")
    tab.type("Recovered", "630")
    tab.click("Save weighing")
    expect tab.is_visible("840 mg gave 630 mg, which is 100% of the best possible.")

    // She can still mend a slip in what she used, down to the minimum that she started under.
    expect tab.is_visible("From 800 mg to 900 mg.")
    tab.type("Used", "800")
    tab.type("Recovered", "300")
    expect tab.has_text(css(".preview"), "50% of a possible 600 mg.")
    tab.click("Save weighing")
    expect tab.is_visible("800 mg gave 300 mg, which is 50% of the best possible.")
  })
}

test "a best yield that was set too low can be raised for a student who has started"
    with scenarios, test_tabs {
  play(() => {
    lab = open_lab()
    complete(lab, 1, 1_500, 900)
    weigh(lab.ann, 2, 840, none)
    replan(lab.instructor, 2, details => { details.targets.best_yield = 800 })
    tab = lab.ann.open_tab("/")
    expect tab.is_visible("840 mg has gone in, which can give up to 840 mg.")
    expect tab.is_visible("The best possible yield is 840 mg.")
    tab.type("Recovered", "756")
    tab.click("Save weighing")
    expect tab.is_visible("840 mg gave 756 mg, which is 90% of the best possible.")
  })
}

test "a student keeps the minimum that they started under, however often they save"
    with scenarios, test_tabs {
  play(() => {
    lab = open_lab()
    weigh(lab.ann, 1, 1_500, none)
    replan(lab.instructor, 1, details => {
      details.targets = Targets { minimum: 1_800, best_yield: 2_400 }
    })

    tab = lab.ann.open_tab("/")
    tab.type("Recovered", "900")
    tab.click("Save weighing")
    expect tab.is_visible("1,500 mg gave 900 mg, which is 45% of the best possible.")
    expect tab.is_visible("From 1,000 mg to 2,000 mg.")
    expect tab.count(css(".minimum[aria-label='Step 1 needs at least 1,000 mg']")) == 1

    expect correct_latest(lab, 1, 1_450, 1_934) fails e and e.message.contains("at most 1,933 mg")
    correct_latest(lab, 1, 1_450, 1_933)
    confirm_latest(lab, 1)
    tab.reload()
    expect tab.count(css(".minimum[aria-label='Step 1 needs at least 1,000 mg']")) == 1

    send_back_latest(lab, 1)
    expect correct_latest(lab, 1, 999, 900) fails e
      and e.message == "This step needs at least 1,000 mg."
    correct_latest(lab, 1, 1_000, 900)
    expect weigh(invited("hal").0, 1, 1_799, none) fails e
      and e.message == "This step needs at least 1,800 mg."
  })
}

// Ann starts step 1 with 1,500 mg. She corrects that to 700 mg while the step has these targets,
// and it then gets its own back.
fn lab_after_saving_under(targets: Targets) -> Lab {
  lab = open_lab()
  weigh(lab.ann, 1, 1_500, none)
  replan(lab.instructor, 1, details => { details.targets = targets })
  correct_latest(lab, 1, 700, none)
  replan(lab.instructor, 1, details => {
    details.targets = Targets { minimum: 1_000, best_yield: 1_200 }
  })

  lab
}

test "a minimum that was lowered for a while lets a student keep just to what they used"
    with scenarios, test_tabs {
  play(() => {
    lab = lab_after_saving_under(Targets { minimum: 600, best_yield: 600 })
    tab = lab.ann.open_tab("/")
    expect tab.is_visible("From 700 mg to 2,000 mg.")
    expect tab.count(css(".minimum[aria-label='Step 1 needs at least 1,000 mg']")) == 1
    expect correct_latest(lab, 1, 699, none) fails e
      and e.message == "This step needs at least 700 mg."
    expect correct_latest(lab, 1, 700, 841) fails e and e.message.contains("at most 840 mg")
    correct_latest(lab, 1, 700, 840)
  })
}

test "a lowered minimum becomes a run's own if it's saved with a higher best yield"
    with scenarios, test_tabs {
  play(() => {
    lab = lab_after_saving_under(Targets { minimum: 600, best_yield: 900 })
    tab = lab.ann.open_tab("/")
    expect tab.is_visible("From 600 mg to 2,000 mg.")
    expect tab.count(css(".minimum[aria-label='Step 1 needs at least 600 mg']")) == 1
    expect correct_latest(lab, 1, 599, none) fails e
      and e.message == "This step needs at least 600 mg."
    expect correct_latest(lab, 1, 600, 901) fails e and e.message.contains("at most 900 mg")
    correct_latest(lab, 1, 600, 900)
  })
}

test "an issue that's lowered again stays raised only for a notebook that changed meanwhile"
    with scenarios, test_tabs {
  play(() => {
    (lab, (hal, _)) = (open_lab(), invited("hal"))
    set_issue(lab, 3_000)
    expect hal.open_tab("/").is_visible("From 1,000 mg to 3,000 mg.")
    weigh(lab.ann, 1, 1_000, none)
    cancel_latest(lab, 1)

    set_issue(lab, 2_000)
    expect weigh(hal, 1, 2_001, none) fails e and e.message == "You only have 2,000 mg to use."
    weigh(lab.ann, 1, 3_000, none)
  })
}
