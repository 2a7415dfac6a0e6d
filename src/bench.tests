import test_tabs { css }
import server/scenarios { becomes_true }
import ./notebooks
import ./helpers/accounts { invited, joined }
import ./helpers/courses { chain, set_course }
import ./helpers/lab { complete, open_lab, send_back_latest, weigh }
import ./helpers/server { play }

test "a student logs a step once, and only the one that they've reached" with scenarios {
  play(() => {
    (_, (ann, ann_id)) = (set_course(), invited("ann"))
    expect weigh(ann, 2, 800, 500) fails e and e.message == "Step 1 has to be confirmed first."
    weigh(ann, 1, 1_500, 900)
    expect weigh(ann, 1, 1_500, 950) fails e and e.message.contains("already logged")
    expect ann.send(Server.notebooks.of_student(ann_id)).report.stage is :awaiting_confirmation
  })
}

test "only an enrolled student has a notebook, and only they and staff can read it" with scenarios {
  play(() => {
    (instructor, (_, ann_id), stranger) = (set_course(), invited("ann"), joined("mal"))
    starting =
      Server.bench.start_step(chain(instructor)[0].id, Figures { used: 1_000, recovered: 1 })
    expect stranger.send(starting) fails e and e.kind is :forbidden
    expect instructor.send(starting) fails e and e.kind is :forbidden

    reading = Server.notebooks.of_student(ann_id)
    expect instructor.send(reading).name == "ann"
    expect stranger.send(reading) fails e and e.kind is :not_found
    expect invited("bo").0.send(reading) fails e and e.kind is :not_found
  })
}

// ## Through the page

test "a student logs what they used, and later what they recovered" with scenarios, test_tabs {
  play(() => {
    tab = open_lab().ann.open_tab("/")
    expect tab.is_visible("From 1,000 mg to 2,000 mg.")
    tab.type("Used", "2001")
    tab.click("Log weighing")
    expect tab.is_visible("You only have 2,000 mg to use.") and tab.is_focused("Used")
    tab.type("Used", "1500")
    expect tab.is_visible("The best possible yield is 1,800 mg.")
    tab.click("Log weighing")
    expect tab.is_visible("1,500 mg has gone in, which can give up to 1,800 mg.")
    expect tab.is_visible("Step 2 will need 800 mg of it.")

    tab.type("Recovered", "1801")
    tab.click("Save weighing")
    expect tab.has_text(css("form"), "Dry your product and weigh it again.")
    tab.type("Recovered", "800")
    expect tab.is_visible("44% of a possible 1,800 mg. Once confirmed, that's enough for step 2.")
    tab.click("Save weighing")
    expect tab.is_visible("Waiting to be confirmed")
  })
}

test "a student is told why a weighing came back, and can stand by it or change it"
    with scenarios, test_tabs {
  play(() => {
    lab = open_lab()
    complete(lab, 1, 1_500, 900)
    tab = lab.ann.open_tab("/")
    send_back_latest(lab, 1)
    expect becomes_true(15s, () => tab.is_visible("Still damp."))
    if each(true, false) { tab.type("Recovered", "850") }
    tab.click("Save weighing")
    expect tab.is_visible("Waiting to be confirmed")
  })
}

test "the form that starts a step names the one that it locks, and forecasts the one after"
    with scenarios, test_tabs {
  play(() => {
    lab = open_lab()
    complete(lab, 1, 1_500, 800)
    tab = lab.ann.open_tab("/")
    expect tab.is_visible("Log step 2") and tab.is_visible("You have 800 mg.")
    expect tab.is_visible("This locks step 1's weighing for good.")
    tab.type("Used", "800")
    for (recovered, preview) in [
      ("299", "50% of a possible 600 mg. Once confirmed, that's 1 mg short for step 3."),
      ("600", "100% of a possible 600 mg. Once confirmed, that's enough for step 3."),
      ("601", "The best possible yield is 600 mg."),
    ] {
      tab.type("Recovered", recovered)
      expect tab.texts(css(".preview")) == [preview]
    }

    tab.type("Used", "801")
    expect tab.count(css(".preview")) == 0
  })
}
