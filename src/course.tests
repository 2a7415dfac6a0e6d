import json
import test_tabs { css }
import time
import server/scenarios
import ./helpers/accounts { invited, signed_in }
import ./helpers/courses { chain, replan, set_course, step }
import ./helpers/lab { anns_report, cancel_latest, complete, open_lab, set_issue, weigh }
import ./helpers/server { play }

test "an instructor names the course, and adds, edits and removes a step"
    with scenarios, test_tabs {
  play(() => {
    tab = signed_in("admin").open_tab("/course")
    expect tab.is_visible("The course has no steps yet.")
    tab.click("Settings")
    tab.type("Course name", "Organic II")
    tab.type("First starting material", "aniline")
    tab.type("Issued to each student", "900")
    tab.click("Save")
    expect tab.is_visible("Organic II")
      and tab.is_visible("Everyone starts with 900 mg of aniline.")

    tab.click("Add a step")
    tab.type("Experiment", "Acetylation")
    tab.type("Product", "acetanilide")
    tab.type("Minimum to start", "0")
    tab.type("Best possible yield", "1450")
    tab.type("Marks per 100 mg of top-up", "1.5")
    tab.click("Add")
    expect tab.is_visible("Enter whole milligrams, from 1 to 1,000,000.")
    tab.type("Minimum to start", "1000")
    tab.click("Add")
    expect tab.texts(css(".step dd")) == ["Not set", "1,000 mg", "1,450 mg", "1.50 marks"]
    expect tab.is_visible("Everyone starts with 1,000 mg of aniline.")

    tab.click("Edit Acetylation")
    tab.type("Lab day (optional)", "2027-03-09")
    tab.click("Save")
    expect tab.is_visible("Mar 9, 2027")
    tab.click("Remove Acetylation")
    tab.click("Remove")
    expect tab.is_visible("The course has no steps yet.")
  })
}

test "a step allows 1 run, until an instructor allows up to 3" with scenarios, test_tabs {
  play(() => {
    instructor = set_course()
    tab = instructor.open_tab("/course")
    tab.click("Add a step")
    expect tab.value("Runs allowed") == "1"
    tab.click("Cancel")

    tab.click("Edit Oxidation")
    tab.type("Runs allowed", each("0", "4"))
    tab.click("Save")
    expect tab.is_visible("Allow from 1 to 3 runs.")
    tab.type("Runs allowed", "3")
    tab.click("Save")
    expect tab.texts(css(".step .badge")) == ["3 runs allowed"]
    expect chain(instructor).map(link => link.details.runs_allowed) == [1, 3, 1]
  })
}

test "the server refuses 0 or 4 runs, whatever the page does" with scenarios {
  play(() => {
    runs = each(0, 1, 3, 4)
    body = json.fill(
      `{"details":{"title":"A","product":"b","targets":{"minimum":1,"best_yield":1},"price":"1.00","runs_allowed":?}}`,
      runs,
    )

    reply = signed_in("admin").post("/_calls/course/add_step", body)
    expect (reply.status() == 200) == (1 <= runs <= 3)
    expect reply.contains("Allow from 1 to 3 runs.") != (1 <= runs <= 3)
  })
}

test "moving a step changes what each one starts from" with scenarios, test_tabs {
  play(() => {
    tab = set_course().open_tab("/course")
    tab.press_in(css(".chain > li:nth-child(3) > button"), "enter")
    tab.press("up")
    tab.press("enter")
    tab.reload()
    expect tab.texts(css(".step-name p"))
      == ["starting material → amide", "amide → ester", "ester → acid"]
  })
}

test "students and assistants read the course, but can't change it" with scenarios, test_tabs {
  play(() => {
    link = copy chain(set_course())[0]
    (reader, _) = invited("ann", each(:student, :assistant))
    tab = reader.open_tab("/course")
    expect tab.count(css(".step")) == 3 and tab.count(css("main button")) == 0
    expect tab.texts(css(".step-number, .step h3"))
      == ["1", "Acetylation", "2", "Oxidation", "3", "Esterification"]

    settings = reader.send(Server.course.outline()).settings
    replies = [
      reader.post_call(Server.course.set_settings(Edit.of(settings, settings))),
      reader.post_call(Server.course.add_step(link.details)),
      reader.post_call(Server.course.update_step(link.id, Edit.of(link.details, link.details))),
      reader.post_call(Server.course.move_step(link.id, none)),
      reader.post_call(Server.course.remove_step(link.id, Seen.of(link.details))),
    ]
    expect replies.all(reply => reply.contains("Only an instructor can do that."))
  })
}

test "a course has at most 20 steps" with scenarios {
  play(() => {
    (instructor, adding) = (signed_in("admin"), Server.course.add_step(step("A", "b", 1, 1, 0)))
    for _ in 0..20 { instructor.send(adding) }
    expect instructor.send(adding) fails e and e.message == "A course can have up to 20 steps."
  })
}

test "work is accepted after its lab day has passed" with scenarios {
  play(() => {
    lab = open_lab()
    replan(lab.instructor, 1, details => { details.day = time.Date.parse("2027-01-04") })
    complete(lab, 1, 1_500, 900)
    expect anns_report(lab).current == 1
  })
}

// ## The issue

test "an issue that's lowered again stays raised only for a notebook that changed meanwhile"
    with scenarios, test_tabs {
  play(() => {
    (lab, (hal, _)) = (open_lab(), invited("hal"))
    set_issue(lab, 3_000)
    expect hal.open_tab("/").is_visible("From 1,000 mg to 3,000 mg.")
    weigh(lab.ann, 1, 1_000, none)
    cancel_latest(lab, 1)

    set_issue(lab, 2_000)
    expect weigh(hal, 1, 2_001, none) fails e and e.message == "You only have 2,000 mg to use."
    weigh(lab.ann, 1, 3_000, none)
  })
}
