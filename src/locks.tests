// What starting a run holds for good, even if it's cancelled: the runs before it, and its step's
// place in the chain.
import calls { Edit, Seen }
import test_tabs { css }
import server/scenarios { kill, start }
import ./bench
import ./class
import ./course
import ./notebook { Figures }
import ./people
import ./review
import ./helpers/accounts { invited }
import ./helpers/courses { chain, set_course }
import ./helpers/lab {
  allow_runs, anns_report, cancel_latest, complete, complete_again, confirm_latest, correct_latest,
  entry, open_lab, remove_step, send_back_latest, set_issue, weigh, weigh_again,
}
import ./helpers/openings { lab_after_one_run }
import ./helpers/refusals { locked_by_run_2, locked_by_step_2, step_2_stays }
import ./helpers/server { play }

test "nobody can change a weighing once the next step has started" with scenarios {
  play(() => {
    lab = open_lab()
    complete(lab, 1, 1_500, 900)
    first = entry(lab.tom, lab.ann_id, 1)
    change = Edit.of(first.value.weighing.figures, Figures { used: 1_500, recovered: 1_000 })
    correcting = Server.bench.correct(chain(lab.ann)[0].id, 0, change)
    expect lab.ann.send(correcting) fails e and e.message.contains("has been confirmed")

    weigh(lab.ann, 2, 800, none)
    expect lab.ann.send(correcting) fails e and e.message.contains("Step 2 has drawn on")
    expect lab.instructor.send(Server.review.send_back(first, "Damp.")) fails e
      and e.message.contains("Step 2 has drawn on")
  })
}

test "a cancelled step locks the run that it drew on, but not one that's made afterwards"
    with scenarios, test_tabs {
  play(() => {
    lab = lab_after_one_run(1_000, 900)
    sending_back = Server.review.send_back(entry(lab.tom, lab.ann_id, 1), "Still damp.")
    weigh(lab.ann, 2, 800, 100)
    cancel_latest(lab, 2)
    expect lab.tom.send(sending_back) fails e and e.message == locked_by_step_2
    kill()
    start([])
    expect lab.instructor.send(sending_back) fails e and e.message == locked_by_step_2

    (ann, tom) = (lab.ann.open_tab("/"), lab.tom.open_tab("/students/{lab.ann_id}"))
    expect ann.texts(css(".steps .badge")) == ["Locked"]
    expect ann.count(css(".badge[data-tip^='A later step']")) == 1
    expect tom.texts(css(".steps .badge")) == ["Locked"] and tom.count(css(".now button")) == 0

    complete_again(lab, 1, 1_000, 700)
    tom.reload()
    expect tom.texts(css(".steps .badge")) == ["Locked", "Confirmed"]
    tom.click("Send back to ann")
    tom.type("Reason", "Still damp.")
    tom.click("Send it back")
    correct_latest(lab, 1, 1_000, 650)
    confirm_latest(lab, 1)
    ann.reload()
    expect ann.is_visible("There's 1,550 mg of amide, and this step needs 800 mg.")
    expect ann.texts(css(".steps .badge")) == ["Locked", "Confirmed"]
    expect lab.tom.send(sending_back) fails e and e.message == locked_by_run_2
  })
}

test "a cancelled run locks the run before it, and a cancelled step keeps its place"
    with scenarios, test_tabs {
  play(() => {
    lab = lab_after_one_run(1_000, 900)
    weigh_again(lab, 1, 1_000, none)
    cancel_latest(lab, 1)
    expect send_back_latest(lab, 1) fails e and e.message == locked_by_run_2
    expect correct_latest(lab, 1, 1_000, 500) fails e and e.message == locked_by_run_2
    expect cancel_latest(lab, 1) fails e and e.message.contains("has been confirmed")
    expect lab.ann.open_tab("/").count(css(".badge[data-tip^='A later run']")) == 1

    weigh(lab.ann, 2, 900, none)
    cancel_latest(lab, 2)
    links = chain(lab.ann)
    for moving in [
      Server.course.move_step(links[1].id, none),
      Server.course.move_step(links[2].id, links[1].id),
    ] {
      expect lab.instructor.send(moving) fails e and e.message == step_2_stays
    }

    expect remove_step(lab, 2) fails e and e.message == step_2_stays
    tab = lab.instructor.open_tab("/course")
    expect tab.count(css("[aria-label^='Remove']")) == 1
    tab.click("Remove Esterification")
    tab.click("Remove")
    expect chain(lab.ann) == links[..2]
  })
}

test "the first cancel after a run names its lock" with scenarios, test_tabs {
  play(() => {
    lab = lab_after_one_run(1_000, 900)
    weigh_again(lab, 1, 1_000, none)
    cancel_latest(lab, 1)
    weigh(lab.ann, 2, 800, none)
    cancel_latest(lab, 2)
    expect send_back_latest(lab, 1) fails e and e.message == locked_by_run_2

    tom = lab.tom.open_tab("/students/{lab.ann_id}")
    expect tom.texts(css(".decisions p"))
      == ["It's locked, since a later run or step was started and then cancelled."]
    expect tom.attribute(css(".steps .badge"), "data-tip")
      == "A later run has locked this, so it can't change."
  })
}

test "a cancelled third run locks the second, but not the one that takes its place" with scenarios {
  play(() => {
    lab = open_lab()
    set_issue(lab, 3_000)
    allow_runs(lab, 1, 3)
    complete(lab, 1, 1_000, 500)
    complete_again(lab, 1, 1_000, 400)
    weigh_again(lab, 1, 1_000, none, run: 3)
    cancel_latest(lab, 1)
    expect send_back_latest(lab, 1) fails e
      and e.message == "Run 3 has been started, so this weighing can't change."

    weigh_again(lab, 1, 1_000, 300, run: 3)
    confirm_latest(lab, 1)
    expect anns_report(lab).steps[1].available == 1_200
    send_back_latest(lab, 1)
    expect anns_report(lab).product?.total == 900
  })
}

// ## Steps that keep their place

test "a step that a student has reached keeps its place" with scenarios {
  play(() => {
    instructor = set_course()
    weigh(invited("ann").0, 1, 1_000, none)
    links = chain(instructor)
    replies = [
      instructor.post_call(Server.course.remove_step(links[0].id, Seen.of(links[0].details))),
      instructor.post_call(Server.course.move_step(links[0].id, none)),
      instructor.post_call(Server.course.move_step(links[2].id, links[0].id)),
    ]
    expect replies.all(reply => reply.contains("Students have reached step 1"))
    expect instructor.send(Server.course.outline()).fixed_steps == 1
    instructor.send(Server.course.move_step(links[2].id, links[1].id))
  })
}

test "a cancelled step keeps its place after its student has left the class" with scenarios {
  play(() => {
    lab = lab_after_one_run(1_000, 900)
    weigh(lab.ann, 2, 800, none)
    cancel_latest(lab, 2)
    lab.tom.send(Server.people.set_disabled(lab.ann_id, true))
    expect lab.tom.send(Server.class.overview()).students.is_empty()
    expect remove_step(lab, 2) fails e and e.message == step_2_stays
  })
}
