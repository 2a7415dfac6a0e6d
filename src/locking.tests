// What a cancelled run leaves locked. Every step allows 2 runs here. As in runs.tests, a step is
// given by its number and a run by its position.
import calls { Seen }
import test_tabs { css }
import server/scenarios { kill, start, wait }
import ./account { signed_in }
import ./bench { weigh }
import ./cancelling { cancel_latest }
import ./course { chain, step }
import ./main { play, play_on }
import ./people { id_of }
import ./review { Lab, anns_locks, complete, entry, open_lab }
import ./runs {
  allow_runs, set_issue, anns_report, complete_again, confirm_latest, correct_run,
  lab_after_one_run, send_back_latest, weigh_again,
}
import ./class

pub const drawn_on = "Step 2 has drawn on this weighing, so it can't change."
pub const run_again = "Run 2 has been started, so this weighing can't change."
const reached = "Students have reached step 2, so it has to stay where it is."

pub fn remove_step(lab: Lab, number: Int) {
  link = copy chain(lab.instructor)[number - 1]
  lab.instructor.send(Server.course.remove_step(link.id, Seen.of(link.details)))
}

test "a cancelled step locks the run that it drew on, but not one that's made afterwards"
    with scenarios, test_tabs {
  play(() => {
    lab = lab_after_one_run(1_000, 900)
    sending_back = Server.review.send_back(entry(lab.tom, lab.ann_id, 1), "Still damp.")
    weigh(lab.ann, 2, 800, 100)
    cancel_latest(lab, 2)
    expect lab.tom.send(sending_back) fails e and e.message == drawn_on
    kill()
    start([])
    expect lab.instructor.send(sending_back) fails e and e.message == drawn_on

    (ann, tom) = (lab.ann.open_tab("/"), lab.tom.open_tab("/students/{lab.ann_id}"))
    expect ann.texts(css(".steps .badge")) == ["Locked"]
    expect ann.count(css(".badge[data-tip^='A later step']")) == 1
    expect tom.texts(css(".steps .badge")) == ["Locked"] and tom.count(css(".now button")) == 0

    complete_again(lab, 1, 1_000, 700)
    tom.reload()
    expect tom.texts(css(".steps .badge")) == ["Locked", "Confirmed"]
    tom.click("Send back to ann")
    tom.type("Reason", "Still damp.")
    tom.click("Send it back")
    correct_run(lab, 1, 1_000, 650)
    confirm_latest(lab, 1)
    ann.reload()
    expect ann.is_visible("There's 1,550 mg of amide, and this step needs 800 mg.")
    expect ann.texts(css(".steps .badge")) == ["Locked", "Confirmed"]
    expect lab.tom.send(sending_back) fails e and e.message == run_again
  })
}

test "a cancelled run locks the run before it, and a cancelled step keeps its place"
    with scenarios, test_tabs {
  play(() => {
    lab = lab_after_one_run(1_000, 900)
    weigh_again(lab, 1, 1_000, none)
    cancel_latest(lab, 1)
    expect send_back_latest(lab, 1) fails e and e.message == run_again
    expect correct_run(lab, 0, 1_000, 500) fails e and e.message == run_again
    expect cancel_latest(lab, 1) fails e and e.message.contains("has been confirmed")
    expect lab.ann.open_tab("/").count(css(".badge[data-tip^='A later run']")) == 1

    weigh(lab.ann, 2, 900, none)
    cancel_latest(lab, 2)
    links = chain(lab.ann)
    for moving in [
      Server.course.move_step(links[1].id, none),
      Server.course.move_step(links[2].id, links[1].id),
    ] {
      expect lab.instructor.send(moving) fails e and e.message == reached
    }

    expect remove_step(lab, 2) fails e and e.message == reached
    tab = lab.instructor.open_tab("/course")
    expect tab.count(css("[aria-label^='Remove']")) == 1
    tab.click("Remove Esterification")
    tab.click("Remove")
    expect chain(lab.ann) == links[..2]
  })
}

// ## What was saved while a cancel still undid its locks

// That release saved these files in two scenes, which differ only in the log and its end.
const old_marker: [u8] = embed "../test/old_store/state.0"
const old_repeats: [u8] = embed "../test/old_store/state.repeats"

// Cy's and Di's 1,000 mg each gave 900 mg, and each started step 2 with 800 mg and cancelled it.
// Tom then sent Di's step 1 back. Gus has started step 1 with 1,500 mg.
pub const old_log: [u8] = embed "../test/old_store/state.1"
pub const old_end: [u8] = embed "../test/old_store/state.end"

// Cy finished two steps and cancelled the third, which the instructor then removed.
const removed_step_log: [u8] = embed "../test/old_store/removed_step.1"
const removed_step_end: [u8] = embed "../test/old_store/removed_step.end"

pub fn play_on_old_store(log: [u8], end: [u8], scene: fn()) {
  files: [(Str, [u8])] = [
    ("data/state.0", old_marker),
    ("data/state.1", log),
    ("data/state.end", end),
    ("data/state.repeats", old_repeats),
  ]

  play_on(files, () => {
    wait(168h)  // Every scene uses the same idempotency keys, so the saved ones have to expire.
    scene()
  })
}

// This student has Ann's place in it.
pub fn old_lab_of(name: Str) -> Lab {
  instructor = signed_in("admin")
  Lab { instructor, tom: signed_in("tom"), ann: signed_in(name), ann_id: id_of(instructor, name) }
}

test "a saved cancel locks too, but lets a weighing that was sent back be finished" with scenarios {
  play_on_old_store(old_log, old_end, () => {
    (cy, di) = (old_lab_of("cy"), old_lab_of("di"))
    expect send_back_latest(cy, 1) fails e and e.message == drawn_on
    expect remove_step(cy, 2) fails e and e.message == reached

    correct_run(di, 0, 1_000, 550)
    expect anns_locks(di)[0][0] is none
    send_back_latest(di, 1)
    correct_run(di, 0, 1_000, 500)
    confirm_latest(di, 1)
    expect anns_report(di).steps[1].available == 500
    expect send_back_latest(di, 1) fails e and e.message == drawn_on
  })
}

test "a course still opens whose cancelled step has already been removed"
    with scenarios, test_tabs {
  play_on_old_store(removed_step_log, removed_step_end, () => {
    cy = old_lab_of("cy")
    tab = cy.instructor.open_tab("/course")
    expect tab.texts(css(".step h3")) == ["Acetylation", "Oxidation"]
    expect tab.count(css("[aria-label^='Remove']")) == 0 and anns_report(cy).stage is :finished
    cy.instructor.send(Server.course.add_step(step("Hydrolysis", "acid", 300, 360, 2)))
    weigh(cy.ann, 3, 300, none)
  })
}

test "the first cancel after a run names its lock" with scenarios, test_tabs {
  play(() => {
    lab = lab_after_one_run(1_000, 900)
    weigh_again(lab, 1, 1_000, none)
    cancel_latest(lab, 1)
    weigh(lab.ann, 2, 800, none)
    cancel_latest(lab, 2)
    expect send_back_latest(lab, 1) fails e and e.message == run_again

    tom = lab.tom.open_tab("/students/{lab.ann_id}")
    expect tom.texts(css(".decisions p"))
      == ["It's locked, since a later run or step was started and then cancelled."]
    expect tom.attribute(css(".steps .badge"), "data-tip")
      == "A later run has locked this, so it can't change."
  })
}

test "a cancelled third run locks the second, but not the one that takes its place" with scenarios {
  play(() => {
    lab = open_lab()
    set_issue(lab, 3_000)
    allow_runs(lab, 1, 3)
    complete(lab, 1, 1_000, 500)
    complete_again(lab, 1, 1_000, 400)
    weigh_again(lab, 1, 1_000, none, run: 2)
    cancel_latest(lab, 1)
    expect send_back_latest(lab, 1) fails e
      and e.message == "Run 3 has been started, so this weighing can't change."

    weigh_again(lab, 1, 1_000, 300, run: 2)
    confirm_latest(lab, 1)
    expect anns_report(lab).steps[1].available == 1_200
    send_back_latest(lab, 1)
    expect anns_report(lab).product?.total == 900
  })
}

test "a cancelled step keeps its place after its student has left the class" with scenarios {
  play(() => {
    lab = lab_after_one_run(1_000, 900)
    weigh(lab.ann, 2, 800, none)
    cancel_latest(lab, 2)
    lab.tom.send(Server.people.set_disabled(lab.ann_id, true))
    expect lab.tom.send(Server.class.overview()).students.is_empty()
    expect remove_step(lab, 2) fails e and e.message == reached
  })
}
