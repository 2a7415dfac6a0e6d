// Opening what an older release saved.
import test_tabs { css }
import server/scenarios { wait }
import ../share/amounts { Targets }
import ./course
import ./helpers/accounts { id_of, signed_in }
import ./helpers/courses { replan, step }
import ./helpers/lab {
  Lab, anns_locks, anns_report, confirm_latest, correct_latest, remove_step, send_back_latest,
  weigh,
}
import ./helpers/refusals { locked_by_step_2, step_2_stays }
import ./helpers/server { play_on }

// A release in which a cancel still undid its locks saved these files. They come from two scenes,
// which differ only in the log and its end.
const old_marker: [u8] = embed "../test/old_store/state.0"
const old_repeats: [u8] = embed "../test/old_store/state.repeats"

// Cy's and Di's 1,000 mg each gave 900 mg, and each started step 2 with 800 mg and cancelled it.
// Tom then sent Di's step 1 back. Gus has started step 1 with 1,500 mg.
const old_log: [u8] = embed "../test/old_store/state.1"
const old_end: [u8] = embed "../test/old_store/state.end"

// Cy finished two steps and cancelled the third, which the instructor then removed.
const removed_step_log: [u8] = embed "../test/old_store/removed_step.1"
const removed_step_end: [u8] = embed "../test/old_store/removed_step.end"

fn play_on_old_store(log: [u8], end: [u8], scene: fn()) {
  files: [(Str, [u8])] = [
    ("data/state.0", old_marker),
    ("data/state.1", log),
    ("data/state.end", end),
    ("data/state.repeats", old_repeats),
  ]

  play_on(files, () => {
    wait(168h)  // Every scene uses the same idempotency keys, so the saved ones have to expire.
    scene()
  })
}

// This student has Ann's place in it.
fn old_lab_of(name: Str) -> Lab {
  instructor = signed_in("admin")
  Lab { instructor, tom: signed_in("tom"), ann: signed_in(name), ann_id: id_of(instructor, name) }
}

test "an older release's cancel locks a run, but lets one that was sent back be finished"
    with scenarios {
  play_on_old_store(old_log, old_end, () => {
    (cy, di) = (old_lab_of("cy"), old_lab_of("di"))
    expect send_back_latest(cy, 1) fails e and e.message == locked_by_step_2
    expect remove_step(cy, 2) fails e and e.message == step_2_stays

    correct_latest(di, 1, 1_000, 550)
    expect anns_locks(di)[0][0] is none
    send_back_latest(di, 1)
    correct_latest(di, 1, 1_000, 500)
    confirm_latest(di, 1)
    expect anns_report(di).steps[1].available == 500
    expect send_back_latest(di, 1) fails e and e.message == locked_by_step_2
  })
}

test "a course opens from which an older release removed a cancelled step"
    with scenarios, test_tabs {
  play_on_old_store(removed_step_log, removed_step_end, () => {
    cy = old_lab_of("cy")
    tab = cy.instructor.open_tab("/course")
    expect tab.texts(css(".step h3")) == ["Acetylation", "Oxidation"]
    expect tab.count(css("[aria-label^='Remove']")) == 0 and anns_report(cy).stage is :finished
    cy.instructor.send(Server.course.add_step(step("Hydrolysis", "acid", 300, 360, 2)))
    weigh(cy.ann, 3, 300, none)
  })
}

test "a run that an older release saved keeps the minimum that it started under" with scenarios {
  play_on_old_store(old_log, old_end, () => {
    gus = old_lab_of("gus")
    replan(gus.instructor, 1, details => {
      details.targets = Targets { minimum: 1_800, best_yield: 2_400 }
    })

    correct_latest(gus, 1, 1_500, 900)
    expect correct_latest(gus, 1, 1_000, 1_333) succeeds
  })
}
