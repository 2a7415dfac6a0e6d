// Scenes run the real main on a simulated network, disk and clock. Those here are about what
// happens between people, and when things break. Each feature's own are beside it.
import calls { Edit }
import tasks
import test_tabs { css }
import time
import server/scenarios { anonymous, becomes_true, kill, start, wait }
import ./bench
import ./home
import ./notebook { Figures }
import ./notebooks
import ./review
import ./stockroom
import ./helpers/accounts { invited }
import ./helpers/courses { chain, replan }
import ./helpers/lab {
  Lab, anns_report, anns_slip, ask, complete, entry, open_lab, start_run, weigh,
}
import ./helpers/openings {
  lab_after_one_run, lab_with_ann_short, lab_with_two_pools, lab_with_two_top_ups,
}
import ./helpers/server { play }

test "the server starts with no settings and no data" with scenarios {
  scenarios.run(main, () => {
    expect anonymous().send(Server.home.screen()) fails e and e.kind is :signed_out
  })
}

test "two staff grant the same request at once, and it's charged once" with scenarios {
  play(() => {
    lab = lab_with_ann_short()
    ask(lab.ann, 2, 200)
    (staff, granting) =
      ([copy lab.tom, copy lab.instructor], Server.stockroom.grant(anns_slip(lab)))
    replies = simulate(only: [], () => tasks.map_index(2, i => staff[i].post_call(granting)))
    expect replies.count(reply => reply.status() == 200) == 1
    expect replies.count(reply => reply.contains("already been answered")) == 1
    expect anns_report(lab).marks_lost == 3
  })
}

test "of sending a weighing back and drawing on it at once, just one happens" with scenarios {
  play(() => {
    lab = open_lab()
    complete(lab, 1, 1_500, 900)
    sending_back = Server.review.send_back(entry(lab.tom, lab.ann_id, 1), "Still damp.")
    starting = Server.bench.start_step(chain(lab.ann)[1].id, Figures { used: 900, recovered: none })
    toms_turn = each(0, 1)
    replies = simulate(only: [], () => tasks.map_index(2, turn => {
      if turn == toms_turn { lab.tom.post_call(sending_back) } else { lab.ann.post_call(starting) }
    }))

    expect replies.count(reply => reply.status() == 200) == 1
    expect anns_report(lab).stage
      == if replies[toms_turn].status() == 200 { :sent_back } else { :at_bench }
  })
}

test "of taking a top-up back and using it at once, just one happens" with scenarios {
  play(() => {
    lab = lab_with_ann_short()
    ask(lab.ann, 2, 200)
    slip = anns_slip(lab)
    lab.tom.send(Server.stockroom.grant(slip))
    taking_back = Server.stockroom.take_back(slip)
    starting = Server.bench.start_step(chain(lab.ann)[1].id, Figures { used: 800, recovered: none })
    toms_turn = each(0, 1)
    replies = simulate(only: [], () => tasks.map_index(2, turn => {
      if turn == toms_turn { lab.tom.post_call(taking_back) } else { lab.ann.post_call(starting) }
    }))

    expect replies.count(reply => reply.status() == 200) == 1
    report = anns_report(lab)
    if replies[toms_turn].status() == 200 {
      expect report.stage is :short and report.marks_lost == 0
    } else {
      expect report.stage is :at_bench and report.marks_lost == 3
    }
  })
}

test "of running a step again and anything that rules that out, just one happens" with scenarios {
  play(() => {
    lab = lab_after_one_run(1_000, 900)
    links = chain(lab.ann)
    rerunning = Server.bench.run_again(links[0].id, 1, Figures { used: 1_000, recovered: none })
    going_on = Server.bench.start_step(links[1].id, Figures { used: 900, recovered: none })
    sending_back = Server.review.send_back(entry(lab.tom, lab.ann_id, 1), "Still damp.")
    first = each(0, 1, 2, 3)
    replies = simulate(only: [], () => tasks.map_index(4, turn => match (turn + first) % 4 {
      0 | 1 => lab.ann.post_call(rerunning)
      2 => lab.ann.post_call(going_on)
      else => lab.tom.post_call(sending_back)
    }))

    expect replies.count(reply => reply.status() == 200) == 1
    expect replies.count(reply => reply.status() == 400 or reply.status() == 409) == 3
    winner = replies.find_where(reply => reply.status() == 200) else panic("one was accepted")
    expect anns_report(lab).steps.map(it => it.runs.size) == match (winner + first) % 4 {
      0 | 1 => [2, 0, 0]
      2 => [1, 1, 0]
      else => [1, 0, 0]
    }
  })
}

test "of cancelling a run and confirming, sending back or cancelling it at once, just one happens"
    with scenarios {
  play(() => {
    lab = lab_after_one_run(1_000, 900)
    start_run(lab, 1)
    seen = entry(lab.tom, lab.ann_id, 1)
    first = each(0, 1, 2, 3)
    replies = simulate(only: [], () => tasks.map_index(4, turn => match (turn + first) % 4 {
      0 | 1 => lab.ann.post_call(Server.bench.cancel_run(seen))
      2 => lab.tom.post_call(Server.review.confirm(seen))
      else => lab.instructor.post_call(Server.review.send_back(seen, "Still damp."))
    }))

    expect replies.count(reply => reply.status() == 200) == 1
    winner = replies.find_where(reply => reply.status() == 200) else panic("one was accepted")
    (reason, runs, product) = match (winner + first) % 4 {
      0 | 1 => ("has since been cancelled", 1, 900)
      2 => ("changed_elsewhere", 2, 1_400)
      else => ("changed_elsewhere", 2, 900)
    }

    report = anns_report(lab)
    expect replies.count(reply => reply.contains(reason)) == 3
    expect report.steps[0].runs.size == runs and report.product?.total == product
  })
}

test "two instructors disable each other at once, and one is left" with scenarios {
  play(() => {
    both = [invited("ida", :instructor), invited("jo", :instructor)]
    replies = simulate(only: [], () => tasks.map_index(2, turn => {
      both[turn].0.post_call(Server.people.set_disabled(both[1 - turn].1, true))
    }))

    expect replies.count(reply => reply.status() == 200) == 1
    expect both.count(it => it.0.post_call(Server.people.list()).status() == 200) == 1
  })
}

test "an assistant never confirms a figure that they weren't shown" with scenarios, test_tabs {
  play(() => {
    lab = open_lab()
    weigh(lab.ann, 1, 1_500, 600)
    change =
      Edit.of(Figures { used: 1_500, recovered: 600 }, Figures { used: 1_500, recovered: 1_600 })
    correcting = Server.bench.correct(chain(lab.ann)[0].id, 0, change)
    tab = lab.tom.open_tab("/")
    tab.click("Confirm ann")

    // Ann's change reaches Tom's page while he's being asked, or else overtakes his answer.
    if each(true, false) {
      _ = lab.ann.send(correcting)
      wait(15s)
      tab.click("Confirm weighing")
    } else {
      tab.set_network(:late_request(2s))
      tab.click("Confirm weighing")
      _ = lab.ann.send(correcting)
    }

    expect becomes_true(10s, () => tab.has_text(css("body"), "changed since"))
    expect anns_report(lab).stage is :awaiting_confirmation
  })
}

// Each of these dialogs is opened from a row. Other people's work then moves that row to another
// list, or past the 25 that a table has on a page.
test "a dialog keeps its typing wherever its row goes" with scenarios, test_tabs {
  set_time_limit(2m)
  (address, sort_by, clicks, field): (Str, Str, [Str], Str) = each(
    ("/course", "", ["Edit Esterification"], "Experiment"),
    ("/people", "", ["Manage ann@example.com", "Rename"], "New name"),
    ("/", ".weighings", ["Send back to bo"], "Reason"),
    ("/", ".requests", ["Decline ann"], "Reason"),
  )

  play(() => {
    lab = lab_with_ann_short()
    ask(lab.ann, 2, 181)
    weigh(invited("bo").0, 1, 1_000, 900)
    tab = invited("ida", :instructor).0.open_tab(address)
    if not sort_by.is_empty() { tab.click(css("{sort_by} th button", text: "Student")) }
    for target in clicks { tab.click(target) }
    tab.type(field, "Half typed")

    for number in 0..25 { work_ahead(lab, "a{number}", sort_by == ".requests") }
    wait(15s)
    expect tab.count(css("dialog input")) > 0 and tab.value(field) == "Half typed"
  })
}

// A new student gets to the third step, and waits there for the stockroom or else the balance.
fn work_ahead(lab: Lab, name: Str, asks: Bool) {
  (student, id) = invited(name)
  theirs = Lab { ..lab, ann: copy student, ann_id: id }
  complete(theirs, 1, 1_000, 900)
  complete(theirs, 2, 900, if asks { 200 } else { 400 })
  if asks { ask(student, 3, 100) } else { weigh(student, 3, 400, 300) }
}

test "Tab reaches everything that has a tooltip, on each screen" with scenarios, test_tabs {
  play(() => {
    lab = lab_with_two_top_ups()
    tab = lab.instructor.open_tab("/")
    for address in ["/", "/class", "/course", "/people", "/account", "/students/{lab.ann_id}"] {
      tab.visit(address)
      expect tab.count(css("[data-tip]:not(a):not(button):not([tabindex='0'])")) == 0
    }
  })
}

test "a request is made once, whatever the network does" with scenarios, test_tabs {
  play(() => {
    tab = lab_with_ann_short().ann.open_tab("/")
    tab.set_network(each(:lost_request(1), :lost_reply(1), :repeat(5s)))
    tab.click("Ask for a top-up")
    wait(45s)
    expect tab.is_visible("You asked for 181 mg, at 2.72 marks.")
    expect tab.count(css(".history li")) == 3 and not tab.has_text(css("body"), "already")
  })
}

test "a run is cancelled once, whatever the network does" with scenarios, test_tabs {
  play(() => {
    lab = lab_after_one_run(1_000, 900)
    start_run(lab, 1)
    tab = lab.ann.open_tab("/")
    tab.click("Cancel this run")
    tab.set_network(each(:lost_request(1), :lost_reply(1), :repeat(5s)))
    tab.click("Cancel the run")
    wait(45s)
    expect tab.texts(css(".now h3")) == ["Log step 2", "Log step 1, run 2"]
    expect tab.count(css(".history li")) == 4 and not tab.has_text(css("body"), "since been")
  })
}

test "a grant is saved once, even if the server crashes or its disk fails" with scenarios {
  set_time_limit(5m)
  play(() => {
    lab = lab_with_ann_short()
    ask(lab.ann, 2, 200)
    (tom, granting) =
      (lab.tom.with_header("idempotency-key", "k1"), Server.stockroom.grant(anns_slip(lab)))
    _ = simulate(() => tom.post_call(granting))
    tom.send(granting)
    expect anns_report(lab).marks_lost == 3
  })
}

test "a notebook is the same after a restart" with scenarios {
  play(() => {
    lab = if each(true, false) { lab_with_two_top_ups() } else { lab_with_two_pools() }
    reading = Server.notebooks.of_student(lab.ann_id)
    before = lab.ann.send(reading)
    kill()
    start([])
    expect lab.ann.send(reading) == before
  })
}

test "work is accepted after its lab day has passed" with scenarios {
  play(() => {
    lab = open_lab()
    replan(lab.instructor, 1, details => { details.day = time.Date.parse("2027-01-04") })
    complete(lab, 1, 1_500, 900)
    expect anns_report(lab).current == 1
  })
}
