// Calls that reach the server at the same time.
import tasks
import server/scenarios
import ./bench
import ./notebook { Figures }
import ./people
import ./review
import ./stockroom
import ./helpers/accounts { invited }
import ./helpers/courses { chain }
import ./helpers/lab { anns_report, anns_slip, ask, complete, entry, open_lab, start_run }
import ./helpers/openings { lab_after_one_run, lab_with_ann_short }
import ./helpers/server { play }

test "two staff grant the same request at once, and it's charged once" with scenarios {
  play(() => {
    lab = lab_with_ann_short()
    ask(lab.ann, 2, 200)
    (staff, granting) =
      ([copy lab.tom, copy lab.instructor], Server.stockroom.grant(anns_slip(lab)))
    replies = simulate(only: [], () => tasks.map_index(2, i => staff[i].post_call(granting)))
    expect replies.count(reply => reply.status() == 200) == 1
    expect replies.count(reply => reply.contains("already been answered")) == 1
    expect anns_report(lab).marks_lost == 3
  })
}

test "of sending a weighing back and drawing on it at once, just one happens" with scenarios {
  play(() => {
    lab = open_lab()
    complete(lab, 1, 1_500, 900)
    sending_back = Server.review.send_back(entry(lab.tom, lab.ann_id, 1), "Still damp.")
    starting = Server.bench.start_step(chain(lab.ann)[1].id, Figures { used: 900, recovered: none })
    toms_turn = each(0, 1)
    replies = simulate(only: [], () => tasks.map_index(2, turn => {
      if turn == toms_turn { lab.tom.post_call(sending_back) } else { lab.ann.post_call(starting) }
    }))

    expect replies.count(reply => reply.status() == 200) == 1
    expect anns_report(lab).stage
      == if replies[toms_turn].status() == 200 { :sent_back } else { :at_bench }
  })
}

test "of taking a top-up back and using it at once, just one happens" with scenarios {
  play(() => {
    lab = lab_with_ann_short()
    ask(lab.ann, 2, 200)
    slip = anns_slip(lab)
    lab.tom.send(Server.stockroom.grant(slip))
    taking_back = Server.stockroom.take_back(slip)
    starting = Server.bench.start_step(chain(lab.ann)[1].id, Figures { used: 800, recovered: none })
    toms_turn = each(0, 1)
    replies = simulate(only: [], () => tasks.map_index(2, turn => {
      if turn == toms_turn { lab.tom.post_call(taking_back) } else { lab.ann.post_call(starting) }
    }))

    expect replies.count(reply => reply.status() == 200) == 1
    report = anns_report(lab)
    if replies[toms_turn].status() == 200 {
      expect report.stage is :short and report.marks_lost == 0
    } else {
      expect report.stage is :at_bench and report.marks_lost == 3
    }
  })
}

test "of running a step again and anything that rules that out, just one happens" with scenarios {
  play(() => {
    lab = lab_after_one_run(1_000, 900)
    links = chain(lab.ann)
    rerunning = Server.bench.run_again(links[0].id, 1, Figures { used: 1_000, recovered: none })
    going_on = Server.bench.start_step(links[1].id, Figures { used: 900, recovered: none })
    sending_back = Server.review.send_back(entry(lab.tom, lab.ann_id, 1), "Still damp.")
    first = each(0, 1, 2, 3)
    replies = simulate(only: [], () => tasks.map_index(4, turn => match (turn + first) % 4 {
      0 | 1 => lab.ann.post_call(rerunning)
      2 => lab.ann.post_call(going_on)
      else => lab.tom.post_call(sending_back)
    }))

    expect replies.count(reply => reply.status() == 200) == 1
    expect replies.count(reply => reply.status() == 400 or reply.status() == 409) == 3
    winner = replies.find_where(reply => reply.status() == 200) else panic("one was accepted")
    expect anns_report(lab).steps.map(it => it.runs.size) == match (winner + first) % 4 {
      0 | 1 => [2, 0, 0]
      2 => [1, 1, 0]
      else => [1, 0, 0]
    }
  })
}

test "of cancelling a run and confirming, sending back or cancelling it at once, just one happens"
    with scenarios {
  play(() => {
    lab = lab_after_one_run(1_000, 900)
    start_run(lab, 1)
    seen = entry(lab.tom, lab.ann_id, 1)
    first = each(0, 1, 2, 3)
    replies = simulate(only: [], () => tasks.map_index(4, turn => match (turn + first) % 4 {
      0 | 1 => lab.ann.post_call(Server.bench.cancel_run(seen))
      2 => lab.tom.post_call(Server.review.confirm(seen))
      else => lab.instructor.post_call(Server.review.send_back(seen, "Still damp."))
    }))

    expect replies.count(reply => reply.status() == 200) == 1
    winner = replies.find_where(reply => reply.status() == 200) else panic("one was accepted")
    (reason, runs, product) = match (winner + first) % 4 {
      0 | 1 => ("has since been cancelled", 1, 900)
      2 => ("changed_elsewhere", 2, 1_400)
      else => ("changed_elsewhere", 2, 900)
    }

    report = anns_report(lab)
    expect replies.count(reply => reply.contains(reason)) == 3
    expect report.steps[0].runs.size == runs and report.product?.total == product
  })
}

test "two instructors disable each other at once, and one is left" with scenarios {
  play(() => {
    both = [invited("ida", :instructor), invited("jo", :instructor)]
    replies = simulate(only: [], () => tasks.map_index(2, turn => {
      both[turn].0.post_call(Server.people.set_disabled(both[1 - turn].1, true))
    }))

    expect replies.count(reply => reply.status() == 200) == 1
    expect both.count(it => it.0.post_call(Server.people.list()).status() == 200) == 1
  })
}
