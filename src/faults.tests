// Lost calls, crashes and restarts.
import test_tabs { css }
import server/scenarios { kill, start, wait }
import ./notebooks
import ./stockroom
import ./helpers/lab { anns_report, anns_slip, ask, start_run }
import ./helpers/openings {
  lab_after_one_run, lab_with_ann_short, lab_with_two_pools, lab_with_two_top_ups,
}
import ./helpers/server { play }

test "a request is made once, whatever the network does" with scenarios, test_tabs {
  play(() => {
    tab = lab_with_ann_short().ann.open_tab("/")
    tab.set_network(each(:lost_request(1), :lost_reply(1), :repeat(5s)))
    tab.click("Ask for a top-up")
    wait(45s)
    expect tab.is_visible("You asked for 181 mg, at 2.72 marks.")
    expect tab.count(css(".history li")) == 3 and not tab.has_text(css("body"), "already")
  })
}

test "a run is cancelled once, whatever the network does" with scenarios, test_tabs {
  play(() => {
    lab = lab_after_one_run(1_000, 900)
    start_run(lab, 1)
    tab = lab.ann.open_tab("/")
    tab.click("Cancel this run")
    tab.set_network(each(:lost_request(1), :lost_reply(1), :repeat(5s)))
    tab.click("Cancel the run")
    wait(45s)
    expect tab.texts(css(".now h3")) == ["Log step 2", "Log step 1, run 2"]
    expect tab.count(css(".history li")) == 4 and not tab.has_text(css("body"), "since been")
  })
}

test "a grant is saved once, even if the server crashes or its disk fails" with scenarios {
  set_time_limit(5m)
  play(() => {
    lab = lab_with_ann_short()
    ask(lab.ann, 2, 200)
    (tom, granting) =
      (lab.tom.with_header("idempotency-key", "k1"), Server.stockroom.grant(anns_slip(lab)))
    _ = simulate(() => tom.post_call(granting))
    tom.send(granting)
    expect anns_report(lab).marks_lost == 3
  })
}

test "a notebook is the same after a restart" with scenarios {
  play(() => {
    lab = if each(true, false) { lab_with_two_top_ups() } else { lab_with_two_pools() }
    reading = Server.notebooks.of_student(lab.ann_id)
    before = lab.ann.send(reading)
    kill()
    start([])
    expect lab.ann.send(reading) == before
  })
}
