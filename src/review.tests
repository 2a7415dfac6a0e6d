import test_tabs { css }
import server/scenarios
import ./bench
import ./notebook { Figures }
import ./people
import ./helpers/accounts { invited }
import ./helpers/courses { chain }
import ./helpers/lab {
  anns_history, ask, confirm_latest, correct_latest, entry, open_lab, send_back_latest, top_up,
  weigh,
}
import ./helpers/openings { lab_with_ann_short }
import ./helpers/server { play }

test "staff confirm what's on the balance, top-up and all" with scenarios, test_tabs {
  play(() => {
    lab = lab_with_ann_short()
    top_up(lab, 2, 250)
    figures = Figures { used: 840, recovered: 315, note: "White needles" }
    lab.ann.send(Server.bench.start_step(chain(lab.ann)[1].id, figures))
    tab = lab.tom.open_tab("/")
    cells = tab.texts(css(".weighings td"))
    expect cells[1].starts_with("2. Oxidation") and cells[1].ends_with("“White needles”")
    expect cells[3..6] == ["840 mg", "315 mg", "50%"]
    tab.click("Confirm ann")
    expect tab.is_visible("Confirm 315 mg for ann?")
    expect tab.is_visible("It was made from 840 mg, in step 2.")
  })
}

test "no student confirms or sends back a weighing" with scenarios {
  play(() => {
    lab = open_lab()
    weigh(lab.ann, 1, 1_500, 900)
    seen = entry(lab.ann, lab.ann_id, 1)
    for student in [copy lab.ann, invited("bo").0] {
      expect student.send(Server.review.confirm(seen)) fails e
        and e.message == "Only staff can do that."
      expect student.send(Server.review.send_back(seen, "No.")) fails e and e.kind is :forbidden
    }
  })
}

test "a student who is made an assistant can't confirm their own weighing" with scenarios {
  play(() => {
    lab = open_lab()
    weigh(lab.ann, 1, 1_500, 900)
    confirming = Server.review.confirm(entry(lab.ann, lab.ann_id, 1))
    lab.instructor.send(Server.people.set_role(lab.ann_id, :assistant))
    expect lab.ann.send(confirming) fails e and e.message.contains("your own")
    expect lab.tom.send(confirming) fails e and e.message == "They're no longer in the class."
    lab.instructor.send(Server.people.set_role(lab.ann_id, :student))
    lab.tom.send(confirming)
  })
}

test "a decision that has been made already is refused, and adds nothing to the history"
    with scenarios {
  play(() => {
    lab = open_lab()
    weigh(lab.ann, 1, 1_000, 900)
    send_back_latest(lab, 1)
    expect send_back_latest(lab, 1) fails e
      and e.message == "That weighing has already been sent back."
    expect ask(lab.ann, 1, 100) fails e and e.message == "You've already started this step."

    correct_latest(lab, 1, 1_000, 850)
    confirm_latest(lab, 1)
    expect confirm_latest(lab, 1) fails e
      and e.message == "That weighing has already been confirmed."
    expect anns_history(lab).size == 4
  })
}
