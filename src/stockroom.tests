import calls { Edit }
import server/scenarios { TestClient }
import ../share/plan { Details }
import ./bench { Wanted, weigh }
import ./course { chain }
import ./main { play }
import ./review { Lab, complete, open_lab, report_of }

// Ann has made 619 mg, and the second step needs 800.
pub fn lab_with_ann_short() -> Lab {
  lab = open_lab()
  complete(lab, 1, 1_500, 619)
  lab
}

pub fn ask(student: TestClient, number: Int, amount: Int) {
  link = copy chain(student)[number - 1]
  student.send(Server.bench.ask_for_top_up(link.id, Seen.of(link.details.price), Wanted { amount }))
}

pub fn anns_slip(lab: Lab) -> Seen<Slip> {
  top_up = copy report_of(lab.tom, lab.ann_id).request else panic("she hasn't asked")
  Seen.of(Slip { student_id: lab.ann_id, top_up })
}

// Ann asks for a top-up, and Tom grants it.
pub fn top_up(lab: Lab, number: Int, amount: Int) {
  ask(lab.ann, number, amount)
  lab.tom.send(Server.stockroom.grant(anns_slip(lab)))
}

test "a student can't grant their own request, or use it before staff do" with scenarios {
  play(() => {
    lab = lab_with_ann_short()
    ask(lab.ann, 2, 181)
    slip = anns_slip(lab)
    expect lab.ann.send(Server.stockroom.grant(slip)) fails e and e.kind is :forbidden
    expect weigh(lab.ann, 2, 800, 400) fails e and e.message == "You only have 619 mg to use."
    lab.tom.send(Server.stockroom.grant(slip))
    expect lab.ann.send(Server.stockroom.take_back(slip)) fails e and e.kind is :forbidden
    weigh(lab.ann, 2, 800, 400)
    expect lab.tom.send(Server.stockroom.take_back(slip)) fails e
      and e.message.contains("already been used")
  })
}

test "a student pays the price that they were shown" with scenarios {
  play(() => {
    lab = lab_with_ann_short()
    link = copy chain(lab.ann)[1]
    ask(lab.ann, 2, 200)
    dearer = Edit.of(link.details, Details { ..link.details, price: 9 })
    _ = lab.instructor.send(Server.course.update_step(link.id, dearer))
    lab.tom.send(Server.stockroom.grant(anns_slip(lab)))
    expect report_of(lab.ann, lab.ann_id).marks_lost == 3

    at_old_price =
      Server.bench.ask_for_top_up(link.id, Seen.of(link.details.price), Wanted { amount: 200 })
    expect lab.ann.send(at_old_price) fails e and e.message.contains("The price has changed.")
  })
}

test "a decision on one request doesn't fall on the one that replaced it" with scenarios {
  play(() => {
    lab = lab_with_ann_short()
    ask(lab.ann, 2, 181)
    slip = anns_slip(lab)
    withdrawing = Server.bench.withdraw_request(Seen.of(slip.value.top_up))
    lab.ann.send(withdrawing)
    expect lab.tom.send(Server.stockroom.grant(slip)) fails e and e.message.contains("withdrawn")

    ask(lab.ann, 2, 800)
    expect lab.tom.send(Server.stockroom.grant(slip)) fails e and e.code == "changed_elsewhere"
    expect lab.tom.send(Server.stockroom.decline(slip, "No.")) fails e
      and e.code == "changed_elsewhere"
    expect lab.ann.send(withdrawing) fails e and e.code == "changed_elsewhere"
    lab.tom.send(Server.stockroom.grant(anns_slip(lab)))
    expect lab.tom.send(Server.stockroom.take_back(slip)) fails e and e.code == "changed_elsewhere"
  })
}
