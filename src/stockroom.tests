import test_tabs { css }
import server/scenarios { becomes_true }
import ./bench { Wanted }
import ./review
import ./helpers/courses { chain, replan }
import ./helpers/lab {
  anns_report, anns_slip, ask, complete, decline_latest, entry, grant_latest, remove_step, top_up,
  weigh,
}
import ./helpers/openings { lab_after_one_run, lab_with_ann_short }
import ./helpers/server { play }

test "a student can't grant their own request, or use it before staff do" with scenarios {
  play(() => {
    lab = lab_with_ann_short()
    ask(lab.ann, 2, 181)
    slip = anns_slip(lab)
    expect lab.ann.send(Server.stockroom.grant(slip)) fails e and e.kind is :forbidden
    expect weigh(lab.ann, 2, 800, 400) fails e and e.message == "You only have 619 mg to use."
    lab.tom.send(Server.stockroom.grant(slip))
    expect lab.ann.send(Server.stockroom.take_back(slip)) fails e and e.kind is :forbidden
    weigh(lab.ann, 2, 800, 400)
    expect lab.tom.send(Server.stockroom.take_back(slip)) fails e
      and e.message.contains("already been used")
  })
}

test "a student pays the price that they were shown" with scenarios {
  play(() => {
    lab = lab_with_ann_short()
    link = copy chain(lab.ann)[1]
    ask(lab.ann, 2, 200)
    replan(lab.instructor, 2, details => { details.price = 9 })
    grant_latest(lab)
    expect anns_report(lab).marks_lost == 3

    at_old_price =
      Server.bench.ask_for_top_up(link.id, 0, Seen.of(link.details.price), Wanted { amount: 200 })
    expect lab.ann.send(at_old_price) fails e and e.message.contains("The price has changed.")
  })
}

test "a decision on one request doesn't fall on the one that replaced it" with scenarios {
  play(() => {
    lab = lab_with_ann_short()
    ask(lab.ann, 2, 181)
    slip = anns_slip(lab)
    withdrawing = Server.bench.withdraw_request(Seen.of(slip.value.top_up))
    lab.ann.send(withdrawing)
    expect lab.tom.send(Server.stockroom.grant(slip)) fails e and e.message.contains("withdrawn")

    ask(lab.ann, 2, 800)
    expect lab.tom.send(Server.stockroom.grant(slip)) fails e and e.code == "changed_elsewhere"
    expect lab.tom.send(Server.stockroom.decline(slip, "No.")) fails e
      and e.code == "changed_elsewhere"
    expect lab.ann.send(withdrawing) fails e and e.code == "changed_elsewhere"
    grant_latest(lab)
    expect lab.tom.send(Server.stockroom.take_back(slip)) fails e and e.code == "changed_elsewhere"
  })
}

test "a top-up has to come back before the product that it made up is weighed again"
    with scenarios {
  play(() => {
    lab = lab_with_ann_short()
    ask(lab.ann, 2, 181)
    slip = anns_slip(lab)
    lab.tom.send(Server.stockroom.grant(slip))

    // Ann now holds 800 mg of amide, all of which the balance would take for her own.
    sending_back = Server.review.send_back(entry(lab.tom, lab.ann_id, 1), "Still damp.")
    expect lab.tom.send(sending_back) fails e
      and e.message == "A top-up rests on this weighing. Take that back first."
    lab.tom.send(Server.stockroom.take_back(slip))
    lab.tom.send(sending_back)
  })
}

test "a top-up comes back only after a newer request is answered, and its step can then go"
    with scenarios, test_tabs {
  play(() => {
    lab = lab_after_one_run(1_000, 600)
    ask(lab.ann, 2, 200)
    slip = anns_slip(lab)
    lab.tom.send(Server.stockroom.grant(slip))
    expect lab.tom.open_tab("/students/{lab.ann_id}")
      .is_visible("The weighing before it can't be sent back while it's out.")

    replan(lab.instructor, 2, details => { details.targets.minimum = 900 })
    ask(lab.ann, 2, 100)
    expect lab.tom.send(Server.stockroom.take_back(slip)) fails e
      and e.message == "Answer their newer request first."
    decline_latest(lab, "No.")
    expect anns_report(lab).marks_lost == 3

    lab.tom.send(Server.stockroom.take_back(slip))
    expect anns_report(lab).marks_lost == 0 and anns_report(lab).shortfall == 300
    remove_step(lab, 2)
    expect chain(lab.ann).map(link => link.details.title) == ["Acetylation", "Esterification"]
  })
}

// ## Through the page

test "a student who is short asks, an assistant grants, and they can go on"
    with scenarios, test_tabs {
  play(() => {
    lab = lab_with_ann_short()
    ann = lab.ann.open_tab("/")
    expect ann.value("Top-up") == "181" and not ann.is_visible("Log weighing")
    expect ann.is_visible("From 181 mg to 800 mg.")
    ann.type("What happened? (optional)", "The paper tore.")
    ann.type("Top-up", "180")
    ann.click("Ask for a top-up")
    expect ann.is_visible("Ask for at least 181 mg and at most 800 mg.")
    ann.type("Top-up", "250")
    expect ann.texts(css(".preview strong")) == ["3.75 marks"]
    ann.click("Ask for a top-up")
    expect ann.is_visible("You asked for 250 mg, at 3.75 marks.")

    tom = lab.tom.open_tab("/students/{lab.ann_id}")
    expect tom.texts(css(".decisions p")) == ["250 mg, at 3.75 marks.", "“The paper tore.”"]
    tom.click("Queue")
    cells = tom.texts(css(".requests td"))
    expect cells[1] == "amide “The paper tore.”" and cells[3..6] == ["181 mg", "250 mg", "3.75"]
    tom.click("Grant ann")
    expect tom.is_visible("Grant 250 mg to ann?") and tom.is_visible("It costs them 3.75 marks.")
    tom.click("Grant top-up")
    expect becomes_true(15s, () => ann.is_visible("Enough to continue"))
    expect ann.is_visible("From 800 mg to 869 mg.")
    expect ann.texts(css(".stats dd")) == ["1 of 3", "619 mg", "619 mg", "3.75"]

    // The gauge holds 955 mg.
    for (part, share) in [("fill-product", "65%"), ("fill-top-up", "26%"), ("gauge-mark", "84%")] {
      expect (ann.attribute(css(".gauge .{part}"), "style") else "").contains(share)
    }
  })
}

test "a request that's declined, withdrawn or taken back costs nothing" with scenarios, test_tabs {
  play(() => {
    lab = lab_with_ann_short()
    ann = lab.ann.open_tab("/")
    ann.click("Ask for a top-up")
    ann.click("Withdraw request")
    ann.click("Ask for a top-up")

    tom = lab.tom.open_tab("/students/{lab.ann_id}")
    tom.click("Decline ann")
    expect tom.is_visible("It's for 181 mg, in step 2.")
    tom.type("Reason", "Try a second crop.")
    tom.click("Decline request")
    expect becomes_true(
      15s,
      () => ann.is_visible("Your last request was declined: “Try a second crop.”"),
    )

    top_up(lab, 2, 181)
    tom.reload()
    tom.click("Take back")
    expect tom.is_visible("Take back 181 mg, and refund 2.72 marks?")
    tom.click("Take it back")
    expect tom.is_visible("181 mg short") and tom.texts(css(".stats dd"))[3] == "0.00"
    expect tom.texts(css(".history div")) == [
      "tom took back 181 mg, and refunded 2.72 marks.",
      "tom granted 181 mg for step 2, at 2.72 marks.",
      "ann asked for 181 mg for step 2, at 2.72 marks.",
      "tom declined the request for step 2: “Try a second crop.”",
      "ann asked for 181 mg for step 2, at 2.72 marks.",
      "ann withdrew the request for step 2.",
    ]
  })
}

test "a second top-up for a step makes up just the rest, at its own price"
    with scenarios, test_tabs {
  play(() => {
    lab = lab_with_ann_short()
    top_up(lab, 2, 200)
    replan(lab.instructor, 2, details => {
      details.targets.minimum = 900
      details.price = 4
    })

    tab = lab.ann.open_tab("/")
    expect tab.texts(css(".verdict h2, .verdict strong")) == ["81 mg short", "81 mg", "3.24 marks"]
    top_up(lab, 2, 81)
    expect lab.tom.open_tab("/students/{lab.ann_id}").is_visible("81 mg, at 3.24 marks.")
    complete(lab, 2, 900, 450)
    tab.reload()
    expect tab.texts(css(".steps td"))[9..]
      == ["281 mg", "6.24", "900 mg", "450 mg", "75%", "309 mg", "Confirmed"]
  })
}
