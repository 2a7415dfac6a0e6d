import test_tabs { BrowserTab, css }
import server/scenarios
import ./marks_sheet
import ./people
import ./helpers/accounts { invited }
import ./helpers/lab { ask, confirm_latest, send_back_as, weigh, weigh_again }
import ./helpers/openings {
  lab_after_one_run, lab_of_four, lab_with_ann_short, lab_with_two_top_ups,
}
import ./helpers/server { play }

// Both tables have six cells after the one that names the row.
fn rows(tab: BrowserTab, table: Str) -> List<Text> {
  tab.texts(css("{table} td:not(:first-child)")).chunks(6).map(row => row.join(" | "))
}

test "the class screen adds up each student and each step" with scenarios, test_tabs {
  play(() => {
    tab = lab_of_four().tom.open_tab("/class")
    expect tab.texts(css(".students td a")) == ["bo", "cy", "di", "ann"]
    expect rows(tab, ".students") == [
      "Short |  | 100 mg | 700 mg | 700 mg | 0.00",
      "Short |  | 50 mg | 750 mg | 750 mg | 0.00",
      "To be confirmed |  | – | – | – | 0.00",
      "Finished |  | – | 330 mg | 169 mg | 5.75",
    ]
    expect Progress.all.map(it => tab.count(css(".pips .{it.name}"))) == [6, 1, 3, 2]
    expect tab.is_visible("Synthesis lab · 4 students")
    expect [0, 1, 2, 3].map(done => tab.count(css(".pips[aria-label='{done} of 3 confirmed']")))
      == [1, 2, 0, 1]
    expect tab.texts(css(".steps td:first-child"))
      == ["1. Acetylation", "2. Oxidation", "3. Esterification"]
    expect rows(tab, ".steps") == [
      "starting material | 3 | 49% | – | 0 | –",
      "amide | 1 | 33% | 250 mg | 2 | 150 mg",
      "acid | 1 | 92% | 100 mg | 0 | –",
    ]
  })
}

test "the class screen names each standing, and counts someone who has asked as short"
    with scenarios, test_tabs {
  play(() => {
    (lab, (bo, bo_id), _) = (lab_with_ann_short(), invited("bo"), invited("di"))
    ask(lab.ann, 2, 250)
    weigh(bo, 1, 1_000, 700)
    send_back_as(lab.tom, bo_id, 1)
    weigh(invited("cy").0, 1, 1_000, none)
    tab = lab.tom.open_tab("/class")
    expect tab.texts(css(".students td .status"))
      == ["Asked for a top-up", "Sent back", "At the bench", "Has enough"]
    expect rows(tab, ".steps")[1] == "amide | 0 | – | – | 1 | 181 mg"

    sheet = lab.tom.send(Server.marks_sheet.as_csv()).replace("\"", "")
    expect sheet.lines()[1..].map(line => Text(line.cut(',').0)) == ["ann", "bo", "cy", "di"]
  })
}

test "only staff see the class, and a disabled student leaves it until they return" with scenarios {
  play(() => {
    lab = lab_with_two_top_ups()
    expect lab.ann.send(Server.class.overview()) fails e and e.kind is :forbidden
    lab.tom.send(Server.people.set_disabled(lab.ann_id, true))
    expect lab.tom.send(Server.class.overview()).students.is_empty()
    lab.tom.send(Server.people.set_disabled(lab.ann_id, false))
    expect lab.tom.send(Server.class.overview()).students[0].marks_lost == 5.75
  })
}

test "the class's recovery counts each run once it's confirmed" with scenarios, test_tabs {
  play(() => {
    lab = lab_after_one_run(1_000, 600)
    weigh_again(lab, 1, 1_000, 700)
    tab = lab.tom.open_tab("/class")
    expect rows(tab, ".students") == ["To be confirmed |  | – | 600 mg | 600 mg | 0.00"]
    expect rows(tab, ".steps")[..2]
      == ["starting material | 0 | 50% | – | 0 | –", "amide | 0 | – | – | 0 | –"]
    expect tab.count(css(".pips .started")) == 1

    confirm_latest(lab, 1)
    tab.reload()
    expect rows(tab, ".students") == ["Has enough |  | – | 1,300 mg | 1,300 mg | 0.00"]
    expect rows(tab, ".steps")[0] == "starting material | 1 | 54% | – | 0 | –"
  })
}

test "the stockroom's forecast leaves out what another run would need" with scenarios, test_tabs {
  play(() => {
    lab = lab_after_one_run(1_500, 600)
    if each(true, false) { ask(lab.ann, 1, 500, run: 2) }
    expect rows(lab.tom.open_tab("/class"), ".steps")[..2]
      == ["starting material | 1 | 33% | – | 0 | –", "amide | 0 | – | – | 1 | 200 mg"]
  })
}
