import test_tabs { BrowserTab, css }
import server/scenarios
import ./bench { weigh }
import ./main { play }
import ./people { invited }
import ./review { Lab, entry }
import ./stockroom { lab_with_two_top_ups }

// Ann has finished, Bo and Cy are short for the second step, and Di's first isn't confirmed.
pub fn lab_of_four() -> Lab {
  lab = lab_with_two_top_ups()
  for (name, recovered) in [("bo", 700), ("cy", 750)] {
    (student, id) = invited(name)
    weigh(student, 1, 1_000, recovered)
    lab.tom.send(Server.review.confirm(entry(lab.tom, id, 1)))
  }

  weigh(invited("di").0, 1, 1_000, 1_200)
  lab
}

// Both tables have six cells after the one that names the row.
fn rows(tab: BrowserTab, table: Str) -> List<Text> {
  tab.texts(css("{table} td:not(:first-child)")).chunks(6).map(row => row.join(" | "))
}

test "the class screen adds up each student and each step" with scenarios, test_tabs {
  play(() => {
    tab = lab_of_four().tom.open_tab("/class")
    expect tab.texts(css(".students td a")) == ["bo", "cy", "di", "ann"]
    expect rows(tab, ".students") == [
      "Short |  | 100 mg | 700 mg | 700 mg | 0.00",
      "Short |  | 50 mg | 750 mg | 750 mg | 0.00",
      "To be confirmed |  | – | – | – | 0.00",
      "Finished |  | – | 330 mg | 169 mg | 5.75",
    ]
    expect Progress.all.map(it => tab.count(css(".pips .{it.name}"))) == [6, 1, 3, 2]
    expect rows(tab, ".steps") == [
      "starting material | 3 | 49% | – | 0 | –",
      "amide | 1 | 33% | 250 mg | 2 | 150 mg",
      "acid | 1 | 92% | 100 mg | 0 | –",
    ]
  })
}

test "only staff see the class, and a disabled student leaves it until they return" with scenarios {
  play(() => {
    lab = lab_with_two_top_ups()
    expect lab.ann.send(Server.class.overview()) fails e and e.kind is :forbidden
    lab.tom.send(Server.people.set_disabled(lab.ann_id, true))
    expect lab.tom.send(Server.class.overview()).students.is_empty()
    lab.tom.send(Server.people.set_disabled(lab.ann_id, false))
    expect lab.tom.send(Server.class.overview()).students[0].marks_lost == 5.75
  })
}
