import calls { Edit, Seen }
import test_tabs { BrowserTab, css }
import server/scenarios { becomes_true, wait }
import ../share/plan { Details }
import ./bench { Wanted }
import ./notebook { Figures }
import ./people
import ./sample
import ./helpers/accounts { invited, signed_in }
import ./helpers/courses { chain, replan, step }
import ./helpers/lab { Lab, anns_report, ask, complete, confirm_as, open_lab, weigh }
import ./helpers/openings { lab_with_ann_short }
import ./helpers/server { play }

test "the queue follows the lab, and has each weighed product, oldest first"
    with scenarios, test_tabs {
  play(() => {
    (lab, (bo, _), (cy, _)) = (open_lab(), invited("bo"), invited("cy"))
    tab = lab.tom.open_tab("/")
    expect tab.is_visible("Nobody is waiting at the balance.")
    weigh(bo, 1, 1_000, 1_100)
    wait(10m)
    weigh(cy, 1, 1_000, none)
    weigh(lab.ann, 1, 1_500, 900)
    expect becomes_true(15s, () => tab.texts(css(".weighings td a")) == ["bo", "ann"])
    expect tab.is_visible("Weighings to confirm (2)")
    expect tab.texts(css(".weighings td:nth-child(3)"))[0] == "10 minutes ago"
    expect tab.texts(css(".weighings td:nth-child(4)")) == ["1,000 mg", "1,500 mg"]
    expect tab.texts(css(".weighings td:nth-child(5)")) == ["1,100 mg", "900 mg"]
    expect tab.texts(css(".weighings td:nth-child(6)")) == ["92%", "50%"]

    tab.click("Confirm ann")
    expect tab.is_visible("Confirm 900 mg for ann?")
    tab.click("Confirm weighing")
    expect anns_report(lab).stage is :ready
    tab.click("Send back to bo")
    tab.type("Reason", "Still damp.")
    tab.click("Send it back")
    expect tab.is_visible("Nobody is waiting at the balance.")
  })
}

test "the request that has waited longest is first in the queue" with scenarios, test_tabs {
  play(() => {
    (lab, (bo, bo_id)) = (lab_with_ann_short(), invited("bo"))
    weigh(bo, 1, 1_000, 700)
    confirm_as(lab.tom, bo_id, 1)
    ask(bo, 2, 100)
    scenarios.wait(1m)
    ask(lab.ann, 2, 181)
    tab = lab.tom.open_tab("/")
    expect tab.texts(css(".requests td a")) == ["bo", "ann"]
    expect tab.texts(css(".requests td:nth-child(3)"))[0] == "1 minute ago"
  })
}

// ## Whether it fits its window

// These need a layout, so they run in Chromium.

// The widths at which a button is past the edge of the window, or anything scrolls sideways.
fn widths_that_hide_a_button(tab: BrowserTab, widths: [Int]) -> List<Int> {
  widths.filter(width => {
    tab.resize(width, 1_100)
    tab.bounding_boxes(css("main button")).any(box => box.x < 0.0 or box.x + box.width > F64(width))
      or tab.overflows_horizontally(css("html, .weighings, .requests, td.decision"))
  })
}

test "the queue's buttons are in view on a phone and a tablet, with the sample class"
    with scenarios, test_tabs {
  play(() => {
    instructor = signed_in("admin")
    instructor.send(Server.sample.load())
    tab = instructor.open_tab("/")
    expect tab.count(css("td button")) == 10
    expect widths_that_hide_a_button(tab, [360, 768, 820, 900, 1_024]) == []
  })
}

// Its names, titles and notes are as long as they can be, and its amounts as large.
fn lab_with_widest_rows(word: Str) -> Lab {
  lab = open_lab()
  (title, most) = (word.repeat(60).first_bytes(60), 1_000_000)
  for number in 1..=2 {
    replan(lab.instructor, number, details => {
      details = Details { ..step(title, title, most, most, 100), runs_allowed: 2 }
    })
  }

  (name, note) = (word.repeat(100).first_bytes(100), word.repeat(300).first_bytes(300))
  (bo, bo_id) = invited("bo")
  links = chain(bo)
  bo.send(Server.bench.start_step(links[0].id, Figures { used: most, recovered: most, note }))
  complete(lab, 1, most, 0)
  wanted = Wanted { amount: most, note }
  lab.ann.send(Server.bench.ask_for_top_up(links[0].id, 1, Seen.of(links[0].details.price), wanted))
  _ = lab.tom.send(Server.people.rename(bo_id, Edit.of("bo", name)))
  _ = lab.tom.send(Server.people.rename(lab.ann_id, Edit.of("ann", name)))
  wait(55m)
  lab
}

test "the queue's buttons are in view at any width, whatever is in its rows"
    with scenarios, test_tabs {
  set_time_limit(5m)
  play(() => {
    tab = lab_with_widest_rows(each("W", "Wide words ")).tom.open_tab("/")
    expect tab.count(css("td button")) == 4

    // A table is at its tightest just past a width at which the layout changes.
    widths = List.filled_by(32, at => 369 + at * 32) + [360, 769, 1_024, 1_920]
    expect widths_that_hide_a_button(tab, widths) == []
  })
}
