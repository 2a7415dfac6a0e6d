// Whether the queue fits its window. These need a layout, so they run in Chromium.
import test_tabs { BrowserTab, css }
import server/scenarios
import ./account { signed_in }
import ./main { play }
import ./sample

// The widths at which a button is past the edge of the window, or anything scrolls sideways.
fn widths_that_hide_a_button(tab: BrowserTab, widths: [Int]) -> List<Int> {
  widths.filter(width => {
    tab.resize(width, 1_100)
    tab.bounding_boxes(css("main button")).any(box => box.x < 0.0 or box.x + box.width > F64(width))
      or tab.overflows_horizontally(css("html, .weighings, .requests, td.decision"))
  })
}

test "the sample class's buttons are in view on a phone and a tablet" with scenarios, test_tabs {
  play(() => {
    instructor = signed_in("admin")
    instructor.send(Server.sample.load())
    tab = instructor.open_tab("/")
    expect tab.count(css("td button")) == 10
    expect widths_that_hide_a_button(tab, [360, 768, 820, 900, 1_024]) == []
  })
}
