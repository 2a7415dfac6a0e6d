// Scenes run the real main on a simulated network, disk and clock. Those here are about the app as
// a whole. The others are filed by subject, and what they share is in helpers/.
import test_tabs { css }
import server/scenarios { anonymous }
import ./home
import ./helpers/openings { lab_with_two_top_ups }
import ./helpers/server { play }

test "the server starts with no settings and no data" with scenarios {
  scenarios.run(main, () => {
    expect anonymous().send(Server.home.screen()) fails e and e.kind is :signed_out
  })
}

test "Tab reaches everything that has a tooltip, on each screen" with scenarios, test_tabs {
  play(() => {
    lab = lab_with_two_top_ups()
    tab = lab.instructor.open_tab("/")
    for address in ["/", "/class", "/course", "/people", "/account", "/students/{lab.ann_id}"] {
      tab.visit(address)
      expect tab.count(css("[data-tip]:not(a):not(button):not([tabindex='0'])")) == 0
    }
  })
}
