import test_tabs
import server/scenarios
import ./account { signed_in }
import ./main { play }

test "a new course has no steps" with scenarios, test_tabs {
  play(() => {
    expect signed_in("admin").open_tab("/course").is_visible("The course has no steps yet.")
  })
}
