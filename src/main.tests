// Scenes run the real main on a simulated network, disk and clock. Those here are about the app as
// a whole. The others are filed by subject, and what they share is in helpers/.
import test_tabs { BrowserTab, css, open_tab }
import server/scenarios { anonymous, checkpoint, wait }
import ./home
import ./helpers/accounts { mailed_code, sign_in_by_form, signed_in }
import ./helpers/openings { lab_with_two_top_ups }
import ./helpers/server { play }

test "the server starts with no settings and no data" with scenarios {
  scenarios.run(main, () => {
    expect anonymous().send(Server.home.screen()) fails e and e.kind is :signed_out
  })
}

test "Tab reaches everything that has a tooltip, on each screen" with scenarios, test_tabs {
  play(() => {
    lab = lab_with_two_top_ups()
    tab = lab.instructor.open_tab("/")
    for address in ["/", "/class", "/course", "/people", "/account", "/students/{lab.ann_id}"] {
      tab.visit(address)
      expect tab.count(css("[data-tip]:not(a):not(button):not([tabindex='0'])")) == 0
    }
  })
}

test "the example in README.md runs as it's written" with scenarios, test_tabs {
  play(() => {
    instructor = signed_in("admin").open_tab("/")
    instructor.click("Course")
    for (title, product, minimum, best_yield, price) in [
      ("Acetylation", "amide", "1000", "1200", "1"),
      ("Oxidation", "acid", "800", "600", "1.5"),
    ] {
      instructor.click("Add a step")
      instructor.type("Experiment", title)
      instructor.type("Product", product)
      instructor.type("Minimum to start", minimum)
      instructor.type("Best possible yield", best_yield)
      instructor.type("Marks per 100 mg of top-up", price)
      instructor.click("Add")
    }

    expect instructor.is_visible("Everyone starts with 2,000 mg of starting material.")
    since = checkpoint()
    instructor.click("People")
    instructor.click("Invite someone")
    instructor.type("Their name", "Ann")
    instructor.type("Their email", "ann@example.com")
    instructor.click("Invite")
    ann = open_tab("/reset#{mailed_code("ann", since)}", browser: "private")
    ann.type("Password", "her-own-password")
    ann.click("Set password")
    ann.click("Sign in with it")
    sign_in_by_form(ann, "ann", "her-own-password")

    log_weighing(ann, "1000", "600")
    expect ann.is_visible("1,000 mg gave 600 mg, which is 50% of the best possible.")
    instructor.click("Queue")
    decide(instructor, "Confirm Ann", "Confirm weighing")
    expect ann.is_visible("200 mg short")
    expect ann.is_visible("The smallest top-up that would do is 200 mg, for 3.00 marks.")

    ann.click("Ask for a top-up")
    decide(instructor, "Grant Ann", "Grant top-up")
    expect ann.is_visible("Enough to continue")
    expect ann.is_visible("There's 800 mg of amide, and this step needs 800 mg.")

    log_weighing(ann, "800", "500")
    decide(instructor, "Confirm Ann", "Confirm weighing")
    expect ann.texts(css(".stats dd")) == ["2 of 2", "500 mg", "375 mg", "3.00"]
  })
}

fn log_weighing(tab: BrowserTab, used: Str, recovered: Str) {
  tab.type("Used", used)
  tab.type("Recovered", recovered)
  tab.click("Log weighing")
}

// Each person's page takes a moment to follow the other's change.
fn decide(tab: BrowserTab, opener: Str, accept: Str) {
  wait(15s)
  tab.click(opener)
  tab.click(accept)
  wait(15s)
}
