import test_tabs { css }
import server/scenarios
import ./helpers/accounts { invited, signed_in }
import ./helpers/lab { report_of, weigh }
import ./helpers/server { play }

test "an instructor loads the sample class, works its queue, and removes just its students"
    with scenarios, test_tabs {
  play(() => {
    tab = signed_in("admin").open_tab("/course")
    tab.click("Load a sample class")
    expect tab.count(css(".step")) == 6
    (ann, ann_id) = invited("ann")
    weigh(ann, 1, 1_000, 900)

    tab.click("Queue")
    expect tab.is_visible("Weighings to confirm (4)") and tab.is_visible("Top-up requests (2)")
    tab.click("Confirm Dev Raman")
    tab.click("Confirm weighing")

    tab.click("Course")
    tab.click("Remove the sample students")
    tab.click("Queue")
    expect tab.texts(css("td a")) == ["ann"]
    expect report_of(ann, ann_id).stage is :awaiting_confirmation
  })
}

test "the sample class shows a second run" with scenarios, test_tabs {
  play(() => {
    tab = signed_in("admin").open_tab("/course")
    tab.click("Load a sample class")
    tab.click("Class")
    tab.click("Mei Lin")
    expect tab.texts(css(".steps td:first-child"))[2..]
      == ["3. Chlorination", "3. Chlorination, run 2"]
    expect tab.texts(css(".history div"))[..4] == [
      "Instructor confirmed 983 mg in step 3, run 2.",
      "Mei Lin logged 983 mg from 1,100 mg in step 3, run 2.",
      "Instructor granted 1,075 mg for step 3, run 2, at 8.07 marks.",
      "Mei Lin asked for 1,075 mg for step 3, run 2, at 8.07 marks.",
    ]
  })
}

test "only an instructor loads or removes the sample, and it's loaded once" with scenarios {
  play(() => {
    (instructor, (tom, _)) = (signed_in("admin"), invited("tom", :assistant))
    expect tom.send(Server.sample.load()) fails e and e.kind is :forbidden
    instructor.send(Server.sample.load())
    expect instructor.send(Server.sample.load()) fails e and e.message.contains("no steps")
    expect tom.send(Server.sample.remove()) fails e and e.kind is :forbidden
  })
}
