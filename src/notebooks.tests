// These read the notebook's screen back, and compare it with figures that were worked out by hand.
import test_tabs { css }
import server/scenarios
import ./bench { weigh }
import ./main { play }
import ./people { invited }
import ./review { complete, open_lab }

test "a notebook is empty until the course has a step" with scenarios, test_tabs {
  play(() => {
    expect invited("ann").0
      .open_tab("/")
      .is_visible("The instructor hasn't set the first step yet.")
  })
}

test "a student sees whether they have enough, and the smallest top-up that would do"
    with scenarios, test_tabs {
  play(() => {
    (lab, recovered) = (open_lab(), each(619, 799, 800))
    complete(lab, 1, 1_500, recovered)
    tab = lab.ann.open_tab("/")
    expect tab.is_visible("There's {recovered} mg of amide, and this step needs 800 mg.")
    expect tab.texts(css(".verdict li")) == ["Confirmed product {recovered} mg", "Minimum 800 mg"]
    expect tab.texts(css(".verdict h2, .verdict strong")).join("; ") == match recovered {
      619 => "181 mg short; 181 mg; 2.72 marks"
      799 => "1 mg short; 1 mg; 0.02 marks"
      else => "Enough to continue"
    }
  })
}

test "an unconfirmed product is forecast, but isn't in the totals" with scenarios, test_tabs {
  play(() => {
    lab = open_lab()
    complete(lab, 1, 1_500, 900)
    weigh(lab.ann, 2, 880, 260)
    tab = lab.ann.open_tab("/")
    expect tab.is_visible("880 mg gave 260 mg, which is 39% of the best possible.")
    expect tab.is_visible("Once confirmed, that's 40 mg short for step 3.")
    expect tab.texts(css(".stats dd")) == ["1 of 3", "900 mg", "900 mg", "0.00"]
    expect tab.texts(css(".steps .badge")) == ["Locked", "Unconfirmed"]
  })
}

test "staff confirm the last step from the student's notebook" with scenarios, test_tabs {
  play(() => {
    lab = open_lab()
    complete(lab, 1, 1_500, 900)
    complete(lab, 2, 900, 500)
    weigh(lab.ann, 3, 500, 450)
    tab = lab.tom.open_tab("/")
    tab.click("ann")
    tab.click("Confirm ann")
    tab.click("Confirm weighing")
    expect tab.is_visible("The chain is complete")
    expect tab.texts(css(".stats dd")) == ["3 of 3", "450 mg", "450 mg", "0.00"]
  })
}
