// Labs in which some work has been done, for scenes to start from.
import ../own_yield { Batch }
import ./accounts { invited }
import ./lab {
  Lab, allow_runs, anns_report, complete, complete_again, confirm_as, open_lab, top_up, weigh,
}

// Ann has made 619 mg, and the second step needs 800.
pub fn lab_with_ann_short() -> Lab {
  lab = open_lab()
  complete(lab, 1, 1_500, 619)
  lab
}

pub fn lab_with_two_top_ups() -> Lab {
  lab = lab_with_ann_short()
  top_up(lab, 2, 250)
  complete(lab, 2, 800, 200)
  top_up(lab, 3, 100)
  complete(lab, 3, 300, 330)
  lab
}

// Every step allows 2 runs, and Ann has had her first run of step 1 confirmed.
pub fn lab_after_one_run(used: Int, recovered: Int) -> Lab {
  lab = open_lab()
  for number in 1..=3 { allow_runs(lab, number, 2) }
  complete(lab, 1, used, recovered)
  lab
}

// Ann has run each of the first two steps twice, with a top-up for each second run.
pub fn lab_with_two_pools() -> Lab {
  lab = lab_after_one_run(1_500, 1_000)
  top_up(lab, 1, 500, run: 2)
  complete_again(lab, 1, 1_000, 900)
  expect anns_report(lab).product == Batch { total: 1_900, own: 1_450 }
  complete(lab, 2, 1_200, 200)
  expect anns_report(lab).steps[1].available == 700
  top_up(lab, 2, 100, run: 2)
  complete_again(lab, 2, 800, 560)
  lab
}

// Ann has finished, and has 500 mg left for the last step.
pub fn lab_with_ann_finished() -> Lab {
  lab = lab_after_one_run(2_000, 2_400)
  complete(lab, 2, 1_600, 1_000)
  complete(lab, 3, 500, 400)
  lab
}

// Ann has finished, Bo and Cy are short for the second step, and Di's first isn't confirmed.
pub fn lab_of_four() -> Lab {
  lab = lab_with_two_top_ups()
  for (name, recovered) in [("bo", 700), ("cy", 750)] {
    (student, id) = invited(name)
    weigh(student, 1, 1_000, recovered)
    confirm_as(lab.tom, id, 1)
  }

  weigh(invited("di").0, 1, 1_000, 1_200)
  lab
}
