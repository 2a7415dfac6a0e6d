// Every kind of call as a value, for scenes that make them at random.
import calls { Seen }
import ../../share/amounts { Milligrams }
import ../bench
import ../stockroom { Slip }
import ./courses { replan }
import ./lab {
  Lab, allow_runs, ask, cancel_latest, confirm_latest, correct_latest, report_of, send_back_latest,
  weigh, weigh_again,
}

pub type Move =
  | log
  | confirm
  | send_back
  | ask
  | withdraw
  | grant
  | decline
  | take_back
  | set_minimum
  | run_again
  | ask_for_run
  | set_runs
  | cancel

// Makes the move through the server, if there's anything to make it on. It may be refused.
pub fn make(lab: Lab, move: Move, amount: Int) {
  report = report_of(lab.tom, lab.ann_id)
  current = report.steps.get(report.current) else report.steps[2]
  (link, started) = (current.link, report.steps.count(it => not it.runs.is_empty()))
  slip = (if report.request is none { report.unused_top_up } else { report.request }).map(
    it => Seen.of(Slip { student_id: lab.ann_id, top_up: it })
  )
  last = report.steps[started - 1]
  match move {
    :log => {
      used = max(1, if amount % 2 == 0 { current.available } else { current.limits.least_to_use })
      recovered: Milligrams? = if amount < 50 { none } else { amount }
      if current.runs.is_empty() {
        weigh(lab.ann, link.number, used, recovered)
      } else {
        correct_latest(lab, link.number, used, recovered)
      }
    }
    :confirm => confirm_latest(lab, started)
    :send_back => send_back_latest(lab, started)
    :ask => ask(lab.ann, link.number, max(1, report.shortfall))
    :withdraw => lab.ann.send(Server.bench.withdraw_request(Seen.of(report.request else return)))
    :grant => lab.tom.send(Server.stockroom.grant(slip else return))
    :decline => lab.tom.send(Server.stockroom.decline(slip else return, "No."))
    :take_back => lab.tom.send(Server.stockroom.take_back(slip else return))
    :run_again =>
      weigh_again(lab, started, last.limits.least_to_use, amount, run: last.current_run + 1)
    :ask_for_run => ask(lab.ann, started, max(1, last.shortfall), run: last.current_run + 1)
    :cancel => cancel_latest(lab, started)
    :set_runs => allow_runs(lab, started, 1 + amount % 3)
    :set_minimum => replan(lab.instructor, link.number, details => {
      details.targets.minimum = if amount < 128 { 50 } else { 900 }
    })
  }
}
