// A course with its people, and what they can do in it. These helpers count steps and runs from 1,
// as the screens do. A call to the server that's written out takes positions, from 0.
import calls { Edit, Seen }
import test_tabs { BrowserTab, css }
import server/scenarios { TestClient }
import ../../share/amounts { Milligrams }
import ../../share/plan { RunsAllowed, Settings }
import ../bench { Wanted }
import ../course
import ../entries { Entry }
import ../history { Line }
import ../marks_sheet
import ../notebook { Figures, Lock }
import ../notebooks
import ../report { Report }
import ../review
import ../stockroom { Slip }
import ./accounts { invited }
import ./courses { chain, replan, set_course }

// The people in most scenes. Ann is a student, and Tom is an assistant.
pub data Lab { instructor: TestClient, tom: TestClient, ann: TestClient, ann_id: Text }

pub fn open_lab() -> Lab {
  (instructor, (ann, ann_id)) = (set_course(), invited("ann"))
  Lab { instructor, tom: invited("tom", :assistant).0, ann, ann_id }
}

// ## Reading

pub fn report_of(reader: TestClient, student_id: Str) -> Report {
  reader.send(Server.notebooks.of_student(student_id)).report
}

pub fn anns_report(lab: Lab) -> Report { report_of(lab.ann, lab.ann_id) }

pub fn anns_history(lab: Lab) -> List<Line> { lab.tom.send(Server.history.of_student(lab.ann_id)) }

// The lock on each of Ann's runs, step by step.
pub fn anns_locks(lab: Lab) -> List<List<Lock?>> {
  lab.ann.send(Server.notebooks.of_student(lab.ann_id)).locks
}

// This step's latest run, as it's shown now.
pub fn entry(reader: TestClient, student_id: Str, step: Int) -> Seen<Entry> {
  runs = copy report_of(reader, student_id).steps[step - 1].runs
  work = runs.last() else panic("it isn't logged")
  Seen.of(Entry { student_id, step: step - 1, run: runs.size - 1, weighing: work.weighing })
}

// Her request that's waiting.
pub fn anns_slip(lab: Lab) -> Seen<Slip> {
  top_up = copy report_of(lab.tom, lab.ann_id).request else panic("she hasn't asked")
  Seen.of(Slip { student_id: lab.ann_id, top_up })
}

// Her row of the spreadsheet, from the marks on.
pub fn anns_cells(lab: Lab) -> Text {
  lab.tom.send(Server.marks_sheet.as_csv())
    .replace("\"", "")
    .lines()[1]
    .replace("ann,ann@example.com,", "")
}

// ## The course

pub fn allow_runs(lab: Lab, step: Int, runs: RunsAllowed) {
  replan(lab.instructor, step, details => { details.runs_allowed = runs })
}

pub fn set_issue(lab: Lab, issued: Int) {
  settings = lab.instructor.send(Server.course.outline()).settings
  _ = lab.instructor.send(Server.course.set_settings(Edit.of(settings, Settings {
    ..settings,
    issued,
  })))
}

pub fn remove_step(lab: Lab, step: Int) {
  link = copy chain(lab.instructor)[step - 1]
  lab.instructor.send(Server.course.remove_step(link.id, Seen.of(link.details)))
}

// ## Weighings

// Starts a step's first run.
pub fn weigh(student: TestClient, step: Int, used: Int, recovered: Milligrams?) {
  student.send(Server.bench.start_step(chain(student)[step - 1].id, Figures { used, recovered }))
}

pub fn weigh_again(lab: Lab, step: Int, used: Int, recovered: Milligrams?, run: Int = 2) {
  step_id = copy chain(lab.ann)[step - 1].id
  lab.ann.send(Server.bench.run_again(step_id, run - 1, Figures { used, recovered }))
}

// After one run of step 1, Ann logs its second, or else the first of step 2.
pub fn start_run(lab: Lab, step: Int) {
  if step == 1 { weigh_again(lab, 1, 1_000, 500) } else { weigh(lab.ann, 2, 800, 500) }
}

// Ann changes the figures of this step's latest run.
pub fn correct_latest(lab: Lab, step: Int, used: Int, recovered: Milligrams?) {
  Entry { run, weighing, .. } = entry(lab.ann, lab.ann_id, step).value
  change = Edit.of(weighing.figures, Figures { used, recovered })
  _ = lab.ann.send(Server.bench.correct(chain(lab.ann)[step - 1].id, run, change))
}

pub fn confirm_latest(lab: Lab, step: Int) { confirm_as(lab.tom, lab.ann_id, step) }
pub fn send_back_latest(lab: Lab, step: Int) { send_back_as(lab.tom, lab.ann_id, step) }

// The same two, for people other than Tom and Ann.
pub fn confirm_as(staff: TestClient, student_id: Str, step: Int) {
  staff.send(Server.review.confirm(entry(staff, student_id, step)))
}

pub fn send_back_as(staff: TestClient, student_id: Str, step: Int) {
  staff.send(Server.review.send_back(entry(staff, student_id, step), "Still damp."))
}

pub fn cancel_latest(lab: Lab, step: Int) {
  lab.ann.send(Server.bench.cancel_run(entry(lab.ann, lab.ann_id, step)))
}

// Ann logs a step, and Tom confirms it.
pub fn complete(lab: Lab, step: Int, used: Int, recovered: Int) {
  weigh(lab.ann, step, used, recovered)
  confirm_latest(lab, step)
}

pub fn complete_again(lab: Lab, step: Int, used: Int, recovered: Int) {
  weigh_again(lab, step, used, recovered)
  confirm_latest(lab, step)
}

// ## Top-ups

pub fn ask(student: TestClient, step: Int, amount: Int, run: Int = 1) {
  link = copy chain(student)[step - 1]
  student.send(Server.bench.ask_for_top_up(link.id, run - 1, Seen.of(link.details.price), Wanted {
    amount,
  }))
}

// Ann asks for a top-up, and Tom grants it.
pub fn top_up(lab: Lab, step: Int, amount: Int, run: Int = 1) {
  ask(lab.ann, step, amount, run: run)
  grant_latest(lab)
}

pub fn grant_latest(lab: Lab) { lab.tom.send(Server.stockroom.grant(anns_slip(lab))) }

pub fn decline_latest(lab: Lab, reason: Str) {
  lab.tom.send(Server.stockroom.decline(anns_slip(lab), reason))
}

pub fn withdraw_latest(lab: Lab) {
  lab.ann.send(Server.bench.withdraw_request(Seen.of(anns_slip(lab).value.top_up)))
}

pub fn take_back_latest(lab: Lab) {
  unused = copy anns_report(lab).unused_top_up else panic("she has no unused top-up")
  lab.tom.send(Server.stockroom.take_back(Seen.of(Slip { student_id: lab.ann_id, top_up: unused })))
}

// ## On a page

pub fn cancel_in(tab: BrowserTab) {
  tab.click("Cancel this run")
  tab.click("Cancel the run")
}

// Two forms can have fields with the same label.
pub fn type_in(tab: BrowserTab, form: Str, field: Str, text: Str) {
  tab.type(css("form[aria-label='{form}'] input[aria-label='{field}']"), text)
}
