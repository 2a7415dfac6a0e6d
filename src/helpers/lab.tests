// A course with its people, and all that they can do in it by a call to the server. A step is given
// by its number and a run by its position, so `run: 1` is the one that screens call run 2.
import calls { Edit, Seen }
import test_tabs { BrowserTab, css }
import server/scenarios { TestClient }
import ../../share/amounts { Milligrams }
import ../../share/plan { RunsAllowed, Settings }
import ../bench { Wanted }
import ../course
import ../entries { Entry }
import ../marks_sheet
import ../notebook { Figures, Lock }
import ../notebooks
import ../report { Report }
import ../review
import ../stockroom { Slip }
import ./accounts { invited }
import ./courses { chain, replan, set_course }

// The people in most scenes. Ann is a student, and Tom is an assistant.
pub data Lab { instructor: TestClient, tom: TestClient, ann: TestClient, ann_id: Text }

pub fn open_lab() -> Lab {
  (instructor, (ann, ann_id)) = (set_course(), invited("ann"))
  Lab { instructor, tom: invited("tom", :assistant).0, ann, ann_id }
}

// ## Reading

pub fn report_of(reader: TestClient, student_id: Str) -> Report {
  reader.send(Server.notebooks.of_student(student_id)).report
}

pub fn anns_report(lab: Lab) -> Report { report_of(lab.ann, lab.ann_id) }

// The lock on each of Ann's runs, step by step.
pub fn anns_locks(lab: Lab) -> List<List<Lock?>> {
  lab.ann.send(Server.notebooks.of_student(lab.ann_id)).locks
}

// The latest weighing of the step that has this number, as it's shown now.
pub fn entry(reader: TestClient, student_id: Str, number: Int) -> Seen<Entry> {
  runs = copy report_of(reader, student_id).steps[number - 1].runs
  work = runs.last() else panic("it isn't logged")
  Seen.of(Entry { student_id, step: number - 1, run: runs.size - 1, weighing: work.weighing })
}

pub fn anns_slip(lab: Lab) -> Seen<Slip> {
  top_up = copy report_of(lab.tom, lab.ann_id).request else panic("she hasn't asked")
  Seen.of(Slip { student_id: lab.ann_id, top_up })
}

pub fn anns_cells(lab: Lab) -> Text {
  lab.tom.send(Server.marks_sheet.as_csv())
    .replace("\"", "")
    .lines()[1]
    .replace("ann,ann@example.com,", "")
}

// ## The course

pub fn allow_runs(lab: Lab, number: Int, runs: RunsAllowed) {
  replan(lab.instructor, number, details => { details.runs_allowed = runs })
}

pub fn set_issue(lab: Lab, issued: Int) {
  settings = lab.instructor.send(Server.course.outline()).settings
  _ = lab.instructor.send(Server.course.set_settings(Edit.of(settings, Settings {
    ..settings,
    issued,
  })))
}

pub fn remove_step(lab: Lab, number: Int) {
  link = copy chain(lab.instructor)[number - 1]
  lab.instructor.send(Server.course.remove_step(link.id, Seen.of(link.details)))
}

// ## Weighings

// Starts the step that has this number.
pub fn weigh(student: TestClient, number: Int, used: Int, recovered: Milligrams?) {
  student.send(Server.bench.start_step(chain(student)[number - 1].id, Figures { used, recovered }))
}

pub fn weigh_again(lab: Lab, number: Int, used: Int, recovered: Milligrams?, run: Size = 1) {
  step_id = copy chain(lab.ann)[number - 1].id
  lab.ann.send(Server.bench.run_again(step_id, run, Figures { used, recovered }))
}

// After one run of step 1, Ann logs its second, or else the first of step 2.
pub fn start_run(lab: Lab, number: Int) {
  if number == 1 { weigh_again(lab, 1, 1_000, 500) } else { weigh(lab.ann, 2, 800, 500) }
}

// Ann changes the figures of the latest run of step 1, in a call that names this run.
pub fn correct_run(lab: Lab, run: Size, used: Int, recovered: Milligrams?) {
  saved = entry(lab.ann, lab.ann_id, 1).value.weighing.figures
  change = Edit.of(saved, Figures { used, recovered })
  _ = lab.ann.send(Server.bench.correct(chain(lab.ann)[0].id, run, change))
}

pub fn confirm_latest(lab: Lab, number: Int) {
  lab.tom.send(Server.review.confirm(entry(lab.tom, lab.ann_id, number)))
}

pub fn send_back_latest(lab: Lab, number: Int) {
  lab.tom.send(Server.review.send_back(entry(lab.tom, lab.ann_id, number), "Still damp."))
}

pub fn cancel_latest(lab: Lab, number: Int) {
  lab.ann.send(Server.bench.cancel_run(entry(lab.ann, lab.ann_id, number)))
}

// Ann logs a step, and Tom confirms it.
pub fn complete(lab: Lab, number: Int, used: Int, recovered: Int) {
  weigh(lab.ann, number, used, recovered)
  lab.tom.send(Server.review.confirm(entry(lab.tom, lab.ann_id, number)))
}

pub fn complete_again(lab: Lab, number: Int, used: Int, recovered: Int) {
  weigh_again(lab, number, used, recovered)
  confirm_latest(lab, number)
}

// ## Top-ups

pub fn ask(student: TestClient, number: Int, amount: Int, run: Size = 0) {
  link = copy chain(student)[number - 1]
  student.send(Server.bench.ask_for_top_up(link.id, run, Seen.of(link.details.price), Wanted {
    amount,
  }))
}

// Ann asks for a top-up, and Tom grants it.
pub fn top_up(lab: Lab, number: Int, amount: Int, run: Size = 0) {
  ask(lab.ann, number, amount, run: run)
  lab.tom.send(Server.stockroom.grant(anns_slip(lab)))
}

pub fn take_back(lab: Lab) {
  unused = copy anns_report(lab).unused_top_up else panic("she has no unused top-up")
  lab.tom.send(Server.stockroom.take_back(Seen.of(Slip { student_id: lab.ann_id, top_up: unused })))
}

// ## Forms

// Two forms can have fields with the same label.
pub fn type_in(tab: BrowserTab, form: Str, field: Str, text: Str) {
  tab.type(css("form[aria-label='{form}'] input[aria-label='{field}']"), text)
}
