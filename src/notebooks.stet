// Reading a notebook, as its student or as staff.
import server/backend { User }
import ./access
import ./account
import ./entries { Entry }
import ./history
import ./notebook { Lock, Notebook }
import ./report { Report, report_on }
import ./state { State }

// `latest` is the last run that was started.
pub data Opened { student_id: Text, name: Text, course: Text, report: Report, latest: Entry? }

export query of_student(user: User, db: State, student_id: Text) -> Opened {
  open(db, user, student_id)
}

pub fn open(db: State, user: User, student_id: Str) -> Opened {
  book = access.read_notebook(db, user, student_id)
  present(db, user, student_id, book, history.lock_left_by_cancel(db, user, student_id, book))
}

// These don't show the lock that a cancel leaves on a last run. No list of the class needs it, and
// reading every history would take three times as long.
pub fn open_all(db: State, user: User) -> List<Opened> {
  access.class_list(db, user)
    .map(id => present(db, user, id, access.read_notebook(db, user, id), none))
}

fn present(db: State, user: User, student_id: Str, book: Notebook, last_lock: Lock?) -> Opened {
  course = access.course(db, user)
  report = report_on(book, course.chain(), last_lock: last_lock)
  Opened {
    student_id,
    name: account.name_of(db, student_id),
    course: course.settings.title,
    latest: entries.latest(student_id, report),
    report,
  }
}
