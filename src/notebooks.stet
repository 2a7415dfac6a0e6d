// Reading a notebook, as its student or as staff.
import server/backend { User }
import ./access
import ./account
import ./entries { Entry }
import ./locks
import ./notebook { Lock }
import ./report { Report, report_on }
import ./state { State }

// One student's notebook, for its own screen. `latest` is the last run that was started, and
// `locks[step][run]` is the lock on each run, if it has one.
pub data Opened {
  student_id: Text,
  name: Text,
  course: Text,
  report: Report,
  latest: Entry?,
  locks: List<List<Lock?>>,
}

// A student in a list of the class. No list shows locks, and reading every history to find them
// would take three times as long.
pub data Listed { student_id: Text, name: Text, report: Report }

export query of_student(user: User, db: State, student_id: Text) -> Opened {
  open(db, user, student_id)
}

pub fn open(db: State, user: User, student_id: Str) -> Opened {
  book = access.read_notebook(db, user, student_id)
  course = access.course(db, user)
  report = report_on(book, course.chain())
  Opened {
    student_id,
    name: account.name_of(db, student_id),
    course: course.settings.title,
    latest: entries.latest(student_id, report),
    locks: locks.on_every_run(db, user, student_id, book),
    report,
  }
}

pub fn list_class(db: State, user: User) -> List<Listed> {
  ids = access.class_list(db, user)
  chain = access.course(db, user).chain()
  ids.map(student_id => Listed {
    student_id,
    name: account.name_of(db, student_id),
    report: report_on(access.read_notebook(db, user, student_id), chain),
  })
}
