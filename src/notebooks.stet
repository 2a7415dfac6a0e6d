// Reading a notebook, as its student or as staff.
import server/backend { User }
import ./access
import ./account
import ./report { Report, report_on }
import ./state { State }

pub data Opened { student_id: Text, name: Text, course: Text, report: Report }

export query of_student(user: User, db: State, student_id: Text) -> Opened {
  open(db, user, student_id)
}

pub fn open(db: State, user: User, student_id: Str) -> Opened {
  book = access.read_notebook(db, user, student_id)
  course = access.course(db, user)
  Opened {
    student_id,
    name: account.name_of(db, student_id),
    course: course.settings.title,
    report: report_on(book, course.chain()),
  }
}

pub fn open_all(db: State, user: User) -> List<Opened> {
  access.class_list(db, user).map(id => open(db, user, id))
}
