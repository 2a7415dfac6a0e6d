// Loading and removing the sample class, with which an instructor can try the app.
import calls
import time
import server/backend { Tx, User }
import ../share/amounts { Targets }
import ../share/plan { Course, Details, Step }
import ./access
import ./sample_data { Experiment, this_week }
import ./sample_work { Term }
import ./state { State, Student }

export mutation load(user: User, edit db: State, edit tx: Tx) {
  access.check_may_plan(user)
  if not db.course.steps.is_empty() {
    fail calls.invalid("The sample class can only be loaded into a course with no steps.")
  }

  db.course = sample_course(edit tx)
  for number, story in sample_data.stories {
    invariant every key: Text {
      if (old db).students.row(key) is none and db.students.row(key) is some(student) {
        student.is_sample
      } else {
        identical(db.notebooks.row(key), (old db).notebooks.row(key))
          and db.students.row(key) == (old db).students.row(key)
      }
    }

    id = tx.new_id()
    term = sample_work.act_out(story, db.course, id, user.id, tx.now - 12m - 3m * number)
    add_student(edit db, id, story.name, term)
  }
}

// The steps stay, since real students may have begun them.
export mutation remove(user: User, edit db: State) {
  access.check_may_plan(user)
  for id in db.students.all().keys() {
    invariant every key: Text {
      is_gone(old db, db, key)
        or (db.students.row(key) == (old db).students.row(key)
          and identical(db.notebooks.row(key), (old db).notebooks.row(key)))
    }

    invariant every key: (Text, Int) {
      is_gone(old db, db, key.0) or identical(db.history.row(key), (old db).history.row(key))
    }

    if not db.is_sample(id) { continue }
    db.students.remove(id)
    db.names.remove(id)
    db.notebooks.remove(id)
    _ = db.history.remove_range(:under(id))
  }
}

spec fn is_gone(before: State, after: State, id: Text) -> Bool {
  before.students.row(id)?.is_sample == true and after.students.row(id) is none
}

fn sample_course(edit tx: Tx) -> Course {
  var course = Course { settings: sample_data.settings }
  for week, experiment in Experiment.all {
    details = Details {
      title: experiment.title,
      product: experiment.product,
      day: time.date(tx.now).plus_days(7 * (week - this_week)),
      targets: Targets { minimum: experiment.minimum, best_yield: experiment.best_yield },
      price: experiment.price,
      runs_allowed: experiment.runs_allowed,
    }

    course.steps.push(Step { id: tx.new_id(), details })
  }

  course
}

fn add_student(edit db: State, id: Str, name: Str, term: Term) {
  db.students.insert(id, Student { is_sample: true })
  db.names.insert(id, name)
  db.put_notebook(id, term.book)
  for event in term.events { db.add_event(id, event) }
}
