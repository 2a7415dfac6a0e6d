// Who may see and do what. Queries and mutations get their rows from these functions, and don't
// test the user themselves.
import calls
import server/backend { Staff, Tx, User }
import server/members { Member }
import server/private_rows { Reader }
import ../share/plan { Course }
import ./event { Event, daily_lines }
import ./ledger
import ./notebook { Notebook }
import ./roles
import ./state { State }

// Anyone can create an account, so having one isn't enough to see anything.
pub fn is_waiting(db: State, id: Str, rank: Int) -> Bool {
  not roles.is_staff(rank) and not db.students.has(id)
}

pub fn course(db: State, user: User) -> Course {
  if is_waiting(db, user.id, user.role) { fail calls.forbidden("You haven't been enrolled yet.") }
  db.course
}

pub fn may_plan(user: User) -> Bool { roles.is_instructor(user.role) }
pub fn check_may_plan(user: User) { roles.check_instructor(user.role) }

// ## Notebooks

// This is the only way for a query or a mutation to look inside a notebook or its history.
pub fn reader_for(db: State, user: User, student_id: Str) -> Reader {
  claim if succeeds {
    result.owner == user.id or user.role >= roles.Role.assistant.rank()
  }

  may_read = student_id == user.id or roles.is_staff(user.role)
  if not (may_read and db.has_notebook(student_id)) {
    fail calls.not_found("There's no such notebook.")
  }

  private_rows.read_as(student_id)
}

pub fn read_notebook(db: State, user: User, student_id: Str) -> Notebook {
  claim if succeeds { identical(result, db.current_notebook(student_id)) }

  reader = reader_for(db, user, student_id)
  var book = Notebook {}
  if db.notebooks.get(student_id) is some(stored) {
    book = stored.read(reader) else panic("a notebook is kept under its owner")
  }

  book.receive_issue(db.course.issue())
  book
}

pub fn read_history(db: State, user: User, student_id: Str) -> List<Event> {
  reader = reader_for(db, user, student_id)
  List.filled_by(db.history.count_under(student_id), position => {
    stored = db.history.get((student_id, position)) else panic("a history has no gaps")
    copy stored.read(reader) else panic("an event is kept under its owner")
  })
}

// The notebook that the user may write in.
pub fn own_notebook(db: State, user: User, tx: Tx) -> Notebook {
  claim if succeeds { identical(result, db.current_notebook(user.id)) }
  claim if user.id == tx.user_id { succeeds == db.may_write(user.id, tx.now) }

  if not db.students.has(user.id) {
    fail calls.forbidden("Only an enrolled student can do that.")
  }

  check_daily_limit(db, user, tx)
  read_notebook(db, user, user.id)
}

// The notebook in which the user may cancel a run of this student's.
pub fn notebook_to_cancel_in(db: State, user: User, tx: Tx, student_id: Str) -> Notebook {
  if student_id != user.id {
    fail calls.forbidden("Only its own student can cancel a run.")
  }

  own_notebook(db, user, tx)
}

fn check_daily_limit(db: State, user: User, tx: Tx) {
  reader = reader_for(db, user, tx.user_id)
  earlier = db.history.get((tx.user_id, db.history.count_under(tx.user_id) - daily_lines))
  if earlier?.read(reader) is some(event) and tx.now - event.at < 24h {
    fail calls.invalid("Your notebook has had {daily_lines} changes in a day. Try again tomorrow.")
  }
}

pub fn may_review(user: User) -> Bool { roles.is_staff(user.role) }

// The server passes a mutation the same person twice, but a proof has to be told that.
pub spec fn is_caller(user: User, tx: Tx) -> Bool { user.id == tx.user_id and user.role == tx.role }

// Staff decide for anyone in the class but themselves.
pub spec fn may_decide(db: State, user: User, student_id: Text) -> Bool {
  user.role >= roles.Role.assistant.rank() and student_id != user.id and db.students.has(student_id)
}

// A notebook in which the user may confirm weighings and answer requests. This goes by `tx`, since
// that's who the rules hold to account.
pub fn notebook_to_review(db: State, user: User, tx: Tx, student_id: Str) -> Notebook {
  roles.check_staff(tx.role)
  if student_id == tx.user_id {
    fail calls.forbidden("Someone else has to check your own work.")
  }

  if not db.students.has(student_id) { fail calls.not_found("They're no longer in the class.") }
  read_notebook(db, user, student_id)
}

// The ids of the students who are enrolled.
pub fn class_list(db: State, user: User) -> List<Text> {
  roles.check_staff(user.role)
  db.students.all().keys()
}

// How many steps anyone has reached, counting students who have left and may return.
pub fn steps_reached(db: State, user: User) -> Int {
  claim if succeeds {
    every id: Text { ledger.stays_within(db.saved_notebook(id), result) }
  }

  claim if succeeds {
    every id: Text {
      db.notebooks.row(id) is none or db.has_no_cancel_from_step(id, result)
    }
  }

  check_may_plan(user)
  db.notebooks.all().keys().map(id => steps_reached_by(db, user, id)).max() else 0
}

// A cancelled run counts, though only the history has it.
fn steps_reached_by(db: State, user: User, student_id: Str) -> Int {
  claim if succeeds { ledger.stays_within(db.saved_notebook(student_id), result) }
  claim if succeeds { db.has_no_cancel_from_step(student_id, result) }

  cancelled = read_history(db, user, student_id)
    .map(event => if event.action is :cancelled { event.step + 1 } else { 0 })
  max(read_notebook(db, user, student_id).steps_reached(), cancelled.max() else 0)
}

// ## People

pub fn may_change(staff: Staff, member: Member) -> Bool {
  member.role < staff.role or (roles.is_instructor(staff.role) and member.id != staff.id)
}

// Students can't rename themselves, since staff go by the name when they confirm a weighing.
pub fn may_rename(staff: Staff, member: Member) -> Bool {
  member.id == staff.id or may_change(staff, member)
}
