// Proves that what's in a student's notebook or history makes no difference to what a classmate or
// a stranger is sent. Nothing calls this code.
import calls { CallError }
import error
import server/backend { User }
import server/private_rows { Private }
import ./access
import ./account { Me }
import ./class { Overview }
import ./course { Outline }
import ./event { Event }
import ./history { Line }
import ./home { Home }
import ./notebook { Notebook }
import ./notebooks { Opened }
import ./roles { Role }
import ./state { State }

// Each query that takes `db`, with its arguments. Add a case for each new one.
pub type Query = me | overview | outline | home | notebook(id: Text) | history(id: Text)

type Reply =
  | me(Me)
  | overview(Overview)
  | outline(Outline)
  | home(Home)
  | notebook(Opened)
  | history(List<Line>)
  | refused(CallError)
  | failed(error.Error)

fn answer(db: State, user: User, query: Query) -> Reply {
  match query {
    :me => :me(account.me(user, db))
    :overview => :overview(class.overview(user, db))
    :outline => :outline(course.outline(user, db))
    :home => :home(home.screen(user, db))
    :notebook(id) => :notebook(notebooks.of_student(user, db, id))
    :history(id) => :history(history.of_student(user, db, id))
  }
}

// A refusal can give a secret away too.
fn reply_to(db: State, user: User, query: Query) -> Reply fails nothing {
  answer(db, user, query) catch refusal {
    match refusal {
      CallError(reason) => Reply.refused(reason)
      error.Error(reason) => Reply.failed(reason)
    }
  }
}

fn history_of(db: State, user: User) -> List<Event> fails nothing {
  access.read_history(db, user, user.id) catch _ { [] }
}

// This doesn't ask access.stet, or a mistake there would change the rule along with the code.
fn is_outsider(user: User, student_id: Str) -> Bool {
  user.id != student_id and user.role <= Role.student.rank()
}

pub fn hides_notebook(
  edit db: State,
  user: User,
  query: Query,
  student_id: Text,
  other: Notebook,
) -> ProofOnly<Bool> fails nothing {
  claim result

  if not is_outsider(user, student_id) { return proof_only(true) }
  before = reply_to(db, user, query)
  db.put_notebook(student_id, other)
  after = reply_to(db, user, query)
  proof_only(identical(before, after))
}

pub fn hides_history(
  edit db: State,
  user: User,
  query: Query,
  student_id: Text,
  position: Int,
  other: Event,
) -> ProofOnly<Bool> fails nothing {
  claim result

  if not is_outsider(user, student_id) { return proof_only(true) }
  before = reply_to(db, user, query)
  own_history = history_of(db, user)
  db.history.put((student_id, position), Private(student_id, other))

  // A notebook's screens read the user's own history, for what they may cancel and what's locked.
  own_history_after = history_of(db, user)
  prove identical(own_history, own_history_after)
  prove every step: Int {
    every run: Int {
      db.has_confirmation(user.id, step, run) == (old db).has_confirmation(user.id, step, run)
    }
  }

  after = reply_to(db, user, query)
  prove if query is :home { identical(before, after) }
  proof_only(identical(before, after))
}
