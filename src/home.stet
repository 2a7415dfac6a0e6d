// What each kind of person sees first.
import server/backend { User }
import ./access
import ./entries { Entry }
import ./history
import ./notebooks { Opened }
import ./queue { Queue }
import ./state { State }

pub type Home = waiting | student(opened: Opened, cancellable: Entry?) | staff(Queue)

export query screen(user: User, db: State) -> Home {
  if access.may_review(user) { return :staff(queue.gather(db, user)) }
  if access.is_waiting(db, user.id, user.role) { return :waiting }
  opened = notebooks.open(db, user, user.id)
  :student(opened, cancellable_run(db, user, opened))
}

// The run that the student is working on, unless it has ever been confirmed.
fn cancellable_run(db: State, user: User, opened: Opened) -> Entry? {
  entry = try opened.latest
  if entry.weighing.review is :confirmed { return none }
  if history.was_ever_confirmed(db, user, entry) { none } else { entry }
}
