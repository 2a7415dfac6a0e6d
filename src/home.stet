// What each kind of person sees first.
import server/backend { User }
import ./access
import ./notebooks { Opened }
import ./queue { Queue }
import ./state { State }

pub type Home = waiting | student(Opened) | staff(Queue)

export query screen(user: User, db: State) -> Home {
  if access.may_review(user) { return :staff(queue.gather(db, user)) }
  if access.is_waiting(db, user.id, user.role) { return :waiting }
  :student(notebooks.open(db, user, user.id))
}
