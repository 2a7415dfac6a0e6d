// The course's chain of steps, which the class reads and an instructor sets.
import server/backend { User }
import ../share/plan { Link, Settings }
import ./access
import ./state { State }

pub data Outline { settings: Settings, chain: List<Link> }

export query outline(user: User, db: State) -> Outline {
  course = access.course(db, user)
  Outline { settings: course.settings, chain: course.chain() }
}
