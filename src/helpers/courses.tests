// The course that most tests use.
import calls { Edit }
import server/scenarios { TestClient }
import ../../share/amounts { Price, Targets }
import ../../share/plan { Details, Link }
import ../course
import ./accounts { signed_in }

pub fn step(title: Str, product: Str, minimum: Int, best_yield: Int, price: Price) -> Details {
  Details { title, product, day: none, targets: Targets { minimum, best_yield }, price }
}

// Sets the course that most scenes use, in which everyone is issued 2,000 mg. Returns the
// instructor.
pub fn set_course() -> TestClient {
  instructor = signed_in("admin")
  instructor.send(Server.course.add_step(step("Acetylation", "amide", 1_000, 1_200, 1)))
  instructor.send(Server.course.add_step(step("Oxidation", "acid", 800, 600, 1.5)))
  instructor.send(Server.course.add_step(step("Esterification", "ester", 300, 360, 2)))
  instructor
}

pub fn chain(reader: TestClient) -> List<Link> { reader.send(Server.course.outline()).chain }

// Changes the details of the step that has this number.
pub fn replan(instructor: TestClient, number: Int, change: fn(edit Details)) {
  link = copy chain(instructor)[number - 1]
  var details = copy link.details
  change(edit details)
  _ = instructor.send(Server.course.update_step(link.id, Edit.of(link.details, details)))
}
