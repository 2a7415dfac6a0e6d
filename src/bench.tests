import calls { Seen }
import server/scenarios { TestClient }
import ../share/amounts { Milligrams }
import ./account { joined }
import ./course { chain, set_course }
import ./main { play }
import ./notebooks
import ./people { invited }

// Starts the step that has this number.
pub fn weigh(student: TestClient, number: Int, used: Int, recovered: Milligrams?) {
  student.send(Server.bench.start_step(chain(student)[number - 1].id, Figures { used, recovered }))
}

test "a student logs a step once, and only the one that they've reached" with scenarios {
  play(() => {
    (_, (ann, ann_id)) = (set_course(), invited("ann"))
    expect weigh(ann, 2, 800, 500) fails e and e.message == "Step 1 has to be confirmed first."
    weigh(ann, 1, 1_500, 900)
    expect weigh(ann, 1, 1_500, 950) fails e and e.message.contains("already logged")
    expect ann.send(Server.notebooks.of_student(ann_id)).report.stage is :awaiting_confirmation
  })
}

test "only an enrolled student has a notebook, and only they and staff can read it" with scenarios {
  play(() => {
    (instructor, (_, ann_id), stranger) = (set_course(), invited("ann"), joined("mal"))
    starting =
      Server.bench.start_step(chain(instructor)[0].id, Figures { used: 1_000, recovered: 1 })
    expect stranger.send(starting) fails e and e.kind is :forbidden
    expect instructor.send(starting) fails e and e.kind is :forbidden

    reading = Server.notebooks.of_student(ann_id)
    expect instructor.send(reading).name == "ann"
    expect stranger.send(reading) fails e and e.kind is :not_found
    expect invited("bo").0.send(reading) fails e and e.kind is :not_found
  })
}

test "a step that a student has reached keeps its place" with scenarios {
  play(() => {
    instructor = set_course()
    weigh(invited("ann").0, 1, 1_000, none)
    links = chain(instructor)
    replies = [
      instructor.post_call(Server.course.remove_step(links[0].id, Seen.of(links[0].details))),
      instructor.post_call(Server.course.move_step(links[0].id, none)),
      instructor.post_call(Server.course.move_step(links[2].id, links[0].id)),
    ]
    expect replies.all(reply => reply.contains("Students have reached step 1"))
    instructor.send(Server.course.move_step(links[2].id, links[1].id))
  })
}
