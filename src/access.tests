import calls { Edit }
import server/access_test { Customer }
import server/scenarios { TestClient, anonymous }
import server/two_worlds
import ./account { joined, signed_in }
import ./bench
import ./course { chain, set_course }
import ./notebook { Figures }
import ./main { play }
import ./people { id_of, invited }
import ./review { complete, entry, open_lab }
import ./stockroom { ask, top_up }

// This fails if a user can see or change what's another's, or use what's only for staff. It finds
// each export by itself.
test "each route keeps users apart" with scenarios {
  set_time_limit(5m)
  access_test.run(play_with_course, set_up_users, [
    :shared("/_calls/account/join"),
    :shared("/_calls/reset/*"),
    :shared("/_calls/course/outline"),
  ])
}

// The test above lets a `:shared` route send anything. This one plays a scene twice, changing only
// a secret, and fails if any route then sends an outsider something different.
test "only staff can tell what a member's email address is" with scenarios {
  set_time_limit(5m)
  two_worlds.run(play, worlds => {
    (admin, (bo, _)) = (signed_in("admin"), invited("bo"))
    _ = worlds.secretly_either(
      owner: admin,
      outsiders: [bo, anonymous()],
      () => admin.post_call(Server.people.invite("Ann", "ann@example.com", :student)),
      () => admin.post_call(Server.people.invite("Ann", "amy@example.com", :student)),
    )
  })
}

test "no classmate or stranger can tell what's in a notebook" with scenarios {
  set_time_limit(5m)
  two_worlds.run(play, worlds => {
    (lab, (bo, bo_id)) = (open_lab(), invited("bo"))
    _ = worlds.secretly(owner: lab.ann, outsiders: [copy bo, joined("mal")], () => {
      complete(lab, 1, 1_500, 619)
      top_up(lab, 2, 181)
      lab.ann.post_call(Server.bench.start_step(chain(lab.ann)[1].id, Figures {
        used: 800,
        recovered: none,
      }))
    })

    fill_notebook("bo", bo, bo_id)
  })
}

// List what a lower role may use after `except`, so that a route that's added later is refused too.
const giving_roles = """
  /_calls/people/* except /_calls/people/list /_calls/people/invite /_calls/people/withdraw
  /_calls/people/set_disabled /_calls/people/enroll /_calls/people/rename
  """

const planning = "/_calls/sample/* /_calls/course/* except /_calls/course/outline"

fn play_with_course(scene: fn()) {
  play(() => {
    _ = set_course()
    scene()
  })
}

// This is called for each of two users, on one server. If the test can't make an export work, it
// prints a line to add here, and a release waits for that.
fn set_up_users(name: Str) -> Customer {
  ((user, user_id), signed_out, admin) = (invited(name), joined("old-{name}"), signed_in("admin"))
  expect signed_out.post("/_calls/sign_out", "").status() == 204
  ((helper, _), (leaver, leaver_id)) =
    (invited("helper-{name}", :assistant), invited("left-{name}", :assistant))
  admin.send(Server.people.invite("new-{name}", "new-{name}@example.com", :student))
  admin.send(Server.people.withdraw(id_of(admin, "new-{name}")))
  fill_notebook(name, user, user_id)
  Customer {
    people: [user],
    staff: [copy admin, copy helper],  // They may see every user's data.
    staff_only: [
      "/_calls/people/*",
      "/_calls/class/*",
      "/_calls/marks_sheet/*",
      "/_calls/review/*",
      "/_calls/stockroom/*",
      planning,
    ],
    refused: [(signed_out, "/_calls/account/me"), (helper, giving_roles), (helper, planning)],
    leavers: [(leaver, admin.new_call(Server.people.set_disabled(leaver_id, true)))],
  }
}

// A leak is recognized by the student's name, so their notes have that.
fn fill_notebook(name: Str, student: TestClient, id: Str) {
  figures = Figures { used: 1_000, recovered: 700, note: "{name}'s crystals" }
  student.send(Server.bench.start_step(chain(student)[0].id, figures))
  _ = student.send(Server.bench.correct(chain(student)[0].id, Edit.of(figures, Figures {
    ..figures,
    recovered: 710,
  })))

  signed_in("admin").send(Server.review.confirm(entry(student, id, 1)))
  ask(student, 2, 100)
}
