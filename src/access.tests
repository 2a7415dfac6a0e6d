import calls { Edit, Seen }
import server/access_test { Customer }
import server/scenarios { Reply, TestClient, anonymous }
import server/two_worlds
import ./bench
import ./class
import ./course
import ./entries { Entry }
import ./history
import ./home
import ./marks_sheet
import ./notebook { Figures }
import ./notebooks
import ./people
import ./review
import ./sample
import ./stockroom { Slip }
import ./helpers/accounts { id_of, invited, joined, signed_in }
import ./helpers/books { top_up_for_step, with_product }
import ./helpers/courses { chain, replan, set_course, step }
import ./helpers/lab { anns_slip, ask, complete, confirm_as, entry, open_lab, top_up, weigh }
import ./helpers/openings { lab_with_ann_short }
import ./helpers/server { play }

// This fails if a user can see or change what's another's, or use what's only for staff. It finds
// each export by itself.
test "each route keeps users apart" with scenarios {
  set_time_limit(5m)
  access_test.run(play_with_course, set_up_users, [
    :shared("/_calls/account/join"),
    :shared("/_calls/reset/*"),
    :shared("/_calls/course/outline"),
    // Their waiting requests rule it out, so it's tested next.
    :untested("/_calls/bench/run_again"),
  ])
}

test "running a step again, and cancelling that, keeps users apart" with scenarios {
  set_time_limit(5m)
  access_test.run(play_with_two_runs, set_up_second_run, [
    :shared("/_calls/course/outline"),
    :untested(
      "/_calls/* except /_calls/bench/run_again /_calls/bench/cancel_run /_calls/home/* /_calls/notebooks/* /_calls/history/*"
    ),
  ])
}

// The test above lets a `:shared` route send anything. This one plays a scene twice, changing only
// a secret, and fails if any route then sends an outsider something different.
test "only staff can tell what a member's email address is" with scenarios {
  set_time_limit(5m)
  two_worlds.run(play_with_course, worlds => {
    (admin, (bo, bo_id)) = (signed_in("admin"), invited("bo"))
    _ = worlds.secretly_either(
      owner: admin,
      outsiders: [bo, anonymous()],
      () => admin.post_call(Server.people.invite("Ann", "ann@example.com", :student)),
      () => admin.post_call(Server.people.invite("Ann", "amy@example.com", :student)),
    )

    fill_notebook("bo", bo, bo_id, admin)
    invitee = admin.send(Server.people.list()).first_where(it => it.name == "Ann")?.id
      else panic("not listed")
    for outsider in [copy bo, anonymous()] { pry(outsider, invitee) }
  })
}

test "no classmate or stranger can tell what's in a notebook" with scenarios {
  set_time_limit(5m)
  two_worlds.run(play, worlds => {
    (lab, (bo, bo_id), mal) = (open_lab(), invited("bo"), joined("mal"))
    _ = worlds.secretly(owner: lab.ann, outsiders: [copy bo, copy mal], () => {
      complete(lab, 1, 1_500, 619)
      top_up(lab, 2, 181)
      lab.ann.post_call(Server.bench.start_step(chain(lab.ann)[1].id, Figures {
        used: 800,
        recovered: none,
      }))
    })

    fill_notebook("bo", bo, bo_id, lab.tom)
    for outsider in [copy bo, copy mal] { pry(outsider, lab.ann_id) }
  })
}

// Sends the calls whose arguments two_worlds can't make up, aimed at this student.
fn pry(outsider: TestClient, student_id: Str) {
  weighing =
    Seen.of(Entry { student_id, step: 0, run: 0, weighing: with_product(619).started[0].latest })
  slip = Seen.of(Slip { student_id, top_up: top_up_for_step(1, 181) })
  details = step("A", "b", 1, 1, 0)
  replies = [
    outsider.post_call(Server.review.confirm(weighing)),
    outsider.post_call(Server.review.send_back(weighing, "No.")),
    outsider.post_call(Server.stockroom.grant(slip)),
    outsider.post_call(Server.stockroom.decline(slip, "No.")),
    outsider.post_call(Server.stockroom.take_back(slip)),
    outsider.post_call(Server.bench.withdraw_request(Seen.of(slip.value.top_up))),
    outsider.post_call(Server.bench.run_again(student_id, 1, weighing.value.weighing.figures)),
    outsider.post_call(Server.bench.cancel_run(weighing)),
    outsider.post_call(Server.sample.load()),
    outsider.post_call(Server.course.remove_step(student_id, Seen.of(details))),
    outsider.post_call(Server.course.move_step(student_id, none)),
    outsider.post_call(Server.course.update_step(student_id, Edit.of(details, details))),
  ]
  expect replies.all(reply => 400 <= reply.status() < 500)
}

// The first test can't try this, since it doesn't take an account's id for one of a user's records.
test "staff who are disabled or demoted lose every student's notebook at once" with scenarios {
  play(() => {
    lab = lab_with_ann_short()
    (leaver, leaver_id) = invited("lee", each(:assistant, :instructor))
    (bo, bo_id) = invited("bo")
    weigh(bo, 1, 1_000, 700)
    ask(lab.ann, 2, 181)
    (weighing, slip) = (entry(leaver, bo_id, 1), anns_slip(lab))
    expect reads(leaver, lab.ann_id).all(reply => reply.status() == 200)

    is_disabled = each(true, false)
    if is_disabled {
      lab.instructor.send(Server.people.set_disabled(leaver_id, true))
    } else {
      lab.instructor.send(Server.people.set_role(leaver_id, :student))
    }

    writes: List<Reply> = [
      leaver.post_call(Server.review.confirm(weighing)),
      leaver.post_call(Server.review.send_back(weighing, "No.")),
      leaver.post_call(Server.stockroom.grant(slip)),
      leaver.post_call(Server.stockroom.decline(slip, "No.")),
      leaver.post_call(Server.stockroom.take_back(slip)),
      leaver.post_call(Server.people.rename(lab.ann_id, Edit.of("ann", "Nobody"))),
      leaver.post_call(Server.people.enroll(lab.ann_id)),
      leaver.post_call(Server.people.set_role(lab.ann_id, :assistant)),
      leaver.post_call(Server.people.set_disabled(lab.ann_id, true)),
    ]
    expect writes.all(reply => reply.status() == if is_disabled { 401 } else { 403 })
    expect reads(leaver, lab.ann_id).map(reply => reply.status())
      == if is_disabled { [401, 401, 401, 401, 401] } else { [404, 404, 403, 403, 403] }
    expect not leaver.post_call(Server.home.screen()).contains(lab.ann_id)

    // The calls themselves were good.
    lab.tom.send(Server.review.confirm(weighing))
    lab.tom.send(Server.stockroom.grant(slip))
  })
}

fn reads(reader: TestClient, student_id: Str) -> List<Reply> {
  [
    reader.post_call(Server.notebooks.of_student(student_id)),
    reader.post_call(Server.history.of_student(student_id)),
    reader.post_call(Server.class.overview()),
    reader.post_call(Server.marks_sheet.as_csv()),
    reader.post_call(Server.people.list()),
  ]
}

// List what a lower role may use after `except`, so that a route that's added later is refused too.
const giving_roles = """
  /_calls/people/* except /_calls/people/list /_calls/people/invite /_calls/people/withdraw
  /_calls/people/set_disabled /_calls/people/enroll /_calls/people/rename
  """

const planning = "/_calls/sample/* /_calls/course/* except /_calls/course/outline"

fn play_with_course(scene: fn()) {
  play(() => {
    _ = set_course()
    scene()
  })
}

fn play_with_two_runs(scene: fn()) {
  play(() => {
    replan(set_course(), 1, details => { details.runs_allowed = 2 })
    scene()
  })
}

fn set_up_second_run(name: Str) -> Customer {
  ((user, user_id), admin) = (invited(name), signed_in("admin"))
  weigh(user, 1, 1_000, 700)
  confirm_as(admin, user_id, 1)
  figures = Figures { used: 1_000, recovered: 700, note: "{name}'s crystals" }
  user.send(Server.bench.run_again(chain(user)[0].id, 1, figures))
  user.send(Server.bench.cancel_run(entry(user, user_id, 1)))
  user.send(Server.bench.run_again(chain(user)[0].id, 1, figures))
  Customer { people: [user], staff: [admin] }
}

// This is called for each of two users, on one server. If the test can't make an export work, it
// prints a line to add here, and a release waits for that.
fn set_up_users(name: Str) -> Customer {
  ((user, user_id), signed_out, admin) = (invited(name), joined("old-{name}"), signed_in("admin"))
  expect signed_out.post("/_calls/sign_out", "").status() == 204
  ((helper, _), (leaver, leaver_id)) =
    (invited("helper-{name}", :assistant), invited("left-{name}", :instructor))
  admin.send(Server.people.invite("new-{name}", "new-{name}@example.com", :student))
  invitee_id = id_of(admin, "new-{name}")
  fill_notebook(name, user, user_id, helper)
  admin.send(Server.people.withdraw(invitee_id))  // This only works once, so it has to be last.
  Customer {
    people: [user],
    staff: [copy admin, copy helper],  // They may see every user's data.
    staff_only: [
      "/_calls/people/*",
      "/_calls/class/*",
      "/_calls/marks_sheet/*",
      "/_calls/review/*",
      "/_calls/stockroom/*",
      planning,
    ],
    refused: [(signed_out, "/_calls/account/me"), (helper, giving_roles), (helper, planning)],
    leavers: [(leaver, admin.new_call(Server.people.set_disabled(leaver_id, true)))],
  }
}

// A leak is recognized by the student's name, so their notes have that.
fn fill_notebook(name: Str, student: TestClient, id: Str, staff: TestClient) {
  figures = Figures { used: 1_000, recovered: 700, note: "{name}'s crystals" }
  student.send(Server.bench.start_step(chain(student)[0].id, figures))
  student.send(Server.bench.cancel_run(entry(student, id, 1)))
  student.send(Server.bench.start_step(chain(student)[0].id, figures))
  _ = student.send(Server.bench.correct(chain(student)[0].id, 0, Edit.of(figures, Figures {
    ..figures,
    recovered: 710,
  })))

  confirm_as(staff, id, 1)
  ask(student, 2, 100)
}
