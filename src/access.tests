import calls { Edit, Seen }
import server/access_test { Customer }
import server/request_search
import server/scenarios { TestClient, anonymous }
import server/two_worlds
import ../share/grid { at }
import ./account { joined, signed_in }
import ./chasing
import ./courses { CourseDetails, ShownCourse }
import ./estates
import ./events
import ./main { play }
import ./people { id_of, invited }
import ./village { Village, answering, area, assign, course_on, holdings, seen_event }

// This fails if a landowner can see or change what's another's, or use what's only for planners. It
// finds each export by itself.
test "each route keeps users apart" with scenarios {
  set_time_limit(5m)
  access_test.run(play_with_a_course, set_up_users, [
    :shared("/_calls/account/join"),
    :shared("/_calls/reset/*"),
  ])
}

// A course and its event are the club's, and every owner is told of them, so the two users share
// one. Olli and the spare courses give the search someone to ask, and something to add.
fn play_with_a_course(scene: fn()) {
  play(() => {
    admin = signed_in("admin")
    id = admin.send(Server.events.add("Club day", [admin.send(Server.courses.add(course_on(20)))]))
    village.set_answer_by(admin, id, village.march(2))
    assign(admin, [at("L10")], invited("Olli").1)
    run_an_event(admin)
    for _ in 0..3 { _ = admin.send(Server.courses.add(course_on(20))) }
    scene()
  })
}

test "no request breaks a rule, or makes the server panic" (seed: request_search.Seed)
    with scenarios {
  set_time_limit(5m)
  request_search.run(play_with_a_course, seed, set_up_users)
}

// These play a scene twice, changing only a secret, and fail if any route then sends an outsider
// something different.
test "only planners can tell what a landowner's email address is" with scenarios {
  set_time_limit(5m)
  two_worlds.run(play, worlds => {
    (admin, (bo, _)) = (signed_in("admin"), invited("bo"))
    _ = worlds.secretly_either(
      owner: admin,
      outsiders: [copy bo, anonymous()],
      () => admin.post_call(Server.people.invite("Ann", "ann@example.com", :landowner)),
      () => admin.post_call(Server.people.invite("Ann", "amy@example.com", :landowner)),
    )
    try_writing([bo, anonymous()])
  })
}

test "an owner can't tell why a neighbor closed their land, or what they wrote" with scenarios {
  set_time_limit(5m)
  two_worlds.run(play, worlds => {
    Village { pia, aino, eero, .. } = Village()
    _ = pia.send(Server.courses.add(course_on(10)))
    _ = worlds.secretly_either(
      owner: eero,
      outsiders: [aino, joined("mal"), anonymous()],
      () => eero.post_call(answering(:hunting, area("C1", "C2"), 9, 11, note: "We're away")),
      () => eero.post_call(answering(:crops, area("C1", "C2"), 10, 20, note: "Rye")),
    )
  })
}

test "an owner can't tell where a course goes beyond their own land" with scenarios {
  set_time_limit(5m)
  two_worlds.run(play, worlds => {
    Village { pia, eero, .. } = Village()
    outsiders: List<TestClient> = [eero, joined("mal"), anonymous()]
    _ = worlds.secretly_either(
      owner: pia,
      outsiders: outsiders,
      () => pia.post_call(Server.courses.add(course_on(10))),
      () => pia.post_call(Server.courses.add(CourseDetails {
        ..course_on(10),
        checkpoints: [at("B1"), at("D1")],
      })),
    )

    // If a day's courses were in the order of their checkpoints, this would come between those two.
    relay = CourseDetails { ..course_on(10, "Relay"), checkpoints: area("D1", "E1") }
    _ = pia.send(Server.courses.add(relay))
    try_writing(outsiders)
  })
}

test "an owner can't tell which of a day's courses are in an event" with scenarios {
  set_time_limit(5m)
  two_worlds.run(play, worlds => {
    Village { pia, eero, .. } = Village()
    ids = ["Short", "Long"].map(name => pia.send(Server.courses.add(course_on(10, name))))
    _ = worlds.secretly_either(
      owner: pia,
      outsiders: [eero, joined("mal"), anonymous()],
      () => pia.post_call(Server.events.add("Spring meet", ids)),
      () => pia.post_call(Server.events.add("Spring meet", [copy ids[1]])),
    )
  })
}

test "an owner can't tell whose the land next door is, or whether it's anyone's" with scenarios {
  set_time_limit(5m)
  two_worlds.run(play, worlds => {
    Village { pia, aino, eero_id, .. } = Village()
    outsiders: List<TestClient> = [aino, joined("mal"), anonymous()]
    seen = holdings(pia, area("F1", "F2"))
    _ = worlds.secretly(
      owner: pia,
      outsiders: outsiders,
      () => pia.post_call(Server.estates.assign(seen, eero_id)),
    )
    try_writing(outsiders)
  })
}

// two_worlds can't always make up these calls by itself.
fn try_writing(outsiders: [TestClient]) {
  for outsider in outsiders {
    for squares in [area("C1", "C2"), area("F1", "F2")] {
      _ = outsider.post_call(answering(:closed, squares, 20, 20))
    }

    course = ShownCourse { id: "any", details: course_on(10) }
    _ = outsider.post_call(Server.courses.add(course.details))
    _ = outsider.post_call(Server.courses.change(course.id, Edit.of(course.details, course_on(11))))
    _ = outsider.post_call(Server.courses.delete(Seen.of(course)))
  }
}

// List what a lower role may use after `except`, so that a route that's added later is refused too.
const only_for_admins = """
  /_calls/people/* except /_calls/people/list /_calls/people/invite /_calls/people/withdraw
  /_calls/people/set_disabled
  """

// This is called for each of two users, on one server. If the test can't make an export work, it
// prints a line to add here, and a release waits for that.
fn set_up_users(name: Str) -> Customer {
  (user, signed_out, admin) = (joined(name), joined("old-{name}"), signed_in("admin"))
  expect signed_out.post("/_calls/sign_out", "").status() == 204
  ((clerk, _), (leaver, leaver_id)) =
    (invited("clerk-{name}", :planner), invited("left-{name}", :planner))
  estate = if name == access_test.names[0] { area("A1", "B1") } else { area("A2", "B2") }
  assign(admin, estate, id_of(admin, name))
  user.send(answering(:hunting, estate, 10, 12, note: "{name} is after elk"))
  user.send(village.taking_back_day(village.own_answers(user)[0], 11))
  Customer {
    people: [user],
    staff: [copy admin, copy clerk],  // They may see every user's data.
    staff_only: [
      "/_calls/people/*", "/_calls/estates/*", "/_calls/courses/*", "/_calls/reports/*",
      "/_calls/reminders/*", "/_calls/chasing/*", "/_calls/events/*", "/_calls/event_reports/*",
    ],
    refused: [(signed_out, "/_calls/account/me"), (clerk, only_for_admins)],
    leavers: [(leaver, admin.new_call(Server.people.set_disabled(leaver_id, true)))],
  }
}

// The search seldom makes these requests work by itself.
fn run_an_event(planner: TestClient) {
  ids = List.filled_by(3, _ => planner.send(Server.courses.add(course_on(21))))
  id = planner.send(Server.events.add("Spring meet", ids[..2]))
  planner.send(Server.events.add_course(id, ids[2]))
  planner.send(Server.chasing.ask(id, id_of(planner, "Olli")))
  _ = planner.send(Server.events.move(seen_event(planner, id), village.march(22)))
  planner.send(Server.events.take_out(seen_event(planner, id), ids[1]))
  planner.send(Server.events.delete(seen_event(planner, id)))
}
