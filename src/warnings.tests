import server/private_rows { Private }
import server/scenarios { checkpoint, wait }
import ../share/answer { Answer }
import ../share/grid { Square, at }
import ../share/land { Plot }
import ./courses
import ./mailbox { mail_to }
import ./main { play, restart }
import ./permissions
import ./village {
  Village, answering, area, assign, course_on, march, open_all, with_a_cleared_course,
}

with scenarios

test "the planners hear when a closure moves a route, and when one blocks it" {
  play(() => {
    (eero, since) = (with_a_cleared_course().eero, checkpoint())
    for square in ["C1", "C2"] {
      eero.send(answering(:hunting, [at(square)], 10, 10))
      wait(20s)
    }

    [moved, blocked] = mail_to("pia", since) else panic("Pia should get two mails")
    expect moved.contains("Spring sprint on 10.3.2027 is still cleared, but check its routes.")
    expect blocked.contains("Spring sprint on 10.3.2027 is no longer cleared.")
    expect mail_to("admin", since).size == 2 and mail_to("aino", since).is_empty()
  })
}

test "they hear when a permission is taken back or the map changes, even if the server is killed" {
  play(() => {
    Village { pia, eero, .. } = with_a_cleared_course()
    since = checkpoint()
    if each(true, false) {
      eero.send(village.taking_back(village.own_answers(eero)[0]))
    } else {
      assign(pia, [at("E1")], none)
    }

    restart()
    wait(2m)
    expect mail_to("pia", since).any(letter => letter.contains("is no longer cleared"))
  })
}

test "they don't hear of a closure that's off the route, or on another day" {
  play(() => {
    (eero, since) = (with_a_cleared_course().eero, checkpoint())
    eero.send(answering(:crops, [at("C2")], 10, 10))
    eero.send(answering(:crops, [at("C1")], 11, 11))
    wait(20s)
    expect mail_to("pia", since).is_empty()
  })
}

test "they hear when a permission moves a route, since the old one is no longer watched" {
  play(() => {
    Village { pia, aino, eero, sari, .. } = Village()
    _ = pia.send(Server.courses.add(course_on(10)))
    for owner in [aino, copy sari] { open_all(owner, 10, 10) }

    // Pia prints the way through Sari's land. Then a shorter one opens, and hers is closed.
    since = checkpoint()
    open_all(eero, 10, 10)
    sari.send(answering(:hunting, [at("C3")], 10, 10))
    wait(20s)
    expect mail_to("pia", since).size == 1
    expect mail_to("pia", since)[0].contains("is still cleared, but check its routes.")
  })
}

// One of the nine squares from A1 to C3.
type Spot = Int where 0 <= it < 9

// The start and the finish stay open, or the course would seldom be cleared.
type Between = Int where 1 <= it < 8
type Flips = List<Between> where 20 <= it.size <= 40

// Opens the square, or takes back its permission.
fn flip(edit db: State, spot: Spot) {
  (id, square) = ("{spot}", area("A1", "C3")[spot])
  if db.answers.has(id) {
    db.answers.remove(id)
  } else {
    answer = Answer { choice: :open, squares: [square], first_day: march(10), last_day: march(10) }
    db.answers.put(id, Private("aino", answer))
  }
}

// The planner prints the course when it's first cleared, and looks again only after a warning.
test "printed routes never cross closed land without a warning" (flips: Flips) {
  var db = State {}
  for square in area("A1", "C3") { db.plots.put(square, Plot { owner_id: "aino" }) }
  for spot in 0..9 { flip(edit db, spot) }
  checkpoints: List<Square> = [at("A1"), at("C3")]
  course = Course { planner_id: "pia", name: "Sprint", date: march(10), checkpoints, message: "" }

  var printed = List<Square>()
  for spot in flips {
    shown = clearance.judge(db, course.checkpoints, course.date)
    if printed.is_empty() and shown.verdict == :cleared {
      printed = shown.legs.flat_map(leg => leg.route)
    }

    before = copy db
    flip(edit db, spot)
    if has_lost_a_route(before, db, course) { printed = [] }
    land = permissions.land_on(db, course.date)
    expect printed.all(square => land[square].status == :open)
  }
}
