import server/scenarios { checkpoint, kill, start, wait }
import ../share/grid { at }
import ./answers
import ./courses
import ./main { play }
import ./village { Village, answering, assign, course_on, mail_to, open_all }

with scenarios

fn village_with_a_cleared_course() -> Village {
  people = Village()
  _ = people.pia.send(Server.courses.add(course_on(10)))
  open_all(people.aino, 10, 10)
  open_all(people.eero, 10, 10)
  people
}

test "the planners hear when a closure moves a route, and when one blocks it" {
  play(() => {
    (eero, since) = (village_with_a_cleared_course().eero, checkpoint())
    for square in ["C1", "C2"] {
      eero.send(answering(:hunting, [at(square)], 10, 10))
      wait(20s)
    }

    [moved, blocked] = mail_to("pia", since) else panic("Pia should get two mails")
    expect moved.contains("Spring sprint on 10.3.2027 is still cleared, but check its routes.")
    expect blocked.contains("Spring sprint on 10.3.2027 is no longer cleared.")
    expect mail_to("admin", since).size == 2 and mail_to("aino", since).is_empty()
  })
}

test "they hear when a permission is taken back or the map changes, even if the server is killed" {
  play(() => {
    Village { pia, eero, .. } = village_with_a_cleared_course()
    since = checkpoint()
    if each(true, false) {
      eero.send(Server.answers.take_back(eero.send(Server.answers.my_land()).answers[0].id))
    } else {
      assign(pia, [at("E1")], none)
    }

    kill()
    start([])
    wait(2m)
    expect mail_to("pia", since).any(letter => letter.contains("is no longer cleared"))
  })
}

test "they don't hear of a closure that's off the route, or on another day" {
  play(() => {
    (eero, since) = (village_with_a_cleared_course().eero, checkpoint())
    eero.send(answering(:crops, [at("C2")], 10, 10))
    eero.send(answering(:crops, [at("C1")], 11, 11))
    wait(20s)
    expect mail_to("pia", since).is_empty()
  })
}

test "they hear when a permission moves a route, since the old one is no longer watched" {
  play(() => {
    Village { pia, aino, eero, sari, .. } = Village()
    _ = pia.send(Server.courses.add(course_on(10)))
    for owner in [aino, copy sari] { open_all(owner, 10, 10) }

    // Pia prints the way through Sari's land. Then a shorter one opens, and hers is closed.
    since = checkpoint()
    open_all(eero, 10, 10)
    sari.send(answering(:hunting, [at("C3")], 10, 10))
    wait(20s)
    expect mail_to("pia", since).size == 1
    expect mail_to("pia", since)[0].contains("is still cleared, but check its routes.")
  })
}
