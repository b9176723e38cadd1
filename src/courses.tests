import server/scenarios { TestClient, wait }
import ../share/grid { at }
import ./account { joined, signed_in }
import ./main { play }
import ./village { Village, answering, area, assign, course_on, march, open_all }

with scenarios

fn verdicts(planner: TestClient) -> List<Verdict> {
  planner.send(Server.courses.coming()).map(course => course.verdict)
}

test "a course waits, is cleared, and is blocked again as its owners answer" {
  play(() => {
    Village { pia, aino, eero, sari, .. } = Village()
    _ = pia.send(Server.courses.add(course_on(10)))
    open_all(aino, 10, 10)
    open_all(eero, 11, 20)
    expect verdicts(pia) == [:waiting]
    open_all(eero, 10, 10)
    expect verdicts(pia) == [:cleared]
    eero.send(answering(:hunting, area("C1", "C2"), 9, 11))
    expect pia.send(Server.courses.coming())[0].awaited_names == ["Sari"]
    sari.send(answering(:crops, [at("C3")], 10, 10))
    expect verdicts(pia) == [:blocked]
  })
}

test "a cleared course has to wait again if it's moved, or if land that it needs changes hands" {
  play(() => {
    Village { pia, aino, eero, sari_id, .. } = Village()
    for owner in [aino, eero] { open_all(owner, 10, 10) }
    _ = pia.send(Server.courses.add(course_on(10)))
    id = pia.send(Server.courses.add(course_on(10)))
    _ = pia.send(Server.courses.change(id, Edit.of(course_on(10), course_on(9))))
    expect verdicts(pia) == [:waiting, :cleared]
    assign(pia, [at("E1")], sari_id)
    expect verdicts(pia) == [:waiting, :waiting]
  })
}

test "only a planner sees, enters, changes or deletes a course" {
  play(() => {
    Village { pia, aino, .. } = Village()
    id = pia.send(Server.courses.add(course_on(10)))
    (seen, moved) =
      (Seen.of(pia.send(Server.courses.one(id))), Edit.of(course_on(10), course_on(11)))
    for other in [aino, joined("mal")] {
      expect other.send(Server.courses.coming()) fails e and e.kind is :forbidden
      expect other.send(Server.courses.one(id)) fails e and e.kind is :forbidden
      expect other.send(Server.courses.add(course_on(10))) fails e and e.kind is :forbidden
      expect other.send(Server.courses.change(id, moved)) fails e and e.kind is :forbidden
      expect other.send(Server.courses.delete(seen)) fails e and e.kind is :forbidden
    }
  })
}

test "a course isn't changed or deleted from a screen that's out of date" {
  play(() => {
    admin = signed_in("admin")
    id = admin.send(Server.courses.add(course_on(10)))
    seen = Seen.of(admin.send(Server.courses.one(id)))
    _ = admin.send(Server.courses.change(id, Edit.of(course_on(10), course_on(11))))
    expect admin.send(Server.courses.change(id, Edit.of(course_on(10), course_on(12)))) fails e
      and e.code == "changed_elsewhere"
    expect admin.send(Server.courses.delete(seen)) fails e and e.code == "changed_elsewhere"
  })
}

test "a day that has passed gets no new course, and keeps the ones that it had" {
  play(() => {
    admin = signed_in("admin")
    (over, todays) =
      (admin.send(Server.courses.add(course_on(1))), admin.send(Server.courses.add(course_on(2))))
    wait(14h)
    expect admin.send(Server.courses.past()).map(it => it.id) == [over]
    expect admin.send(Server.courses.coming()).map(it => it.id) == [todays]
    expect admin.send(Server.courses.add(course_on(1))) fails e and e.field == "date"
    expect admin.send(Server.courses.change(todays, Edit.of(course_on(2), course_on(1)))) fails e
      and e.field == "date"
    expect admin.send(Server.courses.change(over, Edit.of(course_on(1), course_on(9)))) fails e
      and e.message.contains("has passed")
    seen = Seen.of(admin.send(Server.courses.one(over)))
    expect admin.send(Server.courses.delete(seen)) fails e and e.message.contains("has passed")
  })
}

test "a course needs a leg, and each leg has to lead somewhere" {
  expect Checkpoints.of([3]) is none and Checkpoints.of([3, 4, 4]) is none
  expect Checkpoints.of([3, 4, 3]) is not none
}
