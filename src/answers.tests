import tasks
import server/scenarios { TestClient, wait }
import ../share/grid { at }
import ./account { joined, signed_in }
import ./estates
import ./main { play, restart }
import ./village {
  Village, answering, area, assign, holdings, open_all, own_answers, status, taking_back_day,
  wait_until,
}

with scenarios

test "a permission opens just its squares, from its first day through its last" {
  play(() => {
    eero = Village().eero
    eero.send(answering(:open, [at("C1")], 10, 12))
    expect [9, 10, 12, 13].filter(day => status(eero, "C1", day) == :open) == [10, 12]
    expect status(eero, "C2", 11) == :unanswered
    expect status(eero, "A1", 11) is none
  })
}

test "a closure beats a permission, whichever comes first" {
  play(() => {
    eero = Village().eero
    eero.send(answering(:open, area("C1", "C2"), 1, 31))
    eero.send(answering(each(Choice.crops, Choice.hunting, Choice.closed), [at("C1")], 10, 12))
    eero.send(answering(:open, [at("C1")], 11, 11))
    expect [9, 10, 11, 12, 13].filter(day => status(eero, "C1", day) == :closed) == [10, 11, 12]
    expect status(eero, "C2", 11) == :open
  })
}

test "nobody but its owner can open or close a square, or take back their answer" {
  play(() => {
    Village { pia, aino, eero, .. } = Village()
    eero.send(answering(:hunting, [at("C1")], 10, 12))
    own = own_answers(eero)[0]
    for other in [copy aino, pia, signed_in("admin"), joined("mal")] {
      for choice in Choice.all {
        expect other.send(answering(choice, [at("C1")], 20, 20)) fails e and e.kind is :forbidden
      }

      expect other.send(village.taking_back(own)) fails e and e.kind is :not_found
    }

    expect aino.send(answering(:open, area("A1", "C1"), 20, 20)) fails e
      and e.message == "C1 isn't your land, so you can't open or close it."
    expect status(aino, "A1", 20) == :unanswered
  })
}

test "when a square comes back to its owner, their closure counts again, but not their permission" {
  play(() => {
    Village { pia, eero, sari, eero_id, sari_id, .. } = Village()
    eero.send(answering(:open, area("C1", "C2"), 10, 10))
    eero.send(answering(:crops, [at("C2")], 10, 10))
    assign(pia, area("C1", "C2"), sari_id)
    expect status(sari, "C1", 10) == :unanswered and status(sari, "C2", 10) == :unanswered
    assign(pia, area("C1", "C2"), eero_id)
    expect status(eero, "C1", 10) == :unanswered and status(eero, "C2", 10) == :closed
    eero.send(answering(:open, [at("C1")], 10, 10))
    expect status(eero, "C1", 10) == :open
  })
}

test "a permission ends on the day that its square first leaves, however it leaves" {
  play(() => {
    Village { pia, eero, eero_id, sari_id, .. } = Village()
    eero.send(answering(:open, area("C1", "C2"), 1, 31))
    for _ in 0..2 {
      wait(48h)
      match each("Sari", "nobody", "lake") {
        "Sari" => assign(pia, [at("C1")], sari_id)
        "nobody" => assign(pia, [at("C1")], none)
        else => for terrain in [Terrain.lake, :forest] {
          pia.send(Server.estates.set_terrain(holdings(pia, [at("C1")]), terrain))
        }
      }

      // C2 is his already, so it doesn't change hands.
      assign(pia, area("C1", "C2"), eero_id)
    }

    pia.send(Server.estates.set_terrain(holdings(pia, [at("C2")]), :field))
    expect [1, 2, 3, 4, 5, 31].filter(day => status(eero, "C1", day) == :open) == [1, 2]
    expect status(eero, "C2", 31) == :open
  })
}

test "a square that's opened just as it changes hands isn't left open" {
  play(() => {
    Village { pia, eero, sari, sari_id, .. } = Village()
    simulate(only: [], () => {
      _ = tasks.map_index(2, i => {
        if i == 0 {
          assign(pia, [at("C1")], sari_id)
        } else {
          _ = eero.post_call(answering(:open, [at("C1")], 10, 10))
        }
      })
    })

    expect status(sari, "C1", 10) == :unanswered
  })
}

test "an answer can't end before it begins, or begin before today in Finland" {
  play(() => {
    eero = Village().eero
    expect eero.send(answering(:open, [at("C1")], 5, 4)) fails e and e.field == "last_day"
    wait(12h + 50m)  // It's now ten to midnight there.
    eero.send(answering(:open, [at("C1")], 1, 1))
    wait(20m)
    expect eero.send(answering(:open, [at("C1")], 1, 9)) fails e and e.field == "first_day"
  })
}

test "a refusal gives the first thing that's wrong with an answer or a day, and names its field" {
  play(() => {
    eero = village.with_an_event().0.eero
    open_all(eero, 5, 20)
    wait_until(3, 12h)
    (own, has_passed) = (own_answers(eero)[0], "That day has already passed.")
    expect eero.send(answering(:open, [at("A1")], 2, 1)) fails e
      and e.message == "A1 isn't your land, so you can't open or close it."
    expect eero.send(answering(:open, [at("C1")], 2, 1)) fails e
      and e.message == has_passed
      and e.field == "first_day"
    expect eero.send(answering(:open, [at("C1")], 4, 3)) fails e
      and e.message == "The last day can't be before the first."
      and e.field == "last_day"
    expect eero.send(taking_back_day(own, 2)) fails e
      and e.message == has_passed
      and e.field == "day"
    expect eero.send(taking_back_day(own, 4)) fails e
      and e.message == "That isn't one of this answer's days."
      and e.field == "day"
  })
}

test "an answer that's taken back stops counting from today" {
  play(() => {
    eero = Village().eero
    eero.send(answering(:open, [at("C1")], 1, 20))
    eero.send(answering(:open, [at("C2")], 2, 20))
    wait(14h)
    for own in own_answers(eero) { eero.send(village.taking_back(own)) }
    expect status(eero, "C1", 1) == :open
    expect status(eero, "C1", 2) == :unanswered and status(eero, "C2", 2) == :unanswered
    expect own_answers(eero).is_empty()
  })
}

test "an answer is saved once, even if it's sent again after the server is killed" {
  play(() => {
    eero = Village().eero
    same_call = eero.with_header("idempotency-key", "first")
    same_call.send(answering(:hunting, [at("C1")], 10, 12))
    restart()
    same_call.send(answering(:hunting, [at("C1")], 10, 12))
    expect own_answers(eero).size == 1 and status(eero, "C1", 10) == :closed
  })
}

test "an owner can have 1,000 answers that aren't over, and no more" {
  set_time_limit(5m)
  play(() => {
    Village { aino, eero, .. } = Village()
    eero.send(answering(:open, [at("C1")], 1, 1))
    for _ in 1..1000 { eero.send(answering(:open, [at("C1")], 1, 31)) }
    closing = answering(:hunting, [at("C1")], 10, 10)
    expect eero.send(closing) fails e and e.message.contains("Take one back first.")
    aino.send(answering(:hunting, [at("A1")], 10, 10))

    // Taking one back makes room, and so does one that's over.
    eero.send(village.taking_back(own_answers(eero)[1]))
    eero.send(closing)
    wait(14h)
    eero.send(closing)
    expect eero.send(closing) fails e and e.kind is :invalid

    // A day can still be taken back, unless that would leave two parts that aren't over.
    [first, second, third, ..] = own_answers(eero) else panic("he has 1,000")
    expect eero.send(taking_back_day(first, 3)) fails e
      and e.message.contains("Take one back first.")
    eero.send(taking_back_day(first, 31))
    eero.send(taking_back_day(second, 2))
    eero.send(taking_back_day(own_answers(eero).last() else panic("he has 1,000"), 10))
    eero.send(taking_back_day(third, 3))
    expect own_answers(eero).size == 1000
  })
}

test "an answer that names a square twice is refused" {
  play(() => {
    sari = Village().sari
    (a3, b3) = (at("A3"), at("B3"))
    expect close_by_hand(sari, List.filled(120, a3)) == 400
    expect close_by_hand(sari, [a3, b3, a3]) == 400
    expect own_answers(sari).is_empty()
    expect close_by_hand(sari, [b3, a3]) == 200
    expect own_answers(sari)[0].answer.squares == [b3, a3]
  })
}

// Sends what the page's types wouldn't allow, and returns the reply's status.
fn close_by_hand(owner: TestClient, squares: [Square]) -> Int {
  numbers = squares.map(square => "{square}").join(",")
  rest = `"choice":"crops","first_day":"2027-03-10","last_day":"2027-03-10","note":""`
  owner.post("/_calls/answers/give", `{"squares":[` + numbers + "]," + rest + "}").status()
}
