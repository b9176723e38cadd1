import server/scenarios { checkpoint, wait }
import ./chasing
import ./events
import ./mailbox { mail_to }
import ./main { play }
import ./village { Village }

with scenarios

test "the mail lists a day's courses as a sentence would" {
  expect listed(["Short"]) == "Short" and listed(["Short", "Long"]) == "Short and Long"
  expect listed(["Short", "Long", "Kids", "Open"]) == "Short, Long, Kids and Open"
  play(() => {
    (Village { pia, eero_id, .. }, meet) = village.with_an_event()
    kids = village.add_course(pia, "Kids", 10, ["A1", "C1"])
    pia.send(Server.events.add_course(meet.id, kids))
    since = checkpoint()
    pia.send(Server.chasing.ask(meet.id, eero_id))
    wait(20s)
    [letter] = mail_to("eero", since) else panic("Eero should get one mail")
    expect letter.contains("is planning Short, Long and Kids for 10.3.2027.")
  })
}
