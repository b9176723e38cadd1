import server/scenarios { checkpoint, set_peer, wait }
import ./account { signed_in }
import ./courses
import ./mailbox { mail_to }
import ./main { play }
import ./people
import ./reminders
import ./village { Village, answering, area, assign, course_on, open_all }

type Loss = role | land | account

// Pia both plans and owns land, so she's due each kind of mail that the club sends.
test "held-up mail tells someone only what they may still see" with scenarios {
  play(() => {
    (Village { aino, eero, pia_id, .. }, admin) = (Village(), signed_in("admin"))
    assign(admin, area("L10", "L10"), pia_id)
    id = admin.send(Server.courses.add(course_on(10)))
    for owner in [aino, copy eero] { open_all(owner, 10, 10) }
    set_peer("smtp", :down)
    admin.send(Server.reminders.send(id, pia_id))
    eero.send(answering(:hunting, area("C1", "C2"), 10, 10))

    losses = Loss.all.filter(_ => each(false, true))
    if losses.has(:account) and not losses.has(:land) {
      expect admin.send(Server.people.set_disabled(pia_id, true)) fails e and e.kind is :invalid
      return
    }

    for loss in losses {
      match loss {
        :role => admin.send(Server.people.set_role(pia_id, :landowner))
        :land => assign(admin, area("L10", "L10"), none)
        :account => admin.send(Server.people.set_disabled(pia_id, true))
      }
    }

    since = checkpoint()
    set_peer("smtp", :ok)
    wait(1m)
    mails = mail_to("pia", since)
    expect mails.any(it => it.contains("/courses/"))
      == not (losses.has(:role) or losses.has(:account))
    expect mails.any(it => it.contains("/requests"))
      == not (losses.has(:land) or losses.has(:account))
  })
}
