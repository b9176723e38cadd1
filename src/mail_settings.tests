import server/scenarios
import ./account { signed_in }
import ./chasing
import ./events
import ./main
import ./people
import ./reminders
import ./village { add_course }

test "a server that has no relay refuses every Ask and invitation" with scenarios {
  settings: [Str] = [
    "ADMIN_EMAIL=admin@example.com", "ADMIN_PASSWORD=a-password", "MAIL_FROM=app@example.com",
  ]
  scenarios.run(main.main, settings: settings, () => {
    admin = signed_in("admin")
    course_id = add_course(admin, "Short", 10, ["A1", "E1"])
    event_id = admin.send(Server.events.add("Spring meet", [copy course_id]))
    (own_id, refusal) = (people.id_of(admin, "admin"), "This site can't send email yet.")
    for call in [
      Server.reminders.send(course_id, own_id),
      Server.chasing.ask(event_id, own_id),
      Server.people.invite("Olli", "olli@example.com", :landowner),
    ] {
      expect admin.send(call) fails e and e.message == refusal
    }

    expect admin.send(Server.chasing.ask_needed(event_id)) fails e and e.message == refusal
  })
}
