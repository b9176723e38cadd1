// The Ask buttons on an event's page. reminders.stet says why this file has its name.
import server/backend { After, Staff }
import ./account_mail
import ./asks { AskingNeeded, AskingOne, Outcome }

export mutation ask(_: Staff, id: Text, owner_id: Text) -> After<AskingOne, ()> {
  account_mail.check_can_send()
  After(AskingOne { about: :event(id), owner_id })
}

export mutation ask_needed(_: Staff, id: Text) -> After<AskingNeeded, List<Outcome>> {
  account_mail.check_can_send()
  After(AskingNeeded { event_id: id })
}
