// Sends the club's own mail to one of its people.
import error
import smtp
import server/jobs
import server/mail
import ./mail_settings
import ./state { database }

// Call this from a job, which is tried again if it fails. Nothing is sent to someone who has left.
pub fn send(member_id: Str, subject: Str, text: Str) {
  if database.members().get(member_id)?.disabled == false {
    send_even_if_disabled(member_id, subject, text)
  }
}

// If each try sends the same text, pass the job's `key`, by which a mailbox can hide a repeat.
pub fn send_even_if_disabled(member_id: Str, subject: Str, text: Str, key: Str = "") {
  member = database.members().get(member_id) else return
  address =
    smtp.Address.parse_international(member.name) else fail jobs.give_up(error.other("bad address"))
  mailer = mail_settings.mailer()
  message = smtp.Mail {
    sender: smtp.Mailbox { name: "", address: mailer.sender },
    to: [smtp.Mailbox { name: "", address }],
    subject,
    text,
  }

  with mail.Transport = mailer.relay { jobs.require_sent(mail.try_send(key, message)) }
}
