// Queues and sends the club's own mail to its people.
import error
import smtp
import server/jobs
import server/mail
import server/rules
import server/saved_state { Tx }
import ./access
import ./mail_settings
import ./state { database }

// Runs a queue of mail until the server stops. It never gives up, so `deliver` has to return
// without sending once a mail isn't wanted. Each job's owner is its recipient, and each of those is
// paced apart, since a refusal of one address can look like a fault of the whole relay.
pub fn send_queued<Q: jobs.Queue>(
  queue: Q,
  deliver: concurrent fn(jobs.Job<Q.Value>) fails error.Error,
) {
  // Earlier releases did give up, and some of that mail may still be wanted.
  database.change(rules.no_caller(), (_, tx) => queue.retry_all_now(edit tx))

  // The recipients share one relay, so it gets no more at once than a single peer would.
  options = jobs.Options { give_up: :not_ever, max_concurrent: 8 }
  queue.run_calls(database, :peer_per_owner, deliver, options: options)
}

// Queues a mail for each planner and admin. `mail_for` is given their id.
pub fn queue_for_planners<Q: jobs.Queue>(queue: Q, edit tx: Tx, mail_for: fn(Str) -> Q.Value) {
  for member in tx.members.list().items {
    if access.may_see_verdicts(member) { queue.add(edit tx, member.id, mail_for(member.id)) }
  }
}

// Does what `send_queued` does, but drops a mail that's held up until its recipient is no longer a
// planner.
pub fn send_queued_to_planners<Q: jobs.Queue>(
  queue: Q,
  recipient_id: concurrent fn(Q.Value) -> Text,
  deliver: concurrent fn(Q.Value) fails error.Error,
) {
  send_queued(queue, job => {
    member = database.members().get(recipient_id(job.value)) else return
    if access.may_see_verdicts(member) { deliver(job.value) }
  })
}

// Call this from a job, which is tried again if it fails. Nothing is sent to someone who has left.
pub fn send(member_id: Str, subject: Str, text: Str) {
  if database.members().get(member_id)?.disabled == false {
    send_even_if_disabled(member_id, subject, text)
  }
}

// If each try sends the same text, pass the job's `key`, by which a mailbox can hide a repeat.
pub fn send_even_if_disabled(member_id: Str, subject: Str, text: Str, key: Str = "") {
  member = database.members().get(member_id) else return
  address =
    smtp.Address.parse_international(member.name) else fail jobs.give_up(error.other("bad address"))
  mailer = mail_settings.mailer()
  message = smtp.Mail {
    sender: smtp.Mailbox { name: "", address: mailer.sender },
    to: [smtp.Mailbox { name: "", address }],
    subject,
    text,
  }

  with mail.Transport = mailer.relay { jobs.require_sent(mail.try_send(key, message)) }
}
