// Helpers that read the mail which a scene's relay has taken. A person's name here is the part of
// their address before the @.
import server/scenarios { Checkpoint, becomes_true, last_as_reply, wait }

// The text of each mail that they've been sent. This doesn't wait.
pub fn mail_to(name: Str, since: Checkpoint) -> List<Text> {
  since.outgoing_calls("MAIL {name}@example.com").map(call => last_as_reply([call]).body)
}

// Waits 20 seconds, so that queued mail can go. Then returns the name of everyone who has been
// mailed since the checkpoint, once for each mail, in alphabetical order.
pub fn wait_for_mail(since: Checkpoint) -> List<Text> {
  wait(20s)
  since.outgoing_calls("MAIL").map(call => Text(call.header("To").cut('@').0)).sorted()
}

// Waits up to 20 seconds for a mail to them. Returns the code in the newest, which starts with that
// or with a link that ends in it.
pub fn mailed_code(name: Str, since: Checkpoint) -> Text {
  to_them: Text = "MAIL {name.lower_ascii()}@example.com"
  expect becomes_true(20s, () => not since.outgoing_calls(to_them).is_empty())
  line = copy last_as_reply(since.outgoing_calls(to_them)).body.lines()[0]
  Text(line.cut('#').1 else line)
}
