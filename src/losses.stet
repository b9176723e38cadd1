// Emails an owner when a change to the map takes squares from them.
import json { Json }
import time { Date }
import server/jobs
import server/saved_state { Tx }
import ../share/grid { Square }
import ./account
import ./calendar
import ./handovers { Closure }
import ./letters
import ./state { State }

// It tells of one change, so it's written then, and says the same however long it's held up.
data LossMail { owner_id: Text, text: Text }

LossMail is Json { is_saved = true }

data LossMails {}

LossMails is jobs.Queue {
  name = "losses"
  Value = LossMail
}

// This is part of every change to the map, so no mutation can forget it.
pub fn queue(before: State, after: State, edit tx: Tx) {
  today = calendar.today(tx.now)
  moved = grid.squares().filter(square => handovers.has_changed_hands(before, after, square))
  closures = handovers.closures_on(before, moved, today)
  for owner, squares in moved.group_by(square => before.plot(square).owner_id) {
    owner_id = owner else continue
    if tx.members.get(owner_id)?.invited != false { continue }
    text = letter(
      account.name_of(before, owner_id),
      account.name_of(before, tx.user_id),
      today,
      squares,
      closures.filter(closure => closure.owner_id == owner_id),
    )

    LossMails {}.add(edit tx, owner_id, LossMail { owner_id, text })
  }
}

// This isn't given the map, so it can't name the new owner.
fn letter(owner: Str, planner: Str, day: Date, squares: [Square], closures: [Closure]) -> Text {
  stopped = if closures.is_empty() {
    ""
  } else {
    "\n\nThese closures of yours stopped counting there:\n{closures.map(describe).join("\n")}"
  }

  """
    Hello {owner},

    On {calendar.written(day)}, {planner} took this land from you on our orienteering club's map: {grid.all_names(squares)}.{stopped}

    If that was a mistake, please tell {planner}.
    """
}

fn describe(closure: Closure) -> Text {
  (first, last) = (calendar.written(closure.first_day), calendar.written(closure.last_day))
  days = if first == last { "on {first}" } else { "from {first} to {last}" }
  "- {closure.choice.label} {days}: {grid.all_names(closure.squares)}"
}

// Runs until the server stops.
pub fn send_queued() { letters.send_queued(LossMails {}, deliver) }

// Nothing else would tell the owner, so this mail is always wanted.
fn deliver(job: jobs.Job<LossMail>) {
  subject = "Your land on the club's map has changed"
  letters.send_even_if_disabled(
    job.value.owner_id,
    subject,
    job.value.text,
    key: job.idempotency_key,
  )
}
