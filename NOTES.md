# Notes

## Open questions
None.

## Rules that must always hold

### Who sees and does what
- **A visitor** sees only the sign-in form. Anyone may join, and starts as a landowner with no land.
- **A landowner** sees the terrain, their own squares and their own answers. Once they have land,
  they also see each coming course's name, date, planner and message, and which of their own squares
  it would cross. They aren't shown its checkpoints, or a neighbor's name, land, answers or notes,
  though the way that a route crosses their own land can hint at what's open next door, and they may
  work out a checkpoint on their own land. Of an event they see just its name and answer-by day,
  under its day, and not which courses are in it.
- **A planner** sees the whole map and every answer and course, invites and asks landowners, and may
  own land too. Only planners change the map, a course or an event, and any of them may change any.
- **An admin** is a planner who also gives out roles.

### Land
- A square has at most one owner, and a lake has none. Nobody gives a square to themselves.
- Whoever has land keeps their account and their name. They can't be disabled, their invitation can't
  be withdrawn, and no invitation renames them. A disabled account gets no new land.
- Nobody loses land unawares, whether it goes to another owner, to nobody or to a lake. The planner
  has to confirm, having been shown the owner, squares and days of each closure that isn't over and
  would stop counting. The owner gets one mail for that change, unless they hadn't yet accepted their
  invitation. It names the planner, the squares and those closures as they were then, and never the
  new owner.
- When a square changes hands, its old owner's answers stop counting there, and stand for their other
  squares. Their permissions for it end for good, from that day on. If it comes back, their closures
  count again. My land and Answers name the squares where an answer no longer counts.

### Answers
- Only a square's owner can open or close it, and only whoever gave an answer can take it back. Not
  even an admin can.
- Silence counts as closed, and so does a square with no owner. A closure beats any permission that
  overlaps it, whichever came first.
- An answer is never saved for days that its owner didn't leave in the form.
- Any one of an answer's days can be taken back, if it's today or later. That leaves an answer for
  the days before and one for the days after, if there are any. They have the same squares, choice
  and note, and count just where the whole did. It happens whole or not at all, so the days on either
  side are never left uncovered, and it never opens land that has no permission for that day.
- An owner has at most 1,000 answers that aren't over, so that nobody can stall the server. That
  includes closures, and permissions that have ended everywhere. At the limit, the only days that
  they can take back are an answer's first, its last, and today, since any other would add a part.

### Courses and events
- A course is cleared only if every leg connects through squares that share a side and are open on
  its date, including the checkpoints' own. It stops being cleared as soon as that's no longer so.
- A leg that has a permitted route is drawn with a shortest one. Any other can't be run, and is marked
  as *waiting* if a yes from owners who haven't answered would open it, or else as *blocked*.
- A course is as bad as its worst leg, and an event as its worst course.
- An event has 1 to 20 courses, and all of them are on its day, always. A course is in one at most.
- A yes from all who are Needed opens every waiting leg of the event, and none of them can be spared.
- A day that has passed stays as it was. Nothing is put on it, and nothing changes its courses, its
  events, their verdicts and routes, or what an owner said about it.

### Mail
- An owner is asked about one day at most once in 24 hours, whether by a planner or by the app.
- An answer-by day is before its event's day. The app asks once on it, and tells the planners once on
  the next, through restarts too. It does neither for a day that was changed or dropped.
- The club's mail that's still wanted goes once mail works again, however long the relay was down and
  whatever it answered. It's tried about every ten minutes, and an address that's refused holds up
  nobody else's. The mail about lost land is always wanted, even by an account that's disabled. The
  rest goes to no such account, and tells how things stand when it goes:
  - An Ask is dropped once its day has passed or has no courses, once the owner has nothing left to
    answer, or if they've been asked about that day again.
  - A warning is dropped once all its courses are past or deleted.
  - The planners' mail is dropped once its event is cleared, deleted or past, or has another
    answer-by day or none.
  - Neither of those two goes to someone who is no longer a planner.

## Other rules that people will notice

### Answers
- A day begins at midnight in Finland, and an answer covers both its first day and its last.
- An answer is for squares and days, so it covers every course on those days.
- An answer can't be edited, and is listed until it's over or taken back. Taking it back ends it from
  today, even after today's course has been run.
- In My land, First day follows Showing, unless the owner has typed in it since they last saved.
- A half-entered answer isn't put back after a reload, a closed tab or Back. The form is wholly empty,
  and a notice usually quotes its note.
- An owner's requests come the soonest first, and their buttons answer only for the squares that have
  no answer yet.

### The map
- A drag goes on under a tooltip, a toast or a notice. It ends when the mouse is let go or leaves the map.
- A map names an owner in each top left corner of their land. If a checkpoint is there, the name moves
  to the nearest square of that piece of land that has none, if there is one.
- Forest and field cost the same to cross. Marking a square as a lake removes its owner.

### Courses and events
- A course may come back to a square, but not twice in a row.
- A course that's being entered stays on the planner's device, even through a sign-out, until they
  save, cancel or discard it.
- A past course can only be copied. Its map has people's present names, and neither its page nor a past
  event's advises a change or another day. Its copy, and My land on any day, use today's map.
- Whom a course needs is picked leg by leg, so another set might do as well, or a smaller one. An
  event's Needed are picked from those owners, for all its waiting legs together, even a blocked
  course's. So a course's page and an owner's request may wait for someone who isn't Needed.
- A course that's in an event can be edited, but its date can't, even if it's the only one. Its copy
  is in no event.
- Moving an event shifts its answer-by day by as many days, and drops it if that's today or earlier.
  A move to its own day does neither.
- An answer-by day that has come stays through a renaming, and owners still see it. If a move shifts
  it past today, the app asks and tells again for the new day.

### Mail and invitations
- Owners see a course as soon as it's saved. Saving or editing a course, or moving an event, mails
  nobody.
- An Ask names all the day's courses, as in "Short, Long and Kids", and its events.
- Every planner and admin gets a warning for each change to a cleared course's routes, however many
  come in a row, and even if a shorter way has only opened.
- The app asks at 9:00 in Finland, and only whoever can be asked by the end of that minute. It tells
  every planner and admin at 9:00 the next day. If the server is down then, or has no mail settings,
  each happens once it's back, unless its day has ended.
- An invitation lasts a week. Asking someone who hasn't accepted also mails them a new one, whatever
  their role, which ends the last and keeps their name and role.
- Inviting an invitee's address again sends a new link, and gives them the new name. If they have land,
  another name is refused, and nothing is changed or mailed. A name that differs only in case, or in
  the spaces around it, counts as the same, and they keep the spelling that they had.
