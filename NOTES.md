# Notes

## Open questions
None.

## Rules that must always hold

### Who sees and does what
- **A visitor** sees only the sign-in form. Anyone may join, and starts as a landowner with no land.
- **A landowner** sees the terrain, their own squares and their own answers. Once they have land,
  they also see each coming course's name, date, planner and message, and which of their own squares
  it would cross. They aren't shown its checkpoints, or a neighbor's name, land, answers or notes,
  though the way that a route crosses their own land can hint at what's open next door, and they may
  work out a checkpoint on their own land. Of an event they see just its name and answer-by day,
  under its day, and not which courses are in it.
- **A planner** sees the whole map and every answer and course. Planners assign squares, enter
  courses and events, and invite and remind landowners. A planner may own land too.
- **An admin** is a planner who also gives out roles.
- Nobody is disabled while they have land. An account that an earlier release disabled keeps its land.

### Land
- Only a planner changes the map, and nobody gives a square to themselves.
- Whoever has land keeps their name, so inviting someone never changes whose name is on today's map.
- A square has at most one owner, and a lake has none.
- Only a square's owner can open or close it. Not even an admin can.
- Only the owner who gave an answer can take it back, whole or by a day.
- Taking back one day of a closure never opens land that has no permission for that day.
- Taking back a day happens whole or not at all, so the days on either side are never left uncovered.
- Silence counts as closed. No ground is public, so a square with no owner is closed too.
- A square is open only by a permission that its owner has given since they last got it. When it
  leaves them, their permissions for it end for good, from that day on. One that an earlier release
  had let count again still does, since nothing was saved that would tell it apart, and no screen
  marks it.
- Whoever loses squares, to another owner, to nobody or to a lake, gets one mail for that change,
  unless they haven't accepted their invitation. It never names the new owner.
- A change to the map stops a closure that isn't over from counting only once the planner has been
  shown its owner, squares and days, and has confirmed.
- A closure beats any permission that overlaps it, whichever came first.
- An answer is never saved for days that its owner didn't leave in the form.
- What an owner said about a day that has passed is never changed.
- An owner has at most 1,000 answers that aren't over, so that nobody can stall the server.
- An owner is asked about one day at most once in 24 hours, whether by a planner or by the app.

### Courses
- Only a planner enters, changes or deletes a course.
- A course is cleared only if every leg connects through squares that share a side and are open on
  its date. That includes the checkpoints' own squares.
- A leg that has a permitted route is drawn with a shortest one. Any other is marked as waiting or
  blocked, and can't be run.
- A course isn't cleared for good. It stops being cleared as soon as land that it needs is closed.
- A course can't be put on a day that has passed, and one whose day has passed isn't changed.
- Nothing that's done after a course's day changes its verdict, its routes, or who had permitted what.

### Events
- Only a planner makes, changes or deletes an event, and one whose day has passed isn't changed. It
  shows what it did when that day ended.
- An event has 1 to 20 courses, and all of them are on its day, always. A course is in one at most.
- An event is as bad as its worst course, so it's cleared only if every one of them is.
- A yes from all who are Needed opens every waiting leg of the event, and none of them can be spared.
- An answer-by day is before its event's day. The app asks once on it, and tells the planners once on
  the next, through restarts too. It does neither for a day that was changed or dropped.

### Mail
- A warning, an Ask or the planners' mail that's still wanted goes once mail works again, however long
  the relay was down and whatever it answered.
- An address that's refused holds up nobody else's mail.

## Other rules that people will notice
- A day begins at midnight in Finland, and an answer covers both its first day and its last.
- An answer is for squares and days, and not for one course. It covers every course on those days.
- An answer that names a square twice is refused. One that was saved so is read without its repeats.
- An answer can't be edited. Taking it back ends it from today, even after today's course has been run.
- Any one of an answer's days can be taken back, if it's today or later. That leaves an answer for the
  days before and one for the days after, if there are any, with the same squares, choice and note.
  One that's over isn't listed, as when the day was today.
- Those parts keep the squares that have changed hands, and count just where the whole answer did.
- An owner who has 1,000 answers can only take back an answer's first day, its last, or today, since
  any other day would add one. They can't add a closure either, until they've taken an answer back.
- Taking an answer back, whole or by a day, is refused if it has lost days since the screen showed it.
  A tab from before a day could be taken back can take back nothing, and is told to reload.
- To reopen closed land, its owner has to take back the closure, or that day of it. A newer permission
  isn't enough.
- An answer still stands for its other squares when one changes hands. If that one comes back, its
  owner's closures count again. My land and Answers name the squares where an answer no longer counts.
- A permission that has ended everywhere is still listed, and counts toward the 1,000, until it's over
  or taken back.
- The mail about lost land names the planner, the squares, and the owner's closures there that weren't
  over, all as they were at the change. It's sent even to an account that's disabled, and is tried
  until it goes. Whether they had accepted their invitation goes by the time of the change.
- Taking squares from an owner always needs confirming, whether they go to another, to nobody or to a
  lake.
- In My land, First day follows Showing, unless the owner has typed in it since they last saved.
- A half-entered answer isn't put back after a reload, a closed tab or Back. The form is wholly empty,
  and a notice usually quotes its note.
- The buttons on a request answer only for the squares that have no answer yet.
- A leg is *waiting* if a yes from owners who haven't answered would open it, and *blocked* if not
  even that would. A course is as bad as its worst leg.
- An owner is listed as not having answered if any of their squares has no answer for that day.
- For each waiting leg, the app marks as needed one set of owners whose yes would open it, with none
  to spare. Another set might do as well, and the course as a whole might need fewer.
- An event's Needed are picked from those owners, for all its waiting legs together, including those of
  a blocked course. So a course's page and an owner's request may wait for someone who isn't Needed.
- A drag goes on under a tooltip, a toast or a notice. It ends when the mouse is let go or leaves the map.
- A map names an owner in each top left corner of their land. If a checkpoint is there, the name moves
  to the nearest square of that piece of land that has none, if there is one.
- Forest and field cost the same to cross. Marking a square as a lake removes its owner.
- A course has 2 to 30 checkpoints. It may come back to a square, but not twice in a row.
- A course that's being entered stays on the planner's device, even through a sign-out, until they
  save, cancel or discard it.
- An owner's requests have every coming course, however far off, the soonest first.
- Any planner may change any course. A past one can only be copied. It's shown on the map as it stood
  when its day ended, with people's present names. Its copy, and My land on any day, use today's map.
- The page of a past course or event gives its verdict, and no advice to change it or try another day.
- Owners see a course as soon as it's saved, but are emailed only when a planner or the app asks them.
  That mail names all the day's courses, as in "Short, Long and Kids", and its events, as they are when
  it goes. If it's held up until there are no courses, it isn't sent.
- Every planner and admin is emailed when an answer or a change to the map moves or blocks a cleared
  course's routes, even if a shorter way has only opened. Each change of route is one warning,
  however many come in a row. Nobody is emailed when a course is edited.
- A warning that's held up until all its courses are past or deleted isn't sent, and nor is an Ask whose
  day has passed. Until then, a mail that fails is tried again about every ten minutes.
- If an owner is asked about a day again while the first Ask is held up, only the later one is sent.
- An invitation lasts a week. Asking someone who hasn't accepted also mails them a new one, which
  ends the last. Their name and role stay as they are, even if that role is above the asker's.
- Inviting an invitee's address again sends a new link, and gives them the new name. If they have land,
  another name is refused, and nothing is changed or mailed. A name that differs only in case, or in
  the spaces around it, counts as the same, and they keep the spelling that they had.
- An invitation can't be withdrawn while its invitee has land, and a disabled account gets no new land.
- An event goes when its last course is deleted or taken out. A copy of a course is in no event.
- A course that's in an event can be edited, but its date can't, even if it's the only one.
- Moving an event mails nobody, and answers stay with their days. Its answer-by day shifts by as many
  days, and is dropped if that's today or earlier. Moving it to its own day changes nothing.
- A new answer-by day has to be after today. One that has come stays through a renaming, and owners
  still see it. If a move shifts it past today, the app asks and tells again for the new day.
- The app asks whoever is Needed at 9:00 in Finland on the answer-by day. At 9:00 the next day it mails
  each planner and admin, unless the event is cleared. If the server is down then, or has no mail
  settings, each happens once it's back, unless its day has ended.
- The app doesn't come back to an owner whom it passed over at 9:00, or who only becomes Needed later.
  The planners' mail covers that.
- If a Needed owner's 24 hours run out within the minute of 9:00, the app waits for that before it asks.
- The planners' mail tells how the event stands when it goes. If it's held up until the event is
  cleared, deleted or past, or has another answer-by day or none, it isn't sent.
