# Notes

## Open questions
- **Should giving away land always ask first?** It used to. The ticket's case 5 has "nothing to
  confirm", so today it only asks if a closure is at stake, or the land is left with no owner. A slip
  ends the owner's permissions for good, and mails them.
- **Should Ask renew an invitation to be a planner or an admin?** Today it does, whoever asks, though
  a planner can't invite such a person from People. The link only goes to the invitee's own address.

## Rules that must always hold

### Who sees and does what
- **A visitor** sees only the sign-in form. Anyone may join, and starts as a landowner with no land.
- **A landowner** sees the terrain, their own squares and their own answers. Once they have land,
  they also see each coming course's name, date, planner and message, and which of their own squares
  it would cross. They aren't shown its checkpoints, or a neighbor's name, land, answers or notes,
  though the way that a route crosses their own land can hint at what's open next door, and they may
  work out a checkpoint on their own land.
- **A planner** sees the whole map and every answer and course. Planners assign squares, enter
  courses, and invite and remind landowners. A planner may own land too.
- **An admin** is a planner who also gives out roles.
- Nobody is disabled while they have land. An account that an earlier release disabled keeps its land.

### Land
- Only a planner changes the map, and nobody gives a square to themselves.
- A square has at most one owner, and a lake has none.
- Only a square's owner can open or close it. Not even an admin can.
- Only the owner who gave an answer can take it back.
- Silence counts as closed. No ground is public, so a square with no owner is closed too.
- A square is open only by a permission that its owner has given since they last got it. When it
  leaves them, their permissions for it end for good, from that day on. One that an earlier release
  had let count again still does, since nothing was saved that would tell it apart.
- Whoever loses squares, to another owner, to nobody or to a lake, gets one mail for that change,
  unless they haven't accepted their invitation. It never names the new owner.
- A change to the map stops a closure that isn't over from counting only once the planner has been
  shown its owner, squares and days, and has confirmed.
- A closure beats any permission that overlaps it, whichever came first.
- What an owner said about a day that has passed is never changed.
- An owner has at most 1,000 answers that aren't over, so that nobody can stall the server.
- Planners can ask an owner about one day at most once in 24 hours.

### Courses
- Only a planner enters, changes or deletes a course.
- A course is cleared only if every leg connects through squares that share a side and are open on
  its date. That includes the checkpoints' own squares.
- A leg that has a permitted route is drawn with a shortest one. Any other is marked as waiting or
  blocked, and can't be run.
- A course isn't cleared for good. It stops being cleared as soon as land that it needs is closed.
- A course can't be put on a day that has passed, and one whose day has passed isn't changed.
- Nothing that's done after a course's day changes its verdict, its routes, or who had permitted what.

## Other rules that people will notice
- A day begins at midnight in Finland, and an answer covers both its first day and its last.
- An answer is for squares and days, and not for one course. It covers every course on those days.
- An answer that names a square twice is refused. One that was saved so is read without its repeats.
- An answer can't be edited. Taking it back ends it from today, even on a course's own day.
- To reopen closed land, its owner has to take the closure back. A newer permission isn't enough.
- An answer still stands for its other squares when one changes hands. If that one comes back, its
  owner's closures count again. My land and Answers name the squares where an answer no longer counts.
- A permission that has ended everywhere is still listed, and counts toward the 1,000, until it's over
  or taken back.
- The mail about lost land names the planner, the squares, and the owner's closures there that weren't
  over, all as they were at the change. It's sent even to an account that's disabled, and is tried
  until it goes. Whether they had accepted their invitation goes by the time of the change.
- Giving squares to another owner needs confirming only if a closure would stop counting. Removing an
  owner, or marking their land as a lake, always does.
- In My land, First day follows Showing, unless the owner has typed in it since they last saved.
- The buttons on a request answer only for the squares that have no answer yet.
- A leg is *waiting* if a yes from owners who haven't answered would open it, and *blocked* if not
  even that would. A course is as bad as its worst leg.
- An owner is listed as not having answered if any of their squares has no answer for that day.
- For each waiting leg, the app marks as needed one set of owners whose yes would open it, with none
  to spare. Another set might do as well, and the course as a whole might need fewer.
- Forest and field cost the same to cross. Marking a square as a lake removes its owner.
- A course has 2 to 30 checkpoints. It may come back to a square, but not twice in a row.
- A course that's being entered stays on the planner's device, even through a sign-out, until they
  save, cancel or discard it.
- An owner's requests have every coming course, however far off, the soonest first.
- Any planner may change any course. A past one can only be copied. It's shown on the map as it stood
  when its day ended, with people's present names. Its copy, and My land on any day, use today's map.
- Owners see a course as soon as it's saved, but are emailed only when a planner presses Ask.
  That mail names all the day's courses. If it's held up until there are none, it isn't sent.
- Every planner and admin is emailed when an answer or a change to the map moves or blocks a cleared
  course's routes, even if a shorter way has only opened. Each change of route is one warning,
  however many come in a row. Nobody is emailed when a course is edited.
- An invitation lasts a week. Asking someone who hasn't accepted also mails them a new one, which
  ends the last. Their name and role stay as they are, even if that role is above the asker's.
- An invitation can't be withdrawn while its invitee has land, and a disabled account gets no new land.
