# Notes

## Open questions
- **Who checks that the map is right?** The brief lets a planner assign any square, so a planner
  could give a closed square to a friend, or to a second account, and have it opened. Today the app
  only stops planners from giving land to themselves, and the owner who loses it isn't emailed.
  Should an owner have to agree to lose a square, or should their closures stay with it?
- **What becomes of an answer when a square changes hands?** Today it stops counting, so the square
  is closed until its new owner answers. It counts again if the square goes back to whoever gave it,
  so an old permission can reopen what the owner in between had closed.
- **Does a disabled account's permission still count?** Today it does, until its land is given to
  someone else. Any planner can disable a landowner, who then can't close their land. A course can
  also wait for a disabled owner, who can't be asked.
- **Should a past course keep the map of its day?** Today it doesn't. Once its land changes hands, a
  course that was run with every permission reads "Not cleared yet", and no screen shows the former
  owner's permission, though it's still saved.
- **Is there public ground that needs no permission?** Today there isn't. A square with no owner is
  closed, so a road or the municipality's forest needs an owner too.
- **May an owner learn of a checkpoint on their own land?** Today they can work it out. Its square
  stays marked as crossed even while it's closed, where any other square would lose its mark.
- **Should warnings be gathered into fewer mails?** Today each change of route is one mail to each
  planner, so an owner who opens and closes a square 50 times sends them at least 50.

## Rules that must always hold

### Who sees and does what
- **A visitor** sees only the sign-in form. Anyone may join, and starts as a landowner with no land.
- **A landowner** sees the terrain, their own squares and their own answers. Once they have land,
  they also see each coming course's name, date, planner and message, and which of their own squares
  it would cross. They aren't shown its checkpoints, or a neighbor's name, land, answers or notes,
  though the way that a route crosses their own land can hint at what's open next door.
- **A planner** sees the whole map and every answer and course. Planners assign squares, enter
  courses, and invite and remind landowners. A planner may own land too.
- **An admin** is a planner who also gives out roles.

### Land
- Only a planner changes the map, and nobody gives a square to themselves.
- A square has at most one owner, and a lake has none.
- Only a square's owner can open or close it. Not even an admin can.
- Only the owner who gave an answer can take it back.
- Silence counts as closed.
- A closure beats any permission that overlaps it, whichever came first.
- What an owner said about a day that has passed is never changed.
- An owner has at most 1,000 answers that aren't over, so that nobody can stall the server.
- Planners can ask an owner about one day at most once in 24 hours.

### Courses
- Only a planner enters, changes or deletes a course.
- A course is cleared only if every leg connects through squares that share a side and are open on
  its date. That includes the checkpoints' own squares.
- A leg that has a permitted route is drawn with a shortest one. Any other is marked as waiting or
  blocked, and can't be run.
- A course isn't cleared for good. It stops being cleared as soon as land that it needs is closed.
- A course can't be put on a day that has passed, and one whose day has passed isn't changed.

## Other rules that people will notice
- A day begins at midnight in Finland, and an answer covers both its first day and its last.
- An answer is for squares and days, and not for one course. It covers every course on those days.
- An answer that names a square twice is refused. One that was saved so is read without its repeats.
- An answer can't be edited. Taking it back ends it from today, even on a course's own day.
- To reopen closed land, its owner has to take the closure back. A newer permission isn't enough.
- The buttons on a request answer only for the squares that have no answer yet.
- A leg is *waiting* if a yes from owners who haven't answered would open it, and *blocked* if not
  even that would. A course is as bad as its worst leg.
- An owner is listed as not having answered if any of their squares has no answer for that day.
- For each waiting leg, the app marks as needed one set of owners whose yes would open it, with none
  to spare. Another set might do as well, and the course as a whole might need fewer.
- Forest and field cost the same to cross. Marking a square as a lake removes its owner.
- A course has 2 to 30 checkpoints. It may come back to a square, but not twice in a row.
- A course that's being entered stays on the planner's device, even through a sign-out, until they
  save, cancel or discard it.
- Any planner may change any course. A past one can only be copied, and is shown on today's map.
- Owners see a course as soon as it's saved, but are emailed only when a planner presses Ask.
  That mail names all the day's courses. If it's held up until there are none, it isn't sent.
- Every planner and admin is emailed when an answer or a change to the map moves or blocks a cleared
  course's routes, even if a shorter way has only opened. Nobody is emailed when a course is edited.
- An invitation lasts a week. After that an invitee can still be asked, but can't sign in to answer
  until a planner invites them again.
- An invitation can't be withdrawn while its invitee has land, and a disabled account gets no new land.
