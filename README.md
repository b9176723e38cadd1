# Landowners' Course Permissions

An orienteering club needs permission before its runners cross private ground. This web app gathers those permissions from the landowners, and shows the club's planners which courses can be run.

Planners say who owns each square of a 12 by 10 map, and enter each course as a date and a list of checkpoints. Owners answer by opening their land for certain days, or closing it for crops or hunting, and they can take an answer back whole or one day at a time. For each course, the app draws a shortest permitted route for every leg, marks the legs that can't be run, lists the owners who haven't answered, and shows which nearby days would work. A past course keeps the map of its day.

A planner can press Ask to email an owner about a day. Planners are emailed a warning when an answer or the map changes a cleared course's routes, and an owner is emailed when they lose land.

A day's courses can be gathered into an event, which is checked and moved as one. It marks as Needed the owners whose yes it's waiting for, and one press asks them all. If it has an answer-by day, the app asks them itself at 9:00 on that day, and tells the planners the next morning if the event still isn't cleared.

## From an empty club to a cleared course
The app is written in Stet. Start it from this folder with the command below, and wait until it prints `ready 8080`. It saves in the folder data, and the club is empty if that isn't there yet.

    ADMIN_EMAIL=you@example.com ADMIN_PASSWORD=a-long-password stet run

1. Open http://127.0.0.1:8080, and sign in as you@example.com with the password a-long-password. You're the club's admin, which makes you a planner too.
2. In **People**, press **Invite someone**. Enter the name Aino and the address aino@example.com, and press **Invite**. Until mail is set up, it's printed in the terminal, so her link appears there.
3. On the **Map**, click A1, B1 and C1. Choose Aino as the **Owner**, and press **Assign**. The screen says "Assigned A1, B1, C1 to Aino."
4. In **Courses**, press **New course**. Name it Sprint, and pick the date a week from today. Click A1 and then C1, and press **Save course**. Its page says "Not cleared yet. 0 of 1 leg can be run. It's waiting for Aino."
5. Open Aino's link, which begins with `http://127.0.0.1:8080/reset#`, in a private window, so that you stay signed in. Enter the password another-long-password, and press **Set password** and then **Sign in with it**. Sign in as aino@example.com.
6. Her screen says "1 day needs your answer." Press **Open my land**, and it says "You've answered for every day. Thank you!"
7. Go back to your own window. Within a few seconds, the course's page says "Cleared. Every leg has a permitted route, 2 steps in all." The route runs through A1, B1 and C1.

With a mouse, you can also drag across squares to pick them. A finger picks squares by tapping, and can't drag across them.

Admins give out roles, and can demote or disable each other. The server also starts with no settings, but then it has no admin, and nobody can plan.

## What's proved
When the server says that a course is cleared, it's proved that every leg has a route over squares that their owners have opened for that day, and haven't closed. It's also proved that each of those routes is a shortest one, that only a square's owner can open or close it, and that an owner's screens are sent none of a neighbor's notes. A proof covers every case, while a test only tries some. What the screens draw, the emails, and which day it is in Finland are only tested.

The proofs are about the server, and stop at what a query returns or a mutation saves. They take Stet's word for its store and its sign-in, and say nothing of a call that panics, which saves nothing. Below, "just if" means if and only if. An answer is a permission or a closure.

**Land** (src/permissions.stet, src/answers.stet, src/estates.stet, src/handovers.stet, src/people.stet)
- A square is open on a day just if its present owner has a permission for it and no closure. A permission that has ended on that square doesn't count. A square that isn't open is rightly called closed, unanswered or unowned.
- An answer is accepted just if it's for the user's own squares, none of its days has passed, and they have room for it. It's saved as it was entered, and changes no other. After a closure, none of its squares is open on its days.
- An owner has room until they have 1,000 answers that aren't over. It's proved that they have room with fewer than 1,000 in all. That old answers stop counting toward the limit is only tested.
- An owner who can sign in can take back their own answer just if their screen says which last day it showed, and that's still the answer's last day. It then covers no day from today on.
- They can take back one day of it just if that's one of its days and hasn't passed, and their screen was up to date. If it would leave two parts that aren't over, they also need room for one more answer.
- The answer then gives way to a part for the days before and one for the days after, where there are any. Each has the same squares, choice and note, and a permission that had ended on a square doesn't come back in them. No other answer changes.
- On every other day, each square keeps its permissions and closures. On that day just the other answers count, so taking a day out of a closure never opens land that has no permission.
- When a planner has assigned squares, all but the lakes have the new owner, and no other square has changed hands.
- When a square changes hands, by any mutation, all its permissions end, so it isn't open on any day from today on until its new owner opens it. No permission ends on any other square.
- A change of owner or terrain stops no closure from counting, today or later, unless the call named that closure as confirmed.
- Nobody who has land is disabled, and no land is assigned to someone who is. That says nothing of an account that was disabled before that rule came (see Earlier releases).

**What a planner is sent** (src/clearance.stet, src/courses.stet, src/reports.stet)
- A course is cleared just if each leg connects its checkpoints through open squares that share a side. It's blocked just if some leg wouldn't connect even if every silent owner said yes, and otherwise it's waiting.
- That's the verdict on a course's page, in the list of courses and for each other day, always for the saved course's checkpoints and the day that's named. A past course's page goes by the map that's kept for its day. The list has just the courses of today and later, and the other days include each coming one within a week of the course's.
- On a course's page, each square has its status for that day, and a leg that has a permitted route gets a shortest one. A waiting leg waits for just the owners who haven't answered for its route. The route finder picks that route so that none of them could be spared.
- That page counts an owner as not having answered just if some square of theirs has no answer for the day.
- A new course is accepted just if its day hasn't passed. It's saved as it was entered, and so is an edit that's accepted.

**Events** (src/clearance.stet, src/event_reports.stet, src/events.stet, src/asks.stet)
- An event is cleared just if every one of its courses is, and blocked just if one of them is. That's the verdict on its page, in both lists of events and for each other day. A past event goes by the map that's kept for its day.
- Its page has just its own courses, each judged as on the course's page, and counts an owner as not having answered in the same way.
- A yes from all who are Needed would open every waiting leg of the event, and a yes from only some of them wouldn't.
- A move that's accepted puts all the event's courses on the new day. It changes nothing else about them, and no other course or answer. Deleting an event leaves its courses as they were, in no event.
- An answer-by day that a planner sets is after today and before the event's day. That it's saved as they entered it is only tested.
- Asking everyone who's Needed considers each of them, and records nobody else as asked. That the button and the 9:00 job do this for the right event and day, and that anyone is in fact asked, is only tested.

**What a landowner can find out** (src/privacy.stet, src/access.stet)
- Their account and My land tell them nothing of who owns the rest of the map, what anyone else has answered, or where the courses go. Nor does a refusal when they give an answer or take one back. They can see that a square of their own has changed hands and come back.
- Their requests say just two things about a course's route: which of their own squares it would cross, and whether it's waiting for them. Those can hint at a checkpoint, or at whether other land is open that day, next door or further off. They tell nothing of anyone's notes, reasons or other days.
- A request names nobody but its courses' planners, and gives only an event's name and answer-by day. That the order of one day's courses gives nothing away is only tested.
- Someone who has land gets a request for each coming course's day, which names that course. Someone who has none is told of no course.
- This covers the seven calls behind those screens, which privacy.stet lists. It doesn't cover mail, signing in, or how long a call takes.

**What no mutation can do** (src/state/). Each of these is also checked at every change.
- Only a square's owner can open or close it, and only whoever gave an answer can take it back. Someone who has lost a square can at most keep a part of what they'd said about it.
- Only a planner changes the map, a course, an event or someone else's name, and nobody gives a square to their own account. That doesn't stop a planner who has a second one.
- The name of someone who has land isn't changed or removed, by an invitation or anything else.
- The courses and events of a day that has passed aren't changed, and nor is its map, what an owner said about it, or where a permission had ended by then. That these add up to an unchanged verdict and routes is only tested.
- No course is on another day than its event. That's checked of all the saved rows when a new release starts, too.
- While an event keeps its answer-by day, the record of what the app has done about that day never goes back.
- A saved permission that has ended on a square stays ended there. That this carries over when it's split is proved under Land, and isn't checked at every change.
- The record that an owner was asked about a day can't be renewed within 24 hours.

## What's checked as the server runs
A request is refused unless it fits its types, which are in share/. So an answer names each square only once, and a course has 2 to 30 checkpoints.

Every change is also checked against the limit of 1,000 answers that aren't over for each owner, or however many they had if that's more. Counting them is only tested. Every change is checked to leave each event with 1 to 20 courses, and its answer-by day before its own. That a new answer's id has no endings saved under it is checked on every call.

## What's only tested
- Working out today's date in Finland is only tested.
- So is all that concerns accounts, invitations and email addresses, including that the planners' queries refuse a landowner. The compiler does check that only seven functions look inside a saved answer.
- Only tests show that a change to the map or an edit of a course is accepted, and they alone cover changing the terrain and deleting a course.
- Only tests show that the closures which a planner confirms are the ones that they were shown, and that they're shown no others.
- Making an event, renaming it, and adding and taking out its courses are only tested, as is that it goes with its last one and that a move is accepted. The sum that shifts an answer-by day is proved, but not that a move saves it.
- It's only tested which events are listed, which other days an event shows, and that owners are told of their day's events.
- It's only tested when the app asks and tells by itself, and that it does each once, through restarts and outages.
- The routes and verdicts in the course editor are only tested.
- So are the lists of answers and of past courses, where an answer is shown as no longer counting, the order of what's listed, the names in the list of courses, and just how many squares an owner has left to answer.
- The emails are only tested, including who is told of lost land and what it says, and that each Ask has a record. It's proved that a course which stops being cleared counts as changed, but not that the planners are then mailed, or that a route which moves counts too.
- Only tests show that a mail which is still wanted goes once the relay works again, and that a refused address holds up nobody else's.
- Everything that the page draws is only tested, including its picking out the owners who haven't answered, which squares a drag selects, and that an answer's form never comes back for other days.
- So are stale screens, people acting at once, lost replies, unsaved drafts, restarts, a crash while a day is being taken back, and reading what earlier releases saved or queued.

src/model.tests plays generated seasons against a plain model of the rules, src/chase_model.tests does the same for an event's days and mail, and test/season.py plays a crowded season against the built server. src/access.tests compares all that a neighbor is sent, by any route, with a secret and without it.

## Working on it
These two commands check all of the above, and a change has to pass both. The tests need Node 22.15 or later, and one script needs Python 3.

    stet prove --thorough
    stet test --thorough --scripts

`stet run --watch`, which needs Node too, rebuilds the app as you edit it, and serves it at http://127.0.0.1:8081. A mailed link still says 8080, so change that to 8081.

NOTES.md has the rules, and AGENTS.md says where code and tests belong. Start reading at src/state.stet, which has the data, and src/access.stet, which says who may see and do what. The rules that each table keeps are in src/state/, and the screens are in site/src/. share/ has the route finder, which the course editor runs in the browser too.

The page uses Stet's look, data tables, sortable list, multi-select, dialogs, menus, tabs, toasts and tooltips. It leaves out four parts:
- The map doesn't use extra/zoomable, since all of it fits a phone, and a drag on it selects squares.
- An owner or one more course isn't picked with the combobox, since there are few enough for a plain select.
- An event's own courses aren't in a data table, since they're a short list with nothing to sort or filter.
- The map doesn't use list_keys, since its arrow keys move in two dimensions.

## When mail fails
The club's own mail is held up until it goes or is no longer wanted, as NOTES.md sets out. A mail can arrive more than once if the relay takes it and then hangs up without saying so.

Invitations and password mails can be lost, and only the server's log says so:
- Each is given up at once if the relay refuses the address or the message, even just for a full mailbox.
- An invitation or a link to reset a password is given up once it has failed for three days, and a code to join after an hour.

That includes the new invitation that goes with an Ask to someone who hasn't accepted. To send another, invite them again under the same name. Anyone can ask for a new link or code.

## Putting it online
Stet's pages are experimental.

For a hosting service, run `stet release --verify --target x86_64-linux-gnu` and then `stet deploy docker`, which adds a Dockerfile and out/backup. Ship everything in out/, and give it these settings. `stet doc DEPLOY BACKUPS` has the rest.
- HOST=0.0.0.0 serves other machines, and PORT is 8080 by default. HOSTS lists the names that people call it by, separated by commas, such as notes.example.com or a router's nas.lan or nas.fritz.box. The server refuses any other, apart from an address or a local name such as localhost.
- STET_BEHIND_PROXY=https says that a proxy in front of it handles TLS. With no proxy, as on a local network, set it to `none`. Passwords and cookies then travel unencrypted.
- DATA is the folder that it saves in, which has to be on a disk that lasts. After the first start, set DATA_THERE=1, so that it won't start empty if that disk is missing. Back it up with `out/backup --from FOLDER --to NEW_FOLDER`, and never with cp.
- ADMIN_EMAIL and ADMIN_PASSWORD add an admin. Use an address that's yours, since its mail can reset the password. If no admin can sign in, a new address adds another.
- SMTP is the mail relay's HOST:PORT, and SMTP_LOGIN is user:password@HOST if it needs a login. MAIL_FROM is the sender's address, and SITE_URL is where a mail's links lead.

## Earlier releases
Each release is named here by its last commit.

| Release | What it brought |
|-|-|
| 52030ea | This was the first. |
| 88580cd | An answer that names a square twice is refused. |
| c639a20 | An owner has at most 1,000 answers that aren't over, and an Ask keeps its day. |
| d9c51b8 | A past course keeps its map, a permission ends when its land changes hands, and whoever has land can't be disabled. |
| 8ae276f | Courses can be gathered into events. |
| b97b0c0 | One day of an answer can be taken back. |
| 3d9d7d1 | The club's mail is tried for as long as it's wanted. |

Today's code saves and queues just what 3d9d7d1 did, and that release's open tabs go on working. Back up before you upgrade from an older one, since it may not read the data afterward. For example, 52030ea can't, and d9c51b8 can't once a course or an event has been saved.

- **52030ea** could save an answer that names a square twice. It's now read without its repeats.
- **88580cd and earlier** had no limit on answers, and an owner who is over it keeps them all. An Ask that they queued names a course and no day, so it's sent about that course's day.
- **c639a20 and earlier** kept no past maps. So a course whose day ended before the upgrade keeps the map as the upgrade finds it, which may not be the one that it was run on.
- **c639a20 and earlier** ended no permissions. Every course opens with the verdict that it had, so a permission still counts if its square went away and came back before the upgrade. No screen marks it, since nothing was saved that would tell it apart.
- **c639a20 and earlier** could disable an account that had land, and such an account keeps it. Its permissions still count, and its owner can't close anything. So after the upgrade, planners should look in People for anyone who is marked Disabled and has squares. They should either enable them, or on the Map give those squares to someone else or remove their owner.
- **d9c51b8 and earlier** had no events, so their data opens with none.
- **8ae276f and earlier** didn't say which last day an owner saw when they took an answer back. A tab from one of those can take back nothing, and is told to reload.
- **b97b0c0 and earlier** gave up on warnings, Asks and the planners' mail. Any that they gave up on in the last 30 days is sent after the upgrade, if it's still wanted.
