# Reviews

## 8 January 2027, at e17054c
One bug, in the mail. I found no wrong verdict or route, no lost answer, and nothing that a neighbor could see or change.

### What I tried
- **The built server against a model of my own,** for 1,500 random steps of answering, taking back, splitting and handing over land, with 7 kills. It had 190 splits, each sent twice. Every square's status, verdict and route length agreed, as did the number of warnings.
- **Callers:** a visitor, a neighbor and an admin on someone else's answer, a landowner on the planners' queries, and 16 splits of one answer at once, of which one was let through.
- **Edges:** today, a leap day, the years 0 and 9999, the limit of 1,000 answers, and names with line breaks, NUL, HTML and emoji in mail.
- **The page,** partly in Chromium: stale and offline screens, past courses and events, searching Answers, a phone and a print.
- **Mail:** a relay that's down, that defers, and that refuses one address among good ones.
- **Size:** 400 courses of 30 checkpoints, with 120 owners, or with one who has 999 answers. The slowest call took 2.8 s.

### Bugs
**1. A warning or an Ask is dropped for good after a passing mail fault, and no screen says so.**
- **Input:** Sari has opened her land, and Pia's course across it, ten days off, is cleared. Sari takes back the course's day, and Pia presses Ask. For those two seconds, the relay answers `552 5.2.2 Mailbox full` for both of them. After that it takes everything.
- **Right answer:** Pia is warned, and Sari is asked, once mail works. NOTES.md says that every planner is emailed when an answer blocks a cleared course's routes, and has no exception for this. Pia may have printed those routes, and has no other reason to look again.
- **What it did:** neither mail came, and the log says that each was given up after one try. The course has Sari as asked, and a second Ask is refused: "They were asked about that day less than 24 hours ago." A mail about lost land, refused in the same two seconds, came five minutes later.
- **Also by an outage:** in a scene from `with_an_event`, Sari opens her land for March. The relay goes down, she takes back 10 March, and Pia asks her. If it's back after 48 hours, both mails come. After 80 hours, neither does, though the event is still five days off, and its page goes on to say "Asked 4 days ago".

### For the owner to decide
I saw each of these. They look deliberate, or are small, but could hurt someone.
- **Should taking back today erase a permission that the club has just used?** The event is cleared and run on 10 March. At 23:00, Sari takes that day back. From then on the past course says "Not cleared yet", and shows no answer from her, so the club can't answer a complaint with it.
- **Should the limit of 1,000 answers stop a closure?** An owner who has that many can't close land that's open until they take one back. That's beside the open question in NOTES.md about splitting one.
- **Should a stale screen say that the rest of the answer still stands?** Eero opens his land for March, and takes back 1 March on another device. On the first, taking back the whole of it or 10 March gets "You have no such answer. It may have been taken back already." His land is still open from 2 to 31 March, as the list then shows. If the other device took back a middle day, he's told to look again.
- **Should a tab from the last release be refused too?** Its Take back, on a permission that has since been split, succeeds and removes only the first part. The later days stay open. NOTES.md says that this is refused, with no exception.
- **Should a past course still speak of waiting?** After its day, it says "Not cleared yet", "It's waiting for Sari" and "A yes from Sari would open it", though she can no longer give one.
- **Should an owner be able to read their whole note?** My land cuts it off after about 40 characters, and no other screen of theirs has it.

A planner can still give a closed square to a second account and open it, and its owner is mailed. An earlier ticket accepted that.

## 8 January 2027, a second review, at 8ac7902
Two bugs, both in the page. Each can get an answer saved that isn't the one its owner meant. I found none in the server. The code hasn't changed since the review above, so its bug and its questions still stand.

### What I tried
- **The built page in Chromium, by real mouse, key and touch events:** drags, double clicks, half-typed dates, and forms after a reload, Back or a closed tab.
- **People:** two planners editing one course or event, three people on one browser, a planner demoted with a screen open, repeated invitations, and addresses with ä, + or an apostrophe.
- **Time:** forms left open over midnight, browsers in Honolulu and Kiritimati, and an event moved between its Ask and the planners' mail.
- **Upgrades** from the data of four earlier builds (52030ea, c639a20, d9c51b8 and 8ae276f). Each kept its answers, verdicts, sessions, an open invitation and a held-up Ask.
- **Faults:** a kill while the relay hangs lost no mail. A second server on one folder, a flipped bit and a missing file each stop the start. With the file cut in half, it starts from what's left, and says so in the log.
- **Size:** five years of weekly events ahead, with 780 courses and 7,800 answers. The slowest call, a closure for all five years, took 5.4 s.

### Bugs
**1. After a reload, a half-entered answer comes back with another First day, and is saved for that one.**
- **Input:** on 8 January, Sari's land is open for a month, and a course across it on 18 January is cleared. In My land she sets Showing to 18 January, so First day says that too. She picks Closed for hunting, and types the note "Moose". The page is reloaded before she has picked squares. She presses All my land, and Save my answer.
- **Right answer:** the form comes back for 18 January. Or else it comes back empty, as it does if she had picked squares first. A form that looks as she left it mustn't be for other days.
- **What it did:** the choice and the note came back, but Showing and First day had gone to 8 January, with no warning. The closure was saved for 8 January, and the course on her hunting day stayed cleared. Only the date fields, the toast and her list give the day. If she closes the tab and opens My land again, the day changes in the same way, and the page says "What you had typed here has been put back."
- **It also opens land:** Open, with Showing on 27 February and Last day 1 March, came back with its Last day. It was saved for 8 January to 1 March, which is 53 days in place of 3, and cleared a course on 13 January.
- A day that's typed into First day itself does come back, and Back keeps Showing.

**2. A drag down the map usually stops short if the mouse rests on the way.**
- **Input:** Eero owns G3 to H8 and has opened it, and a course from G8 to H8 is cleared. In My land, in a window of 1280 by 1000, he presses on G3, drags to H4, and rests for 0.6 s, so that its tooltip shows. He drags on to H8 in 10 to 29 even moves, and lets go. He closes the selection for hunting on the course's day.
- **Right answer:** all 12 squares are selected, and the course is blocked. README.md says that a drag selects squares, and the button was held down over the map all the way.
- **What it did:** of 20 such drags, 14 selected 4 squares, 3 selected 6, 1 selected 8, and 2 selected all 12. With no rest, all 20 were right. The closure was saved for G3, H3, G4 and H4, and the course stayed cleared. The short selection is drawn and named before he saves, so he may notice.
- The planners' Map does the same: G3 to G8, with a rest on G5, selected G3 to G5. No upward drag went wrong.

### For the owner to decide
- **Should inviting an address again rename its invitee without asking?** Pia invites Matti at a farm's shared address, and gives him four squares. Before he accepts, she invites Liisa at the same address. That succeeds, Matti is gone from the map, and his squares are Liisa's.
- **Should a finger be able to drag across squares?** With Chromium's touch emulation, at a phone's size, a drag selects nothing on the Map or in My land, though the Map says "Pick squares or drag across them". Taps work, so a planner has to tap each square.
- **Should planners be told to ask again after an upgrade from c639a20 or earlier?** A permission whose square had gone to a neighbor and come back still cleared its courses afterward. README.md and NOTES.md say so, but no screen marks it.
