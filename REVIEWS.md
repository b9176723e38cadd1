# Reviews

## 8 January 2027, at e17054c
One bug, in the mail. I found no wrong verdict or route, no lost answer, and nothing that a neighbor could see or change.

### What I tried
- **The built server against a model of my own,** for 1,500 random steps of answering, taking back, splitting and handing over land, with 7 kills. It had 190 splits, each sent twice. Every square's status, verdict and route length agreed, as did the number of warnings.
- **Callers:** a visitor, a neighbor and an admin on someone else's answer, a landowner on the planners' queries, and 16 splits of one answer at once, of which one was let through.
- **Edges:** today, a leap day, the years 0 and 9999, the limit of 1,000 answers, and names with line breaks, NUL, HTML and emoji in mail.
- **The page,** partly in Chromium: stale and offline screens, past courses and events, searching Answers, a phone and a print.
- **Mail:** a relay that's down, that defers, and that refuses one address among good ones.
- **Size:** 400 courses of 30 checkpoints, with 120 owners, or with one who has 999 answers. The slowest call took 2.8 s.

### Bugs
**1. A warning or an Ask is dropped for good after a passing mail fault, and no screen says so.**
- **Input:** Sari has opened her land, and Pia's course across it, ten days off, is cleared. Sari takes back the course's day, and Pia presses Ask. For those two seconds, the relay answers `552 5.2.2 Mailbox full` for both of them. After that it takes everything.
- **Right answer:** Pia is warned, and Sari is asked, once mail works. NOTES.md says that every planner is emailed when an answer blocks a cleared course's routes, and has no exception for this. Pia may have printed those routes, and has no other reason to look again.
- **What it did:** neither mail came, and the log says that each was given up after one try. The course has Sari as asked, and a second Ask is refused: "They were asked about that day less than 24 hours ago." A mail about lost land, refused in the same two seconds, came five minutes later.
- **Also by an outage:** in a scene from `with_an_event`, Sari opens her land for March. The relay goes down, she takes back 10 March, and Pia asks her. If it's back after 48 hours, both mails come. After 80 hours, neither does, though the event is still five days off, and its page goes on to say "Asked 4 days ago".

### For the owner to decide
I saw each of these. They look deliberate, or are small, but could hurt someone.
- **Should taking back today erase a permission that the club has just used?** The event is cleared and run on 10 March. At 23:00, Sari takes that day back. From then on the past course says "Not cleared yet", and shows no answer from her, so the club can't answer a complaint with it.
- **Should the limit of 1,000 answers stop a closure?** An owner who has that many can't close land that's open until they take one back. That's beside the open question in NOTES.md about splitting one.
- **Should a stale screen say that the rest of the answer still stands?** Eero opens his land for March, and takes back 1 March on another device. On the first, taking back the whole of it or 10 March gets "You have no such answer. It may have been taken back already." His land is still open from 2 to 31 March, as the list then shows. If the other device took back a middle day, he's told to look again.
- **Should a tab from the last release be refused too?** Its Take back, on a permission that has since been split, succeeds and removes only the first part. The later days stay open. NOTES.md says that this is refused, with no exception.
- **Should a past course still speak of waiting?** After its day, it says "Not cleared yet", "It's waiting for Sari" and "A yes from Sari would open it", though she can no longer give one.
- **Should an owner be able to read their whole note?** My land cuts it off after about 40 characters, and no other screen of theirs has it.

A planner can still give a closed square to a second account and open it, and its owner is mailed. An earlier ticket accepted that.
