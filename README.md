# Landowners' Course Permissions

A web app for an orienteering club and the landowners around it. Planners say who owns each square of a 12 by 10 map, and enter courses. Owners open their land for certain days, or close it for crops or hunting. For each course, the app draws a shortest permitted route for every leg, marks the legs that can't be run, lists the owners who haven't answered, and shows which nearby days would work. Planners can ask an owner by email, and are emailed when a cleared course loses land.

## Starting it
It's written in Stet. Its tests and `stet run --watch` need Node 22.15 or later, and one script needs Python 3.

    ADMIN_EMAIL=you@example.com ADMIN_PASSWORD=a-long-password stet run --watch

Sign in at http://127.0.0.1:8081, invite some landowners, give them squares on the map, and plan a course. Until mail is set up, it's printed in the terminal, invitation links included. The server also starts with no settings, but then nobody can plan. Admins give out roles, and can demote or disable each other.

    stet prove --thorough
    stet test --thorough --scripts

## What's proved
- A square is open on a day just if its present owner has a saved permission for it and no saved closure (src/permissions.stet).
- A course is cleared just if each leg connects its checkpoints through open squares that share a side. A leg that has such a route gets a shortest one (src/clearance.stet, share/routing.stet).
- No mutation breaks these rules (src/state.stet):
  - Only a square's owner can open or close it, and only whoever gave an answer can take it back.
  - Only a planner changes the map or a course, and nobody gives a square to themselves.
  - The courses of a day that has passed aren't changed, and nor is what an owner said about it. Working out today's date in Finland, and which part of an answer is in the past, is only tested.
  - The record that an owner was asked about a day can't be renewed within 24 hours. That each email has such a record is only tested.

## What's only tested
- That an answer, a course or a change to the map is accepted, and is saved as it was entered.
- Who sees what. The compiler does check that only four functions look inside a saved answer. Tests compare all that a neighbor is sent when a note, a reason or a course's checkpoints differ.
- Whether a leg that can't be run is waiting or blocked, whom it waits for, and the list of owners who haven't answered.
- The emails, and everything that the page draws.
- Stale screens, people acting at once, lost replies and restarts. test/season.py also plays a crowded season against the built server.

## Finding your way
NOTES.md has the rules and the open questions. Start reading at src/state.stet, which has the data, and src/access.stet, which says who may see and do what. The screens are in site/src/. share/ has the route finder, which the course editor runs in the browser too.

The page uses Stet's look, data tables, sortable list, dialogs, menus, tabs, toasts and tooltips. It leaves out:
- extra/zoomable, since the whole map fits a phone, and a drag on it selects squares.
- The combobox, since a club has few enough owners for a plain select.
- list_keys, since the map's arrow keys move in two dimensions.

## Putting it online
Stet's pages are experimental, and `stet doc KNOWN.pages` lists their known bugs.

For a hosting service, run `stet release --verify --target x86_64-linux-gnu` and then `stet deploy docker`, which adds a Dockerfile and out/backup. Ship everything in out/, and give it these settings. `stet doc DEPLOY BACKUPS` has the rest.
- HOST=0.0.0.0 serves other machines, and PORT is 8080 by default. HOSTS lists the names that people call it by, separated by commas, such as notes.example.com or a router's nas.lan or nas.fritz.box. The server refuses any other, apart from an address or a local name such as localhost.
- STET_BEHIND_PROXY=https says that a proxy in front of it handles TLS. With no proxy, as on a local network, set it to `none`. Passwords and cookies then travel unencrypted.
- DATA is the folder that it saves in, which has to be on a disk that lasts. After the first start, set DATA_THERE=1, so that it won't start empty if that disk is missing. Back it up with `out/backup --from FOLDER --to NEW_FOLDER`, and never with cp.
- ADMIN_EMAIL and ADMIN_PASSWORD add an admin. Use an address that's yours, since its mail can reset the password. If no admin can sign in, a new address adds another.
- SMTP is the mail relay's HOST:PORT, and SMTP_LOGIN is user:password@HOST if it needs a login. MAIL_FROM is the sender's address, and SITE_URL is where a mail's links lead.
