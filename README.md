# While the House Stands Empty

An embassy handyman's rounds board. Checks fall due only while a residence is empty, and finish before the family returns.

- **Residents** record when they're away, say if they're home early, and see how their own home is doing.
- **The handyman** lists the checks and how many idle days each can wait. He gets today's rounds, what must be done before each return, a four-week planner and a logbook. He ticks checks off with a note, and a problem stays open until he has put it right.
- **The housing office** adds the homes, invites people, and hands a home over between postings. It doesn't see who is away.

[NOTES.md](NOTES.md) has the rules, and the questions that the brief left open.

## Starting it

    ADMIN_EMAIL=you@example.com ADMIN_PASSWORD=a-long-password stet run --watch

Open http://127.0.0.1:8081 and sign in with those, as the office. The first screen lists what to set up. Nobody can join without an invitation, and `stet run` prints each invitation's link instead of mailing it. To see the rounds, invite a second address as the handyman. That command and the tests need Node 22.15 or later.

    stet prove              # proves the claims
    stet test --scripts     # runs the tests, some of them in Chromium
    stet accept             # records the saved types, after they change
    stet release            # writes the server, with the page in it, to out/

The server is in src/ and the page in site/. Start with src/schedule.stet, which says when a check falls due, src/access.stet, which says who may see and do what, and src/rules.stet, which every saved change has to pass.

## What's proved, and what's only tested

**Proved about the schedule,** for any dates:
- Nothing falls due on a day outside an absence, so whatever falls due does so before the return.
- Idle days count from the later of the last check and the day the house emptied. While it's empty, a check that has waited as long as it can is always due. For a check with no days before a return, and with no days off, that's its exact day.
- If nothing is left to do, the family finds no check due, unless it was done on the day before or they were only away for a night.
- A check that's wanted for a return falls due by the first working day of its last few days, unless it's been done in them or the trip is no longer than they are.
- After an early return no absence covers that day, and the family's other absences are still there.

Working out today's date and its weekday, finding a home's last tick, and putting these answers on the board and the planner are only tested.

**Proved for every mutation:**
- Only the office changes the homes or who lives where, and only the handyman changes the checks. A resident can't change the time zone, the days off or anyone else's name.
- A family's absences are changed only by them or the handyman, or by the office once nobody is listed there.
- Nobody adds themselves to a home where others live.
- When the last resident is taken off, the home keeps no family notes, and at most one absence, which is between postings.
- A new tick has today's date and the handyman who made it, and is never at an occupied home.

**Proved about privacy:** absences and ticks are private rows, and only one function gives them to a query. It lets in a home's own residents and the handyman, and nobody else but the office where nobody is listed. That no reply gives an absence away in another way, such as by a count, an id or a refusal, is only tested. So is hiding a family's earlier ticks from the next.

**Checked on every change,** and tested: a home's absences never overlap, a tick is never rewritten and is only undone on its own day, and a removed home leaves no rows behind.

**Only tested:** the screens, what each role may read, the wording of refusals, people acting at once, lost replies and restarts.

The office is trusted with accounts. One of them could invite a second address of their own as a handyman or a resident, and see absences that way, and any of them can demote or disable the others. Whoever can read the server's disk can read everything.

## Parts of Stet's that it leaves

The tables, dialogs, menus, toasts, tooltips, comboboxes and icons are Stet's. The planner's chart isn't an extra/data_table, since its bars run across the days, and it has nothing to sort or filter. The checks aren't in an extra/sortable, since their order decides nothing.

## Putting it online
Stet's pages are experimental, and `stet doc KNOWN.pages` lists their known bugs.

For a hosting service, run `stet release --verify --target x86_64-linux-gnu` and then `stet deploy docker`, which adds a Dockerfile and out/backup. Ship everything in out/, and give it these settings. `stet doc DEPLOY BACKUPS` has the rest.
- HOST=0.0.0.0 serves other machines, and PORT is 8080 by default. HOSTS lists the names that people call it by, separated by commas, such as rounds.example.com or a router's nas.lan or nas.fritz.box. The server refuses any other, apart from an address or a local name such as localhost.
- STET_BEHIND_PROXY=https says that a proxy in front of it handles TLS. With no proxy, as on a local network, set it to `none`. Passwords and cookies then travel unencrypted.
- DATA is the folder that it saves in, which has to be on a disk that lasts. After the first start, set DATA_THERE=1, so that it won't start empty if that disk is missing. Back it up with `out/backup --from FOLDER --to NEW_FOLDER`, and never with cp.
- ADMIN_EMAIL and ADMIN_PASSWORD add the first person in the office. Use an address that's yours, since its mail can reset the password. If nobody in the office can sign in, a new address adds another.
- SMTP is the mail relay's HOST:PORT, and SMTP_LOGIN is user:password@HOST if it needs a login. MAIL_FROM is the sender's address, and SITE_URL is where a mail's links lead.
