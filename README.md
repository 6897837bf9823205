# While the House Stands Empty

An embassy handyman's rounds board. Checks fall due only while a residence is empty, and finish before the family returns.

- **Residents** record when they're away, say if they're home early, and see how their own home is doing and which days the handyman is coming. Nobody is listed with them until one of them agrees.
- **The handyman** lists the checks and how many idle days each can wait. He gets today's rounds, what must be done before each return, a four-week planner and a logbook. He ticks checks off with a note, or a whole card at once, and a problem stays open, and is named at that home's returns, until he has put it right. Each card also offers the *extras* that would save him a trip, and says when he's next needed.
- **The housing office** adds the homes, invites people, and hands a home over between postings. It doesn't see who is away.

[NOTES.md](NOTES.md) has the rules, and [REVIEWS.md](REVIEWS.md) the known bugs.

## Starting it

    ADMIN_EMAIL=you@example.com ADMIN_PASSWORD=a-long-password stet run --watch

Open http://127.0.0.1:8081 and sign in with those, as the office. The first screen lists what to set up. Nobody can join without an invitation, and `stet run` prints each invitation's link instead of mailing it. To see the rounds, invite a second address as the handyman. That command and the tests need Node 22.15 or later.

    stet prove              # proves the claims
    stet test --scripts     # runs the tests, some of them in Chromium
    stet accept             # records the saved types, after they change
    stet release            # writes the server, with the page in it, to out/

The server is in src/ and the page in site/. Start with src/schedule.stet, which says when a check falls due, src/extras.stet, which says what else to do at a visit, src/access.stet, which says who may see and do what, and src/rules.stet, which every saved change has to pass.

## What's proved, and what's only tested

The proofs are about the server's calls that return, and not the page. They take Stet's store and sign-in on trust. They also take today's date as given: working it out from the clock and the time zone is only tested.

They don't cover what an earlier release saved. Whoever it listed with a family stays listed. If the first release handed a home over, the next family may still see the day that the last one left and the ticks since then, and may be given the wrong days for the handyman.

**Proved about the schedule,** for any dates and days off:
- Nothing falls due on a day outside an absence, so whatever falls due does so before the return.
- Idle days count from the later of the last check and the day the house emptied. While it's empty, a check that has waited as long as it can is always due.
- A check falls due on the day that NOTES.md gives, and never on the day the house emptied.
- It only falls due on a day off if its idle days run out then, or at a return the next day, and he has had no working day since they began. So a check that's only for a return never does.
- It isn't brought forward while a later working day would do, unless it's wanted for a return and those last few days have begun.
- It stays due until it's done or the family is back, and is never due before its day.
- If nothing is left to do, the family finds no check due, unless it was done on the day before or they were only away for a night.
- A check that's wanted for a return falls due by the first working day of its last few days, unless it's been done in them or the trip is no longer than they are.

**Proved about extras and the plan for each absence,** for any checks, dates and days off:
- A card's extras are just those that NOTES.md gives, and ticking off one listed check adds or drops no other.
- Once he has done all that's listed, nothing falls due in that absence before the day that the card gave, and something does on that day. If it gave none, nothing more falls due in it.
- The plan has one visit on each day that something is due, with just what that day's card would list, and no other visit.
- If he keeps to the plan, each check is done by the day that its idle days run out, or today if it's late already, and no check is left to do at a return.
- A check that's wanted for a return is planned in its last few days, unless he's off on all of them, it's been done in them or the trip is no longer than they are.
- Up to any day, the plan has no more visits than it would without extras.

**Proved about what people are shown:**
- The handyman's board has every empty home and no occupied one. Each has the checks that it needs, and those marked to do are just those that are due, counting from the latest saved tick. No home with a check due is put down as able to wait. Each card has the extras and the next visit that are described above.
- A family's screen marks their checks in the same way, from the ticks and dates that they may see, and marks none while they're home. After a handover it needn't agree with his board, and can even show a check as due that he has done.
- The planner has every absence in its four weeks, with just its plan's visits, and lists each return with those visits. It has a visit on no other day.
- Each return is sent with just the problems that are open at its home, in the order that they were saved, and each card with whether there's one. That the page then names them, and doesn't call the return ready, is only tested.
- Whenever a home's screen lists the handyman's days, they're just those that his planner has for that home, soonest first and each once. After a handover, the proof assumes that the house emptied, and the hidden ticks were made, before it. That's only tested.
- No day is listed on which the home is occupied. That's checked on every call, and there's no list if it fails.
- Only a handover keeps the list back, and only while an absence that isn't over begins no later than the day after it. Just when the list comes back is only tested.

The rest of what's shown is only tested. That includes whether a check is called late or due, its count of idle days and its next date, the next visit if he leaves the extras, the totals, the order of the other lists, the logbook, and the history and open problems on a home's own screen. It's also only tested that the planner has no other absence, and that a family's screen has no extras.

**Proved about privacy,** in src/privacy.stet and src/access.stet:
- Absences, ticks and the day that an earlier family left are private, and only one function opens them for a query or a mutation. (Another compares that day with an absence's start, and its answer is as private.) It lets in those who are listed at a home and the handyman, and nobody else but the office where nobody is listed. Someone who is only waiting doesn't get in.
- No reply or refusal that a resident or the office gets depends on an absence, a note or a tick that's hidden from them. That includes an earlier family's ticks at their own home, and the day that it left. It holds for every call about homes, requests, absences, checks, the rounds, the planner, the logbook and the calendar.
- No change that they make copies any of those into what they can see, apart from the arrival that a handover keeps, as below.
- When their own home was handed over isn't secret, and nor is how often. Their screen has that count, and the rest of it is the same, but for whether they're given the handyman's days. A neighbor learns neither.
- A handover leaves nobody listed or waiting at the home. It leaves one absence, which starts that day and says only when the next family comes, or none if they arrive that day. If the office gives no arrival, that's the one recorded for a gap between postings that was running. It leaves no notes, and hides every tick.
- If the house is empty at a handover, or was the night before, the handyman's idle days go on counting through it. For him, an absence that takes in the day of the handover counts from its own start or the day the house had emptied, whichever is earlier, and one that begins after it from its own. A later handover loses none of those days.
- Changing an absence or a tick changes no name, check, request, setting or counter that others can see, unless the office is changing the homes, or who is listed or waiting.

These are only tested, by playing scenes with and without a secret: inviting people and signing in, that only the handyman reads a check's instructions, and that the handyman's changes copy nothing from one home to another. test/privacy_lines.sh fails if a new export is left out of the proofs. How long a reply takes is neither proved nor tested.

**Proved for every mutation,** and checked again on every change:
- Only the office changes the homes, takes someone off one, or lists someone where nobody is. Only the handyman changes the checks. A resident can't change the time zone, the days off or anyone else's name.
- A family's absences are changed only by them or the handyman, or by the office once nobody is listed there.
- A home is added with its household, keeps it, and leaves no rows behind when it's removed.
- Someone is listed with a family only if there's a request for them at that home, and only by one of that family.
- Only the office makes a request, and never for themselves. Only the office or that family ends one.
- Whoever is waiting has no home and keeps their invitation, and somebody is listed where they wait.
- When the last resident is taken off, or a handover is recorded, the home keeps no family notes, no tick that the next family can read, and at most one absence, which is between postings and starts that day.
- A new tick has today's date and the handyman who made it, is never at an occupied home, and is that check's only one there that day.
- A tick is never rewritten. A problem gains one repair, with today's date and the handyman who made it.
- A home's count of handovers only goes up, by one at a time, until the home is removed.
- A tick is never given to another home. Only a handover hides it.
- A tick is only removed with its home, or by the handyman before its day is over, and then not if it's been put right.

**Proved about single calls:**
- Agreeing lists the person whose request was seen, and nobody else. Declining or withdrawing lists nobody. Each ends that request and no other, and is refused if it has gone. Only that family can decline.
- Recording, changing, canceling or ending an absence, saving a home's notes and ticking off a check are refused unless the call has the home's current count of handovers, which each handover raises. That a form sends the count from when it was opened is only tested.
- The office can hand over any home from a screen that's up to date, whether or not anyone is listed. Any arrival from today on is accepted, for three years, and no earlier one. The home is left occupied from that day on.
- A family's early return is accepted, unless the absence has changed or the home has changed hands since they saw it. The home is then occupied, and their other absences are still there.
- From a form that was opened since the last handover, a family's trip that starts and ends in the next year is accepted just when there's a night at home between it and each of their others. A new absence is saved as it was entered.
- Recording, changing, canceling or ending an absence, or a handover, never leaves two different ones that overlap. That's checked again on every change.
- The handyman's tick for a check that's due is accepted, unless it's a problem with no note or the home has changed hands, and is saved as he entered it.
- "Tick off all" is accepted only from the handyman, on the day that he saw the card, and if the checks that he saw are just those that are left. It then saves one tick for each, with no note, and touches no other. That it's accepted when it should be, and saves nothing when it's refused, are only tested.

**Only tested:** the screens, that joining needs an invitation, that only the office gives roles, that an edit, a cancellation, an undo or a repair saves what was asked for, that adding someone and answering a request are accepted when they should be, who is shown a request and that its address is that person's, which role may list homes, checks and people or open the planner and the logbook, the wording of refusals, people acting at once, lost replies and restarts. src/jobs.tests plays four weeks of random absences, ticks and handovers against a model that counts the days, and src/extras.tests compares cards and plans with one that tries each day in turn. src/visit_days.tests compares a home's days with the planner's through random handovers, backdated absences and time zones. src/handover.tests leaves each form open through all kinds of handover.

The office is still trusted with roles, and with whom they add at their own home. One of them could invite a second address of their own as a handyman, and see every absence. Or they could move into a free home, add a family there and agree to it themselves, since whoever is added isn't asked. That family's screen does name everyone who is listed. Any of them can demote or disable the others. Whoever can read the server's disk can read everything.

## Parts of Stet's that it leaves

The tables, dialogs, menus, toasts, tooltips, comboboxes and icons are Stet's. The planner's chart isn't an extra/data_table, since its bars run across the days, and it has nothing to sort or filter. The checks aren't in an extra/sortable, since their order decides nothing.

## Putting it online
Stet's pages are experimental, and `stet doc KNOWN.pages` lists their known bugs.

For a hosting service, run `stet release --verify --target x86_64-linux-gnu` and then `stet deploy docker`, which adds a Dockerfile and out/backup. Ship everything in out/, and give it these settings. `stet doc DEPLOY BACKUPS` has the rest.
- HOST=0.0.0.0 serves other machines, and PORT is 8080 by default. HOSTS lists the names that people call it by, separated by commas, such as rounds.example.com or a router's nas.lan or nas.fritz.box. The server refuses any other, apart from an address or a local name such as localhost.
- STET_BEHIND_PROXY=https says that a proxy in front of it handles TLS. With no proxy, as on a local network, set it to `none`. Passwords and cookies then travel unencrypted.
- DATA is the folder that it saves in, which has to be on a disk that lasts. After the first start, set DATA_THERE=1, so that it won't start empty if that disk is missing. Back it up with `out/backup --from FOLDER --to NEW_FOLDER`, and never with cp.
- ADMIN_EMAIL and ADMIN_PASSWORD add the first person in the office. Use an address that's yours, since its mail can reset the password. If nobody in the office can sign in, a new address adds another.
- SMTP is the mail relay's HOST:PORT, and SMTP_LOGIN is user:password@HOST if it needs a login. MAIL_FROM is the sender's address, and SITE_URL is where a mail's links lead.
