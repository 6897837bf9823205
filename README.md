# While the House Stands Empty

This is a web app for an embassy whose staff homes stand empty during leave and between postings. An empty house needs checks, such as running the taps. The app tells the resident handyman which houses need him today, and times the checks to finish before each family returns. Nothing falls due while someone is home.

Three kinds of people sign in to it:

- **Residents** record when they're away, and say if they're home early. They see how their own home is doing and which days the handyman is coming, and never see one another's absences.
- **The handyman** lists the checks, and how many idle days each can wait. His board has a card for each house that needs him today, where he ticks checks off and notes any problem. A card also offers *extras*, which are checks that would save him a trip if he did them early. He has a four-week planner and a logbook too.
- **The housing office** adds the homes, invites people, and *hands a home over* when one family's posting ends. It isn't shown who is away.

[NOTES.md](NOTES.md) has the exact rules.

## Trying it

You need Stet, and Node 22.15 or later. Start the server from this folder:

    ADMIN_EMAIL=office@example.com ADMIN_PASSWORD=a-long-password stet run

It keeps its data in data/, and prints each mail in the terminal instead of sending it. With no data yet, these steps take you as far as the handyman's first tick.

1. Once it says "ready", open http://127.0.0.1:8080, and sign in with that address and password. You're now the office.
2. Press **Add a home**, enter the name `Lodge`, and press **Add home**.
3. Go to **People**, and press **Invite someone**. Enter `Hal` and `hal@example.com`, choose the role **Handyman**, and press **Send invitation**.
4. Open the link that's printed in the terminal. Enter a password such as `another-long-password`, and press **Set password** and then **Sign in with it**. Sign in as `hal@example.com`.
5. Go to **Checks**, and press **Start with five usual checks**.
6. Go to **Homes**, open **Lodge**, and press **Record an absence**, as its family usually would. Move **Empty from** back by four days, leave **Back on** blank, and press **Save absence**.
7. Go to **Today**. The walk can only wait four days, so it's due. If today is Monday, March 1, the Lodge's card has these lines, along with its buttons and each check's instructions:

       Lodge                                  1 to do
       No return date

       Walk the house    Due today
       Idle 4 days, can wait 4

       While you're there
       Run the taps      Due Thu, Mar 4
       Idle 4 days, can wait 7

       Next visit Fri, Mar 5 (in 4 days)
       If you leave the extra: Thu, Mar 4 (in 3 days)

8. Press the round button beside **Walk the house**. It now says "Done today", the card says "Finished", and the tick is in the **Logbook**.

To bring in a family, the office invites a resident, and then adds them on their home's screen.

## Working on it

    stet run --watch        # serves the page at port 8081, and follows your edits
    stet prove              # proves the claims
    stet test --scripts     # runs the tests, some of them in Chromium
    stet accept             # records the saved types, after they change
    stet release            # writes the server, with the page in it, to out/

The server is in src/, and the page is in site/. [AGENTS.md](AGENTS.md) says where each kind of change goes.

## What's proved

A *claim* is a rule in the source that `stet prove` proves for every input. This is a summary, and the files that it names have the exact claims, which `stet prove --list-claims` prints.

- **When a check falls due** (src/schedule.stet). Nothing falls due outside an absence. Idle days count from the later of the last check and the day the house emptied, and a check that has waited as long as it can is always due. Days off and returns move it just as NOTES.md says.
- **Extras and the plan** (src/extras.stet). A card's extras are just those that NOTES.md gives. If he does all that's listed, nothing falls due in that absence before the next visit that the card gave. If he keeps to the plan, no check that's still in time runs late, none is left to do at a return, and the extras never add a visit.
- **The board and the planner** (src/rounds.stet, src/planner.stet). The board has every empty home and no occupied one, and marks just the due checks as to do. The planner has every absence in its four weeks, with just its plan's visits. Each return is sent with just the problems that are open at that home.
- **A home's own screen** (src/home_page.stet, src/visit_days.stet). It marks checks as the board does, from the ticks and dates that the person may see. Any days that it lists for the handyman are just those of his planner. After a handover, that assumes that what's hidden came before it.
- **Privacy** (src/access.stet, src/privacy.stet). No reply or refusal that a resident or the office gets depends on an absence, a note or a tick that's hidden from them, and no change of theirs reveals one. This leaves out the calls about accounts, and the arrival date that a handover keeps.
- **A handover** (src/handover.stet). It leaves nobody listed, erases the family's notes and absences, hides every tick, and loses none of the handyman's idle days. A call that records or changes an absence, saves the notes or ticks off one check is refused if it names the home as it was before a handover.
- **Absences and ticks** (src/absences.stet, src/household.stet, src/ticking.stet). No two different absences of a home overlap, and an early return leaves it occupied. A tick is saved as it was entered, and "Tick off all" saves just the checks that he saw.
- **Every change to the saved data** (src/rules.stet). Only the right people change the homes, the checks, the calendar and a family's absences. Nobody is listed with a family unless the office asked and one of them agreed. A tick has its true day and handyman, is never made at an occupied home, and is never rewritten except to add its repair. These rules are checked again as each change is saved.

The proofs are about the server's calls that return. They take Stet's store, its sign-in and today's date on trust, and don't cover what an earlier release saved.

One more rule is checked on every call: if a home's list of days would have one on which it's occupied, no list is given.

## What's only tested

Anything that the claims don't say is only tested. That's mainly:

- Everything that the page does, including that a form names the home as it was when the form was opened, and that a return with an open problem isn't shown as ready.
- Working out today's date, whether a check is called late or due, its count of idle days and its next date, the totals, the order of most lists, the logbook and a home's history.
- Inviting people, signing in and giving roles, and which roles may list the homes, checks and people or open the planner and the logbook.
- That only the handyman reads a check's instructions, and that his changes copy nothing from one home to another.
- That what a handover hides does come before it, and just when a new family gets the handyman's days.
- That an edit, a cancellation, an undo or a repair saves what was asked for, and that most calls are accepted when they should be.
- People acting at once, lost replies and restarts.

Most tests are *scenes*, which run the real server and page on a simulated network and clock. src/jobs.tests and src/extras.tests compare the program with slow, plain models on random input, and src/access.tests plays scenes with and without a secret to see whether anyone can tell. How long a reply takes is neither proved nor tested.

## Known limits

Two small bugs are still open:

- The page has no Undo for today's tick once the family is home.
- Two homes can have names that differ only in their spaces, and then look the same.

These are for the owner to decide:

- The office is trusted with roles and homes. One of them could see every absence by inviting a second address as a handyman, or one family's by adding them to their own home and agreeing to it. Any of them can demote or disable the others. Whoever can read the server's disk can read everything.
- If the first release handed a home over, the next family may still see the last one's leave and its ticks, and be given the wrong days for the handyman. Whoever an earlier release listed with a family stays listed.
- A handover with no arrival, made before a recorded gap between postings has begun, loses that gap's arrival. Made during the gap, it shows the office that date, and the family's form doesn't warn of this.
- A new family isn't told of a problem that was found before the handover and is still open.
- A home leaves the rounds on its return date without a word, even if the family is delayed. A return date that's changed by mistake to one that has passed ends the absence at once, with no question.
- If a home's first resident was invited at a mistyped address, only a handover takes them off, and that erases the home's dates.
- Inviting an address again, before it has accepted, changes that person's name and role with no warning.
- "Never bring this forward" doesn't stop days off or a return from doing so, so a pool may be dosed on two days running.
- The logbook's search doesn't find dates, the time zone's field finds "New York" but not "America/New_York", and a very long word in a check's name runs out of a return's card.

## Parts of Stet's that it leaves

The tables, dialogs, menus, toasts, tooltips, comboboxes and icons are Stet's. The planner's chart isn't an extra/data_table, since its bars run across the days, and it has nothing to sort or filter. The checks aren't in an extra/sortable, since their order decides nothing.

## Putting it online
Stet's pages are experimental, and `stet doc KNOWN.pages` lists their known bugs.

For a hosting service, run `stet release --verify --target x86_64-linux-gnu` and then `stet deploy docker`, which adds a Dockerfile and out/backup. Ship everything in out/, and give it these settings. `stet doc DEPLOY BACKUPS` has the rest.
- HOST=0.0.0.0 serves other machines, and PORT is 8080 by default. HOSTS lists the names that people call it by, separated by commas, such as rounds.example.com or a router's nas.lan or nas.fritz.box. The server refuses any other, apart from an address or a local name such as localhost.
- STET_BEHIND_PROXY=https says that a proxy in front of it handles TLS. With no proxy, as on a local network, set it to `none`. Passwords and cookies then travel unencrypted.
- DATA is the folder that it saves in, which has to be on a disk that lasts. After the first start, set DATA_THERE=1, so that it won't start empty if that disk is missing. Back it up with `out/backup --from FOLDER --to NEW_FOLDER`, and never with cp.
- ADMIN_EMAIL and ADMIN_PASSWORD add the first person in the office. Use an address that's yours, since its mail can reset the password. If nobody in the office can sign in, a new address adds another.
- SMTP is the mail relay's HOST:PORT, and SMTP_LOGIN is user:password@HOST if it needs a login. MAIL_FROM is the sender's address, and SITE_URL is where a mail's links lead.
