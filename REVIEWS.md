# Reviews

What's marked *Fixed* or *Settled* has been dealt with since, and the rest is still open.

## January 9, 2027, at 50efda6

I read the server, the page and the claims, and tried them in scenes and on the built server:
- Handovers together with days off, edited dates, a second handover and a change of time zone.
- Strangers, screens left open through a demotion or a handover, dialogs left open while their row changed, inviting an address that has an account, and two people in the office demoting each other at once.
- Odd dates, zones and numbers, the logbook's search and pages, random clicks in each role, and a phone's width.
- 1,000 checks with full notes, 545 absences, a kill and restart, and data from the first release. None of the large calls that I timed took over 60 ms. I didn't try years of ticks.

In data that this release saved, I found no way for a resident to see another's absence, no wrong list of days and nothing lost.

Dates below are in March 2027, where the 1st is a Monday. The *usual checks* are those from "Start with five usual checks". `lodge_on` is in src/rounds.tests.

### Bugs, worst first

1. *Fixed.* **A new family is told that checks are still to do, after he has done them.**
   - Input: the usual checks, with Saturday and Sunday off. Ann is away from the 1st. On Friday the 5th the office hands the Lodge over, with an arrival on Monday the 8th, and lists Bo. The handyman then ticks off all five checks.
   - Right: on the 6th and 7th Bo's screen has nothing due, like the handyman's. NOTES.md lets the two differ only until a check is next done, and only by being less urgent.
   - Seen: on the 6th Bo has "Run the taps: For the return", and the fridge "Due Sun, Mar 7". On the 7th both are "For the return". On both days the handyman's screen for that home says "Not due", and his board has nothing to do.
2. *Fixed.* **A weekend trip sends him there on both of his days off.**
   - Input: the usual checks, with Saturday and Sunday off. Ann is away from Friday the 5th to Monday the 8th.
   - Right: one visit, on Friday. By NOTES.md, a check for a return moves back to his last working day if he's off on all of its days, and the home is empty on Friday. If she leaves on Thursday, that's what happens. If the day that a family leaves isn't meant to count, NOTES.md doesn't say so.
   - Seen: her screen lists Saturday and Sunday. Even if he ticks off everything on Friday, the board has the taps due on Saturday, and the fridge on Sunday.
3. *Fixed.* **A second handover, after the time zone is moved west, starts the idle days again.** This will be rare.
   - Input: `lodge_on(10)`, so Ann left on the 1st, and Walk and Taps are late. At 09:00 UTC the office hands the Lodge over with no arrival, and sets the zone to Pacific/Honolulu, where it's still the 9th. The list of homes now calls the Lodge occupied, so they hand it over again. Wait two hours, until it's the 10th there.
   - Right: empty for 9 days, with Walk and Taps late, as it is without the second handover. By NOTES.md only a night at home starts the idle days again.
   - Seen: the handyman has it empty for 1 day, with nothing to do.
4. **The page has no way to undo today's tick once the family is home.** This is small.
   - Input: `lodge_on(19)`. He ticks off Taps, and later that day Ann says that she's home.
   - Right: he can still undo it. NOTES.md allows that all day, unless it's a problem that has been put right.
   - Seen: there's no Undo on the board, the home's screen or the logbook.

### For the owner to decide

I saw each of these. Most are deliberate, or are gaps that README.md or NOTES.md names.

- **The office can see every absence, if it wants to.** It invited a second address as a handyman, and that account saw Ann's coming leave. An office member who lived at a home also added Cy there, agreed to it themselves, and saw Cy's trip. Should either need a second person?
- **A handover made by the first release (6f36a3a) still shows the last family's leave, and can give a wrong list.** This matters only if that release was ever used. After the upgrade, the new family saw the day that Ann left, and a tick and its note from her leave. At another such home, they moved the gap's start to before a hidden tick. Their screen then listed January 10, 14 and 17, and the handyman's January 12 and 16. Should those homes be cleared?
- *Fixed.* **Changing a gap's "Empty from" can take late checks off the board.** With `lodge_on(10)`, hand over, and have the office move the gap's start from the 10th back to the 8th. Walk and Taps are no longer due, though the house has been empty since the 1st, and nobody is warned. Should an earlier start keep the older count?
- *Fixed.* **An open problem doesn't count as something to do before a return.** On the eve of Ann's return he ticked off Taps as a problem, "Burst pipe, water is off". Her card said "No further visit is needed", and her return "Nothing is left to do", though the board did show the problem. Should the return's list name it?
- *Settled.* **A new family may get no days for the guard until they arrive.** This is the open question in NOTES.md. One check that can wait 90 days is enough: it doesn't fall due in the gap, so Bo still had no list after the handyman had done all the others.
- **A handover a day early loses the next family's arrival.** A gap between postings was recorded from the 2nd to the 25th, and the office handed over on the 1st with no date. The home was left with no return date, so no check for the return would fall due. The office can't see that there was one. Should it be kept, as it is once the gap has begun?
- **A delayed family's home leaves the rounds without a word.** With `lodge_on(20)`, nothing has been ticked off and nobody has said that they're back, but the board says "No house needs you today". Should he be told to confirm a return?

## January 9, 2027, a second look, at 3b9051b

I looked where the review above didn't, and its findings aren't repeated here. I tried:
- Five years of ticks: 45,057 of them, at 40 homes with 12 checks. A throwaway copy with its date set back saved them, and the real build served them. The slowest call that I timed took 77 ms, and the longest history was in order.
- What the forms make of half-finished input: pickers that are typed in with nothing picked, a partly erased date in Chromium, odd numbers, and names that look alike.
- Forms that add something, left open through a handover, and an invitation that's mistyped or sent again.
- A full or failing disk during "Tick off all", ticking offline, a board left open through an outage or a disabled account, and signing in again under an open screen.
- The pages that the server draws for a neighbor, the office and a visitor, six browser languages, a distant device time zone, and long names on a phone.

I found no wrong due date and no lost data. I didn't try a mail outage or a backup. Dates and `lodge_on` are as above.

### Bugs, worst first

1. *Fixed.* **An absence that's typed for one family can be saved for the next, who then read it.** The dialog has to stay open through a handover, so this will be rare.
   - Input: `lodge_on(10)`. On the Lodge's screen the handyman opens "Record an absence", and types the 25th to the 31st, with the note "Ann is in hospital". The office hands the Lodge over with today as the arrival, and lists Bo. The handyman then presses "Save absence".
   - Right: he's stopped, and told that the home has changed hands. By NOTES.md, residents never see the last family's absences. "Change an absence", "Save notes" and "They're home now" are all stopped after a handover.
   - Seen: it's saved with no warning. Bo's home has Ann's dates and her note, and lists the 29th and 30th for the guard. On the 29th the board sends the handyman to the Lodge, where Bo is at home.
   - The dialog for a tick does the same. Hand over with an arrival on the 20th while it's open, and the note that he had typed for Ann goes into Bo's history.
2. *Fixed.* **A check that's entered for one home is saved for every home.**
   - Input: `lodge_on(1)`, with Bo away from the Villa too. The handyman adds "Dose the pool", which can wait 3 days. He types "Villa" in "Only at these homes" without picking it from the list, clicks in "How to do it", and presses "Save check". The field still reads "Villa".
   - Right: it's only for the Villa, or he's asked to choose. The pickers for the time zone and for a resident both say "Choose one of the options."
   - Seen, in Chromium too: it's saved for every home, and the only sign is "Every home" on its card. On the 4th the board has the pool due at the Lodge. Ann's days for the guard change from the 5th, 9th, 13th, 17th and 19th to the 4th, 7th, 10th, 13th, 16th and 19th.
3. **Two homes can be shown with the same name.** This is small.
   - Input: the office adds "Villa 1", and then adds it again with two spaces before the 1. A no-break space is accepted too.
   - Right: "Another home has that name.", as for " villa 1 ". By NOTES.md no two homes have the same name.
   - Seen: both are saved, and the list of homes has two rows that read "Villa 1".

### For the owner to decide

I saw each of these.

- **A mistyped address for a home's first resident can only be undone by erasing the home's dates.** The office invited anm@example.com for Ann and listed it, and the handyman recorded her leave from the 1st to the 20th. "Withdraw invitation" says to take her off first, and taking her off says to hand the home over. Her right address only waits, since nobody can agree to it. A handover on the 6th either lost her return date or, with today as the arrival, took the empty house off the rounds. Should the office be able to take off someone who has never accepted?
- **A handover can show the office a family's return date.** Ann recorded the 1st to the 20th as "Between postings". On the 4th the office handed over with no date, and its list of homes had the Lodge empty until the 20th. README.md names this, but her form doesn't warn her. Should it?
- **Inviting an address again changes that person's name and role, without a word.** The handyman's invitation had expired, and the office sent another to his address, under another name and with the role left at the form's default. He became a resident with that name. Should the form say that the address is already invited?
- **"Never bring this forward" doesn't stop days off or a return from doing so.** With weekends off and Ann away from the 1st to the 29th, a marked pool that can wait 3 days is planned on both Thursday and Friday of each week. NOTES.md allows it, but the form offers the mark for dosing a pool. Is dosing on two days running all right?
- **A slip in a return date ends an absence at once.** With `lodge_on(10)`, Ann changed "Back on" to March 2, as she might for April 2. Nothing asked her to confirm, and the house left the board with two checks late. "We're home now" does ask. Should this?
- **The new family isn't told of a problem that's still open.** He noted a leak on the 10th, the Lodge was handed over that day, and Bo arrived on the 12th. Bo's home had nothing to put right, though the logbook did. NOTES.md says so. Should they see it without its date?
- **Three small things.** Searching the logbook for a date that it shows, such as "Mar 10", finds nothing. Nor does typing "America/New_York" for the time zone, though "New York" works. A check's name with a 43-letter word runs out of a return's card, and off the side of a phone.
