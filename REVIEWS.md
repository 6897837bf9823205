# Reviews

## January 9, 2027, at 50efda6

I read the server, the page and the claims, and tried them in scenes and on the built server:
- Handovers together with days off, edited dates, a second handover and a change of time zone.
- Strangers, screens left open through a demotion or a handover, dialogs left open while their row changed, inviting an address that has an account, and two people in the office demoting each other at once.
- Odd dates, zones and numbers, the logbook's search and pages, random clicks in each role, and a phone's width.
- 1,000 checks with full notes, 545 absences, a kill and restart, and data from the first release. None of the large calls that I timed took over 60 ms. I didn't try years of ticks.

In data that this release saved, I found no way for a resident to see another's absence, no wrong list of days and nothing lost.

Dates below are in March 2027, where the 1st is a Monday. The *usual checks* are those from "Start with five usual checks". `lodge_on` is in src/rounds.tests.

### Bugs, worst first

1. **A new family is told that checks are still to do, after he has done them.**
   - Input: the usual checks, with Saturday and Sunday off. Ann is away from the 1st. On Friday the 5th the office hands the Lodge over, with an arrival on Monday the 8th, and lists Bo. The handyman then ticks off all five checks.
   - Right: on the 6th and 7th Bo's screen has nothing due, like the handyman's. NOTES.md lets the two differ only until a check is next done, and only by being less urgent.
   - Seen: on the 6th Bo has "Run the taps: For the return", and the fridge "Due Sun, Mar 7". On the 7th both are "For the return". On both days the handyman's screen for that home says "Not due", and his board has nothing to do.
2. **A weekend trip sends him there on both of his days off.**
   - Input: the usual checks, with Saturday and Sunday off. Ann is away from Friday the 5th to Monday the 8th.
   - Right: one visit, on Friday. By NOTES.md, a check for a return moves back to his last working day if he's off on all of its days, and the home is empty on Friday. If she leaves on Thursday, that's what happens. If the day that a family leaves isn't meant to count, NOTES.md doesn't say so.
   - Seen: her screen lists Saturday and Sunday. Even if he ticks off everything on Friday, the board has the taps due on Saturday, and the fridge on Sunday.
3. **A second handover, after the time zone is moved west, starts the idle days again.** This will be rare.
   - Input: `lodge_on(10)`, so Ann left on the 1st, and Walk and Taps are late. At 09:00 UTC the office hands the Lodge over with no arrival, and sets the zone to Pacific/Honolulu, where it's still the 9th. The list of homes now calls the Lodge occupied, so they hand it over again. Wait two hours, until it's the 10th there.
   - Right: empty for 9 days, with Walk and Taps late, as it is without the second handover. By NOTES.md only a night at home starts the idle days again.
   - Seen: the handyman has it empty for 1 day, with nothing to do.
4. **The page has no way to undo today's tick once the family is home.** This is small.
   - Input: `lodge_on(19)`. He ticks off Taps, and later that day Ann says that she's home.
   - Right: he can still undo it. NOTES.md allows that all day, unless it's a problem that has been put right.
   - Seen: there's no Undo on the board, the home's screen or the logbook.

### For the owner to decide

I saw each of these. Most are deliberate, or are gaps that README.md or NOTES.md names.

- **The office can see every absence, if it wants to.** It invited a second address as a handyman, and that account saw Ann's coming leave. An office member who lived at a home also added Cy there, agreed to it themselves, and saw Cy's trip. Should either need a second person?
- **A handover made by the first release (6f36a3a) still shows the last family's leave, and can give a wrong list.** This matters only if that release was ever used. After the upgrade, the new family saw the day that Ann left, and a tick and its note from her leave. At another such home, they moved the gap's start to before a hidden tick. Their screen then listed January 10, 14 and 17, and the handyman's January 12 and 16. Should those homes be cleared?
- **Changing a gap's "Empty from" can take late checks off the board.** With `lodge_on(10)`, hand over, and have the office move the gap's start from the 10th back to the 8th. Walk and Taps are no longer due, though the house has been empty since the 1st, and nobody is warned. Should an earlier start keep the older count?
- **An open problem doesn't count as something to do before a return.** On the eve of Ann's return he ticked off Taps as a problem, "Burst pipe, water is off". Her card said "No further visit is needed", and her return "Nothing is left to do", though the board did show the problem. Should the return's list name it?
- **A new family may get no days for the guard until they arrive.** This is the open question in NOTES.md. One check that can wait 90 days is enough: it doesn't fall due in the gap, so Bo still had no list after the handyman had done all the others.
- **A handover a day early loses the next family's arrival.** A gap between postings was recorded from the 2nd to the 25th, and the office handed over on the 1st with no date. The home was left with no return date, so no check for the return would fall due. The office can't see that there was one. Should it be kept, as it is once the gap has begun?
- **A delayed family's home leaves the rounds without a word.** With `lodge_on(20)`, nothing has been ticked off and nobody has said that they're back, but the board says "No house needs you today". Should he be told to confirm a return?
