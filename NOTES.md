# Notes

## Rules that always hold

### Who may see and do what

| | Resident | Handyman | Office |
|-|-|-|-|
| See a home's absences, notes and checks | their own | every home | their own, or where nobody is listed |
| Record, change or cancel an absence, or come home early | their own | every home | the same homes |
| List the checks, tick them off, and see the rounds, the planner and the logbook | no | yes | no |
| Set the time zone and the days off | no | yes | yes |
| Add homes, add people to them or take them off, invite people and give roles | no | no | yes |
| Agree to a request to list someone, or decline it | at their own home | the same | the same |

- Residents never see one another's absences, nor anything that gives one away. Nor does the office,
  beyond what the table allows, since whoever runs it is likely to be a resident too.
- After any handover, neither the office nor the next family can see an absence, a note or a tick
  that was entered for the last one, or how long the home had stood empty. When their own home was
  handed over, and how often, is no secret from them.
- Nobody comes to be listed with a family unless the office asked for it and one of that family
  agreed. Until then that person can see and do no more there than before. Nobody in the office can
  ask for themselves.
- Nobody joins without an invitation.

### What falls due

- Nothing falls due while a home is occupied, and nothing can be ticked off there. So an early
  return, or the next family's arrival, takes it off the rounds at once.
- Idle days count from the later of the last check and the day the house emptied. Only a night at
  home starts them again, and a handover doesn't.
- A check falls due no later than the day its idle days run out, and before the day the family
  returns. One that would fall due on that very day is brought forward to the day before.

### What the screens promise

- Once the handyman has done all that a home's card lists, nothing falls due there before the day
  that it gave, unless dates, checks, ticks or settings are changed.
- If he keeps to the planner, no check waits longer than it can, and each return gets its checks. It
  never sends him to a home on more days than it would without extras.
- No return is shown as ready while a problem is open at that home.
- Whenever a home's screen lists days, they're just those that his planner has for that home, with
  none missing. No day is listed on which the home is occupied.

### What's saved

- A home's absences never overlap.
- A tick carries the day it was made and the handyman who made it, and so does a repair. Neither is
  ever rewritten, or moved to another home.

## Other rules that people will notice

### Homes and people

- No two homes have the same name, and nor do two checks.
- A home can only be removed once nobody is listed there. Its logbook entries go with it.
- Someone who is added where nobody is listed is listed at once. Whoever a family agrees to sees all
  of its absences, past and future.
- A person is listed or waiting at one home at a time, and meanwhile their invitation can't be
  withdrawn.
- A request lasts until it's answered or withdrawn, or the home is handed over. A later answer to it
  is refused, even if the office has since asked again. Nobody is sent a mail about it.
- Only someone who can sign in can answer. So a partner waits until the first person who was listed
  has accepted their invitation.
- Where nobody is listed, the office and whoever is listed next can see what's recorded, until the
  home is handed over. The forms for an absence warn of that.

### Absences and dates

- A home is occupied unless an absence says otherwise, even if nobody is listed there. It's empty
  from the day the family leaves, and occupied from their return date, whether or not anyone has
  said that they're back. A family that's delayed changes the date, even after it has passed.
- A return date may be left open. The checks then repeat until one is given.
- Two absences need a night at home between them. Otherwise they are one absence, and recording
  them as two would start the idle days again.
- A date that's entered has to be within three years of today, which is taken as 3 × 366 days.
- Days change at midnight in the embassy's time zone, which is UTC until someone sets it. Moving the
  zone west can make it yesterday again, and until midnight each home is then as it was yesterday,
  even if its family has just come home.

### Checks

- Every family that a check applies to can read its name, but only the handyman its instructions.
- A check is for every home unless some are picked in "Only at these homes". While that field holds
  text that hasn't been picked, other than spaces, the form asks him to pick a home or clear it, and
  saves nothing.
- A check that's added during an absence counts from the day the house emptied, so it may be late
  at once. Removing a check keeps its entries in the logbook.
- A check can also be wanted in the last few days before a return, or only then. That's skipped for
  a trip that's no longer than those days, or if he has no working day after the day the house
  emptied and before the return.

### Days off

- A check that would fall due on one of the handyman's days off moves back to his last working day,
  if there's been one since its idle days began. Otherwise it falls due on the day off. So on a trip
  from Friday to Monday, with weekends off, a check that can wait 3 days falls due on Sunday.
- A check that's wanted for a return takes the first working day of those last few days, and only
  moves back if he's off on all of them.

### Cards and extras

- A home has a visit today if one of its checks is due or late, or has been ticked off there today.
  A tick doesn't count once its check has been removed, or is no longer for that home.
- The visit that he can't avoid is the first day on which anything would fall due if he did all of a
  home's checks today, apart from those that he has marked "Never bring this forward" and aren't due.
- At a visit, an extra is an unmarked check that isn't due or done today, and would fall due before
  the visit that he can't avoid, and not on that very day. If there's no such visit, it's any of them
  that would still fall due. Only a card for a visit has extras, and a home's own screen never does.
- An extra isn't due. It's in none of the board's totals, a home with only extras left is finished,
  and one that he leaves falls due on its own day. One that he ticks off is an ordinary tick, and
  joins the others above "While you're there". Ticking off one listed check adds or drops no other.
- A card gives the day of the next visit if he does all that's listed, or says that none is needed
  in this absence. While extras are left, it also gives the day if he leaves them.

### Ticks and problems

- Any check can be done early, but only once a day at each home.
- "Tick off all" is offered where two or more checks are left on a card, extras included. It saves
  all or none, each as its own entry with no note. It's refused if the day has changed, or the checks
  that are left aren't the ones he saw. A check that has only been edited is still the same one.
- A tick can be undone on the day it was made, unless it's a problem that has been put right.
- A problem needs a note, and stays open until the handyman says how it was put right, even through
  a handover. Meanwhile each of that home's returns names it, on the board and in the planner, with
  its check, day and note, oldest first. The home's card doesn't say that no further visit is needed.

### The planner and the handyman's days

- The planner and the lists for each return assume that he does the extras on each day that
  something is due. They have no visit for extras alone, so once today's due checks are done, they
  take the rest as skipped. The end of the four weeks makes no difference to what's an extra.
- Today's board lists the returns of the next seven days.
- A home's screen lists the days of the planner's visits there, so that the guard can let him in.
  They're soonest first and each once, with their weekdays and no checks, and take in absences that
  haven't begun. "Today" is listed while something is due or late. If there are no days, one line
  says so.

### Handovers

- **What one does.** Any home can be handed over, even if nobody is listed there, and that's the only
  way to take off the last resident. It takes everyone off, erases the home's dates and notes, and
  leaves it empty until the next family arrives.
- **The arrival.** If the office gives none, and a gap between postings is running, the one that was
  recorded for that gap is kept. If they give today, the home is occupied at once, with no absence
  left in it. An earlier day is refused.
- **Idle days.** For the handyman, an absence that begins on or before the day of a handover counts
  from its own start or the day the house had emptied, whichever is earlier. Everyone else sees only
  the dates that were entered, so until a check is next done they may see it as less urgent.
- **Forms that were left open.** A form or a question about an absence, or a tick's note, is refused
  if the home has been handed over since it was opened, however often it's sent. It saves nothing,
  and says that the home has changed hands. Whoever can no longer see the home is told just what a
  neighbor would be. "Good to know" starts afresh instead.

### The handyman's days after a handover

What a handover hides can move his days, and a wrong list is worse than none. So while an absence
that began on or before the day of the handover is running or to come, only he is given the list.
Anyone else gets one line that says to ask him, and none of a later absence's days either.

They get the list back when that absence is over, or as soon as all of these are true:

1. He has done each check that has idle days, since the handover and during that absence.
2. He has done each check that's only for the return, or its last few days begin after the handover.
3. If any check is wanted for the return, he has a working day before it. That has to come after the
   absence's first day if he has done the check, and after the handover if he hasn't.

Moving the time zone west adds two things:

- A hidden tick can be dated later than the handover. So "after the handover" in 2 and 3 means after
  the date that it then was in the zone furthest east, and an absence that begins before that date
  keeps the list back too. For a handover that an earlier release saved, it's two days later.
- If a planned visit now falls before the handover, on a day when the home counts as occupied, even
  the handyman gets no list there.
