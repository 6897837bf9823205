# Notes

## Open questions

- On a trip from Friday to Monday, with weekends off, should a check that can wait just 3 days be
  skipped too? It runs out on the day of the return. That's taken as idle days, and not as being
  wanted for the return, so it still falls due on Sunday, as a rule below requires.

## Rules that always hold

### Who may see and do what

| | Resident | Handyman | Office |
|-|-|-|-|
| See a home's absences, notes and checks | their own | every home | their own, or where nobody is listed |
| Record, change or cancel an absence, or come home early | their own | every home | the same homes |
| List the checks, tick them off, and see the rounds, the planner and the logbook | no | yes | no |
| Set the time zone and the days off | no | yes | yes |
| Add homes, add people to them or take them off, invite people and give roles | no | no | yes |
| Agree to a request to list someone, or decline it | at their own home | the same | the same |

- Residents never see one another's absences, nor anything that gives one away. That includes the
  last family's at their own home.
- The office doesn't see who is away, since whoever runs it is likely to be a resident too. It sees
  only its own home, and homes where nobody is listed.
- Nobody comes to be listed with a family unless the office asked for it and one of that family
  agreed. Until then it's only a request, and that person can see and do no more there than before.
- Nobody in the office can ask for themselves.
- After any handover, neither the office nor the next family can see an absence, a note or a tick
  from before it. Nor are they shown how long the home had stood empty. Their screens start at the
  handover, and only the handyman's idle days go back further. When their own home was handed over,
  and how often, is no secret from them.
- No absence or note that was entered for one family is shown to the next.
- Nobody joins without an invitation.

### The rounds

- Nothing falls due while a home is occupied, and nothing can be ticked off there.
- Nothing falls due at a home whose next family has arrived.
- Idle days count from the later of the last check and the day the house emptied. Only a night at
  home starts them again, and a handover doesn't.
- A check falls due no later than the day its idle days run out.
- Whatever falls due does so before the day the family returns. A check that would fall due on that
  very day is still needed, and is brought forward to the day before.
- A resident's early return takes that home off the rounds at once.
- A home's absences never overlap.
- A tick carries the day it was made and the handyman who made it, and so does a repair. Neither is
  ever rewritten, or moved to another home.
- Once he has done all that a home's card lists, nothing falls due there before the day that it
  gave, unless dates, checks, ticks or settings are changed.
- If he keeps to the planner, no check waits longer than it can, and each return gets its checks.
- No return is shown as ready while a problem is open at that home.
- The planner never sends him to a home on more days than it would without extras.
- Whenever a home's screen lists days, they're just those that his planner has for that home, with
  none missing. No day is listed on which the home is occupied.

## Other rules that people will notice

- A home is empty from the day the family leaves, and occupied on the day they return. Days change
  at midnight in the embassy's time zone, which is UTC until someone sets it. Moving the zone west
  can make it yesterday again, and until midnight each home is then as it was yesterday, even if its
  family has just come home.
- A home counts as occupied unless an absence says otherwise, even if nobody is listed there.
- A return date may be left open. The checks then repeat until one is given.
- A home counts as occupied from its return date, whether or not anyone has said that they're back.
  A family that's delayed changes the date, even after it has passed.
- Two absences need a night at home between them. Otherwise they are one absence, and recording
  them as two would start the idle days again.
- A date that's entered has to be within three years of today.
- A check can also be wanted in the last few days before a return, or only then. That's skipped for
  a trip that's no longer than those days, or if he has no working day after the day the house
  emptied and before the return. Idle days still count on such a trip, so a check that runs out on a
  day off, or on the day of the return, can fall due on a day off.
- A check that would fall due on one of the handyman's days off moves back to his last working day,
  if there's been one since it was last done. One that's wanted for a return takes the first
  working day of those last few days, and only moves back if he's off on all of them.
- A check can be done early, but only once a day at each home.
- A home has a visit today if one of its checks is due or late, or has been ticked off there today.
  A tick doesn't count once its check has been removed, or is no longer for that home.
- The visit that he can't avoid is the first day on which anything would fall due if he did all of a
  home's checks today, apart from those that are marked "Never bring this forward" and aren't due.
- At a visit, an extra is an unmarked check that isn't due or done today, and would fall due before
  the visit that he can't avoid, and not on that very day. If there's no such visit, it's any of them
  that would still fall due. A home with no visit today has no extras.
- No check is marked at first, and he can still tick a marked one early.
- An extra isn't due. It's in none of the board's totals, a home with only extras left is finished,
  and one that he leaves falls due on its own day. One that he ticks off is an ordinary tick, and
  joins the others above "While you're there". Ticking off one listed check adds or drops no other.
- A card gives the day of the next visit if he does all that's listed, or says that none is needed
  in this absence. While extras are left, it also gives the day if he leaves them.
- A home's own screen shows no extras, even to the handyman, and gives each check its own day.
- "Tick off all" is offered where two or more checks are left on a card, extras included. It saves
  all or none, each as its own entry with no note. It's refused if the day has changed, or the checks
  that are left aren't the ones he saw. A check that has only been edited is still the same one.
- The planner and the lists for each return assume that he does the extras on each day that
  something is due. They have no visit for extras alone, so once today's due checks are done, they
  take the rest as skipped. The end of the four weeks makes no difference to what's an extra.
- A home's screen lists the days of the planner's visits there, soonest first and each once, with
  their weekdays and no checks. That takes in absences that haven't begun. "Today" is listed while
  something is due or late. If there are no days, one line says so.
- A tick can be undone on the day it was made, unless it's a problem that has been put right.
- A problem needs a note, and stays open until the handyman says how it was put right.
- Each return, on the board and in the planner, names the problems that are open at that home, in
  the order they were found, with their check, day and note. That includes any from before a
  handover. Meanwhile the home's card doesn't say that no further visit is needed.
- A problem isn't a due check. It adds no visit, and changes no total and no day for the guard. A
  card is still "Finished" once today's checks are done, and a home can still wait.
- Every family that a check applies to can read its name, but only the handyman its instructions.
- While "Only at these homes" holds text that hasn't been picked, a check isn't added or edited, and
  the field asks him to pick a home or clear it. With no home and no text but spaces, it means every
  home.
- A check that's added during an absence counts from the day the house emptied, so it may be late
  at once. Removing a check keeps its entries in the logbook.
- Someone who is added where nobody is listed is listed at once. Whoever a family agrees to sees all
  of its absences, past and future.
- A person is listed or waiting at one home at a time, and meanwhile their invitation can't be
  withdrawn.
- A request lasts until it's answered or withdrawn, or the home is handed over. A later answer to it
  is refused, even if the office has since asked again. Nobody is sent a mail about it.
- Only someone who can sign in can answer. So a partner waits until the first person who was listed
  has accepted their invitation.
- No two homes have the same name, and nor do two checks.
- The planner looks four weeks ahead, and today's board lists the returns of the next seven days.
- Any home can be handed over, even if nobody is listed there. That takes everyone off it, erases
  its dates and notes, and leaves it empty until the next family arrives. It's the only way to take
  off the last resident. If the office gives no date, and a gap between postings is running, the
  arrival that was recorded for it is kept.
- A form for an absence or a tick that was opened before a home's handover is refused after it,
  however often it's sent. It saves nothing, and says that the home has changed hands. Whoever can
  no longer see the home is told just what a neighbor would be, that it "isn't yours to see, has
  changed hands or has been removed".
- Nor can a question that was asked before a handover cancel or end an absence after it. "Good to
  know" starts afresh at a handover, and a problem from before one can still be put right. "Tick
  off all" has no form or note, and isn't refused just for a handover.
- If the next family is already in, the office gives today as their arrival. The home is then
  occupied at once, with no absence left in it. An earlier day is refused.
- For the handyman, an absence that begins on or before the day of a handover counts from its own
  start or the day the house had emptied, whichever is earlier. The office and the next family see
  only the dates that were entered.
- Until a check is next done after a handover, the new family may see it as less urgent than the
  handyman does. They don't see a problem that he found before the handover.
- While an absence that began on or before the day of a handover is running or to come, only the
  handyman is given the home's days. Anyone else gets one line that says to ask him, and none of a
  later absence's days either. The list comes back once he has done each check that has idle days
  since the handover. A check that's only for a return needn't be done, if its days begin after the
  handover. If any check is wanted for the return, he also needs a working day between the handover
  and the return.
- A tick from before a handover can have a later date, if the time zone was moved west. So in that
  rule, an absence or a check's days also have to be clear of the date that it then was in the zone
  furthest east: the absence starts no sooner, and the days start later. For a handover that an
  earlier release saved, that date is taken to be two days after it.
- If moving the zone west puts a planned visit before a handover, on a day when the home counts as
  occupied, the handyman gets no list there either.
- Where nobody is listed, the office and whoever is listed next can see what's recorded, until the
  home is handed over. The forms for an absence warn of that.
- A home can only be removed once nobody is listed there. Its logbook entries go with it.
