# Notes

## Rules that must always hold
1. A crew withdraws as soon as its walk to safety no longer beats the fire by the instructor's
   margin, and no sooner. So the fire never catches a crew.
2. An unfinished firebreak protects only the squares actually cleared.
3. Burned ground never burns a second time.
4. The fire reaches each square at the earliest time that it can, by any way.
5. Only I can give orders to my sector's crews, and only the instructor can change the exercise.
6. A shift runs once, and what happened in it never changes afterward.
7. Nobody outside an exercise can see it.
8. A crew is never `finished` in a shift in which the fire took a square of its line that could have
   been cleared, and is never `overrun` in any other shift.
9. While a key is set, nobody creates an exercise without it.
10. A trial tells the truth: if the shift then runs with the same orders and winds, its report is
    exactly the trial's.
11. A trial changes nothing but the count of trials used.
12. No sector gets a trial beyond its allowance, even when several are sent at once.
13. A plan is given whole or not at all, even if the shift closes or the service stops at that
    moment.
14. Once a plan that I tried has been given, a trial with no orders has that same answer, if nothing
    else has changed.
15. No crew walks, and no escape route leads, over burned ground that the fire could still spread
    from when the shift began.
16. A crew that leaves work undone is listed as having withdrawn, or is `held_back` if it's in a
    safety zone, if the fire has a part in its stopping, whenever that ground caught. That's judged
    where and when the crew stops, so time that it lost to the fire on its way out doesn't count.
17. A crew's count of cleared squares doesn't depend on the order in which the crews are listed.

## Other rules
These are the ones that neither SPEC.md nor README.md gives.

### Members and exercises
- Whoever creates an exercise instructs it. They can give a sector to any member, including
  themselves, and the member isn't asked first.
- Everyone in an exercise sees the same things, including the winds to come.
- Sectors needn't cover the map or hold their crews' starts. A home that's in no sector can be at
  risk, but has no fire path.
- Deleting an account deletes the exercises that it instructs, and frees its sectors.
- The key is compared byte for byte, and a header that's sent twice is a wrong one. A repeat of
  `POST /exercises` under one `Idempotency-Key` needs the key too.
- A key may have spaces and tabs inside it. The control characters that it can't have include DEL
  and U+0080 to U+009F.

### Orders and shifts
- An order is for one shift, and a later one replaces it, whether either came alone or in a plan. It
  stays when its cadet leaves or is replaced. A crew with none rests.
- An order has to stay inside its crew's sector, though the crew's walks needn't.
- A single order is refused first for an unknown crew (404), then for another's crew (403), then for
  a shift that isn't open (409), and then for what it says (400). A plan, like a trial, is refused
  first for its shift, and then for its first bad order, where an unknown crew is a 400. So an
  instructor's plan gets 403 for another's crew only if nothing else is wrong with it.
- A deadline is for one shift, and can't be in the past. Leaving out `at` is the same as null. One
  after the year 9999 that an older version stored is shown as `+010000-…`.
- A closed shift that can't be run or saved, as when memory is short, is tried until it can be.
- An exercise runs all of its shifts, even if the fire is out.

### Crews
- Crews know the true winds and what's been cleared, but don't count on work that isn't done yet.
- Rock, road and cleared squares are safe to stand on, but only an `S` is safety.
- A step's climb is rounded down to tens of meters, and a fire's crossing up to a whole minute.
- The escape check is about leaving a square. It doesn't ask whether a crew could get there by then.
- A crew clears its line in order, as a staircase with no diagonal gaps. It passes over squares that
  are burned, cleared or can't be cleared.
- Work on an unfinished square is kept for later shifts, and crews on one square add theirs up.
- A crew that has stopped, for any reason, stays in until the next shift.
- A shift as a lookout, or one in which a crew never set out, neither tires it nor rests it.

### Trials
- The count of trials is the sector's, whoever commands it. The instructor's own don't come out of
  it even when they command that sector, and they may change the allowance at any time.
- A trial is refused, and uses nothing, if its shift closes before it has been worked out. Nor is
  one used if its client hangs up before then. A reply that's lost after it was sent has used one.
- A repeat of a trial under one `Idempotency-Key` gets the first answer and uses nothing. If that
  answer was too large to keep, as one of over 1 MiB is, the repeat gets 409 `already_done`.
- A trial's `orders` or `winds` that's null is the same as one that's left out. A plan's `orders`
  can't be either.
- Large trials hold up only each other, and one fails after ten minutes.
