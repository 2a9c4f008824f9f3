# Notes

## Rules that must always hold
1. A crew withdraws as soon as its walk to safety no longer beats the fire by the instructor's
   margin, and no sooner. So the fire never catches a crew.
2. An unfinished firebreak protects only the squares actually cleared.
3. Burned ground never burns a second time.
4. The fire reaches each square at the earliest time that it can, by any way.
5. Only I can give orders to my sector's crews, and only the instructor can change the exercise.
6. A shift runs once, and what happened in it never changes afterward.
7. Nobody outside an exercise can see it.
8. A crew is never `finished` in a shift in which the fire took a square of its line that could have
   been cleared, and is never `overrun` in any other shift.
9. While a key is set, nobody creates an exercise without it.
10. A trial tells the truth: if the shift then runs with the same orders and winds, its report is
    exactly the trial's.
11. A trial changes nothing but the count of trials used.
12. No sector gets a trial beyond its allowance, even when several are sent at once.
13. A plan is given whole or not at all, even if the shift closes or the service stops at that
    moment.
14. Once a plan that I tried has been given, a trial with no orders has that same answer, if nothing
    else has changed.
15. No crew walks, and no escape route leads, over burned ground that the fire could still spread
    from when the shift began.
16. A crew that leaves work undone is listed as having withdrawn, or is `held_back` if it's in a
    safety zone, if the fire has a part in its stopping, whenever that ground caught. That's judged
    where and when the crew stops, so time that it lost to the fire on its way out doesn't count.
17. A crew's count of cleared squares doesn't depend on the order in which the crews are listed.

## Other rules
- A crew leaves in the last minute in which a walk to safety beats the fire by the whole margin.
- A crew `withdrew` when both the fire and the end of the shift send it back, also between two
  squares. That covers one that starts back early to get round the fire or hot ground. It's
  `out_of_time` only if its walk has more than the margin, and it would have left then even with no
  fire at all.
- A shift keeps the outcomes that it ran with, even if today's rules would name them otherwise.
- A crew with no lookout nearby clears at half its pace. A lookout doesn't change the margin.
- A shift runs when its instructor closes it, or at a deadline that they set.
- Everyone in an exercise sees the same things, including the winds to come.
- Anyone may sign up, and whoever creates an exercise instructs it. They can give a sector to any
  member, who isn't asked first but can step down.
- The key is compared byte for byte, and a header that's sent twice is a wrong one.
- A key may have spaces and tabs inside it. The control characters that it can't have include DEL
  and U+0080 to U+009F.
- A repeat of `POST /exercises` under one `Idempotency-Key` needs the instructors' key too.
- Crews know the true winds and what's been cleared, but don't count on work that isn't done yet.
- A walk to safety has to end within the shift, and may leave the crew's sector. Orders may not.
- A step's climb is rounded down to tens of meters, and a fire's crossing up to a whole minute.
- The escape check is about leaving a square. It doesn't ask whether a crew could get there by then.
- A crew that has stopped, for any reason, stays in until the next shift.
- A crew clears its line in order, as a staircase with no diagonal gaps. It passes over squares that
  are burned, cleared or can't be cleared, but stops at the first that it can't safely reach.
- The fire passes between two roads, streams or cleared squares that touch only at a corner.
- Rock, road and cleared squares are safe to stand on, but only an `S` is safety.
- Work on an unfinished square is kept for later shifts, and crews on one square add theirs up.
- An order is for one shift, and a later one replaces it, whether either came alone or in a plan. A
  crew with none rests.
- A plan is a body with just `orders`, which can't be null. Crews that it doesn't name keep theirs.
  It needn't have been tried, and neither uses nor needs a trial.
- A plan whose orders a trial would refuse gets that same refusal. So an instructor gets 403 for
  another's crew only if nothing else is wrong with the plan.
- A shift as a lookout, or one in which a crew never set out, neither tires it nor rests it.
- A lookout watches for the crews of any sector.
- Sectors are rectangles that can't overlap, and needn't cover the map or hold their crews' starts.
- Orders stay when their cadet leaves or is replaced. An instructor may command a sector too.
- A deadline is for one shift, and can't be in the past, or after the year 9999 in UTC. Leaving out
  `at` is the same as null. One after 9999 that's already stored is kept, and is shown as
  `+010000-…` until it's replaced or its shift closes.
- A closed shift that can't be run or saved, as when memory is short, is tried until it can be.
- An exercise runs all of its shifts, even if the fire is out.
- Deleting an account deletes the exercises that it instructs, and frees its sectors.
- Anyone in an exercise may try its open shift, with other winds too. A cadet may name only their
  own crews in a trial, and the instructor any. The rest follow their real orders.
- A sector has 3 trials a shift, or the 0 to 100 that the instructor sets, at any time. Only a 200
  uses one. The count is the sector's, whoever commands it, and starts again when a shift has run.
- The instructor's trials are never limited or counted, even when they command a sector.
- A trial is refused, and uses nothing, if its shift closes before it has been worked out. Nor does
  one whose client hangs up before then. A reply that's lost after it was sent has still used one.
- A repeat of a trial under one `Idempotency-Key` gets the first answer and uses nothing. If that
  answer was too large to keep, as one of over 1 MiB is, the repeat gets 409 `already_done`.
- A trial's `orders` or `winds` that's null is the same as one that's left out.
- A home that's in no sector can be at risk, but has no fire path.
- While the largest exercise is being tried, other requests are answered within a second, and closed
  shifts still run. Only other large trials wait their turn, and one fails after ten minutes.
