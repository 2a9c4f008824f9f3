# Reviews

## 2027-01-07, at 01f6d0e

**No bug found.**

### What was tried
All of it was on the built program, over HTTP.
- 1,485 random exercises, with 4,503 shifts and the extremes of height, wind, margin and shift
  length. Each trial's report was the real one, and a plan that was given kept its trial's answer.
  The homes at risk were those that burned, the tallies matched the maps, and no old report changed.
- Odd plans, deadlines, titles, maps and queries, near misses of the key, and the README's example.
- Strangers, a deleted account's name taken again, 30 trials at once, repeats under one
  `Idempotency-Key` at once and after a restart, and 150 plans that raced the close.
- A kill and a stop in the middle of the largest shift, 50 deadlines that passed while the service
  was down, and data from the first version (bad05d9) with a shift still running.
- A second copy on the same data, and data that was cut short, replaced in use or behind a link. It
  refused to start or to write wherever it could have lost something.
- Crowds of large and small trials, and clients that hang up: reads took at most 0.11 s. Also 59
  shifts in which all 144 crews walked all day, with a restart afterward.

### For the owner to decide
README.md or NOTES.md allows each of these, but it could hurt a user. The small maps are flat and
calm, with one shift, one sector that covers the map, a margin of 30 and one crew of pace 1,000.

1. **An instructor can't give a plan that they tried.** On the example, Ann's
   `{"orders": {"alpha": {"type": "rest"}}}` gets 403 `not_your_crew` as a plan. The ticket says 204
   for "any `orders` that they could try". This is the open question in NOTES.md.
2. **Of two equally quick walks, a crew may take the one beside the fire, and be listed as having
   withdrawn.** Take `["S~", "..", "_~", ".~", "S~"]`, a fire at (1,1), a 70-minute shift, and a
   lookout that goes from (0,0) to (0,2). It leaves in minute 65 by the north, and `withdrew` with a
   lead of 30, though the way south is as quick and the fire never gets there. The escape check
   shows the same walk. With the map upside down, it's `out_of_time` in the same minute, and the
   report has no withdrawal. Should a tie go to the safer walk?
3. **A crew is `finished` though the fire went through a home on its line.** Take
   `["...S", "..HH", "...."]`, a fire at (0,1), a 720-minute shift, and a line from (2,0) to (2,2).
   The fire crosses at (2,1) and takes the home behind it too. A trial lists the gap, but a cadet
   who only gives the order isn't warned.
4. **One unsafe square at the head of a line keeps a crew in for the whole shift.** Take
   `["..........S"]`, a fire at (0,0), a 720-minute shift, and a margin of 90. The line from (1,0)
   to (9,0) gets `held_back` with nothing cleared. Drawn from its other end, 7 squares are cleared.
5. **A stream that's drawn on a slant doesn't stop the fire.** Take `["..~H", ".~HH", "~HHS"]`, a
   fire at (0,0) and a 720-minute shift. All 5 homes burn. Only NOTES.md tells an instructor so.
6. **With no key set, a stranger can stop every class.** With memory limited to 300 MB, 18 accounts
   made 886 exercises. Then another class's plan and close each got 507. README.md warns of this,
   but no route lets the academy delete those exercises afterward.
7. **With no key set, the allowance of trials is easy to get round.** A cadet with none left can
   post the set-up from `GET /exercises/ID` as their own exercise, and try it without limit. In
   shift 1, the copy's trial had exactly the real answer.
8. **A key that ends in a space or a carriage return locks every instructor out.** The service
   starts, and then `POST /exercises` gets 403 even with that key, since HTTP can't carry it. A
   settings file with Windows line ends could do that. Should it refuse to start?
