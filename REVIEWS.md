# Reviews

## 2027-01-07, at 01f6d0e

**No bug found.**

### What was tried
All of it was on the built program, over HTTP.
- 1,485 random exercises, with 4,503 shifts and the extremes of height, wind, margin and shift
  length. Each trial's report was the real one, and a plan that was given kept its trial's answer.
  The homes at risk were those that burned, the tallies matched the maps, and no old report changed.
- Odd plans, deadlines, titles, maps and queries, near misses of the key, and the README's example.
- Strangers, a deleted account's name taken again, 30 trials at once, repeats under one
  `Idempotency-Key` at once and after a restart, and 150 plans that raced the close.
- A kill and a stop in the middle of the largest shift, 50 deadlines that passed while the service
  was down, and data from the first version (bad05d9) with a shift still running.
- A second copy on the same data, and data that was cut short, replaced in use or behind a link. It
  refused to start or to write wherever it could have lost something.
- Crowds of large and small trials, and clients that hang up: reads took at most 0.11 s. Also 59
  shifts in which all 144 crews walked all day, with a restart afterward.

### For the owner to decide
README.md or NOTES.md allows each of these, but it could hurt a user. The small maps are flat and
calm, with one shift, one sector that covers the map, a margin of 30 and one crew of pace 1,000.

1. **An instructor can't give a plan that they tried.** On the example, Ann's
   `{"orders": {"alpha": {"type": "rest"}}}` gets 403 `not_your_crew` as a plan. The ticket says 204
   for "any `orders` that they could try". This is the open question in NOTES.md.
2. **Of two equally quick walks, a crew may take the one beside the fire, and be listed as having
   withdrawn.** Take `["S~", "..", "_~", ".~", "S~"]`, a fire at (1,1), a 70-minute shift, and a
   lookout that goes from (0,0) to (0,2). It leaves in minute 65 by the north, and `withdrew` with a
   lead of 30, though the way south is as quick and the fire never gets there. The escape check
   shows the same walk. With the map upside down, it's `out_of_time` in the same minute, and the
   report has no withdrawal. Should a tie go to the safer walk?
3. **A crew is `finished` though the fire went through a home on its line.** Take
   `["...S", "..HH", "...."]`, a fire at (0,1), a 720-minute shift, and a line from (2,0) to (2,2).
   The fire crosses at (2,1) and takes the home behind it too. A trial lists the gap, but a cadet
   who only gives the order isn't warned.
4. **One unsafe square at the head of a line keeps a crew in for the whole shift.** Take
   `["..........S"]`, a fire at (0,0), a 720-minute shift, and a margin of 90. The line from (1,0)
   to (9,0) gets `held_back` with nothing cleared. Drawn from its other end, 7 squares are cleared.
5. **A stream that's drawn on a slant doesn't stop the fire.** Take `["..~H", ".~HH", "~HHS"]`, a
   fire at (0,0) and a 720-minute shift. All 5 homes burn. Only NOTES.md tells an instructor so.
6. **With no key set, a stranger can stop every class.** With memory limited to 300 MB, 18 accounts
   made 886 exercises. Then another class's plan and close each got 507. README.md warns of this,
   but no route lets the academy delete those exercises afterward.
7. **With no key set, the allowance of trials is easy to get round.** A cadet with none left can
   post the set-up from `GET /exercises/ID` as their own exercise, and try it without limit. In
   shift 1, the copy's trial had exactly the real answer.
8. **A key that ends in a space or a carriage return locks every instructor out.** The service
   starts, and then `POST /exercises` gets 403 even with that key, since HTTP can't carry it. A
   settings file with Windows line ends could do that. Should it refuse to start?

## 2027-01-07, a second review, at e68ea33

**No bug found.**

### What was tried
All of it was on the built program, over HTTP, and away from what the first review tried.
- A separate model in Python, with the rounding and the formulas for wind and slope taken from the
  code. It agreed on 1,196 random exercises, with 7,319 shifts and 29,135 escape checks. That covers
  maps, work, fatigue, withdrawals, homes saved by crews, the picture's squares, and that escape
  walks and walks back are the quickest. Old reports and pictures stayed the same, past shift 10 too.
- One instructor's 50 exercises of 60 shifts, in 5.4 GB. After a kill it started in 21 s, and
  deleting the account removed them in under a second. Also 8,640 withdrawals with 100 readers at
  once, the longest zigzag lines, steep steps, and deleting exercises to get out of full memory.
- One set of data taken through 3d82ef3, 8fd02a6, 67d0a35 and today's version, with a kill at each
  step. Its reports, waiting orders and used trials were kept.
- One core, and a cadet who repeats the largest trial 40 times at once under one key. Other requests
  took at most 0.18 s, and another class's large trial didn't wait behind them all.
- Losing a sector or the allowance during a trial, deleting an account with a shift running and then
  a kill, and deadlines that were moved, removed or overtaken by a close.
- Names that differ in case or accents, markup in titles, and repeated, empty or misplaced fields.

### For the owner to decide
None of these breaks a written rule, but each could mislead a user. The small maps are flat and
calm, with one 720-minute shift, one sector that covers the map, a margin of 30 and one crew of pace
1,000, unless they say otherwise. The first review's eight cases are still open.

9. **Of two crews on one line, the one that did nine tenths of the work can be credited with none.**
   Take `["S..........~."]`, a fire at (12,0), and crews of pace 900 and 100, listed in that order.
   Both clear from (1,0) to (10,0). The report's `squares_cleared` is 0 for the fast crew and 10 for
   the slow one. Listed the other way round, the fast one gets all 10. Two crews of pace 300 get 0
   and 10. Neither README.md nor NOTES.md says who is credited with a shared square.
10. **In shift 1, `"winds": []` means no wind at all.** README.md says that it "keeps the wind that
    was blowing", but a wind that starts in the shift's first minute is dropped. On the example,
    that trial burns 161 squares, and the first home is reached in minute 2,441. With the opening
    west wind kept, it's 281 squares and minute 1,406. So a cadet who asks what happens if the wind
    holds is told of 17 hours that they don't have.
11. **A line through burned ground has no gaps and is `finished`, though the fire goes through it.**
    Take `["S..H", "_..H"]`, a fire at (2,1), and a line from (2,0) to (2,1). The trial's gaps are
    empty, the crew is `finished`, and both homes burn. Only `homes_at_risk` and the map warn of it.
12. **An escape route can lead through the square that the fire is coming from.** Take `["S.H"]`, a
    fire at (1,0), and two shifts of 120 minutes. In shift 2, the escape check for the home gives a
    walk onto (1,0) in minute 170, and lets a crew stay there until 238. That ground counts as cold,
    yet it sets the home alight in minute 200.
13. **A crew that's stopped by a fire that's already burning isn't listed as having withdrawn.**
    Take `["S...H"]`, a fire at (2,0), and a line from (1,0) to (3,0). The crew clears one square,
    can't pass the fire, and goes home as `out_of_reach`, with no withdrawal in the report. That
    fits the README's meaning of `out_of_reach`, but the README also says that a crew `withdrew` if
    it left work undone "and the fire had any part in that".

## Since these reviews
The owner has decided cases 1, 8, 9, 10, 12 and 13. Case 1's 403 is right, and the other five are
fixed.
