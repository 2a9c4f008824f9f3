# Hold the Ridge

Hold the Ridge is an HTTP service that lets a firefighter academy run a wildfire exercise over
several days. An instructor draws the land and sets the winds. Cadets each command a sector, and
order its crews to clear firebreaks, keep a lookout or rest. They can try a plan a few times, and
see what it would leave open to the fire. When a shift closes, the service spreads the fire, moves
the crews, and reports the burned ground, the homes saved and every withdrawal.

## Running it

    stet build
    tmp/main

It listens on 127.0.0.1:8080 and saves its data in data/. HOST, PORT and DATA change those.

**Set `INSTRUCTOR_KEY` before others can reach the service.** Without it, anyone who signs up can
create exercises until the memory is full, which stops every class. With it, `POST /exercises` needs
the header `Instructor-Key` with exactly that value, as well as a member's token, and otherwise gets
403 `not_approved`. Make it random, as with `openssl rand -hex 16`, and give it only to instructors.
The service won't start, and says why, if the key has fewer than 16 characters, is empty, begins or
ends with a space or a tab, or has any other control character, such as a carriage return. No other
route needs the key or is opened by it, so everyone keeps their exercises when it's set, changed or
removed. It's never sent back, logged or saved.

## Running an exercise

This plays the first shift of examples/ridge.json, in which a west wind drives a fire toward 16
homes. Start the service with no key and no earlier data. Then run these commands in bash, from the
project's folder. A request that only changes something prints nothing if it succeeds.

**1. Everyone signs up.** Ann will be the instructor, and Bo and Cy her cadets.

    url=127.0.0.1:8080
    field() { grep -o "\"$1\":\"[^\"]*" | cut -d'"' -f4; }
    as() { curl -s -H "Authorization: Bearer $1" -H 'Content-Type: application/json' "${@:2}"; }
    ann=$(curl -s $url/join -d 'name=ann&password=a+long+password' | field token)
    bo=$(curl -s $url/join -d 'name=bo&password=another+password' | field token)
    cy=$(curl -s $url/join -d 'name=cy&password=a+third+password' | field token)

**2. Ann creates the exercise,** and gives each cadet a sector.

    ridge=$url/exercises/$(as $ann $url/exercises -d @examples/ridge.json | field id)
    as $ann -X PUT $ridge/sectors/north/cadet -d '{"name": "bo"}'
    as $ann -X PUT $ridge/sectors/south/cadet -d '{"name": "cy"}'

**3. Cy gives a plan** for the southern half of a firebreak, with a lookout beside it.

    as $cy -X PUT $ridge/shifts/1/orders -d '{"orders": {
      "charlie": {"type": "clear", "line": [{"x": 30, "y": 15}, {"x": 30, "y": 29}]},
      "delta": {"type": "lookout", "post": {"x": 31, "y": 22}}}}'

**4. Bo tries the northern half** with no lookout.

    as $bo $ridge/shifts/1/trial -d '{"orders": {
      "alpha": {"type": "clear", "line": [{"x": 30, "y": 0}, {"x": 30, "y": 14}]}}}'

Look near the end of the answer. The crew would run out of time, so `gaps` has the last five squares
of its line, and `homes_at_risk` has nine homes. `fire_paths` shows the fire getting through at
(30,13) in minute 1,009.

**5. Bo checks a post for a lookout,** tries the plan with it, and gives that plan.

    as $bo "$ridge/escape?x=22&y=10"
    plan='{"orders": {
      "alpha": {"type": "clear", "line": [{"x": 30, "y": 0}, {"x": 30, "y": 14}]},
      "bravo": {"type": "lookout", "post": {"x": 22, "y": 10}}}}'
    as $bo $ridge/shifts/1/trial -d "$plan"
    as $bo -X PUT $ridge/shifts/1/orders -d "$plan"

In the escape check, `fire_arrives` is minute 559 and `leave_by` is 525. That's long enough, so this
trial has no gaps and no homes at risk.

**6. Ann closes the shift,** and the class sees what happened.

    as $ann -X POST $ridge/shifts/1/close; sleep 1
    as $bo $ridge/report
    as $bo $ridge/map.svg > tmp/map.svg

The report's `map` shows the firebreak as a column of `=`. Its `total` has 281 squares burned, 29
cleared and all 16 homes saved. Under `crews`, `alpha` and `charlie` are `finished`. `withdrawals`
shows that `bravo` left its post in minute 525, as the escape check said it would have to. Open
tmp/map.svg in a browser to see the picture. Shift 2 is now open, and the cadets give new orders.

## Setting up your own

The body of `POST /exercises` has these fields. A square is 100 m across, and is written as
`{"x": 3, "y": 0}`, counting from 0 in the north-west. Times are minutes from the exercise's start.

| Field | What it holds |
|-|-|
| `title` | Up to 120 characters |
| `vegetation` | The map's rows from north to south, all of one length, in the symbols below. It can be up to 100 by 100 |
| `heights` | Rows of the same shape, with each square's height from 0 to 9,000 m. Leave it out for flat land |
| `fires` | The squares that are burning at minute 0. There has to be at least one, and each has to be able to burn |
| `winds` | Up to 500, in order of time. Each blows `from` a direction such as `north` or `southwest`, at a `speed` of 0 to 100 km/h, from the minute `at` until the next. It's calm before the first, or if they're left out |
| `margin_minutes` | The time by which a crew's walk to safety has to beat the fire, from 1 to 720 |
| `shift_minutes` | The length of a shift, from 10 to 1,440. It's 720 if it's left out |
| `shifts` | How many shifts there are, from 1 to 60 |
| `sectors` | From 1 to 24 rectangles that don't overlap. Each has a `name`, its `northwest` and `southeast` squares, and 1 to 6 `crews` |

A crew has a `name`, a `pace` from 1 to 1,000, and a `start`, which has to be a safety zone. Names
have 1 to 32 lower-case letters, digits and dashes, and no two sectors or two crews can share one.

| Symbol | Cover | Fire, in m an hour | Work to clear | Minutes to walk onto |
|-|-|-|-|-|
| `.` | grass | 60 | 1 | 3 |
| `b` | brush | 42 | 2 | 5 |
| `T` | timber | 24 | 3 | 4 |
| `H` | a home | 30 | can't be | 2 |
| `_` | rock or road | | | 2 |
| `S` | a safety zone | | | 2 |
| `~` | water | | | can't be |

An instructor may have 50 exercises. They're all kept in memory, and the largest takes up to 170 MB.

## Routes

`POST /join` and `POST /login` take a `name` and a `password`, and give the token that the others
need. `POST /logout` ends a session, and `DELETE /me` an account. An error is JSON with an `error`,
a `message` and, if one is at fault, a `field`.

| Route | Who | What it does |
|-|-|-|
| `POST /exercises` | any member, with the key if one is set | Creates an exercise |
| `GET /exercises` | any member | Lists those that they're in |
| `GET /exercises/ID` | those in it | Its set-up, `cadets`, `shifts_run`, `deadline`, `trials_per_shift`, each sector's `trials_left`, and `phase`, which is `open`, `running` or `over` |
| `DELETE /exercises/ID` | instructor | Deletes it |
| `PUT …/sectors/NAME/cadet` | instructor | Gives a sector to the member `{"name": …}` |
| `DELETE …/sectors/NAME/cadet` | instructor, or that cadet | Frees it |
| `PUT …/shifts/N/orders/CREW` | the crew's cadet | `clear` a `line`, keep a `lookout` at a `post`, or `rest` |
| `PUT …/shifts/N/orders` | those in it, for their own crews | Gives a whole plan, which is `orders` by crew, as in a trial |
| `GET …/orders` | those in it | The next shift's orders so far |
| `GET …/escape?x=&y=` | those in it | When the fire will reach a square, and when and how a crew would have to leave it in the next shift, if nothing more is cleared |
| `POST …/shifts/N/trial` | those in it | Plays the open shift without running it, with any `orders` by crew and any other `winds` |
| `PUT …/trials` | instructor | Sets each sector's trials `per_shift`, from 0 to 100. It starts at 3 |
| `PUT …/shifts/N/winds` | instructor | Replaces the `winds` from that shift's start on, as in a trial |
| `PUT …/shifts/N/deadline` | instructor | Has the shift close by itself `at` an RFC 3339 time, or not, with null |
| `POST …/shifts/N/close` | instructor | Closes it now. It runs in the background, in about 6 seconds for the largest |
| `GET …/report?shift=N` | those in it | The map, the tallies, every withdrawal so far, and each crew's shift |
| `GET …/map.svg?shift=N` | those in it | The same as a picture |

A write's N has to be the open shift, or it gets 409. A read's may be 0 for the start, or left out
for the latest.

## How it's played

Besides the set-up's symbols, a report's map has `*` for ground that burned in that shift, `#` for
ground that burned earlier, `X` for a lost home and `=` for a cleared square.

- **Fire** spreads to all eight neighbors. It goes twice as fast with a 10 km/h wind behind it or up
  a 25% slope, and half as fast into a 20 km/h wind or down a 50% slope.
- **Crews** walk north, east, south and west, and each 10 m of climbing takes another minute. They
  start and end each shift in a safety zone.
- **Burned ground is cold,** and can be walked on, only if it caught at least two hours before the
  shift began, and at that start none of its eight neighbors was grass, brush, timber or a home that
  was neither burned nor cleared. Other burned ground is hot for the whole shift.
- **A crew's `pace`** is the meters of grass that it clears in an hour. That's halved if no lookout
  of any sector is at a post within 1 km. Each shift of clearing takes a fifth off it, down to two
  fifths, until the crew rests.
- **A walk beats the fire by the margin** if the crew is off each square of it at least
  `margin_minutes` before the fire gets there. A crew withdraws in the last minute that one does.
- **A crew's `outcome`** is `rested`, `finished`, `overrun`, `out_of_time`, `withdrew`, `held_back`
  if the fire left it no safe way to set out, or `out_of_reach` if it couldn't have got to its next
  square and back even with no fire at all. If it leaves work undone, it `withdrew` if it could have
  stayed or gone on from there with no fire, or if it had to leave with just the margin. That holds
  whenever the ground in its way caught, and even if the shift was also ending, so it covers a crew
  that starts back early to get round the fire.
- **A crew with nothing left to clear** is `overrun` if any square of its line is `*` on that
  shift's map, and otherwise `finished`. So homes, and ground that had burned when the shift began,
  don't count. `overrun` isn't a withdrawal.
- **A crew's `squares_cleared`** counts each square that it was working on in the minute that
  finished it. So crews that finish a square together each count it, however they're listed. The
  sectors' tallies and the total count it once.
- **A home is saved** while it stands, and `homes_saved_by_crews` counts those that would have
  burned by now if nothing had been cleared.

## Trials

A trial's `orders` take the place of those crews' real ones. A cadet may name only their own crews,
and the instructor any. Its `winds` replace those from the shift's start on, and `[]` keeps the wind
that was blowing. A wind at minute 0 is already blowing when shift 1 starts, so it stays, and counts
toward the 500, unless the new winds have their own at minute 0. Each square in the answer has the
`minute` when the fire would get there, if nothing were cleared after this shift.

- **`report`** is the report that the shift would have.
- **`gaps`** has, for each crew with a line, the line's grass, brush, timber and homes that hadn't
  burned when the shift began and aren't cleared when it ends. `minute` is null if the fire never
  comes.
- **`homes_at_risk`** are the standing homes that would burn by the exercise's end, earliest first.
- **`fire_paths`** has, for each sector with a home at risk, the fire's way from burned ground to
  the first of them. Ties, here and among homes, go to the northmost and then the westmost.

A cadet's trial that gets 200 uses one of their sector's, and with none left they get 409
`no_trials_left`. The count starts again when a shift has run. The instructor's aren't counted. The
largest trial takes about 6 seconds, and waits its turn if every core is playing a large one.

To give a plan, send the same `{"orders": …}` to `PUT …/shifts/N/orders`, with no `winds`. It's
given whole or not at all, and crews that it doesn't name keep their orders. It needn't have been
tried, and uses no trial. Orders that a trial would refuse get the same refusal. An instructor can
try any crew's order, but gets 403 `not_your_crew` for giving it unless they command that sector.

## Limits to know about

These can surprise a class. The small maps are flat and calm, with their rows from north to south,
and one crew of pace 1,000 on the first `S`. Unless one says otherwise, its shift has 720 minutes
and its margin is 30.

- **Time that's lost on the way out isn't a withdrawal.** The fire's part is judged where and when a
  crew stops. On `S._TS`, `___~~`, a crew goes round a fire at (1,0) to clear (3,0). In a 47-minute
  shift it's `out_of_time`, though with no fire it would have finished.
- **Of two equally quick walks, a crew may take the one nearer the fire,** and that can decide its
  outcome. On `S~`, `..`, `_~`, `.~`, `S~`, with a fire at (1,1) and a 70-minute shift, a lookout at
  (0,2) goes north with just the margin, and `withdrew`. With the map upside down, it goes north in
  the same minute, and is `out_of_time`.
- **A finished line with no gaps can still be crossed where it was already burning.** On `S..H`,
  `_..H`, with a fire at (2,1), the line from (2,0) to (2,1) is `finished` and has no gaps, yet both
  homes are lost. So look at a trial's `homes_at_risk` too. The fire can also cross a finished line
  at a home, which can't be cleared, but a trial does list that as a gap.
- **A crew stops at the first square that it can't safely reach,** so start a line at its safer end.
  On `..........S`, with a fire at (0,0) and a margin of 90, the line from (1,0) to (9,0) gets
  `held_back`, with nothing cleared. From its other end, the crew clears 7 squares and withdraws.
- **The fire passes between squares of water that touch only at a corner,** and the same goes for
  roads and cleared squares. A fire at (0,0) takes all 5 homes on `..~H`, `.~HH`, `~HHS`, and none
  on `.~~H`, `~~HH`, `~HHS`. So draw a stream's squares side by side.
- **With no key set, a cadet can get more trials** by copying the exercise's set-up into one of
  their own, where they're the instructor.

## What's proved

`stet prove` shows that these hold for every input. The proofs say that an answer is right, and not
that one always comes. They cover what the service works out and stores, and they trust Stet's store
to keep what it's given. The files named `*_rule.stet` state the rules for the fire and the crews.

**Crews**
- The time by which a crew has to leave a square is exact. Until then some walk to safety beats the
  expected fire by the margin, and afterward none does. The ground that counts as cold is exactly
  that described above.
- No crew steps onto burned ground that the fire could still spread from when the shift began, and
  no such square has a time to leave by, so no walk to safety leads over one.
- Each crew is logged with the order that the shift was given for it, or as resting if it had none.
- Each crew's walk back beats the fire by the margin, as the fire was expected when the crew left.
- No crew is pulled off a post or an unfinished square too soon: a minute later, it would have had
  no such walk. It's logged as `withdrew`, unless it would have had to leave then even with no fire.
- A crew passes over only squares with nothing to clear, and gives up on its next one only if
  there's no safe walk there.
- When a crew decides to leave work undone, its outcome is `withdrew`, or in a safety zone
  `held_back`, exactly when the fire had a part in that. That means that it could have stayed or
  gone on from there with no fire at all, or that it couldn't stay and its walk back had just the
  margin. Its lead is the least by which that walk beats the expected fire.
- No crew is logged as `finished` in a shift in which the fire took grass, brush or timber on its
  line, or as `overrun` in any other. Only a crew that had nothing left to clear is `overrun`.
- A report lists every crew that its logs have as `withdrew`, once, with its place and minute.

**Fire and ground**
- The fire is expected on each square in the earliest minute that any way from burned ground gets it
  there, with each minute's own wind, and never if there's no way.
- When new winds are merged with the old, each of them is kept, and until the first of them starts,
  the wind stays as it was when the shift began.
- After a shift, the ground has burned wherever the fire had time to get to, in the minute that it
  got there, and nowhere else. Fuel is spared only if it was cleared by then, however much work was
  done on it.
- A square is cleared only once it has had the work that it needs.
- Each minute's work credits exactly the crews that were working on a square that it finished.
- A shift never changes a square that had burned or been cleared, or when that happened.
- A closed shift is read with the stored land, winds, ground and crews, and saving one stores the
  ground and the logs just as they're given.

**Trials and plans**
- No trial is counted beyond the allowance at that moment. Only a sector's cadet adds to its count,
  one at a time, while the shift is open, and never if they're the instructor. The count starts
  again when a shift runs, and at no other time.
- Counting a cadet's trial takes one that their sector had left, and changes nothing else.
- A trial is read with the stored land, ground and crews, and with the stored winds unless it gives
  its own.
- Given the ground and the fire's times, a line's gaps and the homes at risk are exactly the squares
  described above, and the homes are in order. A fire path starts at its only burned square, and
  each square of it catches from the one before, by the rule for ties.
- When a plan is taken, each crew that it names has that order. Nothing else changes, so other crews
  keep their orders and no trial is used.

**Who may do what**
- While a key is set, a request is approved exactly when what it sent is that key, and with none
  set, every one is. The function that adds an exercise can't be called without that approval.
- Only a sector's cadet can give orders to its crews, and only while the shift is open. Only the
  instructor can change an exercise or assign a sector, except that a cadet can step down, and the
  service closes an overdue shift and runs it.
- A shift's logs are saved once, and neither they, its winds nor the land change afterward, until
  the exercise is deleted. A closed shift is never reopened, and none is skipped.
- No deadline is set after the year 9999 in UTC.
- Anyone but its instructor and its current cadets gets the same 404 from each GET of an exercise,
  whether or not it exists. That covers the five routes in src/privacy.stet, and not their timing.

## What's checked as it runs

The service checks these on every change that they apply to, and doesn't save one that fails.
- Each crew kept the margin all through the shift, against the fire as it turned out.
- The saved ground keeps all that had burned or been cleared, and changes only within the shift's
  own minutes.
- No instructor has more than 50 exercises.

## What's only tested

Everything else is only tested, by `stet test --scripts`. That includes reading any request and
putting its reply together, such as the escape check's answer, a report's map and tallies, and the
picture. It also includes these jobs, which the proofs above rely on or stop short of.

**Crews**
- How long a step takes, which squares a line covers, that a crew takes them in turn, and that its
  walks are the quickest.
- That a shift's log keeps the outcome and the lead that the crew decided on, and that a `finished`
  crew left no square that it could clear.
- That a report reads the right logs from the store.

**Fire and ground**
- How a wind, a slope or a cover changes the fire's speed.
- That a trial and the instructor's change both use the merged winds, that the old winds to come are
  gone from them, and that good winds are taken.
- How much work a crew does and a square needs, and that `squares_cleared` is the sum of a crew's
  credits.
- That a shift finds its orders, and that src/runner.stet runs the shift that it read and saves the
  result.

**Trials and plans**
- That each of a cadet's trials that gets 200 is counted, that nothing else is, and that a good
  trial is let through.
- That a trial is played with its own orders and winds, and that its report is then the real one.
- That gaps, homes and paths are found from the trial's own ground and times, the gaps' order and
  minutes, and each sector's choice of home.
- That a plan that's refused or cut off gives no orders, that a good one is taken, that a bad one
  gets its trial's refusal, and that a trial with no orders then has the plan's answer.

**Who may do what**
- That the key's setting and header are read rightly, that a bad key stops the service from
  starting, that no other function adds an exercise, and that the key is never shown or saved.
- That the service can tell when a deadline has passed, so that no shift closes early and no order
  is taken late. That a deadline after 9999 gets a 400, and an earlier one is taken.
- That past winds are told from those to come, and that a deleted exercise leaves no rows.
- That each handler passes on the real caller, and that those in an exercise are let in.

**The broadest tests**
- A plain minute-by-minute model plays generated exercises, and decides for itself what each crew
  does. It has to agree on the ground, each square's time to leave by as a shift begins, each crew's
  squares, times, work, fatigue and outcome, each report's map, tallies and withdrawals, and each
  trial's gaps, homes and path. Where several walks are equally quick, it accepts any of them.
- Generated exercises have the same ground, and each crew the same log, in whatever order the crews
  are listed.
- An outsider's replies, to reads and writes, are the same with and without an exercise that has
  cadets, orders and a shift that has run. So are those about an exercise of their own. Only this
  test would notice another exercise's numbers in the escape check.
- A closed shift runs despite crashes, disk faults and days of failed tries. Trials and plans are
  sent at once, race the close, and meet crashes and disk faults.
- No read copies every shift's logs. The built program plays the largest exercise, and its reads
  take under a second and its shifts still run while 72 of the largest trials are waiting.
