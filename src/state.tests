// These tests break each rule in `State.rules` on purpose. The routes never do, so nothing else
// would notice if a rule were weakened or removed.
import tasks
import ./debrief
import ./escape { Step }
import ./ground { Ground }
import ./outing { Ending }
import ./samples { at, sample }

fn tx_for(user_id: Str) -> Tx { saved_state.fake_tx(user_id, Moment.epoch()) }

fn State.add_sample(edit self, id: Str, instructor: Str) {
  @exercises.put(id, Exercise { instructor, title: "Ridge", winds: [] })
  scenario = sample(["S.."], at(2))
  @scenarios.put(id, scenario)
  @situations.put(id, Situation.first(scenario))
}

// Ann instructs "e". Bo commands its sector, and has given an order and used a trial.
fn sample_state(phase: Phase = :open) -> State {
  var state = State {}
  state.add_sample("e", "ann")
  state.cadets.put(("e", "all"), "bo")
  state.orders.put(("e", "all", "a"), :rest)
  state.trials.put(("e", "all"), 1)
  _ = state.exercises.update("e", exercise => exercise.phase = phase)
  state
}

// Returns whether the rules let `user_id` make this edit.
fn is_allowed(
  user_id: Str,
  make_edit: fn(edit State) fails error.Error,
  before: State = sample_state(),
) -> Bool {
  var after = copy before, tx = tx_for(user_id)
  make_edit(edit after)
  saved_state.run_rules(before, after, edit tx)
  tx.broken_rule is none
}

test "only its instructor can change an exercise" {
  expect is_allowed("ann", state => state.erase("e"))
  expect not is_allowed("bo", state => state.erase("e"))
  expect not is_allowed("bo", state => state.add_sample("e", "bo"))
  expect not is_allowed("bo", state => state.add_sample("f", "ann"))
}

test "a scenario stays the same for as long as its exercise exists" {
  expect not is_allowed("ann", state => state.scenarios.put("e", sample(["S.."], at(1))))
  expect not is_allowed("ann", state => state.scenarios.remove("e"))
}

test "only the instructor can assign or take away a sector" {
  expect is_allowed("ann", state => state.cadets.put(("e", "all"), "cy"))
  expect is_allowed(each("ann", "bo"), state => state.cadets.remove(("e", "all")))
  expect not is_allowed(each("bo", "cy"), state => state.cadets.put(("e", "all"), "cy"))
  expect not is_allowed("cy", state => state.cadets.remove(("e", "all")))
}

test "only a sector's cadet can give orders to its crews" {
  expect is_allowed("bo", state => state.orders.put(("e", "all", "b"), :rest))
  expect not is_allowed(each("ann", "cy"), state => state.orders.put(("e", "all", "b"), :rest))
  expect not is_allowed("bo", state => state.orders.put(("e", "other", "c"), :rest))
  expect not is_allowed(each("ann", "cy"), state => state.orders.remove(("e", "all", "a")))
}

test "a cadet can't file an order for another sector's crew under their own" {
  expect not is_allowed("bo", state => state.orders.put(("e", "all", "stranger"), :rest))
}

test "a closed shift's orders can't be changed" {
  expect not is_allowed(
    "bo",
    state => state.orders.put(("e", "all", "b"), :rest),
    sample_state(:running),
  )
}

test "only a sector's cadet uses its trials, one at a time, while the shift is open" {
  key = ("e", "all")
  expect is_allowed("bo", state => state.trials.put(key, 2))
  for user_id in ["ann", "cy", ""] {
    expect not is_allowed(user_id, state => state.trials.put(key, 2))
  }

  for used in [0, 3] {
    expect not is_allowed("bo", state => state.trials.put(key, used))
  }

  expect not is_allowed("bo", state => state.trials.put(key, 2), sample_state(:running))
  expect not is_allowed(each("ann", "bo"), state => state.trials.remove(key))
}

test "no trial is counted beyond the allowance, or for the instructor" {
  for (cadet, used, is_kept) in [("bo", 2, true), ("bo", 3, false), ("ann", 2, false)] {
    var before = sample_state()
    before.cadets.put(("e", "all"), cadet)
    before.trials.put(("e", "all"), used)
    expect is_allowed(cadet, state => state.trials.put(("e", "all"), used + 1), before) == is_kept
  }
}

// Saves a first shift after which the ground is like this.
fn State.save_ground(edit self, ground: Ground) {
  aftermath = Aftermath { situation: Situation { ground, camps: [] }, logs: [] }
  @save_shift(ClosedShift { exercise_id: "e", shift: 1 }, aftermath)
}

fn burned_at(minute: Int) -> Ground {
  var ground = Ground(3)
  ground.burn(2, minute)
  ground
}

test "only a shift changes the ground, and nothing burns twice" {
  expect is_allowed("", state => state.save_ground(burned_at(0)), sample_state(:running))
  expect not is_allowed(
    "",
    state => state.save_ground(each(burned_at(5), Ground(3))),
    sample_state(:running),
  )
  expect not is_allowed("ann", state => {
    _ = state.situations.update("e", situation => situation.ground.burn(1, 5))
  })
}

test "a shift changes the ground only within its own minutes" {
  for (minute, is_kept) in [(0, false), (1, true), (600, true), (601, false)] {
    var ground = burned_at(0)
    if each(true, false) { ground.burn(1, minute) } else { _ = ground.dig(1, 1, 1, minute) }
    expect is_allowed("", state => state.save_ground(ground), sample_state(:running)) == is_kept
  }
}

// Ann sets how far her exercise has got, from `phase` with no shift run.
fn may_move(phase: Phase, new_phase: Phase, shifts_run: Size) -> Bool {
  is_allowed("ann", state => {
    _ = state.exercises.update("e", each => each = Exercise {
      ..each,
      phase: new_phase,
      shifts_run,
    })
  }, sample_state(phase))
}

test "not even its instructor can reopen a shift, skip one or drop its logs" {
  expect may_move(:open, :running, 0)
  expect not may_move(each(Phase.running, Phase.over), :open, 0)
  expect not may_move(each(Phase.open, Phase.running), :open, 1)
}

test "the service can't close a shift that has no deadline" {
  expect not is_allowed("", state => {
    _ = state.exercises.update("e", each => each.phase = :running)
  })
}

test "the service changes nothing else as it runs a shift" {
  rename = is_allowed("", state => {
    state.save_ground(burned_at(0))
    _ = state.exercises.update("e", exercise => exercise.title = "Mine")
  }, sample_state(:running))

  expect not rename
}

fn State.force_wind(edit self, wind: Wind) {
  _ = @exercises.update("e", exercise => exercise.winds.push(wind))
}

test "the wind of a shift that has closed never changes" {
  for (phase, minute, is_kept) in [
    (Phase.open, 600, true),
    (Phase.open, 599, false),
    (Phase.running, 600, false),
  ] {
    var before = sample_state(phase)
    _ = before.exercises.update("e", exercise => exercise.shifts_run = 1)
    wind = Wind { at: minute, from: :west, speed: 5 }
    expect is_allowed("ann", state => state.force_wind(wind), before) == is_kept
  }
}

const year_10000 = Moment.from_seconds(253_402_300_800)

fn State.force_deadline(edit self, deadline: Moment) {
  _ = @exercises.update("e", exercise => exercise.deadline = deadline)
}

test "a new deadline can be written in RFC 3339" {
  expect is_allowed("ann", state => state.force_deadline(year_10000 - 1us))
  expect not is_allowed("ann", state => state.force_deadline(year_10000))
}

test "an exercise that already has a deadline after the year 9999 can still be changed" {
  var before = sample_state()
  before.force_deadline(year_10000 + 4h)
  (viewer, wind) = (before.viewer("ann", "e"), Wind { at: 0, from: :west, speed: 5 })
  expect is_allowed("ann", state => state.change_winds(tx_for("ann"), viewer, 1, [wind]), before)
}

test "a shift runs once, and its logs never change" {
  expect not is_allowed("ann", state => state.logs.put(("e", 1), Frozen.of([])))

  var before = sample_state()
  before.logs.put(("e", 1), Frozen.of([]))
  expect not is_allowed("ann", state => state.logs.remove(("e", 1)), before)
}

test "an instructor has at most 50 exercises" {
  expect is_allowed("ann", state => for i in 1..50 { state.add_sample("{i}", "ann") })
  expect not is_allowed("ann", state => for i in 1..51 { state.add_sample("{i}", "ann") })
}

test "a removed member's exercises and sectors are deleted, and nobody else's are" {
  var state = State {}, tx = tx_for("ann")
  state.add_sample("e", "ann")
  state.add_sample("f", "bo")
  state.cadets.put(("e", "all"), "bo")
  state.cadets.put(("f", "north"), "ann")
  state.cadets.put(("f", "south"), "cy")
  state.remove_member(edit tx, "ann")
  expect state.exercises.all().keys() == ["f"] and state.scenarios.all().keys() == ["f"]
  expect state.cadets.all().keys() == [("f", "south")]
}

test "a deleted exercise leaves no row behind" {
  var state = sample_state()
  state.logs.put(("e", 1), Frozen.of([]))
  state.delete_exercise(state.viewer("ann", "e"))

  State { exercises, scenarios, cadets, orders, trials, situations, logs } = state
  expect exercises.size() + scenarios.size() + cadets.size() == 0
  expect orders.size() + trials.size() + situations.size() + logs.size() == 0
}

test "an order is refused from the deadline on, even if the shift hasn't been closed yet" {
  var state = State {}
  state.add_sample("e", "ann")
  state.cadets.put(("e", "all"), "bo")
  deadline = Moment.epoch() + 1h
  _ = state.exercises.update("e", exercise => exercise.deadline = deadline)

  viewer = state.viewer("bo", "e")
  state.give_order(saved_state.fake_tx("bo", deadline - 1ms), viewer, 1, "a", :rest)
  expect state.give_order(
    saved_state.fake_tx("bo", deadline),
    viewer,
    1,
    "b",
    :rest,
  ) fails error.Error { status: 409, .. }
}

test "a trial isn't counted if it stopped being allowed while it was played" {
  var state = State {}
  state.add_sample("e", "ann")
  state.cadets.put(("e", "all"), "bo")
  (viewer, proposal) = (state.viewer("bo", "e"), Proposal {})
  _ = state.trial(viewer, 1, proposal, Moment.epoch())

  exercise = copy state.exercise(viewer)
  (later, code) = each(
    (Exercise { ..exercise, trials_per_shift: 0 }, "no_trials_left"),
    (Exercise { ..exercise, deadline: Moment.epoch() }, "shift_not_open"),
    (Exercise { ..exercise, phase: :running }, "shift_not_open"),
    (Exercise { ..exercise, shifts_run: 1 }, "shift_not_open"),
  )
  state.exercises.put("e", later)
  state.use_trial(tx_for("bo"), viewer, 1, proposal) catch refusal {
    expect refusal.code == code and state.trials.size() == 0
    return
  }

  panic("the trial was taken")
}

// Ann's exercise "e" after 59 shifts, whose logs take about 10 MB.
pub fn long_exercise() -> State {
  var state = State {}
  scenario = Scenario { ..sample(["S.."], at(2)), shift_count: 60 }
  state.exercises.put("e", Exercise {
    instructor: "ann",
    title: "Ridge",
    winds: [],
    shifts_run: 59,
  })

  state.scenarios.put("e", scenario)
  state.situations.put("e", Situation.first(scenario))

  walk = List.filled_by(2_500, at => Step { square: at % 2, at })
  ending = Ending { outcome: :withdrew, walk_back: walk, lead: none }
  log = CrewLog { order: :rest, track: walk, ending, squares_cleared: 0, fatigue: 0 }
  for shift in 1..=59 { state.logs.put(("e", shift), Frozen.of([log, log])) }
  state
}

test "an escape check late in an exercise doesn't copy every crew's past walks" {
  state = long_exercise()
  check = tasks.isolated(limits: tasks.Limits { memory: 2 << 20 }, () => {
    debrief.escape_for(state, "ann", "e", at(0))
  })

  expect check.shift == 60
}
