// Runs one shift, a minute at a time.
part crew_rule, ground_rule

import ./escape {
  Danger, Escapes, Step, cold_squares, is_settled, is_walk_to, keeps_margin, marks_cold_ground,
}
import ./fire {
  Wind, clearing_only_delays, has_crossed, has_only_been_dug, is_forecast, work_keeps_forecast,
}
import ./ground { Ground }
import ./orders { Order }
import ./outing { Ending, Outing, is_to_clear, was_driven_off }
import ./scenario { Crew, Pace, Scenario }
import ./terrain { Compass, Terrain, square_meters }

const lookout_meters = 1_000

// The shifts that a crew has spent clearing since its last rest, as far as they slow it.
pub type Fatigue = Int where 0 <= it <= 3

// A crew between shifts, when it's always in a safety zone.
pub data Camp { square: Size, fatigue: Fatigue = 0 }

// How things stand between shifts. The camps are in the order of the scenario's crews.
pub data Situation { ground: Ground, camps: List<Camp> }

pub fn Situation.first(scenario: Scenario) -> Situation {
  camps = scenario.crews().map(crew => Camp { square: scenario.square_at(crew.start) })
  Situation { ground: scenario.first_ground(), camps }
}

// What a shift starts from, whether it's run, tried or only looked ahead to. Shifts count from 1.
pub data Shift { scenario: Scenario, winds: List<Wind>, number: Int, before: Situation }

fn Shift.start(self) -> Int { @scenario.end_of(@number - 1) }
fn Shift.end(self) -> Int { @scenario.end_of(@number) }

// What a crew did in one shift, and its fatigue afterward.
pub data CrewLog {
  order: Order,
  track: List<Step>,
  ending: Ending,
  squares_cleared: Size,
  fatigue: Fatigue,
}

// The logs are in the order of the scenario's crews.
pub data Aftermath { situation: Situation, logs: List<CrewLog> }

// What crews face in a shift, if nothing more is cleared.
pub fn Shift.outlook(self) -> Escapes {
  claim is_outlook(self, @before.ground, result)
  claim bars_the_front(@scenario.terrain, @before.ground, result)

  (terrain, ground) = (@scenario.terrain, @before.ground)
  Escapes(terrain, Danger {
    arrivals: fire.arrivals(terrain, @winds, ground),
    is_cold: cold_squares(terrain, ground, @start()),
    margin: @scenario.margin,
    shift_start: @start(),
    shift_end: @end(),
  })
}

// `ground` has what's been cleared since the shift began.
spec fn is_outlook(shift: Shift, ground: Ground, escapes: Escapes) -> Bool {
  Shift { scenario, winds, number, before } = shift
  danger = escapes.danger
  is_forecast(scenario.terrain, winds, ground, danger.arrivals)
    and marks_cold_ground(scenario.terrain, before.ground, danger.shift_start, danger.is_cold)
    and danger.margin == scenario.margin
    and danger.shift_start == (number - 1) * scenario.shift_minutes
    and danger.shift_end == number * scenario.shift_minutes
    and is_settled(scenario.terrain, danger, escapes.leave_by)
}

// A crew with no order rests.
pub fn run_shift(shift: Shift, orders: Map<Text, Order>) -> Aftermath {
  claim result.situation.ground.follows(shift.before.ground)
  claim has_burned_until(
    shift.scenario.terrain,
    shift.winds,
    shift.before.ground,
    result.situation.ground,
    shift.number * shift.scenario.shift_minutes,
  )
  claim result.logs.size == shift.scenario.crews().size
  claim every i, crew in shift.scenario.crews() {
    result.logs[i].order == (orders.get(crew.name) else Order.rest)
  }

  claim every log in result.logs {
    left_on_time(shift, result.situation.ground, log.order, log.track, log.ending)
  }

  claim every log in result.logs {
    keeps_off_the_front(shift, log.track) and keeps_off_the_front(shift, log.ending.walk_back)
  }

  claim every log in result.logs { is_true_to_its_line(shift, result.situation.ground, log) }

  Shift { scenario, winds, before, .. } = shift
  (terrain, crews) = (scenario.terrain, scenario.crews())
  (start, end) = (shift.start(), shift.end())
  var ground = copy before.ground, escapes = shift.outlook()
  var squares_cleared = List<Size>.filled(crews.size, 0)
  var outings = List.filled_by(crews.size, i => {
    order = orders.get(crews[i].name) else Order.rest
    Outing(scenario, order, Step { square: before.camps[i].square, at: start })
  })

  // No crew is allowed to stay past `end`, so in that minute they all stop, and none works.
  for now in start..=end {
    // Crews always decide by an outlook that's up to date.
    invariant is_outlook(shift, ground, escapes)

    invariant outings.size == crews.size
    invariant every i in 0..crews.size {
      outings[i].order == (orders.get(crews[i].name) else Order.rest)
    }

    // No square is cleared after the fire has got to it.
    invariant is_cleared_ahead(terrain, winds, before.ground, ground, escapes.danger.arrivals)
    invariant all_left_on_time(shift, ground, outings, now)
    invariant all_keep_off_the_front(shift, outings)

    spec undecided = outings
    decide_all(edit outings, scenario, ground, escapes, now)
    proof deciding_is_on_time(shift, ground, escapes, undecided, outings, now)
    proof deciding_keeps_off_the_front(shift, ground, escapes, undecided, outings, now)

    spec earlier = ground
    spec expected = escapes.danger.arrivals
    finishers = work_a_minute(edit ground, terrain, crews, before.camps, outings, now)
    for i in finishers { squares_cleared[i] += 1 }
    if not finishers.is_empty() {
      // Clearing changes where the fire will go, but hot ground stays hot for the whole shift.
      escapes = Escapes(terrain, Danger {
        ..escapes.danger,
        arrivals: fire.arrivals(terrain, winds, ground),
      })
    }

    proof later_changes_nothing(shift, earlier, ground, outings, now)
    proof work_keeps_forecast(terrain, winds, earlier, ground, expected)
    proof clearing_stays_ahead(
      terrain, winds, before.ground, earlier, expected, ground, escapes.danger.arrivals, now,
    )
  }

  // Crews only clear squares that the fire hasn't reached, so the last outlook also has its past.
  spec fought = ground
  burn_until(edit ground, escapes.danger.arrivals, end)
  proof forecast_comes_true(
    terrain, winds, before.ground, fought, escapes.danger.arrivals, ground, end,
  )
  proof later_changes_nothing(shift, fought, ground, outings, end + 1)

  logs = List.filled_by(crews.size, i => {
    is_breached = is_line_breached(scenario, before.ground, ground, outings[i].order)
    log_of(outings[i], squares_cleared[i], before.camps[i].fatigue, escapes.danger, is_breached)
  })

  Aftermath { situation: Situation { ground, camps: logs.map(log => log.camp()) }, logs }
}

fn decide_all(
  edit outings: List<Outing>,
  scenario: Scenario,
  ground: Ground,
  escapes: Escapes,
  now: Int,
) {
  proved require is_settled(scenario.terrain, escapes.danger, escapes.leave_by)
  claim every outing in outings { works_ahead_of_fire(outing, escapes.danger, now) }
  claim outings.size == (old outings).size
  claim every i in 0..outings.size { outings[i].order == (old outings)[i].order }
  claim every i in 0..outings.size {
    has_decided(scenario.terrain, ground, escapes, (old outings)[i], outings[i], now)
  }

  claim every i in 0..outings.size {
    has_gone_where_allowed(escapes, (old outings)[i], outings[i], now)
  }

  for edit outing in outings { outing.decide(scenario, ground, escapes, now) }
}

// Returns every crew that was working on a square that this minute finished.
fn work_a_minute(
  edit ground: Ground,
  terrain: Terrain,
  crews: [Crew],
  camps: [Camp],
  outings: [Outing],
  now: Int,
) -> List<Size> {
  claim has_only_been_dug(old ground, ground)
  claim every square in 0..ground.patches.size {
    if is_newly_cleared(old ground, ground, square) {
      not result.is_empty()
        and ground.patches[square] is :cleared(at)
        and at == now + 1
        and any outing in outings { is_clearing(outing, square, now) }
    }
  }

  claim every i, outing in outings {
    result.has(i) == any square: Int {
      is_clearing(outing, square, now) and is_newly_cleared(old ground, ground, square)
    }
  }

  posts =
    outings.filter_map(each => if each.order is :lookout(_) { each.workplace(now) } else { none })
  var finished = List<Size>()
  for i, outing in outings {
    invariant has_only_been_dug(old ground, ground)
    invariant every square: Size {
      finished.has(square) == is_newly_cleared(old ground, ground, square)
    }

    invariant every square in finished {
      ground.patches.get(square) is some(:cleared(at))
        and at == now + 1
        and any each in outings { is_clearing(each, square, now) }
    }

    if outing.order is not :clear(_) { continue }
    square = outing.workplace(now) else continue
    is_watched = posts.any(post => is_in_sight(terrain, post, square))
    work = work_in_a_minute(crews[i].pace, camps[i].fatigue, is_watched)
    if ground.dig(square, work, work_in_grass * terrain.covers[square].toughness, now + 1) {
      finished.push(square)
    }
  }

  var finishers = List<Size>()
  for i, outing in outings {
    invariant every crew: Size {
      finishers.has(crew)
        == (crew < i and any square in finished { is_clearing(outings[crew], square, now) })
    }

    if outing.order is :clear(_)
        and outing.workplace(now) is some(square)
        and finished.has(square) {
      finishers.push(i)
    }
  }

  finishers
}

fn burn_until(edit ground: Ground, arrivals: [Int?], end: Int) {
  require arrivals.size == ground.patches.size
  claim is_burned_as_forecast(old ground, arrivals, ground, end)

  for square, arrival in arrivals {
    if arrival is some(at) and at <= end { ground.burn(square, at) }
  }
}

fn is_in_sight(terrain: Terrain, post: Size, square: Size) -> Bool {
  (from, to) = (terrain.point_of(post), terrain.point_of(square))
  (east, south) = ((to.x - from.x) * square_meters, (to.y - from.y) * square_meters)
  east * east + south * south <= lookout_meters * lookout_meters
}

// Work is counted in tenths of a minute at a pace of one meter an hour, so it's always whole.
const work_in_grass = square_meters * 60 * 10

// Each step of fatigue costs a fifth of the pace, and having no lookout costs half of what's left.
fn work_in_a_minute(pace: Pace, fatigue: Fatigue, is_watched: Bool) -> Size {
  pace * (5 - fatigue) * if is_watched { 2 } else { 1 }
}

// Whether the order's line has a `*` on the map of the shift that took `before` to `after`.
fn is_line_breached(scenario: Scenario, before: Ground, after: Ground, order: Order) -> Bool {
  :clear(strip) = order else return false
  strip.points().any(point => {
    square = scenario.square_at(point)
    scenario.terrain.covers[square].toughness > 0
      and before.patches[square] is :intact(_)
      and after.patches[square] is :burned(_)
  })
}

// This also checks all of the crew's shift against the fire as it turned out. A shift in which a
// crew was short of the margin is a bug, and is never saved.
fn log_of(
  outing: Outing,
  squares_cleared: Size,
  fatigue: Fatigue,
  danger: Danger,
  is_breached: Bool,
) -> CrewLog {
  claim result.order == outing.order and result.track == outing.track
  claim outing.ending is some(decided)
    and result.ending
      == if decided.outcome is :finished and is_breached {
        Ending { ..decided, outcome: :overrun }
      } else {
        decided
      }

  claim keeps_margin(danger, result.track + result.ending.walk_back)

  Outing { order, track, .. } = outing
  var ending = copy outing.ending else panic("every crew stops by the end of the shift")
  if ending.outcome is :finished and is_breached { ending.outcome = :overrun }
  if danger.lead(track + ending.walk_back) is some(lead) and lead < danger.margin {
    panic("a crew didn't beat the fire by the margin")
  }

  fatigue_after: Fatigue = match order {
    :rest => 0
    :clear(_) if track.size > 1 => min(fatigue + 1, 3)
    :clear(_) | :lookout(_) => fatigue
  }

  CrewLog { order, track, ending, squares_cleared, fatigue: fatigue_after }
}

fn CrewLog.camp(self) -> Camp {
  square = @ending.walk_back.last()?.square else panic("a walk has its first step")
  Camp { square, fatigue: @fatigue }
}
