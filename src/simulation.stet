// Runs one shift, a minute at a time.
part crew_rule, ground_rule

import ./escape {
  Danger, Escapes, Step, cold_squares, is_settled, is_walk_to, keeps_margin, marks_cold_ground,
}
import ./fire { Wind, clearing_only_delays, has_crossed, has_only_been_dug, is_forecast }
import ./ground { Ground }
import ./orders { Order }
import ./outing { Ending, Outcome, Outing, is_to_clear, was_driven_off }
import ./scenario { Crew, Pace, Scenario }
import ./terrain { Compass, Terrain, square_meters }

const lookout_meters = 1_000

// The shifts that a crew has spent clearing since its last rest, as far as they slow it.
pub type Fatigue = Int where 0 <= it <= 3

// A crew between shifts, when it's always in a safety zone.
pub data Camp { square: Size, fatigue: Fatigue = 0 }

// How things stand between shifts. The camps are in the order of the scenario's crews.
pub data Situation { ground: Ground, camps: List<Camp> }

pub fn Situation.first(scenario: Scenario) -> Situation {
  camps = scenario.crews().map(crew => Camp { square: scenario.square_at(crew.start) })
  Situation { ground: scenario.first_ground(), camps }
}

// What a shift starts from, whether it's run, tried or only looked ahead to. Shifts count from 1.
pub data Shift { scenario: Scenario, winds: List<Wind>, number: Int, before: Situation }

fn Shift.start(self) -> Int { @scenario.end_of(@number - 1) }
fn Shift.end(self) -> Int { @scenario.end_of(@number) }

// What a crew did in one shift, and its fatigue afterward.
pub data CrewLog {
  order: Order,
  track: List<Step>,
  ending: Ending,
  squares_cleared: Size,
  fatigue: Fatigue,
}

// The logs are in the order of the scenario's crews.
pub data Aftermath { situation: Situation, logs: List<CrewLog> }

// What crews face in a shift, if nothing more is cleared.
pub fn Shift.outlook(self) -> Escapes {
  claim is_outlook(self, @before.ground, result)
  claim bars_the_front(@scenario.terrain, @before.ground, result)

  (terrain, ground) = (@scenario.terrain, @before.ground)
  Escapes(terrain, Danger {
    arrivals: fire.arrivals(terrain, @winds, ground),
    is_cold: cold_squares(terrain, ground, @start()),
    margin: @scenario.margin,
    shift_start: @start(),
    shift_end: @end(),
  })
}

// `ground` has what's been cleared since the shift began.
spec fn is_outlook(shift: Shift, ground: Ground, escapes: Escapes) -> Bool {
  Shift { scenario, winds, number, before } = shift
  danger = escapes.danger
  is_forecast(scenario.terrain, winds, ground, danger.arrivals)
    and marks_cold_ground(scenario.terrain, before.ground, danger.shift_start, danger.is_cold)
    and danger.margin == scenario.margin
    and danger.shift_start == (number - 1) * scenario.shift_minutes
    and danger.shift_end == number * scenario.shift_minutes
    and is_settled(scenario.terrain, danger, escapes.leave_by)
}

// A crew during a shift, with the fatigue that it started with.
data CrewOnShift { pace: Pace, fatigue: Fatigue, outing: Outing, squares_cleared: Size = 0 }

// How things stand partway through a shift. `ground` has the crews' work so far, but nothing in it
// burns until the shift ends. Until then, `escapes` has where the fire is.
data Fight { ground: Ground, escapes: Escapes, crews: List<CrewOnShift> }

// A crew with no order rests.
pub fn run_shift(shift: Shift, orders: Map<Text, Order>) -> Aftermath {
  claim result.situation.ground.follows(shift.before.ground)
  claim has_burned_until(
    shift.scenario.terrain,
    shift.winds,
    shift.before.ground,
    result.situation.ground,
    shift.number * shift.scenario.shift_minutes,
  )
  claim result.logs.size == shift.scenario.crews().size
  claim every i, crew in shift.scenario.crews() {
    result.logs[i].order == (orders.get(crew.name) else Order.rest)
  }

  claim every log in result.logs {
    left_on_time(shift, result.situation.ground, log.order, log.track, log.ending)
  }

  claim every log in result.logs {
    keeps_off_the_front(shift, log.track) and keeps_off_the_front(shift, log.ending.walk_back)
  }

  claim every log in result.logs { is_true_to_its_line(shift, result.situation.ground, log) }

  var fight = Fight(shift, orders)

  // No crew is allowed to stay past the end, so in that minute they all stop, and none works.
  for now in shift.start()..=shift.end() {
    invariant fight.has_orders(shift.scenario.crews(), orders) and fight.keeps_the_rules(shift, now)

    fight.move_crews(shift, now)
    fight.work(shift, now)
  }

  fight.burn(shift)
  logs = fight.crews.map(crew => crew.log(shift, fight.ground))
  check_margins(fight.escapes.danger, logs)
  camps = logs.map(log => log.camp())
  Aftermath { situation: Situation { ground: fight.ground, camps }, logs }
}

// ## The steps of a shift

spec fn Fight.has_orders(self, listed: [Crew], orders: Map<Text, Order>) -> Bool {
  @crews.size == listed.size and every i, crew in @crews {
    crew.outing.order == (orders.get(listed[i].name) else Order.rest)
  }
}

// What holds at the start of each minute. The outlook is up to date, no square has been cleared
// after the fire got to it, and the crews have kept their rules so far.
spec fn Fight.keeps_the_rules(self, shift: Shift, now: Int) -> Bool {
  (terrain, before) = (shift.scenario.terrain, shift.before.ground)
  is_outlook(shift, @ground, @escapes)
    and @escapes.danger.shift_start <= now
    and has_only_been_dug(before, @ground)
    and is_cleared_by(before, @ground, now)
    and is_cleared_ahead(terrain, shift.winds, before, @ground, @escapes.danger.arrivals)
    and all_left_on_time(shift, @ground, @crews, now)
    and all_keep_off_the_front(shift, @crews)
}

fn Fight.new(shift: Shift, orders: Map<Text, Order>) -> Fight {
  claim result.has_orders(shift.scenario.crews(), orders)
  claim result.keeps_the_rules(shift, shift.start())

  listed = shift.scenario.crews()
  crews = List.filled_by(listed.size, i => {
    (order, camp) = (orders.get(listed[i].name) else Order.rest, shift.before.camps[i])
    outing = Outing(shift.scenario, order, Step { square: camp.square, at: shift.start() })
    CrewOnShift { pace: listed[i].pace, fatigue: camp.fatigue, outing }
  })

  Fight { ground: shift.before.ground, escapes: shift.outlook(), crews }
}

// Each crew decides whether to work through this minute, walk on or stop.
fn Fight.move_crews(edit self, shift: Shift, now: Int) {
  proved require @keeps_the_rules(shift, now)
  claim @keeps_the_rules(shift, now)
  claim every crew in @crews { works_ahead_of_fire(crew.outing, @escapes.danger, now) }
  claim @crews.size == (old @crews).size
  claim every i, crew in @crews {
    earlier = (old @crews)[i].outing
    crew.outing.order == earlier.order
      and has_decided(shift.scenario.terrain, @ground, @escapes, earlier, crew.outing, now)
      and has_gone_where_allowed(@escapes, earlier, crew.outing, now)
  }

  for edit crew in @crews { crew.outing.decide(shift.scenario, @ground, @escapes, now) }

  proof deciding_is_on_time(shift, @ground, @escapes, old @crews, @crews, now)
  proof deciding_keeps_off_the_front(shift, @ground, @escapes, old @crews, @crews, now)
}

// Clearing changes where the fire will go, but hot ground stays hot for the whole shift.
fn Fight.work(edit self, shift: Shift, now: Int) {
  proved require @keeps_the_rules(shift, now)
  proved require every crew in @crews { works_ahead_of_fire(crew.outing, @escapes.danger, now) }
  claim @keeps_the_rules(shift, now + 1)
  claim @crews.size == (old @crews).size
  claim every i, crew in @crews { crew.outing == (old @crews)[i].outing }

  (terrain, winds) = (shift.scenario.terrain, shift.winds)
  if work_a_minute(edit @ground, edit @crews, terrain, now) {
    arrivals = fire.arrivals(terrain, winds, @ground)
    @escapes = Escapes(terrain, Danger { ..@escapes.danger, arrivals })
  }

  spec expected = old @escapes.danger.arrivals
  proof clearing_stays_ahead(
    terrain,
    winds,
    shift.before.ground,
    old @ground,
    expected,
    @ground,
    @escapes.danger.arrivals,
    now,
  )
}

// Crews only clear squares that the fire hasn't reached, so the last outlook also has its past.
fn Fight.burn(edit self, shift: Shift) {
  proved require @keeps_the_rules(shift, shift.end() + 1)
  claim @ground.follows(shift.before.ground)
  claim has_burned_until(
    shift.scenario.terrain,
    shift.winds,
    shift.before.ground,
    @ground,
    shift.end(),
  )
  claim all_left_on_time(shift, @ground, @crews, shift.end() + 1)

  burn_until(edit @ground, @escapes.danger.arrivals, shift.end())
}

fn burn_until(edit ground: Ground, arrivals: [Int?], end: Int) {
  require arrivals.size == ground.patches.size
  claim is_burned_as_forecast(old ground, arrivals, ground, end)

  for square, arrival in arrivals {
    if arrival is some(at) and at <= end { ground.burn(square, at) }
  }
}

// ## A minute's work

// Returns whether a square was finished. Each crew that was working on it is credited with it.
fn work_a_minute(
  edit ground: Ground,
  edit crews: List<CrewOnShift>,
  terrain: Terrain,
  now: Int,
) -> Bool {
  claim has_only_been_dug(old ground, ground)
  claim every square in 0..ground.patches.size {
    if is_newly_cleared(old ground, ground, square) {
      result
        and ground.patches[square] is :cleared(at)
        and at == now + 1
        and any crew in old crews { is_clearing(crew.outing, square, now) }
    }
  }

  claim crews.size == (old crews).size
  claim every i, crew in old crews {
    has_finished = any square: Int {
      is_clearing(crew.outing, square, now) and is_newly_cleared(old ground, ground, square)
    }

    crews[i].outing == crew.outing
      and crews[i].squares_cleared == crew.squares_cleared + Int(has_finished)
  }

  posts = crews.filter_map(crew => crew.post(now))
  sites = crews.map(crew => crew.site(now))
  var finished = List<Size>()
  for i, crew in crews {
    invariant has_only_been_dug(old ground, ground)
    invariant every square: Size {
      finished.has(square) == is_newly_cleared(old ground, ground, square)
    }

    square = sites[i] else continue
    is_watched = posts.any(post => is_in_sight(terrain, post, square))
    work = work_in_a_minute(crew.pace, crew.fatigue, is_watched)
    if ground.dig(square, work, work_in_grass * terrain.covers[square].toughness, now + 1) {
      finished.push(square)
    }
  }

  if finished.is_empty() { return false }
  for i, site in sites {
    if site is some(square) and finished.has(square) { crews[i].squares_cleared += 1 }
  }

  true
}

// The square where the crew keeps a lookout in this minute, if it does.
fn CrewOnShift.post(self, now: Int) -> Size? {
  if @outing.order is :lookout(_) { @outing.workplace(now) } else { none }
}

// The square that the crew is clearing in this minute, if it is.
fn CrewOnShift.site(self, now: Int) -> Size? {
  if @outing.order is :clear(_) { @outing.workplace(now) } else { none }
}

fn is_in_sight(terrain: Terrain, post: Size, square: Size) -> Bool {
  (from, to) = (terrain.point_of(post), terrain.point_of(square))
  (east, south) = ((to.x - from.x) * square_meters, (to.y - from.y) * square_meters)
  east * east + south * south <= lookout_meters * lookout_meters
}

// Work is counted in tenths of a minute at a pace of one meter an hour, so it's always whole.
const work_in_grass = square_meters * 60 * 10

// Each step of fatigue costs a fifth of the pace, and having no lookout costs half of what's left.
fn work_in_a_minute(pace: Pace, fatigue: Fatigue, is_watched: Bool) -> Size {
  pace * (5 - fatigue) * if is_watched { 2 } else { 1 }
}

// ## The logs

// `after` is the ground at the end of the shift.
fn CrewOnShift.log(self, shift: Shift, after: Ground) -> CrewLog {
  claim result.order == @outing.order and result.track == @outing.track
  claim @outing.ending is some(decided)
    and result.ending
      == if decided.outcome is :finished and has_lost_line(shift, after, @outing.order) {
        Ending { ..decided, outcome: :overrun }
      } else {
        decided
      }

  Outing { order, track, .. } = @outing
  decided = @outing.ending else panic("every crew stops by the end of the shift")
  ending = Ending { ..decided, outcome: final_outcome(shift, after, order, decided.outcome) }
  CrewLog { order, track, ending, squares_cleared: @squares_cleared, fatigue: @fatigue_after() }
}

// A crew stops as `finished` when it has nothing left to clear. Whether it was `overrun` instead
// depends on the shift's map.
fn final_outcome(shift: Shift, after: Ground, order: Order, decided: Outcome) -> Outcome {
  if decided is :finished and is_line_breached(shift, after, order) { :overrun } else { decided }
}

// Whether the order's line has a `*` on the shift's map.
fn is_line_breached(shift: Shift, after: Ground, order: Order) -> Bool {
  :clear(strip) = order else return false
  strip.points().any(point => {
    square = shift.scenario.square_at(point)
    shift.scenario.terrain.covers[square].toughness > 0
      and shift.before.ground.patches[square] is :intact(_)
      and after.patches[square] is :burned(_)
  })
}

// A shift as a lookout, or one in which it never set out, neither tires a crew nor rests it.
fn CrewOnShift.fatigue_after(self) -> Fatigue {
  match @outing.order {
    :rest => 0
    :clear(_) if @outing.track.size > 1 => min(@fatigue + 1, 3)
    :clear(_) | :lookout(_) => @fatigue
  }
}

// Checks all of each crew's shift against the fire as it turned out. A shift in which a crew was
// short of the margin is a bug, and is never saved.
fn check_margins(danger: Danger, logs: [CrewLog]) {
  claim every log in logs { keeps_margin(danger, log.track + log.ending.walk_back) }

  for log in logs {
    if danger.lead(log.track + log.ending.walk_back) is some(lead) and lead < danger.margin {
      panic("a crew didn't beat the fire by the margin")
    }
  }
}

fn CrewLog.camp(self) -> Camp {
  square = @ending.walk_back.last()?.square else panic("a walk has its first step")
  Camp { square, fatigue: @fatigue }
}
