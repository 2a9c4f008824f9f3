// A slow, plain version of README.md's rules, which plays whole exercises a minute at a time. It
// decides for itself what each crew does. All that it takes from the program is its types, and its
// choice among walks that are equally quick.
import random
import ./escape { Step }
import ./fire { Wind }
import ./ground { Ground, Patch }
import ./orders { Lookout, Order, Strip }
import ./outing { Outcome }
import ./report { History, Report, Tally, Waypoint }
import ./scenario { Crew, Scenario, Sector }
import ./simulation { CrewLog, Shift, Situation }
import ./terrain { Compass, Cover, Height, Point, Terrain }
import ./trial { Findings, Gap, Trial }

const squares = 30
const shift_minutes = 150
const shift_count = 4

// The eight headings, clockwise from north.
const headings = [(0, -1), (1, -1), (1, 0), (1, 1), (0, 1), (-1, 1), (-1, 0), (-1, -1)]

fn beside(land: Terrain, square: Int, dx: Int, dy: Int) -> Int? {
  width = land.width
  (x, y) = (square % width + dx, square / width + dy)
  if 0 <= x < width and 0 <= y < squares / width { y * width + x } else { none }
}

table calm_speed(cover: Cover) -> Int {
  :grass  => 1_000
  :brush  => 700
  :home   => 500
  :timber => 400
  else    => 0
}

// A minute in this wind, in thousandths of a minute in calm air.
fn minute_in(wind: Wind?, way: Int) -> Int {
  blowing = wind else return 1_000
  turn = (way - Int(blowing.from)).abs()
  against = blowing.speed * [100, 71, 0, -71, -100][min(turn, 8 - turn)]
  if against > 0 { 2_000_000 / (2_000 + against) } else { 1_000 - against }
}

// Whether that many thousandths of a calm minute take the fire all the way to a neighbor.
fn has_crossed(land: Terrain, from: Int, to: Int, way: Int, thousandths: Int) -> Bool {
  (run, rise) = (if way % 2 == 0 { 100 } else { 141 }, land.heights[to] - land.heights[from])
  thousandths * calm_speed(land.covers[to]) * (run + 4 * max(rise, 0))
    >= run * 1_000_000 * (run + 2 * max(-rise, 0))
}

// When each square has caught, and how far its flames have got toward each neighbor.
data Blaze { lit: List<Int?>, flames: List<Int> }

// Returns whether the fire was still spreading.
fn Blaze.burn_minute(
  edit self,
  land: Terrain,
  winds: [Wind],
  patches: [Patch],
  minute: Int,
) -> Bool {
  wind: Wind? = winds.last_where(wind => wind.at <= minute)
  var is_spreading = false
  for from in 0..squares {
    if not (@lit[from] is some(at) and at <= minute) { continue }
    for way, (dx, dy) in headings {
      to = beside(land, from, dx, dy) else continue
      if @lit[to] is not none or patches[to] is :cleared(_) { continue }
      if calm_speed(land.covers[to]) == 0 { continue }
      is_spreading = true
      @flames[from * 8 + way] += minute_in(wind, way)
      if has_crossed(land, from, to, way, @flames[from * 8 + way]) { @lit[to] = minute + 1 }
    }
  }

  is_spreading
}

// Each square that a crew can step to, and the minutes that it takes.
fn steps_from(land: Terrain, from: Int) -> List<(Int, Int)> {
  var steps = List<(Int, Int)>()
  if land.covers[from] is :water { return steps }
  for (dx, dy) in [(0, -1), (1, 0), (0, 1), (-1, 0)] {
    to = beside(land, from, dx, dy) else continue
    flat = match land.covers[to] {
      :water => continue
      :grass => 3
      :timber => 4
      :brush => 5
      :home | :bare | :safety_zone => 2
    }

    steps.push((to, flat + max(0, land.heights[to] - land.heights[from]) / 10))
  }

  steps
}

// What a crew expects. `can_leave` says, for each minute of the shift and the one after it, whether
// a crew that sets out from each square could reach safety with the margin.
data Prospect {
  land: Terrain,
  margin: Int,
  start: Int,
  fire: List<Int?>,
  can_leave: List<List<Bool>>,
}

// `lit` is when each square catches, and `cold` has the burned squares that can be walked on.
fn Prospect.new(scenario: Scenario, start: Int, lit: [Int?], cold: Set<Int>) -> Prospect {
  (land, end) = (scenario.terrain, start + shift_minutes)
  var prospect = Prospect {
    land,
    margin: scenario.margin,
    start,
    fire: List.filled_by(squares, square => if cold.has(square) { none } else { lit[square] }),
    can_leave: List.filled(shift_minutes + 2, List.filled(squares, false)),
  }

  steps = List.filled_by(squares, from => steps_from(land, from))
  for minute in reverse start..=end {
    for from in 0..squares {
      is_possible = land.covers[from] is :safety_zone
        or steps[from].any(((to, minutes)) => prospect.is_safe_step(from, to, minute + minutes))
      prospect.can_leave[minute - start][from] = is_possible
    }
  }

  prospect
}

fn Prospect.has_way_out(self, square: Int, minute: Int) -> Bool {
  minute <= @start + shift_minutes and @can_leave[minute - @start][square]
}

fn Prospect.is_safe_step(self, from: Int, to: Int, arrival: Int) -> Bool {
  is_threatened = @fire[from] is some(at) and at < arrival + @margin
  not is_threatened and @has_way_out(to, arrival)
}

// The first minute in which safe steps could bring a crew to one of these squares.
fn Prospect.soonest(self, here: Step, goals: [Int]) -> Int? {
  var could_be = Set<(Int, Int)>.of([(here.square, here.at)])
  for minute in here.at..=@start + shift_minutes {
    for from in 0..squares {
      if not could_be.has((from, minute)) { continue }
      if goals.has(from) { return minute }
      for (to, minutes) in steps_from(@land, from) {
        if @is_safe_step(from, to, minute + minutes) { could_be.add((to, minute + minutes)) }
      }
    }
  }

  none
}

// Checks that the program's walk is one of the quickest safe ones, and returns where it ends.
fn Prospect.follow(self, here: Step, walk: [Step], goals: [Int]) -> Step {
  var last = here
  for step in walk {
    expect steps_from(@land, last.square).has((step.square, step.at - last.at))
    expect @is_safe_step(last.square, step.square, step.at)
    last = step
  }

  expect goals.has(last.square) and last.at == @soonest(here, goals)
  last
}

// The squares that a straight line passes over, found by when it crosses each border between them.
// At a corner, it goes east or west first.
fn line_squares(land: Terrain, line: [Point]) -> List<Int> {
  var found: List<Int> = [line[0].y * land.width + line[0].x]
  for i in 1..line.size {
    (dx, dy) = (line[i].x - line[i - 1].x, line[i].y - line[i - 1].y)
    across = List.filled_by(dx.abs(), n => ((2 * n + 1) * dy.abs(), dx.sign()))
    down = List.filled_by(dy.abs(), n => ((2 * n + 1) * dx.abs(), dy.sign() * land.width))
    for (_, move) in (across + down).sorted_by(((when, _)) => when) {
      found.push(found[found.size - 1] + move)
    }
  }

  found
}

table work_needed(cover: Cover) -> Int? {
  :grass  => 60_000
  :brush  => 120_000
  :timber => 180_000
  else    => none
}

// A crew in the model. It's on `square` from the minute `since`, after `steps` of its track.
data Hand {
  square: Int,
  tiredness: Int = 0,
  order: Order = :rest,
  to_do: List<Int> = [],
  since: Int = 0,
  steps: Int = 0,
  cleared: Int = 0,
  outcome: Outcome? = none,
}

fn Hand.is_standing(self, minute: Int) -> Bool { @outcome is none and @since <= minute }

data World {
  scenario: Scenario,
  winds: List<Wind>,
  patches: List<Patch>,
  blaze: Blaze,
  start: Int,
  cold: Set<Int> = Set(),               // as of `start`
  withdrawals: List<(Int, Text)> = [],  // each one's minute and crew
}

// If nothing more were cleared, and the fire burned until it had nowhere left to go.
fn World.forecast(self, now: Int) -> Prospect {
  var future = copy @blaze, minute = now
  while future.burn_minute(@scenario.terrain, @winds, @patches, minute) { minute += 1 }
  Prospect(@scenario, @start, future.lit, @cold)
}

fn World.without_fire(self) -> Prospect {
  Prospect(@scenario, @start, List.filled(squares, none), Set())
}

// Whether a square caught at least two hours ago, and has nothing left around it to burn.
fn World.is_cold(self, square: Int) -> Bool {
  land = @scenario.terrain
  around = headings.filter_map(((dx, dy)) => beside(land, square, dx, dy))
  @blaze.lit[square] is some(at) and @start - at >= 120 and around.all(next => {
    land.covers[next] is not :grass | :brush | :timber | :home
      or @blaze.lit[next] is not none
      or @patches[next] is :cleared(_)
  })
}

fn World.can_clear(self, square: Int) -> Bool {
  work_needed(@scenario.terrain.covers[square]) is not none
    and @patches[square] is :intact(_)
    and @blaze.lit[square] is none
}

// Has a crew stay, walk on or stop, and expects its log to say the same.
fn Hand.decide(edit self, world: World, prospect: Prospect, log: CrewLog, minute: Int) {
  (land, here) = (world.scenario.terrain, Step { square: @square, at: minute })
  if @order is :clear(_) { @to_do.retain(square => world.can_clear(square)) }
  goal = @to_do.first()
  if goal == @square and prospect.has_way_out(@square, minute + 1) { return }
  if goal is some(next) and next != @square and prospect.soonest(here, [next]) is some(arrival) {
    walk = log.track[@steps..].filter(step => step.at <= arrival)
    @square = prospect.follow(here, walk, [next]).square
    @since = arrival
    @steps += walk.size
    return
  }

  back = log.ending.walk_back
  expect log.track.size == @steps and back[0] == here
  zones =
    List.filled_by(squares, square => square).filter(square => land.covers[square] is :safety_zone)
  camp = prospect.follow(here, back[1..], zones)

  leads =
    List.filled_by(back.size - 1, i => prospect.fire[back[i].square].map(at => at - back[i + 1].at))
  lead = leads.filter_map(each => each).min()
  expect log.ending.lead == lead

  fireless = world.without_fire()
  is_chased_off = not prospect.has_way_out(@square, minute + 1)
    and (lead == prospect.margin or fireless.has_way_out(@square, minute + 1))
  @outcome = match goal {
    none => if @order is :rest { :rested } else { :finished }
    some(_) if is_chased_off => :withdrew
    some(next) if next == @square => :out_of_time
    some(next) if fireless.soonest(here, [next]) is none => :out_of_reach
    some(_) => if @steps == 1 { :held_back } else { :withdrew }
  }

  @square = camp.square
}

fn is_within_a_kilometer(land: Terrain, a: Int, b: Int) -> Bool {
  (a % land.width - b % land.width).pow(2) + (a / land.width - b / land.width).pow(2) <= 100
}

// Returns whether any square was cleared.
fn World.work_minute(edit self, edit hands: List<Hand>, minute: Int) -> Bool {
  land = @scenario.terrain
  lookouts = hands.filter(hand => hand.order is :lookout(_) and hand.is_standing(minute))
  var gangs = Map<Int, List<Int>>()  // the crews at work on each square
  for i, hand in hands {
    if hand.order is :clear(_) and hand.is_standing(minute) {
      gangs.get_or_insert(hand.square, []).push(i)
    }
  }

  var has_cleared = false
  for square, gang in gangs {
    :intact(done) = @patches[square] else continue
    is_watched = lookouts.any(lookout => is_within_a_kilometer(land, lookout.square, square))
    effort = gang.sum(i => @scenario.sectors[0].crews[i].pace * (5 - hands[i].tiredness))
    work = done + effort * if is_watched { 2 } else { 1 }
    needed = work_needed(land.covers[square]) else panic("a crew is clearing what it can't")
    @patches[square] = if work >= needed { :cleared(minute + 1) } else { :intact(work) }
    if work >= needed {
      for i in gang { hands[i].cleared += 1 }
      has_cleared = true
    }
  }

  has_cleared
}

// `leave_by` is the escape check's time for each square.
fn World.play_shift(
  edit self,
  edit hands: List<Hand>,
  orders: [Order],
  logs: [CrewLog],
  leave_by: [Int],
) {
  (land, start, end) = (@scenario.terrain, @start, @start + shift_minutes)
  @cold = Set.of(List.filled_by(squares, square => square).filter(square => @is_cold(square)))
  for i, order in orders {
    to_do: List<Int> = match order {
      :clear(strip) => line_squares(land, strip.line)
      :lookout(lookout) => line_squares(land, [lookout.post])
      :rest => []
    }

    Hand { square, tiredness, .. } = hands[i]
    expect logs[i].order == order and logs[i].track[0] == Step { square, at: start }
    hands[i] = Hand { square, tiredness, order, to_do, since: start, steps: 1 }
  }

  var prospect = @forecast(start)
  for square, last in leave_by {
    expect last < start or prospect.has_way_out(square, last)
    expect not prospect.has_way_out(square, last + 1)
  }

  for minute in start..=end {
    for i, log in logs {
      if not hands[i].is_standing(minute) { continue }
      hands[i].decide(self, prospect, log, minute)
      if hands[i].outcome == :withdrew { @withdrawals.push((minute, "{i}")) }
    }

    if minute == end { break }
    has_cleared = @work_minute(edit hands, minute)
    _ = @blaze.burn_minute(land, @winds, @patches, minute)
    if has_cleared { prospect = @forecast(minute + 1) }
  }

  for square, lit in @blaze.lit {
    if lit is some(at) { @patches[square] = :burned(at) }
  }

  for i, log in logs {
    edit hand = hands[i]
    if hand.order is :rest { hand.tiredness = 0 }
    if hand.order is :clear(_) and hand.steps > 1 { hand.tiredness = min(hand.tiredness + 1, 3) }
    if hand.outcome == :finished and hand.order is :clear(strip) {
      is_breached = line_squares(land, strip.line).any(square => {
        land.covers[square] is not :home and @blaze.lit[square] is some(at) and at > start
      })

      if is_breached { hand.outcome = :overrun }
    }

    expect (some(log.ending.outcome), log.squares_cleared, log.fatigue)
      == (hand.outcome, hand.cleared, hand.tiredness)
  }

  @start = end
}

// `earlier` is the ground when the shift began, and `unfought` a fire that no crew has hindered.
fn World.check_report(self, report: Report, earlier: [Patch], unfought: [Int?]) {
  land = @scenario.terrain
  var map = "", total = Tally {}
  for square, patch in @patches {
    (is_home, is_burned) = (land.covers[square] is :home, patch is :burned(_))
    map.push_char(match patch {
      :intact(_) => land.covers[square].symbol
      :cleared(_) => '='
      _ if is_home => 'X'
      _ => if earlier[square] is :burned(_) or square == 0 { '#' } else { '*' }
    })

    if is_burned { total.squares_burned += 1 }
    if patch is :cleared(_) { total.squares_cleared += 1 }
    if is_home and is_burned { total.homes_lost += 1 }
    if is_home and not is_burned { total.homes_saved += 1 }
    if is_home and not is_burned and unfought[square] is not none {
      total.homes_saved_by_crews += 1
    }
  }

  expect report.map.join("") == map and report.total == total and report.sectors.get("all") == total
  expect report.withdrawals.map(each => (each.left.minute, each.crew)).sorted()
    == @withdrawals.sorted()
}

// As a cadet reads a report: a finished line has no gap that's open or has just burned, and an
// overrun one has a square that has just burned.
fn check_lines(land: Terrain, report: Report) {
  map = report.map.join("")
  for _, crew in report.crews {
    :clear(strip) = crew.order else continue
    line = line_squares(land, strip.line).map(square => map[square])
    if crew.outcome is :finished { expect line.all(symbol => not ".bT*".has(symbol)) }
    if crew.outcome is :overrun { expect line.has('*') }
  }
}

// Whether the flames from one square got to the next in just the minute when that caught. They go
// no further once it has.
fn Blaze.has_lit(self, land: Terrain, from: Int, to: Int) -> Bool {
  way = headings.find_where(((dx, dy)) => beside(land, from, dx, dy) == to) else return false
  has_crossed(land, from, to, way, @flames[from * 8 + way])
}

// What a trial of the shift that has just been played should have found. `earlier` is the ground
// when it began.
fn World.check_trial(self, findings: Findings, orders: [Order], earlier: [Patch]) {
  land = @scenario.terrain
  var future = copy @blaze, minute = @start
  while future.burn_minute(land, @winds, @patches, minute) { minute += 1 }
  had_burned = List.filled_by(squares, square => square == 0 or earlier[square] is :burned(_))

  var gaps = Map<Text, List<Gap>>()
  for i, order in orders {
    :clear(strip) = order else continue
    edit found = gaps.get_or_insert("{i}", [])
    for square in line_squares(land, strip.line) {
      if land.covers[square] is not :grass | :brush | :timber | :home { continue }
      if had_burned[square] or @patches[square] is :cleared(_) { continue }
      found.push_unique(Gap {
        x: square % land.width,
        y: square / land.width,
        minute: future.lit[square],
      })
    }
  }

  var homes = List<Int>()
  for now in 0..=shift_count * shift_minutes {
    for square, lit in future.lit {
      if lit == now and land.covers[square] is :home and not had_burned[square] {
        homes.push(square)
      }
    }
  }

  var path = copy homes.first_items(1)
  while path.first() is some(to) and not had_burned[to] {
    from = List.filled_by(squares, from => future.has_lit(land, from, to)).find(true)
    path.insert(0, from else panic("nothing lit a square"))
  }

  expect findings.gaps == gaps and findings.homes_at_risk == future.waypoints(land, homes)
  expect findings.fire_paths.values()
    == if path.is_empty() { [] } else { [future.waypoints(land, path)] }
}

fn Blaze.waypoints(self, land: Terrain, burning: [Int]) -> List<Waypoint> {
  burning.map(square => {
    minute = @lit[square] else panic("that square never burns")
    Waypoint { x: square % land.width, y: square / land.width, minute }
  })
}

data Game { scenario: Scenario, winds: List<Wind>, shifts: List<List<Order>> }

fn any_point(edit rng: random.Rng, width: Int) -> Point {
  Point { x: rng.below(width), y: rng.below(squares / width) }
}

fn any_game(seed: u32) -> Game {
  var rng = random.new(seed)
  kinds: [Cover; 10] = [
    :grass,
    :grass,
    :grass,
    :grass,
    :grass,
    :brush,
    :timber,
    :home,
    :bare,
    :water,
  ]
  var covers = List.filled_by(squares, _ => kinds[rng.below(10)])
  covers[6 + rng.below(24)] = :safety_zone
  covers[29] = :safety_zone
  covers[0] = :grass
  heights = List.filled_by(squares, _ => Height(rng.below(25)))

  // A long map has squares that are out of a lookout's sight.
  width = if rng.below(4) == 0 { 15 } else { 6 }
  start = Point { x: width - 1, y: squares / width - 1 }
  crews = List.filled_by(3, i => Crew { name: "{i}", pace: 50 + rng.below(900), start })
  scenario = Scenario {
    terrain: Terrain { width, covers, heights },
    fires: [Point { x: 0, y: 0 }],
    margin: 1 + rng.below(60),
    shift_minutes,
    shift_count,
    sectors: [Sector { name: "all", northwest: Point { x: 0, y: 0 }, southeast: start, crews }],
  }

  winds = List.filled_by(4, i => {
    Wind { at: i * 150 + rng.below(150), from: Compass.all[rng.below(8)], speed: rng.below(40) }
  })

  shifts = List.filled_by(shift_count, _ => {
    List.filled_by(3, _ => match rng.below(6) {
      0 => Order.rest
      1 | 2 => Order.lookout(Lookout { post: any_point(edit rng, width) })
      else => Order.clear(Strip {
        line: List.filled_by(1 + rng.below(3), _ => any_point(edit rng, width)),
      })
    })
  })

  Game { scenario, winds, shifts }
}

// Plays a game in both the program and the model. Returns how each crew's shifts ended.
fn replay(game: Game) -> List<Outcome> {
  Game { scenario, winds, shifts } = game
  var blaze = Blaze { lit: List.filled(squares, none), flames: List.filled(squares * 8, 0) }
  blaze.lit[0] = 0
  var unfought = copy blaze
  untouched = List.filled(squares, Patch.intact(0))
  var world = World { scenario, winds, patches: untouched, blaze, start: 0 }

  var hands = List.filled(3, Hand { square: 29 })
  var situation = Situation.first(scenario), outcomes = List<Outcome>()
  var history = History { scenario, winds, ground: situation.ground, logs: [] }
  var reports = List<Report>()
  for index, given in shifts {
    by_crew = Map<Text, Order>.of_pairs(List.filled_by(3, i => ("{i}", given[i])))
    shift = Shift { scenario, winds, number: index + 1, before: situation }
    findings = Trial { shift, orders: by_crew, past_logs: history.logs }.play()
    after = simulation.run_shift(shift, by_crew)
    earlier = copy world.patches
    for minute in world.start..world.start + shift_minutes {
      _ = unfought.burn_minute(scenario.terrain, winds, untouched, minute)
    }

    escapes = shift.outlook()
    world.play_shift(edit hands, given, after.logs, escapes.leave_by)
    expect after.situation.ground.patches == world.patches
    expect after.situation.ground.changed_between(
      situation.ground,
      index * shift_minutes,
      world.start,
    )
    history.ground = after.situation.ground
    history.logs.push(Frozen.of(after.logs))
    reports.push(history.report())
    world.check_report(reports[index], earlier, unfought.lit)
    check_lines(scenario.terrain, reports[index])
    expect findings.report == reports[index]
    world.check_trial(findings, given, earlier)
    outcomes.append(after.logs.map(log => log.ending.outcome))
    situation = after.situation
  }

  // Later shifts change nothing in an earlier one's report.
  for index, report in reports {
    expect History { ..history, logs: copy history.logs[..index + 1] }.report() == report
  }

  outcomes
}

test "an exercise agrees with the model" (seed: u32) { _ = replay(any_game(seed)) }

test "the model's games end crews' shifts in every way" {
  set_time_limit(120s)

  var outcomes = List<Outcome>()
  for seed in 0..1_200 { outcomes.append(replay(any_game(u32(seed)))) }
  for outcome in Outcome.all { expect outcomes.count(each => each == outcome) >= 100 }
}

// Plays a game in the program alone. Returns the ground after each shift, and each crew's log.
fn play_by_crew(game: Game) -> List<(Ground, Map<Text, CrewLog>)> {
  Game { scenario, winds, shifts } = game
  var situation = Situation.first(scenario), played = List<(Ground, Map<Text, CrewLog>)>()
  for index, given in shifts {
    by_crew = Map<Text, Order>.of_pairs(List.filled_by(3, i => ("{i}", given[i])))
    shift = Shift { scenario, winds, number: index + 1, before: situation }
    after = simulation.run_shift(shift, by_crew)
    logs = List<(Text, CrewLog)>.filled_by(3, i => (scenario.crews()[i].name, after.logs[i]))
    played.push((after.situation.ground, Map.of_pairs(logs)))
    situation = after.situation
  }

  played
}

test "nothing depends on the order in which the crews are listed" (seed: u32, is_shared: Bool) {
  var game = any_game(seed)
  if is_shared {
    for edit given in game.shifts { given[1] = given[0] }
  }

  as_listed = play_by_crew(game)
  for (i, j) in [(0, 1), (1, 2), (0, 1), (1, 2), (0, 1)] {  // This goes through every other order.
    game.scenario.sectors[0].crews.swap(i, j)
    expect play_by_crew(game) == as_listed
  }
}
