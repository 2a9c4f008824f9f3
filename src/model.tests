// A slow, plain version of README.md's rules, which replays whole exercises a minute at a time. It
// has no searches, and takes nothing from the program but its types and the answers that it checks.
import random
import ./escape { Step }
import ./fire { Wind }
import ./ground { Patch }
import ./orders { Lookout, Order, Strip }
import ./outing { Outcome }
import ./scenario { Crew, Scenario, Sector }
import ./simulation { CrewLog, Situation }
import ./terrain { Compass, Cover, Height, Point, Terrain }

const width = 6
const squares = 30
const shift_minutes = 150
const shift_count = 4

// The eight headings, clockwise from north.
const headings = [(0, -1), (1, -1), (1, 0), (1, 1), (0, 1), (-1, 1), (-1, 0), (-1, -1)]

fn beside(square: Int, dx: Int, dy: Int) -> Int? {
  (x, y) = (square % width + dx, square / width + dy)
  if 0 <= x < width and 0 <= y < squares / width { y * width + x } else { none }
}

table calm_speed(cover: Cover) -> Int {
  :grass  => 1_000
  :brush  => 700
  :home   => 500
  :timber => 400
  else    => 0
}

// A minute in this wind, in thousandths of a minute in calm air.
fn minute_in(wind: Wind?, way: Int) -> Int {
  blowing = wind else return 1_000
  turn = (way - Int(blowing.from)).abs()
  against = blowing.speed * [100, 71, 0, -71, -100][min(turn, 8 - turn)]
  if against > 0 { 2_000_000 / (2_000 + against) } else { 1_000 - against }
}

// Whether that many thousandths of a calm minute take the fire all the way to a neighbor.
fn has_crossed(land: Terrain, from: Int, to: Int, way: Int, thousandths: Int) -> Bool {
  (run, rise) = (if way % 2 == 0 { 100 } else { 141 }, land.heights[to] - land.heights[from])
  thousandths * calm_speed(land.covers[to]) * (run + 4 * max(rise, 0))
    >= run * 1_000_000 * (run + 2 * max(-rise, 0))
}

// When each square has caught, and how far its flames have got toward each neighbor.
data Blaze { lit: List<Int?>, flames: List<Int> }

fn Blaze.burn_minute(edit self, land: Terrain, winds: [Wind], patches: [Patch], minute: Int) {
  wind: Wind? = winds.last_where(wind => wind.at <= minute)
  for from in 0..squares {
    if not (@lit[from] is some(at) and at <= minute) { continue }
    for way, (dx, dy) in headings {
      to = beside(from, dx, dy) else continue
      if @lit[to] is not none or patches[to] is :cleared(_) { continue }
      @flames[from * 8 + way] += minute_in(wind, way)
      if has_crossed(land, from, to, way, @flames[from * 8 + way]) { @lit[to] = minute + 1 }
    }
  }
}

fn walking_minutes(land: Terrain, from: Int, to: Int) -> Int? {
  flat = match land.covers[to] {
    :water => return none
    :grass => 3
    :timber => 4
    :brush => 5
    :home | :bare | :safety_zone => 2
  }

  flat + max(0, land.heights[to] - land.heights[from]) / 10
}

// Whether a crew that sets out from each square, in each minute of the shift and the one after it,
// could reach safety with the margin if nothing more were cleared.
fn ways_out(
  scenario: Scenario,
  winds: [Wind],
  patches: [Patch],
  blaze: Blaze,
  now: Int,
  start: Int,
) -> List<List<Bool>> {
  (land, end) = (scenario.terrain, start + shift_minutes)
  var future = copy blaze
  for minute in now..end + scenario.margin { future.burn_minute(land, winds, patches, minute) }

  var can_leave = List.filled(shift_minutes + 2, List.filled(squares, false))
  for minute in reverse now..=end {
    for from in 0..squares {
      var is_possible = land.covers[from] is :safety_zone
      for (dx, dy) in [(0, -1), (1, 0), (0, 1), (-1, 0)] {
        to = beside(from, dx, dy) else continue
        off = minute + (walking_minutes(land, from, to) else continue)
        is_threatened =
          future.lit[from] is some(at) and at > start - 120 and at < off + scenario.margin
        if off <= end and not is_threatened and can_leave[off - start][to] { is_possible = true }
      }

      can_leave[minute - start][from] = is_possible
    }
  }

  can_leave
}

// The square where a crew stands all through this minute. It also checks each of the crew's steps.
fn standing(land: Terrain, log: CrewLog, minute: Int) -> Int? {
  path = log.track + log.ending.walk_back
  expect land.covers[path[path.size - 1].square] is :safety_zone
  for i in 1..path.size {
    (from, to) = (path[i - 1], path[i])
    var leaves = to.at
    if i != log.track.size {
      expect [(0, -1), (1, 0), (0, 1), (-1, 0)].any(
        ((dx, dy)) => beside(from.square, dx, dy) == to.square
      )
      leaves -= walking_minutes(land, from.square, to.square) else panic("a crew walked on water")
    }

    expect from.at <= leaves
    if from.at <= minute < leaves { return from.square }
  }

  none
}

data Game { scenario: Scenario, winds: List<Wind>, shifts: List<List<Order>> }

fn any_point(edit rng: random.Rng) -> Point { Point { x: rng.below(6), y: rng.below(5) } }

fn any_game(seed: u32) -> Game {
  var rng = random.new(seed)
  kinds: [Cover; 10] = [
    :grass,
    :grass,
    :grass,
    :grass,
    :grass,
    :brush,
    :timber,
    :home,
    :bare,
    :water,
  ]
  var covers = List.filled_by(squares, _ => kinds[rng.below(10)])
  covers[6 + rng.below(24)] = :safety_zone
  covers[29] = :safety_zone
  covers[0] = :grass
  heights = List.filled_by(squares, _ => Height(rng.below(25)))
  start = Point { x: 5, y: 4 }
  crews = List.filled_by(3, i => Crew { name: "{i}", pace: 50 + rng.below(900), start })
  scenario = Scenario {
    terrain: Terrain { width, covers, heights },
    fires: [Point { x: 0, y: 0 }],
    margin: 1 + rng.below(60),
    shift_minutes,
    shift_count,
    sectors: [Sector { name: "all", northwest: Point { x: 0, y: 0 }, southeast: start, crews }],
  }

  winds = List.filled_by(4, i => {
    Wind { at: i * 150 + rng.below(150), from: Compass.all[rng.below(8)], speed: rng.below(40) }
  })

  shifts = List.filled_by(shift_count, _ => {
    List.filled_by(3, _ => match rng.below(6) {
      0 => Order.rest
      1 | 2 => Order.lookout(Lookout { post: any_point(edit rng) })
      else => Order.clear(Strip { line: [any_point(edit rng), any_point(edit rng)] })
    })
  })

  Game { scenario, winds, shifts }
}

// Plays a game, and follows each shift's logs in the model. Returns how each crew's shifts ended.
fn replay(game: Game) -> List<Outcome> {
  Game { scenario, winds, shifts } = game
  land = scenario.terrain
  var situation = Situation.first(scenario), outcomes = List<Outcome>(), tiredness = [0, 0, 0]
  var patches = List.filled(squares, Patch.intact(0)), camps = [29, 29, 29]
  var blaze = Blaze { lit: List.filled(squares, none), flames: List.filled(squares * 8, 0) }
  blaze.lit[0] = 0
  for index, given in shifts {
    by_crew = Map<Text, Order>.of_pairs(List.filled_by(3, i => ("{i}", given[i])))
    after = simulation.run_shift(scenario, winds, situation, index + 1, by_crew)
    start = index * shift_minutes
    var can_leave = ways_out(scenario, winds, patches, blaze, start, start)
    for minute in start..start + shift_minutes {
      places = after.logs.map(log => standing(land, log, minute))

      // The map is small enough for a lookout to see all of it.
      is_watched = any i in 0..3 { given[i] is :lookout(_) and places[i] is not none }
      var has_cleared = false
      for i, log in after.logs {
        // A crew stays only while it could still leave a minute later.
        if places[i] is some(square) { expect can_leave[minute + 1 - start][square] }

        // And it doesn't leave work unfinished while it could.
        stop = log.ending.walk_back[0]
        if stop.at == minute and log.ending.outcome is :withdrew | :out_of_time {
          is_unfinished = given[i] is :lookout(_) or patches[stop.square] is :intact(_)
          if is_unfinished { expect not can_leave[minute + 1 - start][stop.square] }
        }
      }

      for i, place in places {
        square = place else continue
        if given[i] is not :clear(_) { continue }
        :intact(done) = patches[square] else continue
        work = done
          + scenario.sectors[0].crews[i].pace * (5 - tiredness[i]) * if is_watched { 2 } else { 1 }
        needed = 60_000 * match land.covers[square] {
          :grass => 1
          :brush => 2
          :timber => 3
          else => panic("a crew is clearing what it can't")
        }

        patches[square] = if work >= needed { :cleared(minute + 1) } else { :intact(work) }
        has_cleared = has_cleared or work >= needed
      }

      blaze.burn_minute(land, winds, patches, minute)
      if has_cleared {
        can_leave = ways_out(scenario, winds, patches, blaze, minute + 1, start)
      }
    }

    for square, lit in blaze.lit {
      if lit is some(at) { patches[square] = :burned(at) }
    }

    expect after.situation.ground.patches == patches
    for i, log in after.logs {
      expect log.track[0] == Step { square: camps[i], at: start }
      back = log.ending.walk_back[log.ending.walk_back.size - 1]
      expect back.at <= start + shift_minutes
      camps[i] = back.square
      if given[i] is :rest { tiredness[i] = 0 }
      if given[i] is :clear(_) and log.track.size > 1 { tiredness[i] = min(tiredness[i] + 1, 3) }
      outcomes.push(log.ending.outcome)
    }

    situation = after.situation
  }

  outcomes
}

test "an exercise agrees with the model" (seed: u32) { _ = replay(any_game(seed)) }

test "the model's games end crews' shifts in every way" {
  var outcomes = List<Outcome>()
  for seed in 0..40 { outcomes.append(replay(any_game(u32(seed)))) }
  for outcome in Outcome.all { expect outcomes.count(each => each == outcome) >= 10 }
}
