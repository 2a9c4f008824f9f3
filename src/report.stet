// How an exercise stood at the end of a shift, as its instructor and cadets are told.
import json { Json }
import ./escape { Step }
import ./fire { Wind }
import ./ground { Ground }
import ./orders { Order }
import ./outing { Outcome }
import ./scenario { Scenario }
import ./simulation { CrewLog }
import ./terrain { Point, Terrain }

// An exercise up to the end of some shift. `logs` has a list for each shift until then, and none
// before the first has run. `ground` is the latest, which has every earlier map in its times.
pub data History {
  scenario: Scenario,
  winds: List<Wind>,
  ground: Ground,
  logs: List<List<CrewLog>>,
}

pub fn History.shift(self) -> Size { @logs.size }
pub fn History.minute(self) -> Int { @scenario.end_of(@shift()) }

pub type Mark = untouched | cleared | burned_earlier | just_burned

pub fn History.mark(self, square: Size) -> Mark {
  match @ground.patches[square] {
    :cleared(at) if at <= @minute() => :cleared
    :burned(at) if at <= @scenario.end_of(@shift() - 1) => :burned_earlier
    :burned(at) if at <= @minute() => :just_burned
    else => :untouched
  }
}

pub fn Mark.is_burned(self) -> Bool { self is :burned_earlier | :just_burned }

fn History.symbol(self, square: Size) -> Char {
  cover = @scenario.terrain.covers[square]
  match @mark(square) {
    :untouched => cover.symbol
    :cleared => '='
    _ if cover is :home => 'X'
    :burned_earlier => '#'
    :just_burned => '*'
  }
}

// A home is saved while it stands. It's saved by crews if it would have burned by now without them.
pub data Tally is Json {
  squares_burned: Int = 0,
  squares_cleared: Int = 0,
  homes_lost: Int = 0,
  homes_saved: Int = 0,
  homes_saved_by_crews: Int = 0,
}

// `unfought` is when the fire would have reached each square if nothing had been cleared.
fn History.tally(self, unfought: [Int?], includes: fn(Point) -> Bool) -> Tally {
  var tally = Tally {}
  for square, cover in @scenario.terrain.covers {
    if not includes(@scenario.terrain.point_of(square)) { continue }
    mark = @mark(square)
    if mark.is_burned() { tally.squares_burned += 1 }
    if mark is :cleared { tally.squares_cleared += 1 }
    if cover is not :home { continue }
    if mark.is_burned() {
      tally.homes_lost += 1
    } else {
      tally.homes_saved += 1
      if unfought[square] is some(at) and at <= @minute() { tally.homes_saved_by_crews += 1 }
    }
  }

  tally
}

pub data Waypoint is Json { x: Int, y: Int, minute: Int }

pub fn waypoint(terrain: Terrain, step: Step) -> Waypoint {
  Point { x, y } = terrain.point_of(step.square)
  Waypoint { x, y, minute: step.at }
}

pub data Withdrawal { crew: Text, shift: Int, left: Waypoint, safe: Waypoint, lead_minutes: Int? }
pub Withdrawal is Json { writes_null = true }

// Every withdrawal so far, in order of time.
pub fn History.withdrawals(self) -> List<Withdrawal> {
  crews = @scenario.crews()
  var found = List<Withdrawal>()
  for index, logs in @logs {
    for i, log in logs {
      if log.ending.outcome is not :withdrew { continue }
      walk = log.ending.walk_back
      found.push(Withdrawal {
        crew: crews[i].name,
        shift: index + 1,
        left: waypoint(@scenario.terrain, walk[0]),
        safe: waypoint(@scenario.terrain, walk[walk.size - 1]),
        lead_minutes: log.ending.lead,
      })
    }
  }

  found.sorted_by(withdrawal => withdrawal.left.minute)
}

pub data CrewReport is Json {
  order: Order,
  outcome: Outcome,
  squares_cleared: Int,
  fatigue: Int,
  track: List<Waypoint>,
  walk_back: List<Waypoint>,
}

fn crew_report(terrain: Terrain, log: CrewLog) -> CrewReport {
  CrewReport {
    order: log.order,
    outcome: log.ending.outcome,
    squares_cleared: log.squares_cleared,
    fatigue: log.fatigue,
    track: log.track.map(step => waypoint(terrain, step)),
    walk_back: log.ending.walk_back.map(step => waypoint(terrain, step)),
  }
}

// `crews` is about this shift alone. The rest covers the whole exercise until its end.
pub data Report is Json {
  shift: Int,
  minute: Int,
  map: List<Text>,
  total: Tally,
  sectors: Map<Text, Tally>,
  withdrawals: List<Withdrawal>,
  crews: Map<Text, CrewReport>,
}

pub fn History.report(self) -> Report {
  terrain = @scenario.terrain
  unfought = fire.arrivals(terrain, @winds, @scenario.first_ground())
  var crews = Map<Text, CrewReport>()
  if @logs.last() is some(logs) {
    for i, crew in @scenario.crews() { crews[crew.name] = crew_report(terrain, logs[i]) }
  }

  Report {
    shift: @shift(),
    minute: @minute(),
    map: terrain.rows(square => @symbol(square)),
    total: @tally(unfought, _ => true),
    sectors: Map.of(@scenario.sectors, sector => {
      (sector.name, @tally(unfought, point => sector.has(point)))
    }),
    withdrawals: @withdrawals(),
    crews,
  }
}
