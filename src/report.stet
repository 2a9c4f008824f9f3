// How an exercise stood at the end of a shift, as its instructor and cadets are told.
import json { Json }
import ./escape { Step }
import ./fire { Wind }
import ./ground { Ground }
import ./orders { Order }
import ./outing { Outcome }
import ./scenario { Crew, Scenario }
import ./simulation { CrewLog }
import ./terrain { Point, Terrain }

// An exercise up to the end of some shift. `logs` has a list for each shift until then, and none
// before the first has run. `ground` is the latest, which has every earlier map in its times.
pub data History {
  scenario: Scenario,
  winds: List<Wind>,
  ground: Ground,
  logs: List<Frozen<List<CrewLog>>>,
}

pub fn History.shift(self) -> Size { @logs.size }
pub fn History.minute(self) -> Int { @scenario.end_of(@shift()) }

pub type Mark = untouched | cleared | burned_earlier | just_burned

pub fn History.mark(self, square: Size) -> Mark {
  match @ground.patches[square] {
    :cleared(at) if at <= @minute() => :cleared
    :burned(at) if at <= @scenario.end_of(@shift() - 1) => :burned_earlier
    :burned(at) if at <= @minute() => :just_burned
    else => :untouched
  }
}

pub fn Mark.is_burned(self) -> Bool { self is :burned_earlier | :just_burned }

fn History.symbol(self, square: Size) -> Char {
  cover = @scenario.terrain.covers[square]
  match @mark(square) {
    :untouched => cover.symbol
    :cleared => '='
    _ if cover is :home => 'X'
    :burned_earlier => '#'
    :just_burned => '*'
  }
}

// A home is saved while it stands. It's saved by crews if it would have burned by now without them.
pub data Tally is Json {
  squares_burned: Int = 0,
  squares_cleared: Int = 0,
  homes_lost: Int = 0,
  homes_saved: Int = 0,
  homes_saved_by_crews: Int = 0,
}

// `unfought` is when the fire would have reached each square if nothing had been cleared.
fn History.tally(self, unfought: [Int?], includes: fn(Point) -> Bool) -> Tally {
  var tally = Tally {}
  for square, cover in @scenario.terrain.covers {
    if not includes(@scenario.terrain.point_of(square)) { continue }
    mark = @mark(square)
    if mark.is_burned() { tally.squares_burned += 1 }
    if mark is :cleared { tally.squares_cleared += 1 }
    if cover is not :home { continue }
    if mark.is_burned() {
      tally.homes_lost += 1
    } else {
      tally.homes_saved += 1
      if unfought[square] is some(at) and at <= @minute() { tally.homes_saved_by_crews += 1 }
    }
  }

  tally
}

pub data Waypoint is Json { x: Int, y: Int, minute: Int }

pub fn waypoint(terrain: Terrain, step: Step) -> Waypoint {
  Point { x, y } = terrain.point_of(step.square)
  Waypoint { x, y, minute: step.at }
}

pub data Withdrawal { crew: Text, shift: Int, left: Waypoint, safe: Waypoint, lead_minutes: Int? }
pub Withdrawal is Json { writes_null = true }

// Every withdrawal so far, in order of time.
pub fn History.withdrawals(self) -> List<Withdrawal> {
  claim @are_all_withdrawals(@scenario.crews(), result)

  crews = @scenario.crews()
  var found = List<Withdrawal>()
  for index, logs in @logs {
    invariant found.size
      == @logs[..index].sum(shift => shift.count(log => log.ending.outcome is :withdrew))

    spec earlier = found.size
    for i, log in logs {
      invariant found.size == earlier + logs[..i].count(each => each.ending.outcome is :withdrew)
      invariant every shift in 0..index {
        every crew in 0..@logs[shift].size { @is_listed(crews, shift, crew, found) }
      }

      invariant every crew in 0..i { @is_listed(crews, index, crew, found) }

      if log.ending.outcome is not :withdrew { continue }
      walk = log.ending.walk_back
      found.push(Withdrawal {
        crew: crews[i].name,
        shift: index + 1,
        left: waypoint(@scenario.terrain, walk[0]),
        safe: waypoint(@scenario.terrain, walk[walk.size - 1]),
        lead_minutes: log.ending.lead,
      })
    }
  }

  found.sorted_by(withdrawal => withdrawal.left.minute)
}

// Each crew that withdrew in each shift is listed, and there are no more entries than that.
spec fn History.are_all_withdrawals(self, crews: [Crew], listed: [Withdrawal]) -> Bool {
  listed.size == @logs.sum(shift => shift.count(log => log.ending.outcome is :withdrew))
    and (every i in 1..listed.size { listed[i - 1].left.minute <= listed[i].left.minute })
    and every shift in 0..@logs.size {
      every crew in 0..@logs[shift].size { @is_listed(crews, shift, crew, listed) }
    }
}

spec fn History.is_listed(
  self,
  crews: [Crew],
  index: Int,
  crew: Int,
  listed: [Withdrawal],
) -> Bool {
  log = @logs.get(index)?.get(crew) else return true
  log.ending.outcome is not :withdrew or any entry in listed {
    entry.crew == crews.get(crew)?.name
      and entry.shift == index + 1
      and is_at(@scenario.terrain, entry.left, log.ending.walk_back.first())
      and is_at(@scenario.terrain, entry.safe, log.ending.walk_back.last())
      and entry.lead_minutes == log.ending.lead
  }
}

spec fn is_at(terrain: Terrain, place: Waypoint, step: Step?) -> Bool {
  step is some(known)
    and place.minute == known.at
    and place.x == known.square % terrain.width
    and place.y == known.square / terrain.width
}

pub data CrewReport is Json {
  order: Order,
  outcome: Outcome,
  squares_cleared: Int,
  fatigue: Int,
  track: List<Waypoint>,
  walk_back: List<Waypoint>,
}

fn crew_report(terrain: Terrain, log: CrewLog) -> CrewReport {
  CrewReport {
    order: log.order,
    outcome: log.ending.outcome,
    squares_cleared: log.squares_cleared,
    fatigue: log.fatigue,
    track: log.track.map(step => waypoint(terrain, step)),
    walk_back: log.ending.walk_back.map(step => waypoint(terrain, step)),
  }
}

// `crews` is about this shift alone. The rest covers the whole exercise until its end.
pub data Report is Json {
  shift: Int,
  minute: Int,
  map: List<Text>,
  total: Tally,
  sectors: Map<Text, Tally>,
  withdrawals: List<Withdrawal>,
  crews: Map<Text, CrewReport>,
}

pub fn History.report(self) -> Report {
  claim @are_all_withdrawals(@scenario.crews(), result.withdrawals)

  terrain = @scenario.terrain
  unfought = fire.arrivals(terrain, @winds, @scenario.first_ground())
  var crews = Map<Text, CrewReport>()
  if @logs.last() is some(logs) {
    for i, crew in @scenario.crews() { crews[crew.name] = crew_report(terrain, logs[i]) }
  }

  Report {
    shift: @shift(),
    minute: @minute(),
    map: terrain.rows(square => @symbol(square)),
    total: @tally(unfought, _ => true),
    sectors: Map.of(@scenario.sectors, sector => {
      (sector.name, @tally(unfought, point => sector.has(point)))
    }),
    withdrawals: @withdrawals(),
    crews,
  }
}
