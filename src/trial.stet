// Plays a shift without running it, and says what the plan would leave open to the fire.
import json { Json }
import ./escape { Step }
import ./ground { Ground }
import ./orders { Order, Strip }
import ./report { History, Report, Waypoint, waypoint }
import ./scenario { Scenario }
import ./simulation { CrewLog, Shift }
import ./terrain { Point }
import ./fire { Wind }

// What to try in place of the real orders, by crew, and of the winds from the shift's start on.
pub data Proposal is Json { orders: Map<Text, Order>? = none, winds: List<Wind>? = none }

// `shift` has the trial's winds. The report needs the logs of the shifts before it.
pub data Trial { shift: Shift, orders: Map<Text, Order>, past_logs: List<Frozen<List<CrewLog>>> }

// A square of a line that can still burn. `minute` is none if the fire never comes.
pub data Gap { x: Int, y: Int, minute: Int? }
pub Gap is Json { writes_null = true }

// `gaps` is by crew, and `fire_paths` by sector.
pub data Findings is Json {
  report: Report,
  gaps: Map<Text, List<Gap>>,
  homes_at_risk: List<Waypoint>,
  fire_paths: Map<Text, List<Waypoint>>,
}

pub fn Trial.play(self) -> Findings {
  Shift { scenario, winds, .. } = @shift
  (terrain, before) = (scenario.terrain, @shift.before.ground)
  aftermath = simulation.run_shift(@shift, @orders)
  after = aftermath.situation.ground
  times = fire.arrivals(terrain, winds, after)

  var gaps = Map<Text, List<Gap>>()
  for crew in scenario.crews() {
    some(:clear(strip)) = @orders.get(crew.name) else continue
    gaps[crew.name] = gaps_in(scenario, before, after, strip).map(point => {
      Gap { x: point.x, y: point.y, minute: times[scenario.square_at(point)] }
    })
  }

  homes = homes_at_risk(scenario, before, times)
  var fire_paths = Map<Text, List<Waypoint>>()
  for sector in scenario.sectors {
    home = homes.first_where(each => sector.has(terrain.point_of(each.square))) else continue
    fire_paths[sector.name] = fire.path_to(terrain, winds, before, times, home.square)
      .map(square => {
        at = times[square] else panic("the fire comes to each square of its path")
        waypoint(terrain, Step { square, at })
      })
  }

  logs = @past_logs + [Frozen.of(aftermath.logs)]
  Findings {
    report: History { scenario, winds, ground: after, logs }.report(),
    gaps,
    homes_at_risk: homes.map(home => waypoint(terrain, home)),
    fire_paths,
  }
}

// The fuel on a line that hadn't burned before the shift, and isn't cleared after it.
fn gaps_in(scenario: Scenario, before: Ground, after: Ground, strip: Strip) -> List<Point> {
  claim every point: Point {
    result.has(point) == (strip.points().has(point) and is_gap(scenario, before, after, point))
  }

  Set.of(strip.points()).keys().filter(point => {
    square = scenario.square_at(point)
    scenario.terrain.covers[square].is_fuel()
      and before.patches[square] is not :burned(_)
      and after.patches[square] is not :cleared(_)
  })
}

spec fn is_gap(scenario: Scenario, before: Ground, after: Ground, point: Point) -> Bool {
  scenario.terrain.square_at(point) is some(square)
    and scenario.terrain.covers.get(square) is some(:grass | :brush | :timber | :home)
    and before.patches.get(square) is not some(:burned(_))
    and after.patches.get(square) is not some(:cleared(_))
}

// Each standing home that would burn within the exercise, and when. They're in order of time, and
// then of square, which puts the northmost first, and then the westmost.
fn homes_at_risk(scenario: Scenario, before: Ground, times: [Int?]) -> List<Step> {
  claim every home: Step {
    result.has(home) == is_at_risk(scenario, before, times, home)
  }

  claim every i in 1..result.size {
    (result[i - 1].at, result[i - 1].square) <= (result[i].at, result[i].square)
  }

  var homes = List<Step>()
  for square, cover in scenario.terrain.covers {
    invariant every home: Step {
      homes.has(home) == (home.square < square and is_at_risk(scenario, before, times, home))
    }

    if cover is not :home or before.patches[square] is :burned(_) { continue }
    at = times[square] else continue
    if at <= scenario.end_of(scenario.shift_count) { homes.push(Step { square, at }) }
  }

  homes.sorted_by(home => (home.at, home.square))
}

spec fn is_at_risk(scenario: Scenario, before: Ground, times: [Int?], home: Step) -> Bool {
  scenario.terrain.covers.get(home.square) is some(:home)
    and before.patches.get(home.square) is not some(:burned(_))
    and times.get(home.square) is some(some(at))
    and at == home.at
    and at <= scenario.shift_count * scenario.shift_minutes
}
