// When the fire reaches each square.
import json { Json }
import ./frontier { Frontier }
import ./ground { Ground, Minute }
import ./terrain { Compass, Cover, Terrain, invalid, square_meters }

const max_winds = 500

pub type WindSpeed = Int where 0 <= it <= 100  // in km/h

// A wind blows from the minute `at` until the next one does. It's calm before the first.
pub data Wind is Json { at: Minute, from: Compass, speed: WindSpeed }

// Fails with a 400 unless these can be all of an exercise's winds.
pub fn validate_winds(winds: [Wind]) {
  if winds.size > max_winds {
    fail invalid("winds", "can change at most {max_winds} times")
  }

  for i in 1..winds.size {
    if winds[i].at <= winds[i - 1].at { fail invalid("winds", "must each start after the last") }
  }
}

const calm = Wind { at: 0, from: :north, speed: 0 }

// The part of a wind that's behind a fire, in percent, by how many eighths of a turn the fire's
// heading is from where the wind comes from.
const tailwind_percent = [-100, -71, 0, 71, 100, 71, 0, -71]

fn meters_toward(heading: Compass) -> Int {
  if heading.is_diagonal() { 141 } else { square_meters }
}

// How fast the fire moves into a square that's `rise` meters higher, in millimeters a minute.
// - A tailwind of 10 km/h doubles its speed, and a headwind of 20 km/h halves it.
// - A 25% climb doubles its speed, and a 50% descent halves it.
fn speed(cover: Cover, rise: Int, heading: Compass, wind: Wind) -> Int {
  tailwind = wind.speed * tailwind_percent[(Int(heading) - Int(wind.from)).floor_mod(8)]
  (wind_gain, wind_loss) = if tailwind >= 0 {
    (1_000 + tailwind, 1_000)
  } else {
    (2_000, 2_000 - tailwind)
  }

  run = meters_toward(heading)
  (slope_gain, slope_loss) = if rise >= 0 { (run + 4 * rise, run) } else { (run, run - 2 * rise) }
  (cover.spread * wind_gain * slope_gain).ceil_div(wind_loss * slope_loss)
}

// The minute when a fire that sets out at `start` has crossed into a neighboring square. If the
// wind changes on the way, it keeps the distance that it has covered. So a fire that sets out later
// never arrives earlier, which the search in `arrivals` relies on.
fn crossed_at(start: Int, cover: Cover, rise: Int, heading: Compass, winds: [Wind]) -> Int {
  require cover.is_fuel()

  begun = winds.partition_point(wind => wind.at <= start)
  var now = start, left = meters_toward(heading) * 1_000
  var pace = speed(cover, rise, heading, winds[..begun].last() else calm)
  for change in winds[begun..] {
    covered = pace * (change.at - now)
    if covered >= left { break }
    left -= covered
    now = change.at
    pace = speed(cover, rise, heading, change)
  }

  now + left.ceil_div(pace)
}

// For each square, the minute when it burned, or else the earliest at which the fire will reach it
// if nothing more is cleared. It's none for a square that the fire will never reach.
pub fn arrivals(terrain: Terrain, winds: [Wind], ground: Ground) -> List<Int?> {
  require ground.patches.size == terrain.square_count()

  var times = List<Int?>(), frontier = Frontier(ground.patches.size)
  for square, patch in ground.patches {
    if patch is :burned(at) {
      times.push(at)
      frontier.add(square, at)
    } else {
      times.push(none)
    }
  }

  while frontier.next() is some(square) {
    start = times[square] else panic("a square is only visited once the fire has reached it")
    for heading in Compass.all {
      next = terrain.neighbor(square, heading) else continue
      if not can_catch(terrain, ground, next) { continue }
      if times[next] is some(known) and known <= start { continue }

      rise = terrain.heights[next] - terrain.heights[square]
      arrival = crossed_at(start, terrain.covers[next], rise, heading, winds)
      if times[next] is some(known) and known <= arrival { continue }
      times[next] = arrival
      frontier.add(next, arrival)
    }
  }

  times
}

fn can_catch(terrain: Terrain, ground: Ground, square: Size) -> Bool {
  terrain.covers[square].is_fuel() and ground.patches[square] is :intact(_)
}
