// When the fire reaches each square.
import json { Json }
import ./frontier { Frontier }
import ./ground { Ground, Minute }
import ./terrain { Compass, Cover, Terrain, invalid, square_meters }

const max_winds = 500

pub type WindSpeed = Int where 0 <= it <= 100  // in km/h

// A wind blows from the minute `at` until the next one does. It's calm before the first.
pub data Wind is Json { at: Minute, from: Compass, speed: WindSpeed }

// Fails with a 400 unless these can be all of an exercise's winds.
pub fn validate_winds(winds: [Wind]) {
  if winds.size > max_winds {
    fail invalid("winds", "can change at most {max_winds} times")
  }

  for i in 1..winds.size {
    if winds[i].at <= winds[i - 1].at { fail invalid("winds", "must each start after the last") }
  }
}

// The part of a wind that's behind a fire, in percent, by how many eighths of a turn the fire's
// heading is from where the wind comes from.
const tailwind_percent = [-100, -71, 0, 71, 100, 71, 0, -71]

// A fire's progress in a minute of calm air.
const calm_push = 1_000

// A tailwind of 10 km/h doubles the fire's progress, and a headwind of 20 km/h halves it.
fn push_of(wind: Wind, heading: Compass) -> Int {
  tailwind = wind.speed * tailwind_percent[(Int(heading) - Int(wind.from)).floor_mod(8)]
  if tailwind >= 0 { calm_push + tailwind } else { calm_push * 2_000 / (2_000 - tailwind) }
}

// The progress that the fire has to make to cross into a square that's `rise` meters higher. A 25%
// climb halves it, and a 50% descent doubles it.
fn resistance(cover: Cover, rise: Int, heading: Compass) -> Int {
  require cover.is_fuel()

  run = if heading.is_diagonal() { 141 } else { square_meters }
  (gain, loss) = if rise >= 0 { (run + 4 * rise, run) } else { (run, run - 2 * rise) }
  (run * 1_000 * calm_push * loss).ceil_div(cover.spread * gain)
}

// A time with one wind. From minute 0 until it starts, a fire could have made `progress`.
data Spell { start: Int, push: Int, progress: Int }

// The winds as a fire on one heading feels them. The running total means that a crossing costs the
// same to work out however many times the wind changes on the way.
fn spells_of(winds: [Wind], heading: Compass) -> List<Spell> {
  var spell = Spell { start: 0, push: calm_push, progress: 0 }
  var spells: List<Spell> = [spell]
  for wind in winds {
    spell = Spell {
      start: wind.at,
      push: push_of(wind, heading),
      progress: spell.progress_by(wind.at),
    }

    spells.push(spell)
  }

  spells
}

fn Spell.progress_by(self, minute: Int) -> Int { @progress + @push * (minute - @start) }

// The minute when a fire that sets out at `start` has overcome a resistance. It keeps its progress
// when the wind changes. So a fire that sets out later never arrives earlier, which the search in
// `arrivals` relies on.
fn crossed_at(spells: [Spell], start: Int, needed: Int) -> Int {
  first = spells[spells.partition_point(spell => spell.start <= start) - 1]
  goal = first.progress_by(start) + needed
  last = spells[spells.partition_point(spell => spell.progress < goal) - 1]
  last.start + (goal - last.progress).ceil_div(last.push)
}

// For each square, the minute when it burned, or else the earliest at which the fire will reach it
// if nothing more is cleared. It's none for a square that the fire will never reach.
pub fn arrivals(terrain: Terrain, winds: [Wind], ground: Ground) -> List<Int?> {
  require ground.patches.size == terrain.square_count()
  claim keeps_ground(terrain, ground, result)

  // Nothing else stops it, however much work has been done there.
  claim every square in 0..result.size { has_spread(terrain, ground, result, square) }

  spells = Compass.all.map(heading => spells_of(winds, heading))
  var times = List<Int?>(), frontier = Frontier(ground.patches.size)
  for square, patch in ground.patches {
    invariant times.size == square and frontier.is_waiting.size == ground.patches.size
    invariant every each in 0..square {
      if ground.patches[each] is :burned(at) {
        times[each] == at and frontier.is_waiting[each]
      } else {
        times[each] is none
      }
    }

    if patch is :burned(at) {
      times.push(at)
      frontier.add(square, at)
    } else {
      times.push(none)
    }
  }

  loop {
    invariant keeps_ground(terrain, ground, times) and frontier.is_waiting.size == times.size
    invariant every each in 0..times.size {
      frontier.is_waiting[each] or has_spread(terrain, ground, times, each)
    }

    square = frontier.next() else break
    start = times[square] else panic("a square is only visited once the fire has reached it")
    for done, heading in Compass.all {
      invariant every each in 0..times.size {
        each == square or frontier.is_waiting[each] or has_spread(terrain, ground, times, each)
      }

      invariant every i in 0..done {
        has_spread_toward(terrain, ground, times, square, Compass.all[i])
      }

      next = terrain.neighbor(square, heading) else continue
      if not can_catch(terrain, ground, next) { continue }
      if times[next] is some(known) and known <= start { continue }

      rise = terrain.heights[next] - terrain.heights[square]
      arrival =
        crossed_at(spells[Int(heading)], start, resistance(terrain.covers[next], rise, heading))
      if times[next] is some(known) and known <= arrival { continue }
      times[next] = arrival
      frontier.add(next, arrival)
    }
  }

  times
}

fn can_catch(terrain: Terrain, ground: Ground, square: Size) -> Bool {
  terrain.covers[square].is_fuel() and ground.patches[square] is :intact(_)
}

// Burned ground keeps its time, and the fire never comes to a cleared square or one with no fuel.
spec fn keeps_ground(terrain: Terrain, ground: Ground, times: [Int?]) -> Bool {
  times.size == ground.patches.size
    and times.size == terrain.covers.size
    and every square in 0..times.size {
      match ground.patches[square] {
        :burned(at) => times[square] == at
        :cleared(_) => times[square] is none
        :intact(_) => terrain.covers[square].spread > 0 or times[square] is none
      }
    }
}

// If the fire reaches this square, it also reaches each neighbor whose fuel is still there.
spec fn has_spread(terrain: Terrain, ground: Ground, times: [Int?], square: Int) -> Bool {
  every heading: Compass { has_spread_toward(terrain, ground, times, square, heading) }
}

spec fn has_spread_toward(
  terrain: Terrain,
  ground: Ground,
  times: [Int?],
  square: Int,
  heading: Compass,
) -> Bool {
  if not (0 <= square < terrain.covers.size and times.get(square) is some(some(_))) { return true }
  next = terrain.neighbor(square, heading) else return true
  has_fuel = terrain.covers[next].spread > 0 and ground.patches.get(next) is some(:intact(_))
  not has_fuel or times.get(next) is some(some(_))
}
