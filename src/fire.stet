// When the fire reaches each square.
part fire_rule

import json { Json }
import ./frontier { Frontier }
import ./ground { Ground, Minute }
import ./refusals { invalid }
import ./terrain { Compass, Cover, Terrain, neighbors_are_mutual, square_meters }

const max_winds = 500

pub type WindSpeed = Int where 0 <= it <= 100  // in km/h

// A wind blows from the minute `at` until the next one does. It's calm before the first.
pub data Wind is Json { at: Minute, from: Compass, speed: WindSpeed }

// A wind at minute 0 is already blowing when the first shift starts.
pub fn Wind.is_opening(self) -> Bool { @at == 0 }

// Fails with a 400 unless these can be all of an exercise's winds.
pub fn validate_winds(winds: [Wind]) {
  claim succeeds == (winds.size <= max_winds and are_in_order(winds))

  if winds.size > max_winds {
    fail invalid("winds", "can change at most {max_winds} times")
  }

  if not are_in_order(winds) { fail invalid("winds", "must each start after the last") }
}

fn are_in_order(winds: [Wind]) -> Bool {
  every i in 1..winds.size { winds[i - 1].at < winds[i].at }
}

// The part of a wind that's behind a fire, in percent, by how many eighths of a turn the fire's
// heading is from where the wind comes from.
const tailwind_percent = [-100, -71, 0, 71, 100, 71, 0, -71]

// A fire's progress in a minute of calm air.
const calm_push = 1_000

// A tailwind of 10 km/h doubles the fire's progress, and a headwind of 20 km/h halves it.
fn push_of(wind: Wind, heading: Compass) -> Int {
  claim never panics
  claim 1 <= result <= 11_000

  tailwind = wind.speed * tailwind_percent[(Int(heading) - Int(wind.from)).floor_mod(8)]
  if tailwind >= 0 { calm_push + tailwind } else { calm_push * 2_000 / (2_000 - tailwind) }
}

// The progress that the fire has to make to cross into a square that's `rise` meters higher. A 25%
// climb halves it, and a 50% descent doubles it.
fn resistance(cover: Cover, rise: Int, heading: Compass) -> Int {
  require cover.is_fuel(), -9_000 <= rise <= 9_000
  claim never panics
  claim result >= 1

  run = if heading.is_diagonal() { 141 } else { square_meters }
  (gain, loss) = if rise >= 0 { (run + 4 * rise, run) } else { (run, run - 2 * rise) }
  (run * 1_000 * calm_push * loss).ceil_div(cover.spread * gain)
}

// A time with one wind. From minute 0 until it starts, a fire could have made `progress`.
data Spell { start: Int, push: Int, progress: Int }

// The winds as a fire on one heading feels them. The running total means that a crossing costs the
// same to work out however many times the wind changes on the way.
fn spells_of(winds: [Wind], heading: Compass) -> List<Spell> {
  proved require are_in_order(winds)
  claim are_spells_of(winds, heading, result)

  var spell = Spell { start: 0, push: calm_push, progress: 0 }
  var spells: List<Spell> = [spell]
  for done, wind in winds {
    invariant spells.size == done + 1 and spell == spells[done]

    proof progress_in_spell(winds, heading, done, wind.at)
    spell = Spell {
      start: wind.at,
      push: push_of(wind, heading),
      progress: spell.progress_by(wind.at),
    }

    spells.push(spell)
  }

  spells
}

fn Spell.progress_by(self, minute: Int) -> Int { @progress + @push * (minute - @start) }

// The minute when a fire that sets out at `start` has overcome a resistance. It keeps its progress
// when the wind changes. So a fire that sets out later never arrives earlier, which the search in
// `arrivals` relies on. Only the proof reads `winds` and `heading`.
fn crossed_at(winds: [Wind], heading: Compass, spells: [Spell], start: Int, needed: Int) -> Int {
  proved require are_in_order(winds), are_spells_of(winds, heading, spells), start >= 0, needed >= 1
  claim result > start
  claim progress(winds, heading, result - 1) < progress(winds, heading, start) + needed
  claim progress(winds, heading, result) >= progress(winds, heading, start) + needed

  first = spells.partition_point(spell => spell.start <= start) - 1
  proof progress_in_spell(winds, heading, first, start)
  goal = spells[first].progress_by(start) + needed
  prove goal == progress(winds, heading, start) + needed
  last = spells.partition_point(spell => spell.progress < goal) - 1
  Spell { start: since, push, progress: so_far } = spells[last]
  arrival = since + (goal - so_far).ceil_div(push)
  prove if last < winds.size { arrival <= winds[last].at } by {
    progress_in_spell(winds, heading, last, winds[last].at)
  }

  proof progress_in_spell(winds, heading, last, arrival - 1)
  proof progress_in_spell(winds, heading, last, arrival)
  proof progress_grows(winds, heading, arrival, start)
  arrival
}

// For each square, the minute when it burned, or else the earliest at which the fire will reach it
// if nothing more is cleared. It's none for a square that the fire will never reach.
pub fn arrivals(terrain: Terrain, winds: [Wind], ground: Ground) -> List<Int?> {
  require ground.patches.size == terrain.square_count(), are_in_order(winds)
  claim is_forecast(terrain, winds, ground, result)

  spells = Compass.all.map(heading => spells_of(winds, heading))
  prove every heading: Compass { are_spells_of(winds, heading, spells[Int(heading)]) }
  var times = List<Int?>(), frontier = Frontier(ground.patches.size)
  for square, patch in ground.patches {
    invariant times.size == square and frontier.is_waiting.size == ground.patches.size
    invariant every each in 0..square {
      if ground.patches[each] is :burned(at) {
        times[each] == at and frontier.is_waiting[each]
      } else {
        times[each] is none
      }
    }

    if patch is :burned(at) {
      times.push(at)
      frontier.add(square, at)
    } else {
      times.push(none)
    }
  }

  loop {
    invariant keeps_ground(terrain, ground, times) and frontier.is_waiting.size == times.size
    invariant every each in 0..times.size { has_a_cause(terrain, winds, ground, times, each) }
    invariant every each in 0..times.size {
      frontier.is_waiting[each] or has_spread(terrain, winds, ground, times, each)
    }

    square = frontier.next() else break
    start = times[square] else panic("a square is only visited once the fire has reached it")
    for done, heading in Compass.all {
      invariant keeps_ground(terrain, ground, times) and frontier.is_waiting.size == times.size
      invariant times[square] == start
      invariant every each in 0..times.size { has_a_cause(terrain, winds, ground, times, each) }
      invariant every each in 0..times.size {
        each == square
          or frontier.is_waiting[each]
          or has_spread(terrain, winds, ground, times, each)
      }

      invariant every i in 0..done {
        has_spread_toward(terrain, winds, ground, times, square, Compass.all[i])
      }

      next = terrain.neighbor(square, heading) else continue
      if not can_catch(terrain, ground, next) { continue }
      if times[next] is some(known) and known <= start { continue }

      rise = terrain.heights[next] - terrain.heights[square]
      arrival = crossed_at(
        winds,
        heading,
        spells[Int(heading)],
        start,
        resistance(terrain.covers[next], rise, heading),
      )
      if times[next] is some(known) and known <= arrival { continue }
      proof neighbors_are_mutual(terrain, square, heading)
      times[next] = arrival
      frontier.add(next, arrival)
    }
  }

  times
}

pub fn can_catch(terrain: Terrain, ground: Ground, square: Size) -> Bool {
  terrain.covers[square].is_fuel() and ground.patches[square] is :intact(_)
}

// The squares by which the fire gets to `goal`, from one that has burned in `ground`. `times` are
// its arrivals, with whatever has been cleared since.
pub fn path_to(
  terrain: Terrain,
  winds: [Wind],
  ground: Ground,
  times: [Int?],
  goal: Size,
) -> List<Size> {
  require are_in_order(winds)
  claim result.last() == goal and ground.patches.get(result[0]) is some(:burned(_))
  claim every i in 1..result.size {
    is_traced_to(terrain, winds, ground, times, result[i], result[i - 1])
  }

  spells = Compass.all.map(heading => spells_of(winds, heading))
  prove every heading: Compass { are_spells_of(winds, heading, spells[Int(heading)]) }
  var path: List<Size> = [goal], square = goal
  while ground.patches[square] is not :burned(_) {
    invariant path.first() == goal and path.last() == square
    invariant every i in 1..path.size {
      is_traced_to(terrain, winds, ground, times, path[i - 1], path[i])
    }

    sources = Compass.all.filter_map(side => source_on(terrain, winds, spells, times, square, side))

    // Squares count row by row, so the lowest is the northmost, and then the westmost.
    square = sources.min() else panic("a square only catches from a neighbor")
    path.push(square)
  }

  path.reversed()
}

// The neighbor on this side, if it brings the fire to the square in just the minute that it comes.
fn source_on(
  terrain: Terrain,
  winds: [Wind],
  spells: [List<Spell>],
  times: [Int?],
  square: Size,
  side: Compass,
) -> Size? {
  require square < terrain.covers.size
  proved require are_in_order(winds), spells.size == 8
  proved require every heading: Compass { are_spells_of(winds, heading, spells[Int(heading)]) }
  claim result
    == if brings_fire(terrain, winds, times, square, side) {
      terrain.neighbor(square, side)
    } else {
      none
    }

  from = try terrain.neighbor(square, side)
  (start, heading) = (Size(try times[from]), side.opposite())
  proof neighbors_are_mutual(terrain, square, side)
  rise = terrain.heights[square] - terrain.heights[from]
  needed = resistance(terrain.covers[square], rise, heading)
  arrival = crossed_at(winds, heading, spells[Int(heading)], start, needed)
  if times[square] == arrival { from } else { none }
}
