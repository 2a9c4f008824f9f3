// The rule for the fire's spread, in the spec's terms, and the proof that `arrivals` follows it.
part of fire

// The progress that a fire on this heading makes in one minute, in the latest wind to have started.
spec fn push_in(winds: [Wind], heading: Compass, minute: Int) -> Int {
  claim result >= 1
  decreases winds.size

  wind = winds.last() else return calm_push
  if wind.at <= minute {
    push_of(wind, heading)
  } else {
    push_in(winds[..winds.size - 1], heading, minute)
  }
}

// Its progress in all the minutes before this one.
spec fn progress(winds: [Wind], heading: Compass, minute: Int) -> Int {
  claim result >= 0
  decreases minute

  if minute <= 0 { return 0 }
  progress(winds, heading, minute - 1) + push_in(winds, heading, minute - 1)
}

// Whether a fire that's on `from` in the minute `start` has crossed to the neighbor on this heading
// by `minute`. It's false if that neighbor's cover doesn't burn.
pub spec fn has_crossed(
  terrain: Terrain,
  winds: [Wind],
  from: Int,
  heading: Compass,
  start: Int,
  minute: Int,
) -> Bool {
  if not (0 <= from < terrain.covers.size) { return false }
  to = terrain.neighbor(from, heading) else return false
  terrain.covers[to].spread > 0
    and progress(winds, heading, minute) - progress(winds, heading, start)
      >= resistance(terrain.covers[to], terrain.heights[to] - terrain.heights[from], heading)
}

// One crossing on the fire's way to a square: it sets out at `start` from the neighbor on `side`.
pub spec data Leg { side: Compass, start: Int }

// Whether these crossings, last first, bring the fire from burned ground to a square by `minute`.
spec fn is_way_in(
  terrain: Terrain,
  winds: [Wind],
  ground: Ground,
  square: Int,
  minute: Int,
  legs: [Leg],
) -> Bool {
  decreases legs.size

  if not (0 <= square < terrain.covers.size) { return false }
  patch = ground.patches.get(square) else return false
  leg = legs.first() else return patch is :burned(at) and at <= minute
  from = terrain.neighbor(square, leg.side) else return false
  patch is :intact(_)
    and has_crossed(terrain, winds, from, leg.side.opposite(), leg.start, minute)
    and is_way_in(terrain, winds, ground, from, leg.start, legs[1..])
}

// The fire reaches a square at the earliest time that it can. `arrivals` claims `is_forecast`.
pub proof fn arrives_by_the_quickest_way(
  terrain: Terrain,
  winds: [Wind],
  ground: Ground,
  times: [Int?],
  square: Size,
  minute: Int,
  legs: [Leg],
) {
  require is_forecast(terrain, winds, ground, times), square < times.size

  // No way at all gets there sooner.
  claim if is_way_in(terrain, winds, ground, square, minute, legs) {
    times[square] is some(at) and at <= minute
  }

  // And there's one that gets there then.
  claim if times[square] is some(at) {
    is_way_in(terrain, winds, ground, square, at, way_in(terrain, winds, ground, times, square, at))
  }

  no_way_in_is_missed(terrain, winds, ground, times, square, minute, legs)
  if times[square] is some(at) { causes_lead_back(terrain, winds, ground, times, square, at) }
}

// Whether the fire crosses from the neighbor on this side just when the square catches.
spec fn brings_fire(
  terrain: Terrain,
  winds: [Wind],
  times: [Int?],
  square: Int,
  side: Compass,
) -> Bool {
  0 <= square < terrain.covers.size
    and terrain.neighbor(square, side) is some(from)
    and times.get(from) is some(some(start))
    and times.get(square) is some(some(at))
    and has_crossed(terrain, winds, from, side.opposite(), start, at)
    and not has_crossed(terrain, winds, from, side.opposite(), start, at - 1)
}

// One step back along a path: the square hadn't burned, and of the neighbors that bring it the
// fire, `from` is the first, row by row.
spec fn is_traced_to(
  terrain: Terrain,
  winds: [Wind],
  ground: Ground,
  times: [Int?],
  square: Size,
  from: Size,
) -> Bool {
  ground.patches.get(square) is not some(:burned(_))
    and (any side: Compass {
      brings_fire(terrain, winds, times, square, side) and terrain.neighbor(square, side) == from
    })
    and every side: Compass {
      if brings_fire(terrain, winds, times, square, side) {
        terrain.neighbor(square, side) is some(other) and from <= other
      }
    }
}

// ## What the search keeps true

// Whether these are the times at which the fire reaches each square, if nothing more is cleared.
pub spec fn is_forecast(terrain: Terrain, winds: [Wind], ground: Ground, times: [Int?]) -> Bool {
  keeps_ground(terrain, ground, times)
    and (every square in 0..times.size { has_spread(terrain, winds, ground, times, square) })
    and (every square in 0..times.size { has_a_cause(terrain, winds, ground, times, square) })
}

// Burned ground keeps its time, and the fire never comes to a cleared square or one with no fuel.
spec fn keeps_ground(terrain: Terrain, ground: Ground, times: [Int?]) -> Bool {
  times.size == ground.patches.size
    and times.size == terrain.covers.size
    and every square in 0..times.size {
      match ground.patches[square] {
        :burned(at) => times[square] == at
        :cleared(_) => times[square] is none
        :intact(_) => if times[square] is some(at) {
          terrain.covers[square].spread > 0 and at >= 0
        } else {
          true
        }
      }
    }
}

// No later: if the fire reaches this square, it reaches each neighbor whose fuel is still there as
// soon as it has crossed to it, however much work has been done there.
spec fn has_spread(
  terrain: Terrain,
  winds: [Wind],
  ground: Ground,
  times: [Int?],
  square: Int,
) -> Bool {
  every heading: Compass {
    has_spread_toward(terrain, winds, ground, times, square, heading)
  }
}

spec fn has_spread_toward(
  terrain: Terrain,
  winds: [Wind],
  ground: Ground,
  times: [Int?],
  square: Int,
  heading: Compass,
) -> Bool {
  if not (0 <= square < terrain.covers.size) { return true }
  some(some(start)) = times.get(square) else return true
  next = terrain.neighbor(square, heading) else return true
  has_fuel = terrain.covers[next].spread > 0 and ground.patches.get(next) is some(:intact(_))
  not has_fuel
    or (times.get(next) is some(some(at))
      and not has_crossed(terrain, winds, square, heading, start, at - 1))
}

// No sooner: a square only catches once the fire has crossed to it from a burning neighbor.
spec fn has_a_cause(
  terrain: Terrain,
  winds: [Wind],
  ground: Ground,
  times: [Int?],
  square: Int,
) -> Bool {
  some(some(at)) = times.get(square) else return true
  ground.patches.get(square) is some(:burned(_))
    or any side: Compass { is_lit_from(terrain, winds, times, square, at, side) }
}

spec fn is_lit_from(
  terrain: Terrain,
  winds: [Wind],
  times: [Int?],
  square: Int,
  at: Int,
  side: Compass,
) -> Bool {
  0 <= square < terrain.covers.size
    and terrain.neighbor(square, side) is some(from)
    and times.get(from) is some(some(start))
    and start < at
    and has_crossed(terrain, winds, from, side.opposite(), start, at)
}

// ## From single crossings to whole ways

proof fn no_way_in_is_missed(
  terrain: Terrain,
  winds: [Wind],
  ground: Ground,
  times: [Int?],
  square: Int,
  minute: Int,
  legs: [Leg],
) {
  require is_forecast(terrain, winds, ground, times), 0 <= square < times.size
  claim if is_way_in(terrain, winds, ground, square, minute, legs) {
    times[square] is some(at) and at <= minute
  }

  decreases legs.size

  leg = legs.first() else return
  from = terrain.neighbor(square, leg.side) else return
  no_way_in_is_missed(terrain, winds, ground, times, from, leg.start, legs[1..])
}

spec fn cause_of(terrain: Terrain, winds: [Wind], times: [Int?], square: Int, at: Int) -> Compass? {
  Compass.all.first_where(side => is_lit_from(terrain, winds, times, square, at, side))
}

// Goes back from each square to a neighbor that lit it, until it's on burned ground.
spec fn way_in(
  terrain: Terrain,
  winds: [Wind],
  ground: Ground,
  times: [Int?],
  square: Int,
  at: Int,
) -> [Leg] {
  decreases at

  if at <= 0 or ground.patches.get(square) is some(:burned(_)) { return [] }
  side = cause_of(terrain, winds, times, square, at) else return []
  from = terrain.neighbor(square, side) else return []
  some(some(start)) = times.get(from) else return []
  [Leg { side, start }] + way_in(terrain, winds, ground, times, from, start)
}

proof fn causes_lead_back(
  terrain: Terrain,
  winds: [Wind],
  ground: Ground,
  times: [Int?],
  square: Int,
  at: Int,
) {
  require is_forecast(terrain, winds, ground, times),
    0 <= square < times.size,
    times[square] is some(time) and time == at
  claim is_way_in(
    terrain,
    winds,
    ground,
    square,
    at,
    way_in(terrain, winds, ground, times, square, at),
  )
  decreases at

  if ground.patches[square] is :burned(_) { return }
  prove has_a_cause(terrain, winds, ground, times, square)
  prove every side: Compass { Compass.all[Int(side)] == side }
  side = cause_of(terrain, winds, times, square, at) else return
  from = terrain.neighbor(square, side) else return
  start = times[from] else return
  causes_lead_back(terrain, winds, ground, times, from, start)
}

// ## What crews' work does to a forecast

// Whether the only changes are to intact squares, and none of them has burned.
pub spec fn has_only_been_dug(ground: Ground, later: Ground) -> Bool {
  later.patches.size == ground.patches.size and every square, patch in ground.patches {
    later.patches[square] == patch
      or (patch is :intact(_) and later.patches[square] is not :burned(_))
  }
}

// Clearing ground never brings the fire anywhere sooner.
pub proof fn clearing_only_delays(
  terrain: Terrain,
  winds: [Wind],
  ground: Ground,
  times: [Int?],
  later: Ground,
  later_times: [Int?],
  square: Int,
  at: Int,
) {
  require is_forecast(terrain, winds, ground, times),
    is_forecast(terrain, winds, later, later_times)
  require has_only_been_dug(ground, later),
    later_times.get(square) is some(some(time)) and time == at
  claim times[square] is some(sooner) and sooner <= at
  decreases at

  if later.patches[square] is :burned(_) { return }
  prove has_a_cause(terrain, winds, later, later_times, square)
  prove every side: Compass { Compass.all[Int(side)] == side }
  side = cause_of(terrain, winds, later_times, square, at) else return
  from = terrain.neighbor(square, side) else return
  start = later_times[from] else return
  clearing_only_delays(terrain, winds, ground, times, later, later_times, from, start)
  neighbors_are_mutual(terrain, square, side)
  prove has_spread_toward(terrain, winds, ground, times, from, side.opposite())
}

// ## The running totals

// The first spell is the calm before any wind, and each wind has one after that.
spec fn is_spell(winds: [Wind], heading: Compass, index: Int, spell: Spell) -> Bool {
  spell.start == spell_start(winds, index)
    and spell.push == spell_push(winds, heading, index)
    and spell.progress == progress(winds, heading, spell.start)
}

spec fn spell_start(winds: [Wind], index: Int) -> Int { winds.get(index - 1)?.at else 0 }

spec fn spell_push(winds: [Wind], heading: Compass, index: Int) -> Int {
  if winds.get(index - 1) is some(wind) { push_of(wind, heading) } else { calm_push }
}

spec fn are_spells_of(winds: [Wind], heading: Compass, spells: [Spell]) -> Bool {
  spells.size == winds.size + 1
    and every i in 0..spells.size { is_spell(winds, heading, i, spells[i]) }
}

proof fn progress_grows(winds: [Wind], heading: Compass, earlier: Int, later: Int) {
  about progress(winds, heading, earlier), progress(winds, heading, later)
  claim if earlier <= later {
    progress(winds, heading, earlier) <= progress(winds, heading, later)
  }

  decreases later

  if earlier < later and later > 0 { progress_grows(winds, heading, earlier, later - 1) }
}

// A fire that sets out later, or has less time, gets no further.
pub proof fn crossing_takes_time(
  terrain: Terrain,
  winds: [Wind],
  from: Int,
  heading: Compass,
  start: Int,
  minute: Int,
  earlier_start: Int,
  later_minute: Int,
) {
  about has_crossed(terrain, winds, from, heading, start, minute),
    has_crossed(terrain, winds, from, heading, earlier_start, later_minute)
  claim if has_crossed(terrain, winds, from, heading, start, minute)
      and earlier_start <= start
      and minute <= later_minute {
    has_crossed(terrain, winds, from, heading, earlier_start, later_minute)
  }
}

proof fn push_in_spell(winds: [Wind], heading: Compass, index: Int, minute: Int) {
  require 0 <= index <= winds.size, spell_start(winds, index) <= minute
  require every i in index..winds.size { minute < winds[i].at }
  claim push_in(winds, heading, minute) == spell_push(winds, heading, index)
  decreases winds.size

  if index < winds.size {
    push_in_spell(winds[..winds.size - 1], heading, index, minute)
  }
}

proof fn progress_in_spell(winds: [Wind], heading: Compass, index: Int, minute: Int) {
  require every i in 1..winds.size { winds[i - 1].at < winds[i].at }
  require 0 <= index <= winds.size, spell_start(winds, index) <= minute
  require index == winds.size or minute <= winds[index].at
  claim progress(winds, heading, minute)
    == progress(winds, heading, spell_start(winds, index))
      + spell_push(winds, heading, index) * (minute - spell_start(winds, index))
  decreases minute

  if minute == spell_start(winds, index) { return }
  progress_in_spell(winds, heading, index, minute - 1)
  push_in_spell(winds, heading, index, minute - 1)
}
