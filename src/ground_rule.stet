// What a shift does to the ground, in the spec's terms, and the proof that `run_shift` does just
// that.
part of simulation

// Whether `after` is what the fire has made of `before` by the minute `end`.
spec fn has_burned_until(
  terrain: Terrain,
  winds: [Wind],
  before: Ground,
  after: Ground,
  end: Int,
) -> Bool {
  (every square in 0..after.patches.size {
    every heading: Compass {
      has_burned_onward(terrain, winds, before, after, end, square, heading)
    }
  })
    and every square in 0..after.patches.size {
      was_set_alight(terrain, winds, before, after, end, square)
    }
}

// Nothing else protects a square: if the fire has had time to cross to fuel, that fuel had burned
// or been cleared by then, however much work was done on it.
spec fn has_burned_onward(
  terrain: Terrain,
  winds: [Wind],
  before: Ground,
  after: Ground,
  end: Int,
  square: Int,
  heading: Compass,
) -> Bool {
  if not (0 <= square < terrain.covers.size) { return true }
  some(:burned(start)) = after.patches.get(square) else return true
  next = terrain.neighbor(square, heading) else return true
  if before.patches.get(next) is not some(:intact(_)) { return true }
  last_intact = if after.patches.get(next) is some(:burned(at) | :cleared(at)) {
    at - 1
  } else {
    end
  }

  not has_crossed(terrain, winds, square, heading, start, last_intact)
}

// A square only burns within the shift's time, and once the fire has crossed to it from a neighbor.
spec fn was_set_alight(
  terrain: Terrain,
  winds: [Wind],
  before: Ground,
  after: Ground,
  end: Int,
  square: Int,
) -> Bool {
  some(:burned(at)) = after.patches.get(square) else return true
  if before.patches.get(square) is some(:burned(_)) { return true }
  0 <= square < terrain.covers.size and at <= end and any side: Compass {
    terrain.neighbor(square, side) is some(from)
      and after.patches.get(from) is some(:burned(start))
      and start < at
      and has_crossed(terrain, winds, from, side.opposite(), start, at)
  }
}

// ## What each minute keeps true

spec fn is_newly_cleared(before: Ground, ground: Ground, square: Int) -> Bool {
  before.patches.get(square) is some(:intact(_)) and ground.patches.get(square) is some(:cleared(_))
}

spec fn is_clearing(outing: Outing, square: Int, now: Int) -> Bool {
  outing.order is :clear(_)
    and outing.ending is none
    and outing.track.last() is some(step)
    and step.square == square
    and step.at <= now
}

spec fn has_caught(times: [Int?], square: Int, now: Int) -> Bool {
  times.get(square) is some(some(arrival)) and arrival <= now
}

spec fn works_ahead_of_fire(outing: Outing, danger: Danger, now: Int) -> Bool {
  step = outing.track.last() else return true
  not (is_clearing(outing, step.square, now) and has_caught(danger.arrivals, step.square, now))
}

// Each square that was cleared in this shift was cleared before the fire could cross to it.
spec fn is_cleared_ahead(
  terrain: Terrain,
  winds: [Wind],
  before: Ground,
  ground: Ground,
  times: [Int?],
) -> Bool {
  every square in 0..terrain.covers.size {
    every heading: Compass {
      is_cleared_ahead_of(terrain, winds, before, ground, times, square, heading)
    }
  }
}

spec fn is_cleared_ahead_of(
  terrain: Terrain,
  winds: [Wind],
  before: Ground,
  ground: Ground,
  times: [Int?],
  square: Int,
  heading: Compass,
) -> Bool {
  if not (0 <= square < terrain.covers.size) { return true }
  some(some(start)) = times.get(square) else return true
  next = terrain.neighbor(square, heading) else return true
  some(:cleared(at)) = ground.patches.get(next) else return true
  not (is_newly_cleared(before, ground, next)
    and has_crossed(terrain, winds, square, heading, start, at - 1))
}

proof fn clearing_stays_ahead(
  terrain: Terrain,
  winds: [Wind],
  before: Ground,
  ground: Ground,
  times: [Int?],
  later: Ground,
  later_times: [Int?],
  now: Int,
) {
  require is_forecast(terrain, winds, ground, times),
    is_forecast(terrain, winds, later, later_times)
  require has_only_been_dug(before, ground), has_only_been_dug(ground, later)
  require is_cleared_ahead(terrain, winds, before, ground, times)
  require every square in 0..later.patches.size {
    if is_newly_cleared(ground, later, square) {
      later.patches[square] is :cleared(at) and at == now + 1 and not has_caught(times, square, now)
    }
  }

  claim is_cleared_ahead(terrain, winds, before, later, later_times)

  prove every square in 0..terrain.covers.size {
    every heading: Compass {
      is_cleared_ahead_of(terrain, winds, before, later, later_times, square, heading)
    }
  } by {
    if later_times[square] is some(start) {
      clearing_only_delays(terrain, winds, ground, times, later, later_times, square, start)
    }
  }
}

// ## The end of the shift

spec fn is_burned_as_forecast(ground: Ground, times: [Int?], after: Ground, end: Int) -> Bool {
  after.patches.size == ground.patches.size and every square, patch in ground.patches {
    if patch is :intact(_) and times.get(square) is some(some(at)) and at <= end {
      after.patches[square] is :burned(minute) and minute == at
    } else {
      after.patches[square] == patch
    }
  }
}
