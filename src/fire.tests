import ./terrain { Height }

fn lit(terrain: Terrain, square: Size) -> Ground {
  var ground = Ground(terrain.square_count())
  ground.burn(square, 0)
  ground
}

test "in calm air on the flat, each cover burns at its own speed" {
  terrain = Terrain.parse(["..bTH_."])
  expect arrivals(terrain, [], lit(terrain, 0)) == [0, 100, 243, 493, 693, none, none]
}

test "fire runs with the wind and uphill, and creeps the other way" {
  flat = Terrain.parse(["..."])
  expect arrivals(flat, [Wind { at: 0, from: :west, speed: 20 }], lit(flat, 1)) == [200, 0, 34]
  expect arrivals(flat, [Wind { at: 0, from: :north, speed: 20 }], lit(flat, 1)) == [100, 0, 100]

  slope = Terrain.parse(["..."], [[0, 50, 75]])
  expect arrivals(slope, [], lit(slope, 1)) == [200, 0, 50]
}

test "a change of wind speeds up a fire that's already on its way" {
  terrain = Terrain.parse([".."])
  expect arrivals(terrain, [Wind { at: 50, from: :west, speed: 10 }], lit(terrain, 0)) == [0, 75]
}

test "the fire takes a long way round if that's quicker" {
  terrain = Terrain.parse([".T.", "..."])
  expect arrivals(terrain, [], lit(terrain, 0))[2] == 282
}

test "an unfinished break protects only its cleared squares" {
  terrain = Terrain.parse(["...", "..."])
  var ground = lit(terrain, 0)
  _ = ground.dig(1, 10, 10, 0)
  _ = ground.dig(4, 9, 10, 0)
  expect arrivals(terrain, [], ground) == [0, none, 282, 100, 141, 241]
  _ = ground.dig(4, 1, 10, 0)
  expect arrivals(terrain, [], ground) == [0, none, none, 100, none, none]
}

test "the steepest descent into the strongest wind only slows the fire" {
  terrain = Terrain.parse([".T"], [[9_000, 0]])
  expect arrivals(terrain, [Wind { at: 0, from: :east, speed: 100 }], lit(terrain, 0))[1] == 272_591
}

fn path_in(terrain: Terrain, winds: [Wind], ground: Ground, goal: Size) -> List<Size> {
  path_to(terrain, winds, ground, arrivals(terrain, winds, ground), goal)
}

test "where ways tie, a path comes from the northmost neighbor, and then the westmost" {
  terrain = Terrain.parse(["...", "._.", "..."])
  for (origin, goal, between) in [(1, 7, 3), (7, 1, 3), (3, 5, 1), (5, 3, 1)] {
    expect path_in(terrain, [], lit(terrain, origin), goal) == [origin, between, goal]
  }

  // The north-east comes before the west.
  var ground = lit(terrain, 5)
  ground.burn(6, 41)
  expect path_in(terrain, [], ground, 7) == [5, 7]
}

test "a path comes from the neighbor that brings the fire, and not the first to burn" {
  terrain = Terrain.parse(["...", "___"], [[90, 0, 0], [0, 0, 0]])
  var ground = lit(terrain, 0)
  ground.burn(2, 150)
  expect path_in(terrain, [], ground, 1) == [2, 1]
  expect path_in(terrain, [Wind { at: 0, from: :west, speed: 20 }], ground, 1) == [0, 1]
}

test "a path starts at the last square on the way that has burned" {
  terrain = Terrain.parse(["...."])
  var ground = lit(terrain, 0)
  ground.burn(1, 100)
  expect path_in(terrain, [], ground, 3) == [1, 2, 3]
}

// Burns the map one minute at a time, with no search: each burning square pushes a flame toward
// each neighbor, and the first flame to get there lights it.
fn burn_by_minutes(terrain: Terrain, winds: [Wind], origin: Size, until: Int) -> List<Int?> {
  count = terrain.square_count()
  var times = List<Int?>.filled(count, none), flames = List.filled(count * 8, 0)
  times[origin] = 0
  for minute in 0..until {
    wind = winds.last_where(wind => wind.at <= minute) else Wind { at: 0, from: :north, speed: 0 }
    for square in 0..count {
      if not (times[square] is some(lit_at) and lit_at <= minute) { continue }
      for way, heading in Compass.all {
        next = terrain.neighbor(square, heading) else continue
        if times[next] is not none or not terrain.covers[next].is_fuel() { continue }
        rise = terrain.heights[next] - terrain.heights[square]
        flames[square * 8 + way] += push_of(wind, heading)
        needed = resistance(terrain.covers[next], rise, heading)
        if flames[square * 8 + way] >= needed { times[next] = minute + 1 }
      }
    }
  }

  times
}

test "arrivals agree with a fire that's burned minute by minute" (
  covers: [Cover; 20],
  heights: [u8; 20],
  changes: List<(u8, Compass, WindSpeed)>,
  seed: u8,
) {
  terrain = Terrain { width: 5, covers: covers.map(c => c), heights: heights.map(h => Height(h)) }
  var winds = List<Wind>()
  for (gap, from, strength) in changes {
    winds.push(Wind { at: (winds.last()?.at else -1) + 1 + gap, from, speed: strength })
  }

  origin = Int(seed) % 20
  found = arrivals(terrain, winds, lit(terrain, origin))
  expect found.map(time => if time is some(at) and at <= 900 { time } else { none })
    == burn_by_minutes(terrain, winds, origin, 900)
}
