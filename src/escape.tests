import ./terrain { Cover, Height }

// A shift from minute 0 to 600, with a margin of 10.
fn facing(terrain: Terrain, arrivals: List<Int?>) -> Escapes {
  is_cold = List.filled(arrivals.size, false)
  Escapes(terrain, Danger { arrivals, is_cold, margin: 10, shift_start: 0, shift_end: 600 })
}

test "with no fire, a crew only has to be back by the end of the shift" {
  terrain = Terrain.parse(["S.b~."], [[30, 0, 50, 0, 0]])
  expect facing(terrain, List.filled(5, none)).leave_by == [600, 595, 592, -1, -1]
}

test "a crew has to leave before the fire cuts its way out, even far from the flames" {
  terrain = Terrain.parse(["S..."])
  escapes = facing(terrain, [none, 100, none, none])
  expect escapes.leave_by == [600, 88, 85, 82]

  walk = escapes.walk(terrain, Step { square: 3, at: 82 }, :safety) else panic("there's a walk")
  expect walk.map(step => (step.square, step.at)) == [(3, 82), (2, 85), (1, 88), (0, 90)]
  expect escapes.danger.lead(walk) == 10
  expect escapes.walk(terrain, Step { square: 3, at: 83 }, :safety) is none
}

test "a crew takes the short way out while it's open, and then the long one" {
  terrain = Terrain.parse(["S....S"])
  escapes = facing(terrain, [none, 100, 300, none, none, none])
  expect escapes.leave_by[2] == 287
  expect escapes.walk(terrain, Step { square: 2, at: 85 }, :safety)?.last()?.square == 0
  expect escapes.walk(terrain, Step { square: 2, at: 86 }, :safety)?.last()?.square == 5
}

// A shift from minute 600 to 1,200 on a row of three squares, whose middle one caught `at` then.
fn after_a_burn(row: Text, at: Int) -> Escapes {
  terrain = Terrain.parse([row])
  var ground = Ground(3)
  ground.burn(1, at)
  Escapes(terrain, Danger {
    arrivals: fire.arrivals(terrain, [], ground),
    is_cold: cold_squares(terrain, ground, 600),
    margin: 10,
    shift_start: 600,
    shift_end: 1_200,
  })
}

test "burned ground can be crossed once it's cold" {
  expect after_a_burn("S._", 480).allows(2, 1_195)
  expect not after_a_burn("S._", 481).allows(2, 600)
  expect not after_a_burn(each("S..", "S.b", "S.T", "S.H"), 480).allows(1, 600)
}

test "a walk exists exactly while it's allowed, and keeps the margin" (
  covers: [Cover; 16],
  heights: [u8; 16],
  times: [u8?; 16],
  now: u8,
) {
  terrain = Terrain { width: 4, covers: covers.map(c => c), heights: heights.map(h => Height(h)) }
  escapes = facing(terrain, times.map(time => time.map(at => Int(at))))
  for square in 0..16 {
    last = escapes.leave_by[square]
    for at in [Int(now), max(last, 0), last + 1] {
      walk = escapes.walk(terrain, Step { square, at }, :safety)
      expect (walk is not none) == (at <= last)
      if walk is some(steps) { expect (escapes.danger.lead(steps) else 10) >= 10 }
    }
  }
}
