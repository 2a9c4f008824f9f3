// The rule for withdrawing, in the spec's terms, and the proof that `Escapes` follows it exactly.
part of escape

// Whether `is_cold` marks just the squares that caught at least two hours before the shift began,
// and then had no grass, brush, timber or home next to them that was neither burned nor cleared.
pub spec fn marks_cold_ground(
  terrain: Terrain,
  before: Ground,
  start: Int,
  is_cold: [Bool],
) -> Bool {
  is_cold.size == before.patches.size and every square, patch in before.patches {
    is_cold[square]
      == (patch is :burned(at) and at + 2 * 60 <= start and every side: Compass {
        not (terrain.neighbor(square, side) is some(next)
          and terrain.covers[next] is :grass | :brush | :timber | :home
          and before.patches.get(next) is some(:intact(_)))
      })
  }
}

// Whether a crew that's off this square by `minute` beats the fire there by the margin, or the
// square is cold.
spec fn beats_fire(danger: Danger, square: Int, minute: Int) -> Bool {
  if danger.arrivals.get(square) is some(some(arrival)) {
    minute + danger.margin <= arrival or danger.is_cold.get(square) == true
  } else {
    true
  }
}

pub spec fn keeps_margin(danger: Danger, walk: [Step]) -> Bool {
  every i in 1..walk.size { beats_fire(danger, walk[i - 1].square, walk[i].at) }
}

// Whether this is the widest margin that a walk would keep, or none if it would keep any.
pub spec fn is_lead_of(danger: Danger, walk: [Step], lead: Int?) -> Bool {
  every margin: Int {
    keeps_margin(Danger { ..danger, margin }, walk) == not (lead is some(least) and least < margin)
  }
}

// The square that one step leads to, and the minutes that it takes.
spec fn step_from(terrain: Terrain, from: Int, heading: Compass) -> (Int, Int)? {
  if not (0 <= from < terrain.covers.size) or heading.is_diagonal() { return none }
  to = try terrain.neighbor(from, heading)
  (to, try step_minutes(terrain, from, to))
}

// Whether these steps, begun at `at`, are a walk to safety that beats the fire by the margin.
spec fn is_way_out(terrain: Terrain, danger: Danger, from: Int, at: Int, steps: [Compass]) -> Bool {
  decreases steps.size

  heading =
    steps.first() else return terrain.covers.get(from) == :safety_zone and at <= danger.shift_end
  (to, minutes) = step_from(terrain, from, heading) else return false
  beats_fire(danger, from, at + minutes)
    and is_way_out(terrain, danger, to, at + minutes, steps[1..])
}

// A crew is allowed on a square exactly while it has a way out. `Escapes.new` claims `is_settled`.
pub proof fn allowed_while_there_is_a_way_out(
  terrain: Terrain,
  escapes: Escapes,
  square: Size,
  minute: Int,
  steps: [Compass],
) {
  require is_settled(terrain, escapes.danger, escapes.leave_by)
  require square < terrain.covers.size, escapes.danger.shift_start <= minute

  // It isn't called off while any walk at all would do.
  claim if is_way_out(terrain, escapes.danger, square, minute, steps) {
    escapes.allows(square, minute)
  }

  // It isn't left there without one.
  claim if escapes.allows(square, minute) {
    is_way_out(
      terrain,
      escapes.danger,
      square,
      minute,
      way_out(terrain, escapes.danger, escapes.leave_by, square, minute),
    )
  }

  no_way_out_is_missed(terrain, escapes.danger, escapes.leave_by, square, minute, steps)
}

pub spec fn has_no_way_out(terrain: Terrain, danger: Danger, square: Int, minute: Int) -> Bool {
  every steps: List<Compass> { not is_way_out(terrain, danger, square, minute, steps) }
}

pub proof fn no_way_out_unless_allowed(
  terrain: Terrain,
  escapes: Escapes,
  square: Size,
  minute: Int,
) {
  require is_settled(terrain, escapes.danger, escapes.leave_by), square < terrain.covers.size
  claim if minute > escapes.leave_by[square] {
    has_no_way_out(terrain, escapes.danger, square, minute)
  }

  prove every steps: List<Compass> {
    if is_way_out(terrain, escapes.danger, square, minute, steps) {
      minute <= escapes.leave_by[square]
    }
  } by {
    no_way_out_is_missed(terrain, escapes.danger, escapes.leave_by, square, minute, steps)
  }
}

// Whether `fireless` is the same shift, with no fire on any square at any time.
pub spec fn is_without_fire(danger: Danger, fireless: Danger) -> Bool {
  fireless == Danger { ..danger, arrivals: fireless.arrivals }
    and every time in fireless.arrivals { time is none }
}

// ## What the search keeps true

// Whether a crew that leaves at `at` on this heading beats the fire, and is allowed where it gets
// to.
spec fn is_safe_step(
  terrain: Terrain,
  danger: Danger,
  leave_by: [Int],
  from: Int,
  at: Int,
  heading: Compass,
) -> Bool {
  step_from(terrain, from, heading) is some((to, minutes))
    and minutes > 0
    and beats_fire(danger, from, at + minutes)
    and leave_by.get(to) is some(limit)
    and at + minutes <= limit
}

// No time is too late: each is a safety zone's, or comes from a safe step.
spec fn is_sound(terrain: Terrain, danger: Danger, leave_by: [Int]) -> Bool {
  leave_by.size == terrain.covers.size
    and danger.arrivals.size == terrain.covers.size
    and every square in 0..leave_by.size {
      danger.shift_start - 1 <= leave_by[square] <= danger.shift_end
        and if terrain.covers[square] is :safety_zone {
          leave_by[square] == danger.shift_end
        } else {
          leave_by[square] < danger.shift_start or any heading: Compass {
            is_safe_step(terrain, danger, leave_by, square, leave_by[square], heading)
          }
        }
    }
}

// The neighbor on this side of `to` has at least the time that a step to `to` would give it.
spec fn is_passed_along(
  terrain: Terrain,
  danger: Danger,
  leave_by: [Int],
  to: Int,
  side: Compass,
) -> Bool {
  (from, _) = step_from(terrain, to, side) else return true
  limit = leave_by.get(from) else return true
  not is_safe_step(terrain, danger, leave_by, from, limit + 1, side.opposite())
}

spec fn is_passed_on(terrain: Terrain, danger: Danger, leave_by: [Int], to: Int) -> Bool {
  every side: Compass { is_passed_along(terrain, danger, leave_by, to, side) }
}

pub spec fn is_settled(terrain: Terrain, danger: Danger, leave_by: [Int]) -> Bool {
  is_sound(terrain, danger, leave_by)
    and every square in 0..leave_by.size { is_passed_on(terrain, danger, leave_by, square) }
}

// ## From single steps to whole walks

proof fn no_way_out_is_missed(
  terrain: Terrain,
  danger: Danger,
  leave_by: [Int],
  from: Int,
  at: Int,
  steps: [Compass],
) {
  require is_settled(terrain, danger, leave_by), 0 <= from < leave_by.size
  claim if is_way_out(terrain, danger, from, at, steps) { at <= leave_by[from] }
  decreases steps.size

  heading = steps.first() else return
  (to, minutes) = step_from(terrain, from, heading) else return
  neighbors_are_mutual(terrain, from, heading)
  no_way_out_is_missed(terrain, danger, leave_by, to, at + minutes, steps[1..])
  prove is_passed_along(terrain, danger, leave_by, to, heading.opposite())
}

spec fn first_safe_step(
  terrain: Terrain,
  danger: Danger,
  leave_by: [Int],
  from: Int,
  at: Int,
) -> Compass? {
  if is_safe_step(terrain, danger, leave_by, from, at, :north) { return :north }
  if is_safe_step(terrain, danger, leave_by, from, at, :east) { return :east }
  if is_safe_step(terrain, danger, leave_by, from, at, :south) { return :south }
  if is_safe_step(terrain, danger, leave_by, from, at, :west) { return :west }
  none
}

// Takes safe steps until it's in a safety zone.
spec fn way_out(
  terrain: Terrain,
  danger: Danger,
  leave_by: [Int],
  from: Int,
  at: Int,
) -> [Compass] {
  decreases danger.shift_end - at

  if terrain.covers.get(from) == :safety_zone or at >= danger.shift_end { return [] }
  heading = first_safe_step(terrain, danger, leave_by, from, at) else return []
  (to, minutes) = step_from(terrain, from, heading) else return []
  [heading] + way_out(terrain, danger, leave_by, to, at + minutes)
}
