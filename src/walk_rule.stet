// What a safe walk is, and the proof that `Escapes.walk` finds one whenever there is one.
part of escape

// Whether a crew can go from one step to the next in the time between them, beat the fire by the
// margin as it does, and still have a way out.
spec fn is_safe_move(terrain: Terrain, escapes: Escapes, from: Step, to: Step) -> Bool {
  beats_fire(escapes.danger, from.square, to.at)
    and escapes.leave_by.get(to.square) is some(limit)
    and from.at < to.at <= limit
    and any heading: Compass {
      step_from(terrain, from.square, heading) is some((next, minutes))
        and next == to.square
        and from.at + minutes <= to.at
    }
}

spec fn is_goal(terrain: Terrain, goal: Goal, square: Int) -> Bool {
  if goal is :square(wanted) {
    square == wanted
  } else {
    terrain.covers.get(square) == :safety_zone
  }
}

pub spec fn is_walk_to(
  terrain: Terrain,
  escapes: Escapes,
  start: Step,
  goal: Goal,
  walk: [Step],
) -> Bool {
  walk.first() == start
    and escapes.leave_by.get(start.square) is some(limit)
    and start.at <= limit
    and is_goal(terrain, goal, walk[walk.size - 1].square)
    and (every step in walk { start.at <= step.at })
    and every i in 1..walk.size { is_safe_move(terrain, escapes, walk[i - 1], walk[i]) }
}

// Whether these steps, begun at `at`, get to the goal, beat the fire by the margin, and leave a way
// out all along.
spec fn is_way_to(
  terrain: Terrain,
  escapes: Escapes,
  goal: Goal,
  from: Int,
  at: Int,
  steps: [Compass],
) -> Bool {
  decreases steps.size

  if not (escapes.leave_by.get(from) is some(limit) and at <= limit) { return false }
  heading = steps.first() else return is_goal(terrain, goal, from)
  (to, minutes) = step_from(terrain, from, heading) else return false
  beats_fire(escapes.danger, from, at + minutes)
    and is_way_to(terrain, escapes, goal, to, at + minutes, steps[1..])
}

pub spec fn has_no_walk_to(terrain: Terrain, escapes: Escapes, start: Step, goal: Goal) -> Bool {
  every steps: List<Compass> {
    not is_way_to(terrain, escapes, goal, start.square, start.at, steps)
  }
}

// ## What the search keeps true

// Each square but the first was reached by a safe move from the one before it.
spec fn are_safe_arrivals(
  terrain: Terrain,
  escapes: Escapes,
  start: Step,
  reached: Reached,
) -> Bool {
  reached.get(start.square) == some((start.at, none))
    and escapes.leave_by.get(start.square) is some(limit)
    and start.at <= limit
    and every square, (at, previous) in reached {
      square < terrain.covers.size
        and at >= start.at
        and if previous is some(from) {
          reached.get(from) is some((left, _))
            and is_safe_move(terrain, escapes, Step { square: from, at: left }, Step { square, at })
        } else {
          square == start.square
        }
    }
}

// If a safe step leads on from this square, its end has been reached at least as soon.
spec fn is_explored_toward(
  terrain: Terrain,
  escapes: Escapes,
  reached: Reached,
  from: Size,
  side: Compass,
) -> Bool {
  (at, _) = reached.get(from) else return true
  (to, minutes) = step_from(terrain, from, side) else return true
  not is_safe_step(terrain, escapes.danger, escapes.leave_by, from, at, side)
    or (reached.get(to) is some((known, _)) and known <= at + minutes)
}

spec fn is_explored(
  terrain: Terrain,
  escapes: Escapes,
  goal: Goal,
  reached: Reached,
  square: Size,
) -> Bool {
  not (reached.has(square) and is_goal(terrain, goal, square))
    and every side: Compass { is_explored_toward(terrain, escapes, reached, square, side) }
}

proof fn arriving_sooner_is_safe(
  terrain: Terrain,
  escapes: Escapes,
  start: Step,
  goal: Goal,
  earlier: Reached,
  reached: Reached,
  from: Size,
  to: Size,
  at: Int,
) {
  require are_safe_arrivals(terrain, escapes, start, earlier), to < terrain.covers.size
  require earlier.get(from) is some((now, _))
    and is_safe_move(terrain, escapes, Step { square: from, at: now }, Step { square: to, at })
  require not (earlier.get(to) is some((known, _)) and known <= at)
  require reached.get(to) == some((at, some(from)))
  require every other: Size { other == to or reached.get(other) == earlier.get(other) }
  claim are_safe_arrivals(terrain, escapes, start, reached)
  claim every square in 0..terrain.covers.size {
    if square != to and is_explored(terrain, escapes, goal, earlier, square) {
      is_explored(terrain, escapes, goal, reached, square)
    }
  }

  claim every square in 0..terrain.covers.size {
    every side: Compass {
      if square != to and is_explored_toward(terrain, escapes, earlier, square, side) {
        is_explored_toward(terrain, escapes, reached, square, side)
      }
    }
  }
}

proof fn no_way_to_is_missed(
  terrain: Terrain,
  escapes: Escapes,
  goal: Goal,
  reached: Reached,
  from: Size,
  at: Int,
  steps: [Compass],
) {
  require from < terrain.covers.size, reached.get(from) is some((known, _)) and known <= at
  require every square in 0..terrain.covers.size {
    is_explored(terrain, escapes, goal, reached, square)
  }

  claim not is_way_to(terrain, escapes, goal, from, at, steps)
  decreases steps.size

  heading = steps.first() else return
  (to, minutes) = step_from(terrain, from, heading) else return
  if reached.get(to) is some((known, _)) and known <= at + minutes {
    no_way_to_is_missed(terrain, escapes, goal, reached, to, at + minutes, steps[1..])
  }
}
