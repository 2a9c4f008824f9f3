// How long a crew may stay on each square, and the ways that it may walk.
//
// A walk to safety goes north, east, south and west, and reaches a safety zone by the end of the
// shift. It beats the fire by the margin if the crew is off each square at least that many minutes
// before the fire gets there.
part escape_rule, walk_rule

import ./fire
import ./frontier { Frontier }
import ./ground { Ground }
import ./terrain { Compass, Terrain, neighbors_are_mutual }

const cooling_minutes = 120

const sides: [Compass; 4] = [:north, :east, :south, :west]

// For each square, whether it's burned ground that can be walked on in the shift that starts from
// `ground`: it has had time to cool, and the fire has nowhere left to spread from it.
pub fn cold_squares(terrain: Terrain, ground: Ground, shift_start: Int) -> List<Bool> {
  require ground.patches.size == terrain.square_count()
  claim marks_cold_ground(terrain, ground, shift_start, result)

  List.filled_by(ground.patches.size, square => {
    ground.patches[square] is :burned(at)
      and at + cooling_minutes <= shift_start
      and not Compass.all.any(heading => {
        terrain.neighbor(square, heading) is some(next) and fire.can_catch(terrain, ground, next)
      })
  })
}

// What crews have to beat in one shift. `arrivals` is the fire's, and `is_cold` is as of the
// shift's start. Both are by square.
pub data Danger {
  arrivals: List<Int?>,
  is_cold: List<Bool>,
  margin: Int,
  shift_start: Int,
  shift_end: Int,
}

// When the fire gets to a square. It's none if it never will, or has been and gone cold.
fn Danger.fire_at(self, square: Size) -> Int? {
  if @is_cold[square] { none } else { @arrivals[square] }
}

// The last minute by which a crew has to be off a square.
fn Danger.vacate_by(self, square: Size) -> Int {
  arrival = @fire_at(square) else return @shift_end
  min(arrival - @margin, @shift_end)
}

// The same shift, with no fire at all.
pub fn Danger.without_fire(self) -> Danger {
  claim is_without_fire(self, result)

  Danger { ..self, arrivals: List.filled(@arrivals.size, none) }
}

// A crew gets to `square` in the minute `at`. A walk's first step is where and when it sets out.
pub data Step { square: Size, at: Int }

// The fewest minutes by which a walk beats the fire. It's none if the fire threatens none of it.
pub fn Danger.lead(self, walk: [Step]) -> Int? {
  claim is_lead_of(self, walk, result)

  var leads = List<Int>()
  for i in 1..walk.size {
    invariant every margin: Int {
      keeps_margin(Danger { ..self, margin }, walk[..min(i, walk.size)])
        == every lead in leads { lead >= margin }
    }

    if @fire_at(walk[i - 1].square) is some(arrival) { leads.push(arrival - walk[i].at) }
  }

  leads.min()
}

// Each 10 meters of climbing takes another minute. Nobody walks into or out of water.
fn step_minutes(terrain: Terrain, from: Size, to: Size) -> Int? {
  require from < terrain.covers.size, to < terrain.covers.size
  claim never panics

  if terrain.covers[from] is :water or terrain.covers[to] is :water { return none }
  terrain.covers[to].walk + max(terrain.heights[to] - terrain.heights[from], 0) / 10
}

// `leave_by` has, for each square, the last minute in which a walk to safety from there beats the
// fire by the margin. It's before the shift's start for a square with no such walk.
pub type Escapes { pub readonly danger: Danger, pub readonly leave_by: List<Int> }
  claim every minute in @leave_by { minute <= @danger.shift_end }

// Searches outward from the safety zones, latest departure first.
pub fn Escapes.new(terrain: Terrain, take danger: Danger) -> Escapes {
  require danger.arrivals.size == terrain.square_count(), danger.shift_start <= danger.shift_end
  claim result.danger == danger and is_settled(terrain, danger, result.leave_by)

  var leave_by = List.filled(terrain.square_count(), danger.shift_start - 1)
  var frontier = Frontier(terrain.square_count())
  for square, cover in terrain.covers {
    invariant leave_by.size == terrain.covers.size
      and frontier.is_waiting.size == terrain.covers.size

    if cover is :safety_zone {
      leave_by[square] = danger.shift_end
      frontier.add(square, -danger.shift_end)
    }
  }

  loop {
    invariant is_sound(terrain, danger, leave_by) and frontier.is_waiting.size == leave_by.size
    invariant every each in 0..leave_by.size {
      frontier.is_waiting[each] or is_passed_on(terrain, danger, leave_by, each)
    }

    to = frontier.next() else break
    for done, side in sides {
      invariant every each in 0..leave_by.size {
        each == to or frontier.is_waiting[each] or is_passed_on(terrain, danger, leave_by, each)
      }

      invariant every i in 0..done { is_passed_along(terrain, danger, leave_by, to, sides[i]) }

      proof neighbors_are_mutual(terrain, to, side)
      from = terrain.neighbor(to, side) else continue
      minutes = step_minutes(terrain, from, to) else continue
      departure = min(danger.vacate_by(from), leave_by[to]) - minutes
      if departure > leave_by[from] {
        leave_by[from] = departure
        frontier.add(from, -departure)
      }
    }
  }

  Escapes { danger, leave_by }
}

// Whether a crew could be on this square in this minute, and still get away.
pub fn Escapes.allows(self, square: Size, minute: Int) -> Bool { minute <= @leave_by[square] }

// Where a walk is to end: on one square, or in any safety zone.
pub type Goal = square(Size) | safety

fn Goal.is_at(self, terrain: Terrain, square: Size) -> Bool {
  match self {
    :square(goal) => square == goal
    :safety => terrain.covers[square] is :safety_zone
  }
}

// For each square that a search has reached, when that was, and the square before it.
type Reached = Map<Size, (Int, Size?)>

// The quickest walk to a goal that leaves the crew a walk to safety after every step.
pub fn Escapes.walk(self, terrain: Terrain, start: Step, goal: Goal) -> List<Step>? {
  claim if result is some(walk) { is_walk_to(terrain, self, start, goal, walk) }
  claim if result is none { has_no_walk_to(terrain, self, start, goal) }

  if not @allows(start.square, start.at) { return none }

  var reached = Reached(), frontier = Frontier(terrain.square_count())
  reached[start.square] = (start.at, none)
  frontier.add(start.square, start.at)
  loop {
    invariant frontier.is_waiting.size == terrain.covers.size
    invariant are_safe_arrivals(terrain, self, start, reached)
    invariant every each in 0..terrain.covers.size {
      frontier.is_waiting[each] or is_explored(terrain, self, goal, reached, each)
    }

    from = frontier.next() else break
    if goal.is_at(terrain, from) { return @trace_back(terrain, start, reached, from) }

    (now, _) = reached.get(from) else panic("a square is only visited once it's been reached")
    for done, side in sides {
      invariant frontier.is_waiting.size == terrain.covers.size
      invariant are_safe_arrivals(terrain, self, start, reached)
      invariant reached.get(from) is some((then, _)) and then == now
      invariant every each in 0..terrain.covers.size {
        each == from or frontier.is_waiting[each] or is_explored(terrain, self, goal, reached, each)
      }

      invariant every i in 0..done { is_explored_toward(terrain, self, reached, from, sides[i]) }

      to = terrain.neighbor(from, side) else continue
      at = now + (step_minutes(terrain, from, to) else continue)
      prove step_from(terrain, from, side) is some((next, minutes))
        and next == to
        and now + minutes == at
        and minutes > 0
      if at > @danger.vacate_by(from) or not @allows(to, at) { continue }
      if reached.get(to) is some((known, _)) and known <= at { continue }
      prove is_safe_move(terrain, self, Step { square: from, at: now }, Step { square: to, at })

      spec earlier = reached
      reached[to] = (at, from)
      proof arriving_sooner_is_safe(terrain, self, start, goal, earlier, reached, from, to, at)
      frontier.add(to, at)
    }

    prove every side: Compass { is_explored_toward(terrain, self, reached, from, side) } by {
      prove side.is_diagonal() or sides[Int(side) / 2] == side
      cases side
    }

    prove is_explored(terrain, self, goal, reached, from)
  }

  prove every steps: List<Compass> {
    not is_way_to(terrain, self, goal, start.square, start.at, steps)
  } by {
    no_way_to_is_missed(terrain, self, goal, reached, start.square, start.at, steps)
  }

  none
}

fn Escapes.trace_back(
  self,
  terrain: Terrain,
  start: Step,
  reached: Reached,
  goal: Size,
) -> List<Step> {
  proved require are_safe_arrivals(terrain, self, start, reached)
  claim is_walk_to(terrain, self, start, :square(goal), result)

  var steps = List<Step>(), next: Size? = goal
  while next is some(square) {
    invariant if steps.last() is some(step) {
      reached.get(step.square) == some((step.at, next)) and steps[0].square == goal
    } else {
      next == goal
    }

    invariant every i in 1..steps.size { is_safe_move(terrain, self, steps[i], steps[i - 1]) }

    (at, previous) = reached.get(square) else panic("a walk only has squares that were reached")
    steps.push(Step { square, at })
    next = previous
  }

  steps.reversed()
}
