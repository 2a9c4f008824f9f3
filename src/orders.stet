// What a cadet can tell a crew to do for one shift.
import json { Json }
import ./refusals { invalid }
import ./scenario { Scenario, Sector }
import ./terrain { Point }

const max_line_points = 100

// A request that tries or gives a plan has room for the longest line for each of 144 crews.
pub const max_plan_bytes = 1 << 20

pub type Order = clear(Strip) | lookout(Lookout) | rest
pub Order is Json { tag = :member("type") }

// A crew clears from the line's first point, through each of the others in turn.
pub data Strip is Json { line: List<Point> }
pub data Lookout is Json { post: Point }

// Fails with a 400 unless this is an order for a crew of that sector.
pub fn Order.validate(self, scenario: Scenario, sector: Sector) {
  match self {
    :clear(strip) => {
      if not (1 <= strip.line.size <= max_line_points) {
        fail invalid("line", "must have 1 to {max_line_points} points")
      }

      for i, point in strip.line {
        if not sector.has(point) { fail invalid("line[{i}]", "is outside the crew's sector") }
      }
    }
    :lookout(lookout) => {
      if not sector.has(lookout.post) { fail invalid("post", "is outside the crew's sector") }
      if scenario.terrain.covers[scenario.square_at(lookout.post)] is :water {
        fail invalid("post", "is in the water")
      }
    }
    :rest => {}
  }
}

// Every square along the line, in order. Each shares a side with the one before it, since the fire
// would pass between two that only touched at a corner.
pub fn Strip.points(self) -> List<Point> {
  var points = copy @line.first_items(1)
  for i in 1..@line.size { points.append(staircase(@line[i - 1], @line[i])) }
  points
}

// The squares after `from`, up to `to`, that stay closest to the straight line between them.
fn staircase(from: Point, to: Point) -> List<Point> {
  (dx, dy) = (to.x - from.x, to.y - from.y)
  var points = List<Point>(), across = 0, down = 0
  for _ in 0..dx.abs() + dy.abs() {
    // Step over whichever border of this square the line crosses first.
    if (2 * across + 1) * dy.abs() <= (2 * down + 1) * dx.abs() { across += 1 } else { down += 1 }
    points.push(Point { x: from.x + across * dx.sign(), y: from.y + down * dy.sign() })
  }

  points
}
