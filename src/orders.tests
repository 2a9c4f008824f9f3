import error
import ./samples { at, sample }

test "a slanting line is cleared as a staircase" {
  expect Strip { line: [at(0, 0), at(2, 2), at(2, 2), at(0, 2)] }.points()
    == [at(0, 0), at(1, 0), at(1, 1), at(2, 1), at(2, 2), at(1, 2), at(0, 2)]
  expect Strip { line: [at(3, 4)] }.points() == [at(3, 4)]
}

test "a strip has no gaps, and stays between its ends" (from: Point, to: Point) {
  points = Strip { line: [from, to] }.points()
  expect points.first() == from and points.last() == to
  expect points.size == 1 + (to.x - from.x).abs() + (to.y - from.y).abs()
  for i in 1..points.size {
    expect (points[i].x - points[i - 1].x).abs() + (points[i].y - points[i - 1].y).abs() == 1
  }
}

test "an order stays in the crew's sector, and a lookout on land" {
  scenario = sample(["S~..", "...."], at(3))
  west = Sector { ..scenario.sectors[0], southeast: at(1, 1) }
  Order.clear(Strip { line: [at(1, 0), at(1, 1)] }).validate(scenario, west)
  Order.lookout(Lookout { post: at(1, 1) }).validate(scenario, west)

  bad: Order = each(
    Order.clear(Strip { line: [] }),
    Order.clear(Strip { line: List.filled(101, at(0)) }),
    Order.clear(Strip { line: [at(1), at(2)] }),
    Order.lookout(Lookout { post: at(2) }),
    Order.lookout(Lookout { post: at(1) }),
  )
  expect bad.validate(scenario, west) fails error.Error { status: 400, .. }
}
