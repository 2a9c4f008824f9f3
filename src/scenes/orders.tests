// Giving orders, one at a time or as a plan.
import json
import tasks
import server/scenarios { power_loss, start, wait }
import ../main { with_server }
import ../samples { at }
import ../terrain { Point }
import ./helpers {
  Class, by_crew, from_now, is_invalid, is_refused, line, lookout, north_break, plan, rest_order,
  ridge, sign_up, south_break, start_class,
}

with scenarios

// On the example, these two plans hold the fire between them.
fn bos_orders() -> List<(Text, Text)> {
  [("alpha", line([at(30, 0), at(30, 14)])), ("bravo", lookout(at(31, 7)))]
}

fn cys_orders() -> List<(Text, Text)> {
  [("charlie", line([at(30, 15), at(30, 29)])), ("delta", lookout(at(31, 22)))]
}

// The hamlet with a pond, and a second crew in each sector, so that a plan can be split.
const pond = `
  {"title": "Pond", "vegetation": [".....S~", "...H..H", ".......", "....S.H"],
  "fires": [{"x": 0, "y": 1}], "margin_minutes": 10, "shift_minutes": 240, "shifts": 4,
  "sectors": [
    {"name": "north", "northwest": {"x": 0, "y": 0}, "southeast": {"x": 6, "y": 1},
     "crews": [{"name": "alpha", "pace": 200, "start": {"x": 5, "y": 0}},
               {"name": "bravo", "pace": 150, "start": {"x": 5, "y": 0}}]},
    {"name": "south", "northwest": {"x": 0, "y": 2}, "southeast": {"x": 6, "y": 3},
     "crews": [{"name": "charlie", "pace": 200, "start": {"x": 4, "y": 3}},
               {"name": "delta", "pace": 150, "start": {"x": 4, "y": 3}}]}
  ]}
  `

fn pond_orders() -> List<(Text, Text)> {
  [("alpha", line([at(2, 1), at(2, 0)])), ("bravo", lookout(at(4, 0)))]
}

// ## Giving them

test "a cadet orders their own crews, in their own sector, for the next shift" {
  with_server(() => {
    Class { exercise, ann, bo, cy } = start_class()
    expect exercise.give_order(bo, "alpha", rest_order).status() == 204
    expect exercise.give_order(bo, "alpha", north_break).status() == 204
    expect exercise.give_order(cy, "alpha", rest_order).status() == 403
    expect exercise.give_order(ann, "alpha", rest_order).status() == 403
    expect is_invalid(exercise.give_order(bo, "alpha", south_break), "line[0]")
    expect exercise.give_order(bo, "alpha", rest_order, 2).status() == 409
    expect exercise.give_order(bo, "zulu", rest_order).status() == 404
    expect cy.get("{exercise.path}/orders").json_at("orders") == by_crew([("alpha", north_break)])
  })
}

test "a plan that was tried is given with the same body, and runs as it was tried" {
  with_server(() => {
    Class { exercise, bo, cy, .. } = start_class(ridge)
    expect exercise.give_plan(cy, plan(cys_orders())).status() == 204
    tried = exercise.trial(bo, plan(bos_orders()))
    expect tried.json_at("gaps") == `{"alpha":[],"charlie":[]}`
    expect tried.json_at("homes_at_risk") == "[]"

    expect exercise.give_plan(bo, plan(bos_orders())).status() == 204
    expect exercise.orders() == by_crew(bos_orders() + cys_orders())
    expect exercise.trials_left() == (2, 3)
    expect exercise.trial(bo).body == tried.body

    exercise.run(1)
    report = exercise.report()
    expect report.body == tried.json_at("report") and report.int_at("total.squares_burned") == 281
    for (crew, cleared) in [("alpha", 15), ("charlie", 14)] {
      expect report.text_at("crews.{crew}.outcome") == "finished"
      expect report.int_at("crews.{crew}.squares_cleared") == cleared
    }
  })
}

test "a plan replaces just the orders that it names, until a later one comes" {
  with_server(() => {
    Class { exercise, bo, cy, .. } = start_class(ridge)
    expect exercise.give_plan(bo, plan(bos_orders())).status() == 204
    expect exercise.give_plan(cy, plan(cys_orders())).status() == 204
    expect exercise.give_plan(bo, plan([("bravo", rest_order)])).status() == 204
    all_four = by_crew(bos_orders() + cys_orders())
    expect exercise.orders() == all_four.replace(lookout(at(31, 7)), rest_order)

    unwatched = exercise.trial(bo)
    expect unwatched.text_at("report.crews.alpha.outcome") == "out_of_time"
    expect unwatched.int_at("report.crews.alpha.squares_cleared") == 10
    gaps = json.decode<List<Point>>(unwatched.json_at("gaps.alpha"))
    expect gaps == List.filled_by(5, i => at(30, 10 + i))
    expect unwatched.int_at("homes_at_risk.size") == 9

    expect exercise.give_order(bo, "bravo", lookout(at(31, 7))).status() == 204
    expect exercise.trial(bo).json_at("gaps") == `{"alpha":[],"charlie":[]}`
    expect exercise.give_plan(bo, plan([])).status() == 204
    expect exercise.orders() == all_four
  })
}

test "a plan neither needs a trial nor uses one, and outlasts a restart" {
  with_server(() => {
    Class { exercise, bo, .. } = start_class(ridge)
    expect exercise.allow(0).status() == 204
    expect exercise.give_plan(bo, plan(bos_orders())).status() == 204
    power_loss()
    start([])
    expect exercise.orders() == by_crew(bos_orders())
    expect exercise.allow(3).status() == 204
    expect exercise.trials_left() == (3, 3)
  })
}

// ## Refusing a plan

test "a plan with one bad order gives none of the others" {
  with_server(() => {
    Class { exercise, bo, .. } = start_class(ridge)
    expect exercise.give_order(bo, "alpha", rest_order).status() == 204
    for (body, field) in [
      (plan([bos_orders()[0], ("bravo", lookout(at(31, 15)))]), "orders.bravo.post"),
      (plan(bos_orders() + [("zulu", rest_order)]), "orders.zulu"),
    ] {
      refused = exercise.give_plan(bo, body)
      expect is_invalid(refused, field)
      expect exercise.orders() == by_crew([("alpha", rest_order)])
    }

    expect exercise.give_plan(bo, plan(bos_orders())).status() == 204
    expect exercise.orders() == by_crew(bos_orders())
  })
}

test "a plan has orders and nothing else, and comes from someone in the exercise" {
  with_server(() => {
    Class { exercise, bo, .. } = start_class(ridge)
    windy = plan(bos_orders(), winds: [])
    with_winds: List<Text> = [windy, windy.replace("[]", "null")]
    for body in with_winds + [`{}`, `{"orders": null}`, `{"orders": {}, "note": 1}`] {
      expect exercise.give_plan(bo, body).status() == 400
    }

    (di, body) = (sign_up("di"), plan(bos_orders()))
    refused = exercise.give_plan(di, body)
    expect refused.status() == 404
    expect refused.body == di.put("/exercises/missing/shifts/1/orders", body).body
    expect exercise.orders() == `{}`
  })
}

test "a plan is only for the open shift" {
  with_server(() => {
    Class { exercise, bo, .. } = start_class(ridge)
    body = plan(bos_orders())
    expect is_refused(exercise.give_plan(bo, body, 2), 409, "shift_not_open")
    exercise.run(1)
    first = exercise.report()
    for late in [body, plan([])] {
      expect is_refused(exercise.give_plan(bo, late), 409, "shift_not_open")
    }

    expect exercise.report().body == first.body and exercise.orders() == `{}`
    expect exercise.give_plan(bo, body, 2).status() == 204
  })
}

test "the instructor's plan can only be for a sector that they command" {
  with_server(() => {
    Class { exercise, ann, .. } = start_class(ridge)
    (north, both) = (plan(bos_orders()), plan(bos_orders() + cys_orders()))
    expect exercise.trial(ann, both).status() == 200
    expect is_refused(exercise.give_plan(ann, north), 403, "not_your_crew")
    expect exercise.give_plan(ann, plan([])).status() == 204

    expect exercise.release(ann, "north").status() == 204
    expect is_refused(exercise.give_plan(ann, north), 403, "not_your_crew")

    expect exercise.assign("north", "ann").status() == 204
    expect is_refused(exercise.give_plan(ann, both), 403, "not_your_crew")
    expect exercise.orders() == `{}`
    expect exercise.give_plan(ann, north).status() == 204
    expect exercise.orders() == by_crew(bos_orders())
  })
}

test "a plan is refused just as its trial is, whichever of its faults comes first" {
  faults: List<(Text, Text)> = [
    ("zulu", rest_order),
    ("", rest_order),
    ("charlie", rest_order),
    ("delta", line([])),
    ("alpha", line([at(2, 1), at(2, 2)])),
    ("alpha", line(List.filled(101, at(2)))),
    ("alpha", `{"type":"dig"}`),
    ("bravo", lookout(at(6, 0))),
    ("bravo", `{"type":"lookout"}`),
    ("bravo", `{"type":"rest","winds":[]}`),
    ("bravo", "null"),
  ]

  (is_instructor, shift) = (each(true, false), each(1, 2))
  with_server(() => {
    Class { exercise, ann, bo, .. } = start_class(pond)
    sender = if is_instructor { ann } else { bo }
    for first in faults {
      for second in faults {
        body = plan(if first == second { [first] } else { [first, second] })
        (tried, given) =
          (exercise.trial(sender, body, shift), exercise.give_plan(sender, body, shift))
        if tried.status() == 200 {
          expect is_instructor and is_refused(given, 403, "not_your_crew")
        } else {
          expect given.status() == tried.status() and given.body == tried.body
        }
      }
    }

    expect exercise.orders() == `{}`
  })
}

test "a single order is refused for its crew first, and a plan for its shift" {
  with_server(() => {
    Class { exercise, cy, .. } = start_class(ridge)
    (alpha, zulu) = (plan([("alpha", rest_order)]), plan([("zulu", rest_order)]))
    expect is_refused(exercise.give_order(cy, "alpha", rest_order, 2), 403, "not_your_crew")
    expect is_refused(exercise.give_plan(cy, alpha, 2), 409, "shift_not_open")

    expect exercise.give_order(cy, "zulu", rest_order, 2).status() == 404
    expect is_refused(exercise.give_plan(cy, zulu, 2), 409, "shift_not_open")

    expect exercise.give_order(cy, "zulu", rest_order, 1).status() == 404
    expect is_invalid(exercise.give_plan(cy, zulu, 1), "orders.zulu")
  })
}

// ## Generated plans

type PondX = Int where 0 <= it <= 5
type Task = clear(PondX, PondX) | lookout(PondX) | rest

// What a cadet does next. A Bool here says whether a task is for the second of their two crews.
type Move = give_plan(Map<Bool, Task>) | give_one(Bool, Task) | run_shift

fn Task.order(self, top: Int) -> Text {
  match self {
    :clear(from, to) => line([at(from, top), at(to, top + 1)])
    :lookout(x) => lookout(at(x, top))
    :rest => rest_order
  }
}

type Moves = List<(Bool, Move)> where it.size <= 12

test "once any plan has been given, a trial of nothing has its answer" (moves: Moves) {
  with_server(() => {
    Class { exercise, bo, cy, .. } = start_class(pond)
    expect exercise.allow(100).status() == 204
    var expected = Map<Text, Text>(), shift = 1
    for (is_bo, move) in moves {
      (cadet, top) = if is_bo { (bo, 0) } else { (cy, 2) }
      crews: List<Text> = ["alpha", "bravo", "charlie", "delta"]
      match move {
        :give_plan(given) => {
          orders = given.map((is_second, task) => (crews[top + Int(is_second)], task.order(top)))
          tried = exercise.trial(cadet, plan(orders), shift)
          expect tried.status() == 200
          expect exercise.give_plan(cadet, plan(orders), shift).status() == 204
          expect exercise.trial(cadet, shift: shift).body == tried.body
          for (crew, order) in orders { expected[crew] = order }
        }
        :give_one(is_second, task) => {
          crew = crews[top + Int(is_second)]
          expect exercise.give_order(cadet, crew, task.order(top), shift).status() == 204
          expected[crew] = task.order(top)
        }
        :run_shift => if shift < 4 {
          tried = exercise.trial(cadet, shift: shift)
          exercise.run(shift)
          expect exercise.report().body == tried.json_at("report")
          expected.clear()
          shift += 1
        }
      }

      expect exercise.orders() == by_crew(expected.map((crew, order) => (crew, order)).sorted())
    }
  })
}

// ## Races and faults

test "a plan that races the close is carried out whole, or refused" {
  with_server(() => {
    Class { exercise, bo, .. } = start_class(ridge)
    replies = simulate(only: [], () => {
      tasks.map_index(2, i => {
        if i == 0 { exercise.give_plan(bo, plan(bos_orders())) } else { exercise.close(1) }
      })
    })

    exercise.wait_for(1)
    (given, report) = (replies[0], exercise.report())
    expect given.status() == 204 or is_refused(given, 409, "shift_not_open")
    for (crew, order) in bos_orders() {
      if given.status() == 204 {
        expect report.json_at("crews.{crew}.order") == order
      } else {
        expect report.text_at("crews.{crew}.outcome") == "rested"
      }
    }

    expect exercise.orders() == `{}`
  })
}

test "a plan is taken until the deadline, and not from then on" {
  with_server(() => {
    Class { exercise, bo, .. } = start_class(pond)
    expect exercise.set_deadline(1, from_now(1h)).status() == 204
    wait(59m)
    expect exercise.give_plan(bo, plan(pond_orders())).status() == 204
    wait(1m)
    expect is_refused(exercise.give_plan(bo, plan([("alpha", rest_order)])), 409, "shift_not_open")
    exercise.wait_for(1)
    for (crew, order) in pond_orders() {
      expect exercise.report().json_at("crews.{crew}.order") == order
    }
  })
}

test "whatever fails, plans that are sent at once are each given whole or not at all" {
  with_server(() => {
    Class { exercise, bo, .. } = start_class(pond)
    earlier: List<(Text, Text)> = [("alpha", rest_order), ("bravo", rest_order)]
    expect exercise.give_plan(bo, plan(earlier)).status() == 204

    sent = [pond_orders(), [("bravo", line([at(3)])), ("alpha", lookout(at(4)))]]
    replies = simulate(() => tasks.map_index(2, i => exercise.give_plan(bo, plan(sent[i]))))
    power_loss()
    start([])

    // A plan whose reply was lost may have been given too.
    is_replaced = sent.any(orders => exercise.orders() == by_crew(orders.sorted()))
    is_acknowledged = replies.any(reply => reply.end is :status(204))
    expect is_replaced or (not is_acknowledged and exercise.orders() == by_crew(earlier))
  })
}
