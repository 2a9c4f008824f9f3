// Changing the winds to come, for real or in a trial.
import server/scenarios
import ../main { with_server }
import ../samples { at }
import ./helpers {
  Class, hamlet, line, lookout, plan, rest_order, ridge, squares, start_class, wind,
}

with scenarios

test "the instructor can change the winds to come, but not those that have blown" {
  with_server(() => {
    Class { exercise, bo, .. } = start_class()
    expect exercise.change_winds(1, [wind(500), wind(700)]).status() == 204
    exercise.run(1)
    first = exercise.report()
    expect first.text_at("map.0") == "#*******S.H"

    expect exercise.change_winds(1, []).status() == 409
    expect exercise.change_winds(2, [wind(599)]).status() == 400
    expect exercise.change_winds(2, [wind(601), wind(600)]).status() == 400
    expect exercise.change_winds(2, [wind(600, "east")]).status() == 204
    expect bo.get(exercise.path).int_at("winds.size") == 2
    exercise.run(2)
    expect exercise.report().int_at("total.homes_lost") == 0
    expect exercise.report(shift: 1).body == first.body
  })
}

test "a trial's winds replace those to come, and keep the one that was blowing" {
  coming = each(List<Text>(), [wind(240, "south")], [wind(400, speed: 40)])
  with_server(() => {
    Class { exercise, bo, cy, .. } = start_class(hamlet)
    expect exercise.change_winds(1, [wind(200), wind(300, "east")]).status() == 204
    expect exercise.give_order(cy, "bravo", lookout(at(1, 2))).status() == 204
    exercise.run(1)

    alpha = line([at(4, 1), at(4, 0)])
    expect exercise.give_order(bo, "alpha", rest_order, 2).status() == 204
    expect exercise.give_order(cy, "bravo", line([at(5, 2), at(5, 3)]), 2).status() == 204
    as_set = exercise.trial(bo, plan([("alpha", alpha)]), 2)
    what_if = exercise.trial(bo, plan([("alpha", alpha)], coming), 2)
    expect what_if.json_at("report") != as_set.json_at("report")
    expect what_if.int_at("report.withdrawals.0.shift") == 1

    expect exercise.give_order(bo, "alpha", alpha, 2).status() == 204
    expect exercise.change_winds(2, coming).status() == 204
    expect exercise.trial(cy, shift: 2).body == what_if.body
    exercise.run(2)
    expect exercise.report().body == what_if.json_at("report")
  })
}

test "in shift 1, new winds keep the opening one unless they have their own" {
  with_server(() => {
    Class { exercise, ann, .. } = start_class(ridge)
    held = exercise.trial(ann, plan([], winds: []))
    expect held.int_at("report.total.squares_burned") == 281
    expect squares(held, "homes_at_risk").starts_with("(33,12) 1406, ")

    later: List<Text> = [wind(900, "southwest", 20), wind(2_200, "north")]
    expect exercise.trial(ann, plan([], later)).body == exercise.trial(ann).body

    calm = exercise.trial(ann, plan([], [wind(0, speed: 0)]))
    expect calm.int_at("report.total.squares_burned") == 161
    expect squares(calm, "homes_at_risk").starts_with("(34,7) 2441, ")

    expect exercise.change_winds(1, []).status() == 204
    expect ann.get(exercise.path).json_at("winds") == `[{"at":0,"from":"west","speed":8}]`
    exercise.run(1)
    expect exercise.report().body == held.json_at("report")
  })
}

test "an opening wind that stays counts toward the 500" {
  with_server(() => {
    Class { exercise, ann, .. } = start_class(hamlet)
    expect exercise.change_winds(1, [wind(0)]).status() == 204
    for (first, count, is_taken) in [(1, 500, false), (1, 499, true), (0, 500, true)] {
      winds = List.filled_by(count, i => wind(first + i))
      tried = exercise.trial(ann, plan([], winds))
      expect (tried.status(), exercise.change_winds(1, winds).status())
        == if is_taken { (200, 204) } else { (400, 400) }
      expect ann.get(exercise.path).int_at("winds.size") == if is_taken { 500 } else { 1 }
    }
  })
}

test "a wind that would start with a later shift is one of those to come" {
  with_server(() => {
    Class { exercise, ann, .. } = start_class(hamlet)
    expect exercise.change_winds(1, [wind(0), wind(240)]).status() == 204
    exercise.run(1)
    expect exercise.change_winds(2, []).status() == 204
    expect ann.get(exercise.path).json_at("winds") == "[{wind(0)}]"
  })
}
