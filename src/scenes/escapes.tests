// The escape check, and the burned ground that can be walked on.
import json
import server/scenarios { start }
import ../main { with_server }
import ../samples { at }
import ./helpers {
  Class, line, lookout, ridge, small_map, squares, start_class, start_drill, valley, wind,
}

with scenarios

// ## The escape check

test "the escape check gives the minute when a crew would have to leave" {
  with_server(() => {
    Class { exercise, bo, cy, .. } = start_class()
    check = cy.get("{exercise.path}/escape?x=6&y=0")
    expect check.int_at("fire_arrives") == 600 and check.int_at("leave_by") == 567
    expect check.int_at("lead_minutes") == 30
    expect check.json_at("walk.2") == `{"x":8,"y":0,"minute":572}`
    expect cy.get("{exercise.path}/escape?x=0&y=0").json_at("leave_by") == "null"
    expect cy.get("{exercise.path}/escape?x=11&y=0").status() == 400

    expect exercise.give_order(bo, "alpha", lookout(at(6, 0))).status() == 204
    exercise.run(1)
    expect exercise.report().json_at("crews.alpha.walk_back") == check.json_at("walk")
    exercise.run(2)
    expect cy.get("{exercise.path}/escape?x=9&y=0").status() == 409
  })
}

test "the escape check knows the slopes, fires, winds and cleared squares" {
  with_server(() => {
    heights = json.encode(List.filled(4, List.filled_by(11, x => if x == 0 { 0 } else { 25 })))
    extras = "\"heights\": {heights}, \"winds\": [{wind(50)}], \"fires\": [\{\"x\": 0, \"y\": 3}, "
    Class { exercise, ann, bo, cy } = start_class(valley("Ridge").replace(`"fires": [`, extras))

    // The climb halves the first square's 100 minutes, and the wind then halves each of the others.
    for y in [0, 3] {
      expect ann.get("{exercise.path}/escape?x=1&y={y}").int_at("fire_arrives") == 50
      expect ann.get("{exercise.path}/escape?x=7&y={y}").int_at("fire_arrives") == 350
    }

    expect exercise.order_both_breaks(bo, cy).all(reply => reply.status() == 204)
    exercise.run(1)
    check = ann.get("{exercise.path}/escape?x=9&y=0")
    expect check.json_at("fire_arrives") == "null" and check.int_at("leave_by") == 1_198

    // Unfought, it would have got to the middle home in minute 570, and in calm air to none.
    expect exercise.report().int_at("total.homes_saved_by_crews") == 1
  })
}

// ## Hot and cold ground

test "neither an escape route nor a crew crosses the fire's front" {
  with_server(() => {
    drill = start_drill(small_map(["S.T"], at(1), shift_minutes: 120))
    drill.run(1)
    expect drill.instructor.get("{drill.path}/escape?x=2&y=0").body
      == `{"shift":2,"fire_arrives":250,"leave_by":null,"lead_minutes":null,"walk":[]}`

    report = drill.play(2, line([at(2)]))
    expect report.text_at("map.0") == "S#T" and report.int_at("crews.a.squares_cleared") == 0
    expect report.int_at("crews.a.track.size") == 1
    expect report.text_at("crews.a.outcome") == "held_back"
  })
}

test "fuel at a corner keeps burned ground hot" {
  with_server(() => {
    drill = start_drill(small_map(["S._.", "~~.~"], at(1), shift_minutes: 120))
    drill.run(1)
    report = drill.play(2, lookout(at(2)))
    expect report.int_at("crews.a.track.size") == 1
    expect report.text_at("crews.a.outcome") == "held_back"
  })
}

test "a crew crosses ground that has burned out" {
  with_server(() => {
    drill = start_drill(small_map(["S.._."], at(1), shift_minutes: 240))
    drill.run(1)
    report = drill.play(2, line([at(4)]))
    expect report.text_at("map.0") == "S##_=" and report.text_at("crews.a.outcome") == "finished"
  })
}

test "burned ground goes cold once the fuel beside it has been cleared" {
  with_server(() => {
    var scenario = small_map(["S.TS"], at(1), shift_minutes: 120)
    scenario.sectors[0].crews[0].start = at(3)
    drill = start_drill(scenario)
    expect drill.play(1, line([at(2)])).text_at("map.0") == "S#=S"

    report = drill.play(2, lookout(at(0)))
    expect squares(report, "crews.a.track") == "(3,0) 120, (2,0) 124, (1,0) 127, (0,0) 129"
    expect report.text_at("crews.a.outcome") == "out_of_time"
  })
}

test "on the example, a square that the front has cut off has no way out" {
  with_server(() => {
    Class { exercise, bo, .. } = start_class(ridge)
    exercise.run(1)
    exercise.run(2)
    cut_off = bo.get("{exercise.path}/escape?x=0&y=0")
    expect cut_off.int_at("fire_arrives") == 2_581 and cut_off.json_at("leave_by") == "null"
    ahead = bo.get("{exercise.path}/escape?x=40&y=12")
    expect ahead.int_at("fire_arrives") == 1_634 and ahead.int_at("leave_by") == 1_601
  })
}
