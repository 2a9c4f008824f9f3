// How a crew's shift ends, and what it's credited with.
import server/scenarios { kill, start }
import ../main { with_server }
import ../samples { at }
import ../scenario { Crew, Sector }
import ./helpers {
  create, line, lookout, rest_order, ridge, sign_up, small_map, squares, start_drill,
}

with scenarios

// ## Finished or overrun

test "a crew is overrun in the shift in which the fire takes the end of its line" {
  with_server(() => {
    drill = start_drill(small_map(["S..", "~~."], at(2, 1), pace: 100, margin: 10))
    first = drill.play(1, line([at(1), at(2)]))
    expect first.json_at("map") == `["S=*","~~#"]` and first.json_at("withdrawals") == "[]"
    expect first.json_at("crews.a.walk_back")
      == `[{"x":1,"y":0,"minute":123},{"x":0,"y":0,"minute":125}]`
    expect first.int_at("crews.a.squares_cleared") == 1 and first.int_at("crews.a.fatigue") == 1
    expect first.text_at("crews.a.outcome") == "overrun"

    // The key has the only mark in the color of a withdrawal.
    expect drill.instructor.get("{drill.path}/map.svg").body.count("#7b1fd1") == 1

    second = drill.play(2, line([at(1), at(2)]))
    expect second.json_at("map") == `["S=#","~~#"]`
    expect second.text_at("crews.a.outcome") == "finished"
    expect second.int_at("crews.a.squares_cleared") == 0

    kill()
    start([])
    expect drill.report(shift: 1).body == first.body
  })
}

test "a crew is overrun if it goes round a hole in the middle of its line" {
  with_server(() => {
    drill = start_drill(small_map(["~~~.~~", "ST_._.", "______"], at(3), pace: 300, margin: 10))
    report = drill.play(1, line([at(1, 1), at(5, 1)]))
    expect report.text_at("map.1") == "S=_*_=" and report.json_at("withdrawals") == "[]"
    expect report.json_at("crews.a.walk_back.0") == `{"x":5,"y":1,"minute":177}`
    expect report.json_at("crews.a.walk_back.7") == `{"x":0,"y":1,"minute":191}`
    expect report.int_at("crews.a.squares_cleared") == 2
    expect report.text_at("crews.a.outcome") == "overrun"
  })
}

test "a crew has finished despite old burns, lost homes and fire off its line" {
  (row, end, burned) = each(("S....", 4, "S===#"), ("S....", 2, "S==*#"), ("S..H.", 4, "S==X#"))
  with_server(() => {
    report =
      start_drill(small_map([row], at(4), pace: 600, margin: 10)).play(1, line([at(1), at(end)]))
    expect report.text_at("map.0") == burned and report.text_at("crews.a.outcome") == "finished"
  })
}

test "a crew that withdrew isn't overrun, though its line burned too" {
  with_server(() => {
    report = start_drill(small_map(["ST._.", "~~.~~"], at(2, 1), pace: 150, margin: 10))
      .play(1, line([at(1), at(4)]))
    expect report.text_at("map.0") == "S=*_." and report.text_at("crews.a.outcome") == "withdrew"
    expect report.int_at("withdrawals.size") == 1
    expect report.json_at("withdrawals.0.left") == `{"x":1,"y":0,"minute":244}`
    expect report.int_at("withdrawals.0.safe.minute") == 246
  })
}

// ## Work left undone

test "a crew that's turned back by a fire that was already burning withdrew" {
  with_server(() => {
    report = start_drill(small_map(["S...H"], at(2))).play(1, line([at(1), at(3)]))
    expect report.text_at("crews.a.outcome") == "withdrew"
    expect report.int_at("crews.a.squares_cleared") == 1
    expect report.json_at("withdrawals")
      == `[{"crew":"a","shift":1,"left":{"x":1,"y":0,"minute":15},"safe":{"x":0,"y":0,"minute":17},"lead_minutes":null}]`
  })
}

test "a crew that's kept in by a fire that was already burning is held back" {
  with_server(() => {
    report = start_drill(small_map(["S...H"], at(2))).play(1, line([at(3)]))
    expect report.text_at("crews.a.outcome") == "held_back"
    expect report.json_at("withdrawals") == "[]"
  })
}

test "a square that the land alone cuts off is out of reach" {
  with_server(() => {
    report = start_drill(small_map(["S.~.."], at(4))).play(1, line([at(1), at(3)]))
    expect report.text_at("crews.a.outcome") == "out_of_reach"
    expect report.int_at("crews.a.squares_cleared") == 1 and report.json_at("withdrawals") == "[]"
  })
}

test "a lookout that starts back early to get round the first fire withdrew" {
  with_server(() => {
    report = start_drill(small_map(["S._", "___"], at(1))).play(1, lookout(at(2)))
    expect report.text_at("crews.a.outcome") == "withdrew"
    expect report.json_at("withdrawals.0.left") == `{"x":2,"y":0,"minute":712}`
    expect report.json_at("withdrawals.0.safe") == `{"x":0,"y":0,"minute":720}`
  })
}

test "a lookout whom the fire sends home early, the long way, is in the report" {
  with_server(() => {
    ann = sign_up("ann")
    exercise = create(ann, ridge)
    expect exercise.assign("north", "ann").status() == 204
    expect exercise.give_order(ann, "bravo", lookout(at(17, 2))).status() == 204
    exercise.run(1)
    report = exercise.report()
    expect report.text_at("crews.bravo.outcome") == "withdrew"
    expect report.json_at("withdrawals.0.left") == `{"x":17,"y":2,"minute":633}`
    expect report.int_at("withdrawals.0.safe.minute") == 720
  })
}

test "time that's lost on the way out round the fire isn't a withdrawal" {
  (shift_minutes, outcome, cleared) = each((47, "out_of_time", 0), (50, "finished", 1))
  with_server(() => {
    drill = start_drill(small_map(["S._TS", "___~~"], at(1), shift_minutes))
    report = drill.play(1, line([at(3)]))
    expect report.text_at("crews.a.outcome") == outcome and report.json_at("withdrawals") == "[]"
    expect report.int_at("crews.a.squares_cleared") == cleared
    expect squares(report, "crews.a.walk_back")
      == "(3,0) {shift_minutes - 2}, (4,0) {shift_minutes}"
  })
}

test "of two equally quick walks, a crew may take the one nearer the fire" {
  with_server(() => {
    drill = start_drill(small_map(["S~", "..", "_~", ".~", "S~"], at(1, 1), shift_minutes: 70))
    report = drill.play(1, lookout(at(0, 2)))
    expect squares(report, "crews.a.walk_back") == "(0,2) 65, (0,1) 68, (0,0) 70"
    expect report.text_at("crews.a.outcome") == "withdrew"
    expect report.int_at("withdrawals.0.lead_minutes") == 30
  })
}

test "that same walk isn't a withdrawal if the fire is beside the other one" {
  with_server(() => {
    var scenario = small_map(["S~", ".~", "_~", "..", "S~"], at(1, 3), shift_minutes: 70)
    scenario.sectors[0].crews[0].start = at(0, 4)
    report = start_drill(scenario).play(1, lookout(at(0, 2)))
    expect squares(report, "crews.a.walk_back") == "(0,2) 65, (0,1) 68, (0,0) 70"
    expect report.text_at("crews.a.outcome") == "out_of_time"
    expect report.json_at("withdrawals") == "[]"
  })
}

test "a crew stops at the first square of its line that it can't safely reach" {
  (from, to, outcome, cleared) = each((1, 9, "held_back", 0), (9, 1, "withdrew", 7))
  with_server(() => {
    drill = start_drill(small_map(["..........S"], at(0), margin: 90))
    report = drill.play(1, line([at(from), at(to)]))
    expect report.text_at("crews.a.outcome") == outcome
    expect report.int_at("crews.a.squares_cleared") == cleared
  })
}

// ## Working together

test "a square counts for each crew that's on it as it's finished, and once in all" {
  is_fast_first = each(true, false)
  (slow_line, counts) = each(([at(1), at(10)], [10, 10]), ([at(10), at(1)], [9, 1]))
  with_server(() => {
    var scenario = small_map(["S..........~."], at(12))
    fast = Crew { name: "a", pace: 900, start: at(0) }
    slow = Crew { name: "b", pace: 100, start: at(0) }
    scenario.sectors[0].crews = if is_fast_first { [fast, slow] } else { [slow, fast] }
    drill = start_drill(scenario)
    expect drill.give_order(drill.instructor, "b", line(slow_line)).status() == 204
    report = drill.play(1, line([at(1), at(10)]))
    expect ["a", "b"].map(crew => report.int_at("crews.{crew}.squares_cleared")) == counts
    expect report.int_at("sectors.all.squares_cleared") == 10
    expect report.int_at("total.squares_cleared") == 10
  })
}

test "a lookout watches for another sector's crew" {
  (neighbors_order, minute) = each((lookout(at(2)), 64), (rest_order, 123))
  with_server(() => {
    var scenario = small_map(["S._~."], at(4))
    (a, b) =
      (Crew { name: "a", pace: 100, start: at(0) }, Crew { name: "b", pace: 100, start: at(0) })
    scenario.sectors = [
      Sector { name: "west", northwest: at(0), southeast: at(1), crews: [a] },
      Sector { name: "east", northwest: at(2), southeast: at(4), crews: [b] },
    ]

    (drill, bo) = (start_drill(scenario), sign_up("bo"))
    expect drill.assign("east", "bo").status() == 204
    expect drill.give_order(bo, "b", neighbors_order).status() == 204
    report = drill.play(1, line([at(1)]))
    expect report.text_at("crews.a.outcome") == "finished"
    expect report.int_at("crews.a.walk_back.0.minute") == minute
  })
}
