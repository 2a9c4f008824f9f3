// How a crew's shift ends, and what it's credited with.
import server/scenarios { kill, start }
import ../main { with_server }
import ../samples { at }
import ../scenario { Crew }
import ./helpers { create, line, lookout, ridge, sign_up, small_map, start_drill }

with scenarios

// ## Finished or overrun

test "a crew is overrun in the shift in which the fire takes the end of its line" {
  with_server(() => {
    drill = start_drill(small_map(["S..", "~~."], at(2, 1), pace: 100, margin: 10))
    first = drill.play(1, line([at(1), at(2)]))
    expect first.json_at("map") == `["S=*","~~#"]` and first.json_at("withdrawals") == "[]"
    expect first.json_at("crews.a.walk_back")
      == `[{"x":1,"y":0,"minute":123},{"x":0,"y":0,"minute":125}]`
    expect first.int_at("crews.a.squares_cleared") == 1 and first.int_at("crews.a.fatigue") == 1
    expect first.text_at("crews.a.outcome") == "overrun"

    // The key has the only mark in the color of a withdrawal.
    expect drill.instructor.get("{drill.path}/map.svg").body.count("#7b1fd1") == 1

    second = drill.play(2, line([at(1), at(2)]))
    expect second.json_at("map") == `["S=#","~~#"]`
    expect second.text_at("crews.a.outcome") == "finished"
    expect second.int_at("crews.a.squares_cleared") == 0

    kill()
    start([])
    expect drill.report(shift: 1).body == first.body
  })
}

test "a crew is overrun if it goes round a hole in the middle of its line" {
  with_server(() => {
    drill = start_drill(small_map(["~~~.~~", "ST_._.", "______"], at(3), pace: 300, margin: 10))
    report = drill.play(1, line([at(1, 1), at(5, 1)]))
    expect report.text_at("map.1") == "S=_*_=" and report.json_at("withdrawals") == "[]"
    expect report.json_at("crews.a.walk_back.0") == `{"x":5,"y":1,"minute":177}`
    expect report.json_at("crews.a.walk_back.7") == `{"x":0,"y":1,"minute":191}`
    expect report.int_at("crews.a.squares_cleared") == 2
    expect report.text_at("crews.a.outcome") == "overrun"
  })
}

test "a crew has finished despite old burns, lost homes and fire off its line" {
  (row, end, burned) = each(("S....", 4, "S===#"), ("S....", 2, "S==*#"), ("S..H.", 4, "S==X#"))
  with_server(() => {
    report =
      start_drill(small_map([row], at(4), pace: 600, margin: 10)).play(1, line([at(1), at(end)]))
    expect report.text_at("map.0") == burned and report.text_at("crews.a.outcome") == "finished"
  })
}

test "a crew that withdrew isn't overrun, though its line burned too" {
  with_server(() => {
    report = start_drill(small_map(["ST._.", "~~.~~"], at(2, 1), pace: 150, margin: 10))
      .play(1, line([at(1), at(4)]))
    expect report.text_at("map.0") == "S=*_." and report.text_at("crews.a.outcome") == "withdrew"
    expect report.int_at("withdrawals.size") == 1
    expect report.json_at("withdrawals.0.left") == `{"x":1,"y":0,"minute":244}`
    expect report.int_at("withdrawals.0.safe.minute") == 246
  })
}

// ## Work left undone

test "a crew that's turned back by a fire that was already burning withdrew" {
  with_server(() => {
    report = start_drill(small_map(["S...H"], at(2))).play(1, line([at(1), at(3)]))
    expect report.text_at("crews.a.outcome") == "withdrew"
    expect report.int_at("crews.a.squares_cleared") == 1
    expect report.json_at("withdrawals")
      == `[{"crew":"a","shift":1,"left":{"x":1,"y":0,"minute":15},"safe":{"x":0,"y":0,"minute":17},"lead_minutes":null}]`
  })
}

test "a crew that's kept in by a fire that was already burning is held back" {
  with_server(() => {
    report = start_drill(small_map(["S...H"], at(2))).play(1, line([at(3)]))
    expect report.text_at("crews.a.outcome") == "held_back"
    expect report.json_at("withdrawals") == "[]"
  })
}

test "a square that the land alone cuts off is out of reach" {
  with_server(() => {
    report = start_drill(small_map(["S.~.."], at(4))).play(1, line([at(1), at(3)]))
    expect report.text_at("crews.a.outcome") == "out_of_reach"
    expect report.int_at("crews.a.squares_cleared") == 1 and report.json_at("withdrawals") == "[]"
  })
}

test "a lookout that starts back early to get round the first fire withdrew" {
  with_server(() => {
    report = start_drill(small_map(["S._", "___"], at(1))).play(1, lookout(at(2)))
    expect report.text_at("crews.a.outcome") == "withdrew"
    expect report.json_at("withdrawals.0.left") == `{"x":2,"y":0,"minute":712}`
    expect report.json_at("withdrawals.0.safe") == `{"x":0,"y":0,"minute":720}`
  })
}

test "a lookout whom the fire sends home early, the long way, is in the report" {
  with_server(() => {
    ann = sign_up("ann")
    exercise = create(ann, ridge)
    expect exercise.assign("north", "ann").status() == 204
    expect exercise.give_order(ann, "bravo", lookout(at(17, 2))).status() == 204
    exercise.run(1)
    report = exercise.report()
    expect report.text_at("crews.bravo.outcome") == "withdrew"
    expect report.json_at("withdrawals.0.left") == `{"x":17,"y":2,"minute":633}`
    expect report.int_at("withdrawals.0.safe.minute") == 720
  })
}

// ## Working together

test "a square counts for each crew that's on it as it's finished, and once in all" {
  is_fast_first = each(true, false)
  (slow_line, counts) = each(([at(1), at(10)], [10, 10]), ([at(10), at(1)], [9, 1]))
  with_server(() => {
    var scenario = small_map(["S..........~."], at(12))
    fast = Crew { name: "a", pace: 900, start: at(0) }
    slow = Crew { name: "b", pace: 100, start: at(0) }
    scenario.sectors[0].crews = if is_fast_first { [fast, slow] } else { [slow, fast] }
    drill = start_drill(scenario)
    expect drill.give_order(drill.instructor, "b", line(slow_line)).status() == 204
    report = drill.play(1, line([at(1), at(10)]))
    expect ["a", "b"].map(crew => report.int_at("crews.{crew}.squares_cleared")) == counts
    expect report.int_at("sectors.all.squares_cleared") == 10
    expect report.int_at("total.squares_cleared") == 10
  })
}
