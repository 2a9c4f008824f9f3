// Trying a shift before it runs. winds.tests has more on trials with other winds.
import tasks
import server/scenarios { Reply, power_loss, start, stored_rows }
import ../main { with_server }
import ../samples { at }
import ./helpers {
  Class, by_crew, create, hamlet, is_invalid, is_refused, line, lookout, plan, rest_order, ridge,
  sign_up, small_map, squares, start_class, start_drill, wind,
}

with scenarios

// ## What a trial finds

fn outcomes(trial: Reply) -> List<Text> {
  ["alpha", "bravo"].map(crew => trial.text_at("report.crews.{crew}.outcome"))
}

test "a trial with no orders shows how the fire would reach each sector's homes" {
  with_server(() => {
    Class { exercise, bo, .. } = start_class(hamlet)
    trial = exercise.trial(bo)
    expect trial.status() == 200 and outcomes(trial) == ["rested", "rested"]
    expect trial.json_at("gaps") == `{}`
    expect squares(trial, "homes_at_risk") == "(3,1) 400, (6,1) 782, (6,3) 782"
    expect squares(trial, "fire_paths.north") == "(0,1) 0, (1,1) 100, (2,1) 200, (3,1) 400"
    expect squares(trial, "fire_paths.south")
      == "(0,1) 0, (1,1) 100, (2,1) 200, (3,2) 341, (4,2) 441, (5,3) 582, (6,3) 782"
    expect exercise.trials_left() == (2, 3)
    expect exercise.trial(bo, `{"orders":null,"winds":null}`).body == trial.body
  })
}

test "a cadet's trial has the other crews follow their real orders" {
  with_server(() => {
    Class { exercise, bo, cy, .. } = start_class(hamlet)
    real = line([at(3, 2), at(3, 3)])
    expect exercise.give_order(cy, "bravo", real).status() == 204

    first = exercise.trial(bo, plan([("alpha", line([at(3, 0), at(3, 1)]))]))
    expect outcomes(first) == ["finished", "finished"]
    expect first.json_at("report.map") == `["**.=.S.","#**H..H","**.=...","*..=S.H"]`
    expect first.json_at("gaps") == `{"alpha":[{"x":3,"y":1,"minute":400}],"bravo":[]}`
    expect squares(first, "homes_at_risk") == "(3,1) 400, (6,1) 800, (6,3) 882"

    // These lines touch only at a corner.
    second = exercise.trial(bo, plan([("alpha", line([at(2, 1), at(2, 0)]))]))
    expect second.json_at("gaps") == `{"alpha":[],"bravo":[]}`
    expect squares(second, "homes_at_risk") == "(3,1) 523, (6,1) 923"
    expect squares(second, "fire_paths.north") == "(0,1) 0, (1,1) 100, (2,2) 241, (3,1) 523"
    expect not second.json_at("fire_paths").contains("south")

    expect bo.get("{exercise.path}/orders").json_at("orders") == by_crew([("bravo", real)])
    expect exercise.report().int_at("shift") == 0
  })
}

test "the instructor tries any crews, and other winds, for that trial alone" {
  with_server(() => {
    Class { exercise, ann, bo, cy } = start_class(hamlet)
    (alpha, bravo) = (line([at(2, 1), at(2, 0)]), line([at(2, 2), at(2, 3)]))
    orders: List<(Text, Text)> = [("alpha", alpha), ("bravo", bravo)]
    calm = exercise.trial(ann, plan(orders))
    expect outcomes(calm) == ["finished", "finished"]
    expect calm.json_at("homes_at_risk") == "[]" and calm.json_at("fire_paths") == `{}`

    windy = exercise.trial(ann, plan(orders, [wind(0, speed: 20)]))
    expect windy.json_at("report.map") == `["*****S.","#**X**H","**=****","****S*H"]`
    expect outcomes(windy) == ["withdrew", "withdrew"]
    expect windy.json_at("report.crews.alpha.walk_back.0") == `{"x":2,"y":1,"minute":56}`
    expect windy.json_at("report.crews.bravo.walk_back.0") == `{"x":2,"y":3,"minute":105}`
    expect squares(windy, "gaps.alpha") == "(2,1) 68, (2,0) 93"
    expect squares(windy, "gaps.bravo") == "(2,3) 118"
    expect squares(windy, "homes_at_risk") == "(3,1) 135, (6,1) 270, (6,3) 287"
    expect ann.get(exercise.path).json_at("winds") == "[]" and exercise.trials_left() == (3, 3)

    expect exercise.give_order(bo, "alpha", alpha).status() == 204
    expect exercise.give_order(cy, "bravo", bravo).status() == 204
    exercise.run(1)
    expect exercise.report().body == calm.json_at("report")
  })
}

test "a later shift's trial starts from the ground and the crews as they are" {
  with_server(() => {
    Class { exercise, ann, bo, cy } = start_class(hamlet)
    expect exercise.give_order(bo, "alpha", line([at(3, 0), at(3, 1)])).status() == 204
    expect exercise.give_order(cy, "bravo", line([at(3, 2), at(3, 3)])).status() == 204
    exercise.run(1)

    (alpha, bravo) = (line([at(4, 1), at(2, 1), at(4, 1)]), line([at(4, 2), at(6, 2), at(6, 3)]))
    trial = exercise.trial(ann, plan([("alpha", alpha), ("bravo", bravo)]), 2)
    expect trial.json_at("report.map") == `["##*=.S.","###X=.H","##*===.","#**=S.H"]`
    expect outcomes(trial) == ["finished", "out_of_time"]
    expect ["alpha", "bravo"].all(crew => trial.int_at("report.crews.{crew}.fatigue") == 2)
    expect squares(trial, "gaps.alpha") == "(3,1) 400"
    expect squares(trial, "gaps.bravo") == "(6,2) 823, (6,3) 1023"
    expect squares(trial, "homes_at_risk") == "(3,1) 400, (6,1) 882"
    expect trial.json_at("fire_paths")
      == `{"north":[{"x":2,"y":1,"minute":200},{"x":3,"y":1,"minute":400}]}`

    expect exercise.trial(ann, plan([], [wind(239)]), 2).status() == 400
    for shift in [1, 3] {
      expect is_refused(exercise.trial(ann, shift: shift), 409, "shift_not_open")
    }
  })
}

test "on the example, a trial shows which lines would hold" {
  with_server(() => {
    ann = sign_up("ann")
    exercise = create(ann, ridge)
    expect exercise.trials_left() == (3, 3)
    [east, west] = [35, 30].map(x => exercise.trial(ann, plan([
      ("alpha", line([at(x, 0), at(x, 14)])),
      ("charlie", line([at(x, 15), at(x, 29)])),
      ("bravo", lookout(at(x + 1, 7))),
      ("delta", lookout(at(x + 1, 22))),
    ]))) else panic("there are two trials")

    expect squares(east, "gaps.alpha") == "(35,8) 1442, (35,13) 1378"
    expect squares(east, "gaps.charlie") == "(35,22) 1530"
    homes = squares(east, "homes_at_risk")
    expect east.int_at("homes_at_risk.size") == 16
    expect homes.starts_with("(33,12) 1262, ") and homes.ends_with(", (41,17) 1866")
    expect west.json_at("gaps") == `{"alpha":[],"charlie":[]}`
    expect west.json_at("homes_at_risk") == "[]"
  })
}

test "a finished line with no gaps can still be crossed where it was already burning" {
  with_server(() => {
    drill = start_drill(small_map(["S..H", "_..H"], at(2, 1)))
    trial = drill.trial(drill.instructor, plan([("a", line([at(2, 0), at(2, 1)]))]))
    expect trial.text_at("report.crews.a.outcome") == "finished"
    expect trial.int_at("report.crews.a.squares_cleared") == 1 and trial.json_at("gaps.a") == "[]"
    expect trial.json_at("report.map") == `["S*=X","_*#X"]`
    expect trial.int_at("report.total.homes_lost") == 2
  })
}

test "a trial changes no stored row but its sector's count" {
  with_server(() => {
    Class { exercise, ann, bo, .. } = start_class(hamlet)
    expect exercise.give_order(bo, "alpha", line([at(4, 0), at(4, 1)])).status() == 204
    body = plan([("alpha", line([at(2, 0), at(2, 1)]))], [wind(0)])
    before = stored_rows()
    expect exercise.trial(ann, body).status() == 200
    expect stored_rows() == before
    expect exercise.trial(bo, body).status() == 200
    expect stored_rows().filter(row => row.table != "trials") == before
  })
}

// ## The allowance

test "the instructor sets the allowance, from 0 to 100, at any time" {
  with_server(() => {
    Class { exercise, bo, .. } = start_class(hamlet)
    refused = bo.put("{exercise.path}/trials", `{"per_shift":5}`)
    expect is_refused(refused, 403, "not_instructor")
    expect exercise.allow(101).status() == 400
    expect exercise.allow(-1).status() == 400
    expect bo.get(exercise.path).int_at("trials_per_shift") == 3
    expect exercise.trials_left() == (3, 3)

    for shift, allowance in [0, 100, 1, 7] {
      expect exercise.close(shift + 1).status() == 202
      expect exercise.allow(allowance).status() == 204
      exercise.wait_for(shift + 1)
      expect bo.get(exercise.path).int_at("trials_per_shift") == allowance
    }

    expect exercise.allow(2).status() == 204
    expect exercise.trials_left() == (2, 2)
  })
}

test "a trial that's refused uses none of the allowance" {
  with_server(() => {
    Class { exercise, bo, .. } = start_class(hamlet)
    expect is_refused(exercise.trial(bo, plan([("bravo", rest_order)])), 403, "not_your_crew")
    for (body, field) in [
      (plan([("zulu", rest_order)]), "orders.zulu"),
      (plan([("alpha", line([at(2, 2)]))]), "orders.alpha.line[0]"),
      (plan([("alpha", line([]))]), "orders.alpha.line"),
      (plan([], [wind(5), wind(5)]), "winds"),
    ] {
      refused = exercise.trial(bo, body)
      expect is_invalid(refused, field)
    }

    di = sign_up("di")
    for (method, rest, body) in [
      ("POST", "shifts/1/trial", `{}`),
      ("PUT", "trials", `{"per_shift":5}`),
    ] {
      refused = di.call(method, "{exercise.path}/{rest}", body)
      expect refused.status() == 404
      expect refused.body == di.call(method, "/exercises/missing/{rest}", body).body
    }

    expect exercise.trials_left() == (3, 3)
  })
}

test "the count is the sector's, through a crowd, a new cadet and a restart" {
  with_server(() => {
    Class { exercise, bo, .. } = start_class(hamlet)
    replies = simulate(only: [], () => tasks.map_index(10, _ => exercise.trial(bo)))
    expect replies.count(reply => reply.status() == 200) == 3
    expect replies.count(reply => is_refused(reply, 409, "no_trials_left")) == 7

    di = sign_up("di")
    expect exercise.assign("north", "di").status() == 204
    power_loss()
    start([])
    expect is_refused(exercise.trial(di), 409, "no_trials_left")
    expect exercise.trial(di, plan([("alpha", line([]))])).status() == 400
    expect exercise.allow(5).status() == 204
    expect exercise.trials_left() == (2, 5)
    expect exercise.allow(1).status() == 204
    expect exercise.trials_left() == (0, 1)
    exercise.run(1)
    expect exercise.trials_left() == (1, 1)
  })
}

test "the instructor's trials aren't limited, even when they command a sector" {
  with_server(() => {
    Class { exercise, ann, cy, .. } = start_class(hamlet)
    expect exercise.allow(0).status() == 204
    expect exercise.assign("north", "ann").status() == 204
    expect is_refused(exercise.trial(cy), 409, "no_trials_left")
    for _ in 0..5 {
      expect exercise.trial(ann, plan([("bravo", rest_order)])).status() == 200
    }

    expect exercise.allow(3).status() == 204
    expect exercise.trials_left() == (3, 3)
  })
}

test "a repeat under one idempotency key gets its answer, and uses no trial" {
  allowance = each(1, 2)
  with_server(() => {
    Class { exercise, ann, bo, .. } = start_class(hamlet)
    repeater = bo.with_header("idempotency-key", "k")
    expect exercise.allow(allowance).status() == 204
    first = exercise.trial(repeater)
    expect first.status() == 200 and exercise.trial(repeater).body == first.body
    expect exercise.trials_left() == (allowance - 1, allowance)

    expect exercise.release(ann, "north").status() == 204
    expect exercise.trial(repeater).status() == 404
  })
}

test "a trial that races the close is never charged to the next shift" {
  with_server(() => {
    Class { exercise, bo, .. } = start_class(hamlet)
    replies = simulate(only: [], () => {
      tasks.map_index(3, i => if i == 1 { exercise.close(1) } else { exercise.trial(bo) })
    })

    exercise.wait_for(1)
    for trial in [replies[0], replies[2]] {
      expect trial.status() == 200 or is_refused(trial, 409, "shift_not_open")
    }

    expect exercise.trials_left() == (3, 3)
  })
}

test "whatever fails, each trial that's answered has been counted" {
  with_server(() => {
    Class { exercise, bo, .. } = start_class(hamlet)
    replies = simulate(() => tasks.map_index(4, _ => exercise.trial(bo)))

    // A trial whose reply was lost may have been counted too.
    used = 3 - exercise.trials_left().0
    expect replies.count(reply => reply.end is :status(200)) <= used
    expect used <= replies.count(reply => reply.end is not :status(400..=499))
  })
}
