// What the report and the picture show of the fire.
import server/scenarios
import ../main { with_server }
import ../samples { at }
import ./helpers {
  Class, create, lookout, north_break, post_exercise, sign_up, small_map, start_class, start_drill,
  valley,
}

with scenarios

// ## The report

test "two cadets' breaks hold the fire between them" {
  with_server(() => {
    Class { exercise, bo, cy, .. } = start_class()
    expect exercise.order_both_breaks(bo, cy).all(reply => reply.status() == 204)
    exercise.run(1)
    first = exercise.report()
    expect first.json_at("map") == `["#******=S.H","******.=..H","******.=...","*****..=S.H"]`
    expect first.text_at("crews.alpha.outcome") == "finished"
    expect exercise.report(shift: 2).status() == 404

    exercise.run(2)
    last = exercise.report()
    expect last.json_at("map") == `["#######=S.H","######*=..H","######*=...","#####**=S.H"]`
    expect last.int_at("total.homes_saved") == 3 and last.int_at("sectors.north.homes_saved") == 2
    expect exercise.report(shift: 1).body == first.body
  })
}

test "the fire goes round half a break, and drives out a lookout" {
  with_server(() => {
    Class { exercise, bo, cy, .. } = start_class()
    expect exercise.give_order(bo, "alpha", north_break).status() == 204
    exercise.run(1)
    expect exercise.give_order(cy, "bravo", lookout(at(9, 2)), 2).status() == 204
    exercise.run(2)
    report = exercise.report()
    expect report.json_at("map") == `["#######=S*H","######*=**H","######*****","#####***S*H"]`
    expect report.json_at("withdrawals")
      == `[{"crew":"bravo","shift":2,"left":{"x":9,"y":2,"minute":949},"safe":{"x":8,"y":3,"minute":954},"lead_minutes":30}]`
  })
}

test "the fire passes between squares of water that touch only at a corner" {
  (north, middle, lost) = each(("..~H", ".~HH", 5), (".~~H", "~~HH", 0))
  with_server(() => {
    drill = start_drill(small_map([north, middle, "~HHS"], at(0)))
    drill.run(1)
    expect drill.report().int_at("total.homes_lost") == lost
  })
}

test "a cadet gets the same reports as the instructor" {
  with_server(() => {
    Class { exercise, bo, cy, .. } = start_class()
    expect exercise.order_both_breaks(bo, cy).all(reply => reply.status() == 204)
    for latest in 1..=2 {
      exercise.run(latest)
      expect bo.get("{exercise.path}/report").body == exercise.report().body
      for shift in 0..=2 {
        seen = bo.get("{exercise.path}/report?shift={shift}")
        expect seen.status() == if shift <= latest { 200 } else { 404 }
        expect seen.body == exercise.report(shift).body
      }
    }
  })
}

// ## The picture

test "the picture shows each shift's ground, homes and withdrawals" {
  with_server(() => {
    Class { exercise, bo, cy, .. } = start_class()
    expect exercise.give_order(bo, "alpha", lookout(at(6, 0))).status() == 204
    exercise.run(1)
    exercise.run(2)
    (first, last) = (cy.get("{exercise.path}/map.svg?shift=1"), cy.get("{exercise.path}/map.svg"))
    expect last.header("content-type").starts_with("image/svg+xml")
    expect last.body.contains("alpha withdrew in minute 567")

    // The key has one lost home too.
    expect first.body.count("#ffb199") == 1 and last.body.count("#ffb199") == 3
  })
}

test "a title can't put markup in the picture, or make it invalid" {
  with_server(() => {
    ann = sign_up("ann")
    exercise = create(ann, valley("<script>&"))
    expect ann.get("{exercise.path}/map.svg").body.contains("&lt;script&gt;&amp;")
    expect post_exercise(ann, valley(each(`a\u0001`, `a\uffff`))).status() == 400
  })
}
