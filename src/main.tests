// Runs the real server on a simulated network, disk and clock. The tests here cover every route,
// and those on one subject are in scenes/.
import json
import server/access_test { Customer }
import server/request_search
import server/scenarios { anonymous, day }
import server/two_worlds
import ./samples { at }
import ./terrain { Compass }
import ./scenes/helpers {
  Exercise, create, from_now, lookout, north_break, plan, post_exercise, rest_order, sign_up,
  valley, wind,
}

pub fn with_server(scene: fn()) { scenarios.run(main, scene) }

pub const academy_key = "juniper-ridge-academy"

pub fn with_keyed_server(scene: fn()) {
  scenarios.run(main, settings: ["INSTRUCTOR_KEY={academy_key}"], scene)
}

pub fn with_stopped_server(scene: fn()) {
  scenarios.run(main, autostart: false, settings: ["DATA=data", "PORT=8090"], scene)
}

// ## Tests that find every route by themselves

fn set_up_class(name: Str) -> Customer {
  (instructor, cadet, spare) = (sign_up(name), sign_up("{name}-1"), sign_up("{name}-2"))
  heights = json.encode(List.filled(4, List.filled(11, 0)))
  winds = Compass.all.map(from => wind(900 + Int(from), from.name)).join(",")
  extras = "\"heights\": {heights}, \"winds\": [{winds}], \"fires\""
  setup = valley(name).replace(`"fires"`, extras).replace("alpha", name)
  exercise = create(instructor, setup)
  expect exercise.assign("north", "{name}-1").status() == 204
  expect exercise.assign("south", "{name}-2").status() == 204
  expect exercise.give_order(cadet, name, north_break).status() == 204
  exercise.run(1)
  expect exercise.change_winds(2, [wind(800)]).status() == 204
  expect exercise.set_deadline(2, from_now(day)).status() == 204
  for order in [rest_order, lookout(at(9, 0)), north_break] {
    expect exercise.give_order(cadet, name, order, 2).status() == 204
  }

  expect exercise.trial(cadet, plan([(name, north_break)]), 2).status() == 200
  expect exercise.give_plan(cadet, plan([(name, north_break)]), 2).status() == 204
  Customer {
    people: [instructor, cadet],
    refused: [
      (cadet, "DELETE /exercises/:id"),
      (cadet, "PUT /exercises/:id/sectors/*"),
      (cadet, "POST /exercises/:id/shifts/:shift/close"),
      (cadet, "PUT /exercises/:id/shifts/:shift/winds"),
      (cadet, "PUT /exercises/:id/shifts/:shift/deadline"),
      (cadet, "PUT /exercises/:id/trials"),
    ],
    leavers: [(spare, instructor.new_request("DELETE", "{exercise.path}/sectors/south/cadet", ""))],
  }
}

test "each route keeps classes apart" with scenarios {
  set_time_limit(5m)

  // Members don't belong to a class, so an instructor may give a sector to any of them.
  any_member = "PUT /exercises/:id/sectors/:sector/cadet"
  access_test.run(with_server, set_up_class, [:shared_input(any_member, "name")])
}

test "no sequence of requests breaks a rule" (seed: request_search.Seed) with scenarios {
  request_search.run(with_server, seed, set_up_class)
}

test "nobody outside can tell that Ann has an exercise" with scenarios {
  set_time_limit(10m)

  // On POST /login, the test has Bo try each word of the scene, until he's in with Ann's password.
  // It can't make up a plan, so an outsider sends those in the next test.
  except = ["POST /login", "PUT /exercises/:id/shifts/:shift/orders"]
  two_worlds.run(with_server, except: except, scene: worlds => {
    (ann, bo) = (sign_up("ann"), sign_up("bo"))
    _ = worlds.secretly(
      owner: ann,
      outsiders: [bo, anonymous()],
      () => post_exercise(ann, valley("Secret")),
    )
  })
}

// Each write on an exercise, as its method, the rest of its path and a body that would work.
fn writes_in(shift: Int) -> List<(Text, Text, Text)> {
  [
    ("PUT", "/shifts/{shift}/orders/alpha", rest_order),
    ("PUT", "/shifts/{shift}/orders/bravo", north_break),
    ("PUT", "/shifts/{shift}/orders", plan([("alpha", rest_order)])),
    ("PUT", "/shifts/{shift}/winds", `{"winds":[]}`),
    ("PUT", "/shifts/{shift}/deadline", `{"at":null}`),
    ("POST", "/shifts/{shift}/close", ""),
    ("POST", "/shifts/{shift}/trial", `{}`),
    ("PUT", "/trials", `{"per_shift":5}`),
    ("PUT", "/sectors/south/cadet", `{"name":"cy"}`),
    ("DELETE", "/sectors/north/cadet", ""),
    ("DELETE", "/sectors/south/cadet", ""),
    ("DELETE", "", ""),
  ]
}

test "nobody outside can tell that an exercise has cadets, orders and shifts" with scenarios {
  set_time_limit(10m)

  // With this much to try, the writes that the test makes up overflow the runner, so Cy sends them.
  except = [
    "POST /join",
    "POST /login",
    "POST /logout",
    "DELETE /me",
    "POST /exercises",
    "DELETE /exercises/:id",
    "PUT /exercises/:id/sectors/:sector/cadet",
    "DELETE /exercises/:id/sectors/:sector/cadet",
    "PUT /exercises/:id/shifts/:shift/orders/:crew",
    "PUT /exercises/:id/shifts/:shift/orders",
    "PUT /exercises/:id/shifts/:shift/winds",
    "PUT /exercises/:id/shifts/:shift/deadline",
    "POST /exercises/:id/shifts/:shift/close",
    "POST /exercises/:id/shifts/:shift/trial",
    "PUT /exercises/:id/trials",
  ]

  two_worlds.run(with_server, except: except, scene: worlds => {
    (ann, bo, cy) = (sign_up("ann"), sign_up("bo"), sign_up("cy"))
    secret = worlds.secretly(owner: ann, outsiders: [cy, anonymous()], () => {
      created = post_exercise(ann, valley("Secret"))
      exercise = Exercise(ann, created)
      expect exercise.assign("north", "bo").status() == 204
      expect exercise.assign("south", "cy").status() == 204
      expect exercise.give_order(bo, "alpha", north_break).status() == 204
      exercise.run(1)
      expect exercise.release(ann, "south").status() == 204
      expect exercise.give_order(bo, "alpha", rest_order, 2).status() == 204
      expect exercise.trial(bo, shift: 2).status() == 200
      expect exercise.change_winds(2, [wind(600)]).status() == 204
      expect exercise.set_deadline(2, from_now(day)).status() == 204
      created
    })

    hidden = Exercise(ann, secret)
    for shift in 1..=3 {
      for (method, rest, body) in writes_in(shift) { _ = cy.call(method, hidden.path + rest, body) }
    }

    // Cy runs an exercise like it, with the same cadet, and its rows come next in each table.
    own = create(cy, valley("Mine"))
    expect own.assign("north", "bo").status() == 204
    own.run(1)

    // The escape check is all numbers, so only this test would notice one from the wrong exercise.
    for each in [hidden.path, own.path] {
      worlds.also_get([
        "{each}/escape?x=9&y=0",
        "{each}/escape?x=11&y=0",
        "{each}/report?shift=1",
        "{each}/report?shift=2",
      ])
    }
  })
}
