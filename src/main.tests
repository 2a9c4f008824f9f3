// These tests run the real server on a simulated network, disk and clock.
import json
import shlex
import server/access_test { Customer }
import server/request_search
import server/scenarios {
  Checkpoint, TestClient, anonymous, count_writes_containing, day, fill_in_path, kill, run_command,
  send_sigterm, served_routes, start, stored_rows,
}
import server/two_worlds
import ./fire { Wind }
import ./samples { at }
import ./terrain { Compass }
import ./scenes/helpers {
  Class, Exercise, create, from_now, is_refused, lookout, north_break, plan, post_exercise,
  rest_order, ridge, sign_up, start_class, valley, wind,
}

pub fn with_server(scene: fn()) { scenarios.run(main, scene) }

// ## The instructors' key

const academy_key = "juniper-ridge-academy"

fn with_keyed_server(scene: fn()) {
  scenarios.run(main, settings: ["INSTRUCTOR_KEY={academy_key}"], scene)
}

fn with_key(client: TestClient, key: Str = academy_key) -> TestClient {
  client.with_header("Instructor-Key", key)
}

test "while a key is set, it takes the key and a token to create an exercise" with scenarios {
  with_keyed_server(() => {
    (ann, bo) = (sign_up("ann"), sign_up("bo"))
    expect is_refused(post_exercise(bo, ridge), 403, "not_approved")
    expect is_refused(
      post_exercise(with_key(bo, "juniper-ridge-academ"), ridge),
      403,
      "not_approved",
    )
    expect is_refused(
      post_exercise(with_key(bo, "JUNIPER-RIDGE-ACADEMY"), ridge),
      403,
      "not_approved",
    )
    expect bo.get("/exercises").int_at("exercises.size") == 0
    expect post_exercise(with_key(anonymous()), ridge).status() == 401
    expect post_exercise(anonymous(), ridge).status() == 401

    created = post_exercise(with_key(ann), ridge)
    expect created.status() == 201
    exercise = Exercise(ann, created)
    expect with_key(bo).get(exercise.path).status() == 404
    expect with_key(bo).delete(exercise.path).status() == 404

    start(["INSTRUCTOR_KEY=another-key-for-the-academy"])
    expect exercise.close(1).status() == 202
    expect is_refused(post_exercise(with_key(ann), ridge), 403, "not_approved")
  })
}

test "with no key set, anyone creates an exercise, and keeps it once one is" with scenarios {
  with_server(() => {
    Class { exercise, ann, bo, cy } = start_class()
    for client in [bo, with_key(bo), with_key(bo, "")] {
      expect post_exercise(client, ridge).status() == 201
    }

    start(["INSTRUCTOR_KEY={academy_key}"])
    expect bo.get("/exercises").int_at("exercises.size") == 4
    expect exercise.order_both_breaks(bo, cy).all(reply => reply.status() == 204)
    exercise.run(1)
    expect is_refused(post_exercise(ann, ridge), 403, "not_approved")
  })
}

test "a header that's sent twice isn't the key, and is ignored if none is set" with scenarios {
  with_server(() => {
    // A TestClient sends only the last of two headers with one name.
    token = anonymous().post("/join", "name=ann&password=ann+password", :form).text_at("token")
    body = valley("Ridge")
    request = [
      "POST /exercises HTTP/1.1",
      "Host: 127.0.0.1",
      "Authorization: Bearer {token}",
      "Instructor-Key: guess",
      "Instructor-Key: {academy_key}",
      "Content-Type: application/json",
      "Content-Length: {body.size}",
      "",
      body,
    ].join("\r\n")

    expect scenarios.write("unset", request, 5s)[0].status() == 201
    start(["INSTRUCTOR_KEY={academy_key}"])
    expect is_refused(scenarios.write("set", request, 5s)[0], 403, "not_approved")
  })
}

test "a repeat of a request that made an exercise needs the key too" with scenarios {
  with_keyed_server(() => {
    ann = sign_up("ann").with_header("idempotency-key", "k")
    expect is_refused(post_exercise(ann, ridge), 403, "not_approved")
    id = post_exercise(with_key(ann), ridge).text_at("id")
    expect is_refused(post_exercise(ann, ridge), 403, "not_approved")
      and post_exercise(with_key(ann), ridge).text_at("id") == id
  })
}

test "the key is in no reply, log or saved data" with scenarios {
  with_keyed_server(() => {
    ann = sign_up("ann").with_header("idempotency-key", "k")
    replies = [
      post_exercise(with_key(anonymous()), ridge),
      post_exercise(ann, ridge),
      post_exercise(with_key(ann, "{academy_key}!"), ridge),
      post_exercise(with_key(ann), "\{}"),
      post_exercise(with_key(ann), valley("Secret valley")),
      with_key(ann).get("/exercises"),
    ]

    expect replies.map(reply => reply.status()) == [401, 403, 403, 400, 201, 200]
    expect not replies.any(reply => reply.contains(academy_key))
    send_sigterm()
    whole_scene = Checkpoint {}
    expect whole_scene.places_reached(academy_key).is_empty()
    expect count_writes_containing(academy_key) == 0

    // The same searches find what is logged and saved.
    expect whole_scene.places_reached("POST /exercises").has(:log)
    expect count_writes_containing("Secret valley") > 0
  })
}

test "the service won't start with a key of under 16 characters, or touch its data" with scenarios {
  short = each("", "fifteen-letters", "é".repeat(15))
  with_stopped_server(() => {
    refused = run_command("INSTRUCTOR_KEY={short}")
    expect refused.exit_code == 2 and count_writes_containing("") == 0
    expect refused.stderr.contains("INSTRUCTOR_KEY: must have at least 16 characters")
    expect short.is_empty() or not refused.stderr.contains(short)

    key = each("just-16-letters!", "é".repeat(16))
    start(["INSTRUCTOR_KEY={key}"])
    expect post_exercise(with_key(sign_up("ann"), key), ridge).status() == 201
    expect count_writes_containing("") > 0
  })
}

fn with_stopped_server(scene: fn()) {
  scenarios.run(main, autostart: false, settings: ["DATA=data", "PORT=8090"], scene)
}

// Expects the service not to start with this key, which has "juniper" in it, and to say why.
fn check_refused(key: Str, reason: Str) {
  refused = scenarios.start_command("INSTRUCTOR_KEY={shlex.quote(key)}")
  expect refused.wait_for_exit(1m) == 2 and refused.stderr().contains("INSTRUCTOR_KEY: {reason}")
  expect not refused.stderr().contains("juniper") and not refused.stdout().contains("juniper")
}

const blank_at_an_end = "can't begin or end with a space or a tab"
const has_a_control = "can't have a control character"

test "the service won't start with a key that no header could carry" with scenarios {
  with_stopped_server(() => {
    for key in ["{academy_key} ", "{academy_key}\t", " {academy_key}"] {
      check_refused(key, blank_at_an_end)
    }

    for key in ["{academy_key}\r", "{academy_key}\n", "juniper-ridge\racademy"] {
      check_refused(key, has_a_control)
    }

    expect count_writes_containing("") == 0
    start(["INSTRUCTOR_KEY=juniper ridge academy"])
    expect post_exercise(with_key(sign_up("ann"), "juniper ridge academy"), ridge).status() == 201
  })
}

test "any key is either refused at the start, or lets an instructor in" with scenarios {
  set_time_limit(120s)

  cut = each(0, 13, academy_key.size)
  with_stopped_server(() => {
    start([])
    ann = sign_up("ann")
    kill()

    // No variable can hold a NUL.
    for code in List.filled_by(0xa1, i => i + 1) + [0xff, 0x2028, 0x3000, 0x1f525] {
      extra = Char.of(u32(code)) else panic("it's a character")
      key = "{academy_key[..cut]}{extra}{academy_key[cut..]}"
      if extra is ' ' | '\t' and cut != 13 {
        check_refused(key, blank_at_an_end)
      } else if code is 1..=8 | 10..=31 | 0x7f..=0x9f {
        check_refused(key, has_a_control)
      } else {
        start(["INSTRUCTOR_KEY={key}"])
        created = post_exercise(with_key(ann, key), valley("Ridge"))
        expect created.status() == 201
        expect ann.delete(Exercise(ann, created).path).status() == 204
        kill()
      }
    }
  })
}

// Every way to cut the key short, change one character of it or add to it.
fn near_misses() -> List<Text> {
  var misses: List<Text> = ["{academy_key}, {academy_key}", "Bearer {academy_key}", "é".repeat(21)]
  for i in 0..academy_key.size {
    (head, tail) = (academy_key[..i], academy_key[i + 1..])
    misses.append([head, tail, "{head}X{tail}", "{academy_key}{academy_key[..i + 1]}"])
  }

  misses
}

test "no route makes an exercise for a member who doesn't have exactly the key" with scenarios {
  with_keyed_server(() => {
    (ann, bo) = (sign_up("ann"), sign_up("bo"))
    exercise = Exercise(ann, post_exercise(with_key(ann), ridge))
    expect exercise.assign("north", "bo").status() == 204

    for (method, pattern) in served_routes() {
      if pattern is "/logout" | "/me" { continue }  // These would end Bo's session.
      for path in fill_in_path(pattern, [exercise.id]) {
        for client in [bo] + near_misses().map(miss => with_key(bo, miss)) {
          _ = client.call(method, path, if method == "GET" { "" } else { valley("Mine") })
        }
      }

      expect stored_rows("exercises").size == 1
    }

    expect post_exercise(with_key(bo), ridge).status() == 201
    expect stored_rows("exercises").size == 2
  })
}

// ## Tests that find every route by themselves

fn set_up_class(name: Str) -> Customer {
  (instructor, cadet, spare) = (sign_up(name), sign_up("{name}-1"), sign_up("{name}-2"))
  heights = json.encode(List.filled(4, List.filled(11, 0)))
  winds = Compass.all.map(from => Wind { at: 900 + Int(from), from, speed: 10 })
  extras = "\"heights\": {heights}, \"winds\": {json.encode(winds)}, \"fires\""
  setup = valley(name).replace(`"fires"`, extras).replace("alpha", name)
  exercise = create(instructor, setup)
  expect exercise.assign("north", "{name}-1").status() == 204
  expect exercise.assign("south", "{name}-2").status() == 204
  expect exercise.give_order(cadet, name, north_break).status() == 204
  exercise.run(1)
  expect exercise.change_winds(2, [wind(800)]).status() == 204
  expect exercise.set_deadline(2, from_now(day)).status() == 204
  for order in [rest_order, lookout(at(9, 0)), north_break] {
    expect exercise.give_order(cadet, name, order, 2).status() == 204
  }

  expect exercise.trial(cadet, plan([(name, north_break)]), 2).status() == 200
  expect exercise.give_plan(cadet, plan([(name, north_break)]), 2).status() == 204
  Customer {
    people: [instructor, cadet],
    refused: [
      (cadet, "DELETE /exercises/:id"),
      (cadet, "PUT /exercises/:id/sectors/*"),
      (cadet, "POST /exercises/:id/shifts/:shift/close"),
      (cadet, "PUT /exercises/:id/shifts/:shift/winds"),
      (cadet, "PUT /exercises/:id/shifts/:shift/deadline"),
      (cadet, "PUT /exercises/:id/trials"),
    ],
    leavers: [(spare, instructor.new_request("DELETE", "{exercise.path}/sectors/south/cadet", ""))],
  }
}

test "each route keeps classes apart" with scenarios {
  set_time_limit(5m)

  // Members don't belong to a class, so an instructor may give a sector to any of them.
  any_member = "PUT /exercises/:id/sectors/:sector/cadet"
  access_test.run(with_server, set_up_class, [:shared_input(any_member, "name")])
}

test "no sequence of requests breaks a rule" (seed: request_search.Seed) with scenarios {
  request_search.run(with_server, seed, set_up_class)
}

test "nobody outside can tell that Ann has an exercise" with scenarios {
  set_time_limit(10m)

  // On POST /login, the test has Bo try each word of the scene, until he's in with Ann's password.
  // It can't make up a plan, so an outsider sends those in the next test.
  except = ["POST /login", "PUT /exercises/:id/shifts/:shift/orders"]
  two_worlds.run(with_server, except: except, scene: worlds => {
    (ann, bo) = (sign_up("ann"), sign_up("bo"))
    _ = worlds.secretly(
      owner: ann,
      outsiders: [bo, anonymous()],
      () => post_exercise(ann, valley("Secret")),
    )
  })
}

// Each write on an exercise, as its method, the rest of its path and a body that would work.
fn writes_in(shift: Int) -> List<(Text, Text, Text)> {
  [
    ("PUT", "/shifts/{shift}/orders/alpha", rest_order),
    ("PUT", "/shifts/{shift}/orders/bravo", north_break),
    ("PUT", "/shifts/{shift}/orders", plan([("alpha", rest_order)])),
    ("PUT", "/shifts/{shift}/winds", `{"winds":[]}`),
    ("PUT", "/shifts/{shift}/deadline", `{"at":null}`),
    ("POST", "/shifts/{shift}/close", ""),
    ("POST", "/shifts/{shift}/trial", `{}`),
    ("PUT", "/trials", `{"per_shift":5}`),
    ("PUT", "/sectors/south/cadet", `{"name":"cy"}`),
    ("DELETE", "/sectors/north/cadet", ""),
    ("DELETE", "/sectors/south/cadet", ""),
    ("DELETE", "", ""),
  ]
}

test "nobody outside can tell that an exercise has cadets, orders and shifts" with scenarios {
  set_time_limit(10m)

  // With this much to try, the writes that the test makes up overflow the runner, so Cy sends them.
  except = [
    "POST /join",
    "POST /login",
    "POST /logout",
    "DELETE /me",
    "POST /exercises",
    "DELETE /exercises/:id",
    "PUT /exercises/:id/sectors/:sector/cadet",
    "DELETE /exercises/:id/sectors/:sector/cadet",
    "PUT /exercises/:id/shifts/:shift/orders/:crew",
    "PUT /exercises/:id/shifts/:shift/orders",
    "PUT /exercises/:id/shifts/:shift/winds",
    "PUT /exercises/:id/shifts/:shift/deadline",
    "POST /exercises/:id/shifts/:shift/close",
    "POST /exercises/:id/shifts/:shift/trial",
    "PUT /exercises/:id/trials",
  ]

  two_worlds.run(with_server, except: except, scene: worlds => {
    (ann, bo, cy) = (sign_up("ann"), sign_up("bo"), sign_up("cy"))
    secret = worlds.secretly(owner: ann, outsiders: [cy, anonymous()], () => {
      created = post_exercise(ann, valley("Secret"))
      exercise = Exercise(ann, created)
      expect exercise.assign("north", "bo").status() == 204
      expect exercise.assign("south", "cy").status() == 204
      expect exercise.give_order(bo, "alpha", north_break).status() == 204
      exercise.run(1)
      expect ann.delete("{exercise.path}/sectors/south/cadet").status() == 204
      expect exercise.give_order(bo, "alpha", rest_order, 2).status() == 204
      expect exercise.trial(bo, shift: 2).status() == 200
      expect exercise.change_winds(2, [wind(600)]).status() == 204
      expect exercise.set_deadline(2, from_now(day)).status() == 204
      created
    })

    hidden = Exercise(ann, secret)
    for shift in 1..=3 {
      for (method, rest, body) in writes_in(shift) { _ = cy.call(method, hidden.path + rest, body) }
    }

    // Cy runs an exercise like it, with the same cadet, and its rows come next in each table.
    own = create(cy, valley("Mine"))
    expect own.assign("north", "bo").status() == 204
    own.run(1)

    // The escape check is all numbers, so only this test would notice one from the wrong exercise.
    for each in [hidden.path, own.path] {
      worlds.also_get([
        "{each}/escape?x=9&y=0",
        "{each}/escape?x=11&y=0",
        "{each}/report?shift=1",
        "{each}/report?shift=2",
      ])
    }
  })
}
