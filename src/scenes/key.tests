// The instructors' key, which it takes to create an exercise.
import shlex
import server/scenarios {
  Checkpoint, TestClient, anonymous, count_writes_containing, fill_in_path, kill, run_command,
  send_sigterm, served_routes, start, stored_rows,
}
import ../main { academy_key, with_keyed_server, with_server, with_stopped_server }
import ./helpers { Class, Exercise, is_refused, post_exercise, ridge, sign_up, start_class, valley }

with scenarios

// ## Creating an exercise

fn with_key(client: TestClient, key: Str = academy_key) -> TestClient {
  client.with_header("Instructor-Key", key)
}

test "while a key is set, it takes the key and a token to create an exercise" {
  with_keyed_server(() => {
    (ann, bo) = (sign_up("ann"), sign_up("bo"))
    expect is_refused(post_exercise(bo, ridge), 403, "not_approved")
    expect is_refused(
      post_exercise(with_key(bo, "juniper-ridge-academ"), ridge),
      403,
      "not_approved",
    )
    expect is_refused(
      post_exercise(with_key(bo, "JUNIPER-RIDGE-ACADEMY"), ridge),
      403,
      "not_approved",
    )
    expect bo.get("/exercises").int_at("exercises.size") == 0
    expect post_exercise(with_key(anonymous()), ridge).status() == 401
    expect post_exercise(anonymous(), ridge).status() == 401

    created = post_exercise(with_key(ann), ridge)
    expect created.status() == 201
    exercise = Exercise(ann, created)
    expect with_key(bo).get(exercise.path).status() == 404
    expect with_key(bo).delete(exercise.path).status() == 404

    start(["INSTRUCTOR_KEY=another-key-for-the-academy"])
    expect exercise.close(1).status() == 202
    expect is_refused(post_exercise(with_key(ann), ridge), 403, "not_approved")
  })
}

test "with no key set, anyone creates an exercise, and keeps it once one is" {
  with_server(() => {
    Class { exercise, ann, bo, cy } = start_class()
    for client in [bo, with_key(bo), with_key(bo, "")] {
      expect post_exercise(client, ridge).status() == 201
    }

    start(["INSTRUCTOR_KEY={academy_key}"])
    expect bo.get("/exercises").int_at("exercises.size") == 4
    expect exercise.order_both_breaks(bo, cy).all(reply => reply.status() == 204)
    exercise.run(1)
    expect is_refused(post_exercise(ann, ridge), 403, "not_approved")
  })
}

test "a header that's sent twice isn't the key, and is ignored if none is set" {
  with_server(() => {
    // A TestClient sends only the last of two headers with one name.
    token = anonymous().post("/join", "name=ann&password=ann+password", :form).text_at("token")
    body = valley("Ridge")
    request = [
      "POST /exercises HTTP/1.1",
      "Host: 127.0.0.1",
      "Authorization: Bearer {token}",
      "Instructor-Key: guess",
      "Instructor-Key: {academy_key}",
      "Content-Type: application/json",
      "Content-Length: {body.size}",
      "",
      body,
    ].join("\r\n")

    expect scenarios.write("unset", request, 5s)[0].status() == 201
    start(["INSTRUCTOR_KEY={academy_key}"])
    expect is_refused(scenarios.write("set", request, 5s)[0], 403, "not_approved")
  })
}

test "a repeat of a request that made an exercise needs the key too" {
  with_keyed_server(() => {
    ann = sign_up("ann").with_header("idempotency-key", "k")
    expect is_refused(post_exercise(ann, ridge), 403, "not_approved")
    id = post_exercise(with_key(ann), ridge).text_at("id")
    expect is_refused(post_exercise(ann, ridge), 403, "not_approved")
    expect post_exercise(with_key(ann), ridge).text_at("id") == id
  })
}

test "the key is in no reply, log or saved data" {
  with_keyed_server(() => {
    ann = sign_up("ann").with_header("idempotency-key", "k")
    replies = [
      post_exercise(with_key(anonymous()), ridge),
      post_exercise(ann, ridge),
      post_exercise(with_key(ann, "{academy_key}!"), ridge),
      post_exercise(with_key(ann), "\{}"),
      post_exercise(with_key(ann), valley("Secret valley")),
      with_key(ann).get("/exercises"),
    ]

    expect replies.map(reply => reply.status()) == [401, 403, 403, 400, 201, 200]
    expect not replies.any(reply => reply.contains(academy_key))
    send_sigterm()
    whole_scene = Checkpoint {}
    expect whole_scene.places_reached(academy_key).is_empty()
    expect count_writes_containing(academy_key) == 0

    // The same searches find what is logged and saved.
    expect whole_scene.places_reached("POST /exercises").has(:log)
    expect count_writes_containing("Secret valley") > 0
  })
}

// Every way to cut the key short, change one character of it or add to it.
fn near_misses() -> List<Text> {
  var misses: List<Text> = ["{academy_key}, {academy_key}", "Bearer {academy_key}", "é".repeat(21)]
  for i in 0..academy_key.size {
    (head, tail) = (academy_key[..i], academy_key[i + 1..])
    misses.append([head, tail, "{head}X{tail}", "{academy_key}{academy_key[..i + 1]}"])
  }

  misses
}

test "no route makes an exercise for a member who doesn't have exactly the key" {
  with_keyed_server(() => {
    (ann, bo) = (sign_up("ann"), sign_up("bo"))
    exercise = Exercise(ann, post_exercise(with_key(ann), ridge))
    expect exercise.assign("north", "bo").status() == 204

    for (method, pattern) in served_routes() {
      if pattern is "/logout" | "/me" { continue }  // These would end Bo's session.
      for path in fill_in_path(pattern, [exercise.id]) {
        for client in [bo] + near_misses().map(miss => with_key(bo, miss)) {
          _ = client.call(method, path, if method == "GET" { "" } else { valley("Mine") })
        }
      }

      expect stored_rows("exercises").size == 1
    }

    expect post_exercise(with_key(bo), ridge).status() == 201
    expect stored_rows("exercises").size == 2
  })
}

// ## Starting the service

// Expects the service not to start with this key, which has "juniper" in it, and to say why.
fn check_refused(key: Str, reason: Str) {
  refused = scenarios.start_command("INSTRUCTOR_KEY={shlex.quote(key)}")
  expect refused.wait_for_exit(1m) == 2 and refused.stderr().contains("INSTRUCTOR_KEY: {reason}")
  expect not refused.stderr().contains("juniper") and not refused.stdout().contains("juniper")
}

const blank_at_an_end = "can't begin or end with a space or a tab"
const has_a_control = "can't have a control character"

test "the service won't start with a key of under 16 characters, or touch its data" {
  short = each("", "fifteen-letters", "é".repeat(15))
  with_stopped_server(() => {
    refused = run_command("INSTRUCTOR_KEY={short}")
    expect refused.exit_code == 2 and count_writes_containing("") == 0
    expect refused.stderr.contains("INSTRUCTOR_KEY: must have at least 16 characters")
    expect short.is_empty() or not refused.stderr.contains(short)

    key = each("just-16-letters!", "é".repeat(16))
    start(["INSTRUCTOR_KEY={key}"])
    expect post_exercise(with_key(sign_up("ann"), key), ridge).status() == 201
    expect count_writes_containing("") > 0
  })
}

test "the service won't start with a key that no header could carry" {
  with_stopped_server(() => {
    for key in ["{academy_key} ", "{academy_key}\t", " {academy_key}"] {
      check_refused(key, blank_at_an_end)
    }

    for key in ["{academy_key}\r", "{academy_key}\n", "juniper-ridge\racademy"] {
      check_refused(key, has_a_control)
    }

    expect count_writes_containing("") == 0
    start(["INSTRUCTOR_KEY=juniper ridge academy"])
    expect post_exercise(with_key(sign_up("ann"), "juniper ridge academy"), ridge).status() == 201
  })
}

test "any key is either refused at the start, or lets an instructor in" {
  set_time_limit(120s)

  cut = each(0, 13, academy_key.size)
  with_stopped_server(() => {
    start([])
    ann = sign_up("ann")
    kill()

    // No variable can hold a NUL.
    for code in List.filled_by(0xa1, i => i + 1) + [0xff, 0x2028, 0x3000, 0x1f525] {
      extra = Char.of(u32(code)) else panic("it's a character")
      key = "{academy_key[..cut]}{extra}{academy_key[cut..]}"
      if extra is ' ' | '\t' and cut != 13 {
        check_refused(key, blank_at_an_end)
      } else if code is 1..=8 | 10..=31 | 0x7f..=0x9f {
        check_refused(key, has_a_control)
      } else {
        start(["INSTRUCTOR_KEY={key}"])
        created = post_exercise(with_key(ann, key), valley("Ridge"))
        expect created.status() == 201
        expect ann.delete(Exercise(ann, created).path).status() == 204
        kill()
      }
    }
  })
}
