// These tests run the real server on a simulated network, disk and clock.
import server/access_test { Customer }
import server/request_search
import server/scenarios { TestClient, anonymous, as_user, day, kill, start, wait }

fn with_server(scene: fn()) { scenarios.run(main, scene) }

fn sign_up(name: Str) -> TestClient {
  as_user(name).with_login(anonymous().post("/join", "name={name}&password={name}+password", :form))
}

fn log_in(name: Str) -> TestClient {
  as_user(name)
    .with_login(anonymous().post("/login", "name={name}&password={name}+password", :form))
}

// The fire starts in the west, and takes 100 minutes to cross a square of grass.
fn valley(title: Str) -> Text {
  rest = `
    "vegetation": ["........S.H", "..........H", "...........", "........S.H"],
    "fires": [{"x": 0, "y": 0}], "margin_minutes": 30, "shift_minutes": 600, "shifts": 2,
    "sectors": [
      {"name": "north", "northwest": {"x": 0, "y": 0}, "southeast": {"x": 10, "y": 1},
       "crews": [{"name": "alpha", "pace": 300, "start": {"x": 8, "y": 0}}]},
      {"name": "south", "northwest": {"x": 0, "y": 2}, "southeast": {"x": 10, "y": 3},
       "crews": [{"name": "bravo", "pace": 300, "start": {"x": 8, "y": 3}}]}
    ]
    `
  "\{\"title\": \"{title}\", {rest}}"
}

test "an exercise that can't be played is refused, with the field at fault" with scenarios {
  with_server(() => {
    ann = sign_up("ann")
    wind = `{"at": 5, "from": "west", "speed": 10}`
    for (good, bad, field) in [
      ("..........H", ".........?H", "vegetation"),
      (`"shifts": 2`, `"shifts": 2, "heights": [[1]]`, "heights"),
      (`"shifts": 2`, "\"shifts\": 2, \"winds\": [{wind}, {wind}]"[..], "winds"),
      (`"margin_minutes": 30`, `"margin_minutes": 0`, "margin_minutes"),
      ("bravo", "alpha", "sectors[1].crews[0].name"),
      ("bravo", "a/b", "sectors[1].crews[0].name"),
    ] {
      reply = ann.post("/exercises", valley("Ridge").replace(good, bad))
      expect reply.status() == 400 and reply.text_at("field") == field
    }
  })
}

test "an exercise is created once for each idempotency key, even across a crash" with scenarios {
  with_server(() => {
    ann = sign_up("ann").with_header("idempotency-key", "k")
    id = ann.post("/exercises", valley("Ridge")).text_at("id")
    kill()
    start([])
    expect ann.post("/exercises", valley("Ridge")).text_at("id") == id
  })
}

test "an old session needs the password to delete the account" with scenarios {
  with_server(() => {
    ann = sign_up("ann")
    wait(day)
    expect ann.delete("/me").status() == 403
    expect ann.call("DELETE", "/me", `{"password":"ann password"}`).status() == 204
  })
}

// ## Tests that find every route by themselves

fn set_up_class(name: Str) -> Customer {
  (instructor, spare) = (sign_up(name), log_in(name))
  expect instructor.post("/exercises", valley(name)).status() == 201
  Customer { people: [instructor], leavers: [(spare, spare.new_request("POST", "/logout", ""))] }
}

test "each route keeps classes apart" with scenarios {
  set_time_limit(5m)
  access_test.run(with_server, set_up_class)
}

test "no sequence of requests breaks a rule" (seed: request_search.Seed) with scenarios {
  request_search.run(with_server, seed, set_up_class)
}
