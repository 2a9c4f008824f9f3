// Runs the largest exercise through the built server, for what a simulation can't show: real
// sockets, files and speed. It gets the program's path in PROGRAM, a free port in PORT, and its
// address in URL.
import exec
import json { Json }
import settings
import tasks
import unix
import web

data Login is Json { name: Text, password: Text }
data Joined is Json { token: Text }
data Cadet is Json { name: Text }
data Point is Json { x: Int, y: Int }
data Wind is Json { at: Int, from: Text, speed: Int }
data Crew is Json { name: Text, pace: Int, start: Point }
data Sector is Json { name: Text, northwest: Point, southeast: Point, crews: List<Crew> }
data Order is Json { type: Text, line: List<Point> }
data Proposal is Json { orders: Map<Text, Order> }

data Exercise is Json {
  title: Text,
  vegetation: List<Text>,
  heights: List<List<Int>>,
  fires: List<Point>,
  winds: List<Wind>,
  margin_minutes: Int,
  shift_minutes: Int,
  shifts: Int,
  sectors: List<Sector>,
}

// Each of 24 sectors is four rows, with a safety zone at its east end. The fire is in the west, and
// the crews' paces differ, so in most minutes one of them changes where the fire will go.
fn largest_exercise() -> Exercise {
  sectors = List.filled_by(24, i => {
    start = Point { x: 99, y: i * 4 }
    Sector {
      name: "s{i}",
      northwest: Point { x: 0, y: i * 4 },
      southeast: Point { x: 99, y: i * 4 + 3 },
      crews: List.filled_by(6, j => Crew { name: "c{i}-{j}", pace: 150 + i * 6 + j * 19, start }),
    }
  })

  Exercise {
    title: "The largest",
    vegetation: List.filled(100, "HT" + "..b.".repeat(24) + ".S"),
    heights: List.filled_by(100, y => List.filled_by(100, x => 8_000 + x * 5 + (x * y) % 7)),
    fires: List.filled_by(100, y => Point { x: 1, y }),
    winds: List.filled_by(500, i => {
      Wind { at: i * 20, from: if i % 2 == 0 { "west" } else { "north" }, speed: i % 30 }
    }),
    margin_minutes: 30,
    shift_minutes: 1_440,
    shifts: 60,
    sectors,
  }
}

// The crews clear westward, toward the fire.
fn order_for(sector: Int, crew: Int) -> Order {
  (x, y) = ([98, 98, 98, 98, 60, 25][crew], sector * 4 + crew % 4)
  Order { type: "clear", line: List.filled_by(100, n => Point { x: max(x - n, 0), y }) }
}

fn program() -> exec.Command { settings.program("PROGRAM") else panic("PROGRAM isn't set") }

// Starts the server, and waits until it says that it's ready.
fn start(key: exec.EnvVar) -> exec.Child {
  options = exec.Start {
    output: :pipe,
    error: :inherit,
    overrides: exec.any_environment(),
    settings: [key],
  }

  :started(server) = exec.start(program(), options) else panic("the server didn't start")
  if Exec.stream(server, :output)?.next() is none { panic("the server didn't start") }
  server
}

// Only a real environment shows that an empty variable is told from an unset one.
fn check_empty_key_is_refused() {
  key = exec.EnvVar { name: "INSTRUCTOR_KEY", value: "" }
  options = exec.Start { overrides: exec.any_environment(), settings: [key] }
  ran = exec.run(program(), options, timeout: 1m)
  if ran.status is not :exited(2) or not ran.error.contains("INSTRUCTOR_KEY") {
    panic("an empty key wasn't refused")
  }
}

fn put(api: web.Client, path: Url, body: Text) {
  _ = api.request(path, web.Request { method: "PUT", body: :json(body) })
}

fn read(api: web.Client, path: Url) -> json.Doc { json.parse(api.get(path).body) }

// Returns its id.
fn create_largest(api: web.Client) -> Text {
  created = api.request("/exercises", web.Request {
    method: "POST",
    headers: [("instructor-key", "juniper-ridge-academy")],
    body: :json(json.encode(largest_exercise())),
  })

  json.parse(created.body).at("id").text()
}

fn run_shift(api: web.Client, id: Str, shift: Int) {
  began = Clock.monotonic()
  _ = api.post("/exercises/{id}/shifts/{shift}/close", :json("\{}"))
  while read(api, "/exercises/{id}").at("shifts_run").int() < shift {
    if Clock.monotonic() - began > 3m { panic("the shift didn't run") }
    _ = tasks.sleep(20ms)
  }
}

// A body with the orders of the crews of `count` sectors, from the `first` on.
fn plan_for(first: Int, count: Size) -> Text {
  orders = List.filled_by(count * 6, n => {
    (sector, crew) = (first + n / 6, n % 6)
    ("c{sector}-{crew}", order_for(sector, crew))
  })

  json.encode(Proposal { orders: Map.of_pairs(orders) })
}

// Plans give another exercise the orders that this one got crew by crew. Each is padded to the
// most that a trial takes.
fn check_largest_plans(api: web.Client, id: Str) {
  other = create_largest(api)
  path: Url = "/exercises/{other}/shifts/1/orders"
  for i in 0..24 {
    put(api, "/exercises/{other}/sectors/s{i}/cadet", json.encode(Cadet { name: "ann" }))
    everyones = api.send(path, web.Request { method: "PUT", body: :json(plan_for(0, 24)) })
    if everyones.status() != 403 { panic("a plan for other sectors' crews wasn't refused") }
    put(api, path, plan_for(i, 1).pad_end(1 << 20))
    _ = api.request("/exercises/{other}/sectors/s{i}/cadet", web.Request { method: "DELETE" })
  }

  if api.get("/exercises/{other}/orders").body != api.get("/exercises/{id}/orders").body {
    panic("the plans gave other orders")
  }
}

// Tries the first shift, with every crew's order in the body.
fn try_all_orders(api: web.Client, id: Str) -> json.Doc {
  request = web.Request { method: "POST", body: :json(plan_for(0, 24)), timeout: 3m }
  json.parse(api.request("/exercises/{id}/shifts/1/trial", request).body)
}

// Tries the first shift's real orders, and hangs up if this task is canceled first.
fn try_until_canceled(api: web.Client, id: Str) {
  request = web.Request { method: "POST", body: :json("\{}"), timeout: 5m, abort_ok: true }
  result = api.send("/exercises/{id}/shifts/1/trial", request)
  if result is not :canceled(_) and result.status() != 200 { panic("a trial was refused") }
}

fn check_prompt<E>(request: fn() fails E) {
  began = Clock.monotonic()
  request()
  if Clock.monotonic() - began > 1s { panic("a request had to wait for the trials") }
}

// There are as many trials as a full class has. Meanwhile reads are prompt, and a shift runs.
fn check_crowd_of_trials(api: web.Client, id: Str) {
  other = create_largest(api)
  tasks.cancel_when(
    () => for shift in 1..=16 {
      _ = tasks.sleep(250ms)
      check_prompt(() => _ = api.get("/exercises/{id}/report"))
      check_prompt(() => _ = api.get("/exercises/{id}/escape?x=70&y=50"))
      check_prompt(() => run_shift(api, other, shift))
    },
    () => tasks.each_index(72, _ => try_until_canceled(api, id)),
  )
}

fn main() {
  url = settings.url("URL") else panic("URL isn't set")
  check_empty_key_is_refused()
  var api = web.Client { site: web.site(url) }
  var server = start(exec.EnvVar { name: "INSTRUCTOR_KEY", value: "juniper-ridge-academy" })
  login = Login { name: "ann", password: "a long password" }
  token = api.post_json<Joined>("/join", json.encode(login)).token
  api.auth = web.bearer_from_secret(copy token, url)
  id = create_largest(api)

  // Ann takes each sector in turn, and gives its orders.
  for i in 0..24 {
    put(api, "/exercises/{id}/sectors/s{i}/cadet", json.encode(Cadet { name: "ann" }))
    for j in 0..6 {
      put(api, "/exercises/{id}/shifts/1/orders/c{i}-{j}", json.encode(order_for(i, j)))
    }

    _ = api.request("/exercises/{id}/sectors/s{i}/cadet", web.Request { method: "DELETE" })
  }

  check_largest_plans(api, id)
  check_crowd_of_trials(api, id)

  // Bo hangs up long before his trial is ready, so it isn't counted.
  bo = api.post_json<Joined>("/join", json.encode(Login { ..login, name: "bo" })).token
  put(api, "/exercises/{id}/sectors/s0/cadet", json.encode(Cadet { name: "bo" }))
  as_bo = web.Client { site: web.site(url), auth: web.bearer_from_secret(bo, url) }
  _ = tasks.race(() => try_until_canceled(as_bo, id), () => tasks.sleep(200ms))
  trial = try_all_orders(api, id)
  if read(api, "/exercises/{id}").at("trials_left").at("s0").int() != 3 {
    panic("a trial that was never answered was counted")
  }

  began = Clock.monotonic()
  run_shift(api, id, 1)
  Log.line("the largest shift took {Clock.monotonic() - began}")
  first = api.get("/exercises/{id}/report").body
  report = json.parse(first)
  if trial.at("report").json() != report.root().json() { panic("the trial's report was wrong") }
  if report.at("total").at("squares_cleared").int() < 1_440 { panic("too little was cleared") }
  if report.at("withdrawals").items().count() == 0 { panic("no crew withdrew") }
  _ = api.get("/exercises/{id}/escape?x=70&y=50")
  _ = api.get("/exercises/{id}/map.svg")
  for shift in 2..=60 { run_shift(api, id, shift) }

  // It's all really on the disk, and it's still Ann's once the key is removed.
  _ = exec.stop(server, :kill, 0s)
  server = start(exec.unset("INSTRUCTOR_KEY"))
  if read(api, "/exercises/{id}").at("phase").text() != "over" { panic("a shift is lost") }
  if api.get("/exercises/{id}/report?shift=1").body != first { panic("the first report changed") }
  _ = api.get("/exercises/{id}/map.svg")
  _ = api.post("/exercises", :json(json.encode(largest_exercise())))

  // On Windows, :term is a kill.
  stopped = exec.stop(server, :term, 10s)
  if stopped is not :exited(0) and Process.system() is not :windows {
    panic("the server didn't stop cleanly")
  }
}
