// Runs the largest exercise through the built server, for what a simulation can't show: real
// sockets, files and speed. It gets the program's path in PROGRAM, a free port in PORT, and its
// address in URL.
import exec
import json { Json }
import settings
import tasks
import unix
import web

data Login is Json { name: Text, password: Text }
data Joined is Json { token: Text }
data Cadet is Json { name: Text }
data Point is Json { x: Int, y: Int }
data Wind is Json { at: Int, from: Text, speed: Int }
data Crew is Json { name: Text, pace: Int, start: Point }
data Sector is Json { name: Text, northwest: Point, southeast: Point, crews: List<Crew> }
data Order is Json { type: Text, line: List<Point> }

data Exercise is Json {
  title: Text,
  vegetation: List<Text>,
  heights: List<List<Int>>,
  fires: List<Point>,
  winds: List<Wind>,
  margin_minutes: Int,
  shift_minutes: Int,
  shifts: Int,
  sectors: List<Sector>,
}

// Each of 24 sectors is four rows, with a safety zone at its east end. The fire is in the west, and
// the crews' paces differ, so in most minutes one of them changes where the fire will go.
fn largest_exercise() -> Exercise {
  sectors = List.filled_by(24, i => {
    start = Point { x: 99, y: i * 4 }
    Sector {
      name: "s{i}",
      northwest: Point { x: 0, y: i * 4 },
      southeast: Point { x: 99, y: i * 4 + 3 },
      crews: List.filled_by(6, j => Crew { name: "c{i}-{j}", pace: 150 + i * 6 + j * 19, start }),
    }
  })

  Exercise {
    title: "The largest",
    vegetation: List.filled(100, "HT" + "..b.".repeat(24) + ".S"),
    heights: List.filled_by(100, y => List.filled_by(100, x => 8_000 + x * 5 + (x * y) % 7)),
    fires: List.filled_by(100, y => Point { x: 1, y }),
    winds: List.filled_by(500, i => {
      Wind { at: i * 20, from: if i % 2 == 0 { "west" } else { "north" }, speed: i % 30 }
    }),
    margin_minutes: 30,
    shift_minutes: 1_440,
    shifts: 60,
    sectors,
  }
}

fn program() -> exec.Command { settings.program("PROGRAM") else panic("PROGRAM isn't set") }

// Starts the server, and waits until it says that it's ready.
fn start(key: exec.EnvVar) -> exec.Child {
  options = exec.Start {
    output: :pipe,
    error: :inherit,
    overrides: exec.any_environment(),
    settings: [key],
  }

  :started(server) = exec.start(program(), options) else panic("the server didn't start")
  if Exec.stream(server, :output)?.next() is none { panic("the server didn't start") }
  server
}

// Only a real environment shows that an empty variable is told from an unset one.
fn check_empty_key_is_refused() {
  key = exec.EnvVar { name: "INSTRUCTOR_KEY", value: "" }
  options = exec.Start { overrides: exec.any_environment(), settings: [key] }
  ran = exec.run(program(), options, timeout: 1m)
  if ran.status is not :exited(2) or not ran.error.contains("INSTRUCTOR_KEY") {
    panic("an empty key wasn't refused")
  }
}

fn put(api: web.Client, path: Url, body: Text) {
  _ = api.request(path, web.Request { method: "PUT", body: :json(body) })
}

fn read(api: web.Client, path: Url) -> json.Doc { json.parse(api.get(path).body) }

fn run_shift(api: web.Client, id: Str, shift: Int) {
  began = Clock.monotonic()
  _ = api.post("/exercises/{id}/shifts/{shift}/close", :json("\{}"))
  while read(api, "/exercises/{id}").at("shifts_run").int() < shift {
    if Clock.monotonic() - began > 3m { panic("the shift didn't run") }
    _ = tasks.sleep(20ms)
  }

  if shift == 1 {
    Log.line("the largest shift took {Clock.monotonic() - began}")
  }
}

fn main() {
  url = settings.url("URL") else panic("URL isn't set")
  check_empty_key_is_refused()
  var api = web.Client { site: web.site(url) }
  var server = start(exec.EnvVar { name: "INSTRUCTOR_KEY", value: "juniper-ridge-academy" })
  login = Login { name: "ann", password: "a long password" }
  token = api.post_json<Joined>("/join", json.encode(login)).token
  api.auth = web.bearer_from_secret(copy token, url)
  created = api.request("/exercises", web.Request {
    method: "POST",
    headers: [("instructor-key", "juniper-ridge-academy")],
    body: :json(json.encode(largest_exercise())),
  })

  id = json.parse(created.body).at("id").text()

  // Ann takes each sector in turn, and has its crews clear westward, toward the fire.
  for i in 0..24 {
    put(api, "/exercises/{id}/sectors/s{i}/cadet", json.encode(Cadet { name: "ann" }))
    for j in 0..6 {
      y = i * 4 + j % 4
      line = List.filled_by(100, n => Point { x: max([98, 98, 98, 98, 60, 25][j] - n, 0), y })
      put(api, "/exercises/{id}/shifts/1/orders/c{i}-{j}", json.encode(Order {
        type: "clear",
        line,
      }))
    }

    _ = api.request("/exercises/{id}/sectors/s{i}/cadet", web.Request { method: "DELETE" })
  }

  run_shift(api, id, 1)
  first = api.get("/exercises/{id}/report").body
  report = json.parse(first)
  if report.at("total").at("squares_cleared").int() < 1_440 { panic("too little was cleared") }
  if report.at("withdrawals").items().count() == 0 { panic("no crew withdrew") }
  _ = api.get("/exercises/{id}/escape?x=70&y=50")
  _ = api.get("/exercises/{id}/map.svg")
  for shift in 2..=60 { run_shift(api, id, shift) }

  // It's all really on the disk, and it's still Ann's once the key is removed.
  _ = exec.stop(server, :kill, 0s)
  server = start(exec.unset("INSTRUCTOR_KEY"))
  if read(api, "/exercises/{id}").at("phase").text() != "over" { panic("a shift is lost") }
  if api.get("/exercises/{id}/report?shift=1").body != first { panic("the first report changed") }
  _ = api.get("/exercises/{id}/map.svg")
  _ = api.post("/exercises", :json(json.encode(largest_exercise())))

  // On Windows, :term is a kill.
  stopped = exec.stop(server, :term, 10s)
  if stopped is not :exited(0) and Process.system() is not :windows {
    panic("the server didn't stop cleanly")
  }
}
