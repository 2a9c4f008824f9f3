// The set-ups and steps that the server's tests share.
import json
import tasks
import server/scenarios { Reply, TestClient, anonymous, as_user, becomes_true, checkpoint }
import ../report { Waypoint }
import ../samples { at, sample }
import ../scenario { Crew, Margin, Pace, Scenario, ShiftMinutes }
import ../terrain { Point }

// ## Orders, winds and plans

// These write the JSON themselves, so that a change to the program's own types can't go unnoticed.
pub fn line(points: List<Point>) -> Text {
  json.object().put("type", "clear").put("line", points).finish()
}

pub fn lookout(post: Point) -> Text {
  json.object().put("type", "lookout").put("post", post).finish()
}

pub const rest_order = `{"type":"rest"}`

pub fn by_crew(orders: [(Text, Text)]) -> Text {
  members = orders.map(((crew, order)) => "\"{crew}\":{order}").join(",")
  "\{{members}}"
}

pub fn wind(minute: Int, from: Str = "west", speed: Int = 10) -> Text {
  json.object().put("at", minute).put("from", from).put("speed", speed).finish()
}

// The body of a plan or a trial. Only a trial may have winds.
pub fn plan(orders: [(Text, Text)], winds: List<Text>? = none) -> Text {
  other_winds = if winds is some(coming) { ",\"winds\":[{coming.join(",")}]" } else { "" }
  "\{\"orders\":{by_crew(orders)}{other_winds}}"
}

// ## Set-ups

// The fire starts in the west, and takes 100 minutes to cross a square of grass.
pub fn valley(title: Str) -> Text {
  rest = `
    "vegetation": ["........S.H", "..........H", "...........", "........S.H"],
    "fires": [{"x": 0, "y": 0}], "margin_minutes": 30, "shift_minutes": 600, "shifts": 2,
    "sectors": [
      {"name": "north", "northwest": {"x": 0, "y": 0}, "southeast": {"x": 10, "y": 1},
       "crews": [{"name": "alpha", "pace": 300, "start": {"x": 8, "y": 0}}]},
      {"name": "south", "northwest": {"x": 0, "y": 2}, "southeast": {"x": 10, "y": 3},
       "crews": [{"name": "bravo", "pace": 300, "start": {"x": 8, "y": 3}}]}
    ]
    `
  "\{\"title\": \"{title}\", {rest}}"
}

// Together, these cross the valley.
pub const north_break = line([at(7, 0), at(7, 1)])
pub const south_break = line([at(7, 3), at(7, 2)])

// Three homes, with `alpha` in the north and `bravo` in the south.
pub const hamlet = `
  {"title": "Hamlet", "vegetation": [".....S.", "...H..H", ".......", "....S.H"],
  "fires": [{"x": 0, "y": 1}], "margin_minutes": 10, "shift_minutes": 240, "shifts": 4,
  "sectors": [
    {"name": "north", "northwest": {"x": 0, "y": 0}, "southeast": {"x": 6, "y": 1},
     "crews": [{"name": "alpha", "pace": 200, "start": {"x": 5, "y": 0}}]},
    {"name": "south", "northwest": {"x": 0, "y": 2}, "southeast": {"x": 6, "y": 3},
     "crews": [{"name": "bravo", "pace": 200, "start": {"x": 4, "y": 3}}]}
  ]}
  `

// The example has `alpha` and `bravo` in the north, and `charlie` and `delta` in the south.
const ridge_file: [u8] = embed "../../examples/ridge.json"
pub const ridge = ridge_file.utf8_lossy()

// Two shifts on this map. Its one crew, "a", starts on the first `S`.
pub fn small_map(
  rows: List<Text>,
  fire: Point,
  shift_minutes: ShiftMinutes = 720,
  pace: Pace = 1_000,
  margin: Margin = 30,
) -> Scenario {
  var scenario = Scenario { ..sample(rows, fire), margin, shift_minutes, shift_count: 2 }
  scenario.sectors[0].crews = [Crew { ..scenario.sectors[0].crews[0], pace }]
  scenario
}

// ## Starting an exercise

pub fn sign_up(name: Str) -> TestClient {
  as_user(name).with_login(anonymous().post("/join", "name={name}&password={name}+password", :form))
}

pub fn post_exercise(by: TestClient, setup: Str) -> Reply { by.post("/exercises", setup) }

// Its methods send a request as the instructor, unless they're told who it's `by`.
pub data Exercise { id: Text, path: Text, instructor: TestClient }

pub fn Exercise.new(instructor: TestClient, created: Reply) -> Exercise {
  id = created.text_at("id")
  Exercise { id, path: "/exercises/{id}", instructor }
}

pub fn create(instructor: TestClient, setup: Str) -> Exercise {
  Exercise(instructor, post_exercise(instructor, setup))
}

// Ann instructs the exercise, Bo commands its north, and Cy its south.
pub data Class { exercise: Exercise, ann: TestClient, bo: TestClient, cy: TestClient }

pub fn start_class(setup: Str = valley("Ridge")) -> Class {
  (ann, bo, cy) = (sign_up("ann"), sign_up("bo"), sign_up("cy"))
  exercise = create(ann, setup)
  expect exercise.assign("north", "bo").status() == 204
  expect exercise.assign("south", "cy").status() == 204
  Class { exercise, ann, bo, cy }
}

// Ann instructs this flat scenario, and commands its first sector herself.
pub fn start_drill(scenario: Scenario) -> Exercise {
  setup = json.object()
    .put("title", "Drill")
    .put("vegetation", scenario.terrain.vegetation())
    .put("fires", scenario.fires)
    .put("margin_minutes", scenario.margin)
    .put("shift_minutes", scenario.shift_minutes)
    .put("shifts", scenario.shift_count)
    .put("sectors", scenario.sectors)
    .finish()

  drill = create(sign_up("ann"), setup)
  expect drill.assign(scenario.sectors[0].name, "ann").status() == 204
  drill
}

// ## Requests, which return their reply

pub fn Exercise.assign(self, sector: Str, name: Str) -> Reply {
  @instructor.put("{@path}/sectors/{sector}/cadet", json.object().put("name", name).finish())
}

pub fn Exercise.release(self, by: TestClient, sector: Str) -> Reply {
  by.delete("{@path}/sectors/{sector}/cadet")
}

pub fn Exercise.give_order(self, by: TestClient, crew: Str, order: Str, shift: Int = 1) -> Reply {
  by.put("{@path}/shifts/{shift}/orders/{crew}", order)
}

pub fn Exercise.give_plan(self, by: TestClient, body: Str, shift: Int = 1) -> Reply {
  by.put("{@path}/shifts/{shift}/orders", body)
}

pub fn Exercise.trial(self, by: TestClient, body: Str = `{}`, shift: Int = 1) -> Reply {
  by.post("{@path}/shifts/{shift}/trial", body)
}

pub fn Exercise.allow(self, per_shift: Int) -> Reply {
  @instructor.put("{@path}/trials", json.object().put("per_shift", per_shift).finish())
}

pub fn Exercise.change_winds(self, shift: Int, winds: [Text]) -> Reply {
  @instructor.put("{@path}/shifts/{shift}/winds", "\{\"winds\": [{winds.join(",")}]}")
}

pub fn Exercise.set_deadline(self, shift: Int, when: Str) -> Reply {
  @instructor.put("{@path}/shifts/{shift}/deadline", json.object().put("at", when).finish())
}

pub fn from_now(delay: Duration) -> Text { "{Moment.from_ms(checkpoint().at) + delay}" }

pub fn Exercise.close(self, shift: Int) -> Reply {
  @instructor.post("{@path}/shifts/{shift}/close", "")
}

// With no shift, it's the latest that has run.
pub fn Exercise.report(self, shift: Int? = none) -> Reply {
  query = if shift is some(number) { "?shift={number}" } else { "" }
  @instructor.get("{@path}/report{query}")
}

// Both cadets send their orders at the same time.
pub fn Exercise.order_both_breaks(self, bo: TestClient, cy: TestClient) -> List<Reply> {
  tasks.map_index(2, i => {
    if i == 0 {
      @give_order(bo, "alpha", north_break)
    } else {
      @give_order(cy, "bravo", south_break)
    }
  })
}

// ## Steps that have to succeed

pub fn Exercise.wait_for(self, shift: Int) {
  expect becomes_true(15m, () => @instructor.get(@path).int_at("shifts_run") == shift)
}

pub fn Exercise.run(self, shift: Int) {
  expect @close(shift).status() == 202
  @wait_for(shift)
}

// Gives a drill's crew this order, runs the shift, and returns the report.
pub fn Exercise.play(self, shift: Int, order: Str) -> Reply {
  expect @give_order(@instructor, "a", order, shift).status() == 204
  @run(shift)
  @report()
}

// ## Reading answers

pub fn Exercise.orders(self) -> Text { @instructor.get("{@path}/orders").json_at("orders") }

// The north's and the south's.
pub fn Exercise.trials_left(self) -> (Int, Int) {
  view = @instructor.get(@path)
  expect view.json_at("trials_left").count(":") == 2
  (view.int_at("trials_left.north"), view.int_at("trials_left.south"))
}

// A list of squares in a reply, as in "(3,1) 400, (6,1) 782".
pub fn squares(reply: Reply, path: Str) -> Text {
  json.decode<List<Waypoint>>(reply.json_at(path))
    .map(it => "({it.x},{it.y}) {it.minute}")
    .join(", ")
}

pub fn is_refused(reply: Reply, status: Int, code: Str) -> Bool {
  reply.status() == status and reply.text_at("error") == code
}

pub fn is_invalid(reply: Reply, field: Str) -> Bool {
  reply.status() == 400 and reply.text_at("field") == field
}
