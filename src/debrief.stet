// The routes that show what has happened, and what the next shift holds.
import error
import json { Json }
import server/http { Request, Response, SignedIn }
import server/verbs { Verbs }
import ./escape { Step }
import ./picture
import ./report { Report, Waypoint, waypoint }
import ./state { database, State }
import ./terrain { Coordinate, Point }

pub fn add_routes(edit router: http.Router<Text>) {
  router.read("GET /exercises/:id/report", show_report)
  router.read("GET /exercises/:id/map.svg", show_map)
  router.read("GET /exercises/:id/escape", check_escape)
}

// Shift 0 is the start. With none, it's the latest that has run.
data AsOf is http.Query { shift: Size? }

fn show_report(caller: SignedIn<Text>, request: Request, id: Str, as_of: AsOf) -> Report {
  database.read(request, state => report_for(state, caller.id, id, as_of.shift))
}

pub fn report_for(state: State, user_id: Str, id: Str, shift: Size?) -> Report {
  state.history(state.viewer(user_id, id), shift).report()
}

fn show_map(caller: SignedIn<Text>, request: Request, id: Str, as_of: AsOf) -> Response {
  database.read(request, state => map_for(state, caller.id, id, as_of.shift))
}

pub fn map_for(state: State, user_id: Str, id: Str, shift: Size?) -> Response {
  viewer = state.viewer(user_id, id)
  svg = picture.draw(state.exercise(viewer).title, state.history(viewer, shift))
  http.bytes(200, "image/svg+xml", copy svg.text().bytes)
}

data Place is http.Query { x: Coordinate, y: Coordinate }

// `leave_by` is none, and the walk is empty, if there's no way out at any time in this shift.
pub data EscapeCheck {
  shift: Int,
  fire_arrives: Int?,
  leave_by: Int?,
  lead_minutes: Int?,
  walk: List<Waypoint>,
}

pub EscapeCheck is Json { writes_null = true }

fn check_escape(caller: SignedIn<Text>, request: Request, id: Str, place: Place) -> EscapeCheck {
  database.read(request, state => escape_for(state, caller.id, id, Point {
    x: place.x,
    y: place.y,
  }))
}

// How long a crew could stay on a square in the next shift, if nothing more were cleared.
pub fn escape_for(state: State, user_id: Str, id: Str, point: Point) -> EscapeCheck {
  shift = state.next_shift(state.viewer(user_id, id))
  if shift.number > shift.scenario.shift_count {
    fail error.conflict("the exercise is over", code: "over")
  }

  terrain = shift.scenario.terrain
  square = terrain.square_at(point) else fail error.bad_request("that square is off the map")

  escapes = shift.outlook()
  last_chance = Step { square, at: max(escapes.leave_by[square], escapes.danger.shift_start) }
  walk = escapes.walk(terrain, last_chance, :safety) else []
  EscapeCheck {
    shift: shift.number,
    fire_arrives: escapes.danger.arrivals[square],
    leave_by: walk.first()?.at,
    lead_minutes: escapes.danger.lead(walk),
    walk: walk.map(step => waypoint(terrain, step)),
  }
}
