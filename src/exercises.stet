// The routes that set up an exercise.
import json { Json }
import server/http { Created, Reply, Request, Response, SignedIn }
import server/verbs { Verbs }
import ./fire { Wind }
import ./scenario { Margin, Scenario, Sector, ShiftCount, ShiftMinutes }
import ./state { database, Title }
import ./terrain { Height, Point, Terrain, invalid }

const max_winds = 500

pub fn add_routes(edit router: http.Router<Text>) {
  // The body has a height for each of up to 10,000 squares.
  router.with(http.Options { max_body: 1 << 20 }, group => group.write("POST /exercises", create))
}

data NewExercise is Json {
  title: Title,
  vegetation: List<Text>,
  heights: List<List<Height>> = [],
  fires: List<Point>,
  winds: List<Wind> = [],
  margin_minutes: Margin,
  shift_minutes: ShiftMinutes = 720,
  shifts: ShiftCount,
  sectors: List<Sector>,
}

data Summary is Json { id: Text, title: Text }

fn create(caller: SignedIn<Text>, request: Request, new: NewExercise) -> Response {
  scenario = Scenario {
    terrain: Terrain.parse(new.vegetation, new.heights),
    fires: new.fires,
    margin: new.margin_minutes,
    shift_minutes: new.shift_minutes,
    shift_count: new.shifts,
    sectors: new.sectors,
  }

  scenario.validate()
  validate_winds(new.winds)
  database.write(request, caller, (state, tx) => {
    id = state.add_exercise(edit tx, new.title, scenario, new.winds)
    Created(Summary { id, title: new.title }).respond()
  })
}

fn validate_winds(winds: [Wind]) {
  if winds.size > max_winds {
    fail invalid("winds", "can change at most {max_winds} times")
  }

  if not fire.are_in_order(winds) {
    fail invalid("winds", "must each start after the one before")
  }
}
