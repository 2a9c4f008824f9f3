// The routes that set up an exercise.
import json { Json }
import server/http { Created, Reply, Request, Response, SignedIn }
import server/members { Members }
import server/verbs { Verbs }
import ./approval { approve }
import ./fire { Wind }
import ./scenario { Margin, Scenario, Sector, ShiftCount, ShiftMinutes }
import ./state { database, Phase, State, Title }
import ./terrain { Height, Point, Terrain }

pub fn add_routes(edit router: http.Router<Text>) {
  // The body has a height for each of up to 10,000 squares.
  router.with(http.Options { max_body: 1 << 20 }, group => group.write("POST /exercises", create))
  router.read("GET /exercises", list)
  router.read("GET /exercises/:id", show)
  router.write("DELETE /exercises/:id", delete)
  router.write("PUT /exercises/:id/sectors/:sector/cadet", assign_cadet)
  router.write("DELETE /exercises/:id/sectors/:sector/cadet", release_cadet)
}

data NewExercise is Json {
  title: Title,
  vegetation: List<Text>,
  heights: List<List<Height>> = [],
  fires: List<Point>,
  winds: List<Wind> = [],
  margin_minutes: Margin,
  shift_minutes: ShiftMinutes = 720,
  shifts: ShiftCount,
  sectors: List<Sector>,
}

data Summary is Json { id: Text, title: Text }

fn create(caller: SignedIn<Text>, request: Request, new: NewExercise) -> Response {
  approval = approve(request)  // It's outside the write, so a repeated request needs the key too.
  scenario = Scenario {
    terrain: Terrain.parse(new.vegetation, new.heights),
    fires: new.fires,
    margin: new.margin_minutes,
    shift_minutes: new.shift_minutes,
    shift_count: new.shifts,
    sectors: new.sectors,
  }

  scenario.validate()
  fire.validate_winds(new.winds)
  database.write(request, caller, (state, tx) => {
    id = state.add_exercise(edit tx, approval, new.title, scenario, new.winds)
    Created(Summary { id, title: new.title }).respond()
  })
}

data Summaries is Json { exercises: List<Summary> }

fn list(caller: SignedIn<Text>, request: Request) -> Summaries {
  database.read(request, state => {
    exercises = state.viewers_for(caller.id).map(viewer => {
      Summary { id: viewer.exercise_id, title: state.exercise(viewer).title }
    })

    Summaries { exercises }
  })
}

pub data ExerciseView {
  id: Text,
  title: Text,
  phase: Phase,
  shifts_run: Int,
  deadline: Moment?,
  instructor: Text?,
  cadets: Map<Text, Text>,  // each sector's name, and its cadet's
  trials_per_shift: Int,
  trials_left: Map<Text, Int>,  // by sector
  vegetation: List<Text>,
  heights: List<List<Height>>,
  fires: List<Point>,
  winds: List<Wind>,
  margin_minutes: Int,
  shift_minutes: Int,
  shifts: Int,
  sectors: List<Sector>,
}

pub ExerciseView is Json { writes_null = true }

fn show(caller: SignedIn<Text>, request: Request, id: Str) -> ExerciseView {
  // A member who has just left has no name, though their rows may not have been removed yet.
  everyone = database.members()
  database.read(request, state => view_for(state, everyone, caller.id, id))
}

pub fn view_for(state: State, everyone: Members, user_id: Str, id: Str) -> ExerciseView {
  viewer = state.viewer(user_id, id)
  (exercise, scenario) = (state.exercise(viewer), state.scenario(viewer))
  var cadets = Map<Text, Text>()
  for sector, cadet_id in state.commanders(viewer) {
    if everyone.get(cadet_id) is some(cadet) { cadets[sector] = cadet.name }
  }

  ExerciseView {
    id,
    title: exercise.title,
    phase: exercise.phase,
    shifts_run: exercise.shifts_run,
    deadline: exercise.deadline,
    instructor: everyone.get(exercise.instructor)?.name,
    cadets,
    trials_per_shift: exercise.trials_per_shift,
    trials_left: Map.of(scenario.sectors, it => (it.name, state.trials_left(viewer, it.name))),
    vegetation: scenario.terrain.vegetation(),
    heights: scenario.terrain.heights.chunks(scenario.terrain.width).map(row => copy row),
    fires: scenario.fires,
    winds: exercise.winds,
    margin_minutes: scenario.margin,
    shift_minutes: scenario.shift_minutes,
    shifts: scenario.shift_count,
    sectors: scenario.sectors,
  }
}

fn delete(caller: SignedIn<Text>, request: Request, id: Str) -> Response {
  database.write(request, caller, (state, tx) => {
    state.delete_exercise(state.viewer(tx.user_id, id))
    http.empty(204)
  })
}

data Cadet is Json { name: Text }

fn assign_cadet(
  caller: SignedIn<Text>,
  request: Request,
  id: Str,
  sector: Str,
  cadet: Cadet,
) -> Response {
  database.write(request, caller, (state, tx) => {
    state.assign_cadet(tx, state.viewer(tx.user_id, id), sector, cadet.name)
    http.empty(204)
  })
}

fn release_cadet(caller: SignedIn<Text>, request: Request, id: Str, sector: Str) -> Response {
  database.write(request, caller, (state, tx) => {
    state.release_cadet(state.viewer(tx.user_id, id), sector)
    http.empty(204)
  })
}
