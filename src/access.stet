// Who may see and do what. Handlers get an exercise's rows through a Viewer, and don't test the
// caller themselves.
part of state

// The instructor of an exercise, or a cadet who commands one of its sectors now. They all see the
// same things.
pub check Viewer { pub readonly exercise_id: Text, user_id: Text }

// Anyone else gets 404, as if the exercise didn't exist.
pub fn State.viewer(self, user_id: Str, exercise_id: Str) -> Viewer {
  claim if succeeds {
    result.exercise_id == exercise_id and result.user_id == user_id and @is_in(user_id, exercise_id)
  }

  if not @instructs(user_id, exercise_id) and @sector_commanded(user_id, exercise_id) is none {
    fail error.not_found()
  }

  Viewer { exercise_id, user_id }
}

pub spec fn State.is_in(self, user_id: Str, exercise_id: Str) -> Bool {
  @exercises.row(exercise_id)?.instructor == user_id
    or any sector: Text { @cadets.row((exercise_id, sector)) == user_id }
}

fn State.instructs(self, user_id: Str, exercise_id: Str) -> Bool {
  @exercises.get(exercise_id) is some(exercise) and exercise.instructor == user_id
}

fn State.sector_commanded(self, user_id: Str, exercise_id: Str) -> Text? {
  ((_, sector), _) = try @cadets.find(it => it.seat, (user_id, exercise_id))
  sector
}

fn State.check_instructor(self, viewer: Viewer) {
  if not @instructs(viewer.user_id, viewer.exercise_id) {
    fail error.forbidden("only the instructor can do that", code: "not_instructor")
  }
}

fn State.check_commander(self, viewer: Viewer, sector: Str) {
  if @cadets.get((viewer.exercise_id, sector)) != viewer.user_id {
    fail error.forbidden("that crew isn't in your sector", code: "not_your_crew")
  }
}

// A crew's sector. Fails unless there's such a crew, and the viewer may give it orders.
fn State.sector_to_order(self, viewer: Viewer, scenario: Scenario, crew: Str) -> read Sector {
  from scenario

  sector = error.found(scenario.sector_of(crew))
  @check_commander(viewer, sector.name)
  sector
}

// The exercises that a member instructs or has a sector in, oldest first.
pub fn State.viewers_for(self, user_id: Str) -> List<Viewer> {
  claim if succeeds {
    every viewer in result { @is_in(user_id, viewer.exercise_id) }
  }

  var ids = @exercises.all_with_key(it => it.instructor, user_id).keys()
  for (id, _) in @cadets.all_by(it => it.seat).under(user_id).keys() { ids.push(id) }
  ids.sort()
  ids.dedup()
  ids.map(id => @viewer(user_id, id))
}

// Fails at the first of these orders, by crew, that the viewer can't put in a trial.
fn State.check_may_try(self, viewer: Viewer, scenario: Scenario, orders: Map<Text, Order>) {
  is_cadet = not @instructs(viewer.user_id, viewer.exercise_id)
  for crew, order in orders {
    sector = scenario.sector_of(crew) else fail invalid("orders.{crew}", "isn't a crew's name")
    if is_cadet { @check_commander(viewer, sector.name) }
    order.validate(scenario, sector) catch refusal {
      fail error.with_field(refusal, "orders.{crew}.{error.field_of(refusal)}")
    }
  }
}

fn State.check_has_trial_left(self, viewer: Viewer) {
  if @sector_charged(viewer) is some(sector) and @trials_left(viewer, sector) == 0 {
    fail error.conflict("your sector has no trials left in this shift", code: "no_trials_left")
  }
}

// The sector whose allowance the viewer's trials come out of. It's none for the instructor.
fn State.sector_charged(self, viewer: Viewer) -> Text? {
  if @instructs(viewer.user_id, viewer.exercise_id) { return none }
  @sector_commanded(viewer.user_id, viewer.exercise_id) else panic("a cadet has a sector")
}
