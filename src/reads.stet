// Every way to read the stored data.
part of state

pub fn State.exercise(self, viewer: Viewer) -> Exercise {
  @exercises.get(viewer.exercise_id) else panic("a viewer's exercise exists")
}

pub fn State.scenario(self, viewer: Viewer) -> Scenario {
  @scenarios.get(viewer.exercise_id) else panic("every exercise has a scenario")
}

// The id of the cadet who commands each sector that has one, by the sector's name.
pub fn State.commanders(self, viewer: Viewer) -> Map<Text, Text> {
  rows = @cadets.all().under(viewer.exercise_id).to_list()
  Map.of(rows, (((_, sector), cadet)) => (sector, cadet))
}

// The next shift's orders, by crew.
pub fn State.given_orders(self, viewer: Viewer) -> Map<Text, Order> {
  @orders_in(viewer.exercise_id)
}

fn State.orders_in(self, id: Str) -> Map<Text, Order> {
  Map.of(@orders.all().under(id).to_list(), (((_, _, crew), order)) => (crew, order))
}

pub fn State.trials_left(self, viewer: Viewer, sector: Str) -> Size {
  max(@exercise(viewer).trials_per_shift - @trials_used(viewer.exercise_id, sector), 0)
}

// A sector has no row until its first trial of a shift.
fn State.trials_used(self, id: Str, sector: Str) -> Size { @trials.get((id, sector)) else 0 }

// ## The shifts that have run

// The exercise up to the end of a shift, or of the latest that has run.
pub fn State.history(self, viewer: Viewer, shift: Size?) -> History {
  (id, exercise) = (viewer.exercise_id, @exercise(viewer))
  last = shift else exercise.shifts_run
  if last > exercise.shifts_run { fail error.not_found("that shift hasn't run") }

  History {
    scenario: @scenario(viewer),
    winds: exercise.winds,
    ground: @situations.get(id)?.ground else panic("every exercise has a situation"),
    logs: @logs_through(id, last),
  }
}

fn State.logs_through(self, id: Str, last: Size) -> List<Frozen<List<CrewLog>>> {
  @logs.all().under(id).through((id, last)).values()
}

// ## The next shift

// What the next shift starts from, even if the exercise is over and it will never run.
pub fn State.next_shift(self, viewer: Viewer) -> Shift { @next_shift_in(viewer.exercise_id) }

fn State.next_shift_in(self, id: Str) -> Shift {
  exercise = @exercises.get(id) else panic("the caller has found the exercise")
  Shift {
    scenario: @scenarios.get(id) else panic("every exercise has a scenario"),
    winds: exercise.winds,
    number: exercise.next_shift(),
    before: @situations.get(id) else panic("every exercise has a situation"),
  }
}

// Whether a shift is the exercise's next, with the stored land, ground and crews.
spec fn State.is_next_shift(self, id: Str, shift: Shift) -> Bool {
  @scenarios.row(id) == shift.scenario
    and @situations.row(id) == shift.before
    and @exercises.row(id) is some(exercise)
    and shift.number == exercise.shifts_run + 1
}

// The open shift as it would be with this proposal. Fails unless the viewer may try that now.
pub fn State.trial(self, viewer: Viewer, number: Int, proposal: Proposal, now: Moment) -> Trial {
  claim if succeeds {
    @is_next_shift(viewer.exercise_id, result.shift)
      and (proposal.winds is not none
        or @exercises.row(viewer.exercise_id)?.winds == result.shift.winds)
  }

  exercise = @exercise(viewer)
  exercise.check_open(number, now)

  var shift = @next_shift(viewer), orders = @given_orders(viewer)
  if proposal.orders is some(proposed) {
    @check_may_try(viewer, shift.scenario, proposed)
    for crew, order in proposed { orders[crew] = order }
  }

  if proposal.winds is some(coming) { shift.winds = exercise.winds_with(shift.scenario, coming) }
  @check_has_trial_left(viewer)
  Trial { shift, orders, past_logs: @logs_through(viewer.exercise_id, exercise.shifts_run) }
}

// A closed shift and its orders. This is for the job that runs it, which has no viewer.
pub fn State.shift_to_run(self, closed: ClosedShift) -> (Shift, Map<Text, Order>)? {
  claim if succeeds { (result is not none) == @is_waiting_for(closed) }
  claim if succeeds and result is some((shift, _)) {
    @is_next_shift(closed.exercise_id, shift)
      and @exercises.row(closed.exercise_id)?.winds == shift.winds
  }

  if @exercise_running(closed) is none { return none }
  (@next_shift_in(closed.exercise_id), @orders_in(closed.exercise_id))
}

spec fn State.is_waiting_for(self, closed: ClosedShift) -> Bool {
  @exercises.row(closed.exercise_id) is some(exercise)
    and exercise.phase is :running
    and exercise.shifts_run + 1 == closed.shift
}

// Returns none unless that shift is still waiting to be run.
fn State.exercise_running(self, closed: ClosedShift) -> Exercise? {
  exercise = try @exercises.get(closed.exercise_id)
  if exercise.phase is :running and exercise.next_shift() == closed.shift { exercise } else { none }
}
