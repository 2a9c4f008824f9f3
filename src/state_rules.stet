// What each rule in `State.rules` means. Each function says whether a change keeps to its rule.
part of state

const max_exercises = 50

// ## Exercises

fn is_changed_by_instructor(before: State, after: State, tx: Tx) -> Bool {
  after.exercises.all_changes(before.exercises, (_, old_row, new_row) => match (old_row, new_row) {
    (some(earlier), some(later)) => later.instructor == earlier.instructor
      and (earlier.instructor == tx.user_id or later.is_due_after(earlier, tx.now))
    (some(exercise), none) | (none, some(exercise)) => exercise.instructor == tx.user_id
    (none, none) => true
  })
}

// Whether this is what the service makes of an exercise by itself, with no instructor.
fn Exercise.is_due_after(self, earlier: Exercise, now: Moment) -> Bool {
  match earlier.phase {
    :open => earlier.is_overdue(now)
      and self == Exercise { ..earlier, phase: :running, deadline: none }
    :running => @phase is not :running
      and @shifts_run == earlier.next_shift()
      and self == Exercise { ..earlier, phase: @phase, shifts_run: @shifts_run }
    :over => false
  }
}

fn is_within_quota(before: State, after: State) -> Bool {
  after.exercises.all_new_values(
    before.exercises,
    exercise => exercise.instructor,
    instructor => after.exercises.count_by(it => it.instructor, instructor) <= max_exercises,
  )
}

fn keeps_scenarios(before: State, after: State) -> Bool {
  after.scenarios.all_changes(before.scenarios, (id, _, scenario) => {
    if scenario is none { not after.exercises.has(id) } else { not before.exercises.has(id) }
  })
}

fn keeps_past_winds(before: State, after: State) -> Bool {
  after.exercises.all_changes(before.exercises, (id, old_row, new_row) => {
    (some(earlier), some(later)) = (old_row, new_row) else return true
    scenario = after.scenarios.get(id) else return true
    start = scenario.end_of(earlier.shifts_run)
    later.winds == earlier.winds
      or (earlier.phase is :open and later.winds_before(start) == earlier.winds_before(start))
  })
}

// This isn't in the field's type, since older data may hold a deadline that's further off.
fn can_write_new_deadlines(before: State, after: State) -> Bool {
  after.exercises.all_changes(before.exercises, (_, old_row, new_row) => {
    deadline = new_row?.deadline else return true
    deadline == old_row?.deadline or time.min_millis <= deadline.ms() <= time.max_millis
  })
}

fn moves_forward(before: State, after: State) -> Bool {
  after.exercises.all_changes(before.exercises, (id, old_row, new_row) => {
    (some(earlier), some(later)) = (old_row, new_row) else return true
    if later.shifts_run == earlier.shifts_run {
      later.phase == earlier.phase or (earlier.phase is :open and later.phase is :running)
    } else {
      shift_run(before, after, id) is some(shift) and after.logs.has((id, shift))
    }
  })
}

// ## Sectors

fn is_assigned_by_instructor(before: State, after: State, tx: Tx) -> Bool {
  after.cadets.all_changes(before.cadets, ((id, _), old_row, new_row) => {
    before.instructs(tx.user_id, id) or (old_row == tx.user_id and new_row is none)
  })
}

fn is_ordered_by_commander(before: State, after: State, tx: Tx) -> Bool {
  after.orders.all_changes(before.orders, ((id, sector, _), _, order) => {
    if order is none { return is_run_or_deleted(before, after, id) }
    before.cadets.get((id, sector)) == tx.user_id and before.exercises.get(id)?.phase == :open
  })
}

// The rule above goes by an order's sector, but a shift looks it up by its crew.
fn orders_own_crews(before: State, after: State) -> Bool {
  after.orders.all_changes(before.orders, ((id, sector, crew), _, order) => {
    order is none
      or (after.scenarios.get(id) is some(scenario)
        and scenario.sectors.any(
          it => it.name == sector and it.crews.any(each => each.name == crew)
        ))
  })
}

fn is_within_allowance(before: State, after: State, tx: Tx) -> Bool {
  after.trials.all_changes(before.trials, ((id, sector), old_row, new_row) => {
    used = new_row else return is_run_or_deleted(before, after, id)
    exercise = before.exercises.get(id) else return false
    used == (old_row else 0) + 1
      and used <= exercise.trials_per_shift
      and exercise.phase is :open
      and before.cadets.get((id, sector)) == tx.user_id
      and exercise.instructor != tx.user_id
  })
}

// Orders and counts of trials are only removed when their shift runs or their exercise is deleted.
fn is_run_or_deleted(before: State, after: State, id: Str) -> Bool {
  not after.exercises.has(id) or shift_run(before, after, id) is not none
}

// ## What a shift leaves

fn is_logged_once(before: State, after: State) -> Bool {
  after.logs.all_changes(before.logs, ((id, shift), old_row, new_row) => {
    if new_row is none {
      not after.exercises.has(id)
    } else {
      old_row is none and shift_run(before, after, id) == shift
    }
  })
}

fn keeps_ground(before: State, after: State) -> Bool {
  after.situations.all_changes(
    before.situations,
    (id, old_row, new_row) => match (old_row, new_row) {
      (some(earlier), some(later)) =>
        shift_run(before, after, id) is not none and later.ground.follows(earlier.ground)
      (some(_), none) => not after.exercises.has(id)
      (none, _) => not before.exercises.has(id)
    },
  )
}

// Every earlier shift's map is read from the times in the latest ground.
fn keeps_past_maps(before: State, after: State) -> Bool {
  after.situations.all_changes(before.situations, (id, old_row, new_row) => {
    (some(earlier), some(later)) = (old_row, new_row) else return true
    scenario = after.scenarios.get(id) else return true
    shift = shift_run(before, after, id) else return true
    later.ground.changed_between(earlier.ground, scenario.end_of(shift - 1), scenario.end_of(shift))
  })
}

// The closed shift of this exercise that a change ran, if it ran one.
fn shift_run(before: State, after: State, id: Str) -> Int? {
  (earlier, later) = (try before.exercises.get(id), try after.exercises.get(id))
  if earlier.phase is :running and later.shifts_run == earlier.next_shift() {
    later.shifts_run
  } else {
    none
  }
}
