// Every way to change the stored data.
part of state

// Returns the new exercise's id.
pub fn State.add_exercise(
  edit self,
  edit tx: Tx,
  _: Approval,
  title: Title,
  scenario: Scenario,
  winds: List<Wind>,
) -> Text {
  id = tx.new_id()
  @exercises.insert(id, Exercise { instructor: tx.user_id, title, winds })
  @situations.insert(id, Situation.first(scenario))
  @scenarios.insert(id, scenario)
  id
}

pub fn State.delete_exercise(edit self, viewer: Viewer) {
  @check_instructor(viewer)
  @erase(viewer.exercise_id)
}

fn State.erase(edit self, id: Str) {
  // A new table won't compile until it's listed here.
  State { exercises: _, scenarios: _, cadets: _, orders: _, trials: _, situations: _, logs: _ } =
    self
  @exercises.remove(id)
  @scenarios.remove(id)
  _ = @cadets.remove_range(:under(id))
  _ = @orders.remove_range(:under(id))
  _ = @trials.remove_range(:under(id))
  @situations.remove(id)
  _ = @logs.remove_range(:under(id))
}

// Deletes a removed member's exercises, and frees their sectors. The library calls it as them.
pub fn State.remove_member(edit self, edit tx: Tx, _member_id: Str) {
  for key in @cadets.all_by(it => it.seat).under(tx.user_id).keys() { @cadets.remove(key) }
  for id in @exercises.all_with_key(it => it.instructor, tx.user_id).keys() {
    // The exercises that remain are as they were.
    invariant every other: Text {
      @exercises.row(other) is none or identical(@exercises.row(other), (old @exercises).row(other))
    }

    @erase(id)
  }
}

// Gives a sector to the member of this name, in place of whoever had it.
pub fn State.assign_cadet(edit self, tx: Tx, viewer: Viewer, sector: Str, name: Str) {
  @check_instructor(viewer)
  if not @scenario(viewer).sectors.any(known => known.name == sector) { fail error.not_found() }

  cadet = tx.members.by_name(name) else fail invalid("name", "isn't a member's name")
  if @sector_commanded(cadet.id, viewer.exercise_id) is some(held) and held != sector {
    fail error.conflict("that cadet commands another sector", code: "has_a_sector")
  }

  @cadets.put((viewer.exercise_id, sector), cadet.id)
}

// The instructor can free any sector, and a cadet can step down from their own.
pub fn State.release_cadet(edit self, viewer: Viewer, sector: Str) {
  cadet = error.found(@cadets.get((viewer.exercise_id, sector)))
  if cadet != viewer.user_id { @check_instructor(viewer) }
  @cadets.remove((viewer.exercise_id, sector))
}

// Replaces any order that the crew had for this shift.
//
// This and `give_plan` refuse in different orders on purpose. Here the crew is part of the path, so
// an unknown one gets 404, and another cadet's gets 403, before the shift is looked at.
pub fn State.give_order(edit self, tx: Tx, viewer: Viewer, shift: Int, crew: Str, order: Order) {
  scenario = @scenario(viewer)
  sector = @sector_to_order(viewer, scenario, crew)
  @exercise(viewer).check_open(shift, tx.now)
  order.validate(scenario, sector)
  @orders.put((viewer.exercise_id, sector.name, crew), order)
}

// Gives a plan's orders, by crew. Those that a trial would refuse are refused in the same way, so
// the shift is looked at first, and an unknown crew is a 400 that names its field.
pub fn State.give_plan(edit self, tx: Tx, viewer: Viewer, shift: Int, orders: Map<Text, Order>) {
  claim identical(self, State { ..old self, orders: @orders })

  // None of the plan is left out. If it fails partway, the store saves none of it.
  claim if succeeds {
    every crew, order in orders { @has_order(viewer.exercise_id, crew, order) }
  }

  // No order is lost or changed unless the plan names its crew, and the sender commands it.
  claim every id: Text, sector: Text, crew: Text {
    @orders.row((id, sector, crew)) == (old @orders).row((id, sector, crew))
      or (id == viewer.exercise_id
        and orders.has(crew)
        and @cadets.row((id, sector)) == viewer.user_id)
  }

  scenario = @scenario(viewer)
  @exercise(viewer).check_open(shift, tx.now)
  @check_may_try(viewer, scenario, orders)

  for crew, order in orders {
    // The instructor may try any crew's order, but only its own cadet may give one.
    sector = @sector_to_order(viewer, scenario, crew)
    @orders.put((viewer.exercise_id, sector.name, crew), order)
  }
}

spec fn State.has_order(self, id: Str, crew: Str, order: Order) -> Bool {
  @scenarios.row(id) is some(scenario)
    and scenario.sector_of(crew) is some(sector)
    and @orders.row((id, sector.name, crew)) == order
}

// The deadline counts from its own moment, even if closing the shift is late.
fn Exercise.check_open(self, shift: Int, now: Moment) {
  if @phase is not :open or shift != @next_shift() or @is_overdue(now) {
    fail error.conflict("that shift isn't open", code: "shift_not_open")
  }
}

// Replaces every wind from the start of this shift on.
pub fn State.change_winds(edit self, tx: Tx, viewer: Viewer, shift: Int, coming: [Wind]) {
  @check_instructor(viewer)
  exercise = @exercise(viewer)
  exercise.check_open(shift, tx.now)
  winds = exercise.winds_with(@scenario(viewer), coming)
  @exercises.put(viewer.exercise_id, Exercise { ..exercise, winds })
}

// Sets when a shift closes by itself. With none, it waits for the instructor.
pub fn State.set_deadline(edit self, tx: Tx, viewer: Viewer, shift: Int, deadline: Moment?) {
  @check_instructor(viewer)
  exercise = @exercise(viewer)
  exercise.check_open(shift, tx.now)
  if deadline is some(at) {
    if at <= tx.now { fail invalid("at", "has already passed") }
    if not (time.min_millis <= at.ms() <= time.max_millis) {
      fail invalid("at", "must be in the years 0 to 9999 in UTC")
    }
  }

  @exercises.put(viewer.exercise_id, Exercise { ..exercise, deadline })
}

pub fn State.set_allowance(edit self, viewer: Viewer, trials_per_shift: Allowance) {
  @check_instructor(viewer)
  @exercises.put(viewer.exercise_id, Exercise { ..@exercise(viewer), trials_per_shift })
}

// Counts a trial that has been played. That took time, so it has to be allowed all over again.
pub fn State.use_trial(edit self, tx: Tx, viewer: Viewer, shift: Int, proposal: Proposal) {
  claim identical(self, State { ..old self, trials: @trials })

  // Unless it's the instructor's, it takes one of the trials that the cadet's sector had left.
  claim if succeeds and @exercises.row(viewer.exercise_id) is some(exercise) {
    if exercise.instructor == viewer.user_id {
      identical(@trials, old @trials)
    } else {
      any sector: Text {
        key = (viewer.exercise_id, sector)
        @cadets.row(key) == viewer.user_id
          and @trials.row(key) is some(used)
          and used == ((old @trials).row(key) else 0) + 1
          and used <= exercise.trials_per_shift
      }
    }
  }

  _ = @trial(viewer, shift, proposal, tx.now)
  sector = @sector_charged(viewer) else return
  @trials.put((viewer.exercise_id, sector), @trials_used(viewer.exercise_id, sector) + 1)
}

pub fn State.close_shift(edit self, edit tx: Tx, viewer: Viewer, shift: Int) {
  @check_instructor(viewer)
  exercise = @exercise(viewer)
  exercise.check_open(shift, tx.now)
  @close(edit tx, viewer.exercise_id, exercise)
}

pub fn State.deadlines(self) -> store.Times<Text> { @exercises.times(it => it.deadline) }

pub fn State.close_at_deadline(edit self, edit tx: Tx, id: Str) {
  if @exercises.get(id) is some(exercise)
      and exercise.phase is :open
      and exercise.is_overdue(tx.now) {
    @close(edit tx, id, exercise)
  }
}

// Takes no more orders for the open shift, and has it run.
fn State.close(edit self, edit tx: Tx, id: Str, exercise: Exercise) {
  @exercises.put(id, Exercise { ..exercise, phase: :running, deadline: none })
  closed = ClosedShift { exercise_id: id, shift: exercise.next_shift() }
  ClosedShifts {}.add(edit tx, exercise.instructor, closed)
}

// Saves what happened in a shift, and opens the next one.
pub fn State.save_shift(edit self, closed: ClosedShift, aftermath: Aftermath) {
  // What's proved of a shift's aftermath holds of the rows, since they're saved as they are.
  claim if succeeds and (old self).is_waiting_for(closed) {
    @situations.row(closed.exercise_id) == aftermath.situation
      and @logs.row((closed.exercise_id, closed.shift))?.value == aftermath.logs
      and @exercises.row(closed.exercise_id)?.shifts_run == closed.shift
      and every sector: Text { @trials.row((closed.exercise_id, sector)) is none }
  }

  ClosedShift { exercise_id: id, shift } = closed
  exercise = @exercise_running(closed) else return
  scenario = @scenarios.get(id) else panic("every exercise has a scenario")
  phase: Phase = if shift == scenario.shift_count { :over } else { :open }
  @exercises.put(id, Exercise { ..exercise, shifts_run: shift, phase })
  @situations.put(id, aftermath.situation)
  @logs.insert((id, shift), Frozen.of(aftermath.logs))
  _ = @orders.remove_range(:under(id))
  _ = @trials.remove_range(:under(id))
}
