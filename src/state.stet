// The stored data, and the rules that every change has to follow. The tables are private, so other
// modules reach them only through access.stet, reads.stet and changes.stet.
part access, reads, changes

import error
import json { Json }
import time
import server/jobs
import server/saved_state { Tx }
import server/store
import ./approval { Approval }
import ./fire { Wind }
import ./orders { Order }
import ./report { History }
import ./scenario { Scenario, Sector }
import ./simulation { Aftermath, CrewLog, Shift, Situation }
import ./terrain { invalid }
import ./trial { Proposal, Trial }

const max_exercises = 50

// A title goes in an SVG, which can't have control characters or the last two of U+FFFx.
pub type Title = Text
  where not it.is_blank()
      and it.char_count() <= 120
      and it.char_list().all(c => Int(c) is not 0..=31 | 0xfffe | 0xffff),
    "must have 1 to 120 printable characters"

// The trials that each sector may have in a shift.
pub type Allowance = Int where 0 <= it <= 100

// The next shift is open for orders, or closed and running, or there isn't one.
pub type Phase = open | running | over

pub data Exercise {
  instructor: Text,
  title: Title,
  winds: List<Wind>,
  shifts_run: Size = 0,
  phase: Phase = :open,
  deadline: Moment? = none,  // when the open shift closes by itself
  trials_per_shift: Allowance = 3,
}

pub fn Exercise.next_shift(self) -> Int { @shifts_run + 1 }

fn Exercise.is_overdue(self, now: Moment) -> Bool {
  @deadline is some(deadline) and deadline <= now
}

fn Exercise.winds_before(self, minute: Int) -> List<Wind> {
  @winds.filter(wind => wind.at < minute)
}

// Its winds, with these in place of all from the next shift's start on. A wind at minute 0 is
// already blowing when the first shift starts, so it stays unless these have their own.
fn Exercise.winds_with(self, scenario: Scenario, coming: [Wind]) -> List<Wind> {
  // Until the first of these starts, the wind holds as it was when the shift began.
  claim if succeeds {
    began = @shifts_run * scenario.shift_minutes
    every minute: Int, wind: Wind {
      if minute >= began and (every next in coming { minute < next.at }) {
        is_blowing(result, minute, wind) == is_blowing(@winds, max(began - 1, 0), wind)
      }
    }
  }

  claim if succeeds {
    every wind in coming { result.has(wind) }
  }

  start = scenario.end_of(@shifts_run)
  if coming.any(wind => wind.at < start) {
    fail invalid("winds", "can't change before minute {start}")
  }

  keeps_opening_wind = start == 0 and coming.all(wind => wind.at > 0)
  winds = @winds_before(if keeps_opening_wind { 1 } else { start }) + coming
  fire.validate_winds(winds)
  winds
}

// Whether this is the latest of the winds to have started by that minute.
spec fn is_blowing(winds: [Wind], minute: Int, wind: Wind) -> Bool {
  winds.has(wind)
    and wind.at <= minute
    and every other in winds { other.at <= wind.at or other.at > minute }
}

pub data ExerciseIndexes { instructor: store.Index<Text>, deadline: store.Due }

pub ExerciseIndexes is store.Indexes<Text, Exercise> {
  fn add_keys(edit self, _id: Text, exercise: Exercise) {
    @instructor.add(exercise.instructor)
    @deadline.add(exercise.deadline)
  }
}

// A seat is a cadet's id and an exercise's. It's unique, since a cadet commands just one sector.
pub data CadetIndexes { seat: store.Index<(Text, Text)> }

pub CadetIndexes is store.Indexes<(Text, Text), Text> {
  fn add_keys(edit self, key: (Text, Text), cadet: Text) { @seat.add_unique((cadet, key.0)) }
}

pub type State {
  exercises: store.Table<Text, Exercise, store.InMemory, ExerciseIndexes> = store.Table(),
  scenarios: store.Table<Text, Scenario> = store.Table(),  // by exercise

  // The id of each sector's cadet, by exercise and sector.
  cadets: store.Table<(Text, Text), Text, store.InMemory, CadetIndexes> = store.Table(),

  // The next shift's orders, by exercise, sector and crew.
  orders: store.Table<(Text, Text, Text), Order> = store.Table(),

  // The trials used since the last shift ran, by exercise and sector.
  trials: store.Table<(Text, Text), Size> = store.Table(),

  situations: store.Table<Text, Situation> = store.Table(),  // by exercise

  // By exercise and shift. One exercise's can take 100 MB, so reads share them and don't copy.
  logs: store.Table<(Text, Int), Frozen<List<CrewLog>>> = store.Table(),
}

pub State is store.Tables

pub const database = saved_state.Database<State>.new()

// The job that runs a shift.
pub data ClosedShift { exercise_id: Text, shift: Int }
pub ClosedShift is Json { is_saved = true }

pub data ClosedShifts {}

pub ClosedShifts is jobs.Queue {
  name = "closed_shifts"
  Value = ClosedShift
}

pub State is saved_state.Stored {
  keeps_members = true
  keeps_jobs = true

  fn rules(before: State, after: State, edit tx: Tx) {
    // A new table won't compile until it's listed here.
    State { exercises, scenarios, cadets, orders, trials, situations, logs } = after

    by_instructor = exercises.all_changes(before.exercises, (_, was, now) => match (was, now) {
      (some(earlier), some(later)) => later.instructor == earlier.instructor
        and (earlier.instructor == tx.user_id or later.is_due_after(earlier, tx.now))
      (some(exercise), none) | (none, some(exercise)) => exercise.instructor == tx.user_id
      (none, none) => true
    })

    kept_by_instructor = tx.keeps_rule("only its instructor can change an exercise", by_instructor)
    proved require kept_by_instructor

    past_winds_stay = exercises.all_changes(before.exercises, (id, was, now) => {
      (some(earlier), some(later), some(scenario)) = (was, now, scenarios.get(id)) else return true
      start = scenario.end_of(earlier.shifts_run)
      later.winds == earlier.winds
        or (earlier.phase is :open and later.winds_before(start) == earlier.winds_before(start))
    })

    kept_past_winds =
      tx.keeps_rule("the wind of a shift that has closed never changes", past_winds_stay)
    proved require kept_past_winds

    // This isn't in the field's type, since older data may hold a deadline that's further off.
    deadlines_fit = exercises.all_changes(before.exercises, (_, was, now) => {
      deadline = now?.deadline else return true
      deadline == was?.deadline or time.min_millis <= deadline.ms() <= time.max_millis
    })

    kept_deadlines_fit = tx.keeps_rule("a new deadline can be written in RFC 3339", deadlines_fit)
    proved require kept_deadlines_fit

    is_fixed = scenarios.all_changes(before.scenarios, (id, _, scenario) => {
      if scenario is none { not exercises.has(id) } else { not before.exercises.has(id) }
    })

    kept_is_fixed =
      tx.keeps_rule("a scenario stays the same for as long as its exercise exists", is_fixed)
    proved require kept_is_fixed

    assigned_by_instructor = cadets.all_changes(before.cadets, ((id, _), was, now) => {
      before.instructs(tx.user_id, id) or (was == tx.user_id and now is none)
    })

    kept_assigned_by_instructor =
      tx.keeps_rule("only the instructor can assign or take away a sector", assigned_by_instructor)
    proved require kept_assigned_by_instructor

    by_commander = orders.all_changes(before.orders, ((id, sector, _), _, order) => {
      if order is none {
        return not exercises.has(id) or shift_run(before, after, id) is not none
      }

      before.cadets.get((id, sector)) == tx.user_id and before.exercises.get(id)?.phase == :open
    })

    kept_by_commander =
      tx.keeps_rule("only a sector's cadet gives its orders, while the shift is open", by_commander)
    proved require kept_by_commander

    // The rule above goes by an order's sector, but a shift looks it up by its crew.
    own_crews = orders.all_changes(before.orders, ((id, sector, crew), _, order) => {
      order is none
        or (scenarios.get(id) is some(scenario)
          and scenario.sectors.any(
            it => it.name == sector and it.crews.any(each => each.name == crew)
          ))
    })

    kept_own_crews = tx.keeps_rule("an order is for one of its sector's crews", own_crews)
    proved require kept_own_crews

    within_allowance = trials.all_changes(before.trials, ((id, sector), was, now) => {
      used = now else return not exercises.has(id) or shift_run(before, after, id) is not none
      exercise = before.exercises.get(id) else return false
      used == (was else 0) + 1
        and used <= exercise.trials_per_shift
        and exercise.phase is :open
        and before.cadets.get((id, sector)) == tx.user_id
        and exercise.instructor != tx.user_id
    })

    kept_within_allowance = tx.keeps_rule(
      "only a sector's cadet uses its trials, one at a time and within the allowance",
      within_allowance,
    )
    proved require kept_within_allowance

    moves_forward = exercises.all_changes(before.exercises, (id, was, now) => {
      (some(earlier), some(later)) = (was, now) else return true
      if later.shifts_run == earlier.shifts_run {
        later.phase == earlier.phase or (earlier.phase is :open and later.phase is :running)
      } else {
        shift_run(before, after, id) is some(shift) and logs.has((id, shift))
      }
    })

    kept_moves_forward =
      tx.keeps_rule("a closed shift is never reopened, and none is skipped", moves_forward)
    proved require kept_moves_forward

    // These two are checked on each change and not proved here, since the ground comes from a job.
    ground_is_kept = situations.all_changes(before.situations, (id, was, now) => match (was, now) {
      (some(earlier), some(later)) =>
        shift_run(before, after, id) is not none and later.ground.follows(earlier.ground)
      (some(_), none) => not exercises.has(id)
      (none, _) => not before.exercises.has(id)
    })

    tx.guard_rule("only a shift changes the ground, and nothing burns twice", ground_is_kept)

    // Every earlier shift's map is read from the times in the latest ground.
    past_maps_stay = situations.all_changes(before.situations, (id, was, now) => {
      (some(earlier), some(later), some(scenario)) = (was, now, scenarios.get(id)) else return true
      shift = shift_run(before, after, id) else return true
      later.ground.changed_between(
        earlier.ground,
        scenario.end_of(shift - 1),
        scenario.end_of(shift),
      )
    })

    tx.guard_rule("a shift changes the ground only within its own minutes", past_maps_stay)

    logged_once = logs.all_changes(before.logs, ((id, shift), was, now) => {
      if now is none {
        not exercises.has(id)
      } else {
        was is none and shift_run(before, after, id) == shift
      }
    })

    kept_logged_once = tx.keeps_rule("a shift runs once, and its logs never change", logged_once)
    proved require kept_logged_once

    within_quota = exercises.all_new_values(
      before.exercises,
      exercise => exercise.instructor,
      instructor => exercises.count_by(it => it.instructor, instructor) <= max_exercises,
    )
    tx.guard_rule(
      "an instructor has at most 50 exercises",
      within_quota,
      message: "You have too many exercises. Delete one first.",
    )
  }
}

// Whether this is what the service makes of an exercise by itself, with no instructor.
fn Exercise.is_due_after(self, earlier: Exercise, now: Moment) -> Bool {
  match earlier.phase {
    :open => earlier.is_overdue(now)
      and self == Exercise { ..earlier, phase: :running, deadline: none }
    :running => @phase is not :running
      and @shifts_run == earlier.next_shift()
      and self == Exercise { ..earlier, phase: @phase, shifts_run: @shifts_run }
    :over => false
  }
}

// The closed shift of this exercise that a change ran, if it ran one.
fn shift_run(before: State, after: State, id: Str) -> Int? {
  (earlier, later) = (try before.exercises.get(id), try after.exercises.get(id))
  if earlier.phase is :running and later.shifts_run == earlier.next_shift() {
    later.shifts_run
  } else {
    none
  }
}
