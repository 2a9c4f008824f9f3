// The stored data. The tables are private, so other modules reach them only through access.stet,
// reads.stet and changes.stet. Every change has to follow `State.rules`, below.
part access, reads, changes, state_rules

import error
import json { Json }
import time
import server/jobs
import server/saved_state { Tx }
import server/store
import ./approval { Approval }
import ./fire { Wind }
import ./orders { Order }
import ./refusals { invalid }
import ./report { History }
import ./scenario { Scenario, Sector }
import ./simulation { Aftermath, CrewLog, Shift, Situation }
import ./trial { Proposal, Trial }

// A title goes in an SVG, which can't have control characters or the last two of U+FFFx.
pub type Title = Text
  where not it.is_blank()
      and it.char_count() <= 120
      and it.char_list().all(c => Int(c) is not 0..=31 | 0xfffe | 0xffff),
    "must have 1 to 120 printable characters"

// The trials that each sector may have in a shift.
pub type Allowance = Int where 0 <= it <= 100

// The next shift is open for orders, or closed and running, or there isn't one.
pub type Phase = open | running | over

pub data Exercise {
  instructor: Text,
  title: Title,
  winds: List<Wind>,
  shifts_run: Size = 0,
  phase: Phase = :open,
  deadline: Moment? = none,  // when the open shift closes by itself
  trials_per_shift: Allowance = 3,
}

pub fn Exercise.next_shift(self) -> Int { @shifts_run + 1 }

fn Exercise.is_overdue(self, now: Moment) -> Bool {
  @deadline is some(deadline) and deadline <= now
}

fn Exercise.winds_before(self, minute: Int) -> List<Wind> {
  @winds.filter(wind => wind.at < minute)
}

// Its winds, with these in place of all from the next shift's start on. The opening wind stays
// unless these have their own.
fn Exercise.winds_with(self, scenario: Scenario, coming: [Wind]) -> List<Wind> {
  // Until the first of these starts, the wind holds as it was when the shift began. That's the wind
  // of the previous shift's last minute, or the opening wind if there was no previous shift.
  claim if succeeds {
    began = @shifts_run * scenario.shift_minutes
    held_from = if @shifts_run == 0 { 0 } else { began - 1 }
    every minute: Int, wind: Wind {
      if minute >= began and (every next in coming { minute < next.at }) {
        is_blowing(result, minute, wind) == is_blowing(@winds, held_from, wind)
      }
    }
  }

  claim if succeeds {
    every wind in coming { result.has(wind) }
  }

  start = scenario.end_of(@shifts_run)
  if coming.any(wind => wind.at < start) {
    fail invalid("winds", "can't change before minute {start}")
  }

  keeps_opening = not coming.any(wind => wind.is_opening())
  winds = @winds.filter(wind => wind.at < start or (wind.is_opening() and keeps_opening)) + coming
  fire.validate_winds(winds)
  winds
}

// Whether this is the latest of the winds to have started by that minute.
spec fn is_blowing(winds: [Wind], minute: Int, wind: Wind) -> Bool {
  winds.has(wind)
    and wind.at <= minute
    and every other in winds { other.at <= wind.at or other.at > minute }
}

pub data ExerciseIndexes { instructor: store.Index<Text>, deadline: store.Due }

pub ExerciseIndexes is store.Indexes<Text, Exercise> {
  fn add_keys(edit self, _id: Text, exercise: Exercise) {
    @instructor.add(exercise.instructor)
    @deadline.add(exercise.deadline)
  }
}

// A seat is a cadet's id and an exercise's. It's unique, since a cadet commands just one sector.
pub data CadetIndexes { seat: store.Index<(Text, Text)> }

pub CadetIndexes is store.Indexes<(Text, Text), Text> {
  fn add_keys(edit self, key: (Text, Text), cadet: Text) { @seat.add_unique((cadet, key.0)) }
}

pub type State {
  exercises: store.Table<Text, Exercise, store.InMemory, ExerciseIndexes> = store.Table(),
  scenarios: store.Table<Text, Scenario> = store.Table(),  // by exercise

  // The id of each sector's cadet, by exercise and sector.
  cadets: store.Table<(Text, Text), Text, store.InMemory, CadetIndexes> = store.Table(),

  // The next shift's orders, by exercise, sector and crew.
  orders: store.Table<(Text, Text, Text), Order> = store.Table(),

  // The trials used since the last shift ran, by exercise and sector.
  trials: store.Table<(Text, Text), Size> = store.Table(),

  situations: store.Table<Text, Situation> = store.Table(),  // by exercise

  // By exercise and shift. One exercise's can take 100 MB, so reads share them and don't copy.
  logs: store.Table<(Text, Int), Frozen<List<CrewLog>>> = store.Table(),
}

pub State is store.Tables

pub const database = saved_state.Database<State>.new()

// The job that runs a shift.
pub data ClosedShift { exercise_id: Text, shift: Int }
pub ClosedShift is Json { is_saved = true }

pub data ClosedShifts {}

pub ClosedShifts is jobs.Queue {
  name = "closed_shifts"
  Value = ClosedShift
}

pub State is saved_state.Stored {
  keeps_members = true
  keeps_jobs = true

  fn rules(before: State, after: State, edit tx: Tx) {
    // A new table won't compile until it's listed here.
    State { exercises: _, scenarios: _, cadets: _, orders: _, trials: _, situations: _, logs: _ } =
      after

    // Exercises
    by_instructor = tx.keeps_rule(
      "only its instructor can change an exercise",
      is_changed_by_instructor(before, after, tx),
    )
    proved require by_instructor

    tx.guard_rule(
      "an instructor has at most 50 exercises",
      is_within_quota(before, after),
      message: "You have too many exercises. Delete one first.",
    )

    is_fixed = tx.keeps_rule(
      "a scenario stays the same for as long as its exercise exists",
      keeps_scenarios(before, after),
    )
    proved require is_fixed

    winds_stay = tx.keeps_rule(
      "the wind of a shift that has closed never changes",
      keeps_past_winds(before, after),
    )
    proved require winds_stay

    deadlines_fit = tx.keeps_rule(
      "a new deadline can be written in RFC 3339",
      can_write_new_deadlines(before, after),
    )
    proved require deadlines_fit

    in_order = tx.keeps_rule(
      "a closed shift is never reopened, and none is skipped",
      moves_forward(before, after),
    )
    proved require in_order

    // Sectors
    assigned_by_instructor = tx.keeps_rule(
      "only the instructor can assign or take away a sector",
      is_assigned_by_instructor(before, after, tx),
    )
    proved require assigned_by_instructor

    by_commander = tx.keeps_rule(
      "only a sector's cadet gives its orders, while the shift is open",
      is_ordered_by_commander(before, after, tx),
    )
    proved require by_commander

    own_crews =
      tx.keeps_rule("an order is for one of its sector's crews", orders_own_crews(before, after))
    proved require own_crews

    within_allowance = tx.keeps_rule(
      "only a sector's cadet uses its trials, one at a time and within the allowance",
      is_within_allowance(before, after, tx),
    )
    proved require within_allowance

    // What a shift leaves
    logged_once =
      tx.keeps_rule("a shift runs once, and its logs never change", is_logged_once(before, after))
    proved require logged_once

    // These two are checked on each change and not proved here, since the ground comes from a job.
    tx.guard_rule(
      "only a shift changes the ground, and nothing burns twice",
      keeps_ground(before, after),
    )

    tx.guard_rule(
      "a shift changes the ground only within its own minutes",
      keeps_past_maps(before, after),
    )
  }
}
