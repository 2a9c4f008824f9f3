// The stored data, and the rules that every change has to follow. The tables are private, so other
// modules reach them only through access.stet and changes.stet.
part access, changes

import error
import server/saved_state { Tx }
import server/store
import ./fire { Wind }
import ./orders { Order }
import ./scenario { Scenario }
import ./terrain { invalid }

const max_exercises = 50

pub type Title = Text
  where not it.is_blank() and it.char_count() <= 120, "must have 1 to 120 characters"

pub data Exercise { instructor: Text, title: Title, winds: List<Wind>, shifts_run: Size = 0 }

pub fn Exercise.next_shift(self) -> Int { @shifts_run + 1 }

pub data ExerciseIndexes { instructor: store.Index<Text> }

pub ExerciseIndexes is store.Indexes<Text, Exercise> {
  fn add_keys(edit self, _id: Text, exercise: Exercise) { @instructor.add(exercise.instructor) }
}

// A seat is a cadet's id and an exercise's. It's unique, since a cadet commands just one sector.
pub data CadetIndexes { seat: store.Index<(Text, Text)> }

pub CadetIndexes is store.Indexes<(Text, Text), Text> {
  fn add_keys(edit self, key: (Text, Text), cadet: Text) { @seat.add_unique((cadet, key.0)) }
}

pub type State {
  exercises: store.Table<Text, Exercise, store.InMemory, ExerciseIndexes> = store.Table(),
  scenarios: store.Table<Text, Scenario> = store.Table(),  // by exercise

  // The id of each sector's cadet, by exercise and sector.
  cadets: store.Table<(Text, Text), Text, store.InMemory, CadetIndexes> = store.Table(),

  // The next shift's orders, by exercise, sector and crew.
  orders: store.Table<(Text, Text, Text), Order> = store.Table(),
}

pub State is store.Tables

pub const database = saved_state.Database<State>.new()

pub State is saved_state.Stored {
  keeps_members = true

  fn rules(before: State, after: State, edit tx: Tx) {
    // A new table won't compile until it's listed here.
    State { exercises, scenarios, cadets, orders } = after

    by_instructor = exercises.all_changes(before.exercises, (_, was, now) => {
      (was?.instructor else tx.user_id) == tx.user_id
        and (now?.instructor else tx.user_id) == tx.user_id
    })

    tx.guard_rule("only its instructor can change an exercise", by_instructor)

    is_fixed = scenarios.all_changes(before.scenarios, (id, _, scenario) => {
      if scenario is none { not exercises.has(id) } else { not before.exercises.has(id) }
    })

    tx.guard_rule("a scenario stays the same for as long as its exercise exists", is_fixed)

    assigned_by_instructor = cadets.all_changes(before.cadets, ((id, _), was, now) => {
      before.instructs(tx.user_id, id) or (was == tx.user_id and now is none)
    })

    tx.guard_rule("only the instructor can assign or take away a sector", assigned_by_instructor)

    by_commander = orders.all_changes(before.orders, ((id, sector, _), _, order) => {
      if order is none {
        not exercises.has(id)
      } else {
        before.cadets.get((id, sector)) == tx.user_id
      }
    })

    tx.guard_rule("only a sector's cadet can give orders to its crews", by_commander)

    within_quota = exercises.all_new_values(
      before.exercises,
      exercise => exercise.instructor,
      instructor => exercises.count_by(it => it.instructor, instructor) <= max_exercises,
    )
    tx.guard_rule(
      "an instructor has at most 50 exercises",
      within_quota,
      message: "You have too many exercises. Delete one first.",
    )
  }
}
