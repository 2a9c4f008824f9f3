// The stored data, and the rules that every change has to follow. The tables are private, so other
// modules reach them only through this module's functions.
import server/saved_state { Tx }
import server/store
import ./fire { Wind }
import ./scenario { Scenario }

const max_exercises = 50

pub type Title = Text
  where not it.is_blank() and it.char_count() <= 120, "must have 1 to 120 characters"

pub data Exercise { instructor: Text, title: Title, winds: List<Wind> }

pub data ExerciseIndexes { instructor: store.Index<Text> }

pub ExerciseIndexes is store.Indexes<Text, Exercise> {
  fn add_keys(edit self, _id: Text, exercise: Exercise) { @instructor.add(exercise.instructor) }
}

pub type State {
  exercises: store.Table<Text, Exercise, store.InMemory, ExerciseIndexes> = store.Table(),
  scenarios: store.Table<Text, Scenario> = store.Table(),  // by exercise
}

pub State is store.Tables

pub const database = saved_state.Database<State>.new()

pub State is saved_state.Stored {
  keeps_members = true

  fn rules(before: State, after: State, edit tx: Tx) {
    // A new table won't compile until it's listed here.
    State { exercises, scenarios } = after

    by_instructor = exercises.all_changes(before.exercises, (_, was, now) => {
      (was?.instructor else tx.user_id) == tx.user_id
        and (now?.instructor else tx.user_id) == tx.user_id
    })

    tx.guard_rule("only its instructor can change an exercise", by_instructor)

    is_fixed = scenarios.all_changes(before.scenarios, (id, _, scenario) => {
      if scenario is none { not exercises.has(id) } else { not before.exercises.has(id) }
    })

    tx.guard_rule("a scenario stays the same for as long as its exercise exists", is_fixed)

    within_quota = exercises.all_new_values(
      before.exercises,
      exercise => exercise.instructor,
      instructor => exercises.count_by(it => it.instructor, instructor) <= max_exercises,
    )
    tx.guard_rule(
      "an instructor has at most 50 exercises",
      within_quota,
      message: "You have too many exercises. Delete one first.",
    )
  }
}

// Returns the new exercise's id.
pub fn State.add_exercise(
  edit self,
  edit tx: Tx,
  title: Title,
  scenario: Scenario,
  winds: List<Wind>,
) -> Text {
  id = tx.new_id()
  @exercises.insert(id, Exercise { instructor: tx.user_id, title, winds })
  @scenarios.insert(id, scenario)
  id
}

fn State.erase(edit self, id: Str) {
  State { exercises: _, scenarios: _ } = self  // A new table won't compile until it's listed here.
  @exercises.remove(id)
  @scenarios.remove(id)
}

// Deletes a removed member's exercises. The library calls it as that member.
pub fn State.remove_member(edit self, edit tx: Tx, _member_id: Str) {
  for id in @exercises.all_with_key(it => it.instructor, tx.user_id).keys() { @erase(id) }
}
