// Runs closed shifts in the background. A large one takes seconds, which is too long for a change
// to the store. Nothing that a shift depends on can change while it's closed.
import cores
import error
import tasks
import server/http
import server/jobs { Queue }
import ./simulation { Aftermath }
import ./state { ClosedShift, ClosedShifts, State, database }

pub fn add_tasks(edit router: http.Router<Text>) {
  router.background(() => jobs.when_due(database, State.deadlines, State.close_at_deadline))
  router.background(() => run_closed_shifts(run))
}

fn run_closed_shifts(
  run_one: concurrent fn(jobs.Job<ClosedShift>) -> Aftermath? fails error.Error,
) {
  // Instructors take turns, so one with many exercises doesn't hold up the others. The limits
  // are many times what the largest shift takes. An exercise can't go on until its closed shift has
  // run, so that's never given up.
  options = jobs.Options {
    give_up: :not_ever,
    max_concurrent: 4,
    max_concurrent_per_owner: 1,
    try_timeout: 10m,
    limits: tasks.Limits { cpu: :total(3m) },
  }

  ClosedShifts {}.run(
    database,
    :peer_per_owner,
    run_one,
    (state, _, closed, aftermath) => if aftermath is some(ran) { state.save_shift(closed, ran) },
    options,
  )
}

// Returns none if the exercise has been deleted.
fn run(job: jobs.Job<ClosedShift>) -> Aftermath? {
  (shift, orders) = try database.state().shift_to_run(job.value)
  aftermath = cores.compute(() => simulation.run_shift(shift, orders))
  aftermath else fail error.unavailable("the shift was interrupted")
}
