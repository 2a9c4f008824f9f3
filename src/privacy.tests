import tasks
import server/saved_state
import ./state { long_exercise }

// `Get` lists every read of an exercise, so this covers a new one too.
test "no read takes memory for the walks of shifts that it doesn't show" (get: Get) {
  (state, everyone) = (long_exercise(), saved_state.fake_tx("ann", Moment.epoch()).members)
  tasks.isolated(limits: tasks.Limits { memory: 2 << 20 }, () => {
    answer(state, everyone, "ann", "e", get) catch refusal {
      expect get is :report(some(_)) | :map(some(_)) | :escape(_) and refusal.status is 400 | 404
    }
  })
}
