// Proves that reading an exercise tells an outsider nothing. Nothing calls this code.
import error
import server/members { Members }
import ./debrief
import ./exercises
import ./shifts
import ./state { State }
import ./terrain { Point }

// Every GET route under /exercises/:id, with its parameters. Add a case for each new one.
pub type Get = view | orders | report(Size?) | map(Size?) | escape(Point)

fn answer(state: State, everyone: Members, user_id: Str, id: Str, get: Get) {
  match get {
    :view => _ = exercises.view_for(state, everyone, user_id, id)
    :orders => _ = shifts.orders_for(state, user_id, id)
    :report(shift) => _ = debrief.report_for(state, user_id, id, shift)
    :map(shift) => _ = debrief.map_for(state, user_id, id, shift)
    :escape(point) => _ = debrief.escape_for(state, user_id, id, point)
  }
}

// Whatever is stored, and whether or not the exercise exists, they get the same plain 404.
pub fn outsider_is_refused(
  state: State,
  everyone: Members,
  user_id: Str,
  id: Str,
  get: Get,
) -> ProofOnly<Bool> fails nothing {
  claim result

  answer(state, everyone, user_id, id, get) catch refusal {
    plain = error.not_found()
    return proof_only(state.is_in(user_id, id) or identical(refusal, plain))
  }

  proof_only(state.is_in(user_id, id))
}
