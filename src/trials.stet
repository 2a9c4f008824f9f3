// The routes for trying a shift before it runs.
import cores
import error
import json { Json }
import server/http { Request, Response, SignedIn }
import server/slots
import server/verbs { Verbs }
import ./orders { max_plan_bytes }
import ./state { Allowance, database }
import ./trial { Proposal, Trial }

// Trials on a map of more squares than this wait apart, so that they don't hold up quick ones.
const small_map_squares = 2_500

pub fn add_routes(edit router: http.Router<Text>) {
  router.write("PUT /exercises/:id/trials", set_allowance)

  options = http.Options {
    max_body: max_plan_bytes,
    cpu: 5s,  // `compute` may use 40 times this, which is about what a closed shift gets.
    time_limit: 10m,
    cancel_on_disconnect: true,  // so that a trial that nobody will see isn't counted
  }

  // allow(mass-assignment): all of an order is the sender's to choose, and none is saved.
  router.with(options, group => group.write("POST /exercises/:id/shifts/:shift/trial", try_shift))
}

// A large trial takes seconds, which is too long for a change to the store. So it's played first,
// and only answered once it has been counted.
fn try_shift(
  caller: SignedIn<Text>,
  request: Request,
  id: Str,
  shift: Int,
  proposal: Proposal,
) -> Response {
  findings = play_in_turn(request, caller.id, id, shift, proposal) catch refusal {
    if refusal.status != 409 { fail refusal }

    // This lets a repeat of a sector's last trial, under one Idempotency-Key, get its answer.
    return database.write(request, caller, (_, _) => fail refusal)
  }

  database.write(request, caller, (state, tx) => {
    state.use_trial(tx, state.viewer(tx.user_id, id), shift, proposal)
    http.json(200, findings)
  })
}

// Returns the findings as JSON. Reads and closed shifts use the same helper threads, and a whole
// class's trials would crowd them out, so only a few are played at once.
fn play_in_turn(request: Request, user_id: Str, id: Str, shift: Int, proposal: Proposal) -> Text {
  // This refuses a bad trial without making it wait.
  squares = read_trial(request, user_id, id, shift, proposal).shift.scenario.terrain.square_count()
  queue = if squares <= small_map_squares { "small trials" } else { "large trials" }
  findings = slots.run_when_free(queue, () => cores.count(), forever, () => {
    // While it waited, the shift may have closed, or the sector's last trial been used.
    trial = read_trial(request, user_id, id, shift, proposal)
    request.compute(() => json.encode(trial.play()))
  })

  findings else fail error.unavailable("too many trials are waiting")
}

fn read_trial(request: Request, user_id: Str, id: Str, shift: Int, proposal: Proposal) -> Trial {
  now = Clock.now()
  database.read(request, state => state.trial(state.viewer(user_id, id), shift, proposal, now))
}

data NewAllowance is Json { per_shift: Allowance }

fn set_allowance(caller: SignedIn<Text>, request: Request, id: Str, new: NewAllowance) -> Response {
  database.write(request, caller, (state, tx) => {
    state.set_allowance(state.viewer(tx.user_id, id), new.per_shift)
    http.empty(204)
  })
}
