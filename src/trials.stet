// The routes for trying a shift before it runs.
import json { Json }
import server/http { Request, Response, SignedIn }
import server/verbs { Verbs }
import ./state { Allowance, database }
import ./trial { Proposal }

pub fn add_routes(edit router: http.Router<Text>) {
  router.write("PUT /exercises/:id/trials", set_allowance)

  // The body may have 100 points for each of 144 crews. A client that has left gets no answer, so
  // its trial is dropped, and isn't counted.
  options = http.Options { max_body: 1 << 20, time_limit: 10m, cancel_on_disconnect: true }

  // allow(mass-assignment): all of an order is the sender's to choose, and none is saved.
  router.with(options, group => group.write("POST /exercises/:id/shifts/:shift/trial", try_shift))
}

// A large trial takes seconds, which is too long for a change to the store. So it's played first,
// and only answered once it has been counted.
fn try_shift(
  caller: SignedIn<Text>,
  request: Request,
  id: Str,
  shift: Int,
  proposal: Proposal,
) -> Response {
  now = Clock.now()
  trial = database.read(
    request,
    state => state.trial(state.viewer(caller.id, id), shift, proposal, now),
  ) catch refusal {
    if refusal.status != 409 { fail refusal }

    // This lets a repeat of a sector's last trial, under one Idempotency-Key, get its answer.
    return database.write(request, caller, (_, _) => fail refusal)
  }

  findings = request.compute(() => json.encode(trial.play()))
  database.write(request, caller, (state, tx) => {
    state.use_trial(tx, state.viewer(tx.user_id, id), shift, proposal)
    http.json(200, findings)
  })
}

data NewAllowance is Json { per_shift: Allowance }

fn set_allowance(caller: SignedIn<Text>, request: Request, id: Str, new: NewAllowance) -> Response {
  database.write(request, caller, (state, tx) => {
    state.set_allowance(state.viewer(tx.user_id, id), new.per_shift)
    http.empty(204)
  })
}
