// The routes for trying a shift before it runs.
import json { Json }
import server/http { Request, Response, SignedIn }
import server/verbs { Verbs }
import ./state { Allowance, database }

pub fn add_routes(edit router: http.Router<Text>) {
  router.write("PUT /exercises/:id/trials", set_allowance)
}

data NewAllowance is Json { per_shift: Allowance }

fn set_allowance(caller: SignedIn<Text>, request: Request, id: Str, new: NewAllowance) -> Response {
  database.write(request, caller, (state, tx) => {
    state.set_allowance(state.viewer(tx.user_id, id), new.per_shift)
    http.empty(204)
  })
}
