// The routes that show what has happened.
import server/http { Request, SignedIn }
import server/verbs { Verbs }
import ./report { Report }
import ./state { database }

pub fn add_routes(edit router: http.Router<Text>) {
  router.read("GET /exercises/:id/report", show_report)
}

// Shift 0 is the start. With none, it's the latest that has run.
data AsOf is http.Query { shift: Size? }

fn show_report(caller: SignedIn<Text>, request: Request, id: Str, as_of: AsOf) -> Report {
  database.read(request, state => state.history(state.viewer(caller.id, id), as_of.shift).report())
}
