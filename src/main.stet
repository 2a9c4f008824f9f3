// Hold the Ridge, a wildfire exercise for cadets. NOTES.md lists the rules that must always hold,
// and README.md says how each is checked.

import cores
import settings
import system
import server/auth
import server/config
import server/http
import server/members
import server/saved_state
import server/slots
import ./accounts
import ./approval
import ./debrief
import ./exercises
import ./privacy
import ./runner
import ./shifts
import ./state { database }
import ./trials

fn add_routes(edit router: http.Router<Text>) {
  accounts.add_routes(edit router)
  exercises.add_routes(edit router)
  shifts.add_routes(edit router)
  trials.add_routes(edit router)
  debrief.add_routes(edit router)
  runner.add_tasks(edit router)
  router.health("/healthz", () => true)
}

fn sign_in(request: http.SignInRequest) -> auth.SignIn<Text> {
  members.identify_caller(request, database.members())
}

// HOSTS lists the names that the server answers to, DATA is the folder for its data, and
// INSTRUCTOR_KEY is what it takes to create an exercise.
fn main() {
  system.private_file_modes()  // so that this machine's other users can't read what it saves
  host = settings.host("HOST") else "127.0.0.1"
  port = settings.port("PORT") else 8080

  http_config = http.Config {
    max_body: 65_536,
    logged_params: ["id"],  // The log shows each write's :id, so it mustn't be a secret.
  }

  // Check the settings first, since opening the data may upgrade it, and that can't be undone.
  http_config.validate(host)
  policy = approval.Policy.from_settings()
  with settings.Given = settings.give(policy),
      saved_state.Store = database.open(),
      slots.Slots = slots.SlotTable.new() {
    cores.each(config.core_count(port), _ => {
      http.serve(
        host,
        port,
        http_config,
        sign_in,
        http.coded_errors,
        add_routes,
        store: database.upkeep(),
      )
    })
  }
}
