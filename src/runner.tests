// A scene has no memory limit, so this one's server has the real routes and queue, and fails each
// try at one shift as it would if memory were short.
import settings
import server/members
import server/saved_state
import server/scenarios { TestClient, anonymous, as_user, becomes_true, day, wait }
import ./accounts
import ./approval
import ./exercises
import ./shifts

fn serve_short_of_memory(shift: Int, outage: Duration) -> u8 {
  mended = Clock.now() + outage
  policy = approval.Policy.from_settings()
  with settings.Given = settings.give(policy), saved_state.Store = database.open() {
    http.serve(
      "127.0.0.1",
      8090,
      http.Config {},
      request => members.identify_caller(request, database.members()),
      http.coded_errors,
      router => {
        accounts.add_routes(edit router)
        exercises.add_routes(edit router)
        shifts.add_routes(edit router)
        router.background(() => run_closed_shifts(job => {
          if job.value.shift == shift and Clock.now() < mended {
            fail error.unavailable("it ran out of memory")
          }

          run(job)
        }))
      },
      store: database.upkeep(),
    )
  }

  0
}

const ridge: [u8] = embed "../examples/ridge.json"

fn sign_up() -> TestClient {
  as_user("ann").with_login(anonymous().post("/join", "name=ann&password=ann+password", :form))
}

fn create(instructor: TestClient) -> Text {
  "/exercises/{instructor.post("/exercises", ridge.utf8_lossy()).text_at("id")}"
}

test "a closed shift runs in the end, however long its tries have been failing" with scenarios {
  outage = each(day, 4 * day, 20 * day)
  scenarios.run(
    () => serve_short_of_memory(1, outage),
    () => {
      ann = sign_up()
      path = create(ann)
      expect ann.post("{path}/shifts/1/close", "").status() == 202
      wait(outage - 1h)
      expect ann.get(path).text_at("phase") == "running"

      wait(1h)
      expect becomes_true(15m, () => ann.get(path).int_at("shifts_run") == 1)
    },
  )
}

test "a shift that keeps failing doesn't hold up its instructor's other exercises" with scenarios {
  scenarios.run(
    () => serve_short_of_memory(2, 20 * day),
    () => {
      ann = sign_up()
      stuck = create(ann)
      expect ann.post("{stuck}/shifts/1/close", "").status() == 202
      expect becomes_true(5s, () => ann.get(stuck).int_at("shifts_run") == 1)
      expect ann.post("{stuck}/shifts/2/close", "").status() == 202
      wait(4 * day)

      for _ in 0..3 {
        other = create(ann)
        expect ann.post("{other}/shifts/1/close", "").status() == 202
        expect becomes_true(5s, () => ann.get(other).int_at("shifts_run") == 1)
      }
    },
  )
}
