// Creating an exercise, and who is in it.
import server/scenarios { becomes_true, day, kill, start, stored_rows, wait }
import ../main { with_server }
import ./helpers { Class, is_invalid, post_exercise, sign_up, start_class, valley, wind }

with scenarios

// ## Creating one

test "an exercise that can't be played is refused, with the field at fault" {
  with_server(() => {
    ann = sign_up("ann")
    for (good, bad, field) in [
      ("..........H", ".........?H", "vegetation"),
      (`"shifts": 2`, `"shifts": 2, "heights": [[1]]`, "heights"),
      (`"shifts": 2`, "\"shifts\": 2, \"winds\": [{wind(5)}, {wind(5)}]"[..], "winds"),
      (`"margin_minutes": 30`, `"margin_minutes": 0`, "margin_minutes"),
      ("bravo", "alpha", "sectors[1].crews[0].name"),
      ("bravo", "a/b", "sectors[1].crews[0].name"),
    ] {
      reply = post_exercise(ann, valley("Ridge").replace(good, bad))
      expect is_invalid(reply, field)
    }
  })
}

test "an exercise is created once for each idempotency key, even across a crash" {
  with_server(() => {
    ann = sign_up("ann").with_header("idempotency-key", "k")
    id = post_exercise(ann, valley("Ridge")).text_at("id")
    kill()
    start([])
    expect post_exercise(ann, valley("Ridge")).text_at("id") == id
  })
}

// ## Cadets

test "a cadet sees an exercise for as long as they command a sector" {
  with_server(() => {
    Class { exercise, ann, bo, cy } = start_class()
    expect bo.get("/exercises").text_at("exercises.0.title") == "Ridge"
    expect bo.get(exercise.path).json_at("cadets") == `{"north":"bo","south":"cy"}`
    expect bo.get(exercise.path).text_at("vegetation.1") == "..........H"

    expect exercise.release(bo, "south").status() == 403
    expect exercise.release(bo, "north").status() == 204
    expect bo.get(exercise.path).status() == 404
    expect bo.get("/exercises").int_at("exercises.size") == 0

    expect cy.delete(exercise.path).status() == 403
    expect ann.delete(exercise.path).status() == 204
    expect cy.get(exercise.path).status() == 404
    expect cy.get("/exercises").int_at("exercises.size") == 0
  })
}

test "the instructor gives each cadet one sector, and may take one too" {
  with_server(() => {
    Class { exercise, ann, bo, .. } = start_class()
    expect exercise.assign("south", "bo").status() == 409
    expect exercise.assign("north", "bo").status() == 204
    expect exercise.assign("east", "ann").status() == 404
    expect exercise.assign("south", "zed").status() == 400
    expect bo.put("{exercise.path}/sectors/south/cadet", `{"name":"ann"}`).status() == 403
    expect exercise.assign("north", "ann").status() == 204
    expect bo.get(exercise.path).status() == 404
    expect ann.get("/exercises").int_at("exercises.size") == 1
  })
}

// ## Deleting an account

test "an old session needs the password to delete the account" {
  with_server(() => {
    ann = sign_up("ann")
    wait(day)
    expect ann.delete("/me").status() == 403
    expect ann.call("DELETE", "/me", `{"password":"ann password"}`).status() == 204
  })
}

test "deleting an account frees its sectors and deletes its exercises" {
  with_server(() => {
    Class { exercise, ann, bo, cy } = start_class()
    expect cy.delete("/me").status() == 204
    expect becomes_true(1m, () => stored_rows("cadets").size == 1)
    expect sign_up("cy").get(exercise.path).status() == 404
    expect bo.get(exercise.path).status() == 200

    expect ann.delete("/me").status() == 204
    expect becomes_true(1m, () => bo.get(exercise.path).status() == 404)
  })
}
