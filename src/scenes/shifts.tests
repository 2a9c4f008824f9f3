// Closing a shift, by hand or at its deadline, and getting it run.
import tasks
import time
import server/scenarios { becomes_true, day, kill, set_disk_fault, start, wait }
import ../main { with_server }
import ./helpers {
  Class, create, from_now, is_invalid, north_break, rest_order, sign_up, start_class, valley,
}

with scenarios

// ## Closing

test "the instructor closes each shift in turn, until the exercise is over" {
  with_server(() => {
    Class { exercise, bo, .. } = start_class()
    expect exercise.give_order(bo, "alpha", north_break).status() == 204
    expect bo.post("{exercise.path}/shifts/1/close", "").status() == 403
    expect exercise.close(2).status() == 409

    exercise.run(1)
    expect bo.get(exercise.path).text_at("phase") == "open" and exercise.close(1).status() == 409
    expect bo.get("{exercise.path}/orders").json_at("orders") == `{}`
    expect exercise.give_order(bo, "alpha", north_break).status() == 409

    exercise.run(2)
    expect bo.get(exercise.path).text_at("phase") == "over" and exercise.close(3).status() == 409
    expect exercise.give_order(bo, "alpha", north_break, 3).status() == 409
  })
}

test "an order that races the close is either carried out or refused" {
  with_server(() => {
    Class { exercise, bo, .. } = start_class()
    statuses = simulate(only: [], () => {
      tasks.map_index(3, i => {
        if i == 0 {
          exercise.give_order(bo, "alpha", north_break).status()
        } else {
          exercise.close(1).status()
        }
      })
    })

    exercise.wait_for(1)
    expect statuses[0] is 204 | 409 and statuses[1..].sorted() == [202, 409]
    expect exercise.report().int_at("total.squares_cleared")
      == if statuses[0] == 204 { 2 } else { 0 }
    expect bo.get("{exercise.path}/orders").json_at("orders") == `{}`
  })
}

test "whatever fails, a closed shift runs once, with the orders that were given" {
  with_server(() => {
    Class { exercise, bo, cy, .. } = start_class()
    expect exercise.order_both_breaks(bo, cy).all(reply => reply.status() == 204)
    reply = simulate(() => {
      closed = exercise.close(1)
      wait(5s)
      closed
    })

    // An instructor who wasn't told that it closed tries again.
    if reply.end is not :status(202) { expect exercise.close(1).status() is 202 | 409 }
    exercise.wait_for(1)
    wait(1h)
    report = exercise.report()
    expect report.int_at("shift") == 1 and report.int_at("total.squares_cleared") == 4
  })
}

test "a closed shift still runs after the disk has been full for four days" {
  with_server(() => {
    ann = sign_up("ann")
    waiting = List.filled_by(3, _ => create(ann, valley("Ridge")))

    // An instructor's shifts run one at a time, so the last is still waiting when the disk fills.
    set_disk_fault(:slow(2s))
    replies = tasks.map_index(3, i => waiting[i].close(1))
    expect replies.all(reply => reply.status() == 202)
    set_disk_fault(:full)
    wait(4 * day)
    expect waiting.any(it => ann.get(it.path).text_at("phase") == "running")

    set_disk_fault(:ok)
    expect becomes_true(15m, () => waiting.all(it => ann.get(it.path).int_at("shifts_run") == 1))
  })
}

test "an exercise can be deleted while its shift runs" {
  with_server(() => {
    Class { exercise, ann, bo, .. } = start_class()
    simulate(only: [], () => {
      expect exercise.close(1).status() == 202
      expect ann.delete(exercise.path).status() == 204
      wait(1m)
    })

    expect bo.get(exercise.path).status() == 404
  })
}

// ## Deadlines

test "a shift runs by itself at its deadline, even if the server was down then" {
  with_server(() => {
    Class { exercise, bo, .. } = start_class()
    expect exercise.set_deadline(1, from_now(-1m)).status() == 400
    expect exercise.set_deadline(1, from_now(2h)).status() == 204
    wait(119m)
    expect exercise.give_order(bo, "alpha", north_break).status() == 204

    kill()
    wait(1h)
    start([])
    expect exercise.give_order(bo, "alpha", rest_order).status() == 409
    exercise.wait_for(1)
    expect exercise.report().int_at("total.squares_cleared") == 2
    expect bo.get(exercise.path).json_at("deadline") == "null"
  })
}

test "a deadline that's withdrawn, or that the instructor beat, closes nothing" {
  with_server(() => {
    Class { exercise, ann, .. } = start_class()
    expect exercise.set_deadline(1, from_now(1h)).status() == 204
    exercise.run(1)
    wait(2h)
    expect exercise.set_deadline(2, from_now(1h)).status() == 204
    expect ann.put("{exercise.path}/shifts/2/deadline", `{"at":null}`).status() == 204
    wait(2h)
    expect exercise.report().int_at("shift") == 1
  })
}

test "a deadline after the year 9999 in UTC is refused, and the last one stays" {
  with_server(() => {
    Class { exercise, bo, .. } = start_class()
    expect exercise.set_deadline(1, "9999-12-31T23:59:59Z").status() == 204
    refused = exercise.set_deadline(1, "9999-12-31T23:00:00-05:00")
    expect is_invalid(refused, "at")
    expect bo.get(exercise.path).text_at("deadline") == "9999-12-31T23:59:59.000Z"
  })
}

test "a deadline is taken exactly if it can come back in RFC 3339" {
  with_server(() => {
    Class { exercise, bo, .. } = start_class()
    var shown: Moment? = none
    for clock in [
      "00:00:00", "00:01:00", "18:59:59.999999", "19:00:00", "23:59:59.9999999", "23:59:60",
    ] {
      for offset in ["Z", "+00:01", "+23:59", "-00:01", "-05:00", "-23:59"] {
        sent = "9999-12-31T{clock}{offset}"
        reply = exercise.set_deadline(1, sent)
        if time.parse(sent) is some(deadline) {
          expect reply.status() == 204
          shown = deadline
        } else {
          expect is_invalid(reply, "at")
        }

        expect time.parse(bo.get(exercise.path).text_at("deadline")) == shown
      }
    }
  })
}
