// These tests break each rule in `State.rules` on purpose. The routes never do, so nothing else
// would notice if a rule were weakened or removed.
import ./samples { at, sample }

fn tx_for(user_id: Str) -> Tx { saved_state.fake_tx(user_id, Moment.epoch()) }

fn State.add_sample(edit self, id: Str, instructor: Str) {
  @exercises.put(id, Exercise { instructor, title: "Ridge", winds: [] })
  @scenarios.put(id, sample(["S.."], at(2)))
}

// Returns whether the rules let `user_id` make this edit to a State in which Ann instructs "e",
// and Bo commands its sector.
fn is_allowed(user_id: Str, make_edit: fn(edit State)) -> Bool {
  var before = State {}
  before.add_sample("e", "ann")
  before.cadets.put(("e", "all"), "bo")
  before.orders.put(("e", "all", "a"), :rest)
  var after = copy before, tx = tx_for(user_id)
  make_edit(edit after)
  saved_state.run_rules(before, after, edit tx)
  tx.broken_rule is none
}

test "only its instructor can change an exercise" {
  expect is_allowed("ann", state => state.erase("e"))
  expect not is_allowed("bo", state => state.erase("e"))
  expect not is_allowed("bo", state => state.add_sample("e", "bo"))
  expect not is_allowed("bo", state => state.add_sample("f", "ann"))
}

test "a scenario stays the same for as long as its exercise exists" {
  expect not is_allowed("ann", state => state.scenarios.put("e", sample(["S.."], at(1))))
  expect not is_allowed("ann", state => state.scenarios.remove("e"))
}

test "only the instructor can assign or take away a sector" {
  expect is_allowed("ann", state => state.cadets.put(("e", "all"), "cy"))
  expect is_allowed(each("ann", "bo"), state => state.cadets.remove(("e", "all")))
  expect not is_allowed(each("bo", "cy"), state => state.cadets.put(("e", "all"), "cy"))
  expect not is_allowed("cy", state => state.cadets.remove(("e", "all")))
}

test "only a sector's cadet can give orders to its crews" {
  expect is_allowed("bo", state => state.orders.put(("e", "all", "b"), :rest))
  expect not is_allowed(each("ann", "cy"), state => state.orders.put(("e", "all", "b"), :rest))
  expect not is_allowed("bo", state => state.orders.put(("e", "other", "c"), :rest))
  expect not is_allowed(each("ann", "cy"), state => state.orders.remove(("e", "all", "a")))
}

test "an instructor has at most 50 exercises" {
  expect is_allowed("ann", state => for i in 1..50 { state.add_sample("{i}", "ann") })
  expect not is_allowed("ann", state => for i in 1..51 { state.add_sample("{i}", "ann") })
}

test "a removed member's exercises and sectors are deleted, and nobody else's are" {
  var state = State {}, tx = tx_for("ann")
  state.add_sample("e", "ann")
  state.add_sample("f", "bo")
  state.cadets.put(("e", "all"), "bo")
  state.cadets.put(("f", "north"), "ann")
  state.cadets.put(("f", "south"), "cy")
  state.remove_member(edit tx, "ann")
  expect state.exercises.all().keys() == ["f"] and state.scenarios.all().keys() == ["f"]
  expect state.cadets.all().keys() == [("f", "south")]
}
