import ./orders { Lookout, Strip }
import ./samples { at, sample }
import ./simulation { Shift, Situation }

// Plays one shift for each pair of orders.
fn history_of(scenario: Scenario, shifts: [(Order, Order)]) -> History {
  var situation = Situation.first(scenario), logs = List<Frozen<List<CrewLog>>>()
  for index, (a, b) in shifts {
    by_crew = Map<Text, Order>.of_pairs([("a", a), ("b", b)])
    shift = Shift { scenario, winds: [], number: index + 1, before: situation }
    aftermath = simulation.run_shift(shift, by_crew)
    situation = aftermath.situation
    logs.push(Frozen.of(aftermath.logs))
  }

  History { scenario, winds: [], ground: situation.ground, logs }
}

test "a home is saved by crews once it would have burned without them" {
  scenario = Scenario { ..sample(["H....H.H", "~~~~S~~~"], at(1)), shift_minutes: 300 }
  cut = Order.clear(Strip { line: [at(4)] })
  history = history_of(scenario, [(cut, :rest), (:rest, :rest)])
  second = history.report()
  expect second.map == ["X###=H.H", "~~~~S~~~"]
  expect second.total == Tally {
    squares_burned: 4,
    squares_cleared: 1,
    homes_lost: 1,
    homes_saved: 2,
    homes_saved_by_crews: 1,
  }

  // The latest ground also gives each earlier shift's map.
  first = History { ..history, logs: copy history.logs[..1] }.report()
  expect first.map[0] == "X#**=H.H" and first.total.homes_saved_by_crews == 0
  expect History { ..history, logs: [] }.report().map[0] == "H*...H.H"
}

test "a shift that ran before there was an `overrun` keeps its `finished`" {
  strip = Order.clear(Strip { line: [at(1), at(2)] })
  var scenario = sample(["S..", "~~."], at(2, 1))
  scenario.sectors[0].crews[0].pace = 100
  var history = history_of(scenario, [(strip, :rest)])
  expect history.report().crews.get("a")?.outcome == :overrun

  history.logs[0].edit_value(logs => logs[0].ending.outcome = :finished)
  report = history.report()
  expect report.map[0] == "S=*" and report.crews.get("a")?.outcome == :finished
}

test "every withdrawal is listed, in order of time" {
  scenario = Scenario { ..sample(["S....."], at(5)), shift_minutes: 250 }
  (near, far) = (Order.lookout(Lookout { post: at(4) }), Order.lookout(Lookout { post: at(3) }))
  last = Order.lookout(Lookout { post: at(1) })
  report = history_of(scenario, [(far, near), (:rest, last)]).report()
  expect report.withdrawals.map(each => (each.crew, each.shift, each.left.minute, each.safe.minute))
    == [("b", 1, 87, 98), ("a", 1, 187, 195), ("b", 2, 388, 390)]
  expect report.withdrawals.all(each => each.lead_minutes == 10)
  expect report.crews.get("a")?.outcome == :rested and report.crews.get("b")?.outcome == :withdrew
}
