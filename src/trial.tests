import ./samples { at, sample }
import ./simulation { Situation }

// Tries the first shift, with this line for the crew "a".
fn try_line(scenario: Scenario, line: List<Point>) -> Findings {
  shift = Shift { scenario, winds: [], number: 1, before: Situation.first(scenario) }
  orders = Map<Text, Order>.of_pairs([("a", Order.clear(Strip { line }))])
  Trial { shift, orders, past_logs: [] }.play()
}

test "a gap's minute may be after the exercise, and is null if the fire never comes" {
  scenario = Scenario { ..sample([".HS~.T"], at(0)), shift_minutes: 10, shift_count: 1 }
  findings = try_line(scenario, [at(5), at(0), at(5)])
  expect json.encode(findings.gaps)
    == `{"a":[{"x":5,"y":0,"minute":null},{"x":4,"y":0,"minute":null},{"x":1,"y":0,"minute":200}]}`
  expect findings.homes_at_risk.is_empty() and findings.fire_paths.is_empty()
}

test "a home is at risk up to the exercise's last minute, unless it burned at the start" {
  for (shift_minutes, count) in [(49, 0), (50, 1)] {
    scenario = Scenario { ..sample(["HHS"], at(0)), shift_minutes }
    expect try_line(scenario, [at(2)]).homes_at_risk
      == List.filled(count, Waypoint { x: 1, y: 0, minute: 200 })
  }
}

test "a home outside every sector is at risk, but has no path" {
  var scenario = sample(["H..HS"], at(1))
  scenario.sectors[0].northwest = at(1)
  findings = try_line(scenario, [at(4)])
  expect findings.homes_at_risk.map(home => (home.x, home.minute)) == [(0, 200), (3, 300)]
  expect findings.fire_paths.values().map(path => path.map(step => step.x)) == [[1, 2, 3]]
}
