import ./orders { Lookout, Strip }
import ./outing { Outcome }
import ./samples { at, sample }
import ./terrain { Point }

fn clear(line: List<Point>) -> Order { :clear(Strip { line }) }
fn watch(post: Point) -> Order { :lookout(Lookout { post }) }

fn play(
  scenario: Scenario,
  a: Order,
  b: Order = :rest,
  number: Int = 1,
  situation: Situation? = none,
) -> Aftermath {
  orders = Map<Text, Order>.of_pairs([("a", a), ("b", b)])
  before = situation else Situation.first(scenario)
  run_shift(Shift { scenario, winds: [], number, before }, orders)
}

// How the crew's shift ended, and on which square and in which minute.
fn CrewLog.stop(self) -> (Outcome, Int, Int) {
  (@ending.outcome, @ending.walk_back[0].square, @ending.walk_back[0].at)
}

test "a crew clears at its pace with a lookout in sight, and at half of it without" {
  scenario = sample(["S.bT_______S~."], at(13))
  strip = clear([at(0), at(4)])
  watched = play(scenario, strip, watch(at(0)))
  expect watched.situation.ground.patches[1..4] == [:cleared(23), :cleared(68), :cleared(132)]
  expect watched.logs[0].stop() == (:finished, 3, 132) and watched.logs[0].squares_cleared == 3
  expect watched.logs[1].stop() == (:out_of_time, 0, 600)
  expect play(scenario, strip).logs[0].stop() == (:finished, 3, 252)
}

test "a lookout sees for a kilometer, once it's at its post" {
  scenario = sample(["S.___________~."], at(14))
  expect play(scenario, clear([at(1)]), watch(at(11))).logs[0].stop() == (:finished, 1, 33)
  expect play(scenario, clear([at(1)]), watch(at(12))).logs[0].stop() == (:finished, 1, 43)
}

test "a crew slows with each shift of clearing, until it rests" {
  scenario = Scenario { ..sample([".S......~."], at(9)), shift_count: 7 }
  var situation = Situation.first(scenario), minutes = List<Int>()
  for i, x in [2, 3, 4, 5, 6, -1, 7] {
    after =
      play(scenario, if x < 0 { :rest } else { clear([at(x)]) }, watch(at(1)), i + 1, situation)
    arrived = after.logs[0].track.last()?.at else panic("it has a start")
    minutes.push(after.logs[0].stop().2 - arrived)
    situation = after.situation
  }

  expect minutes == [20, 25, 34, 50, 50, 0, 20]
}

test "a crew withdraws with exactly the margin, and its unfinished square burns" {
  after = play(sample(["ST."], at(2)), :rest)
  expect after.situation.ground.patches[1] == :burned(250)

  var slow = sample(["S.T."], at(3))
  slow.sectors[0].crews[0].pace = 10
  fought = play(slow, clear([at(2)]))
  expect fought.logs[0].stop() == (:withdrew, 2, 237) and fought.logs[0].ending.lead == 10
  expect fought.situation.ground.patches == [:intact(0), :burned(350), :burned(250), :burned(0)]
}

test "a lookout on safe rock withdraws when the fire is about to cut its way out" {
  after = play(sample(["S.__", "~.~~"], at(1, 1)), watch(at(3)))
  expect after.logs[0].stop() == (:withdrew, 3, 83)
  expect after.situation.camps[0] == Camp { square: 0 }
}

test "a square that one crew clears lets another stay" {
  after = play(sample(["S.__", "~.~~"], at(1, 1)), watch(at(3)), clear([at(1)]))
  expect after.logs[0].stop() == (:out_of_time, 3, 593)
}

// The grass at (1, 1) catches in minute 100, on a lookout's short way back from (2, 1). That way
// takes 5 minutes, and the one round by the road takes 12.
fn with_a_long_way_round() -> Scenario { sample(["~.~", "S._", "_~_", "___"], at(1, 0)) }

test "a crew withdrew if the fire made its walk at the end of the shift a longer one" {
  log = play(with_a_long_way_round(), watch(at(2, 1))).logs[0]
  expect log.stop() == (:withdrew, 5, 588) and log.ending.lead is none
}

test "a crew withdrew if it has to go round ground that was hot when the shift began" {
  scenario = Scenario { ..with_a_long_way_round(), shift_minutes: 150 }
  first = play(scenario, :rest).situation
  expect play(scenario, watch(at(2, 1)), :rest, 2, first).logs[0].stop() == (:withdrew, 5, 288)
}

test "ground that's hot as a shift begins stays hot, though the fuel beside it is then cleared" {
  var scenario = Scenario { ..sample(["S._", "_T_"], at(1)), shift_minutes: 120 }
  scenario.sectors[0].crews[1].pace = 1_000
  first = play(scenario, :rest).situation
  after = play(scenario, watch(at(2)), clear([at(1, 1)]), 2, first)
  expect after.situation.ground.patches[4] is :cleared(_)
  expect after.logs[0].ending.walk_back.map(step => step.square) == [2, 5, 4, 3, 0]
}

test "a crew withdrew if the fire and the end of the shift send it back in the same minute" {
  stops = [89, 90, 91].map(shift_minutes => {
    play(Scenario { ..sample(["S.."], at(2)), shift_minutes }, watch(at(1))).logs[0].stop()
  })

  expect stops == [(:out_of_time, 1, 87), (:withdrew, 1, 88), (:withdrew, 1, 88)]
}

test "a crew withdraws if the fire bars its next square, and stays in if it bars the first" {
  var scenario = sample(["S.~", "~.~", "~.~"], at(1, 2))
  scenario.margin = 60
  expect play(scenario, clear([at(1, 0), at(1, 1)])).logs[0].stop() == (:withdrew, 1, 43)
  scenario.margin = 95
  expect play(scenario, clear([at(1, 1)])).logs[0].stop() == (:held_back, 0, 0)
  expect play(sample(["S~.~."], at(4)), clear([at(2)])).logs[0].stop() == (:out_of_reach, 0, 0)
}

test "a crew withdrew if the fire has already crossed its line, and cut off its next square" {
  strip = clear([at(1), at(4)])
  expect play(sample(["ST._.", "~~.~~"], at(2, 1)), strip).logs[0].stop() == (:withdrew, 1, 124)
}

test "a crew withdrew if the fire made the walk back from its next square too long" {
  var scenario = sample(["~.~~~", "S._T.", "_~_~~", "___~~"], at(1, 0))
  scenario.sectors[0].crews[0].pace = 63
  expect play(scenario, clear([at(3, 1), at(4, 1)])).logs[0].stop() == (:withdrew, 8, 581)
}

test "a crew withdrew if the fire and the end of the shift send it back as it finishes a square" {
  var scenario = sample(["S._T.", "~.~~~"], at(1, 1))
  scenario.sectors[0].crews[0].pace = 490
  scenario.shift_minutes = each(90, 600)
  log = play(scenario, clear([at(3), at(4)])).logs[0]
  expect log.stop() == (:withdrew, 3, 83) and log.ending.lead == 10
}

test "a crew is held back if the fire cut off its first square before the shift began" {
  scenario = Scenario { ..sample(["S.._.", "~~.~~"], at(2, 1)), shift_minutes: 110 }
  first = play(scenario, :rest).situation
  log = play(scenario, clear([at(4)]), :rest, 2, first).logs[0]
  expect log.stop() == (:held_back, 0, 110)
}

test "a square that catches as one shift ends doesn't overrun a crew in the next" {
  // The fire takes (3, 0) in minute 100, while the crew is still on the timber.
  for (shift_minutes, outcome) in [(99, Outcome.overrun), (100, Outcome.finished)] {
    var scenario = Scenario { ..sample(["ST_.", "~~~."], at(3, 1)), shift_minutes }
    scenario.sectors[0].crews[0].pace = 600
    first = play(scenario, :rest).situation
    expect play(scenario, clear([at(1), at(3)]), :rest, 2, first).logs[0].ending.outcome == outcome
  }
}

test "work on an unfinished square is kept for the next shift, and two crews add theirs" {
  scenario = Scenario { ..sample(["S.~."], at(3)), shift_minutes: 35 }
  first = play(scenario, clear([at(1)]))
  expect first.logs[0].stop() == (:out_of_time, 1, 33)
  second = play(scenario, :rest, clear([at(1)]), 2, first.situation)
  expect second.situation.ground.patches[1] == :cleared(48)
  expect play(scenario, clear([at(1)]), clear([at(1)])).situation.ground.patches[1] == :cleared(23)
}
