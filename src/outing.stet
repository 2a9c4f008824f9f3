// One crew's shift: it walks to its work, stays while it safely can, and walks back.
part outing_rule

import ./escape {
  Danger, Escapes, Step, has_no_walk_to, has_no_way_out, is_lead_of, is_settled, is_walk_to,
  is_without_fire, no_way_out_unless_allowed,
}
import ./ground { Ground }
import ./orders { Order }
import ./scenario { Scenario }
import ./terrain { Terrain }

pub type Outcome =
  | rested
  | finished      // Nothing was left of its strip to clear, and this shift's fire took none of it.
  | overrun       // Nothing was left of its strip to clear, but this shift's fire took some of it.
  | out_of_time   // It had to start back to be in by the end of the shift, and only for that.
  | out_of_reach  // It couldn't get to its next square and back, even with no fire at all.
  | held_back     // The fire left it no safe way to its first square, so it never set out.
  | withdrew      // It couldn't stay or go on, and still beat the fire by the margin.

// `walk_back` starts where and when the crew stopped, and `lead` is the minutes by which it beat
// the fire, as that was expected then.
pub data Ending { outcome: Outcome, walk_back: List<Step>, lead: Int? }

pub type Outing {
  pub readonly order: Order,
  pub readonly track: List<Step>,  // up to where it stopped, and the rest of any walk that it's on
  pub readonly ending: Ending? = none,
  targets: List<Size>,  // the squares that it has yet to work on, last first
}
  claim @track.size >= 1

  // Only the ground at the end of the shift turns `finished` into `overrun`.
  claim @ending?.outcome != :overrun

  // Once a crew has set out, its track ends at the square that it's to work on.
  claim if @ending is none and @track.size > 1 { @targets.last() == @track[@track.size - 1].square }

pub fn Outing.new(scenario: Scenario, order: Order, start: Step) -> Outing {
  claim result.order == order and result.track == [start] and result.ending is none

  targets: List<Size> = match order {
    :clear(strip) => strip.points().reversed().map(point => scenario.square_at(point))
    :lookout(lookout) => [scenario.square_at(lookout.post)]
    :rest => []
  }

  Outing { order, track: [start], targets }
}

fn Outing.last_step(self) -> Step { @track.last() else panic("a track has the crew's start") }

// The square where the crew spends this minute at work. It's none while it's walking, and once it
// has stopped.
pub fn Outing.workplace(self, now: Int) -> Size? {
  step = @last_step()
  if @ending is none and step.at <= now { step.square } else { none }
}

// Decides whether the crew works through this minute, walks on or stops. A walk needs no second
// look on the way, since clearing ground never brings the fire anywhere sooner.
pub fn Outing.decide(edit self, scenario: Scenario, ground: Ground, escapes: Escapes, now: Int) {
  proved require is_settled(scenario.terrain, escapes.danger, escapes.leave_by)
  claim @order == old @order
  claim if (old self).workplace(now) is some(square) {
    @has_skipped_only_what_is_done(old self, scenario.terrain, ground, escapes.danger, now)
      and @has_chosen_rightly(old self, scenario.terrain, escapes, Step { square, at: now })
  } else {
    self == old self
  }

  here = Step { square: @workplace(now) else return, at: now }
  terrain = scenario.terrain
  if @order is :clear(_) {
    while @targets.last() is some(square)
        and not needs_clearing(terrain, ground, escapes, square, now) {
      _ = @targets.pop()
    }
  }

  target = @targets.last()
  if target == here.square and escapes.allows(here.square, now + 1) { return }
  if target is some(goal)
      and goal != here.square
      and escapes.walk(terrain, here, :square(goal)) is some(walk) {
    return @track.extend(walk[1..])
  }

  walk_back = escapes.walk(terrain, here, :safety) else panic("a crew is only where it's allowed")
  lead = escapes.danger.lead(walk_back)
  proof no_way_out_unless_allowed(terrain, escapes, here.square, now + 1)
  outcome: Outcome = match target {
    none => if @order is :rest { :rested } else { :finished }
    some(goal) => why_stopped(terrain, escapes, here, goal, lead)
  }

  @ending = Ending { outcome, walk_back, lead }
}

fn needs_clearing(
  terrain: Terrain,
  ground: Ground,
  escapes: Escapes,
  square: Size,
  now: Int,
) -> Bool {
  claim result == is_to_clear(terrain, ground, escapes.danger, square, now)

  has_caught = escapes.danger.arrivals[square] is some(arrival) and arrival <= now
  terrain.covers[square].toughness > 0 and ground.patches[square] is :intact(_) and not has_caught
}

// Why a crew leaves work undone at `goal`. The fire is to blame if the crew can't stay and its walk
// back has no more than the margin, or if it could have stayed or gone on with no fire at all.
// That holds even if the shift is also ending.
fn why_stopped(terrain: Terrain, escapes: Escapes, here: Step, goal: Size, lead: Int?) -> Outcome {
  require here.square < terrain.covers.size
  claim is_why_stopped(terrain, escapes, here, goal, lead, result)
  claim if result is :out_of_time and not may_stay(escapes, here) {
    is_out_of_time(terrain, escapes.danger, here)
  }

  fireless = Escapes(terrain, escapes.danger.without_fire())
  proof no_way_out_unless_allowed(terrain, fireless, here.square, here.at + 1)
  if not escapes.allows(here.square, here.at + 1)
      and (lead == escapes.danger.margin or fireless.allows(here.square, here.at + 1)) {
    return :withdrew
  }

  if goal == here.square { return :out_of_time }
  if fireless.walk(terrain, here, :square(goal)) is none { return :out_of_reach }
  if terrain.covers[here.square] is :safety_zone { :held_back } else { :withdrew }
}
