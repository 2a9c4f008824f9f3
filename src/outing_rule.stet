// The rule for what a crew does in each minute, which `Outing.decide` is proved to follow.
part of outing

// Whether a square has something to clear, and neither a crew nor the fire has got there first.
pub spec fn is_to_clear(
  terrain: Terrain,
  ground: Ground,
  danger: Danger,
  square: Int,
  now: Int,
) -> Bool {
  terrain.covers.get(square) is some(:grass | :brush | :timber)
    and ground.patches.get(square) is some(:intact(_))
    and not (danger.arrivals.get(square) is some(some(arrival)) and arrival <= now)
}

// A crew passes over just those squares at the head of its line that aren't to be cleared.
spec fn Outing.has_skipped_only_what_is_done(
  self,
  earlier: Outing,
  terrain: Terrain,
  ground: Ground,
  danger: Danger,
  now: Int,
) -> Bool {
  if @order is not :clear(_) { return @targets == earlier.targets }
  @targets.is_prefix_of(earlier.targets)
    and (every i in @targets.size..earlier.targets.size {
      not is_to_clear(terrain, ground, danger, earlier.targets[i], now)
    })
    and if @targets.last() is some(next) {
      is_to_clear(terrain, ground, danger, next, now)
    } else {
      true
    }
}

// A crew stays at its work if it will still have a way out in a minute, and walks on to its next
// square if it safely can. Otherwise, and only then, it sets out for safety at once.
spec fn Outing.has_chosen_rightly(
  self,
  earlier: Outing,
  terrain: Terrain,
  escapes: Escapes,
  here: Step,
) -> Bool {
  if @ending is some(ending) {
    return @track == earlier.track
      and is_walk_to(terrain, escapes, here, :safety, ending.walk_back)
      and had_to_stop(terrain, escapes, here, @targets.last(), ending.outcome)
  }

  goal = @targets.last() else return false
  if goal == here.square {
    @track == earlier.track and escapes.leave_by.get(goal) is some(limit) and here.at + 1 <= limit
  } else {
    earlier.track.is_prefix_of(@track)
      and is_walk_to(terrain, escapes, here, :square(goal), [here] + @track[earlier.track.size..])
  }
}

spec fn had_to_stop(
  terrain: Terrain,
  escapes: Escapes,
  here: Step,
  target: Size?,
  outcome: Outcome,
) -> Bool {
  goal = target else return outcome is :rested | :finished
  if goal == here.square {
    return was_driven_off(terrain, escapes.danger, here, outcome)
  }

  has_no_walk_to(terrain, escapes, here, :square(goal))
    and is_why_not_reached(terrain, escapes.danger, here, goal, outcome)
}

// A minute later, no walk at all would do. That's a withdrawal, unless the fire cost it no time.
pub spec fn was_driven_off(terrain: Terrain, danger: Danger, here: Step, outcome: Outcome) -> Bool {
  has_no_way_out(terrain, danger, here.square, here.at + 1)
    and (outcome is :withdrew
      or (outcome is :out_of_time and is_out_of_time(terrain, danger, here)))
}

// Whether it would have to leave now, even if the fire hadn't spread in this shift.
spec fn is_out_of_time(terrain: Terrain, danger: Danger, here: Step) -> Bool {
  any halted: Danger {
    is_halted(danger, danger.shift_start, halted)
      and has_no_way_out(terrain, halted, here.square, here.at + 1)
  }
}

// A crew that can't go on has withdrawn, unless it's still in safety, or couldn't have gone even if
// the fire had stood still.
spec fn is_why_not_reached(
  terrain: Terrain,
  danger: Danger,
  here: Step,
  goal: Size,
  outcome: Outcome,
) -> Bool {
  match outcome {
    :withdrew => terrain.covers.get(here.square) != :safety_zone
    :held_back => terrain.covers.get(here.square) == :safety_zone
    :out_of_reach => any halted: Escapes {
      is_halted(danger, here.at, halted.danger)
        and is_settled(terrain, halted.danger, halted.leave_by)
        and has_no_walk_to(terrain, halted, here, :square(goal))
    }
    :rested | :finished | :out_of_time => false
  }
}
