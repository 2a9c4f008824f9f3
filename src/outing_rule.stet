// The rule for what a crew does in each minute, which `Outing.decide` is proved to follow.
part of outing

// Whether a square has something to clear, and neither a crew nor the fire has got there first.
pub spec fn is_to_clear(
  terrain: Terrain,
  ground: Ground,
  danger: Danger,
  square: Int,
  now: Int,
) -> Bool {
  terrain.covers.get(square) is some(:grass | :brush | :timber)
    and ground.patches.get(square) is some(:intact(_))
    and not (danger.arrivals.get(square) is some(some(arrival)) and arrival <= now)
}

// A crew passes over just those squares at the head of its line that aren't to be cleared.
spec fn Outing.has_skipped_only_what_is_done(
  self,
  earlier: Outing,
  terrain: Terrain,
  ground: Ground,
  danger: Danger,
  now: Int,
) -> Bool {
  if @order is not :clear(_) { return @targets == earlier.targets }
  @targets.is_prefix_of(earlier.targets)
    and (every i in @targets.size..earlier.targets.size {
      not is_to_clear(terrain, ground, danger, earlier.targets[i], now)
    })
    and if @targets.last() is some(next) {
      is_to_clear(terrain, ground, danger, next, now)
    } else {
      true
    }
}

// A crew stays at its work if it will still have a way out in a minute, and walks on to its next
// square if it safely can. Otherwise, and only then, it sets out for safety at once.
spec fn Outing.has_chosen_rightly(
  self,
  earlier: Outing,
  terrain: Terrain,
  escapes: Escapes,
  here: Step,
) -> Bool {
  if @ending is some(ending) {
    return @track == earlier.track
      and is_walk_to(terrain, escapes, here, :safety, ending.walk_back)
      and is_lead_of(escapes.danger, ending.walk_back, ending.lead)
      and had_to_stop(terrain, escapes, here, @targets.last(), ending)
  }

  goal = @targets.last() else return false
  if goal == here.square {
    @track == earlier.track and may_stay(escapes, here)
  } else {
    earlier.track.is_prefix_of(@track)
      and is_walk_to(terrain, escapes, here, :square(goal), [here] + @track[earlier.track.size..])
  }
}

spec fn had_to_stop(
  terrain: Terrain,
  escapes: Escapes,
  here: Step,
  target: Size?,
  ending: Ending,
) -> Bool {
  goal = target else return ending.outcome is :rested | :finished
  had_no_choice = if goal == here.square {
    was_driven_off(terrain, escapes.danger, here, ending.outcome)
  } else {
    has_no_walk_to(terrain, escapes, here, :square(goal))
  }

  had_no_choice and is_why_stopped(terrain, escapes, here, goal, ending.lead, ending.outcome)
}

// A minute later, no walk at all would do. That's a withdrawal, unless the fire cost it no time.
pub spec fn was_driven_off(terrain: Terrain, danger: Danger, here: Step, outcome: Outcome) -> Bool {
  has_no_way_out(terrain, danger, here.square, here.at + 1)
    and (outcome is :withdrew
      or (outcome is :out_of_time and is_out_of_time(terrain, danger, here)))
}

// Whether it would have to leave now, even with no fire at all.
spec fn is_out_of_time(terrain: Terrain, danger: Danger, here: Step) -> Bool {
  any fireless: Danger {
    is_without_fire(danger, fireless)
      and has_no_way_out(terrain, fireless, here.square, here.at + 1)
  }
}

// A crew that leaves work undone has withdrawn, or been held back in safety, exactly when the
// fire had a part in it, whenever that ground caught.
spec fn is_why_stopped(
  terrain: Terrain,
  escapes: Escapes,
  here: Step,
  goal: Size,
  lead: Int?,
  outcome: Outcome,
) -> Bool {
  any fireless: Escapes {
    is_without_fire(escapes.danger, fireless.danger)
      and is_settled(terrain, fireless.danger, fireless.leave_by)
      and if is_chased_off(escapes, fireless, here, lead) {
        outcome is :withdrew
      } else if goal == here.square {
        outcome is :out_of_time
      } else if outcome is :out_of_reach {
        has_no_walk_to(terrain, fireless, here, :square(goal))
      } else {
        is_in_safety = terrain.covers.get(here.square) == :safety_zone
        (if is_in_safety { outcome is :held_back } else { outcome is :withdrew })
          and any walk: List<Step> { is_walk_to(terrain, fireless, here, :square(goal), walk) }
      }
  }
}

// Whether it's the crew's last minute here, and either it has just the margin or the fire has cost
// it time.
spec fn is_chased_off(escapes: Escapes, fireless: Escapes, here: Step, lead: Int?) -> Bool {
  not may_stay(escapes, here) and (lead == escapes.danger.margin or may_stay(fireless, here))
}

spec fn may_stay(escapes: Escapes, here: Step) -> Bool {
  escapes.leave_by.get(here.square) is some(limit) and here.at + 1 <= limit
}
