// Three rules for what a shift's logs say of each crew. Each is followed by what the proof that
// `run_shift` keeps it needs.
part of simulation

// ## A crew leaves on time

// Whether a crew left as it should have, by the outlook for the ground as it stood in that minute.
spec fn left_on_time(
  shift: Shift,
  after: Ground,
  order: Order,
  track: [Step],
  ending: Ending,
) -> Bool {
  stop = ending.walk_back.first() else return false
  any ground: Ground {
    is_as_of(shift.before.ground, after, stop.at, ground) and any escapes: Escapes {
      is_outlook(shift, ground, escapes)
        and left_rightly(shift.scenario.terrain, ground, escapes, order, track, ending)
    }
  }
}

// No later: its walk to safety still beat the fire by the margin. No sooner: if it left a post or
// an unfinished square, it had no way out a minute later.
spec fn left_rightly(
  terrain: Terrain,
  ground: Ground,
  escapes: Escapes,
  order: Order,
  track: [Step],
  ending: Ending,
) -> Bool {
  stop = ending.walk_back.first() else return false
  was_at_work = track.size > 1
    and (order is :lookout(_) or is_to_clear(terrain, ground, escapes.danger, stop.square, stop.at))
  track.last() is some(arrival)
    and arrival.square == stop.square
    and arrival.at <= stop.at
    and is_walk_to(terrain, escapes, stop, :safety, ending.walk_back)
    and (not was_at_work or was_driven_off(terrain, escapes.danger, stop, ending.outcome))
}

// Whether `ground` is how the shift began, but with just the squares that were cleared by `minute`.
spec fn is_as_of(before: Ground, after: Ground, minute: Int, ground: Ground) -> Bool {
  ground.patches.size == before.patches.size
    and after.patches.size == before.patches.size
    and every square, patch in before.patches {
      if patch is not :intact(_) {
        ground.patches[square] == patch
      } else if after.patches[square] is :cleared(at) and at <= minute {
        ground.patches[square] == after.patches[square]
      } else {
        ground.patches[square] is :intact(_)
      }
    }
}

// ### What each minute keeps true

spec fn is_cleared_by(before: Ground, ground: Ground, now: Int) -> Bool {
  every square, patch in ground.patches {
    if is_newly_cleared(before, ground, square) { patch is :cleared(at) and at <= now }
  }
}

spec fn has_decided(
  terrain: Terrain,
  ground: Ground,
  escapes: Escapes,
  earlier: Outing,
  outing: Outing,
  now: Int,
) -> Bool {
  ending = outing.ending else return true
  outing == earlier
    or (ending.walk_back.first() is some(stop)
      and stop.at == now
      and left_rightly(terrain, ground, escapes, outing.order, outing.track, ending))
}

spec fn has_left_on_time(shift: Shift, ground: Ground, outing: Outing, now: Int) -> Bool {
  ending = outing.ending else return true
  ending.walk_back.first() is some(stop)
    and stop.at <= now
    and left_on_time(shift, ground, outing.order, outing.track, ending)
}

spec fn all_left_on_time(shift: Shift, ground: Ground, crews: [CrewOnShift], now: Int) -> Bool {
  every crew in crews { has_left_on_time(shift, ground, crew.outing, now) }
}

proof fn deciding_is_on_time(
  shift: Shift,
  ground: Ground,
  escapes: Escapes,
  earlier: [CrewOnShift],
  crews: [CrewOnShift],
  now: Int,
) {
  require is_outlook(shift, ground, escapes)
  require has_only_been_dug(shift.before.ground, ground),
    is_cleared_by(shift.before.ground, ground, now)
  require all_left_on_time(shift, ground, earlier, now), crews.size == earlier.size
  require every i in 0..crews.size {
    has_decided(shift.scenario.terrain, ground, escapes, earlier[i].outing, crews[i].outing, now)
  }

  claim all_left_on_time(shift, ground, crews, now)
}

// ## A crew keeps off the fire's front

// Whether a square had burned by the minute `start`, and the fire could still spread from it.
spec fn is_front(terrain: Terrain, ground: Ground, start: Int, square: Int) -> Bool {
  terrain.covers.get(square) is some(cover)
    and cover.spread > 0
    and ground.patches.get(square) is some(:burned(at))
    and at <= start
    and any heading: Compass {
      terrain.neighbor(square, heading) is some(next)
        and terrain.covers[next].spread > 0
        and ground.patches.get(next) is some(:intact(_))
    }
}

// Whether nobody is allowed on the front in any minute of the shift, so that no walk has it.
spec fn bars_the_front(terrain: Terrain, ground: Ground, escapes: Escapes) -> Bool {
  start = escapes.danger.shift_start
  every square, limit in escapes.leave_by {
    if is_front(terrain, ground, start, square) { limit < start }
  }
}

// Whether no step of a walk is onto the front, as that was when the shift began.
spec fn keeps_off_the_front(shift: Shift, walk: [Step]) -> Bool {
  start = (shift.number - 1) * shift.scenario.shift_minutes
  every i in 1..walk.size {
    not is_front(shift.scenario.terrain, shift.before.ground, start, walk[i].square)
  }
}

// ### What each minute keeps true

spec fn are_allowed(escapes: Escapes, steps: [Step], first: Int, now: Int) -> Bool {
  every i in first..steps.size {
    escapes.leave_by.get(steps[i].square) is some(limit) and now <= limit
  }
}

// Whether each step that a crew has taken on since `earlier` is onto a square that's allowed now.
spec fn has_gone_where_allowed(
  escapes: Escapes,
  earlier: Outing,
  outing: Outing,
  now: Int,
) -> Bool {
  outing == earlier
    or (earlier.track.is_prefix_of(outing.track)
      and are_allowed(escapes, outing.track, earlier.track.size, now)
      and if outing.ending is some(ending) { are_allowed(escapes, ending.walk_back, 1, now) })
}

spec fn all_keep_off_the_front(shift: Shift, crews: [CrewOnShift]) -> Bool {
  every crew in crews {
    keeps_off_the_front(shift, crew.outing.track)
      and if crew.outing.ending is some(ending) { keeps_off_the_front(shift, ending.walk_back) }
  }
}

proof fn deciding_keeps_off_the_front(
  shift: Shift,
  ground: Ground,
  escapes: Escapes,
  earlier: [CrewOnShift],
  crews: [CrewOnShift],
  now: Int,
) {
  require is_outlook(shift, ground, escapes)
  require has_only_been_dug(shift.before.ground, ground), escapes.danger.shift_start <= now
  require all_keep_off_the_front(shift, earlier), crews.size == earlier.size
  require every i in 0..crews.size {
    has_gone_where_allowed(escapes, earlier[i].outing, crews[i].outing, now)
  }

  claim all_keep_off_the_front(shift, crews)
}

// ## A crew is overrun only if the fire took some of its line

// A crew is never `finished` if the shift's fire took a square of its line that could have been
// cleared, and never `overrun` otherwise.
spec fn is_true_to_its_line(shift: Shift, after: Ground, log: CrewLog) -> Bool {
  if has_lost_line(shift, after, log.order) {
    log.ending.outcome is not :finished
  } else {
    log.ending.outcome is not :overrun
  }
}

spec fn has_lost_line(shift: Shift, after: Ground, order: Order) -> Bool {
  (terrain, before) = (shift.scenario.terrain, shift.before.ground)
  order is :clear(strip) and any point in strip.points() {
    terrain.square_at(point) is some(square)
      and terrain.covers.get(square) is some(:grass | :brush | :timber)
      and before.patches.get(square) is some(:intact(_))
      and after.patches.get(square) is some(:burned(_))
  }
}
