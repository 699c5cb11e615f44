// Why no readings fit two sides perfectly: the long phases of their lights can't line up.
part of cardinal

pub proof fn perfect_fits_agree(
  seen: Observation,
  one: Rhythm,
  one_side: Side,
  other: Rhythm,
  other_side: Side,
) {
  require is_cardinal(one, one_side), could_make(one, seen, 0)
  require is_cardinal(other, other_side), could_make(other, seen, 0)
  claim one_side == other_side

  fit_shows_side(seen, one, one_side)
  fit_shows_side(seen, other, other_side)
  prove every start in 0..phase_count(one_side) {
    every other_start in 0..phase_count(other_side) {
      if shows_side(seen, one_side, start) and shows_side(seen, other_side, other_start) {
        one_side == other_side
      }
    }
  } by {
    if phase_count(one_side) < phase_count(other_side) {
      long_phases_differ(seen, one_side, start, other_side, other_start)
    } else if one_side != other_side {
      long_phases_differ(seen, other_side, other_start, one_side, start)
    }
  }
}

spec fn phase_count(side: Side) -> Int {
  match side {
    :north => 2
    :east => 6
    :south => 14
    :west => 18
  }
}

// The darkness after a group, or south's long flash. `phase` counts on through later periods.
spec fn is_long(side: Side, phase: Int) -> Bool {
  match side {
    :north => false
    :east => phase % 6 == 5
    :south => phase % 14 >= 12
    :west => phase % 18 == 17
  }
}

// Whether the readings are long just where the light's phases are, if they began in phase `start`.
spec fn shows_side(seen: Observation, side: Side, start: Int) -> Bool {
  seen.readings.size >= phase_count(side)
    and seen.starts_lit == (start % 2 == 0)
    and every index, reading in seen.readings {
      if is_long(side, start + index) {
        seen.longest(index, phase_count(side)) >= least_long(start + index)
      } else {
        reading < 1200
      }
    }
}

// A long darkness is more than any two gaps.
spec fn least_long(phase: Int) -> Int {
  if phase % 2 == 0 { 2000 } else { 2400 }
}

spec fn has_long_phases(cycle: Cycle, side: Side) -> Bool {
  cycle.starts_lit
    and cycle.phases.size == phase_count(side)
    and every index, phase in cycle.phases {
      if is_long(side, index) { phase >= least_long(index) } else { phase < 1200 }
    }
}

proof fn mark_has_long_phases(mark: Rhythm, side: Side, cycle: Cycle) {
  require is_cardinal(mark, side), allows(mark, cycle)
  claim has_long_phases(cycle, side)

  quick_timing.four_lengths_decide(mark, cycle.phases)
}

proof fn fit_shows_side(seen: Observation, mark: Rhythm, side: Side) {
  require is_cardinal(mark, side), could_make(mark, seen, 0)
  claim any start in 0..phase_count(side) { shows_side(seen, side, start) }

  prove every cycle: Cycle {
    if allows(mark, cycle) and fits(seen, cycle, 0) {
      any start in 0..phase_count(side) { shows_side(seen, side, start) }
    }
  } by {
    mark_has_long_phases(mark, side, cycle)
    prove every start in 0..phase_count(side) {
      if cycle.is_lit(start) == seen.starts_lit and fits_from(seen, cycle, start, 0) {
        shows_side(seen, side, start)
      }
    } by {
      cases side
    }
  }
}

proof fn long_phases_differ(
  seen: Observation,
  fewer: Side,
  start: Int,
  more: Side,
  other_start: Int,
) {
  require 0 <= start < phase_count(fewer) < phase_count(more), 0 <= other_start < phase_count(more)
  require shows_side(seen, fewer, start)
  claim not shows_side(seen, more, other_start)

  if shows_side(seen, more, other_start) {
    if fewer is :north {
      // Nothing that was timed could be the darkness after a group, even in two parts.
      prove every reading in seen.readings { reading < 1200 }
      rest = phase_count(more) - 1 - other_start
      index = if rest == 0 and seen.readings.size > phase_count(more) {
        phase_count(more)
      } else {
        rest
      }

      prove is_long(more, other_start + index)
    } else if fewer is :east {
      // East's darkness comes round too soon.
      index = 6 - (start + 1) % 6
      prove seen.readings[index] >= 2400 and seen.readings[index + 6] >= 2400
    } else {
      // West has no long flash.
      index = 14 - (start + 2) % 14
      prove seen.readings[index] >= 2000
    }
  }
}
