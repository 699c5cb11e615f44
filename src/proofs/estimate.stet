part of estimate

proof fn fitting_windows_are_open(
  rhythm: Rhythm,
  seen: Observation,
  windows: [Window],
  tolerance: Int,
) {
  require are_windows(seen, windows), windows.size == 2 * rhythm.groups.sum(), tolerance >= 0
  require could_make(rhythm, seen, tolerance)
  claim every window in windows { window.shortest - window.longest <= 2 * tolerance }

  prove every cycle: Cycle {
    if allows(rhythm, cycle) and fits(seen, cycle, tolerance) {
      every window in windows { window.shortest - window.longest <= 2 * tolerance }
    }
  } by {
    observation.windows_decide_fit(seen, windows, cycle, tolerance)
    prove every first in 0..windows.size {
      every index, window in windows {
        if observation.fits_windows(windows, cycle, first, tolerance) {
          window.shortest - window.longest <= 2 * tolerance
        }
      }
    } by {
      phase = if index >= first { index - first } else { index - first + windows.size }
      prove window.shortest - tolerance <= cycle.phases[phase] <= window.longest + tolerance
    }
  }
}

// Each estimate of a single light is inside its windows, so it fits just as it was measured.
proof fn estimates_fit(seen: Observation, windows: [Window], tolerance: Int) {
  require are_windows(seen, windows), tolerance >= 0
  require every window in windows { window.shortest - window.longest <= 2 * tolerance }
  claim if windows is [one, other] and has_short_readings(seen) {
    if seen.readings.size == 3 {
      are_halves(one.shortest, other.shortest, seen, tolerance)
        and are_halves(one.longest, other.longest, seen, tolerance)
    } else {
      are_halves(
        (one.shortest + one.longest) / 2,
        (other.shortest + other.longest) / 2,
        seen,
        tolerance,
      )
    }
  }

  if windows is [one, other] and has_short_readings(seen) {
    prove other.longest <= seen.readings[1]
    if seen.readings.size == 3 {
      prove one.longest == seen.readings[0] + seen.readings[2] and one.shortest <= one.longest
      halves_in_windows_fit(seen, windows, one.shortest, other.shortest, tolerance)
    }
  }
}

proof fn halves_in_windows_fit(
  seen: Observation,
  windows: [Window],
  first: Millis,
  second: Millis,
  tolerance: Int,
) {
  require are_windows(seen, windows),
    windows.size == 2,
    tolerance >= 0,
    first + second <= max_millis
  require windows[0].shortest - tolerance <= first <= windows[0].longest + tolerance
  require windows[1].shortest - tolerance <= second <= windows[1].longest + tolerance
  claim are_halves(first, second, seen, tolerance)

  single = Rhythm {
    kind: kind_of(first, second, seen.starts_lit),
    groups: [1],
    period: first + second,
  }

  cycle = cycle_of_two(single.starts_lit(), min(first, second), max(first, second))
  prove range_list(0, 2) == [0, 1]
  prove rhythm.mark_time(cycle.phases) == min(first, second)
  observation.windows_decide_fit(seen, windows, cycle, tolerance)
}
