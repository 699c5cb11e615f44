part of fitting

pub proof fn more_slack_fits(rhythm: Rhythm, seen: Observation, less: Int, more: Int) {
  require less <= more
  claim if could_make(rhythm, seen, less) { could_make(rhythm, seen, more) }
}

proof fn windows_decide_rhythm(rhythm: Rhythm, seen: Observation, windows: [Window], slack: Int) {
  require are_windows(seen, windows), windows.size == 2 * rhythm.groups.sum(), slack >= 0
  claim could_make(rhythm, seen, slack)
    == has_fitting_cycle(rhythm, seen.starts_lit, windows, slack)

  prove every cycle: Cycle {
    if allows(rhythm, cycle) {
      fits(seen, cycle, slack) == fits_somewhere(cycle, seen.starts_lit, windows, slack)
    }
  } by {
    windows_decide_fit(seen, windows, cycle, slack)
  }
}

proof fn midway_halves_fit(
  other: Rhythm,
  seen: Observation,
  windows: [Window],
  half: Millis,
  tolerance: Int,
) {
  require are_windows(seen, windows), windows.size == 2, tolerance >= 0
  require other.kind is :isophase, could_make(other, seen, tolerance)

  spec shortest = max(windows[0].shortest, windows[1].shortest)
  spec longest = min(windows[0].longest, windows[1].longest)

  require half == min((shortest + longest) / 2, max_millis / 2)

  claim could_make(Rhythm { ..other, period: 2 * half }, seen, tolerance)

  prove every cycle: Cycle {
    if allows(other, cycle) and fits(seen, cycle, tolerance) {
      shortest - tolerance <= half <= longest + tolerance
    }
  } by {
    halves_are_equal(other, cycle.phases)
    windows_decide_fit(seen, windows, cycle, tolerance)
  }

  even = cycle_of_two(true, half, half)
  prove allows(Rhythm { ..other, period: 2 * half }, even)
}

proof fn halves_are_equal(rhythm: Rhythm, phases: [Int]) {
  require rhythm.kind is :isophase
  claim allows_phases(rhythm, phases)
    == (phases.size == 2 and 2 * phases[0] == rhythm.period and phases[1] == phases[0])
}
