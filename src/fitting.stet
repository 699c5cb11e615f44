// A label gives no flash lengths. This searches for the ones that best explain an observation, by
// asking `solve` for a timing from each phase that the watch could have begun in.
part proofs/fitting

import ./binary_search { first_where }
import ./cycle { Cycle, cycle_of, cycle_of_two }
import ./label { Groups, Kind }
import ./observation {
  Observation, Window, are_windows, fits, fits_windows, lie_within, windows_decide_fit,
}
import ./rhythm { Rhythm, Role, allows, allows_phases, roles_of, shortest_long_flash }
import ./seconds { Millis, Tolerance, max_millis }
import ./solve { is_posed }

pub data Fit { cycle: Cycle, misfit: Size }

// Whether any timing that the rhythm allows is within the tolerance of the readings.
pub spec fn could_make(rhythm: Rhythm, seen: Observation, tolerance: Int) -> Bool {
  opaque

  any cycle: Cycle { allows(rhythm, cycle) and fits(seen, cycle, tolerance) }
}

// Returns none if no light of this rhythm is within the tolerance.
pub fn best_fit(rhythm: Rhythm, seen: Observation, tolerance: Tolerance) -> Fit? {
  claim (result is not none) == could_make(rhythm, seen, tolerance)
  claim if result is some(fit) {
    allows(rhythm, fit.cycle) and fits(seen, fit.cycle, fit.misfit) and fit.misfit <= tolerance
  }

  // No timing is closer.
  claim if result is some(fit) {
    every slack in 0..=tolerance { could_make(rhythm, seen, slack) == (slack >= fit.misfit) }
  }

  phase_count = 2 * rhythm.groups.sum()
  prove every cycle: Cycle {
    if allows(rhythm, cycle) { cycle.phases.size == phase_count }
  }

  if seen.readings.size < phase_count { return none }

  windows = seen.windows(phase_count)
  proof windows_decide_rhythm(rhythm, seen, windows, tolerance)
  if find_cycle(rhythm, seen.starts_lit, windows, tolerance) is none { return none }
  misfit = first_where(0, tolerance, slack => {
    find_cycle(rhythm, seen.starts_lit, windows, slack) is not none
  })

  cycle =
    find_cycle(rhythm, seen.starts_lit, windows, misfit) else panic("the search found this fit")
  prove fits(seen, cycle, misfit) by { windows_decide_fit(seen, windows, cycle, misfit) }
  prove could_make(rhythm, seen, misfit)
  prove if misfit > 0 { not could_make(rhythm, seen, misfit - 1) } by {
    windows_decide_rhythm(rhythm, seen, windows, misfit - 1)
  }

  prove every slack in 0..=tolerance { could_make(rhythm, seen, slack) == (slack >= misfit) } by {
    if slack < misfit {
      more_slack_fits(rhythm, seen, slack, misfit - 1)
    } else {
      more_slack_fits(rhythm, seen, misfit, slack)
    }
  }

  Fit { cycle, misfit }
}

pub spec fn fits_no_period(kind: Kind, groups: Groups, seen: Observation, tolerance: Int) -> Bool {
  every rhythm: Rhythm {
    if rhythm.kind == kind and rhythm.groups == groups { not could_make(rhythm, seen, tolerance) }
  }
}

// A rhythm of this kind and these groups, with a period that fits. Returns none if no period does.
pub fn with_any_period(
  kind: Kind,
  groups: Groups,
  seen: Observation,
  tolerance: Tolerance,
) -> Rhythm? {
  require kind is not :fixed, not kind.is_quick(), kind is not :isophase or groups == [1]
  claim if result is some(found) { could_make(found, seen, tolerance) }
  claim if result is some(found) { found.kind == kind and found.groups == groups }
  claim if result is none { fits_no_period(kind, groups, seen, tolerance) }

  if kind is :isophase { return with_equal_halves(seen, tolerance) }

  longest = Rhythm { kind, groups, period: max_millis }
  roles = longest.roles()
  if seen.readings.size < roles.size { return none }

  windows = seen.windows(roles.size)
  for pair in 0..windows.size / 2 {
    invariant every other: Rhythm {
      every cycle: Cycle {
        every first in 0..2 * pair {
          if other.kind == kind
              and other.groups == groups
              and allows(other, cycle)
              and cycle.is_lit(first) == seen.starts_lit {
            not fits_windows(windows, cycle, first, tolerance)
          }
        }
      }
    }

    first_mark = 2 * pair + earliest_mark(longest, seen.starts_lit)
    allowed = allowed_lengths(longest, roles, windows, first_mark, tolerance)
    roomiest = solve.roomiest_cycle(longest, roles, allowed) else continue
    prove fits(seen, roomiest, tolerance) by {
      windows_decide_fit(seen, windows, roomiest, tolerance)
    }

    return Rhythm { kind, groups, period: roomiest.period }
  }

  prove every other: Rhythm {
    if other.kind == kind and other.groups == groups { not could_make(other, seen, tolerance) }
  } by {
    windows_decide_rhythm(other, seen, windows, tolerance)
  }

  none
}

// If any Iso light fits, the one whose halves are midway between the readings does.
fn with_equal_halves(seen: Observation, tolerance: Tolerance) -> Rhythm? {
  claim if result is some(found) {
    found.kind is :isophase and could_make(found, seen, tolerance)
  }

  claim if result is none { fits_no_period(:isophase, [1], seen, tolerance) }

  if seen.readings.size < 2 { return none }

  windows = seen.windows(2)
  shortest = max(windows[0].shortest, windows[1].shortest)
  longest = min(windows[0].longest, windows[1].longest)
  half = min((shortest + longest) / 2, max_millis / 2)
  rhythm = Rhythm { kind: :isophase, groups: [1], period: 2 * half }
  prove every other: Rhythm {
    if other.kind is :isophase and could_make(other, seen, tolerance) {
      could_make(rhythm, seen, tolerance)
    }
  } by {
    midway_halves_fit(other, seen, windows, half, tolerance)
  }

  if best_fit(rhythm, seen, tolerance) is none { none } else { rhythm }
}

fn earliest_mark(rhythm: Rhythm, starts_lit: Bool) -> Size {
  if starts_lit == rhythm.starts_lit() { 0 } else { 1 }
}

// How long each phase may be, if the rhythm's first mark is the one in `windows[first_mark]`.
fn allowed_lengths(
  rhythm: Rhythm,
  roles: [Role],
  windows: [Window],
  first_mark: Size,
  slack: Int,
) -> List<Window> {
  proved require roles == roles_of(rhythm.groups), windows.size == roles.size
  claim is_posed(rhythm, roles, result)
  claim every other: Rhythm {
    every cycle: Cycle {
      if other.kind == rhythm.kind and other.groups == rhythm.groups and allows(other, cycle) {
        lie_within(cycle.phases, result) == fits_windows(windows, cycle, first_mark, slack)
      }
    }
  }

  List.filled_by(roles.size, phase => {
    window = windows[(first_mark + phase) % windows.size]
    is_long = rhythm.kind is :long_flashing and roles[phase] is :mark
    Window {
      shortest: max(window.shortest - slack, if is_long { shortest_long_flash } else { 1 }),
      longest: window.longest + slack,
    }
  })
}

spec fn fits_somewhere(cycle: Cycle, starts_lit: Bool, windows: [Window], slack: Int) -> Bool {
  any first in 0..cycle.phases.size {
    cycle.is_lit(first) == starts_lit and fits_windows(windows, cycle, first, slack)
  }
}

spec fn has_fitting_cycle(rhythm: Rhythm, starts_lit: Bool, windows: [Window], slack: Int) -> Bool {
  opaque

  any cycle: Cycle {
    allows(rhythm, cycle) and fits_somewhere(cycle, starts_lit, windows, slack)
  }
}

// Tries each phase that the watch could have begun in.
fn find_cycle(rhythm: Rhythm, starts_lit: Bool, windows: [Window], slack: Int) -> Cycle? {
  require windows.size == 2 * rhythm.groups.sum()
  claim if result is some(found) {
    allows(rhythm, found) and fits_somewhere(found, starts_lit, windows, slack)
  }

  claim (result is not none) == has_fitting_cycle(rhythm, starts_lit, windows, slack)

  roles = rhythm.roles()
  for pair in 0..windows.size / 2 {
    invariant every cycle: Cycle {
      every first in 0..2 * pair {
        if allows(rhythm, cycle) and cycle.is_lit(first) == starts_lit {
          not fits_windows(windows, cycle, first, slack)
        }
      }
    }

    first_mark = 2 * pair + earliest_mark(rhythm, starts_lit)
    allowed = allowed_lengths(rhythm, roles, windows, first_mark, slack)
    phases = solve.timing(rhythm, roles, allowed) else continue
    found = cycle_of(rhythm.starts_lit(), phases)
    prove allows(rhythm, found) and fits_windows(windows, found, first_mark, slack)
    return found
  }

  none
}
