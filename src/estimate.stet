// Works out the length of each phase, if the watch is of a cycle with so many phases.
part proofs/estimate

import ./cycle { Cycle, cycle_of_two }
import ./fitting { could_make }
import ./observation { Observation, Window, are_windows, fits }
import ./periods
import ./proposal { kind_of }
import ./rhythm { Rhythm, allows }
import ./seconds { Millis, Tolerance, max_millis }

// No reading is over 8 hours, so that even three of them make a period of a day at most.
pub spec fn has_short_readings(seen: Observation) -> Bool {
  every reading in seen.readings { reading <= max_millis / 3 }
}

// Whether a single light's two midway lengths differ by more than the tolerance. Three readings
// give no one length for the first phase, which may have been timed in two parts.
pub spec fn halves_differ(seen: Observation, tolerance: Int) -> Bool {
  seen.readings.size != 3 and any windows: List<Window> {
    are_windows(seen, windows)
      and windows.size == 2
      and (midway(windows[0]) - midway(windows[1])).abs() > tolerance
  }
}

spec fn midway(window: Window) -> Int { (window.shortest + window.longest) / 2 }

// Whether these are the two phases of a light that fits.
pub spec fn is_single_timing(phases: [Int], seen: Observation, tolerance: Int) -> Bool {
  phases.size == 2 and are_halves(phases[0], phases[1], seen, tolerance)
}

spec fn are_halves(first: Int, second: Int, seen: Observation, tolerance: Int) -> Bool {
  first >= 1
    and second >= 1
    and first + second <= max_millis
    and could_make(
      Rhythm { kind: kind_of(first, second, seen.starts_lit), groups: [1], period: first + second },
      seen,
      tolerance,
    )
}

// The lengths that a cycle of this many phases may have, from the first phase that was seen.
pub fn cycles(seen: Observation, phase_count: Size, tolerance: Tolerance) -> List<List<Int>> {
  claim every phases in result { phases.size == phase_count }
  claim if phase_count == 2 and halves_differ(seen, tolerance) {
    result.size <= 1 and every phases in result { (phases[0] - phases[1]).abs() > tolerance }
  }

  claim if phase_count == 2 and has_short_readings(seen) {
    every phases in result { is_single_timing(phases, seen, tolerance) }
  }

  claim every rhythm: Rhythm {
    if 2 * rhythm.groups.sum() == phase_count and could_make(rhythm, seen, tolerance) {
      result.size > 0
    }
  }

  windows = seen.windows(phase_count)
  prove every rhythm: Rhythm {
    if 2 * rhythm.groups.sum() == phase_count and could_make(rhythm, seen, tolerance) {
      every window in windows { window.shortest - window.longest <= 2 * tolerance }
    }
  } by {
    fitting_windows_are_open(rhythm, seen, windows, tolerance)
  }

  if windows.any(window => window.shortest - window.longest > 2 * tolerance) { return [] }
  proof estimates_fit(seen, windows, tolerance)

  if seen.readings.size != phase_count + 1 {
    return [windows.map(window => (window.shortest + window.longest) / 2)]
  }

  // The watch began and ended in the same phase, which it either timed whole or in two parts.
  whole = windows.map(window => window.shortest)
  in_parts = windows.map(window => window.longest)
  ends_agree = (seen.readings[0] - seen.readings[phase_count]).abs() <= tolerance
  var lengths: List<List<Int>> = if ends_agree { [whole, in_parts] } else { [in_parts, whole] }

  // Or the parts overlap, which leaves the phase's length open. Only customary periods are tried.
  others = whole[1..]
  for period in periods.customary {
    first = period - others.sum()
    if seen.ends_overlap_in(first, phase_count) { lengths.push([first] + others) }
  }

  lengths
}
