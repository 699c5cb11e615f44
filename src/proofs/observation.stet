part of observation

// The windows lose nothing that the readings say.
pub proof fn windows_decide_fit(
  seen: Observation,
  windows: [Window],
  cycle: Cycle,
  tolerance: Int,
) {
  require are_windows(seen, windows), windows.size == cycle.phases.size, tolerance >= 0
  claim fits(seen, cycle, tolerance) == any first in 0..windows.size {
    cycle.is_lit(first) == seen.starts_lit and fits_windows(windows, cycle, first, tolerance)
  }

  size = windows.size
  prove every start in 0..size {
    if fits_from(seen, cycle, start, tolerance) {
      fits_windows(windows, cycle, opposite(start, size), tolerance)
    }
  } by {
    windows_decide_start(seen, windows, cycle, start, opposite(start, size), tolerance)
  }

  prove every first in 0..size {
    if fits_windows(windows, cycle, first, tolerance) {
      fits_from(seen, cycle, opposite(first, size), tolerance)
    }
  }
}

proof fn windows_decide_start(
  seen: Observation,
  windows: [Window],
  cycle: Cycle,
  start: Int,
  first: Int,
  tolerance: Int,
) {
  require are_windows(seen, windows), windows.size == cycle.phases.size, tolerance >= 0
  require 0 <= start < windows.size, first == opposite(start, windows.size)
  claim if fits_from(seen, cycle, start, tolerance) {
    fits_windows(windows, cycle, first, tolerance)
  }

  claim if fits_windows(windows, cycle, first, tolerance) {
    fits_from(seen, cycle, start, tolerance)
  }

  size = windows.size
  prove every index in 0..seen.readings.size {
    every phase in 0..size {
      ((start + index).floor_mod(size) == phase) == ((first + phase) % size == index % size)
    }
  } by {
    turns_cancel(start, index, phase, size)
  }
}

proof fn turns_cancel(start: Int, index: Int, phase: Int, size: Int) {
  require 0 <= start < size, 0 <= phase < size, index >= 0
  claim ((start + index).floor_mod(size) == phase)
    == ((opposite(start, size) + phase) % size == index % size)
}

// The turn that undoes this one, in a cycle of `size` phases.
spec fn opposite(turn: Int, size: Int) -> Int {
  if turn == 0 { 0 } else { size - turn }
}
