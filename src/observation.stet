// A student's stopwatch readings, and how far they are from a light's cycle.
part proofs/observation

import ./cycle { Cycle }
import ./refusal { Refusal }
import ./seconds { Millis, max_millis }

// Spells of light and darkness by turns. The watch lasts at least one period, and may start and
// stop partway through a phase.
pub data Observation { starts_lit: Bool, readings: List<Millis> } where readings.size >= 1

table is_lit_word(word: Str) -> Bool? {
  "on" or "light" => true
  "off" or "dark" => false
  else            => none
}

// Reads text such as "on 0.5 off 9.5".
pub fn Observation.parse(text: Str) -> Observation {
  var states = List<Bool>(), readings = List<Millis>()
  words = text.words().list()
  for pair in words.chunks(2) {
    word = pair[0]
    is_lit = is_lit_word(word.lower_ascii())
      else fail Refusal { message: "expected on or off, but found \"{word}\"" }
    time = pair.get(1) else fail Refusal { message: "the last \"{word}\" has no time after it" }
    if states.last() == is_lit {
      fail Refusal {
        message: "reading {states.size + 1} is \"{word}\" again, but on and off take turns",
      }
    }

    states.push(is_lit)
    readings.push(seconds.read_length(time.trim_suffix(",")))
  }

  if not states.has(true) {
    fail Refusal { message: "an observation needs some light, as in: on 0.5 off 9.5" }
  }

  Observation { starts_lit: states[0], readings }
}

// Whether the light never went out.
pub fn Observation.is_steady(self) -> Bool { @starts_lit and @readings.size == 1 }

// The same readings, with the first `shift` of them moved to the end.
pub fn Observation.shifted(self, shift: Size) -> Observation {
  require shift < @readings.size

  Observation {
    starts_lit: @starts_lit == (shift % 2 == 0),
    readings: @readings[shift..] + @readings[..shift],
  }
}

// The longest that the phase behind a reading can be, if a cycle has `phase_count` phases. The
// first and last readings may be cut short, but only so far that the watch still covers a cycle.
pub fn Observation.longest(self, index: Size, phase_count: Size) -> Int {
  last = @readings.size - 1
  if 0 < index < last or last < phase_count { return @readings[index] }
  if last == phase_count { @readings[0] + @readings[last] } else { max_millis }
}

// Whether the first phase of a cycle was only timed at the watch's two ends, and a `length` for it
// is more than either of them, but less than both together.
pub fn Observation.ends_overlap_in(self, length: Int, phase_count: Size) -> Bool {
  last = @readings.size - 1
  last == phase_count
    and max(@readings[0], @readings[last]) < length < @readings[0] + @readings[last]
}

// How long a phase can be. Readings that disagree make `shortest` the greater.
pub data Window { shortest: Int, longest: Int }

pub fn Window.is_empty(self) -> Bool { @shortest > @longest }

pub fn Window.within(self, shortest: Int, longest: Int) -> Window {
  Window { shortest: max(@shortest, shortest), longest: min(@longest, longest) }
}

pub spec fn lie_within(phases: [Int], windows: [Window]) -> Bool {
  phases.size == windows.size
    and every index, phase in phases { windows[index].shortest <= phase <= windows[index].longest }
}

// Whether each window is the tightest that the readings of its phase give.
pub spec fn are_windows(seen: Observation, windows: [Window]) -> Bool {
  1 <= windows.size <= seen.readings.size and are_tightest(seen, windows, seen.readings.size)
}

spec fn are_tightest(seen: Observation, windows: [Window], count: Int) -> Bool {
  require 1 <= windows.size <= seen.readings.size, 0 <= count <= seen.readings.size

  size = windows.size
  (every index in 0..count {
    windows[index % size].shortest >= seen.readings[index]
      and windows[index % size].longest <= seen.longest(index, size)
  })
    and every phase, window in windows {
      1 <= window.shortest <= max_millis
        and 1 <= window.longest <= max_millis
        and (window.shortest == 1 or any index in 0..count {
          index % size == phase and window.shortest == seen.readings[index]
        })
        and (window.longest == max_millis or any index in 0..count {
          index % size == phase and window.longest == seen.longest(index, size)
        })
    }
}

// What the readings say of each phase of a cycle, beginning with the first that was seen.
pub fn Observation.windows(self, phase_count: Size) -> List<Window> {
  require 1 <= phase_count <= @readings.size
  claim result.size == phase_count and are_windows(self, result)

  var windows = List.filled(phase_count, Window { shortest: 1, longest: max_millis })
  for index, reading in @readings {
    invariant windows.size == phase_count and are_tightest(self, windows, index)

    edit window = windows[index % phase_count]
    window.shortest = max(window.shortest, reading)
    window.longest = min(window.longest, @longest(index, phase_count))
  }

  windows
}

// Whether a watch that began in phase `start` gives these readings, to within the tolerance.
pub spec fn fits_from(seen: Observation, cycle: Cycle, start: Int, tolerance: Int) -> Bool {
  every index in 0..seen.readings.size {
    seen.readings[index] - tolerance
      <= cycle.phases[(start + index).floor_mod(cycle.phases.size)]
      <= seen.longest(index, cycle.phases.size) + tolerance
  }
}

pub spec fn fits(seen: Observation, cycle: Cycle, tolerance: Int) -> Bool {
  seen.readings.size >= cycle.phases.size and any start in 0..cycle.phases.size {
    cycle.is_lit(start) == seen.starts_lit and fits_from(seen, cycle, start, tolerance)
  }
}

// Whether each phase is near its window, if the cycle's first is in `windows[first]`.
pub spec fn fits_windows(windows: [Window], cycle: Cycle, first: Int, tolerance: Int) -> Bool {
  windows.size == cycle.phases.size and first >= 0 and every index, phase in cycle.phases {
    window = windows[(first + index) % windows.size]
    window.shortest - tolerance <= phase <= window.longest + tolerance
  }
}

fn Observation.misfit_from(self, cycle: Cycle, start: Size) -> Size {
  claim fits_from(self, cycle, start, result)
  claim result == 0 or not fits_from(self, cycle, start, result - 1)

  var worst: Size = 0
  for index, reading in @readings {
    actual = cycle.phases[(start + index).floor_mod(cycle.phases.size)]
    worst = max(worst, max(reading - actual, actual - @longest(index, cycle.phases.size)))
  }

  worst
}

// The smallest tolerance, in milliseconds, within which the cycle could have made these readings.
// Returns none if there are too few of them to cover it.
pub fn Observation.misfit(self, cycle: Cycle) -> Size? {
  claim (result is none) == (@readings.size < cycle.phases.size)
  claim if result is some(least) {
    every tolerance: Size { fits(self, cycle, tolerance) == (tolerance >= least) }
  }

  if @readings.size < cycle.phases.size { return none }

  var best = @misfit_from(cycle, if cycle.starts_lit == @starts_lit { 0 } else { 1 })
  for start in 2..cycle.phases.size {
    if cycle.is_lit(start) == @starts_lit { best = min(best, @misfit_from(cycle, start)) }
  }

  best
}

// Forgiving the ends of a watch never excuses a phase that was timed in full.
pub proof fn whole_phases_are_close(seen: Observation, cycle: Cycle, start: Size, tolerance: Size) {
  require fits_from(seen, cycle, start, tolerance)
  claim every index, reading in seen.readings {
    if 0 < index < seen.readings.size - 1 or seen.readings.size == cycle.phases.size {
      (reading - cycle.phases[(start + index).floor_mod(cycle.phases.size)]).abs() <= tolerance
    }
  }
}

// An end may only be shorter than its phase, and two ends in one period's same phase have to fill
// it.
pub proof fn ends_are_only_cut(seen: Observation, cycle: Cycle, start: Size, tolerance: Size) {
  require start < cycle.phases.size, fits_from(seen, cycle, start, tolerance)

  spec last = seen.readings.size - 1
  claim seen.readings[0] <= cycle.phases[start] + tolerance
  claim seen.readings[last] <= cycle.phases[(start + last).floor_mod(cycle.phases.size)] + tolerance
  claim if last == cycle.phases.size {
    seen.readings[0] + seen.readings[last] >= cycle.phases[start] - tolerance
  }
}
