// Proofs that an observation matches equally well wherever in the cycle it began.
import ../cycle { Cycle }
import ../fitting { could_make }
import ../observation { Observation, fits, fits_from }
import ../rhythm { Rhythm, allows }

// The length of a phase, counting on through later periods.
spec fn phase_at(cycle: Cycle, index: Int) -> Int {
  cycle.phases[index.floor_mod(cycle.phases.size)]
}

// A watch that began in phase `start`, in which only the ends are cut short.
pub spec fn is_faultless(seen: Observation, cycle: Cycle, start: Size) -> Bool {
  start < cycle.phases.size
    and seen.starts_lit == cycle.is_lit(start)
    and (every index, reading in seen.readings { reading <= phase_at(cycle, start + index) })
    and every index in 1..seen.readings.size - 1 {
      seen.readings[index] == phase_at(cycle, start + index)
    }
}

// Such a watch, of a period or more.
spec fn is_true_watch(seen: Observation, cycle: Cycle, start: Size) -> Bool {
  is_faultless(seen, cycle, start) and seen.readings.sum() >= cycle.period
}

// The same readings, begun `shift` phases later.
pub spec fn is_shifted(seen: Observation, shifted: Observation, shift: Size) -> Bool {
  shift < seen.readings.size
    and shifted.readings == seen.readings[shift..] + seen.readings[..shift]
    and shifted.starts_lit == (seen.starts_lit == (shift % 2 == 0))
}

// A faultless watch of a period or more is a perfect match, at whatever moment it starts and stops.
pub proof fn true_watch_matches(seen: Observation, cycle: Cycle, start: Size) {
  require is_true_watch(seen, cycle, start)
  claim seen.misfit(cycle) == 0
  claim every rhythm: Rhythm {
    if allows(rhythm, cycle) { could_make(rhythm, seen, 0) }
  }

  true_watch_fits(seen, cycle, start)
}

proof fn true_watch_fits(seen: Observation, cycle: Cycle, start: Size) {
  require is_true_watch(seen, cycle, start)
  claim seen.readings.size >= cycle.phases.size and fits_from(seen, cycle, start, 0)

  count = seen.readings.size
  whole_turn(cycle, start)
  watched_time(seen, cycle, start, count)
  if count < cycle.phases.size { span_grows(cycle, start, count, cycle.phases.size) }

  // Fewer readings than phases would add up to less than the period.
  prove count >= cycle.phases.size
}

// If each reading of such a watch slips by the tolerance at most, it still fits the light, and so
// it fits the light's label too.
pub proof fn rough_watch_matches(
  faultless: Observation,
  rough: Observation,
  cycle: Cycle,
  start: Size,
  tolerance: Size,
) {
  require is_true_watch(faultless, cycle, start)
  require rough.starts_lit == faultless.starts_lit, rough.readings.size == faultless.readings.size
  require every index, reading in rough.readings {
    (reading - faultless.readings[index]).abs() <= tolerance
  }

  // A phase that was only timed in two parts, at the watch's ends, has one tolerance for both.
  spec last = rough.readings.size - 1

  require if last == cycle.phases.size {
    rough.readings[0] + rough.readings[last] >= cycle.phases[start] - tolerance
  }

  claim fits(rough, cycle, tolerance)
  claim every rhythm: Rhythm {
    if allows(rhythm, cycle) { could_make(rhythm, rough, tolerance) }
  }

  true_watch_fits(faultless, cycle, start)
  prove phase_at(cycle, start) == cycle.phases[start]
    and phase_at(cycle, start + cycle.phases.size) == cycle.phases[start]
}

// However badly one cycle was timed, it matches just as well if it's begun `shift` phases later.
pub proof fn shifted_watch_matches_equally(
  seen: Observation,
  shifted: Observation,
  cycle: Cycle,
  shift: Size,
) {
  require seen.readings.size == cycle.phases.size, is_shifted(seen, shifted, shift)
  claim shifted.misfit(cycle) == seen.misfit(cycle)

  prove every tolerance: Size {
    fits(seen, cycle, tolerance) == fits(shifted, cycle, tolerance)
  } by {
    shift_keeps_fit(seen, shifted, cycle, shift, tolerance)
    shift_keeps_fit(shifted, seen, cycle, cycle.phases.size - shift, tolerance)
  }
}

// The same holds for a light whose chart gives no lengths.
pub proof fn shifted_watch_fits_label_equally(
  seen: Observation,
  shifted: Observation,
  rhythm: Rhythm,
  shift: Size,
  tolerance: Size,
) {
  require seen.readings.size == 2 * rhythm.groups.sum(), is_shifted(seen, shifted, shift)
  claim could_make(rhythm, shifted, tolerance) == could_make(rhythm, seen, tolerance)

  prove every cycle: Cycle {
    if allows(rhythm, cycle) {
      fits(seen, cycle, tolerance) == fits(shifted, cycle, tolerance)
    }
  } by {
    shift_keeps_fit(seen, shifted, cycle, shift, tolerance)
    shift_keeps_fit(shifted, seen, cycle, cycle.phases.size - shift, tolerance)
  }
}

spec fn wrapped(index: Int, size: Int) -> Int {
  if index < size { index } else { index - size }
}

proof fn shift_keeps_fit(
  seen: Observation,
  shifted: Observation,
  cycle: Cycle,
  shift: Int,
  tolerance: Int,
) {
  require seen.readings.size == cycle.phases.size, shifted.readings.size == cycle.phases.size
  require 0 <= shift <= cycle.phases.size
  require every index, reading in shifted.readings {
    reading == seen.readings[wrapped(index + shift, cycle.phases.size)]
  }

  require shifted.starts_lit == (seen.starts_lit == (shift % 2 == 0))
  claim if fits(seen, cycle, tolerance) { fits(shifted, cycle, tolerance) }

  size = cycle.phases.size
  prove every index in 0..2 * size { index.floor_mod(size) == wrapped(index, size) }
  prove every start in 0..size {
    if fits_from(seen, cycle, start, tolerance) {
      fits_from(shifted, cycle, wrapped(start + shift, size), tolerance)
    }
  }
}

// The total of `count` phases, beginning with `start`.
spec fn span(cycle: Cycle, start: Int, count: Int) -> Int {
  if count <= 0 {
    0
  } else {
    span(cycle, start, count - 1) + phase_at(cycle, start + count - 1)
  }
}

proof fn span_grows(cycle: Cycle, start: Int, fewer: Int, more: Int) {
  require 0 <= fewer < more
  claim span(cycle, start, fewer) < span(cycle, start, more)

  if fewer < more - 1 { span_grows(cycle, start, fewer, more - 1) }
}

proof fn span_slides(cycle: Cycle, start: Int, count: Int) {
  require count >= 0
  claim span(cycle, start + 1, count)
    == span(cycle, start, count) - phase_at(cycle, start) + phase_at(cycle, start + count)

  if count > 0 { span_slides(cycle, start, count - 1) }
}

proof fn whole_turn(cycle: Cycle, start: Int) {
  require 0 <= start < cycle.phases.size
  claim span(cycle, start, cycle.phases.size) == cycle.period

  if start > 0 {
    whole_turn(cycle, start - 1)
    span_slides(cycle, start - 1, cycle.phases.size)
  }
}

// The first `count` readings fall short of their phases only by what was cut from the two ends.
proof fn watched_time(seen: Observation, cycle: Cycle, start: Int, count: Int) {
  require 1 <= count <= seen.readings.size
  require every index in 1..seen.readings.size - 1 {
    seen.readings[index] == phase_at(cycle, start + index)
  }

  claim span(cycle, start, count) - seen.readings[..count].sum()
    == phase_at(cycle, start)
      - seen.readings[0]
      + if count == 1 {
        0
      } else {
        phase_at(cycle, start + count - 1) - seen.readings[count - 1]
      }

  if count > 1 { watched_time(seen, cycle, start, count - 1) }
}
