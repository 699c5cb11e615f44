// Proofs that an observation matches equally well wherever in the cycle it began.
import ./cycle { Cycle }
import ./observation { Observation, fits, fits_from }

// The length of a phase, counting on through later periods.
spec fn phase_at(cycle: Cycle, index: Int) -> Int {
  cycle.phases[index.floor_mod(cycle.phases.size)]
}

// A faultless watch of a period or more is a perfect match, at whatever moment it starts and stops.
pub proof fn true_watch_matches(seen: Observation, cycle: Cycle, start: Size) {
  require start < cycle.phases.size, seen.starts_lit == cycle.is_lit(start)
  require seen.readings.sum() >= cycle.period
  require every index, reading in seen.readings { reading <= phase_at(cycle, start + index) }
  require every index in 1..seen.readings.size - 1 {
    seen.readings[index] == phase_at(cycle, start + index)
  }

  claim seen.misfit(cycle) == 0

  count = seen.readings.size
  whole_turn(cycle, start)
  watched_time(seen, cycle, start, count)
  if count < cycle.phases.size { span_grows(cycle, start, count, cycle.phases.size) }

  // Fewer readings than phases would add up to less than the period.
  prove count >= cycle.phases.size
  prove fits_from(seen, cycle, start, 0)
}

// However badly one cycle was timed, it matches just as well if it's begun `shift` phases later.
pub proof fn shifted_watch_matches_equally(
  seen: Observation,
  shifted: Observation,
  cycle: Cycle,
  shift: Size,
) {
  require seen.readings.size == cycle.phases.size, shift < cycle.phases.size
  require shifted.readings == seen.readings[shift..] + seen.readings[..shift]
  require shifted.starts_lit == (seen.starts_lit == (shift % 2 == 0))
  claim shifted.misfit(cycle) == seen.misfit(cycle)

  prove every tolerance: Size {
    fits(seen, cycle, tolerance) == fits(shifted, cycle, tolerance)
  } by {
    shift_keeps_fit(seen, shifted, cycle, shift, tolerance)
    shift_keeps_fit(shifted, seen, cycle, cycle.phases.size - shift, tolerance)
  }
}

spec fn wrapped(index: Int, size: Int) -> Int {
  if index < size { index } else { index - size }
}

proof fn shift_keeps_fit(
  seen: Observation,
  shifted: Observation,
  cycle: Cycle,
  shift: Int,
  tolerance: Int,
) {
  require seen.readings.size == cycle.phases.size, shifted.readings.size == cycle.phases.size
  require 0 <= shift <= cycle.phases.size
  require every index, reading in shifted.readings {
    reading == seen.readings[wrapped(index + shift, cycle.phases.size)]
  }

  require shifted.starts_lit == (seen.starts_lit == (shift % 2 == 0))
  claim if fits(seen, cycle, tolerance) { fits(shifted, cycle, tolerance) }

  size = cycle.phases.size
  prove every index in 0..2 * size { index.floor_mod(size) == wrapped(index, size) }
  prove every start in 0..size {
    if fits_from(seen, cycle, start, tolerance) {
      fits_from(shifted, cycle, wrapped(start + shift, size), tolerance)
    }
  }
}

// The total of `count` phases, beginning with `start`.
spec fn span(cycle: Cycle, start: Int, count: Int) -> Int {
  if count <= 0 {
    0
  } else {
    span(cycle, start, count - 1) + phase_at(cycle, start + count - 1)
  }
}

proof fn span_grows(cycle: Cycle, start: Int, fewer: Int, more: Int) {
  require 0 <= fewer < more
  claim span(cycle, start, fewer) < span(cycle, start, more)

  if fewer < more - 1 { span_grows(cycle, start, fewer, more - 1) }
}

proof fn span_slides(cycle: Cycle, start: Int, count: Int) {
  require count >= 0
  claim span(cycle, start + 1, count)
    == span(cycle, start, count) - phase_at(cycle, start) + phase_at(cycle, start + count)

  if count > 0 { span_slides(cycle, start, count - 1) }
}

proof fn whole_turn(cycle: Cycle, start: Int) {
  require 0 <= start < cycle.phases.size
  claim span(cycle, start, cycle.phases.size) == cycle.period

  if start > 0 {
    whole_turn(cycle, start - 1)
    span_slides(cycle, start - 1, cycle.phases.size)
  }
}

// The first `count` readings fall short of their phases only by what was cut from the two ends.
proof fn watched_time(seen: Observation, cycle: Cycle, start: Int, count: Int) {
  require 1 <= count <= seen.readings.size
  require every index in 1..seen.readings.size - 1 {
    seen.readings[index] == phase_at(cycle, start + index)
  }

  claim span(cycle, start, count) - seen.readings[..count].sum()
    == phase_at(cycle, start)
      - seen.readings[0]
      + if count == 1 {
        0
      } else {
        phase_at(cycle, start + count - 1) - seen.readings[count - 1]
      }

  if count > 1 { watched_time(seen, cycle, start, count - 1) }
}
