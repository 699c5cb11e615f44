// Gives a proposed shape a period, so that it fits the readings.
import ./fitting { could_make, fits_no_period }
import ./observation { Observation }
import ./proposal { Shape }
import ./rhythm { Rhythm }
import ./seconds { Millis, Tolerance }

// A rhythm, and the measured cycle that it was named from.
pub data Guess { rhythm: Rhythm, phases: List<Int> } where not rhythm.kind.is_quick()

// The first shape that fits, with the first period that does.
pub fn first_fit(
  shapes: [Shape],
  periods: [Millis],
  seen: Observation,
  tolerance: Tolerance,
) -> Rhythm? {
  claim if result is some(found) { could_make(found, seen, tolerance) }
  claim if result is some(found) {
    any shape in shapes { found.kind == shape.kind and found.groups == shape.groups }
  }

  claim if result is none {
    every shape in shapes {
      every other: Rhythm {
        if other.kind == shape.kind
            and other.groups == shape.groups
            and other.period is some(period)
            and periods.has(period) {
          not could_make(other, seen, tolerance)
        }
      }
    }
  }

  for shape in shapes {
    for period in periods {
      rhythm = Rhythm { kind: shape.kind, groups: shape.groups, period }
      if fitting.best_fit(rhythm, seen, tolerance) is not none { return rhythm }
    }
  }

  none
}

// The same, but if none of the periods fits, any other will do.
pub fn any_fit(
  shapes: [Shape],
  periods: [Millis],
  seen: Observation,
  tolerance: Tolerance,
) -> Rhythm? {
  claim if result is some(found) { could_make(found, seen, tolerance) }
  claim if result is some(found) {
    any shape in shapes { found.kind == shape.kind and found.groups == shape.groups }
  }

  claim if result is none {
    every shape in shapes { fits_no_period(shape.kind, shape.groups, seen, tolerance) }
  }

  if first_fit(shapes, periods, seen, tolerance) is some(found) { return found }

  for shape in shapes {
    if fitting.with_any_period(shape.kind, shape.groups, seen, tolerance) is some(found) {
      return found
    }
  }

  none
}
