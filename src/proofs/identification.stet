part of identification

spec fn is_short_six(seen: Observation) -> Bool {
  seen.readings.size == 6 and seen.readings.sum() <= 15_000
}

// Whether the readings get this rhythm when they're begun at one of their first `count` phases.
spec fn is_named_from_a_start(
  rhythm: Rhythm,
  seen: Observation,
  tolerance: Tolerance,
  count: Int,
) -> Bool {
  opaque

  any shifted: Observation {
    any shift in 0..count {
      is_shifted(seen, shifted, shift) and not misses(rhythm, shifted, tolerance)
    }
  }
}

spec fn misses(rhythm: Rhythm, seen: Observation, tolerance: Tolerance) -> Bool {
  if division.ranked_rhythms(seen, tolerance) returns named { not named.has(rhythm) }
}

proof fn two_and_one_fits_any_start(
  seen: Observation,
  shifted: Observation,
  shift: Size,
  tolerance: Size,
) {
  require seen.readings.size == 6, is_shifted(seen, shifted, shift)
  claim every rhythm: Rhythm {
    if rhythm.groups == [2, 1] {
      could_make(rhythm, shifted, tolerance) == could_make(rhythm, seen, tolerance)
    }
  } by {
    any_start.shifted_watch_fits_label_equally(seen, shifted, rhythm, shift, tolerance)
  }

  claim not is_needless_repeat([2, 1], seen, tolerance)
}

// Whether some start gets a rhythm that's rounded to this one.
spec fn is_written_from_a_start(found: Rhythm, seen: Observation, tolerance: Tolerance) -> Bool {
  opaque

  any rhythm: Rhythm {
    is_named_from_a_start(rhythm, seen, tolerance, seen.readings.size)
      and is_rounding(found, rhythm, seen, tolerance)
  }
}

// The label of a rhythm that isn't quick.
spec fn in_color(rhythm: Rhythm, color: label.Color?) -> Label {
  Label {
    kind: rhythm.kind,
    groups: rhythm.groups,
    period: rhythm.period,
    colors: if color is some(seen) and seen is not :white { [seen] } else { [] },
  }
}

// Each start of the readings is a start of the shifted ones too.
proof fn named_from_any_start(
  rhythm: Rhythm,
  seen: Observation,
  shifted: Observation,
  shift: Size,
  tolerance: Tolerance,
) {
  require seen.readings.size == 6, is_shifted(seen, shifted, shift)
  claim if is_named_from_a_start(rhythm, seen, tolerance, 6) {
    is_named_from_a_start(rhythm, shifted, tolerance, 6)
  }

  prove every other: Observation {
    every start in 0..6 {
      if is_shifted(seen, other, start) { is_shifted(shifted, other, (start + 6 - shift) % 6) }
    }
  }
}

// The same periods fit from each start, so they're rounded alike.
proof fn rounded_from_any_start(
  found: Rhythm,
  rhythm: Rhythm,
  seen: Observation,
  shifted: Observation,
  shift: Size,
  tolerance: Tolerance,
) {
  require seen.readings.size == 6, is_shifted(seen, shifted, shift), found.groups == [2, 1]
  claim if is_rounding(found, rhythm, seen, tolerance) {
    is_rounding(found, rhythm, shifted, tolerance)
  }

  two_and_one_fits_any_start(seen, shifted, shift, tolerance)
}

proof fn written_from_any_start(
  found: Rhythm,
  seen: Observation,
  shifted: Observation,
  shift: Size,
  tolerance: Tolerance,
) {
  require seen.readings.size == 6, is_shifted(seen, shifted, shift), found.groups == [2, 1]
  claim if is_written_from_a_start(found, seen, tolerance) {
    is_written_from_a_start(found, shifted, tolerance)
  }

  prove every rhythm: Rhythm {
    if is_named_from_a_start(rhythm, seen, tolerance, 6)
        and is_rounding(found, rhythm, seen, tolerance) {
      is_named_from_a_start(rhythm, shifted, tolerance, 6)
        and is_rounding(found, rhythm, shifted, tolerance)
    }
  } by {
    named_from_any_start(rhythm, seen, shifted, shift, tolerance)
    rounded_from_any_start(found, rhythm, seen, shifted, shift, tolerance)
  }
}
