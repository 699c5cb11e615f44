part of six_readings

proof fn two_and_one_fits_any_start(
  seen: Observation,
  shifted: Observation,
  shift: Size,
  tolerance: Size,
) {
  require seen.readings.size == 6, is_shifted(seen, shifted, shift)
  claim every rhythm: Rhythm {
    if rhythm.groups == [2, 1] {
      could_make(rhythm, shifted, tolerance) == could_make(rhythm, seen, tolerance)
    }
  } by {
    any_start.shifted_watch_fits_label_equally(seen, shifted, rhythm, shift, tolerance)
  }

  claim not is_needless_repeat([2, 1], seen, tolerance)
}

// Each start of the readings is a start of the shifted ones too.
proof fn named_from_any_start(
  rhythm: Rhythm,
  seen: Observation,
  shifted: Observation,
  shift: Size,
  tolerance: Tolerance,
) {
  require seen.readings.size == 6, is_shifted(seen, shifted, shift)
  claim if is_named_from_a_start(rhythm, seen, tolerance, 6) {
    is_named_from_a_start(rhythm, shifted, tolerance, 6)
  }

  prove every other: Observation {
    every start in 0..6 {
      if is_shifted(seen, other, start) { is_shifted(shifted, other, (start + 6 - shift) % 6) }
    }
  }
}

// The same periods fit from each start, so they're rounded alike.
proof fn rounded_from_any_start(
  found: Rhythm,
  rhythm: Rhythm,
  seen: Observation,
  shifted: Observation,
  shift: Size,
  tolerance: Tolerance,
) {
  require seen.readings.size == 6, is_shifted(seen, shifted, shift), found.groups == [2, 1]
  claim if is_rounding(found, rhythm, seen, tolerance) {
    is_rounding(found, rhythm, shifted, tolerance)
  }

  two_and_one_fits_any_start(seen, shifted, shift, tolerance)
}

pub proof fn written_from_any_start(
  found: Rhythm,
  seen: Observation,
  shifted: Observation,
  shift: Size,
  tolerance: Tolerance,
) {
  require seen.readings.size == 6, is_shifted(seen, shifted, shift), found.groups == [2, 1]
  claim if is_written_from_a_start(found, seen, tolerance) {
    is_written_from_a_start(found, shifted, tolerance)
  }

  prove every rhythm: Rhythm {
    if is_named_from_a_start(rhythm, seen, tolerance, 6)
        and is_rounding(found, rhythm, seen, tolerance) {
      is_named_from_a_start(rhythm, shifted, tolerance, 6)
        and is_rounding(found, rhythm, shifted, tolerance)
    }
  } by {
    named_from_any_start(rhythm, seen, shifted, shift, tolerance)
    rounded_from_any_start(found, rhythm, seen, shifted, shift, tolerance)
  }
}
