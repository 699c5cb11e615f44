// One period of a (2+1) light can pass for a single light, if its short gap comes at an end of the
// watch and so seems cut short. That's why six short readings are tried from each phase.
part proofs/six_readings

import ./candidates { may_offer }
import ./division
import ./fitting { could_make }
import ./observation { Observation }
import ./periods { is_rounding }
import ./proofs/any_start { is_shifted }
import ./repeated_groups { is_needless_repeat }
import ./rhythm { Rhythm }
import ./seconds { Tolerance }

// Six readings that take longer than this are only tried in the order that they were given.
const longest_shifted_watch = 15_000

pub spec fn is_short_six(seen: Observation) -> Bool {
  seen.readings.size == 6 and seen.readings.sum() <= 15_000
}

// Whether the readings get this rhythm when they're begun at one of their first `count` phases.
pub spec fn is_named_from_a_start(
  rhythm: Rhythm,
  seen: Observation,
  tolerance: Tolerance,
  count: Int,
) -> Bool {
  opaque

  any shifted: Observation {
    any shift in 0..count {
      is_shifted(seen, shifted, shift) and not misses(rhythm, shifted, tolerance)
    }
  }
}

spec fn misses(rhythm: Rhythm, seen: Observation, tolerance: Tolerance) -> Bool {
  if division.ranked_rhythms(seen, tolerance) returns named { not named.has(rhythm) }
}

// Whether some start gets a rhythm that's rounded to this one.
pub spec fn is_written_from_a_start(
  found: Rhythm,
  seen: Observation,
  tolerance: Tolerance,
) -> Bool {
  opaque

  any rhythm: Rhythm {
    is_named_from_a_start(rhythm, seen, tolerance, seen.readings.size)
      and is_rounding(found, rhythm, seen, tolerance)
  }
}

// Adds each (2+1) rhythm that another start gets, after the others.
pub fn add_to(others: [Rhythm], seen: Observation, tolerance: Tolerance) -> List<Rhythm> {
  claim every rhythm in result { others.has(rhythm) or may_offer(rhythm, seen, tolerance) }
  claim every rhythm in others { result.has(rhythm) }
  claim if others.size > 0 { result.size > 0 and result[0] == others[0] }
  claim if result.size > 0 and others.size == 0 { result[0].groups == [2, 1] }
  claim if is_short_six(seen) {
    every rhythm: Rhythm {
      if rhythm.groups == [2, 1] {
        result.has(rhythm)
          == (others.has(rhythm) or is_named_from_a_start(rhythm, seen, tolerance, 6))
      }
    }
  }

  var rhythms = copy others
  shifted = two_and_one_from_any_start(seen, tolerance)
  for index, rhythm in shifted {
    invariant every other: Rhythm {
      rhythms.has(other) == (others.has(other) or shifted[..index].has(other))
    }

    rhythms.push_unique(rhythm)
  }

  rhythms
}

fn two_and_one_from_any_start(seen: Observation, tolerance: Tolerance) -> List<Rhythm> {
  claim every rhythm in result {
    rhythm.groups == [2, 1] and may_offer(rhythm, seen, tolerance)
  }

  claim if is_short_six(seen) {
    every rhythm: Rhythm {
      if rhythm.groups == [2, 1] {
        result.has(rhythm) == is_named_from_a_start(rhythm, seen, tolerance, 6)
      }
    }
  }

  if seen.readings.size != 6 or seen.readings.sum() > longest_shifted_watch { return [] }

  var rhythms = List<Rhythm>()
  for shift in 0..6 {
    invariant every rhythm: Rhythm {
      if rhythm.groups == [2, 1] {
        rhythms.has(rhythm) == is_named_from_a_start(rhythm, seen, tolerance, shift)
      }
    }

    shifted = seen.shifted(shift)
    proof two_and_one_fits_any_start(seen, shifted, shift, tolerance)
    rhythms += division.ranked_rhythms(shifted, tolerance).filter(rhythm => rhythm.groups == [2, 1])
  }

  rhythms
}
