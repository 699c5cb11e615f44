// Writes the likely labels for an observation, in four steps. Each has its own module.
//
// 1. `division` divides the watch into cycles in each way that fits, and ranks their rhythms.
// 2. `six_readings` tries a short watch from each phase, in case it's of a (2+1) light.
// 3. `quick_guess` adds the quick rhythms that fit.
// 4. `periods` rounds the periods that are still odd.
//
// `answer` then puts the labels into words.
import ./candidates { is_unequal_single, may_offer }
import ./cardinal { is_one_of_eight }
import ./division { could_be_single }
import ./estimate { halves_differ, has_short_readings }
import ./fitting { could_make }
import ./label { Color, Label }
import ./matching { Sighting, has_color }
import ./observation { Observation }
import ./periods { could_be_rounder }
import ./proofs/any_start { is_shifted }
import ./quick_guess { has_perfect_mark }
import ./repeated_groups { is_needless_repeat }
import ./rhythm { Rhythm, is_rhythm_of }
import ./seconds { Tolerance }
import ./six_readings {
  is_named_from_a_start, is_short_six, is_written_from_a_start, written_from_any_start,
}

spec fn label_could_make(light: Label, seen: Observation, tolerance: Int) -> Bool {
  if light.kind is :fixed { return seen.starts_lit and seen.readings.size == 1 }
  any rhythm: Rhythm {
    is_rhythm_of(rhythm, light) and could_make(rhythm, seen, tolerance)
  }
}

// The label of a rhythm that isn't quick.
spec fn in_color(rhythm: Rhythm, color: Color?) -> Label {
  Label {
    kind: rhythm.kind,
    groups: rhythm.groups,
    period: rhythm.period,
    colors: if color is some(seen) and seen is not :white { [seen] } else { [] },
  }
}

// The likeliest comes first. There can be several if the watch was too short to see a repeat, or
// if two of its lengths may or may not be equal.
pub fn labels_for(sighting: Sighting) -> List<Label> {
  spec seen = sighting.seen
  spec tolerance = sighting.tolerance
  claim every written in result {
    label_could_make(written, seen, tolerance) and has_color(written, sighting.color)
  }

  claim every written in result { not is_needless_repeat(written.groups, seen, tolerance) }

  // A period is only left odd if neither half second beside it fits.
  claim every written in result {
    every rhythm: Rhythm {
      if is_rhythm_of(rhythm, written) { not could_be_rounder(rhythm, seen, tolerance) }
    }
  }

  claim if seen.starts_lit and seen.readings.size == 1 {
    result.size == 1 and result[0].kind is :fixed
  }

  claim if has_short_readings(seen) and could_be_single(seen, tolerance) {
    result.any(
      written => written.kind is not :fixed
        and not written.kind.is_quick()
        and written.groups == [1]
    )
  }

  // Halves that differ are never only called equal.
  claim if has_short_readings(seen)
      and halves_differ(seen, tolerance)
      and result.find_where(written => not written.kind.is_quick()) is some(first)
      and result[first].kind is :isophase {
    result.any(
      written => written.kind is :flashing | :long_flashing | :occulting and written.groups == [1]
    )
  }

  // Every cardinal label that fits is written.
  claim every mark: Rhythm {
    if is_one_of_eight(mark) and could_make(mark, seen, tolerance) {
      any written in result { is_rhythm_of(mark, written) }
    }
  }

  // If one fits perfectly, no quick label that's further off comes first.
  claim if has_perfect_mark(seen) and result is [first, ..] and first.kind.is_quick() {
    label_could_make(first, seen, 0)
  }

  // These two say which (2+1) labels six short readings get, for the proof below.
  claim if is_short_six(seen) {
    every written in result {
      written.groups != [2, 1] or any rhythm: Rhythm {
        rhythm.groups == [2, 1]
          and is_written_from_a_start(rhythm, seen, tolerance)
          and written == in_color(rhythm, sighting.color)
      }
    }
  }

  claim every rhythm: Rhythm {
    if is_short_six(seen)
        and rhythm.groups == [2, 1]
        and is_written_from_a_start(rhythm, seen, tolerance) {
      result.has(in_color(rhythm, sighting.color))
    }
  }

  labels: List<Label> = if sighting.seen.is_steady() {
    [Label { kind: :fixed }]
  } else {
    rounded_rhythms(sighting.seen, sighting.tolerance).map(rhythm => rhythm.label())
  }

  color = sighting.color else return labels
  if color is :white { labels } else { labels.map(plain => Label { ..plain, colors: [color] }) }
}

// Six readings of 15 s or less get the same (2+1) label, or none, whichever phase comes first.
pub proof fn any_start_keeps_two_and_one(sighting: Sighting, shifted: Observation, shift: Size) {
  require sighting.seen.readings.size == 6, sighting.seen.readings.sum() <= 15_000
  require is_shifted(sighting.seen, shifted, shift)
  claim if labels_for(Sighting { ..sighting, seen: shifted }) returns labels {
    every written in labels_for(sighting) { written.groups != [2, 1] or labels.has(written) }
  }

  prove every rhythm: Rhythm {
    if rhythm.groups == [2, 1]
        and is_written_from_a_start(rhythm, sighting.seen, sighting.tolerance) {
      is_written_from_a_start(rhythm, shifted, sighting.tolerance)
    }
  } by {
    written_from_any_start(rhythm, sighting.seen, shifted, shift, sighting.tolerance)
  }
}

// Steps 3 and 4. Rounding comes last, so that it can't change which labels are tried, or their
// order.
fn rounded_rhythms(seen: Observation, tolerance: Tolerance) -> List<Rhythm> {
  claim every rhythm in result {
    could_make(rhythm, seen, tolerance) and not could_be_rounder(rhythm, seen, tolerance)
  }

  claim every rhythm in result {
    rhythm.kind.is_quick() or not is_needless_repeat(rhythm.groups, seen, tolerance)
  }

  claim if has_short_readings(seen) and could_be_single(seen, tolerance) {
    result.any(rhythm => not rhythm.kind.is_quick() and rhythm.groups == [1])
  }

  claim if has_short_readings(seen)
      and halves_differ(seen, tolerance)
      and result.find_where(rhythm => not rhythm.kind.is_quick()) is some(first)
      and result[first].kind is :isophase {
    result.any(rhythm => not rhythm.kind.is_quick() and is_unequal_single(rhythm))
  }

  claim every mark: Rhythm {
    if is_one_of_eight(mark) and could_make(mark, seen, tolerance) { result.has(mark) }
  }

  claim if has_perfect_mark(seen) and result is [first, ..] and first.kind.is_quick() {
    could_make(first, seen, 0)
  }

  claim if is_short_six(seen) {
    every rhythm: Rhythm {
      if rhythm.groups == [2, 1] {
        result.has(rhythm) == is_written_from_a_start(rhythm, seen, tolerance)
      }
    }
  }

  ordinary = ordinary_rhythms(seen, tolerance)
  rhythms = quick_guess.add_to(ordinary, seen, tolerance)
  periods.round_all(rhythms, seen, tolerance)
}

// Steps 1 and 2, which find every kind but the quick ones.
pub fn ordinary_rhythms(seen: Observation, tolerance: Tolerance) -> List<Rhythm> {
  claim every rhythm in result { may_offer(rhythm, seen, tolerance) }
  claim if has_short_readings(seen) and could_be_single(seen, tolerance) {
    result.any(rhythm => rhythm.groups == [1])
  }

  claim if has_short_readings(seen)
      and halves_differ(seen, tolerance)
      and result.size > 0
      and result[0].kind is :isophase {
    result.any(rhythm => is_unequal_single(rhythm))
  }

  claim if is_short_six(seen) {
    every rhythm: Rhythm {
      if rhythm.groups == [2, 1] {
        result.has(rhythm) == is_named_from_a_start(rhythm, seen, tolerance, 6)
      }
    }
  }

  ranked = division.ranked_rhythms(seen, tolerance)
  prove is_shifted(seen, seen, 0)
  six_readings.add_to(ranked, seen, tolerance)
}
