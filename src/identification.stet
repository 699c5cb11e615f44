// Writes the likely label for an observation. Of the shapes that are proposed, only those that
// could have made the readings are kept and ranked.
part proofs/identification

import ./candidates { is_unequal_single, may_offer, may_offer_all, offers_unequal }
import ./cardinal { is_one_of_eight }
import ./estimate { halves_differ, has_short_readings, is_single_timing }
import ./fitting { could_make }
import ./guess { Guess }
import ./label { Label, max_marks }
import ./matching { Sighting, has_color }
import ./observation { Observation }
import ./periods { could_be_rounder, is_rounding }
import ./proofs/any_start { is_shifted }
import ./proposal
import ./quick_guess { has_perfect_mark }
import ./repeated_groups { is_needless_repeat }
import ./rhythm { Rhythm, is_rhythm_of }
import ./seconds { Tolerance }

// Six readings that take longer than this are only tried in the order that they were given.
const longest_shifted_watch = 15_000

// One way to split the watch into cycles. It has one or two guesses, the likelier first. It's
// ranked by the usual one, so that offering a rival doesn't make a split more or less likely.
data Split { guesses: List<Guess>, ranked_by: Guess }

spec fn label_could_make(light: Label, seen: Observation, tolerance: Int) -> Bool {
  if light.kind is :fixed { return seen.starts_lit and seen.readings.size == 1 }
  any rhythm: Rhythm {
    is_rhythm_of(rhythm, light) and could_make(rhythm, seen, tolerance)
  }
}

// Whether a light that blinks once in each period fits.
spec fn could_be_single(seen: Observation, tolerance: Int) -> Bool {
  any rhythm: Rhythm { rhythm.groups == [1] and could_make(rhythm, seen, tolerance) }
}

// The likeliest comes first. There can be several if the watch was too short to see a repeat, or
// if two of its lengths may or may not be equal.
pub fn likely_labels(sighting: Sighting) -> List<Label> {
  spec seen = sighting.seen
  spec tolerance = sighting.tolerance
  claim every written in result {
    label_could_make(written, seen, tolerance) and has_color(written, sighting.color)
  }

  claim every written in result { not is_needless_repeat(written.groups, seen, tolerance) }

  // A period is only left odd if neither half second beside it fits.
  claim every written in result {
    every rhythm: Rhythm {
      if is_rhythm_of(rhythm, written) { not could_be_rounder(rhythm, seen, tolerance) }
    }
  }

  claim if seen.starts_lit and seen.readings.size == 1 {
    result.size == 1 and result[0].kind is :fixed
  }

  claim if has_short_readings(seen) and could_be_single(seen, tolerance) {
    result.any(
      written => written.kind is not :fixed
        and not written.kind.is_quick()
        and written.groups == [1]
    )
  }

  // Halves that differ are never only called equal.
  claim if has_short_readings(seen)
      and halves_differ(seen, tolerance)
      and result.find_where(written => not written.kind.is_quick()) is some(first)
      and result[first].kind is :isophase {
    result.any(
      written => written.kind is :flashing | :long_flashing | :occulting and written.groups == [1]
    )
  }

  // Every cardinal label that fits is written.
  claim every mark: Rhythm {
    if is_one_of_eight(mark) and could_make(mark, seen, tolerance) {
      any written in result { is_rhythm_of(mark, written) }
    }
  }

  // If one fits perfectly, no quick label that's further off comes first.
  claim if has_perfect_mark(seen) and result is [first, ..] and first.kind.is_quick() {
    label_could_make(first, seen, 0)
  }

  // These two say which (2+1) labels six short readings get, for the proof below.
  claim if is_short_six(seen) {
    every written in result {
      written.groups != [2, 1] or any rhythm: Rhythm {
        rhythm.groups == [2, 1]
          and is_written_from_a_start(rhythm, seen, tolerance)
          and written == in_color(rhythm, sighting.color)
      }
    }
  }

  claim every rhythm: Rhythm {
    if is_short_six(seen)
        and rhythm.groups == [2, 1]
        and is_written_from_a_start(rhythm, seen, tolerance) {
      result.has(in_color(rhythm, sighting.color))
    }
  }

  labels: List<Label> = if sighting.seen.is_steady() {
    [Label { kind: :fixed }]
  } else {
    written_rhythms(sighting.seen, sighting.tolerance).map(rhythm => rhythm.label())
  }

  color = sighting.color else return labels
  if color is :white { labels } else { labels.map(plain => Label { ..plain, colors: [color] }) }
}

// Six readings of 15 s or less get the same (2+1) label, or none, whichever phase comes first.
pub proof fn any_start_keeps_two_and_one(sighting: Sighting, shifted: Observation, shift: Size) {
  require sighting.seen.readings.size == 6, sighting.seen.readings.sum() <= 15_000
  require is_shifted(sighting.seen, shifted, shift)
  claim if likely_labels(Sighting { ..sighting, seen: shifted }) returns labels {
    every written in likely_labels(sighting) { written.groups != [2, 1] or labels.has(written) }
  }

  prove is_short_six(shifted)
  prove every rhythm: Rhythm {
    if rhythm.groups == [2, 1]
        and is_written_from_a_start(rhythm, sighting.seen, sighting.tolerance) {
      is_written_from_a_start(rhythm, shifted, sighting.tolerance)
    }
  } by {
    written_from_any_start(rhythm, sighting.seen, shifted, shift, sighting.tolerance)
  }
}

// Rounding comes last, so that it can't change which labels are tried, or their order.
fn written_rhythms(seen: Observation, tolerance: Tolerance) -> List<Rhythm> {
  claim every rhythm in result {
    could_make(rhythm, seen, tolerance) and not could_be_rounder(rhythm, seen, tolerance)
  }

  claim every rhythm in result {
    rhythm.kind.is_quick() or not is_needless_repeat(rhythm.groups, seen, tolerance)
  }

  claim if has_short_readings(seen) and could_be_single(seen, tolerance) {
    result.any(rhythm => not rhythm.kind.is_quick() and rhythm.groups == [1])
  }

  claim if has_short_readings(seen)
      and halves_differ(seen, tolerance)
      and result.find_where(rhythm => not rhythm.kind.is_quick()) is some(first)
      and result[first].kind is :isophase {
    result.any(rhythm => not rhythm.kind.is_quick() and is_unequal_single(rhythm))
  }

  claim every mark: Rhythm {
    if is_one_of_eight(mark) and could_make(mark, seen, tolerance) { result.has(mark) }
  }

  claim if has_perfect_mark(seen) and result is [first, ..] and first.kind.is_quick() {
    could_make(first, seen, 0)
  }

  claim if is_short_six(seen) {
    every rhythm: Rhythm {
      if rhythm.groups == [2, 1] {
        result.has(rhythm) == is_written_from_a_start(rhythm, seen, tolerance)
      }
    }
  }

  others = likely_rhythms(seen, tolerance)
  rhythms = quick_guess.add_to(others, seen, tolerance)
  prove every rhythm: Rhythm {
    if is_short_six(seen) and rhythm.groups == [2, 1] {
      rhythms.has(rhythm) == is_named_from_a_start(rhythm, seen, tolerance, 6)
    }
  }

  periods.round_all(rhythms, seen, tolerance)
}

// Every kind but the quick ones.
pub fn likely_rhythms(seen: Observation, tolerance: Tolerance) -> List<Rhythm> {
  claim every rhythm in result { may_offer(rhythm, seen, tolerance) }
  claim if has_short_readings(seen) and could_be_single(seen, tolerance) {
    result.any(rhythm => rhythm.groups == [1])
  }

  claim if has_short_readings(seen)
      and halves_differ(seen, tolerance)
      and result.size > 0
      and result[0].kind is :isophase {
    result.any(rhythm => is_unequal_single(rhythm))
  }

  claim if is_short_six(seen) {
    every rhythm: Rhythm {
      if rhythm.groups == [2, 1] {
        result.has(rhythm) == is_named_from_a_start(rhythm, seen, tolerance, 6)
      }
    }
  }

  var rhythms = name_splits(seen, tolerance)
  spec named = rhythms
  shifted = two_and_one_from_any_start(seen, tolerance)
  prove is_shifted(seen, seen, 0)
  for index, rhythm in shifted {
    invariant every other: Rhythm {
      rhythms.has(other) == (named.has(other) or shifted[..index].has(other))
    }

    invariant if named.size > 0 { rhythms.size > 0 and rhythms[0] == named[0] }

    rhythms.push_unique(rhythm)
  }

  rhythms
}

// One period of a (2+1) light can pass for a single light, if its short gap comes at an end of the
// watch and so seems cut short. That's why six short readings are tried from each phase.
fn two_and_one_from_any_start(seen: Observation, tolerance: Tolerance) -> List<Rhythm> {
  claim every rhythm in result {
    rhythm.groups == [2, 1] and may_offer(rhythm, seen, tolerance)
  }

  claim if is_short_six(seen) {
    every rhythm: Rhythm {
      if rhythm.groups == [2, 1] {
        result.has(rhythm) == is_named_from_a_start(rhythm, seen, tolerance, 6)
      }
    }
  }

  if seen.readings.size != 6 or seen.readings.sum() > longest_shifted_watch { return [] }

  var rhythms = List<Rhythm>()
  for shift in 0..6 {
    invariant every rhythm in rhythms {
      rhythm.groups == [2, 1] and may_offer(rhythm, seen, tolerance)
    }

    invariant every rhythm: Rhythm {
      if rhythm.groups == [2, 1] {
        rhythms.has(rhythm) == is_named_from_a_start(rhythm, seen, tolerance, shift)
      }
    }

    shifted = seen.shifted(shift)
    proof two_and_one_fits_any_start(seen, shifted, shift, tolerance)
    rhythms += name_splits(shifted, tolerance).filter(rhythm => rhythm.groups == [2, 1])
  }

  rhythms
}

// The rhythms for each way to split the watch into cycles, the likeliest first.
fn name_splits(seen: Observation, tolerance: Tolerance) -> List<Rhythm> {
  claim every rhythm in result { may_offer(rhythm, seen, tolerance) }
  spec is_single = has_short_readings(seen) and could_be_single(seen, tolerance)
  claim if is_single { result.any(rhythm => rhythm.groups == [1]) }
  spec is_uneven = has_short_readings(seen) and halves_differ(seen, tolerance)
  claim if is_uneven and result.size > 0 and result[0].kind is :isophase {
    result.any(rhythm => is_unequal_single(rhythm))
  }

  prove if is_single { seen.readings.size >= 2 }
  var splits = List<Split>()
  for phase_count in 2..=min(seen.readings.size, 2 * max_marks) by 2 {
    invariant every split in splits { may_offer_all(split.guesses, seen, tolerance) }
    invariant if phase_count == 2 { splits.size == 0 } else { not is_single or has_single(splits) }
    invariant if is_uneven {
      every split in splits { offers_unequal(split.guesses) }
    }

    var is_settled = false
    for tried, phases in estimate.cycles(seen, phase_count, tolerance) {
      invariant every split in splits { may_offer_all(split.guesses, seen, tolerance) }
      invariant if phase_count == 2 and tried == 0 {
        splits.size == 0
      } else {
        not is_single or has_single(splits)
      }

      invariant if is_uneven {
        every split in splits { offers_unequal(split.guesses) }
      }

      split = name_cycle(phases, splits, seen, tolerance) else continue
      is_settled = was_seen_twice(split.ranked_by.phases, seen, tolerance)
      splits.push(split)
    }

    if is_settled { break }
  }

  splits.sort_by(split => rank(split.ranked_by, seen))

  // Only the likeliest split gets a second label.
  var rhythms = List<Rhythm>()
  for index, split in splits {
    invariant every rhythm in rhythms { may_offer(rhythm, seen, tolerance) }
    invariant every done in splits[..index] {
      done.guesses.size == 0 or rhythms.has(done.guesses[0].rhythm)
    }

    invariant if index == 0 {
      rhythms.size == 0
    } else {
      not is_uneven
        or (rhythms.size > 0
          and (rhythms[0].kind is not :isophase
            or rhythms.any(rhythm => is_unequal_single(rhythm))))
    }

    guesses = if index == 0 {
      candidates.with_rival(split.guesses, seen, tolerance)
    } else {
      copy split.guesses.first_items(1)
    }

    prove split.guesses.size == 0 or guesses.has(split.guesses[0])
    prove if is_uneven and index == 0 { offers_unequal(guesses) }
    spec before = rhythms
    for count, guess in guesses {
      invariant every rhythm in before { rhythms.has(rhythm) }
      invariant every done in guesses[..count] { rhythms.has(done.rhythm) }

      invariant if before.size > 0 {
        rhythms.size > 0 and rhythms[0] == before[0]
      } else if count > 0 {
        rhythms.size > 0 and rhythms[0] == guesses[0].rhythm
      } else {
        rhythms.size == 0
      }

      rhythms.push_unique(guess.rhythm)
    }
  }

  rhythms
}

// The least is the likeliest.
fn rank(guess: Guess, seen: Observation) -> (Bool, Bool, Bool, Int) {
  is_whole_cycles = seen.readings.size % guess.phases.size == 0
  drift = (guess.rhythm.stated_period() - guess.phases.sum()).abs()
  is_unmeasured = seen.ends_overlap_in(guess.phases[0], guess.phases.size)
  (is_unmeasured, not is_customary(guess.rhythm), not is_whole_cycles, drift)
}

fn was_seen_twice(phases: [Int], seen: Observation, tolerance: Tolerance) -> Bool {
  ends = [0, seen.readings.size - 1]
  cut_count = ends.count(end => seen.readings[end] < phases[end % phases.size] - tolerance)
  seen.readings.size - cut_count >= 2 * phases.size
}

// Takes the first proposal that fits in either of its ways, and keeps each way that does.
fn name_cycle(phases: [Int], earlier: [Split], seen: Observation, tolerance: Tolerance) -> Split? {
  claim if result is some(split) { may_offer_all(split.guesses, seen, tolerance) }
  claim if earlier.is_empty() and is_single_timing(phases, seen, tolerance) {
    result is some(split) and are_single(split.guesses)
  }

  claim if result is some(split)
      and (phases.size > 2
        or (earlier.is_empty()
          and is_single_timing(phases, seen, tolerance)
          and (phases[0] - phases[1]).abs() > tolerance)) {
    offers_unequal(split.guesses)
  }

  for index, proposed in proposal.for_cycle(phases, seen.starts_lit, tolerance) {
    invariant index == 0 or not is_single_timing(phases, seen, tolerance)

    var guesses = List<Guess>()
    if candidates.guess_from(proposed.usual, phases, seen, tolerance) is some(usual) {
      guesses.push(usual)
    }

    if proposed.rival is some(rival)
        and candidates.guess_from(rival.shapes, phases, seen, tolerance) is some(other) {
      guesses.push(other)
    }

    ranked_by = guesses.first() else continue

    // Taking out repeats leads back to a shorter cycle, which may have its labels already.
    guesses.retain(guess => not earlier.any(split => split.ranked_by.phases == guess.phases))
    if not guesses.has(ranked_by) { return none }
    if proposed.rival?.is_first == true { guesses.reverse() }
    return Split { guesses, ranked_by }
  }

  none
}

fn is_customary(rhythm: Rhythm) -> Bool {
  periods.customary.has(rhythm.stated_period()) and rhythm.groups is [_] | [_, 1]
}
