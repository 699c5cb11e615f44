// A watch doesn't say where its periods begin. This finds each way to divide it into cycles, ranks
// them, and lists their rhythms.
import ./candidates { is_unequal_single, may_offer, may_offer_all, offers_unequal }
import ./estimate { halves_differ, has_short_readings, is_single_timing }
import ./fitting { could_make }
import ./guess { Guess }
import ./label { max_marks }
import ./observation { Observation }
import ./periods
import ./proposal
import ./rhythm { Rhythm }
import ./seconds { Tolerance }

// One way to divide the watch. It has one or two guesses, the likelier first. It's ranked by the
// usual one, so that offering a rival doesn't make a division more or less likely.
data Division { guesses: List<Guess>, ranked_by: Guess } where guesses.size >= 1

// What counts against a division, the weightiest first. So the least rank is the likeliest.
data Rank {
  is_unmeasured: Bool,   // Its first phase's length was only chosen to make a customary period.
  is_unusual: Bool,      // Charts seldom have its period or its groups.
  has_part_cycle: Bool,  // The readings don't come to a whole number of cycles.
  drift: Int,            // How far its period is from the measured one.
}

Rank is Ordered

// Whether a light that blinks once in each period fits.
pub spec fn could_be_single(seen: Observation, tolerance: Int) -> Bool {
  any rhythm: Rhythm { rhythm.groups == [1] and could_make(rhythm, seen, tolerance) }
}

spec fn are_single(guesses: [Guess]) -> Bool {
  guesses.size >= 1 and every guess in guesses { guess.rhythm.groups == [1] }
}

spec fn has_single(divisions: [Division]) -> Bool {
  any division in divisions { are_single(division.guesses) }
}

// The rhythms for each way to divide the watch, the likeliest first. None is quick.
pub fn ranked_rhythms(seen: Observation, tolerance: Tolerance) -> List<Rhythm> {
  claim every rhythm in result { may_offer(rhythm, seen, tolerance) }
  claim if has_short_readings(seen) and could_be_single(seen, tolerance) {
    result.any(rhythm => rhythm.groups == [1])
  }

  claim if has_short_readings(seen)
      and halves_differ(seen, tolerance)
      and result.size > 0
      and result[0].kind is :isophase {
    result.any(rhythm => is_unequal_single(rhythm))
  }

  var divisions = gather(seen, tolerance)
  divisions.sort_by(division => division.rank(seen))
  distinct_rhythms(guesses_to_offer(divisions, seen, tolerance))
}

// Tries cycles of more and more phases, until one fits that was seen twice.
fn gather(seen: Observation, tolerance: Tolerance) -> List<Division> {
  claim every division in result { may_offer_all(division.guesses, seen, tolerance) }
  spec is_single = has_short_readings(seen) and could_be_single(seen, tolerance)
  claim if is_single { has_single(result) }
  spec is_uneven = has_short_readings(seen) and halves_differ(seen, tolerance)
  claim if is_uneven {
    every division in result { offers_unequal(division.guesses) }
  }

  var divisions = List<Division>()
  for phase_count in 2..=min(seen.readings.size, 2 * max_marks) by 2 {
    var is_settled = false
    for tried, phases in estimate.cycles(seen, phase_count, tolerance) {
      invariant every division in divisions { may_offer_all(division.guesses, seen, tolerance) }
      invariant if phase_count == 2 and tried == 0 {
        divisions.size == 0
      } else {
        not is_single or has_single(divisions)
      }

      invariant if is_uneven {
        every division in divisions { offers_unequal(division.guesses) }
      }

      division = divide_into(phases, divisions, seen, tolerance) else continue
      is_settled = was_seen_twice(division.ranked_by.phases, seen, tolerance)
      divisions.push(division)
    }

    if is_settled { break }
  }

  divisions
}

// Takes the first proposal that fits in either of its ways, and keeps each way that does.
fn divide_into(
  phases: [Int],
  earlier: [Division],
  seen: Observation,
  tolerance: Tolerance,
) -> Division? {
  claim if result is some(division) { may_offer_all(division.guesses, seen, tolerance) }
  claim if earlier.is_empty() and is_single_timing(phases, seen, tolerance) {
    result is some(division) and are_single(division.guesses)
  }

  claim if result is some(division)
      and (phases.size > 2
        or (earlier.is_empty()
          and is_single_timing(phases, seen, tolerance)
          and (phases[0] - phases[1]).abs() > tolerance)) {
    offers_unequal(division.guesses)
  }

  for index, proposed in proposal.for_cycle(phases, seen.starts_lit, tolerance) {
    invariant index == 0 or not is_single_timing(phases, seen, tolerance)

    var guesses = List<Guess>()
    if candidates.guess_from(proposed.usual, phases, seen, tolerance) is some(usual) {
      guesses.push(usual)
    }

    if proposed.rival is some(rival)
        and candidates.guess_from(rival.shapes, phases, seen, tolerance) is some(other) {
      guesses.push(other)
    }

    ranked_by = guesses.first() else continue

    // Taking out repeats leads back to a shorter cycle, which may have its labels already.
    guesses.retain(guess => not earlier.any(division => division.ranked_by.phases == guess.phases))
    if not guesses.has(ranked_by) { return none }
    if proposed.rival?.is_first == true { guesses.reverse() }
    return Division { guesses, ranked_by }
  }

  none
}

fn was_seen_twice(phases: [Int], seen: Observation, tolerance: Tolerance) -> Bool {
  ends = [0, seen.readings.size - 1]
  cut_count = ends.count(end => seen.readings[end] < phases[end % phases.size] - tolerance)
  seen.readings.size - cut_count >= 2 * phases.size
}

fn Division.rank(self, seen: Observation) -> Rank {
  Guess { rhythm, phases } = @ranked_by
  Rank {
    is_unmeasured: seen.ends_overlap_in(phases[0], phases.size),
    is_unusual: not is_customary(rhythm),
    has_part_cycle: seen.readings.size % phases.size != 0,
    drift: (rhythm.stated_period() - phases.sum()).abs(),
  }
}

fn is_customary(rhythm: Rhythm) -> Bool {
  periods.customary.has(rhythm.stated_period()) and rhythm.groups is [_] | [_, 1]
}

// Each division's likelier guess, in order. Only the first division gets a second one.
fn guesses_to_offer(ranked: [Division], seen: Observation, tolerance: Tolerance) -> List<Guess> {
  claim if every division in ranked { may_offer_all(division.guesses, seen, tolerance) } {
    may_offer_all(result, seen, tolerance)
  }

  claim every division in ranked { result.has(division.guesses[0]) }
  claim if result is [first, ..]
      and first.rhythm.kind is :isophase
      and every division in ranked { offers_unequal(division.guesses) } {
    result.any(guess => is_unequal_single(guess.rhythm))
  }

  likeliest = ranked.first() else return []
  candidates.with_rival(likeliest.guesses, seen, tolerance)
    + ranked[1..].map(division => division.guesses[0])
}

// Two guesses can have one rhythm, which keeps its first place.
fn distinct_rhythms(guesses: [Guess]) -> List<Rhythm> {
  claim every rhythm in result { guesses.any(guess => guess.rhythm == rhythm) }
  claim every guess in guesses { result.has(guess.rhythm) }
  claim if guesses is [first, ..] { result.first() == first.rhythm }

  var rhythms = List<Rhythm>()
  for guess in guesses { rhythms.push_unique(guess.rhythm) }
  rhythms
}
