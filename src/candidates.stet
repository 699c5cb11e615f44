// Turns what's proposed for a measured cycle into guesses that fit. There are two candidates if two
// of the cycle's lengths may or may not be equal.
import ./estimate { is_single_timing }
import ./fitting { could_make }
import ./guess { Guess, any_fit, first_fit }
import ./observation { Observation }
import ./periods
import ./proposal { Shape, has_no_iso, kind_of }
import ./repeated_groups { is_needless_repeat, without_repeats }
import ./rhythm { Rhythm }
import ./seconds { Tolerance }

pub spec fn may_offer(rhythm: Rhythm, seen: Observation, tolerance: Int) -> Bool {
  not rhythm.kind.is_quick()
    and could_make(rhythm, seen, tolerance)
    and not is_needless_repeat(rhythm.groups, seen, tolerance)
}

pub spec fn may_offer_all(guesses: [Guess], seen: Observation, tolerance: Tolerance) -> Bool {
  every guess in guesses { may_offer(guess.rhythm, seen, tolerance) }
}

pub spec fn is_unequal_single(rhythm: Rhythm) -> Bool {
  rhythm.kind is not :isophase and rhythm.groups == [1]
}

// There's a guess, and if one is Iso, then another is a single light that isn't.
pub spec fn offers_unequal(guesses: [Guess]) -> Bool {
  guesses.size >= 1
    and ((every guess in guesses { guess.rhythm.kind is not :isophase })
      or any guess in guesses { is_unequal_single(guess.rhythm) })
}

// The first shape that fits, with the roundest period that does.
pub fn guess_from(
  shapes: [Shape],
  phases: [Int],
  seen: Observation,
  tolerance: Tolerance,
) -> Guess? {
  claim if result is some(found) { may_offer(found.rhythm, seen, tolerance) }
  claim if result is some(found) and has_no_iso(shapes) { found.rhythm.kind is not :isophase }
  claim if result is some(found) and (every shape in shapes { shape.groups == [1] }) {
    found.rhythm.groups == [1]
  }

  claim if is_single_timing(phases, seen, tolerance)
      and proposal.has_single_shape(shapes, kind_of(phases[0], phases[1], seen.starts_lit)) {
    result is not none
  }

  rhythm = try first_fit(shapes, periods.near(phases.sum()), seen, tolerance)
  guess = Guess { rhythm, phases }
  without_repeats(guess, seen, tolerance) else guess
}

// A guess may be alone because the other candidate fits at no likely period, or because it stands
// in for repeated groups. The other is then added, at any period that fits.
pub fn with_rival(guesses: [Guess], seen: Observation, tolerance: Tolerance) -> List<Guess> {
  claim if may_offer_all(guesses, seen, tolerance) { may_offer_all(result, seen, tolerance) }
  claim every guess in guesses { result.has(guess) }
  claim if offers_unequal(guesses) { offers_unequal(result) }

  [lone] = guesses else return copy guesses
  shape = Shape { kind: lone.rhythm.kind, groups: lone.rhythm.groups }
  rival = proposal.rival_of(shape, lone.phases, seen.starts_lit, tolerance) else return [lone]
  tried = periods.near(lone.phases.sum()) + [lone.rhythm.stated_period()]
  rhythm = any_fit(rival.shapes, tried, seen, tolerance) else return [lone]
  other = Guess { ..lone, rhythm }
  if without_repeats(other, seen, tolerance) is not none { return [lone] }
  if rival.is_first { [other, lone] } else { [lone, other] }
}
