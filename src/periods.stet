// Charts give round periods, so `identify` rounds the one that was measured, in two passes.
//
// 1. `near` lists the periods that a guess is tried with, and it takes the first that fits. Guesses
//    are ranked by that period, and quick labels are chosen and placed by it.
// 2. `round_all` comes last, once the labels and their order are settled. It moves each period
//    that's still odd to a half second beside it that fits.
//
// The second pass finds what the first can't. `near` seldom tries the further half second, and a
// second candidate or a shorter label may have been given any period that fits. So a measured
// 2.25 s that doesn't fit at 2.5 s is ranked as 2.3 s, and may then be written as 2 s.
import ./fitting { could_make }
import ./observation { Observation }
import ./rhythm { Rhythm }
import ./seconds { Millis, Tolerance, max_millis }

pub const customary = [
  1000, 1500, 2000, 2500, 3000, 4000, 5000, 6000, 7500, 8000, 10_000, 12_000, 15_000, 20_000,
  30_000,
]

const second = 1000
const half_second = 500
const tenth_second = 100

// How far a measured period may be from a whole second, and still be tried with it first. Charts
// give far more whole seconds than halves, so the line between them is moved from 250 ms to here:
// 9.7 s is tried as 10 s before 9.5 s, while 3.4 s is still tried as 3.5 s. The exact figure is a
// rule of thumb.
const whole_second_reach = 350

// The periods to try for a cycle that was measured, the roundest first.
pub fn near(measured: Int) -> List<Millis> {
  claim if 1 <= measured <= max_millis { result.has(measured) }

  whole = nearest(measured, second)
  half = nearest(measured, half_second)
  var periods: List<Int> = [half, nearest(measured, tenth_second), measured]
  if not customary.has(half) and (whole - measured).abs() <= whole_second_reach {
    periods.insert(0, whole)
  }

  periods.filter_map(period => Millis.of(period))
}

// A tie goes to the longer.
fn nearest(millis: Int, step: Int) -> Int { (millis + step / 2) / step * step }

spec fn has_odd_period(rhythm: Rhythm) -> Bool {
  rhythm.period is some(period) and period % 500 != 0
}

// Whether the rhythm's period isn't a multiple of 0.5 s, and `round` is the one just below or above
// it, and fits.
spec fn can_round_to(round: Millis, rhythm: Rhythm, seen: Observation, tolerance: Int) -> Bool {
  rhythm.period is some(period)
    and period % 500 != 0
    and round % 500 == 0
    and (round - period).abs() < 500
    and could_make(Rhythm { ..rhythm, period: round }, seen, tolerance)
}

pub spec fn could_be_rounder(rhythm: Rhythm, seen: Observation, tolerance: Int) -> Bool {
  opaque

  any round: Millis { can_round_to(round, rhythm, seen, tolerance) }
}

// Only the period moves, and only if it can. It goes to the nearer, or the longer in a tie.
pub spec fn is_rounding(found: Rhythm, rhythm: Rhythm, seen: Observation, tolerance: Int) -> Bool {
  opaque

  claim if result {
    found.kind == rhythm.kind
      and found.groups == rhythm.groups
      and not could_be_rounder(found, seen, tolerance)
      and (found == rhythm or (could_make(found, seen, tolerance) and has_odd_period(rhythm)))
  }

  if not could_be_rounder(rhythm, seen, tolerance) { return found == rhythm }

  rhythm.period is some(period)
    and found.period is some(round)
    and found == Rhythm { ..rhythm, period: round }
    and can_round_to(round, rhythm, seen, tolerance)
    and every other: Millis {
      if can_round_to(other, rhythm, seen, tolerance) {
        ((round - period).abs(), other) <= ((other - period).abs(), round)
      }
    }
}

proof fn rounding_is_unique(seen: Observation, tolerance: Int) {
  claim every rhythm: Rhythm {
    every one: Rhythm {
      every other: Rhythm {
        if is_rounding(one, rhythm, seen, tolerance)
            and is_rounding(other, rhythm, seen, tolerance) {
          one == other
        }
      }
    }
  }
}

// Keeps the order. Of two rhythms that become the same, the first stays.
pub fn round_all(rhythms: [Rhythm], seen: Observation, tolerance: Tolerance) -> List<Rhythm> {
  claim are_roundings(result, rhythms, seen, tolerance)
  claim every rhythm in rhythms {
    every found: Rhythm {
      if is_rounding(found, rhythm, seen, tolerance) { result.has(found) }
    }
  } by {
    rounding_is_unique(seen, tolerance)
  }

  claim if result.find_where(found => not found.kind.is_quick()) is some(place) {
    rhythms.find_where(rhythm => not rhythm.kind.is_quick()) is some(first)
      and rhythms[first].kind == result[place].kind
  }

  var kept = List<Rhythm>()
  for rhythm in rhythms { kept.push_unique(rounded(rhythm, seen, tolerance)) }
  kept
}

// None is made up or lost, and the first stays first.
spec fn are_roundings(
  kept: [Rhythm],
  rhythms: [Rhythm],
  seen: Observation,
  tolerance: Int,
) -> Bool {
  (every found in kept {
    any rhythm in rhythms { is_rounding(found, rhythm, seen, tolerance) }
  })
    and (every rhythm in rhythms {
      any found in kept { is_rounding(found, rhythm, seen, tolerance) }
    })
    and (rhythms.size == 0 or (kept.size > 0 and is_rounding(kept[0], rhythms[0], seen, tolerance)))
}

fn rounded(rhythm: Rhythm, seen: Observation, tolerance: Tolerance) -> Rhythm {
  claim is_rounding(result, rhythm, seen, tolerance)

  period = rhythm.period else return rhythm
  nearer = nearest(period, half_second)
  if nearer == period { return rhythm }

  further = if nearer < period { nearer + half_second } else { nearer - half_second }
  with_period(rhythm, nearer, seen, tolerance)
    else with_period(rhythm, further, seen, tolerance)
    else rhythm
}

// Returns none if the rhythm doesn't fit with that period.
fn with_period(rhythm: Rhythm, period: Int, seen: Observation, tolerance: Tolerance) -> Rhythm? {
  moved = Rhythm { ..rhythm, period: try Millis.of(period) }
  if fitting.best_fit(moved, seen, tolerance) is none { none } else { moved }
}
