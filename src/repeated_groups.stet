// Keeps `identify` from writing a label that only repeats the groups of a shorter one that fits.
part proofs/repeated_groups

import ./cycle { Cycle }
import ./estimate
import ./fitting { could_make, fits_no_period }
import ./guess { Guess, any_fit }
import ./label { Groups }
import ./observation { Observation }
import ./periods
import ./proposal
import ./quick_timing
import ./rhythm { Rhythm, allows }
import ./seconds { Tolerance }

// As 2+1+2+1 repeats both 2+1 and 1+2.
spec fn repeats(groups: [Int], part: [Int]) -> Bool {
  goes_round(groups, part.size) and any first in 0..part.size { begins_at(groups, part, first) }
}

spec fn goes_round(groups: [Int], size: Int) -> Bool {
  1 <= size < groups.size
    and groups.size % size == 0
    and every index in size..groups.size { groups[index] == groups[index - size] }
}

spec fn begins_at(groups: [Int], part: [Int], first: Int) -> Bool {
  0 <= first <= groups.size - part.size and part == groups[first..first + part.size]
}

// Whether a light with these groups fits, whatever its kind and period. An Iso light has no groups,
// and nor has a continuous quick one.
spec fn can_group(groups: Groups, seen: Observation, tolerance: Int) -> Bool {
  opaque

  any rhythm: Rhythm {
    rhythm.groups == groups
      and rhythm.kind is not :isophase
      and not (rhythm.kind.is_quick() and groups == [1])
      and could_make(rhythm, seen, tolerance)
  }
}

pub spec fn is_needless_repeat(groups: Groups, seen: Observation, tolerance: Int) -> Bool {
  opaque

  any part: Groups { repeats(groups, part) and can_group(part, seen, tolerance) }
}

// Groups such as 2+1+2+1 become 2+1 or 1+2, if a light of any kind and period fits with those.
pub fn without_repeats(guess: Guess, seen: Observation, tolerance: Tolerance) -> Guess? {
  claim if result is some(found) { could_make(found.rhythm, seen, tolerance) }
  claim if result is some(found) { found.rhythm.kind is not :isophase }
  claim not is_needless_repeat((result else guess).rhythm.groups, seen, tolerance)

  parts = repeated_parts(guess.rhythm.groups)
  for index, groups in parts {
    invariant every tried in parts[..index] { not can_group(tried, seen, tolerance) }

    found = with_groups(groups, seen, tolerance) else continue
    prove every piece: Groups {
      if repeats(groups, piece) { not can_group(piece, seen, tolerance) }
    } by {
      repeat_of_repeat(guess.rhythm.groups, groups, piece)
    }

    return found
  }

  none
}

// A guess with these groups, of the likeliest kind that fits.
fn with_groups(groups: Groups, seen: Observation, tolerance: Tolerance) -> Guess? {
  claim if result is some(found) {
    found.rhythm.groups == groups and could_make(found.rhythm, seen, tolerance)
  }

  claim if result is some(found) { found.rhythm.kind is not :isophase }
  claim if result is none { not can_group(groups, seen, tolerance) }

  cycles = estimate.cycles(seen, 2 * groups.sum(), tolerance)
  for index, phases in cycles {
    invariant index == 0 or not can_group(groups, seen, tolerance)

    shapes = proposal.with_groups(groups, phases, seen.starts_lit)
    if any_fit(shapes, periods.near(phases.sum()), seen, tolerance) is some(rhythm) {
      return Guess { rhythm, phases }
    }

    proof two_kinds_are_enough(groups, seen, tolerance)
  }

  none
}

// The shorter runs of groups that go round to make these, the shortest first.
pub fn repeated_parts(groups: Groups) -> List<Groups> {
  claim every part in result { repeats(groups, part) }
  claim every part: Groups {
    if repeats(groups, part) { result.has(part) }
  }

  claim are_by_size(result)

  var parts = List<Groups>()
  for size in 1..groups.size {
    if groups.size % size != 0
        or any index in size..groups.size { groups[index] != groups[index - size] } {
      continue
    }

    for first in 0..size {
      invariant are_by_size(parts)
        and every part in parts { part.size <= size and repeats(groups, part) }
      invariant every part: Groups {
        if repeats(groups, part) and part.size < size { parts.has(part) }
      }

      invariant every part: Groups {
        every start in 0..first {
          if part.size == size and begins_at(groups, part, start) { parts.has(part) }
        }
      }

      parts.push(copy groups[first..first + size])
    }
  }

  parts
}

spec fn are_by_size(parts: [Groups]) -> Bool {
  every later in 0..parts.size {
    every earlier in 0..later { parts[earlier].size <= parts[later].size }
  }
}
