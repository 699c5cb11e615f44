part of identification

// A long flash is a flash too, and so is a quick one.
proof fn two_kinds_are_enough(groups: Groups, seen: Observation, tolerance: Int) {
  require fits_no_period(:flashing, groups, seen, tolerance),
    fits_no_period(:occulting, groups, seen, tolerance)
  claim not can_group(groups, seen, tolerance)

  prove every other: Rhythm {
    if (other.kind is :long_flashing or (other.kind.is_quick() and groups != [1]))
        and other.groups == groups {
      not could_make(other, seen, tolerance)
    }
  } by {
    plain = Rhythm { ..other, kind: :flashing, ends_long: false }
    prove not could_make(plain, seen, tolerance)
    prove every cycle: Cycle {
      if allows(other, cycle) { allows(plain, cycle) }
    } by {
      if other.kind.is_quick() { quick_timing.group_is_mostly_dark(other, cycle.phases) }
    }
  }
}

proof fn fitting_windows_are_open(
  rhythm: Rhythm,
  seen: Observation,
  windows: [Window],
  tolerance: Int,
) {
  require are_windows(seen, windows), windows.size == 2 * rhythm.groups.sum(), tolerance >= 0
  require could_make(rhythm, seen, tolerance)
  claim every window in windows { window.shortest - window.longest <= 2 * tolerance }

  prove every cycle: Cycle {
    if allows(rhythm, cycle) and fits(seen, cycle, tolerance) {
      every window in windows { window.shortest - window.longest <= 2 * tolerance }
    }
  } by {
    observation.windows_decide_fit(seen, windows, cycle, tolerance)
    prove every first in 0..windows.size {
      every index, window in windows {
        if observation.fits_windows(windows, cycle, first, tolerance) {
          window.shortest - window.longest <= 2 * tolerance
        }
      }
    } by {
      phase = if index >= first { index - first } else { index - first + windows.size }
      prove window.shortest - tolerance <= cycle.phases[phase] <= window.longest + tolerance
    }
  }
}

// This is why the shortest part that fits repeats no other that does.
proof fn repeat_of_repeat(groups: [Int], part: [Int], piece: [Int]) {
  require repeats(groups, part), repeats(part, piece)
  claim repeats(groups, piece)

  prove every first in 0..part.size {
    every inner in 0..piece.size {
      if begins_at(groups, part, first) and begins_at(part, piece, inner) { repeats(groups, piece) }
    }
  } by {
    piece_of_part(groups, part, piece, first, inner)
  }
}

proof fn piece_of_part(groups: [Int], part: [Int], piece: [Int], first: Int, inner: Int) {
  require goes_round(groups, part.size), begins_at(groups, part, first), first < part.size
  require goes_round(part, piece.size), begins_at(part, piece, inner)
  claim repeats(groups, piece)

  size = piece.size
  prove every index in size..groups.size { groups[index] == groups[index - size] } by {
    group_in_part(groups, part, first, size, index)
    group_in_part(groups, part, first, size, index - size)
  }

  any_run_repeats(groups, piece, first + inner)
}

// Where a group comes from, in a part that itself goes round.
proof fn group_in_part(groups: [Int], part: [Int], first: Int, size: Int, index: Int) {
  require goes_round(groups, part.size), begins_at(groups, part, first), first < part.size
  require goes_round(part, size), 0 <= index < groups.size
  claim groups[index] == part[(index + part.size - first) % size]

  if index < first {
    round_groups_recur(part, size, index + part.size - first)
  } else {
    multiple_drops(index - first, part.size, size)
    if index >= first + part.size { group_in_part(groups, part, first, size, index - part.size) }
  }
}

proof fn round_groups_recur(groups: [Int], size: Int, index: Int) {
  require goes_round(groups, size), 0 <= index < groups.size
  claim groups[index] == groups[index % size]

  if index >= size { round_groups_recur(groups, size, index - size) }
}

proof fn any_run_repeats(groups: [Int], piece: [Int], first: Int) {
  require goes_round(groups, piece.size), begins_at(groups, piece, first)
  claim repeats(groups, piece)

  if first >= piece.size { any_run_repeats(groups, piece, first - piece.size) }
}

proof fn multiple_drops(number: Int, multiple: Int, size: Int) {
  require number >= 0, multiple >= 0, size >= 1, multiple % size == 0
  claim (number + multiple) % size == number % size
}

spec fn are_single(guesses: [Guess]) -> Bool {
  guesses.size >= 1 and every guess in guesses { guess.rhythm.groups == [1] }
}

spec fn has_single(splits: [Split]) -> Bool {
  any split in splits { are_single(split.guesses) }
}

// Whether these are the two phases of a light that fits.
spec fn is_single_timing(phases: [Int], seen: Observation, tolerance: Int) -> Bool {
  phases.size == 2 and are_halves(phases[0], phases[1], seen, tolerance)
}

spec fn are_halves(first: Int, second: Int, seen: Observation, tolerance: Int) -> Bool {
  first >= 1
    and second >= 1
    and first + second <= max_millis
    and could_make(
      Rhythm { kind: kind_of(first, second, seen.starts_lit), groups: [1], period: first + second },
      seen,
      tolerance,
    )
}

// Each estimate of a single light is inside its windows, so it fits just as it was measured.
proof fn estimates_fit(seen: Observation, windows: [Window], tolerance: Int) {
  require are_windows(seen, windows), tolerance >= 0
  require every window in windows { window.shortest - window.longest <= 2 * tolerance }
  claim if windows is [one, other] and has_short_readings(seen) {
    if seen.readings.size == 3 {
      are_halves(one.shortest, other.shortest, seen, tolerance)
        and are_halves(one.longest, other.longest, seen, tolerance)
    } else {
      are_halves(
        (one.shortest + one.longest) / 2,
        (other.shortest + other.longest) / 2,
        seen,
        tolerance,
      )
    }
  }

  if windows is [one, other] and has_short_readings(seen) {
    prove other.longest <= seen.readings[1]
    if seen.readings.size == 3 {
      prove one.longest == seen.readings[0] + seen.readings[2] and one.shortest <= one.longest
      halves_in_windows_fit(seen, windows, one.shortest, other.shortest, tolerance)
    }
  }
}

proof fn halves_in_windows_fit(
  seen: Observation,
  windows: [Window],
  first: Millis,
  second: Millis,
  tolerance: Int,
) {
  require are_windows(seen, windows),
    windows.size == 2,
    tolerance >= 0,
    first + second <= max_millis
  require windows[0].shortest - tolerance <= first <= windows[0].longest + tolerance
  require windows[1].shortest - tolerance <= second <= windows[1].longest + tolerance
  claim are_halves(first, second, seen, tolerance)

  single = Rhythm {
    kind: kind_of(first, second, seen.starts_lit),
    groups: [1],
    period: first + second,
  }

  cycle = cycle_of_two(single.starts_lit(), min(first, second), max(first, second))
  prove range_list(0, 2) == [0, 1]
  prove rhythm.mark_time(cycle.phases) == min(first, second)
  observation.windows_decide_fit(seen, windows, cycle, tolerance)
}

spec fn is_unequal_single(rhythm: Rhythm) -> Bool {
  rhythm.kind is not :isophase and rhythm.groups == [1]
}

// There's a guess, and if one is Iso, then another is a single light that isn't.
spec fn offers_unequal(guesses: [Guess]) -> Bool {
  guesses.size >= 1
    and ((every guess in guesses { guess.rhythm.kind is not :isophase })
      or any guess in guesses { is_unequal_single(guess.rhythm) })
}
