part of identification

// A long flash is a flash too.
proof fn two_kinds_are_enough(groups: Groups, seen: Observation, tolerance: Int) {
  require fits_no_period(:flashing, groups, seen, tolerance),
    fits_no_period(:occulting, groups, seen, tolerance)
  claim not can_group(groups, seen, tolerance)

  prove every long: Rhythm {
    if long.kind is :long_flashing and long.groups == groups {
      not could_make(long, seen, tolerance)
    }
  } by {
    plain = Rhythm { ..long, kind: :flashing }
    prove not could_make(plain, seen, tolerance)
    prove every cycle: Cycle {
      if allows(long, cycle) { allows(plain, cycle) }
    }
  }
}

proof fn fitting_windows_are_open(
  rhythm: Rhythm,
  seen: Observation,
  windows: [Window],
  tolerance: Int,
) {
  require are_windows(seen, windows), windows.size == 2 * rhythm.groups.sum(), tolerance >= 0
  require could_make(rhythm, seen, tolerance)
  claim every window in windows { window.shortest - window.longest <= 2 * tolerance }

  prove every cycle: Cycle {
    if allows(rhythm, cycle) and fits(seen, cycle, tolerance) {
      every window in windows { window.shortest - window.longest <= 2 * tolerance }
    }
  } by {
    observation.windows_decide_fit(seen, windows, cycle, tolerance)
    prove every first in 0..windows.size {
      every index, window in windows {
        if observation.fits_windows(windows, cycle, first, tolerance) {
          window.shortest - window.longest <= 2 * tolerance
        }
      }
    } by {
      phase = if index >= first { index - first } else { index - first + windows.size }
      prove (first + phase) % windows.size == index
      prove window.shortest - tolerance <= cycle.phases[phase] <= window.longest + tolerance
    }
  }
}

proof fn repeat_of_repeat(groups: [Int], part: [Int], piece: [Int]) {
  require repeats(groups, part), repeats(part, piece)
  claim repeats(groups, piece)

  prove every first in 0..part.size {
    every inner in 0..piece.size {
      if begins_at(groups, part, first) and begins_at(part, piece, inner) { repeats(groups, piece) }
    }
  } by {
    piece_of_part(groups, part, piece, first, inner)
  }
}

proof fn piece_of_part(groups: [Int], part: [Int], piece: [Int], first: Int, inner: Int) {
  require goes_round(groups, part.size), begins_at(groups, part, first), first < part.size
  require goes_round(part, piece.size), begins_at(part, piece, inner)
  claim repeats(groups, piece)

  size = piece.size
  prove groups.size % size == 0 by { divisor_of_divisor(groups.size, part.size, size) }
  prove every index in size..groups.size { groups[index] == groups[index - size] } by {
    group_in_part(groups, part, first, size, index)
    group_in_part(groups, part, first, size, index - size)
    multiple_drops(index - size + part.size - first, size, size)
  }

  any_run_repeats(groups, piece, first + inner)
}

// Where a group comes from, in a part that itself goes round.
proof fn group_in_part(groups: [Int], part: [Int], first: Int, size: Int, index: Int) {
  require goes_round(groups, part.size), begins_at(groups, part, first), first < part.size
  require goes_round(part, size), 0 <= index < groups.size
  claim groups[index] == part[(index + part.size - first) % size]

  if index < first {
    prove groups[index + part.size] == groups[index]
    round_groups_recur(part, size, index + part.size - first)
  } else {
    multiple_drops(index - first, part.size, size)
    if index < first + part.size {
      round_groups_recur(part, size, index - first)
    } else {
      group_in_part(groups, part, first, size, index - part.size)
    }
  }
}

proof fn round_groups_recur(groups: [Int], size: Int, index: Int) {
  require goes_round(groups, size), 0 <= index < groups.size
  claim groups[index] == groups[index % size]

  if index >= size {
    round_groups_recur(groups, size, index - size)
    prove (index - size) % size == index % size
  }
}

proof fn any_run_repeats(groups: [Int], piece: [Int], first: Int) {
  require goes_round(groups, piece.size), begins_at(groups, piece, first)
  claim repeats(groups, piece)

  if first >= piece.size {
    prove every index, group in piece {
      group == groups[first + index] and group == groups[first + index - piece.size]
    }

    any_run_repeats(groups, piece, first - piece.size)
  }
}

proof fn divisor_of_divisor(whole: Int, part: Int, piece: Int) {
  require whole >= 0, part >= 1, piece >= 1, whole % part == 0, part % piece == 0
  claim whole % piece == 0

  if whole >= part {
    multiple_drops(whole - part, part, part)
    divisor_of_divisor(whole - part, part, piece)
    multiple_drops(whole - part, part, piece)
  }
}

proof fn multiple_drops(number: Int, multiple: Int, size: Int) {
  require number >= 0, multiple >= 0, size >= 1, multiple % size == 0
  claim (number + multiple) % size == number % size
}
