part of repeated_groups

// A long flash is a flash too, and so is a quick one.
proof fn two_kinds_are_enough(groups: Groups, seen: Observation, tolerance: Int) {
  require fits_no_period(:flashing, groups, seen, tolerance),
    fits_no_period(:occulting, groups, seen, tolerance)
  claim not can_group(groups, seen, tolerance)

  prove every other: Rhythm {
    if (other.kind is :long_flashing or (other.kind.is_quick() and groups != [1]))
        and other.groups == groups {
      not could_make(other, seen, tolerance)
    }
  } by {
    plain = Rhythm { ..other, kind: :flashing, ends_long: false }
    prove not could_make(plain, seen, tolerance)
    prove every cycle: Cycle {
      if allows(other, cycle) { allows(plain, cycle) }
    } by {
      if other.kind.is_quick() { quick_timing.group_is_mostly_dark(other, cycle.phases) }
    }
  }
}

// This is why the shortest part that fits repeats no other that does.
proof fn repeat_of_repeat(groups: [Int], part: [Int], piece: [Int]) {
  require repeats(groups, part), repeats(part, piece)
  claim repeats(groups, piece)

  prove every first in 0..part.size {
    every inner in 0..piece.size {
      if begins_at(groups, part, first) and begins_at(part, piece, inner) { repeats(groups, piece) }
    }
  } by {
    piece_of_part(groups, part, piece, first, inner)
  }
}

proof fn piece_of_part(groups: [Int], part: [Int], piece: [Int], first: Int, inner: Int) {
  require goes_round(groups, part.size), begins_at(groups, part, first), first < part.size
  require goes_round(part, piece.size), begins_at(part, piece, inner)
  claim repeats(groups, piece)

  size = piece.size
  prove every index in size..groups.size { groups[index] == groups[index - size] } by {
    group_in_part(groups, part, first, size, index)
    group_in_part(groups, part, first, size, index - size)
  }

  any_run_repeats(groups, piece, first + inner)
}

// Where a group comes from, in a part that itself goes round.
proof fn group_in_part(groups: [Int], part: [Int], first: Int, size: Int, index: Int) {
  require goes_round(groups, part.size), begins_at(groups, part, first), first < part.size
  require goes_round(part, size), 0 <= index < groups.size
  claim groups[index] == part[(index + part.size - first) % size]

  if index < first {
    round_groups_recur(part, size, index + part.size - first)
  } else {
    multiple_drops(index - first, part.size, size)
    if index >= first + part.size { group_in_part(groups, part, first, size, index - part.size) }
  }
}

proof fn round_groups_recur(groups: [Int], size: Int, index: Int) {
  require goes_round(groups, size), 0 <= index < groups.size
  claim groups[index] == groups[index % size]

  if index >= size { round_groups_recur(groups, size, index - size) }
}

proof fn any_run_repeats(groups: [Int], piece: [Int], first: Int) {
  require goes_round(groups, piece.size), begins_at(groups, piece, first)
  claim repeats(groups, piece)

  if first >= piece.size { any_run_repeats(groups, piece, first - piece.size) }
}

proof fn multiple_drops(number: Int, multiple: Int, size: Int) {
  require number >= 0, multiple >= 0, size >= 1, multiple % size == 0
  claim (number + multiple) % size == number % size
}
