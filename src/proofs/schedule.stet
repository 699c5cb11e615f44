part of schedule

proof fn sum_by_turns(marks: [Millis], gaps: [Millis], phases: [Millis], count: Int) {
  require 0 <= count <= min(marks.size, gaps.size), 2 * count <= phases.size
  require every index in 0..count {
    phases[2 * index] == marks[index] and phases[2 * index + 1] == gaps[index]
  }

  claim phases[..2 * count].sum() == marks[..count].sum() + gaps[..count].sum()

  if count > 0 { sum_by_turns(marks, gaps, phases, count - 1) }
}

// Leaving out the marks and the rest leaves the role that follows each mark but the last.
proof fn spaces_in_turn(roles: [Role], count: Int) {
  require rhythm.is_role_pattern(roles), 0 <= 2 * count <= roles.size

  spec spaces = roles[..2 * count].filter(role => role is :gap | :pause)
  claim spaces.size == if 2 * count == roles.size { count - 1 } else { count }
  claim every index, role in spaces { role == roles[2 * index + 1] }

  if count > 0 { spaces_in_turn(roles, count - 1) }
}

proof fn lengths_settle_timing(rhythm: Rhythm, lengths: Lengths, one: Cycle, other: Cycle) {
  require has_lengths(one, rhythm, lengths), has_lengths(other, rhythm, lengths)
  require rhythm.kind is :isophase or lengths.flashes.size > 0 or lengths.eclipses.size > 0

  spec roles = roles_of(rhythm.groups)

  require lengths.gaps.size >= rhythm.groups.sum() - 1
    or (lengths.gaps.size > 0 and not roles.has(:pause))

  claim one == other

  last = roles.size - 1
  if rhythm.kind is :isophase {
    prove range_list(0, 2) == [0, 1]
  } else {
    prove every mark in 0..roles.size / 2 { one.phases[2 * mark] == other.phases[2 * mark] }
  }

  prove every mark in 0..roles.size / 2 - 1 {
    one.phases[2 * mark + 1] == other.phases[2 * mark + 1]
  }

  prove every index in 0..last { one.phases[index] == other.phases[index] }
  prove one.phases[..last] == other.phases[..last]

  // The last phase takes the rest of the period.
  prove one.phases[last] == other.phases[last]
}
