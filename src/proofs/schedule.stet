part of schedule

proof fn sum_by_turns(marks: [Millis], gaps: [Millis], phases: [Millis], count: Int) {
  require 0 <= count <= min(marks.size, gaps.size), 2 * count <= phases.size
  require every index in 0..count {
    phases[2 * index] == marks[index] and phases[2 * index + 1] == gaps[index]
  }

  claim phases[..2 * count].sum() == marks[..count].sum() + gaps[..count].sum()

  if count > 0 { sum_by_turns(marks, gaps, phases, count - 1) }
}

// Leaving out the marks and the rest leaves the role that follows each mark but the last.
proof fn spaces_in_turn(roles: [Role], count: Int) {
  require rhythm.is_role_pattern(roles), 0 <= 2 * count <= roles.size

  spec spaces = roles[..2 * count].filter(role => role is :gap | :pause)
  claim spaces.size == if 2 * count == roles.size { count - 1 } else { count }
  claim every index, role in spaces { role == roles[2 * index + 1] }

  if count > 0 { spaces_in_turn(roles, count - 1) }
}
