part of schedule

// `leading` is the marks and the gaps by turns, up to the last mark.
proof fn turns_add_up(marks: [Millis], gaps: [Millis], leading: [Millis]) {
  require marks.size - 1 <= gaps.size <= marks.size, leading.size == 2 * marks.size - 1
  require every index, phase in leading {
    phase == if index % 2 == 0 { marks[index / 2] } else { gaps[index / 2] }
  }

  claim if gaps.size == marks.size {
    leading.sum() + gaps[gaps.size - 1] == marks.sum() + gaps.sum()
  }

  sum_by_turns(marks, gaps, leading, marks.size - 1)
}

proof fn sum_by_turns(marks: [Millis], gaps: [Millis], phases: [Millis], count: Int) {
  require 0 <= count <= min(marks.size, gaps.size), 2 * count <= phases.size
  require every index in 0..count {
    phases[2 * index] == marks[index] and phases[2 * index + 1] == gaps[index]
  }

  claim phases[..2 * count].sum() == marks[..count].sum() + gaps[..count].sum()

  if count > 0 { sum_by_turns(marks, gaps, phases, count - 1) }
}

// Leaving out the marks and the rest leaves the role that follows each mark but the last.
proof fn spaces_in_turn(roles: [Role], count: Int) {
  require rhythm.is_role_pattern(roles), 0 <= 2 * count <= roles.size

  spec spaces = roles[..2 * count].filter(role => role is :gap | :pause)
  claim spaces.size == if 2 * count == roles.size { count - 1 } else { count }
  claim every index, role in spaces { role == roles[2 * index + 1] }

  if count > 0 { spaces_in_turn(roles, count - 1) }
}

proof fn lengths_settle_timing(rhythm: Rhythm, lengths: Lengths, one: Cycle, other: Cycle) {
  require has_lengths(one, rhythm, lengths), has_lengths(other, rhythm, lengths)
  require rhythm.kind is :isophase or lengths.flashes.size > 0 or lengths.eclipses.size > 0
  require not rhythm.ends_long or lengths.flashes.size > 1
  require rhythm.period is not none or lengths.gaps.size > 0

  spec roles = roles_of(rhythm.groups)

  require lengths.gaps.size >= rhythm.groups.sum() - 1
    or (lengths.gaps.size > 0 and not roles.has(:pause))

  claim one == other

  last = roles.size - 1
  if rhythm.kind is :isophase {
    prove range_list(0, 2) == [0, 1]
  } else {
    prove every mark in 0..roles.size / 2 { one.phases[2 * mark] == other.phases[2 * mark] }
  }

  prove every mark in 0..roles.size / 2 - 1 {
    one.phases[2 * mark + 1] == other.phases[2 * mark + 1]
  }

  prove every index in 0..last { one.phases[index] == other.phases[index] }

  // The last phase takes the rest of the period.
  prove one.phases[last] == other.phases[last]
}

proof fn spelled_out_timing_is_alone(rhythm: Rhythm, lengths: Lengths, found: Cycle) {
  require rhythm.kind.is_quick(), has_lengths(found, rhythm, lengths)
  claim every wanted: Cycle {
    if allows(rhythm, wanted)
        and spells_out(lengths, wanted)
        and (rhythm.period is not none or lengths.gaps.size > 0) {
      found == wanted
    }
  } by {
    lengths_settle_timing(rhythm, lengths, found, wanted)
  }
}

spec fn pin_down(windows: [Window], rhythm: Rhythm, lengths: Lengths) -> Bool {
  windows.size == 2 * rhythm.groups[0] and every phase, window in windows {
    window.shortest == (supplied_length(rhythm, lengths, phase) else 1)
      and window.longest == (supplied_length(rhythm, lengths, phase) else max_millis)
  }
}

proof fn windows_hold_lengths(rhythm: Rhythm, lengths: Lengths, windows: [Window], cycle: Cycle) {
  require rhythm.kind.is_quick(), has_quick_counts(lengths, rhythm)
  require pin_down(windows, rhythm, lengths), allows(rhythm, cycle)
  claim has_lengths(cycle, rhythm, lengths) == lie_within(cycle.phases, windows)

  roles_of_one_group(rhythm.groups)
  count = rhythm.groups[0]
  prove roles_of(rhythm.groups).has(:gap) == (count > 1)
}
