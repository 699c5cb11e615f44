// Why `timing` finds a solution whenever there is one. Take any solution. The widest gap is at
// least as long as its gaps, and stretching then leaves the marks no more time than it does.
part of solve

// The least that the rest can last, given the gap and the pauses among the first `count` phases.
spec fn least_rest(roles: [Role], windows: [Window], gap: Int, count: Int) -> Int {
  require 0 <= count <= roles.size, windows.size == roles.size
  claim 2 * result >= 3 * gap
  claim every index in 0..count {
    roles[index] is not :pause or result >= windows[index].shortest
  }

  claim result == (3 * gap).ceil_div(2)
    or any index in 0..count { roles[index] is :pause and result == windows[index].shortest }

  if count == 0 { return (3 * gap).ceil_div(2) }
  earlier = least_rest(roles, windows, gap, count - 1)
  if roles[count - 1] is :pause { max(earlier, windows[count - 1].shortest) } else { earlier }
}

spec fn least_phase(roles: [Role], windows: [Window], gap: Int, index: Int) -> Int {
  require 0 <= index < roles.size, windows.size == roles.size

  match roles[index] {
    :mark => windows[index].shortest
    :gap => gap
    :pause => max(windows[index].shortest, (3 * gap).ceil_div(2))
    :rest => max(windows[index].shortest, least_rest(roles, windows, gap, index))
  }
}

spec fn least_phases(roles: [Role], windows: [Window], gap: Int) -> List<Int> {
  opaque

  require windows.size == roles.size
  claim result.size == roles.size
  claim every index, phase in result { phase == least_phase(roles, windows, gap, index) }

  range_list(0, roles.size).map(index => least_phase(roles, windows, gap, index))
}

spec fn has_room_for(roles: [Role], windows: [Window], gap: Int, period: Int) -> Bool {
  require windows.size == roles.size

  least = least_phases(roles, windows, gap)
  lie_within(least, windows) and least.sum() <= period
}

// What a binary search gives, without supposing that a wider gap needs more room.
spec fn is_widest_gap(roles: [Role], windows: [Window], gap: Int, period: Int) -> Bool {
  require windows.size == roles.size

  if not roles.has(:gap) { return gap == 0 }
  is_shortest = any index, role in roles { role is :gap and windows[index].shortest == gap }
  (is_shortest or has_room_for(roles, windows, gap, period))
    and (gap >= period or not has_room_for(roles, windows, gap + 1, period))
    and every index, role in roles { role is not :gap or windows[index].shortest <= gap }
}

// A timing that may not fill the period yet.
spec fn is_partial(roles: [Role], windows: [Window], phases: [Int], period: Int) -> Bool {
  is_role_pattern(roles)
    and keeps_groups_apart(roles, phases)
    and lie_within(phases, windows)
    and phases.sum() <= period
    and every window in windows { window.shortest >= 1 }
}

spec fn is_stretched(
  roles: [Role],
  windows: [Window],
  stretched: Role,
  period: Int,
  before: [Int],
  after: [Int],
) -> Bool {
  roles.size >= 1
    and before.size == roles.size
    and after.size == roles.size
    and windows.size == roles.size
    and before.sum() <= after.sum() <= period
    and every index, role in roles {
      if role != stretched or before.sum() == period {
        after[index] == before[index]
      } else {
        after.sum() == period
          or after[index] == min(
            windows[index].longest,
            if role is :pause { before[before.size - 1] } else { period },
          )
      }
    }
}

// Its marks are no longer than the solution's, and its gaps are no shorter.
spec fn starts_well(roles: [Role], least: [Int], solution: [Int]) -> Bool {
  least.size == roles.size and solution.size == roles.size and every index, role in roles {
    (role is not :mark or least[index] <= solution[index])
      and (role is not :gap or least[index] >= solution[index])
  }
}

// Its marks take no more time than the solution's. Its spaces take no less, unless the period is
// full.
spec fn is_as_roomy(phases: [Int], solution: [Int], period: Int) -> Bool {
  mark_time(phases) <= mark_time(solution)
    and (phases.sum() == period
      or phases.sum() - mark_time(phases) >= solution.sum() - mark_time(solution))
}

proof fn shorter_gap_has_room(
  roles: [Role],
  windows: [Window],
  gap: Int,
  period: Int,
  solution: [Int],
) {
  require is_partial(roles, windows, solution, period), roles.has(:gap) or gap == 0
  require every index, role in roles {
    role is not :gap or windows[index].shortest <= gap <= solution[index]
  }

  claim has_room_for(roles, windows, gap, period)

  // No phase has to be longer than the solution's.
  prove every index, phase in least_phases(roles, windows, gap) { phase <= solution[index] }
}

proof fn widest_gap_has_room(
  roles: [Role],
  windows: [Window],
  gap: Int,
  period: Int,
  solution: [Int],
) {
  require is_partial(roles, windows, solution, period), is_widest_gap(roles, windows, gap, period)
  claim has_room_for(roles, windows, gap, period)
  claim starts_well(roles, least_phases(roles, windows, gap), solution)

  if roles.find(:gap) is some(index) {
    // If the solution's gaps were longer, a wider gap would have had room.
    if gap < solution[index] {
      shorter_gap_has_room(roles, windows, gap + 1, period, solution)
    }
  }
}

proof fn stretching_is_best(
  roles: [Role],
  windows: [Window],
  period: Int,
  least: [Int],
  with_rest: [Int],
  with_pauses: [Int],
  solution: [Int],
) {
  require is_partial(roles, windows, solution, period), starts_well(roles, least, solution)
  require is_stretched(roles, windows, :rest, period, least, with_rest)
  require is_stretched(roles, windows, :pause, period, with_rest, with_pauses)
  claim is_as_roomy(with_pauses, solution, period)

  // The marks are still as short as they can be.
  sums_compare(with_pauses, solution)
  if with_pauses.sum() < period {
    // Every other phase is as long as it can be.
    prove every index, phase in solution { index % 2 == 0 or phase <= with_pauses[index] }
  }
}

proof fn marks_fill_period(
  roles: [Role],
  windows: [Window],
  period: Int,
  spaced: [Int],
  filled: [Int],
  solution: [Int],
) {
  require is_partial(roles, windows, solution, period), solution.sum() == period
  require is_as_roomy(spaced, solution, period),
    is_stretched(roles, windows, :mark, period, spaced, filled)
  claim filled.sum() == period and mark_time(filled) <= mark_time(solution)

  prove every phase in solution { phase >= 1 }

  sums_compare(spaced, filled)
  sums_compare(solution, filled)
}

proof fn sums_compare(lower: [Int], upper: [Int]) {
  require lower.size == upper.size

  spec has_shorter_marks = every index, phase in lower { index % 2 == 1 or phase <= upper[index] }
  spec has_shorter_spaces = every index, phase in lower { index % 2 == 0 or phase <= upper[index] }
  claim if has_shorter_marks { mark_time(lower) <= mark_time(upper) }
  claim if has_shorter_spaces {
    lower.sum() - mark_time(lower) <= upper.sum() - mark_time(upper)
  }

  if lower.size > 0 {
    sums_compare(lower[..lower.size - 1], upper[..upper.size - 1])

    // Each list's last phase adds to its marks or to its spaces.
    last_mark_adds(upper)
    last_mark_adds(lower)
  }
}

proof fn last_mark_adds(phases: [Int]) {
  require phases.size > 0

  spec last = phases.size - 1
  claim mark_time(phases)
    == mark_time(phases[..last]) + if last % 2 == 0 { phases[last] } else { 0 }
}
