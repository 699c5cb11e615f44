// Finds one timing for a rhythm, given how long each of its phases may be.
part proofs/solve

import ./binary_search { first_where }
import ./cycle { Cycle, cycle_of }
import ./observation { Window, lie_within }
import ./quick_timing
import ./rhythm {
  Rhythm, Role, allows, allows_phases, is_role_pattern, keeps_groups_apart, mark_time, picked_marks,
  roles_of, shortest_long_flash, shortest_pause, with_role,
}
import ./seconds { Millis, max_millis }

pub spec fn is_solution(rhythm: Rhythm, windows: [Window], phases: [Int]) -> Bool {
  allows_phases(rhythm, phases) and lie_within(phases, windows)
}

// Each phase has a role and a window, and no window lets it vanish or a long flash be short.
pub spec fn is_posed(rhythm: Rhythm, roles: [Role], windows: [Window]) -> Bool {
  roles == roles_of(rhythm.groups)
    and windows.size == roles.size
    and every index, window in windows {
      window.shortest
        >= if rhythm.kind is :long_flashing and index % 2 == 0 { shortest_long_flash } else { 1 }
    }
}

// Finds a length for each phase, inside its window, so that together they make the rhythm.
pub fn timing(rhythm: Rhythm, roles: [Role], windows: [Window]) -> List<Int>? {
  proved require is_posed(rhythm, roles, windows)
  claim if result is some(found) { is_solution(rhythm, windows, found) }
  claim if result is none {
    every cycle: Cycle { not is_solution(rhythm, windows, cycle.phases) }
  }

  if rhythm.kind.is_quick() { return quick_timing.solve(rhythm, windows) }

  period = rhythm.stated_period()
  if rhythm.kind is :isophase {
    halves = List.filled(2, period / 2)
    return if period % 2 == 0 and are_inside(halves, windows) { halves } else { none }
  }

  // Marks have to take under half of the period, so every other phase is stretched before them.
  var phases = try with_longest_spaces(roles, windows, period)
  spec spaced = phases
  stretch(edit phases, roles, windows, :mark, period)
  prove every cycle: Cycle {
    if is_solution(rhythm, windows, cycle.phases) {
      phases.sum() == period and 2 * mark_time(phases) < period
    }
  } by {
    marks_fill_period(roles, windows, period, spaced, phases, cycle.phases)
  }

  if phases.sum() == period and is_mostly_spaces(phases, roles) { phases } else { none }
}

// Marks have to take under half of the period. So if any timing fits, the one with the shortest
// marks and the longest spaces does.
pub fn roomiest_cycle(longest: Rhythm, roles: [Role], windows: [Window]) -> Cycle? {
  proved require is_posed(longest, roles, windows),
    longest.kind is :flashing | :long_flashing | :occulting
  claim if result is some(found) {
    allows(Rhythm { ..longest, period: found.period }, found) and lie_within(found.phases, windows)
  }

  claim if result is none {
    every other: Rhythm {
      every cycle: Cycle {
        if other.kind == longest.kind and other.groups == longest.groups {
          not is_solution(other, windows, cycle.phases)
        }
      }
    }
  }

  phases = try with_longest_spaces(roles, windows, max_millis)
  if not is_mostly_spaces(phases, roles) { return none }
  cycle_of(longest.starts_lit(), phases)
}

fn is_mostly_spaces(phases: [Int], roles: [Role]) -> Bool {
  proved require is_role_pattern(roles), phases.size == roles.size
  claim result == (2 * mark_time(phases) < phases.sum())

  proof picked_marks(phases, roles, phases.size)
  2 * with_role(phases, roles, :mark).sum() < phases.sum()
}

// The shortest marks, with as much time between them as the windows and the period allow.
fn with_longest_spaces(roles: [Role], windows: [Window], period: Millis) -> List<Int>? {
  proved require is_role_pattern(roles), windows.size == roles.size
  proved require every window in windows { window.shortest >= 1 }
  claim if result is some(found) { is_partial(roles, windows, found, period) }
  claim every cycle: Cycle {
    if is_partial(roles, windows, cycle.phases, period) {
      result is some(found) and is_as_roomy(found, cycle.phases, period)
    }
  }

  // Gaps go first, since they set how short the pauses can be.
  gap = widest_gap(roles, windows, period)
  var phases = shortest_phases(roles, windows, gap)
  spec least = phases
  prove every cycle: Cycle {
    if is_partial(roles, windows, cycle.phases, period) {
      has_room_for(roles, windows, gap, period) and starts_well(roles, least, cycle.phases)
    }
  } by {
    widest_gap_has_room(roles, windows, gap, period, cycle.phases)
  }

  if not has_room(phases, windows, period) { return none }

  stretch(edit phases, roles, windows, :rest, period)
  spec with_rest = phases
  stretch(edit phases, roles, windows, :pause, period)
  prove every cycle: Cycle {
    if is_partial(roles, windows, cycle.phases, period) {
      is_as_roomy(phases, cycle.phases, period)
    }
  } by {
    stretching_is_best(roles, windows, period, least, with_rest, phases, cycle.phases)
  }

  phases
}

// The longest that the gaps inside groups can be, if any length leaves room for the other phases.
fn widest_gap(roles: [Role], windows: [Window], period: Millis) -> Int {
  require windows.size == roles.size
  claim is_widest_gap(roles, windows, result, period)

  shortest = with_role(windows, roles, :gap).map(window => window.shortest).max() else return 0
  prove any index, role in roles { role is :gap and windows[index].shortest == shortest }
  prove every index, role in roles { role is not :gap or windows[index].shortest <= shortest }
  gap = first_where(shortest, period, length => not leaves_room(roles, windows, length + 1, period))
  prove gap == shortest or has_room_for(roles, windows, gap, period)
  prove gap >= period or not has_room_for(roles, windows, gap + 1, period)
  gap
}

fn leaves_room(roles: [Role], windows: [Window], gap: Int, period: Millis) -> Bool {
  require windows.size == roles.size
  claim result == has_room_for(roles, windows, gap, period)

  has_room(shortest_phases(roles, windows, gap), windows, period)
}

// The least that each phase can last, if the gaps inside groups have this length.
fn shortest_phases(roles: [Role], windows: [Window], gap: Int) -> List<Int> {
  require windows.size == roles.size
  claim result == least_phases(roles, windows, gap)

  var phases = List<Int>(), longest_pause = shortest_pause(gap)
  for index, role in roles {
    invariant longest_pause == least_rest(roles, windows, gap, index) and phases.size == index

    length = match role {
      :mark => windows[index].shortest
      :gap => gap
      :pause => max(windows[index].shortest, shortest_pause(gap))
      :rest => max(windows[index].shortest, longest_pause)
    }

    if role is :pause { longest_pause = max(longest_pause, length) }
    phases.push(length)
  }

  phases
}

// Lengthens the phases that have one role, until they can't grow or the period is full.
fn stretch(
  edit phases: List<Int>,
  roles: [Role],
  windows: [Window],
  stretched: Role,
  period: Millis,
) {
  proved require stretched is not :gap and is_partial(roles, windows, phases, period)
  claim is_partial(roles, windows, phases, period)
  claim is_stretched(roles, windows, stretched, period, old phases, phases)

  ceiling = if stretched is :pause { phases[phases.size - 1] } else { period }
  var spare = period - phases.sum()
  spec before = phases
  for index, role in roles {
    invariant phases.size == roles.size
      and 0 <= spare <= period - before.sum()
      and spare == period - phases.sum()
    invariant every at, phase in phases {
      if at < index and roles[at] == stretched and before.sum() < period {
        before[at] <= phase <= min(windows[at].longest, ceiling)
          and (spare == 0 or phase == min(windows[at].longest, ceiling))
      } else {
        phase == before[at]
      }
    }

    if role != stretched { continue }
    extra = min(spare, min(windows[index].longest, ceiling) - phases[index])
    phases[index] += extra
    spare -= extra
  }
}

fn has_room(phases: [Int], windows: [Window], period: Millis) -> Bool {
  are_inside(phases, windows) and phases.sum() <= period
}

fn are_inside(phases: [Int], windows: [Window]) -> Bool {
  every index, phase in phases { windows[index].shortest <= phase <= windows[index].longest }
}
