// A label gives no flash lengths. This finds the ones that best explain an observation.
part proofs/fitting, proofs/solve

import ./cycle { Cycle, cycle_of, cycle_of_two }
import ./label { Groups, Kind }
import ./observation {
  Observation, Window, are_windows, fits, fits_windows, lie_within, windows_decide_fit,
}
import ./quick_timing
import ./rhythm {
  Rhythm, Role, allows, allows_phases, is_role_pattern, keeps_groups_apart, mark_time, picked_marks,
  roles_of, shortest_long_flash, shortest_pause, with_role,
}
import ./seconds { Millis, Tolerance, max_millis }

pub data Fit { cycle: Cycle, misfit: Size }

// Whether any timing that the rhythm allows is within the tolerance of the readings.
pub spec fn could_make(rhythm: Rhythm, seen: Observation, tolerance: Int) -> Bool {
  opaque

  any cycle: Cycle { allows(rhythm, cycle) and fits(seen, cycle, tolerance) }
}

// Returns none if no light of this rhythm is within the tolerance.
pub fn best_fit(rhythm: Rhythm, seen: Observation, tolerance: Tolerance) -> Fit? {
  claim (result is not none) == could_make(rhythm, seen, tolerance)
  claim if result is some(fit) {
    allows(rhythm, fit.cycle) and fits(seen, fit.cycle, fit.misfit) and fit.misfit <= tolerance
  }

  // No timing is closer.
  claim if result is some(fit) {
    every slack in 0..=tolerance { could_make(rhythm, seen, slack) == (slack >= fit.misfit) }
  }

  phase_count = 2 * rhythm.groups.sum()
  prove every cycle: Cycle {
    if allows(rhythm, cycle) { cycle.phases.size == phase_count }
  }

  if seen.readings.size < phase_count { return none }

  windows = seen.windows(phase_count)
  proof windows_decide_rhythm(rhythm, seen, windows, tolerance)
  if propose(rhythm, seen.starts_lit, windows, tolerance) is none { return none }
  misfit =
    first_where(0, tolerance, slack => propose(rhythm, seen.starts_lit, windows, slack) is not none)
  cycle = propose(rhythm, seen.starts_lit, windows, misfit) else panic("the search found this fit")
  prove fits(seen, cycle, misfit) by { windows_decide_fit(seen, windows, cycle, misfit) }
  prove could_make(rhythm, seen, misfit)
  prove if misfit > 0 { not could_make(rhythm, seen, misfit - 1) } by {
    windows_decide_rhythm(rhythm, seen, windows, misfit - 1)
  }

  prove every slack in 0..=tolerance { could_make(rhythm, seen, slack) == (slack >= misfit) } by {
    if slack < misfit {
      more_slack_fits(rhythm, seen, slack, misfit - 1)
    } else {
      more_slack_fits(rhythm, seen, misfit, slack)
    }
  }

  Fit { cycle, misfit }
}

pub spec fn fits_no_period(kind: Kind, groups: Groups, seen: Observation, tolerance: Int) -> Bool {
  every rhythm: Rhythm {
    if rhythm.kind == kind and rhythm.groups == groups { not could_make(rhythm, seen, tolerance) }
  }
}

// A rhythm of this kind and these groups, with a period that fits. Returns none if no period does.
pub fn with_any_period(
  kind: Kind,
  groups: Groups,
  seen: Observation,
  tolerance: Tolerance,
) -> Rhythm? {
  require kind is not :fixed, not kind.is_quick(), kind is not :isophase or groups == [1]
  claim if result is some(found) { could_make(found, seen, tolerance) }
  claim if result is some(found) { found.kind == kind and found.groups == groups }
  claim if result is none { fits_no_period(kind, groups, seen, tolerance) }

  if kind is :isophase { return with_equal_halves(seen, tolerance) }

  longest = Rhythm { kind, groups, period: max_millis }
  roles = longest.roles()
  if seen.readings.size < roles.size { return none }

  windows = seen.windows(roles.size)
  for pair in 0..windows.size / 2 {
    invariant every other: Rhythm {
      every cycle: Cycle {
        every first in 0..2 * pair {
          if other.kind == kind
              and other.groups == groups
              and allows(other, cycle)
              and cycle.is_lit(first) == seen.starts_lit {
            not fits_windows(windows, cycle, first, tolerance)
          }
        }
      }
    }

    first_mark = 2 * pair + earliest_mark(longest, seen.starts_lit)
    allowed = allowed_lengths(longest, roles, windows, first_mark, tolerance)
    roomiest = roomiest_cycle(longest, roles, allowed) else continue
    prove fits(seen, roomiest, tolerance) by {
      windows_decide_fit(seen, windows, roomiest, tolerance)
    }

    return Rhythm { kind, groups, period: roomiest.period }
  }

  prove every other: Rhythm {
    if other.kind == kind and other.groups == groups { not could_make(other, seen, tolerance) }
  } by {
    windows_decide_rhythm(other, seen, windows, tolerance)
  }

  none
}

// If any Iso light fits, the one whose halves are midway between the readings does.
fn with_equal_halves(seen: Observation, tolerance: Tolerance) -> Rhythm? {
  claim if result is some(found) {
    found.kind is :isophase and could_make(found, seen, tolerance)
  }

  claim if result is none { fits_no_period(:isophase, [1], seen, tolerance) }

  if seen.readings.size < 2 { return none }

  windows = seen.windows(2)
  shortest = max(windows[0].shortest, windows[1].shortest)
  longest = min(windows[0].longest, windows[1].longest)
  half = min((shortest + longest) / 2, max_millis / 2)
  rhythm = Rhythm { kind: :isophase, groups: [1], period: 2 * half }
  prove every other: Rhythm {
    if other.kind is :isophase and could_make(other, seen, tolerance) {
      could_make(rhythm, seen, tolerance)
    }
  } by {
    midway_halves_fit(other, seen, windows, half, tolerance)
  }

  if best_fit(rhythm, seen, tolerance) is none { none } else { rhythm }
}

// Marks have to take under half of the period. So if any timing fits, the one with the shortest
// marks and the longest spaces does.
fn roomiest_cycle(longest: Rhythm, roles: [Role], windows: [Window]) -> Cycle? {
  proved require is_posed(longest, roles, windows),
    longest.kind is :flashing | :long_flashing | :occulting
  claim if result is some(found) {
    allows(Rhythm { ..longest, period: found.period }, found) and lie_within(found.phases, windows)
  }

  claim if result is none {
    every other: Rhythm {
      every cycle: Cycle {
        if other.kind == longest.kind and other.groups == longest.groups {
          not is_solution(other, windows, cycle.phases)
        }
      }
    }
  }

  phases = try with_longest_spaces(roles, windows, max_millis)
  if not is_mostly_spaces(phases, roles) { return none }
  cycle_of(longest.starts_lit(), phases)
}

fn earliest_mark(rhythm: Rhythm, starts_lit: Bool) -> Size {
  if starts_lit == rhythm.starts_lit() { 0 } else { 1 }
}

// How long each phase may be, if the rhythm's first mark is the one in `windows[first_mark]`.
fn allowed_lengths(
  rhythm: Rhythm,
  roles: [Role],
  windows: [Window],
  first_mark: Size,
  slack: Int,
) -> List<Window> {
  proved require roles == roles_of(rhythm.groups), windows.size == roles.size
  claim is_posed(rhythm, roles, result)
  claim every other: Rhythm {
    every cycle: Cycle {
      if other.kind == rhythm.kind and other.groups == rhythm.groups and allows(other, cycle) {
        lie_within(cycle.phases, result) == fits_windows(windows, cycle, first_mark, slack)
      }
    }
  }

  List.filled_by(roles.size, phase => {
    window = windows[(first_mark + phase) % windows.size]
    is_long = rhythm.kind is :long_flashing and roles[phase] is :mark
    Window {
      shortest: max(window.shortest - slack, if is_long { shortest_long_flash } else { 1 }),
      longest: window.longest + slack,
    }
  })
}

spec fn fits_somewhere(cycle: Cycle, starts_lit: Bool, windows: [Window], slack: Int) -> Bool {
  any first in 0..cycle.phases.size {
    cycle.is_lit(first) == starts_lit and fits_windows(windows, cycle, first, slack)
  }
}

spec fn can_propose(rhythm: Rhythm, starts_lit: Bool, windows: [Window], slack: Int) -> Bool {
  opaque

  any cycle: Cycle {
    allows(rhythm, cycle) and fits_somewhere(cycle, starts_lit, windows, slack)
  }
}

// Tries each phase that the watch could have begun in.
fn propose(rhythm: Rhythm, starts_lit: Bool, windows: [Window], slack: Int) -> Cycle? {
  require windows.size == 2 * rhythm.groups.sum()
  claim if result is some(found) {
    allows(rhythm, found) and fits_somewhere(found, starts_lit, windows, slack)
  }

  claim (result is not none) == can_propose(rhythm, starts_lit, windows, slack)

  roles = rhythm.roles()
  for pair in 0..windows.size / 2 {
    invariant every cycle: Cycle {
      every first in 0..2 * pair {
        if allows(rhythm, cycle) and cycle.is_lit(first) == starts_lit {
          not fits_windows(windows, cycle, first, slack)
        }
      }
    }

    first_mark = 2 * pair + earliest_mark(rhythm, starts_lit)
    allowed = allowed_lengths(rhythm, roles, windows, first_mark, slack)
    phases = solve(rhythm, roles, allowed) else continue
    found = cycle_of(rhythm.starts_lit(), phases)
    prove allows(rhythm, found) and fits_windows(windows, found, first_mark, slack)
    return found
  }

  none
}

spec fn is_solution(rhythm: Rhythm, windows: [Window], phases: [Int]) -> Bool {
  allows_phases(rhythm, phases) and lie_within(phases, windows)
}

// Each phase has a role and a window, and no window lets it vanish or a long flash be short.
spec fn is_posed(rhythm: Rhythm, roles: [Role], windows: [Window]) -> Bool {
  roles == roles_of(rhythm.groups)
    and windows.size == roles.size
    and every index, window in windows {
      window.shortest
        >= if rhythm.kind is :long_flashing and index % 2 == 0 { shortest_long_flash } else { 1 }
    }
}

// Finds a length for each phase, inside its window, so that together they make the rhythm.
fn solve(rhythm: Rhythm, roles: [Role], windows: [Window]) -> List<Int>? {
  proved require is_posed(rhythm, roles, windows)
  claim if result is some(found) { is_solution(rhythm, windows, found) }
  claim if result is none {
    every cycle: Cycle { not is_solution(rhythm, windows, cycle.phases) }
  }

  if rhythm.kind.is_quick() { return quick_timing.solve(rhythm, windows) }

  period = rhythm.stated_period()
  if rhythm.kind is :isophase {
    halves = List.filled(2, period / 2)
    return if period % 2 == 0 and are_inside(halves, windows) { halves } else { none }
  }

  // Marks have to take under half of the period, so every other phase is stretched before them.
  var phases = try with_longest_spaces(roles, windows, period)
  spec spaced = phases
  stretch(edit phases, roles, windows, :mark, period)
  prove every cycle: Cycle {
    if is_solution(rhythm, windows, cycle.phases) {
      phases.sum() == period and 2 * mark_time(phases) < period
    }
  } by {
    marks_fill_period(roles, windows, period, spaced, phases, cycle.phases)
  }

  if phases.sum() == period and is_mostly_spaces(phases, roles) { phases } else { none }
}

fn is_mostly_spaces(phases: [Int], roles: [Role]) -> Bool {
  proved require is_role_pattern(roles), phases.size == roles.size
  claim result == (2 * mark_time(phases) < phases.sum())

  proof picked_marks(phases, roles, phases.size)
  2 * with_role(phases, roles, :mark).sum() < phases.sum()
}

// The shortest marks, with as much time between them as the windows and the period allow.
fn with_longest_spaces(roles: [Role], windows: [Window], period: Millis) -> List<Int>? {
  proved require is_role_pattern(roles), windows.size == roles.size
  proved require every window in windows { window.shortest >= 1 }
  claim if result is some(found) { is_partial(roles, windows, found, period) }
  claim every cycle: Cycle {
    if is_partial(roles, windows, cycle.phases, period) {
      result is some(found) and is_as_roomy(found, cycle.phases, period)
    }
  }

  // Gaps go first, since they set how short the pauses can be.
  gap = widest_gap(roles, windows, period)
  var phases = shortest_phases(roles, windows, gap)
  spec least = phases
  prove every cycle: Cycle {
    if is_partial(roles, windows, cycle.phases, period) {
      has_room_for(roles, windows, gap, period) and starts_well(roles, least, cycle.phases)
    }
  } by {
    widest_gap_has_room(roles, windows, gap, period, cycle.phases)
  }

  if not has_room(phases, windows, period) { return none }

  stretch(edit phases, roles, windows, :rest, period)
  spec with_rest = phases
  stretch(edit phases, roles, windows, :pause, period)
  prove every cycle: Cycle {
    if is_partial(roles, windows, cycle.phases, period) {
      is_as_roomy(phases, cycle.phases, period)
    }
  } by {
    stretching_is_best(roles, windows, period, least, with_rest, phases, cycle.phases)
  }

  phases
}

// The longest that the gaps inside groups can be, if any length leaves room for the other phases.
fn widest_gap(roles: [Role], windows: [Window], period: Millis) -> Int {
  require windows.size == roles.size
  claim is_widest_gap(roles, windows, result, period)

  shortest = with_role(windows, roles, :gap).map(window => window.shortest).max() else return 0
  prove any index, role in roles { role is :gap and windows[index].shortest == shortest }
  prove every index, role in roles { role is not :gap or windows[index].shortest <= shortest }
  gap = first_where(shortest, period, length => not leaves_room(roles, windows, length + 1, period))
  prove gap == shortest or has_room_for(roles, windows, gap, period)
  prove gap >= period or not has_room_for(roles, windows, gap + 1, period)
  gap
}

fn leaves_room(roles: [Role], windows: [Window], gap: Int, period: Millis) -> Bool {
  require windows.size == roles.size
  claim result == has_room_for(roles, windows, gap, period)

  has_room(shortest_phases(roles, windows, gap), windows, period)
}

// The least that each phase can last, if the gaps inside groups have this length.
fn shortest_phases(roles: [Role], windows: [Window], gap: Int) -> List<Int> {
  require windows.size == roles.size
  claim result == least_phases(roles, windows, gap)

  var phases = List<Int>(), longest_pause = shortest_pause(gap)
  for index, role in roles {
    invariant longest_pause == least_rest(roles, windows, gap, index) and phases.size == index

    length = match role {
      :mark => windows[index].shortest
      :gap => gap
      :pause => max(windows[index].shortest, shortest_pause(gap))
      :rest => max(windows[index].shortest, longest_pause)
    }

    if role is :pause { longest_pause = max(longest_pause, length) }
    phases.push(length)
  }

  phases
}

// Lengthens the phases that have one role, until they can't grow or the period is full.
fn stretch(
  edit phases: List<Int>,
  roles: [Role],
  windows: [Window],
  stretched: Role,
  period: Millis,
) {
  proved require stretched is not :gap and is_partial(roles, windows, phases, period)
  claim is_partial(roles, windows, phases, period)
  claim is_stretched(roles, windows, stretched, period, old phases, phases)

  ceiling = if stretched is :pause { phases[phases.size - 1] } else { period }
  var spare = period - phases.sum()
  spec before = phases
  for index, role in roles {
    invariant phases.size == roles.size
      and 0 <= spare <= period - before.sum()
      and spare == period - phases.sum()
    invariant every at, phase in phases {
      if at < index and roles[at] == stretched and before.sum() < period {
        before[at] <= phase <= min(windows[at].longest, ceiling)
          and (spare == 0 or phase == min(windows[at].longest, ceiling))
      } else {
        phase == before[at]
      }
    }

    if role != stretched { continue }
    extra = min(spare, min(windows[index].longest, ceiling) - phases[index])
    phases[index] += extra
    spare -= extra
  }
}

fn has_room(phases: [Int], windows: [Window], period: Millis) -> Bool {
  are_inside(phases, windows) and phases.sum() <= period
}

fn are_inside(phases: [Int], windows: [Window]) -> Bool {
  every index, phase in phases { windows[index].shortest <= phase <= windows[index].longest }
}

// The first number from `low` that passes, by binary search. Those from `high` on are taken to
// pass.
fn first_where(low: Int, high: Int, passes: fn(Int) -> Bool) -> Int {
  claim low <= result <= max(low, high)
  claim result == low or not passes(result - 1)
  claim result >= high or passes(result)

  var from = low, to = high
  while from < to {
    invariant low <= from <= max(low, to) and to <= high and (low >= high or from <= to)
    invariant from == low or not passes(from - 1)
    invariant to == high or (from <= to and passes(to))

    middle = from + (to - from) / 2
    if passes(middle) { to = middle } else { from = middle + 1 }
  }

  from
}
