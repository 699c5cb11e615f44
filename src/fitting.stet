// A label gives no flash lengths. This finds the ones that best explain an observation.
import ./cycle { Cycle }
import ./observation { Observation, Window, fits }
import ./rhythm { Rhythm, Role, shortest_long_flash, shortest_pause, with_role }
import ./seconds { Millis, Tolerance, max_millis }

pub data Fit { cycle: Cycle, misfit: Size }

// Returns none if no light of this rhythm is within the tolerance.
pub fn best_fit(rhythm: Rhythm, seen: Observation, tolerance: Tolerance) -> Fit? {
  claim if result is some(fit) {
    fits(seen, fit.cycle, tolerance)
      and fit.cycle.period == rhythm.period
      and rhythm.fault(fit.cycle.phases) is none
  }

  phase_count = 2 * rhythm.groups.sum()
  if seen.readings.size < phase_count { return none }

  windows = seen.windows(phase_count)
  if propose(rhythm, seen.starts_lit, windows, tolerance) is none { return none }
  least =
    first_where(0, tolerance, slack => propose(rhythm, seen.starts_lit, windows, slack) is not none)
  cycle = propose(rhythm, seen.starts_lit, windows, least) else panic("the search found this fit")

  // The search isn't proved, so its answer is checked.
  misfit = seen.misfit(cycle) else panic("the readings cover the cycle")
  if misfit > tolerance or rhythm.fault(cycle.phases) is not none { panic("the fit is wrong") }
  Fit { cycle, misfit }
}

// The same kind and groups, with a period that fits. Returns none if no period does.
pub fn with_any_period(rhythm: Rhythm, seen: Observation, tolerance: Tolerance) -> Rhythm? {
  require rhythm.kind is not :isophase
  claim if result is some(found) { best_fit(found, seen, tolerance) is not none }

  roles = rhythm.roles()
  if seen.readings.size < roles.size { return none }

  windows = seen.windows(roles.size)
  for first_mark in earliest_mark(rhythm, seen.starts_lit)..windows.size by 2 {
    allowed = allowed_lengths(rhythm, roles, windows, first_mark, tolerance)
    period = Millis.of(min(roomiest_period(roles, allowed), max_millis)) else continue
    found = Rhythm { ..rhythm, period }
    if best_fit(found, seen, tolerance) is not none { return found }
  }

  none
}

// Marks have to take under half of the period. So if any timing fits, the one with the shortest
// marks and the longest spaces does.
fn roomiest_period(roles: [Role], windows: [Window]) -> Int {
  rest = windows[windows.size - 1].longest
  pauses = with_role(windows, roles, :pause).map(window => min(window.longest, rest)) + [rest]
  gaps = with_role(windows, roles, :gap).map(window => window.longest)
  gap = (gaps + pauses.map(pause => 2 * pause / 3)).min() else panic("there's a rest")
  with_role(windows, roles, :mark).sum(window => window.shortest) + gap * gaps.size + pauses.sum()
}

fn earliest_mark(rhythm: Rhythm, starts_lit: Bool) -> Size {
  if starts_lit == rhythm.starts_lit() { 0 } else { 1 }
}

// How long each phase may be, if the rhythm's first mark is the one in `windows[first_mark]`.
fn allowed_lengths(
  rhythm: Rhythm,
  roles: [Role],
  windows: [Window],
  first_mark: Size,
  slack: Int,
) -> List<Window> {
  List.filled_by(roles.size, phase => {
    window = windows[(first_mark + phase) % windows.size]
    is_long = rhythm.kind is :long_flashing and roles[phase] is :mark
    Window {
      shortest: max(window.shortest - slack, if is_long { shortest_long_flash } else { 1 }),
      longest: window.longest + slack,
    }
  })
}

// Tries each phase that the watch could have begun in.
fn propose(rhythm: Rhythm, starts_lit: Bool, windows: [Window], slack: Int) -> Cycle? {
  roles = rhythm.roles()
  for first_mark in earliest_mark(rhythm, starts_lit)..windows.size by 2 {
    allowed = allowed_lengths(rhythm, roles, windows, first_mark, slack)
    phases = solve(rhythm, roles, allowed) else continue
    leading =
      phases[..phases.size - 1].map(phase => Millis.of(phase) else panic("it's part of a period"))
    return Cycle.close(rhythm.starts_lit(), leading, rhythm.period)
  }

  none
}

// Finds a length for each phase, inside its window, so that together they make the rhythm.
fn solve(rhythm: Rhythm, roles: [Role], windows: [Window]) -> List<Int>? {
  if rhythm.kind is :isophase {
    halves = List.filled(2, rhythm.period / 2)
    return if rhythm.period % 2 == 0 and are_inside(halves, windows) { halves } else { none }
  }

  // Marks have to take under half of the period, so every other phase is stretched before them.
  // Gaps go first, since they set how short the pauses can be.
  var gap = 0
  if with_role(windows, roles, :gap).map(window => window.shortest).max() is some(shortest_gap) {
    gap = first_where(shortest_gap, rhythm.period, length => {
      not has_room(shortest_phases(roles, windows, length + 1), windows, rhythm.period)
    })
  }

  var phases = shortest_phases(roles, windows, gap)
  if not has_room(phases, windows, rhythm.period) { return none }

  var spare = rhythm.period - phases.sum()
  for stretched in [Role.rest, Role.pause, Role.mark] {
    for index, role in roles {
      if role != stretched { continue }
      ceiling = if role is :pause { phases[phases.size - 1] } else { rhythm.period }
      extra = min(spare, min(windows[index].longest, ceiling) - phases[index])
      phases[index] += extra
      spare -= extra
    }
  }

  if spare == 0 and 2 * with_role(phases, roles, :mark).sum() < rhythm.period {
    phases
  } else {
    none
  }
}

// The least that each phase can last, if the gaps inside groups have this length.
fn shortest_phases(roles: [Role], windows: [Window], gap: Int) -> List<Int> {
  var phases = List<Int>(), longest_pause = shortest_pause(gap)
  for index, role in roles {
    length = match role {
      :mark => windows[index].shortest
      :gap => gap
      :pause => max(windows[index].shortest, shortest_pause(gap))
      :rest => max(windows[index].shortest, longest_pause)
    }

    if role is :pause { longest_pause = max(longest_pause, length) }
    phases.push(length)
  }

  phases
}

fn has_room(phases: [Int], windows: [Window], period: Millis) -> Bool {
  are_inside(phases, windows) and phases.sum() <= period
}

fn are_inside(phases: [Int], windows: [Window]) -> Bool {
  every index, phase in phases { windows[index].shortest <= phase <= windows[index].longest }
}

// The first number from `low` that passes, by binary search. Those from `high` on are taken to
// pass.
fn first_where(low: Int, high: Int, passes: fn(Int) -> Bool) -> Int {
  var from = low, to = high
  while from < to {
    middle = from + (to - from) / 2
    if passes(middle) { to = middle } else { from = middle + 1 }
  }

  from
}
