// Finds a timing for a quick light, given how long each of its phases may be.
part proofs/quick_timing

import ./cycle { Cycle }
import ./observation { Window, lie_within }
import ./rhythm { Rhythm, allows_phases, mark_time, roles_of_one_group, shortest_long_flash }
import ./seconds

// A cycle is some whole beats, and then its last flash and the rest. A continuous light's cycle is
// just those two, so its rest is its gap.
data Limits { flash: Window, gap: Window, last_flash: Window, rest: Window }

// Whether they leave each phase some length.
fn Limits.are_open(self) -> Bool {
  not (@flash.is_empty() or @gap.is_empty() or @last_flash.is_empty() or @rest.is_empty())
}

// Of the timings inside the windows, this takes the one whose flash is nearest the usual one, then
// whose gap is, and then whose long flash is.
pub fn solve(rhythm: Rhythm, windows: [Window]) -> List<Int>? {
  require rhythm.kind.is_quick(), windows.size == 2 * rhythm.groups[0]
  claim if result is some(found) {
    allows_phases(rhythm, found)
      and lie_within(found, windows)
      and found.sum() <= seconds.max_millis
      and every phase in found { phase >= 1 }
  }

  claim if result is none {
    every cycle: Cycle {
      not (allows_phases(rhythm, cycle.phases) and lie_within(cycle.phases, windows))
    }
  }

  limits = limits_of(rhythm, windows)
  prove every cycle: Cycle {
    if allows_phases(rhythm, cycle.phases) and lie_within(cycle.phases, windows) {
      limits.are_open()
        and holds(limits.flash, cycle.phases[0])
        and can_end(rhythm, limits, cycle.phases[0], cycle.phases[1])
    }
  } by {
    timing_is_within_limits(rhythm, windows, limits, cycle.phases)
  }

  if not limits.are_open() { return none }

  flash = try choose_flash(rhythm, limits)
  gaps = possible_gaps(rhythm, limits, flash)
  gap = rhythm.kind.pace().usual_gap.clamp(gaps.shortest, gaps.longest)
  (last_flash, rest) = choose_ending(rhythm, limits, flash, gap)
  prove can_end(rhythm, limits, flash, gap)
  phases = List.filled_by(windows.size - 2, index => if index % 2 == 0 { flash } else { gap })
    + [last_flash, rest]
  prove phases[0] == flash and phases[1] == gap
  proof four_lengths_decide(rhythm, phases)
  prove allows_phases(rhythm, phases)
  phases
}

fn limits_of(rhythm: Rhythm, windows: [Window]) -> Limits {
  claim are_limits(rhythm, windows, result)

  last = windows.size - 2
  flash = shared_window(windows, 0, if rhythm.ends_long { last } else { windows.size })
  gap = shared_window(windows, 1, last)
  rest = windows[last + 1]
  last_flash = if rhythm.ends_long {
    windows[last].within(shortest_long_flash, rest.longest - 1)
  } else {
    flash
  }

  Limits { flash, gap, last_flash, rest }
}

// The lengths that suit `windows[first]`, and every second window after it that's before `end`.
fn shared_window(windows: [Window], first: Size, end: Size) -> Window {
  claim is_shared(result, windows, first, end)

  var common = windows[first]
  for index, window in windows[..end] {
    if index % 2 == first { common = common.within(window.shortest, window.longest) }
  }

  common
}

fn choose_flash(rhythm: Rhythm, limits: Limits) -> Int? {
  proved require are_usable(rhythm, limits)
  claim if result is some(found) {
    found >= 1
      and holds(limits.flash, found)
      and not possible_gaps(rhythm, limits, found).is_empty()
  }

  claim if result is none {
    every flash: Int {
      every gap: Int {
        not (holds(limits.flash, flash) and can_end(rhythm, limits, flash, gap))
      }
    }
  }

  pace = rhythm.kind.pace()
  flashes = limits.flash.within(1, pace.longest_beat / 2)
  var chosen: Int? = none
  for flash in flashes.shortest..flashes.longest + 1 {
    if possible_gaps(rhythm, limits, flash).is_empty() { continue }
    if flash >= pace.usual_flash { return flash }
    chosen = flash
  }

  chosen
}

// The gaps that make a beat with this flash, and leave the right time for the cycle's ending.
fn possible_gaps(rhythm: Rhythm, limits: Limits, flash: Int) -> Window {
  proved require are_usable(rhythm, limits), flash >= 1
  claim every gap: Int { holds(result, gap) == can_end(rhythm, limits, flash, gap) }

  pace = rhythm.kind.pace()
  on_beat = limits.gap.within(max(flash, pace.shortest_beat - flash), pace.longest_beat - flash)
  period = rhythm.period else return on_beat
  beats = rhythm.groups[0] - 1
  if beats == 0 { return on_beat.within(period - flash, period - flash) }

  // The time that the gaps share with the last flash and the rest.
  room = period - beats * flash
  ending = if rhythm.ends_long {
    long = limits.last_flash
    Window {
      shortest: long.shortest + max(limits.rest.shortest, long.shortest + 1),
      longest: long.longest + limits.rest.longest,
    }
  } else {
    Window { shortest: flash + limits.rest.shortest, longest: flash + limits.rest.longest }
  }

  gaps = on_beat.within(
    (room - ending.longest).ceil_div(beats),
    (room - ending.shortest).floor_div(beats),
  )
  if rhythm.ends_long { return gaps }

  // The rest has to last 1.5 gaps, as one that's longer than a long flash always does.
  gaps.within(flash, (2 * (room - flash)).floor_div(2 * beats + 3))
}

// The last flash and the rest, which fill what the beats leave of the period.
fn choose_ending(rhythm: Rhythm, limits: Limits, flash: Int, gap: Int) -> (Int, Int) {
  period = rhythm.period else return (flash, gap)
  left = period - (rhythm.groups[0] - 1) * (flash + gap)
  last_flash = if rhythm.ends_long {
    max(limits.last_flash.shortest, left - limits.rest.longest)
  } else {
    flash
  }

  (last_flash, left - last_flash)
}
