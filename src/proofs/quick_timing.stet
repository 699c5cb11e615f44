// A quick light's timing comes down to four lengths. These lemmas lead from its phases to those,
// and back.
part of quick_timing

// Whether each limit is what all the windows of its phases allow.
spec fn are_limits(rhythm: Rhythm, windows: [Window], limits: Limits) -> Bool {
  last = windows.size - 2
  last >= 0
    and is_shared(limits.flash, windows, 0, if rhythm.ends_long { last } else { windows.size })
    and is_shared(limits.gap, windows, 1, last)
    and limits.rest == windows[last + 1]
    and if rhythm.ends_long {
      limits.last_flash.shortest == max(windows[last].shortest, 2000)
        and limits.last_flash.longest == min(windows[last].longest, limits.rest.longest - 1)
    } else {
      limits.last_flash == limits.flash
    }
}

// Each phase has some length, and so does the darkness after any long flash.
spec fn are_usable(rhythm: Rhythm, limits: Limits) -> Bool {
  rhythm.kind.is_quick()
    and limits.are_open()
    and (not rhythm.ends_long
      or (limits.last_flash.shortest >= 2000 and limits.last_flash.longest < limits.rest.longest))
}

spec fn is_shared(common: Window, windows: [Window], first: Int, end: Int) -> Bool {
  0 <= first < windows.size
    and end <= windows.size
    and (every index, window in windows {
      if is_picked(index, first, end) {
        window.shortest <= common.shortest and common.longest <= window.longest
      }
    })
    and (any index, window in windows {
      is_picked(index, first, end) and window.shortest == common.shortest
    })
    and any index, window in windows {
      is_picked(index, first, end) and window.longest == common.longest
    }
}

spec fn is_picked(index: Int, first: Int, end: Int) -> Bool {
  index == first or (index < end and index % 2 == first)
}

spec fn holds(window: Window, length: Int) -> Bool { window.shortest <= length <= window.longest }

spec fn is_beat(rhythm: Rhythm, flash: Int, gap: Int) -> Bool {
  1 <= flash <= gap
    and if rhythm.kind is :quick { 750 < flash + gap <= 1200 } else { 375 < flash + gap <= 750 }
}

// What the whole beats leave of the period, for the last flash and the rest.
spec fn time_left(rhythm: Rhythm, flash: Int, gap: Int) -> Int {
  period = rhythm.period else return flash + gap
  period - (rhythm.groups[0] - 1) * (flash + gap)
}

spec fn is_ending(rhythm: Rhythm, flash: Int, gap: Int, last_flash: Int, rest: Int) -> Bool {
  last_flash + rest == time_left(rhythm, flash, gap)
    and if rhythm.ends_long {
      2000 <= last_flash < rest
    } else {
      last_flash == flash and if rhythm.groups[0] == 1 { rest == gap } else { 3 * gap <= 2 * rest }
    }
}

// Whether this flash and gap make a beat, and leave time for an ending that's within the limits.
spec fn can_end(rhythm: Rhythm, limits: Limits, flash: Int, gap: Int) -> Bool {
  left = time_left(rhythm, flash, gap)
  last_flash = if rhythm.ends_long {
    max(limits.last_flash.shortest, left - limits.rest.longest)
  } else {
    flash
  }

  is_beat(rhythm, flash, gap)
    and holds(limits.gap, gap)
    and (not rhythm.ends_long or holds(limits.last_flash, last_flash))
    and (rhythm.groups[0] == 1 or holds(limits.rest, left - last_flash))
    and is_ending(rhythm, flash, gap, last_flash, left - last_flash)
}

// Whether the first `count` phases are this flash and this gap by turns.
spec fn alternates(phases: [Int], count: Int, flash: Int, gap: Int) -> Bool {
  count <= phases.size and every index in 0..count {
    phases[index] == if index % 2 == 0 { flash } else { gap }
  }
}

proof fn beats_add_up(phases: [Int], beats: Int, flash: Int, gap: Int) {
  require beats >= 0, alternates(phases, 2 * beats, flash, gap)
  claim phases[..2 * beats].sum() == beats * (flash + gap)
  claim mark_time(phases[..2 * beats]) == beats * flash

  if beats > 0 { beats_add_up(phases, beats - 1, flash, gap) }
}

pub proof fn four_lengths_decide(rhythm: Rhythm, phases: [Int]) {
  require rhythm.kind.is_quick(), phases.size == 2 * rhythm.groups[0], phases[0] >= 1

  spec last = phases.size - 2
  claim allows_phases(rhythm, phases)
    == (alternates(phases, last, phases[0], phases[1])
      and is_beat(rhythm, phases[0], phases[1])
      and is_ending(rhythm, phases[0], phases[1], phases[last], phases[last + 1]))

  roles_of_one_group(rhythm.groups)
  if alternates(phases, last, phases[0], phases[1]) {
    beats_add_up(phases, rhythm.groups[0] - 1, phases[0], phases[1])
    prove phases.sum() == phases[..last].sum() + phases[last] + phases[last + 1]
  }
}

proof fn timing_is_within_limits(rhythm: Rhythm, windows: [Window], limits: Limits, phases: [Int]) {
  require rhythm.kind.is_quick(),
    windows.size == 2 * rhythm.groups[0],
    are_limits(rhythm, windows, limits)
  require allows_phases(rhythm, phases), lie_within(phases, windows), phases[0] >= 1
  claim holds(limits.flash, phases[0]) and can_end(rhythm, limits, phases[0], phases[1])
  claim holds(limits.last_flash, phases[phases.size - 2])
    and holds(limits.rest, phases[phases.size - 1])

  four_lengths_decide(rhythm, phases)
}

pub proof fn group_is_mostly_dark(rhythm: Rhythm, phases: [Int]) {
  require rhythm.kind.is_quick(),
    rhythm.groups != [1],
    allows_phases(rhythm, phases),
    phases[0] >= 1
  claim 2 * mark_time(phases) < phases.sum()

  last = phases.size - 2
  four_lengths_decide(rhythm, phases)
  beats_add_up(phases, rhythm.groups[0] - 1, phases[0], phases[1])
  prove phases.sum() == phases[..last].sum() + phases[last] + phases[last + 1]
  prove mark_time(phases) == mark_time(phases[..last]) + phases[last]
}
