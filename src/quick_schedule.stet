// Lays out a quick light. Each supplied length pins a phase down, and a search finds the others.
part of schedule

fn lay_out_quick(rhythm: Rhythm, lengths: Lengths) -> Cycle {
  proved require rhythm.kind.is_quick(), has_quick_counts(Lengths { ..lengths, gaps: [] }, rhythm)
  claim if succeeds { has_lengths(result, rhythm, lengths) }
  claim every wanted: Cycle {
    if has_quick_counts(lengths, rhythm) and has_lengths(wanted, rhythm, lengths) { succeeds }
  }

  claim every wanted: Cycle {
    if allows(rhythm, wanted) and spells_out(lengths, wanted) {
      succeeds and (result == wanted or (rhythm.period is none and lengths.gaps.size == 0))
    }
  }

  count = rhythm.groups[0]
  if lengths.gaps.size > 1 and not (count - 1 <= lengths.gaps.size <= count) {
    fail wrong_gap_count(rhythm, lengths.gaps.size)
  }

  windows = supplied_windows(rhythm, lengths)
  prove every cycle: Cycle {
    if allows(rhythm, cycle) {
      has_lengths(cycle, rhythm, lengths) == lie_within(cycle.phases, windows)
    }
  } by {
    windows_hold_lengths(rhythm, lengths, windows, cycle)
  }

  phases = quick_timing.solve(rhythm, windows) else fail why_impossible(rhythm, lengths, windows)
  found = cycle_of(true, phases)
  proof spelled_out_timing_is_alone(rhythm, lengths, found)
  found
}

fn supplied_windows(rhythm: Rhythm, lengths: Lengths) -> List<Window> {
  claim pin_down(result, rhythm, lengths)

  List.filled_by(2 * rhythm.groups[0], phase => {
    length = supplied_length(rhythm, lengths, phase)
    Window { shortest: length else 1, longest: length else max_millis }
  })
}

fn supplied_length(rhythm: Rhythm, lengths: Lengths, phase: Size) -> Millis? {
  index = phase / 2
  is_last = index == rhythm.groups[0] - 1
  if phase % 2 == 1 {
    lengths.gaps.get(if lengths.gaps.size == 1 and not is_last { 0 } else { index })
  } else if lengths.flashes.size == rhythm.groups[0] {
    lengths.flashes.get(index)
  } else {
    lengths.flashes.get(if rhythm.ends_long and is_last { 1 } else { 0 })
  }
}

// Finds the fault in a timing with stand-ins for the missing lengths. They make a good beat if they
// can, so that it's the supplied lengths or the period that get the blame.
fn why_impossible(rhythm: Rhythm, lengths: Lengths, windows: [Window]) -> Refusal {
  pace = rhythm.kind.pace()
  continuous = Rhythm { kind: rhythm.kind, groups: [1], period: none }
  beat: List<Int> =
    quick_timing.solve(continuous, windows[..2]) else [pace.usual_flash, pace.usual_gap]
  phases: List<Millis> = List.filled_by(windows.size, phase => {
    is_long = rhythm.ends_long and phase == windows.size - 2
    supplied_length(rhythm, lengths, phase)
      else if is_long { shortest_long_flash } else { beat[phase % 2] }
  })

  period =
    rhythm.period else Millis.of(phases.sum()) else return refuse(rhythm, Fault.off_beat.message)
  if lengths.gaps.size == rhythm.groups[0] and phases.sum() != period {
    if lengths.missing(rhythm).is_empty() { return wrong_total(rhythm, phases.sum()) }
    return refuse(rhythm, "no flashes that it allows fill the period with these gaps")
  }

  cycle = Cycle.close(true, phases[..phases.size - 1], period) else return no_room(rhythm)
  fault = rhythm.fault(cycle.phases) else panic("the search misses no timing")
  refuse(rhythm, fault.message)
}
