// Shares out the cells of a timeline's bar, as one run for each phase.
import ./cycle { Cycle }
import ./seconds { Millis }

pub const usual_width = 60

// Each phase is rounded by itself, so that equal phases look equal.
pub fn share(phase: Millis, period: Millis, width: Int) -> Int {
  require width >= 1
  claim result >= 1  // No phase is too short to see.

  // It's within half a cell of its share of the bar, unless that would hide it.
  claim 2 * (phase * width - result * period) <= period
  claim 2 * (result * period - phase * width) <= period or result == 1

  max(1, (phase * width + period / 2) / period)
}

pub fn run_sizes(cycle: Cycle) -> List<Int> {
  claim result.size == cycle.phases.size
  claim every index, size in result {
    size == share(cycle.phases[index], cycle.period, usual_width)
  }

  cycle.phases.map(phase => share(phase, cycle.period, usual_width))
}
