// Shares out the cells of a timeline's bar, as one run for each phase.
import ./cycle { Cycle }
import ./refusal { Refusal }
import ./seconds { Millis }

pub type Width = Int where 10 <= it <= 200

pub const usual_width = 60

pub fn read_width(text: Str) -> Width {
  if text.to_int() is some(number) and Width.of(number) is some(width) { return width }

  fail Refusal { message: "a width is a whole number from 10 to 200" }
}

// Each phase is rounded by itself, so that equal phases look equal.
pub fn share(phase: Millis, period: Millis, width: Width) -> Int {
  claim result >= 1  // No phase is too short to see.

  // It's within half a cell of its share of the bar, unless that would hide it.
  claim 2 * (phase * width - result * period) <= period
  claim 2 * (result * period - phase * width) <= period or result == 1

  max(1, (phase * width + period / 2) / period)
}

// With no width, the bar is as long as its rounded shares make it.
pub fn run_sizes(cycle: Cycle, width: Width?) -> List<Int> {
  claim if succeeds { result.size == cycle.phases.size }
  claim if width is none {
    succeeds and every index, size in result {
      size == share(cycle.phases[index], cycle.period, usual_width)
    }
  }

  if width is some(exact) { return fill(cycle, exact) }
  cycle.phases.map(phase => share(phase, cycle.period, usual_width))
}

// Each phase but the last gets its share, and the last takes the cells that are left.
fn fill(cycle: Cycle, width: Width) -> List<Int> {
  count = cycle.phases.size
  if count > width {
    fail Refusal {
      message: "this light has {count} phases, and each needs a cell, so --width has to be at least {count}",
    }
  }

  var sizes = cycle.phases[..count - 1].map(phase => share(phase, cycle.period, width))

  // Shares that were rounded up mustn't crowd out the last phase.
  while sizes.sum() >= width {
    index = furthest_over_share(cycle, width, sizes) else panic("there's a cell for every phase")
    sizes[index] -= 1
  }

  sizes.push(width - sizes.sum())
  sizes
}

// Finds the run that can best spare a cell, and the latest if they tie. A run of one can't.
fn furthest_over_share(cycle: Cycle, width: Width, sizes: [Int]) -> Int? {
  List
    .filled_by(sizes.size, index => index)
    .filter(index => sizes[index] > 1)
    .max_by(index => (sizes[index] * cycle.period - cycle.phases[index] * width, index))
}
