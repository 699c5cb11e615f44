// Shares out the cells of a timeline's bar, as one run for each phase.
import ./cycle { Cycle }
import ./refusal { Refusal }
import ./seconds { Millis }

pub type Width = Int where 10 <= it <= 200

pub const usual_width = 60

pub fn read_width(text: Str) -> Width {
  if text.to_int() is some(number) and Width.of(number) is some(width) { return width }

  fail Refusal { message: "a width is a whole number from 10 to 200" }
}

// Each phase is rounded by itself, so that equal phases look equal.
pub fn share(phase: Millis, period: Millis, width: Width) -> Int {
  claim result >= 1  // No phase is too short to see.

  // It's within half a cell of its share of the bar, unless that would hide it. Halves go up.
  claim 2 * (phase * width - result * period) < period
  claim 2 * (result * period - phase * width) <= period or result == 1

  max(1, (phase * width + period / 2) / period)
}

fn leading_shares(cycle: Cycle, width: Width) -> List<Int> {
  claim result.size == cycle.phases.size - 1
  claim every index, size in result { size == share(cycle.phases[index], cycle.period, width) }

  cycle.phases[..cycle.phases.size - 1].map(phase => share(phase, cycle.period, width))
}

// Whether the runs begin with these shares, or give up just enough to leave the last run one cell.
spec fn keeps_shares(sizes: [Int], shares: [Int], width: Int) -> Bool {
  sizes.size == shares.size + 1
    and if shares.sum() < width {
      sizes[..shares.size] == shares
    } else {
      sizes[shares.size] == 1 and every index, size in shares { sizes[index] <= size }
    }
}

// With no width, the bar is as long as its rounded shares make it.
pub fn run_sizes(cycle: Cycle, width: Width?) -> List<Int> {
  // No phase is hidden.
  claim if succeeds {
    result.size == cycle.phases.size and every size in result { size >= 1 }
  }

  // A width is met exactly, and is only refused if no bar could show every phase.
  claim if width is some(exact) {
    if exact < cycle.phases.size { fails } else { succeeds and result.sum() == exact }
  }

  // Each phase but the last gets its share, unless that leaves no cell for the last.
  claim if succeeds and width is some(exact) {
    keeps_shares(result, leading_shares(cycle, exact), exact)
  }

  claim if width is none {
    succeeds and every index, size in result {
      size == share(cycle.phases[index], cycle.period, usual_width)
    }
  }

  if width is some(exact) { return fill(cycle, exact) }
  cycle.phases.map(phase => share(phase, cycle.period, usual_width))
}

// Each phase but the last gets its share, and the last takes the cells that are left.
fn fill(cycle: Cycle, width: Width) -> List<Int> {
  count = cycle.phases.size
  if count > width {
    fail Refusal {
      message: "this light has {count} phases, and each needs a cell, so --width has to be at least {count}",
    }
  }

  var sizes = leading_shares(cycle, width)
  spec shares = sizes

  // Shares that were rounded up mustn't crowd out the last phase.
  while sizes.sum() >= width {
    invariant every at, size in sizes { 1 <= size <= shares[at] }
    invariant if shares.sum() < width { sizes == shares } else { sizes.sum() >= width - 1 }

    index = furthest_over_share(cycle, width, sizes) else panic("there's a cell for every phase")
    sizes[index] -= 1
  }

  sizes.push(width - sizes.sum())
  sizes
}

// Finds the run that can best spare a cell, and the latest if they tie. A run of one can't.
fn furthest_over_share(cycle: Cycle, width: Width, sizes: [Int]) -> Int? {
  claim if result is some(found) { 0 <= found < sizes.size and sizes[found] > 1 }
  claim if result is none { sizes.sum() <= sizes.size }

  List
    .filled_by(sizes.size, index => index)
    .filter(index => sizes[index] > 1)
    .max_by(index => (sizes[index] * cycle.period - cycle.phases[index] * width, index))
}
