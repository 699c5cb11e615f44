import ./lights { ShortMillis, cycle_from }

fn sizes_of(phases: [Millis], width: Width) -> List<Int> {
  run_sizes(cycle_from(true, phases), width)
}

test "a phase of under half a cell still gets one" {
  expect sizes_of([500, 29_500], 10) == [1, 9]
  expect sizes_of([29_500, 500], 10) == [9, 1]
}

test "the runs furthest over their shares make room for the last phase" {
  // The shares are 1.5, 1.6, 1.8, 1.6, 1.7 and 1.8 cells.
  expect sizes_of([1500, 1600, 1800, 1600, 1700, 1800], 10) == [1, 2, 2, 2, 2, 1]

  // Of those that tie, the latest gives way.
  expect sizes_of([1500, 1500, 1500, 1500, 1500, 1500, 1500, 2500], 13) == [2, 2, 2, 2, 2, 1, 1, 1]

  // A run of one has nothing to spare.
  expect sizes_of([10, 2000, 10, 2000, 10, 2000, 10, 3960], 10) == [1, 2, 1, 2, 1, 1, 1, 1]
}

test "plain rounding is followed wherever it hides no phase" (
  pairs: List<(ShortMillis, ShortMillis)>,
  first: (ShortMillis, ShortMillis),
  width: Width,
) {
  var phases: List<Millis> = [first.0, first.1]
  for (mark, gap) in pairs { phases.extend([mark, gap]) }
  if phases.size > width {
    expect sizes_of(phases, width) fails Refusal { .. }
    return
  }

  // A cell counts if the phase reaches its middle.
  period = phases.sum()
  middles = List.filled_by(width, cell => (2 * cell + 1) * period)
  var plain =
    phases[..phases.size - 1].map(phase => middles.count(middle => middle <= 2 * phase * width))
  plain.push(width - plain.sum())

  sizes = sizes_of(phases, width)
  expect sizes.size == phases.size and sizes.sum() == width and sizes.all(size => size >= 1)
  if plain.all(size => size >= 1) { expect sizes == plain }
}
