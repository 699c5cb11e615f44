// Rules of thumb that propose a kind and groups for one measured cycle.
import ./label { Groups, GroupSize, Kind }
import ./seconds { Tolerance }

// A long flash lasts 2 s, which may be timed a little short.
const likely_long_flash = 1850

// A rhythm whose period is still to be chosen.
pub data Shape { kind: Kind, groups: Groups }

// The likeliest comes first.
pub fn shapes(phases: [Int], starts_lit: Bool, tolerance: Tolerance) -> List<Shape> {
  lit_index = if starts_lit { 0 } else { 1 }
  lit = phases.chunks(2).map(pair => pair[lit_index])
  dark = phases.chunks(2).map(pair => pair[1 - lit_index])
  likely_kinds(lit, dark).filter_map(kind => {
    Shape { kind, groups: try find_groups(if kind is :occulting { lit } else { dark }, tolerance) }
  })
}

fn likely_kinds(lit: [Int], dark: [Int]) -> List<Kind> {
  var kinds: List<Kind> = [:flashing]
  if lit.all(length => length >= likely_long_flash) { kinds.insert(0, :long_flashing) }
  kinds.insert(if lit.sum() > dark.sum() { 0 } else { kinds.size }, :occulting)

  // However wide the tolerance is, halves that differ by more than 2 to 3 don't look equal.
  if lit.size == 1 and 2 * max(lit[0], dark[0]) <= 3 * min(lit[0], dark[0]) {
    kinds.insert(0, :isophase)
  }

  kinds
}

// Counts the marks between long spaces. A space is the time from one mark to the next.
fn find_groups(spaces: [Int], tolerance: Tolerance) -> Groups? {
  if spaces.size == 1 { return [1] }

  gap = try longest_gap(spaces, tolerance)
  longest = try spaces.max()

  // The period ends with the longest space. In a near tie, charts put the larger group first.
  var candidates = List<Groups>()
  for rest, space in spaces {
    if space <= gap or space < longest - tolerance { continue }
    in_order = spaces[rest + 1..] + spaces[..rest]
    candidates.push(
      in_order.split_where(other => other > gap).map(gaps => GroupSize(gaps.size + 1))
    )
  }

  candidates.max()
}

// Finds where the sorted spaces step up from gaps to pauses. That's the first step of 2.5 times or
// more, or else the steepest.
fn longest_gap(spaces: [Int], tolerance: Tolerance) -> Int? {
  var lengths = spaces.sorted()
  lengths.dedup()
  steps = List
    .filled_by(lengths.size - 1, index => (lengths[index], lengths[index + 1]))
    .filter(((below, _)) => below - lengths[0] <= 2 * tolerance)
  (gap, _) = try steps.min_by(((below, above)) => -min(F64(above) / F64(below), 2.5))
  gap
}
