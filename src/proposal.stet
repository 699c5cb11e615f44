// Rules of thumb that propose a kind and groups for one measured cycle.
import ./label { Groups, GroupSize, Kind }
import ./seconds { Tolerance }

// A long flash lasts 2 s, which may be timed a little short.
const likely_long_flash = 1850

// A rhythm whose period is still to be chosen.
pub data Shape { kind: Kind, groups: Groups }

// The shapes to try in turn. If two of the cycle's lengths may or may not be equal, `usual` takes
// them one way and `rival` the other.
pub data Proposal { usual: List<Shape>, rival: List<Shape> = [] }

// Two lengths that are neighbors when sorted.
data Step { below: Int, above: Int }

fn Step.exceeds(self, tolerance: Tolerance) -> Bool { @above - @below > tolerance }

fn Step.is_likely_real(self) -> Bool { 2 * @above >= 3 * @below }

// The likeliest comes first.
pub fn for_cycle(phases: [Int], starts_lit: Bool, tolerance: Tolerance) -> List<Proposal> {
  lit_index = if starts_lit { 0 } else { 1 }
  lit = phases.chunks(2).map(pair => pair[lit_index])
  dark = phases.chunks(2).map(pair => pair[1 - lit_index])
  families = likely_kinds(lit, dark)
  if lit.size == 1 {
    halves = Step { below: min(lit[0], dark[0]), above: max(lit[0], dark[0]) }
    return [for_single(families.flat_map(kinds => kinds), halves, tolerance)]
  }

  families.filter_map(kinds => {
    groups = try find_groups(if kinds.has(:occulting) { lit } else { dark }, tolerance)
    Proposal { usual: shapes(kinds, groups) }
  })
}

// The kinds whose marks are lit, and the one whose marks are dark. The likelier come first.
fn likely_kinds(lit: [Int], dark: [Int]) -> List<List<Kind>> {
  var flashing: List<Kind> = [:flashing]
  if lit.all(length => length >= likely_long_flash) { flashing.insert(0, :long_flashing) }
  if lit.sum() > dark.sum() { [[:occulting], flashing] } else { [flashing, [:occulting]] }
}

fn shapes(kinds: [Kind], groups: [GroupSize]) -> List<Shape> {
  kinds.map(kind => Shape { kind, groups })
}

fn for_single(kinds: [Kind], halves: Step, tolerance: Tolerance) -> Proposal {
  equal = shapes([:isophase], [1])
  unequal = shapes(kinds, [1])
  if not halves.exceeds(tolerance) {
    // However wide the tolerance is, halves that differ by more than 2 to 3 don't look equal.
    look_equal = 2 * halves.above <= 3 * halves.below
    Proposal { usual: if look_equal { equal + unequal } else { unequal } }
  } else if halves.is_likely_real() {
    Proposal { usual: unequal, rival: equal }
  } else {
    Proposal { usual: equal, rival: unequal }
  }
}

// Counts the marks between long spaces. A space is the time from one mark to the next.
fn find_groups(spaces: [Int], tolerance: Tolerance) -> Groups? {
  if spaces.size == 1 { return [1] }

  gap = try longest_gap(spaces, tolerance)
  longest = try spaces.max()

  // The period ends with the longest space. In a near tie, charts put the larger group first.
  var candidates = List<Groups>()
  for rest, space in spaces {
    if space <= gap or space < longest - tolerance { continue }
    in_order = spaces[rest + 1..] + spaces[..rest]
    candidates.push(
      in_order.split_where(other => other > gap).map(gaps => GroupSize(gaps.size + 1))
    )
  }

  candidates.max()
}

// Finds where the sorted spaces step up from gaps to pauses. That's the first step of 2.5 times or
// more, or else the steepest.
fn longest_gap(spaces: [Int], tolerance: Tolerance) -> Int? {
  var lengths = spaces.sorted()
  lengths.dedup()
  steps = List
    .filled_by(lengths.size - 1, index => (lengths[index], lengths[index + 1]))
    .filter(((below, _)) => below - lengths[0] <= 2 * tolerance)
  (gap, _) = try steps.min_by(((below, above)) => -min(F64(above) / F64(below), 2.5))
  gap
}
