// Rules of thumb that propose a kind and groups for one measured cycle.
import ./label { Groups, GroupSize, Kind }
import ./seconds { Tolerance }

// A long flash lasts 2 s, which may be timed a little short.
const likely_long_flash = 1850

// A step of this many times or more is plainly from a gap to a pause. The step from a pause to the
// rest is often steeper still, and without this limit it would win, and run the groups together.
// It's a rule of thumb: a usual pause lasts three gaps, and this leaves room for rough timing.
const plain_step = 2.5

// A rhythm whose period is still to be chosen.
pub data Shape { kind: Kind, groups: Groups } where not kind.is_quick()

// The shapes to try in turn. If two of the cycle's lengths may or may not be equal, `usual` takes
// them one way and `rival` the other.
pub data Proposal { usual: List<Shape>, rival: Rival? }

// The second candidate's shapes, and whether its label is written before the usual one.
pub data Rival { shapes: List<Shape>, is_first: Bool }

// Two lengths that are neighbors when sorted.
data Step { below: Int, above: Int }

// How a candidate takes a step's two lengths.
type Way = equal | unequal

fn Step.exceeds(self, tolerance: Tolerance) -> Bool { @above - @below > tolerance }

fn Step.is_likely_real(self) -> Bool { 2 * @above >= 3 * @below }

// The candidate that takes the lengths as unequal comes first if the step is likely real.
fn Step.rival(self, way: Way, take tried: List<Shape>) -> Rival {
  Rival { shapes: tried, is_first: (way is :unequal) == @is_likely_real() }
}

// A rival's way to group the marks. `gap` is its longest gap, and `step` is the one in doubt.
data Regrouping { gap: Int, step: Step, way: Way }

// The kind of a light that has just these two phases.
pub spec fn kind_of(first: Int, second: Int, starts_lit: Bool) -> Kind {
  if first == second { return :isophase }
  if (first < second) == starts_lit { :flashing } else { :occulting }
}

pub spec fn has_single_shape(tried: [Shape], kind: Kind) -> Bool {
  any shape in tried { shape.kind == kind and shape.groups == [1] }
}

pub spec fn has_no_iso(tried: [Shape]) -> Bool {
  every shape in tried { shape.kind is not :isophase }
}

pub spec fn rival_shapes(rival: Rival?) -> [Shape] {
  if rival is some(other) { other.shapes } else { [] }
}

// The likeliest comes first.
pub fn for_cycle(phases: [Int], starts_lit: Bool, tolerance: Tolerance) -> List<Proposal> {
  claim if phases is [first, second] and first >= 1 and second >= 1 {
    kind = kind_of(first, second, starts_lit)
    result is [proposed]
      and (has_single_shape(proposed.usual, kind)
        or has_single_shape(rival_shapes(proposed.rival), kind))
      and (every shape in proposed.usual { shape.groups == [1] })
      and every shape in rival_shapes(proposed.rival) { shape.groups == [1] }
  }

  // Halves that differ get a candidate that doesn't call them equal, and only two phases make an
  // Iso.
  claim if phases is [first, second] and (first - second).abs() > tolerance {
    kind = kind_of(first, second, starts_lit)
    result is [proposed] and any tried in [proposed.usual, rival_shapes(proposed.rival)] {
      has_single_shape(tried, kind) and has_no_iso(tried)
    }
  }

  claim if phases.size > 2 {
    every proposed in result {
      has_no_iso(proposed.usual) and has_no_iso(rival_shapes(proposed.rival))
    }
  }

  (lit, dark) = lit_and_dark(phases, starts_lit)
  families = likely_kinds(lit, dark)
  if lit.size == 1 {
    return [for_single(families[0] + families[1], halves_of(lit, dark), tolerance)]
  }

  families.filter_map(kinds => for_groups(kinds, spaces_of(kinds, lit, dark), tolerance))
}

// The rival of a shape that's known to fit. An Iso gets none here, since its proposal has already
// tried the unequal label with the measured period.
pub fn rival_of(found: Shape, phases: [Int], starts_lit: Bool, tolerance: Tolerance) -> Rival? {
  claim has_no_iso(rival_shapes(result)) or (found.kind is not :isophase and found.groups == [1])

  if found.kind is :isophase { return none }

  (lit, dark) = lit_and_dark(phases, starts_lit)
  if found.groups == [1] { return iso_as_rival(halves_of(lit, dark), tolerance) }

  kinds = likely_kinds(lit, dark)
    .flat_map(family => family)
    .filter(kind => (kind is :occulting) == (found.kind is :occulting))
  spaces = spaces_of(kinds, lit, dark)
  gap = spaces.sorted()[spaces.size - found.groups.size - 1]
  other = try regroup(gap, possible_steps(spaces, tolerance), tolerance)
  other.step.rival(other.way, in_both_orders(other.gap, kinds, spaces, tolerance))
}

// Each kind that could have these groups, the likeliest first.
pub fn with_groups(groups: Groups, phases: [Int], starts_lit: Bool) -> List<Shape> {
  claim every shape in result { shape.groups == groups and shape.kind is not :isophase }
  claim result.any(shape => shape.kind is :flashing)
    and result.any(shape => shape.kind is :occulting)

  (lit, dark) = lit_and_dark(phases, starts_lit)
  likely_kinds(lit, dark).flat_map(kinds => shapes(kinds, groups))
}

fn lit_and_dark(phases: [Int], starts_lit: Bool) -> (List<Int>, List<Int>) {
  claim if phases is [first, second] {
    result.0 == [if starts_lit { first } else { second }]
      and result.1 == [if starts_lit { second } else { first }]
  }

  claim if phases.size > 2 { result.0.size > 1 }

  prove if phases.size == 2 { phases.chunks(2).remaining() == [phases] }
  lit_index = if starts_lit { 0 } else { 1 }
  (phases.chunks(2).map(pair => pair[lit_index]), phases.chunks(2).map(pair => pair[1 - lit_index]))
}

fn halves_of(lit: [Int], dark: [Int]) -> Step {
  Step { below: min(lit[0], dark[0]), above: max(lit[0], dark[0]) }
}

// A space is the time from one mark to the next.
fn spaces_of(kinds: [Kind], lit: [Int], dark: [Int]) -> [Int] {
  if kinds.has(:occulting) { lit } else { dark }
}

// The kinds whose marks are lit, and the one whose marks are dark. The likelier come first.
fn likely_kinds(lit: [Int], dark: [Int]) -> List<List<Kind>> {
  claim result is [one, other] and (one + other).has(:flashing) and (one + other).has(:occulting)
  claim every kinds in result { not kinds.has(:isophase) }

  var flashing: List<Kind> = [:flashing]
  if lit.all(length => length >= likely_long_flash) { flashing.insert(0, :long_flashing) }
  if lit.sum() > dark.sum() { [[:occulting], flashing] } else { [flashing, [:occulting]] }
}

fn shapes(kinds: [Kind], groups: [GroupSize]) -> List<Shape> {
  kinds.map(kind => Shape { kind, groups })
}

fn for_single(kinds: [Kind], halves: Step, tolerance: Tolerance) -> Proposal {
  claim every kind in kinds {
    has_single_shape(result.usual, kind) or has_single_shape(rival_shapes(result.rival), kind)
  }

  claim if halves.above == halves.below and halves.below >= 0 {
    has_single_shape(result.usual, :isophase)
  }

  equal = shapes([:isophase], [1])
  unequal = shapes(kinds, [1])
  prove equal[0].kind is :isophase and has_single_shape(equal + unequal, :isophase)
  prove every index, kind in kinds {
    unequal[index].kind == kind and has_single_shape(unequal, kind)
  }

  prove every kind in kinds { has_single_shape(equal + unequal, kind) }
  iso = iso_as_rival(halves, tolerance) else {
    // However wide the tolerance is, halves that differ by more than 2 to 3 don't look equal.
    look_equal = 2 * halves.above <= 3 * halves.below
    return Proposal { usual: if look_equal { equal + unequal } else { unequal }, rival: none }
  }

  // Halves that are nearly equal are usually an Iso's.
  if halves.is_likely_real() {
    Proposal { usual: unequal, rival: iso }
  } else {
    Proposal { usual: equal, rival: halves.rival(:unequal, unequal) }
  }
}

fn iso_as_rival(halves: Step, tolerance: Tolerance) -> Rival? {
  if halves.exceeds(tolerance) { halves.rival(:equal, shapes([:isophase], [1])) } else { none }
}

fn for_groups(kinds: [Kind], spaces: [Int], tolerance: Tolerance) -> Proposal? {
  claim if result is some(proposed) and not kinds.has(:isophase) {
    has_no_iso(proposed.usual) and has_no_iso(rival_shapes(proposed.rival))
  }

  steps = possible_steps(spaces, tolerance)
  gap = try longest_gap(steps)
  other = regroup(gap, steps, tolerance)
    else return Proposal { usual: in_chart_order(gap, kinds, spaces, tolerance), rival: none }

  equal = in_chart_order(max(gap, other.gap), kinds, spaces, tolerance)
  unequal = in_both_orders(min(gap, other.gap), kinds, spaces, tolerance)
  if other.way is :equal {
    Proposal { usual: unequal, rival: other.step.rival(:equal, equal) }
  } else {
    Proposal { usual: equal, rival: other.step.rival(:unequal, unequal) }
  }
}

// If groups whose longest gap is `gap` take two lengths one way that differ by more than the
// tolerance, this takes them the other.
fn regroup(gap: Int, steps: [Step], tolerance: Tolerance) -> Regrouping? {
  // Gaps that could be equal span twice the tolerance at most, so only one step can exceed it.
  step = try steps.first_where(other => other.below <= gap and other.exceeds(tolerance))
  if step.below < gap { return Regrouping { gap: step.below, step, way: :unequal } }

  wider_gap = try longest_gap(steps.filter(other => other.below > gap))
  Regrouping { gap: wider_gap, step, way: :equal }
}

// The groups that are split at each space longer than `gap`.
fn in_chart_order(gap: Int, kinds: [Kind], spaces: [Int], tolerance: Tolerance) -> List<Shape> {
  claim every shape in result { kinds.has(shape.kind) }

  shapes(kinds, find_groups(spaces, gap, tolerance))
}

// If the order that charts prefer doesn't fit, the one that ends with the very longest space may.
fn in_both_orders(gap: Int, kinds: [Kind], spaces: [Int], tolerance: Tolerance) -> List<Shape> {
  claim every shape in result { kinds.has(shape.kind) }

  in_chart_order(gap, kinds, spaces, tolerance) + shapes(kinds, find_groups(spaces, gap, 0))
}

// Counts the marks between the spaces that are longer than `gap`.
fn find_groups(spaces: [Int], gap: Int, near_tie: Int) -> Groups {
  longest = spaces.max() else panic("a cycle has a space")

  // The period ends with the longest space. In a near tie, charts put the larger group first.
  var candidates = List<Groups>()
  for rest, space in spaces {
    if space <= gap or space < longest - near_tie { continue }
    in_order = spaces[rest + 1..] + spaces[..rest]
    candidates.push(
      in_order.split_where(other => other > gap).map(gaps => GroupSize(gaps.size + 1))
    )
  }

  candidates.max() else panic("a gap is below a step")
}

// Where the sorted spaces could step up from gaps to pauses.
fn possible_steps(spaces: [Int], tolerance: Tolerance) -> List<Step> {
  var lengths = spaces.sorted()
  lengths.dedup()
  List
    .filled_by(lengths.size - 1, index => Step { below: lengths[index], above: lengths[index + 1] })
    .filter(step => step.below - lengths[0] <= 2 * tolerance)
}

// Gaps most likely end at the first plain step, or else at the steepest.
fn longest_gap(steps: [Step]) -> Int? {
  steps.min_by(step => -min(F64(step.above) / F64(step.below), plain_step))?.below
}
