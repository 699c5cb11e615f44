import random
import ./cycle { Cycle }
import ./guessing { Excess, Hundredths, Leeway, Slip, codes_for }
import ./identification { ordinary_rhythms }
import ./label { GroupSize, Groups, Kind }
import ./lights { cycle_from, even_timing }
import ./seconds { Millis }
import ./stopwatch { rough_watch, watch }

// A single light's halves.

test "halves that differ by more than the tolerance get each label that fits" {
  expect codes_for("on 0.3 off 0.7") == ["Q", "VQ", "Fl.1s", "Iso.1s"]
  expect codes_for("on 2.25 off 2.75") == ["Iso.5s", "LFl.5s"]
  expect codes_for("on 1.874 off 2.125") == ["Iso.4s", "Fl.4s"]
}

test "the equal label is offered even if it only fits at another period" {
  expect codes_for("off 1.58 on 1.1 off 1.58 on 1.5 off 1.58") == ["Iso.2.68s", "Fl.3s"]
  expect codes_for("on 1.5 off 0.6 on 1.5 off 1.1 on 1.5 off 2.2 ".repeat(3))
    == ["Fl(2+1)8.5s", "Fl(3)8s"]
}

test "a single light gets each label that its halves allow, the likelier first" (
  shorter: Hundredths,
  excess: Excess,
  leeway: Leeway,
  is_mostly_lit: Bool,
  start: u16,
) {
  longer = shorter + excess
  light = cycle_from(not is_mostly_lit, [10 * shorter, 10 * longer])
  kinds = ordinary_rhythms(watch(light, start, 3 * light.period), 10 * leeway)
    .map(found => if found.kind is :long_flashing { Kind.flashing } else { found.kind })

  unequal: Kind = if is_mostly_lit { :occulting } else { :flashing }
  expected: List<Kind> = if excess <= leeway {
    if 2 * longer <= 3 * shorter { [:isophase] } else { [unequal] }
  } else if excess > 2 * leeway {
    [unequal]
  } else if 2 * longer >= 3 * shorter {
    [unequal, :isophase]
  } else {
    [:isophase, unequal]
  }

  expect kinds == expected
}

type Percent = Int where 0 <= it <= 100

test "a roughly timed single light is labeled by its midway halves" (
  shorter: Hundredths,
  leeway: Leeway,
  roughness: Percent,
  is_mostly_lit: Bool,
  start: u16,
  seed: u32,
) {
  tolerance = 10 * leeway
  short = 10 * shorter
  spread = min(tolerance, short - 1) * roughness / 100
  unequal: Kind = if is_mostly_lit { :occulting } else { :flashing }

  // These are the differences at which the answer changes. Even ones let Iso have the same period.
  for edge in [tolerance, 2 * (tolerance - spread), short / 4 * 2] {
    for excess in max(edge - 2, 0)..=edge + 2 by 2 {
      long = short + excess
      light = cycle_from(not is_mostly_lit, [short, long])
      kinds = ordinary_rhythms(rough_watch(light, start, spread, seed), tolerance)
        .map(found => if found.kind is :long_flashing { Kind.flashing } else { found.kind })

      expected: List<Kind> = if excess > 2 * (tolerance - spread) {
        [unequal]
      } else if excess <= tolerance {
        if 2 * long <= 3 * short { [:isophase] } else { [unequal] }
      } else if 2 * long >= 3 * short {
        [unequal, :isophase]
      } else {
        [:isophase, unequal]
      }

      expect kinds == expected
    }
  }
}

type Spread = Int where 0 <= it <= 25

test "halves that differ are also called equal, if Iso fits at any period" (
  shorter: Hundredths,
  spreads: [Spread; 2],
  starts_lit: Bool,
) {
  for excess in 260..=500 by 20 {
    // Each half is timed once too short and once too long, and the ends say nothing.
    short = 10 * shorter + 100
    long = short + excess
    (one, other) = (10 * spreads[0], 10 * spreads[1])
    seen = Observation {
      starts_lit,
      readings: [1, short - one, long - other, short + one, long + other, 1],
    }

    can_be_even = List.filled_by(excess + 500, step => 2 * (short - 250 + step)).any(period => {
      fitting.best_fit(Rhythm { kind: :isophase, groups: [1], period }, seen, 250) is not none
    })

    found = ordinary_rhythms(seen, 250)
    if found[0].groups == [1] {
      expect found.any(beat => beat.kind is :isophase) == can_be_even
    }
  }
}

// The gaps of a light with groups.

test "gaps that differ by more than the tolerance get each label that fits" {
  expect codes_for("on 0.5 off 0.9 on 0.4 off 1.2 on 0.6 off 6.5") == ["Fl(3)10s", "Fl(2+1)10s"]
  expect codes_for("on 0.2 off 0.2 on 0.2 off 0.6 on 0.2 off 4.6") == ["Fl(2+1)6s", "Fl(3)6s"]

  // Here the steepest step is from 1 to 1.4, and it's still under 1.5 times.
  expect codes_for("on 0.6 off 1 on 0.6 off 1.4 on 0.6 off 1.8") == ["Fl(3)6s", "Fl(2+1)6s"]
}

test "only gaps that are neighbors by length are compared" {
  expect codes_for("on 0.5 off 0.8 on 0.5 off 1.2 on 0.5 off 1 on 0.5 off 5") == ["Fl(4)10s"]
}

test "a split group is written in the order that fits" {
  first = "on 0.9 off 0.7 on 0.85 off 1.5 on 0.15 off 0.95"
  expect codes_for("{first} on 0.85 off 0.55 on 1.05 off 1.2 on 0.3 off 1.3") == ["Fl(1+2)5s"]
}

test "when the pause and the rest tie, the larger group comes first" {
  expect codes_for("on 1 off 3.1 on 1 off 1 on 1 off 3.2")[0] == "Fl(2+1)10s"
}

test "a split group is offered even if it only fits at another period" {
  expect codes_for(
    "on 2.15 off 0.75 on 2.1 off 0.85 on 2.05 off 3.55 on 2.15 off 0.75 on 2.15 off 1.25"
  ) == ["Fl(3)11.5s", "Fl(2+1)11.233s"]
}

test "a label that stands in for repeated groups gets its split group too" {
  first = "on 1.95 off 1.35 on 1.95 off 3.85 on 2.15 off 1.1 on 2.05 off 1.25 on 1.95 off 1.6"
  second = "on 1.9 off 1.15 on 2 off 3.9 on 2 off 1.2 on 1.95 off 1.3 on 2 off 1.5"
  expect codes_for("{first} {second} on 2.05 off 1.2 on 2 off 3.9 on 2.15")
    == ["Fl(5)18.5s", "Fl(3+2)18.5s"]
}

const composites: List<Groups> = [[2, 1], [1, 2], [3, 1], [2, 2], [2, 1, 1], [3, 2, 1]]

// Its period is 30 s, so the space that ends it is far longer than the others.
fn composite(is_occulting: Bool, groups: Groups, gap: Millis, pause: Millis) -> (Rhythm, Cycle) {
  beat = Rhythm { kind: if is_occulting { :occulting } else { :flashing }, groups, period: 30_000 }
  (beat, even_timing(beat, 500, gap, pause))
}

test "gaps of two lengths get each grouping that fits, the likelier first" (
  gap: Hundredths,
  excess: Excess,
  leeway: Leeway,
  is_occulting: Bool,
  start: u16,
) {
  tolerance = 10 * leeway
  pause = gap + leeway + 1 + excess
  for groups in composites {
    (unequal, light) = composite(is_occulting, groups, 10 * gap, 10 * pause)
    equal = Rhythm { ..unequal, groups: [groups.sum()] }
    seen = watch(light, start, 3 * light.period)
    expected = (if 2 * pause >= 3 * gap { [unequal, equal] } else { [equal, unequal] }).filter(
      beat => fitting.best_fit(beat, seen, tolerance) is not none
    )
    if not expected.is_empty() { expect ordinary_rhythms(seen, tolerance) == expected }
  }
}

test "roughly timed gaps are grouped by their midway lengths" (
  length: Hundredths,
  leeway: Leeway,
  roughness: Percent,
  is_occulting: Bool,
  start: u16,
  seed: u32,
) {
  tolerance = 10 * leeway
  gap = 10 * length
  spread = min(tolerance, min(gap, 500) - 1) * roughness / 100
  for groups in composites {
    for pause in [gap + tolerance, gap + tolerance + 1, 3 * gap / 2 - 1, 3 * gap / 2] {
      (unequal, light) = composite(is_occulting, groups, gap, pause)
      equal = Rhythm { ..unequal, groups: [groups.sum()] }
      seen = rough_watch(light, start, spread, seed)
      found = ordinary_rhythms(seen, tolerance)
      expected = (if 2 * pause >= 3 * gap { [unequal, equal] } else { [equal, unequal] }).filter(
        beat => fitting.best_fit(beat, seen, tolerance) is not none
      )

      if expected.is_empty() { continue }
      if pause - gap > tolerance {
        expect found == expected
      } else if expected.has(equal) {
        expect found.size == 1 and expected.has(found[0])
      }
    }
  }
}

test "a roughly timed composite light is offered its groups, and no longer cycle" (
  gap: Hundredths,
  excess: Excess,
  is_occulting: Bool,
  start: u16,
  slips: [Slip; 7],
) {
  // However the readings slip, a pause stays more than the tolerance longer than a gap.
  pause = max(rhythm.shortest_pause(10 * gap), 10 * gap + 331) + 10 * excess
  for groups in composites {
    (beat, light) = composite(is_occulting, groups, 10 * gap, pause)
    var seen = watch(light, start, 3 * light.period)
    for index, edit reading in seen.readings { reading = max(1, reading + slips[index % 7]) }
    found = ordinary_rhythms(seen, 250)
    expect found.any(other => other.kind == beat.kind and other.groups == groups)
    expect found.all(other => other.groups.sum() == groups.sum())
  }
}

// Each phase's length by README.md's rule, from the first that was seen.
fn midway_lengths(seen: Observation, phase_count: Int) -> List<Int> {
  List.filled_by(phase_count, phase => {
    var longest = 0, whole = List<Int>()
    for index, reading in seen.readings {
      if index % phase_count != phase { continue }
      longest = max(longest, reading)
      if 0 < index < seen.readings.size - 1 { whole.push(reading) }
    }

    (longest + (whole.min() else longest)) / 2
  })
}

// Each order of the groups that are parted by spaces of at least `pause`.
fn groupings(spaces: [Int], pause: Int) -> List<Groups> {
  var all = List<Groups>()
  for rest, space in spaces {
    if space < pause { continue }
    var groups = List<GroupSize>(), size = 0
    for turn in 1..=spaces.size {
      size += 1
      if spaces[(rest + turn) % spaces.size] >= pause { groups.push(replace(edit size, 0)) }
    }

    all.push(groups)
  }

  all
}

// A group with one longer gap. Its marks take about half of the period, so that few timings fit.
fn crowded_watch(edit rng: random.Rng) -> Observation {
  count = 3 + rng.below(3)
  gap = 600 + 50 * rng.below(20)
  var spaces = List.filled(count, gap)
  spaces[rng.below(count - 1)] += 200 + 50 * rng.below(7)
  spaces[count - 1] += gap / 2 + 100 * rng.below(20)
  mark = spaces.sum() / count + 50 * rng.below(8)
  start = rng.below(2 * count)
  readings: List<Millis> = List.filled_by(2 * count + rng.below(4 * count), index => {
    phase = (start + index) % (2 * count)
    50 * (rng.below(5) - 2) + if phase % 2 == 0 { mark } else { spaces[phase / 2] }
  })

  Observation { starts_lit: rng.below(2) == 0, readings }
}

test "gaps that differ are never only called equal, if a split group fits at any period" (
  seed: u32,
) {
  var rng = random.new(seed)
  for _ in 0..10 {
    seen = crowded_watch(edit rng)
    found = ordinary_rhythms(seen, 250)
    likeliest = found.first() else continue
    count = likeliest.groups.sum()

    // Here the first phase may have been timed in two parts, so it has no one midway length.
    if seen.readings.size == 2 * count + 1 { continue }

    first_space = if seen.starts_lit == likeliest.starts_lit() { 1 } else { 0 }
    spaces = midway_lengths(seen, 2 * count).chunks(2).map(pair => pair[first_space])
    gaps = copy spaces.sorted()[..count - likeliest.groups.size]
    kind: Kind = if likeliest.starts_lit() { :flashing } else { :occulting }
    for step in 1..gaps.size {
      if gaps[step] - gaps[step - 1] <= 250 { continue }
      split = groupings(spaces, gaps[step]).filter(groups => {
        repeated_groups.repeated_parts(groups).is_empty()
          and fitting.with_any_period(kind, groups, seen, 250) is not none
      })

      if not split.is_empty() { expect found.any(other => split.has(other.groups)) }
    }
  }
}

test "gaps that differ are also called equal, if one group fits at any period" (seed: u32) {
  var rng = random.new(seed)
  for _ in 0..10 {
    seen = crowded_watch(edit rng)
    found = ordinary_rhythms(seen, 250)
    likeliest = found.first() else continue
    count = likeliest.groups.sum()
    if likeliest.groups.size == 1 or seen.readings.size == 2 * count + 1 { continue }

    first_space = if seen.starts_lit == likeliest.starts_lit() { 1 } else { 0 }
    spaces = midway_lengths(seen, 2 * count).chunks(2).map(pair => pair[first_space]).sorted()
    gap_count = count - likeliest.groups.size
    kind: Kind = if likeliest.starts_lit() { :flashing } else { :occulting }
    if spaces[gap_count] - spaces[gap_count - 1] > 250
        and fitting.with_any_period(kind, [count], seen, 250) is not none {
      expect found.any(other => other.groups == [count])
    }
  }
}
