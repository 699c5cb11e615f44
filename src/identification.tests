import random
import ./chart
import ./cycle { Cycle }
import ./guessing { Excess, Hundredths, Leeway, Slip, codes_for }
import ./label { GroupSize, Groups, Kind }
import ./label_parser
import ./lights { cycle_from, even_timing, phases_by_role }
import ./repeated_groups { repeated_parts }
import ./seconds { Millis }
import ./stopwatch { rough_watch, watch }

test "names each kind of light from rough readings" {
  (text, code) = each(
    ("on 45", "F"),
    ("on 0.6 off 9.7", "Fl.10s"),
    ("on 0.3 off 2.05", "Fl.2.5s"),
    ("on 0.5 off 3", "Fl.3.5s"),
    ("on 1.9 off 8.2", "LFl.10s"),
    ("on 2.1 off 1.9", "Iso.4s"),
    ("on 4.9 off 1", "Oc.6s"),
    ("on 8.1 off 1.1 on 2 off 1", "Oc(2)12s"),
    ("on 0.5 off 0.9 on 0.4 off 1.15 on 0.6 off 6.5", "Fl(3)10s"),
    ("on 0.2 off 0.1 on 0.2 off 0.35 on 0.2 off 4.95", "Fl(2+1)6s"),
    ("on 0.5 off 4.4 on 0.4 off 4.6", "Fl.5s"),
    ("on 0.5 off 1 on 0.5 off 8 on 0.5 off 1 on 0.5 off 8", "Fl(2)10s"),
  )
  expect codes_for(text) == ["{code}"]
}

test "halves that differ by more than the tolerance get each label that fits" {
  expect codes_for("on 0.3 off 0.7") == ["Q", "VQ", "Fl.1s", "Iso.1s"]
  expect codes_for("on 2.25 off 2.75") == ["Iso.5s", "LFl.5s"]
  expect codes_for("on 1.874 off 2.125") == ["Iso.4s", "Fl.4s"]
}

test "gaps that differ by more than the tolerance get each label that fits" {
  expect codes_for("on 0.5 off 0.9 on 0.4 off 1.2 on 0.6 off 6.5") == ["Fl(3)10s", "Fl(2+1)10s"]
  expect codes_for("on 0.2 off 0.2 on 0.2 off 0.6 on 0.2 off 4.6") == ["Fl(2+1)6s", "Fl(3)6s"]

  // Here the steepest step is from 1 to 1.4, and it's still under 1.5 times.
  expect codes_for("on 0.6 off 1 on 0.6 off 1.4 on 0.6 off 1.8") == ["Fl(3)6s", "Fl(2+1)6s"]
}

test "only gaps that are neighbors by length are compared" {
  expect codes_for("on 0.5 off 0.8 on 0.5 off 1.2 on 0.5 off 1 on 0.5 off 5") == ["Fl(4)10s"]
}

test "a split group is written in the order that fits" {
  first = "on 0.9 off 0.7 on 0.85 off 1.5 on 0.15 off 0.95"
  expect codes_for("{first} on 0.85 off 0.55 on 1.05 off 1.2 on 0.3 off 1.3") == ["Fl(1+2)5s"]
}

test "a rival with unusual groups doesn't make its split less likely" {
  expect codes_for("on 0.5 off 0.5 on 0.5 off 3 on 0.5 off 1")
    == ["Fl(1+2)6s", "Fl(3)6s", "Fl(2)5s"]
}

test "only the likeliest way to split the watch gets a second label" {
  expect codes_for("on 1 off 1.5 on 1") == ["Fl.2.5s", "Iso.2.5s", "Iso.3.5s", "Iso.3s"]
}

test "a period is only rounded as far as the tolerance allows" {
  expect codes_for("on 0.5 off 9.623", 0) == ["Fl.10.123s"]
  expect codes_for("on 0.5 off 9.623", 20) == ["Fl.10.1s"]
}

test "each label is rounded by itself, and keeps its first place" {
  expect codes_for("on 1.9 off 2.3") == ["Iso.4.2s", "LFl.4.5s"]

  // Iso.3.2s was second, and Iso.3s third.
  expect codes_for("on 1.7 off 1.5 on 1.7") == ["Oc.5s", "Iso.3s", "Oc.4s"]
}

test "rounding neither moves nor loses a quick label" {
  expect codes_for("off 0.7 on 0.4 off 0.75 on 0.6") == ["Iso.1s", "Q"]

  first = "on 0.25 off 0.6 on 0.35 off 0.55 on 0.25 off 0.7 on 0.4 off 3.7"
  second = "on 0.4 off 0.7 on 0.3 off 0.65 on 0.25 off 0.55 on 0.35 off 3.6"
  third = "on 0.25 off 0.5 on 0.35 off 0.65 on 0.35 off 0.55 on 0.25 off 3.55"
  expect codes_for("{first} {second} {third}", 100) == ["Q(4)6.8s", "Fl(4)6.5s"]
}

// One to three periods of a light whose marks and gaps are alike, with each reading a little off.
fn slipping_watch(edit rng: random.Rng) -> Observation {
  phase_count = 2 + 2 * rng.below(4)
  mark = 300 + 50 * rng.below(20)
  gap = mark + 50 * rng.below(8)
  rest = if phase_count == 2 { gap } else { 3 * gap / 2 + 100 * rng.below(30) }
  readings: List<Millis> = List.filled_by(phase_count + rng.below(2 * phase_count + 1), index => {
    length = if index % 2 == 0 { mark } else if (index + 1) % phase_count == 0 { rest } else { gap }
    length + 50 * (rng.below(9) - 4)
  })

  Observation { starts_lit: rng.below(3) > 0, readings }
}

test "no label is written twice, or with an odd period if a half second beside it fits" (
  seed: u32,
) {
  var rng = random.new(seed)
  for _ in 0..20 {
    seen = slipping_watch(edit rng)
    labels = likely_labels(Sighting { seen, color: none, tolerance: 250 })
    for index, written in labels {
      expect not labels[..index].has(written)
      period = written.period else continue
      if period % 500 == 0 { continue }

      beat = rhythm.rhythm_of(written) else panic("it has a period")
      for round in max(period - 499, 1)..period + 500 {
        if round % 500 != 0 { continue }
        expect fitting.best_fit(Rhythm { ..beat, period: round }, seen, 250) is none
      }
    }
  }
}

test "when the pause and the rest tie, the larger group comes first" {
  expect codes_for("on 1 off 3.1 on 1 off 1 on 1 off 3.2")[0] == "Fl(2+1)10s"
}

test "readings with no rhythm get no label" {
  slowing = "on 0.5 off 3 on 0.5 off 4 on 0.5 off 5 on 0.5 off 6"
  expect codes_for(slowing, 100) == []

  // Now 3 and 4 could be 2.75 and 4.25, which are a gap and a pause.
  expect codes_for(slowing, 250) == ["Fl(2+1+1)20s"]
}

test "a first reading that may have been cut short gives a second label" {
  expect codes_for("on 2 off 1 on 8.1 off 1.1") == ["Oc(2)12s", "Oc.9s"]
}

test "one cycle of each charted light gets its label, whichever phase it begins with" {
  for light in chart.parse(chart.made_up) {
    :known(known) = light.timing else continue
    for phase in 0..known.phases.size {
      seen = watch(known, known.phases[..phase].sum(), known.period)
      expect likely_rhythms(seen, 250).first() == rhythm.rhythm_of(light.label)
    }
  }
}

test "three rough cycles get just that label, wherever they begin" (
  start: u16,
  extra: u16,
  slips: [Slip; 7],
) {
  for light in chart.parse(chart.made_up) {
    :known(known) = light.timing else continue
    var seen = watch(known, start, 3 * known.period + extra)
    for index, edit reading in seen.readings { reading = max(1, reading + slips[index % 7]) }
    expected = rhythm.rhythm_of(light.label) else panic("it has a cycle")
    expect likely_rhythms(seen, 250) == [expected]
  }
}

test "one cycle from any moment has its label among those offered" (start: u16) {
  for light in chart.parse(chart.made_up) {
    :known(known) = light.timing else continue
    expected = rhythm.rhythm_of(light.label) else panic("it has a cycle")
    expect likely_rhythms(watch(known, start, known.period), 250).has(expected)
  }
}

const plain_shapes: List<(Kind, Groups)> = [
  (:isophase, [1]),
  (:flashing, [1]),
  (:occulting, [1]),
  (:flashing, [2]),
  (:occulting, [3]),
  (:flashing, [2, 1]),
]

// Six readings, in tenths of a second. Two of the spaces are often alike, as a single light's are.
fn six_readings(edit rng: random.Rng) -> List<Millis> {
  (mark, space) = (2 + rng.below(20), 4 + rng.below(30))
  spaces = [1 + rng.below(space), space, space + rng.below(if rng.below(2) == 0 { 5 } else { 40 })]
  List.filled_by(6, index => {
    100 * if index % 2 == 0 { mark + rng.below(2) } else { spaces[index / 2] }
  })
}

test "six short readings get the same (2+1) label, or none, whichever comes first" (
  seed: u32,
  leeway: Leeway,
  starts_lit: Bool,
) {
  var rng = random.new(seed)
  for _ in 0..10 {
    readings = six_readings(edit rng)
    if readings.sum() > 15_000 { continue }

    by_start = List.filled_by(6, first => {
      seen = Observation {
        starts_lit: starts_lit == (first % 2 == 0),
        readings: readings[first..] + readings[..first],
      }

      likely_labels(Sighting { seen, color: none, tolerance: 10 * leeway })
        .filter(found => found.groups == [2, 1])
    })

    expect by_start[0].size <= 1 and by_start.all(labels => labels == by_start[0])
  }
}

test "a (2+1) label from another start comes after the other labels that aren't quick" {
  expect codes_for("on 0.3 off 0.9 on 0.3 off 1.1 on 0.3 off 0.3") == ["Fl.1.5s", "Fl(2+1)3s", "Q"]
  expect codes_for("on 0.2 off 0.7 on 0.2 off 1.2 on 0.2 off 0.2") == ["Q", "Fl.1s", "Fl(2+1)2.5s"]
}

test "six readings are tried from each phase up to 15 seconds, and no further" {
  expect codes_for("on 1 off 5.5 on 1 off 5.5 on 1 off 1") == ["Fl.6.5s", "Fl(2+1)15s"]
  expect codes_for("on 1 off 5.5 on 1 off 5.5 on 1 off 1.001") == ["Fl.6.5s"]
}

test "a (2+1) label that's only a second candidate is kept from any start too" {
  expect codes_for("on 0.8 off 0.9 on 0.8 off 1.3 on 0.8 off 1.9") == ["Fl(3)6.5s", "Fl(2+1)6.5s"]
  expect codes_for("on 0.8 off 1.3 on 0.8 off 1.9 on 0.8 off 0.9")
    == ["Fl(2)5s", "Fl(3)6.5s", "Fl(2+1)6.5s"]
}

type Share = Int where 0 <= it <= 1000

test "a light with a customary period is offered, wherever a watch of it starts and stops" (
  start: Share,
  overrun: Share,
) {
  for period in periods.customary {
    for (kind, groups) in plain_shapes {
      // Each has a phase of half its period or more, which a watch can easily begin and end in.
      beat = Rhythm { kind, groups, period }
      mark = if kind is :isophase { period / 2 } else { period / 20 }
      light = even_timing(beat, mark, gap: period / 20, pause: period / 5)
      seen = watch(light, period * start / 1000, period + period * overrun / 1000)
      expect likely_rhythms(seen, period / 60).has(beat)
    }
  }
}

test "a single light gets each label that its halves allow, the likelier first" (
  shorter: Hundredths,
  excess: Excess,
  leeway: Leeway,
  is_mostly_lit: Bool,
  start: u16,
) {
  longer = shorter + excess
  light = cycle_from(not is_mostly_lit, [10 * shorter, 10 * longer])
  kinds = likely_rhythms(watch(light, start, 3 * light.period), 10 * leeway)
    .map(found => if found.kind is :long_flashing { Kind.flashing } else { found.kind })

  unequal: Kind = if is_mostly_lit { :occulting } else { :flashing }
  expected: List<Kind> = if excess <= leeway {
    if 2 * longer <= 3 * shorter { [:isophase] } else { [unequal] }
  } else if excess > 2 * leeway {
    [unequal]
  } else if 2 * longer >= 3 * shorter {
    [unequal, :isophase]
  } else {
    [:isophase, unequal]
  }

  expect kinds == expected
}

type Percent = Int where 0 <= it <= 100

test "a roughly timed single light is labeled by its midway halves" (
  shorter: Hundredths,
  leeway: Leeway,
  roughness: Percent,
  is_mostly_lit: Bool,
  start: u16,
  seed: u32,
) {
  tolerance = 10 * leeway
  short = 10 * shorter
  spread = min(tolerance, short - 1) * roughness / 100
  unequal: Kind = if is_mostly_lit { :occulting } else { :flashing }

  // These are the differences at which the answer changes. Even ones let Iso have the same period.
  for edge in [tolerance, 2 * (tolerance - spread), short / 4 * 2] {
    for excess in max(edge - 2, 0)..=edge + 2 by 2 {
      long = short + excess
      light = cycle_from(not is_mostly_lit, [short, long])
      kinds = likely_rhythms(rough_watch(light, start, spread, seed), tolerance)
        .map(found => if found.kind is :long_flashing { Kind.flashing } else { found.kind })

      expected: List<Kind> = if excess > 2 * (tolerance - spread) {
        [unequal]
      } else if excess <= tolerance {
        if 2 * long <= 3 * short { [:isophase] } else { [unequal] }
      } else if 2 * long >= 3 * short {
        [unequal, :isophase]
      } else {
        [:isophase, unequal]
      }

      expect kinds == expected
    }
  }
}

const composites: List<Groups> = [[2, 1], [1, 2], [3, 1], [2, 2], [2, 1, 1], [3, 2, 1]]

// Its period is 30 s, so the space that ends it is far longer than the others.
fn composite(is_occulting: Bool, groups: Groups, gap: Millis, pause: Millis) -> (Rhythm, Cycle) {
  beat = Rhythm { kind: if is_occulting { :occulting } else { :flashing }, groups, period: 30_000 }
  (beat, even_timing(beat, 500, gap, pause))
}

test "gaps of two lengths get each grouping that fits, the likelier first" (
  gap: Hundredths,
  excess: Excess,
  leeway: Leeway,
  is_occulting: Bool,
  start: u16,
) {
  tolerance = 10 * leeway
  pause = gap + leeway + 1 + excess
  for groups in composites {
    (unequal, light) = composite(is_occulting, groups, 10 * gap, 10 * pause)
    equal = Rhythm { ..unequal, groups: [groups.sum()] }
    seen = watch(light, start, 3 * light.period)
    expected = (if 2 * pause >= 3 * gap { [unequal, equal] } else { [equal, unequal] }).filter(
      beat => fitting.best_fit(beat, seen, tolerance) is not none
    )
    if not expected.is_empty() { expect likely_rhythms(seen, tolerance) == expected }
  }
}

test "roughly timed gaps are grouped by their midway lengths" (
  length: Hundredths,
  leeway: Leeway,
  roughness: Percent,
  is_occulting: Bool,
  start: u16,
  seed: u32,
) {
  tolerance = 10 * leeway
  gap = 10 * length
  spread = min(tolerance, min(gap, 500) - 1) * roughness / 100
  for groups in composites {
    for pause in [gap + tolerance, gap + tolerance + 1, 3 * gap / 2 - 1, 3 * gap / 2] {
      (unequal, light) = composite(is_occulting, groups, gap, pause)
      equal = Rhythm { ..unequal, groups: [groups.sum()] }
      seen = rough_watch(light, start, spread, seed)
      found = likely_rhythms(seen, tolerance)
      expected = (if 2 * pause >= 3 * gap { [unequal, equal] } else { [equal, unequal] }).filter(
        beat => fitting.best_fit(beat, seen, tolerance) is not none
      )

      if expected.is_empty() { continue }
      if pause - gap > tolerance {
        expect found == expected
      } else if expected.has(equal) {
        expect found.size == 1 and expected.has(found[0])
      }
    }
  }
}

test "a roughly timed composite light is offered its groups, and no longer cycle" (
  gap: Hundredths,
  excess: Excess,
  is_occulting: Bool,
  start: u16,
  slips: [Slip; 7],
) {
  // However the readings slip, a pause stays more than the tolerance longer than a gap.
  pause = max(rhythm.shortest_pause(10 * gap), 10 * gap + 331) + 10 * excess
  for groups in composites {
    (beat, light) = composite(is_occulting, groups, 10 * gap, pause)
    var seen = watch(light, start, 3 * light.period)
    for index, edit reading in seen.readings { reading = max(1, reading + slips[index % 7]) }
    found = likely_rhythms(seen, 250)
    expect found.any(other => other.kind == beat.kind and other.groups == groups)
    expect found.all(other => other.groups.sum() == groups.sum())
  }
}

type SmallGroup = Int where 1 <= it <= 4

// Some group has two marks or more, since identify never writes a label such as Fl(1+1).
type FewGroups = List<SmallGroup> where 1 <= it.size <= 4 and it.any(size => size > 1)

test "a faultless watch of any light with groups gets a label" (
  groups: FewGroups,
  is_occulting: Bool,
  mark: Hundredths,
  gap: Hundredths,
  extras: [Excess; 3],
  leeway: Leeway,
  start: u16,
  overrun: u16,
) {
  phases = phases_by_role(groups.map(size => GroupSize(size)), (index, role) => match role {
    :mark => 10 * mark
    :gap => 10 * gap
    :pause => 15 * gap + 10 * extras[index % 3]
    :rest => 15 * gap + 1000 + 10 * mark * groups.sum()
  })

  light = cycle_from(not is_occulting, phases)
  seen = watch(light, start, light.period + overrun)
  expect not likely_rhythms(seen, 10 * leeway).is_empty()

  // If the watch's two ends are all that it has of one phase, that phase's length can't be known.
  if seen.readings.size == phases.size + 1 { return }
  expect likely_rhythms(seen, 0)
    .any(found => found.groups == groups and found.period == light.period)
}

test "a split group is offered even if it only fits at another period" {
  expect codes_for(
    "on 2.15 off 0.75 on 2.1 off 0.85 on 2.05 off 3.55 on 2.15 off 0.75 on 2.15 off 1.25"
  ) == ["Fl(3)11.5s", "Fl(2+1)11.233s"]
}

test "the equal label is offered even if it only fits at another period" {
  expect codes_for("off 1.58 on 1.1 off 1.58 on 1.5 off 1.58") == ["Iso.2.68s", "Fl.3s"]
  expect codes_for("on 1.5 off 0.6 on 1.5 off 1.1 on 1.5 off 2.2 ".repeat(3))
    == ["Fl(2+1)8.5s", "Fl(3)8s"]
}

test "a label that stands in for repeated groups gets its split group too" {
  first = "on 1.95 off 1.35 on 1.95 off 3.85 on 2.15 off 1.1 on 2.05 off 1.25 on 1.95 off 1.6"
  second = "on 1.9 off 1.15 on 2 off 3.9 on 2 off 1.2 on 1.95 off 1.3 on 2 off 1.5"
  expect codes_for("{first} {second} on 2.05 off 1.2 on 2 off 3.9 on 2.15")
    == ["Fl(5)18.5s", "Fl(3+2)18.5s"]
}

// Each phase's length by README.md's rule, from the first that was seen.
fn midway_lengths(seen: Observation, phase_count: Int) -> List<Int> {
  List.filled_by(phase_count, phase => {
    var longest = 0, whole = List<Int>()
    for index, reading in seen.readings {
      if index % phase_count != phase { continue }
      longest = max(longest, reading)
      if 0 < index < seen.readings.size - 1 { whole.push(reading) }
    }

    (longest + (whole.min() else longest)) / 2
  })
}

// Each order of the groups that are parted by spaces of at least `pause`.
fn groupings(spaces: [Int], pause: Int) -> List<Groups> {
  var all = List<Groups>()
  for rest, space in spaces {
    if space < pause { continue }
    var groups = List<GroupSize>(), size = 0
    for turn in 1..=spaces.size {
      size += 1
      if spaces[(rest + turn) % spaces.size] >= pause { groups.push(replace(edit size, 0)) }
    }

    all.push(groups)
  }

  all
}

// A group with one longer gap. Its marks take about half of the period, so that few timings fit.
fn crowded_watch(edit rng: random.Rng) -> Observation {
  count = 3 + rng.below(3)
  gap = 600 + 50 * rng.below(20)
  var spaces = List.filled(count, gap)
  spaces[rng.below(count - 1)] += 200 + 50 * rng.below(7)
  spaces[count - 1] += gap / 2 + 100 * rng.below(20)
  mark = spaces.sum() / count + 50 * rng.below(8)
  start = rng.below(2 * count)
  readings: List<Millis> = List.filled_by(2 * count + rng.below(4 * count), index => {
    phase = (start + index) % (2 * count)
    50 * (rng.below(5) - 2) + if phase % 2 == 0 { mark } else { spaces[phase / 2] }
  })

  Observation { starts_lit: rng.below(2) == 0, readings }
}

test "gaps that differ are never only called equal, if a split group fits at any period" (
  seed: u32,
) {
  var rng = random.new(seed)
  for _ in 0..10 {
    seen = crowded_watch(edit rng)
    found = likely_rhythms(seen, 250)
    likeliest = found.first() else continue
    count = likeliest.groups.sum()

    // Here the first phase may have been timed in two parts, so it has no one midway length.
    if seen.readings.size == 2 * count + 1 { continue }

    first_space = if seen.starts_lit == likeliest.starts_lit() { 1 } else { 0 }
    spaces = midway_lengths(seen, 2 * count).chunks(2).map(pair => pair[first_space])
    gaps = copy spaces.sorted()[..count - likeliest.groups.size]
    kind: Kind = if likeliest.starts_lit() { :flashing } else { :occulting }
    for step in 1..gaps.size {
      if gaps[step] - gaps[step - 1] <= 250 { continue }
      split = groupings(spaces, gaps[step]).filter(groups => {
        repeated_parts(groups).is_empty()
          and fitting.with_any_period(kind, groups, seen, 250) is not none
      })

      if not split.is_empty() { expect found.any(other => split.has(other.groups)) }
    }
  }
}

test "gaps that differ are also called equal, if one group fits at any period" (seed: u32) {
  var rng = random.new(seed)
  for _ in 0..10 {
    seen = crowded_watch(edit rng)
    found = likely_rhythms(seen, 250)
    likeliest = found.first() else continue
    count = likeliest.groups.sum()
    if likeliest.groups.size == 1 or seen.readings.size == 2 * count + 1 { continue }

    first_space = if seen.starts_lit == likeliest.starts_lit() { 1 } else { 0 }
    spaces = midway_lengths(seen, 2 * count).chunks(2).map(pair => pair[first_space]).sorted()
    gap_count = count - likeliest.groups.size
    kind: Kind = if likeliest.starts_lit() { :flashing } else { :occulting }
    if spaces[gap_count] - spaces[gap_count - 1] > 250
        and fitting.with_any_period(kind, [count], seen, 250) is not none {
      expect found.any(other => other.groups == [count])
    }
  }
}

type Spread = Int where 0 <= it <= 25

test "halves that differ are also called equal, if Iso fits at any period" (
  shorter: Hundredths,
  spreads: [Spread; 2],
  starts_lit: Bool,
) {
  for excess in 260..=500 by 20 {
    // Each half is timed once too short and once too long, and the ends say nothing.
    short = 10 * shorter + 100
    long = short + excess
    (one, other) = (10 * spreads[0], 10 * spreads[1])
    seen = Observation {
      starts_lit,
      readings: [1, short - one, long - other, short + one, long + other, 1],
    }

    can_be_even = List.filled_by(excess + 500, step => 2 * (short - 250 + step)).any(period => {
      fitting.best_fit(Rhythm { kind: :isophase, groups: [1], period }, seen, 250) is not none
    })

    found = likely_rhythms(seen, 250)
    if found[0].groups == [1] {
      expect found.any(beat => beat.kind is :isophase) == can_be_even
    }
  }
}

test "whatever the readings are, each label for them can be read back" (sighting: Sighting) {
  for found in likely_labels(sighting) { expect label_parser.parse(found.code()) == found }
}

test "quick labels that fit come first, the closest first" {
  expect codes_for("on 0.2 off 0.3") == ["VQ", "Q", "Iso.0.5s"]
  expect codes_for("{"on 0.3 off 0.7 ".repeat(6)} on 2 off 7") == ["Q(6)+LFl.15s", "Fl(7)15s"]
}

test "quick labels come last after a single blink that's slower than any beat" {
  expect codes_for("on 0.3 off 0.9", 10) == ["Q", "Fl.1.2s"]
  expect codes_for("on 0.3 off 1", 50) == ["Fl.1.3s", "Q"]
}

test "a group of three flashes or more is tried as a quick one too" {
  expect codes_for("{"on 0.2 off 0.3 ".repeat(3)} on 0.2 off 4.3") == ["VQ(4)6s", "Fl(4)6s"]
  expect codes_for("{"on 0.3 off 0.5 ".repeat(3)} on 0.3 off 3.3")
    == ["Q(4)6s", "VQ(4)6s", "Fl(4)6s"]
  expect codes_for("on 0.3 off 0.7 on 0.3 off 4.7") == ["Fl(2)6s"]
}

test "ties go to cardinal labels, then Q, then fewer flashes" {
  // Each of these fits both kinds just as well, because of one uneven length.
  expect codes_for("on 0.2 off 0.45 on 0.4 off 0.45 on 0.3 off 3.2")
    == ["VQ(3)5s", "Q(3)5s", "Fl(3)5s"]
  expect codes_for("off 0.45 on 0.2 off 0.45 on 0.4 off 0.45")[..2] == ["Q", "VQ"]
}
