import ./chart
import ./guessing { Excess, Hundredths, Leeway, Slip, codes_for }
import ./identification { ordinary_rhythms }
import ./label { GroupSize, Groups, Kind }
import ./lights { cycle_from, even_timing, phases_by_role }
import ./stopwatch { watch }

test "a rival with unusual groups doesn't make its division less likely" {
  expect codes_for("on 0.5 off 0.5 on 0.5 off 3 on 0.5 off 1")
    == ["Fl(1+2)6s", "Fl(3)6s", "Fl(2)5s"]
}

test "only the likeliest way to divide the watch gets a second label" {
  expect codes_for("on 1 off 1.5 on 1") == ["Fl.2.5s", "Iso.2.5s", "Iso.3.5s", "Iso.3s"]
}

test "a first reading that may have been cut short gives a second label" {
  expect codes_for("on 2 off 1 on 8.1 off 1.1") == ["Oc(2)12s", "Oc.9s"]
}

test "one cycle of each charted light gets its label, whichever phase it begins with" {
  for light in chart.parse(chart.made_up) {
    :known(known) = light.timing else continue
    for phase in 0..known.phases.size {
      seen = watch(known, known.phases[..phase].sum(), known.period)
      expect ordinary_rhythms(seen, 250).first() == rhythm.rhythm_of(light.label)
    }
  }
}

test "three rough cycles get just that label, wherever they begin" (
  start: u16,
  extra: u16,
  slips: [Slip; 7],
) {
  for light in chart.parse(chart.made_up) {
    :known(known) = light.timing else continue
    var seen = watch(known, start, 3 * known.period + extra)
    for index, edit reading in seen.readings { reading = max(1, reading + slips[index % 7]) }
    expected = rhythm.rhythm_of(light.label) else panic("it has a cycle")
    expect ordinary_rhythms(seen, 250) == [expected]
  }
}

test "one cycle from any moment has its label among those offered" (start: u16) {
  for light in chart.parse(chart.made_up) {
    :known(known) = light.timing else continue
    expected = rhythm.rhythm_of(light.label) else panic("it has a cycle")
    expect ordinary_rhythms(watch(known, start, known.period), 250).has(expected)
  }
}

const plain_shapes: List<(Kind, Groups)> = [
  (:isophase, [1]),
  (:flashing, [1]),
  (:occulting, [1]),
  (:flashing, [2]),
  (:occulting, [3]),
  (:flashing, [2, 1]),
]

type Share = Int where 0 <= it <= 1000

test "a light with a customary period is offered, wherever a watch of it starts and stops" (
  start: Share,
  overrun: Share,
) {
  for period in periods.customary {
    for (kind, groups) in plain_shapes {
      // Each has a phase of half its period or more, which a watch can easily begin and end in.
      beat = Rhythm { kind, groups, period }
      mark = if kind is :isophase { period / 2 } else { period / 20 }
      light = even_timing(beat, mark, gap: period / 20, pause: period / 5)
      seen = watch(light, period * start / 1000, period + period * overrun / 1000)
      expect ordinary_rhythms(seen, period / 60).has(beat)
    }
  }
}

type SmallGroup = Int where 1 <= it <= 4

// Some group has two marks or more, since identify never writes a label such as Fl(1+1).
type FewGroups = List<SmallGroup> where 1 <= it.size <= 4 and it.any(size => size > 1)

test "a faultless watch of any light with groups gets a label" (
  groups: FewGroups,
  is_occulting: Bool,
  mark: Hundredths,
  gap: Hundredths,
  extras: [Excess; 3],
  leeway: Leeway,
  start: u16,
  overrun: u16,
) {
  phases = phases_by_role(groups.map(size => GroupSize(size)), (index, role) => match role {
    :mark => 10 * mark
    :gap => 10 * gap
    :pause => 15 * gap + 10 * extras[index % 3]
    :rest => 15 * gap + 1000 + 10 * mark * groups.sum()
  })

  light = cycle_from(not is_occulting, phases)
  seen = watch(light, start, light.period + overrun)
  expect not ordinary_rhythms(seen, 10 * leeway).is_empty()

  // If the watch's two ends are all that it has of one phase, that phase's length can't be known.
  if seen.readings.size == phases.size + 1 { return }
  expect ordinary_rhythms(seen, 0)
    .any(found => found.groups == groups and found.period == light.period)
}
