import random
import ./guessing { PeriodCount }
import ./identification { labels_for }
import ./label_parser
import ./lights { any_quick_timing }
import ./matching { Sighting }
import ./rhythm
import ./seconds { Millis }
import ./stopwatch { watch }

test "a longer watch is advised only if the periods differ" {
  [flashing, even, slower] = ["Fl.2.5s", "Iso.2.5s", "Iso.3.5s"].map(
    code => label_parser.parse(code)
  ) else panic("there are three")
  seen = Observation.parse("on 0.5 off 1")
  expect report(flashing, [even], seen).ends_with("\nIt could also be Iso.2.5s.\n")
  expect report(flashing, [even, slower], seen)
    .ends_with("Iso.2.5s or Iso.3.5s. Time more than two whole periods to be sure.\n")
}

test "a label without a period doesn't count toward that advice" {
  [quick, even, slower] =
    ["Q", "Iso.1s", "Fl.1.5s"].map(code => label_parser.parse(code)) else panic("there are three")
  seen = Observation.parse("on 0.5 off 1")
  expect report(quick, [even], seen).ends_with("be Iso.1s.\n")
  expect report(slower, [quick], seen).ends_with("be Q.\n")
  expect report(quick, [even, slower], seen).ends_with("whole periods to be sure.\n")
}

fn doubts_readings(labels: [Label], seen: Observation) -> Bool {
  report(labels[0], labels[1..], seen).contains("a reading may have slipped")
}

type Blinks = Int where 2 <= it <= 5
type Blunder = Int where -9 <= it <= 9

test "slips that run a light's periods together never get a sure answer" (
  blinks: Blinks,
  periods: PeriodCount,
  blunders: [Blunder; 4],
  starts_lit: Bool,
) {
  var readings = List<Millis>()
  for blunder in blunders[..periods] {
    for _ in 1..blinks { readings.extend([500, 1000]) }
    readings.extend([500, 8000 + 100 * blunder])
  }

  seen = Observation { starts_lit, readings }
  labels = labels_for(Sighting { seen, color: none, tolerance: 250 })
  expect doubts_readings(labels, seen) == (labels[0].groups != [blinks])
}

test "only the first label is doubted, and only for three groups or two equal ones" {
  seen = Observation.parse("on 0.5 off 1")
  rare = label_parser.parse(each("Fl(2+2)20s", "Oc(3+3)20s", "LFl(3+2+1)30s", "Fl(2+1+1+1+1)20s"))
  usual = label_parser.parse(each("F", "Fl(4)9s", "Fl(2+1)9s", "Oc(1+3)9s", "Q(6)+LFl.15s"))
  expect doubts_readings([rare, usual], seen) and not doubts_readings([usual, rare], seen)
}

const cardinal_marks: List<(Text, Side)> = [
  ("Q", :north),
  ("VQ", :north),
  ("Q(3)10s", :east),
  ("VQ(3)5s", :east),
  ("Q(6)+LFl.15s", :south),
  ("VQ(6)+LFl.10s", :south),
  ("Q(9)15s", :west),
  ("VQ(9)10s", :west),
]

test "a faultless watch of a cardinal mark gets its label, and no other mark's side" (seed: u32) {
  var rng = random.new(seed)
  for (code, side) in cardinal_marks {
    mark = label_parser.parse(code)
    light = any_quick_timing(rhythm.rhythm_of(mark) else panic("it blinks"), edit rng)
    for duration in [1 + rng.below(15_000), light.period, 15_000, 15_000 + rng.below(30_000)] {
      seen = watch(light, rng.below(light.period), duration)
      for tolerance in [0, 250, rng.below(10_000)] {
        labels = labels_for(Sighting { seen, color: none, tolerance })
        if duration >= light.period { expect labels.has(mark) }

        advice = cardinal_advice(labels.first() else continue, seen)
        if advice is some(:pass(named)) { expect named == side }
        if duration >= 15_000 and tolerance <= 250 { expect advice == :pass(side) }
      }
    }
  }
}
