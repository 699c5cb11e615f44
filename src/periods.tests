import random
import ./guessing { codes_for }
import ./identification { labels_for }
import ./matching { Sighting }

test "a whole second is tried first up to 0.35 s away, unless the half second is customary" {
  expect near(9650) == [10_000, 9500, 9700, 9650]
  expect near(9649) == [9500, 9600, 9649]
  expect near(2300)[0] == 2500
}

fn rounded_period(period: Millis, readings: Str, tolerance: Tolerance) -> Millis? {
  single = Rhythm { kind: :flashing, groups: [1], period }
  rounded(single, Observation.parse(readings), tolerance).period
}

test "if both half seconds fit, the nearer is taken, or the longer in a tie" {
  (period, expected) = each((4001, 4000), (4249, 4000), (4250, 4500), (4499, 4500))
  expect rounded_period(period, "on 0.5 off 3.75", 250) == expected
}

test "if one half second fits, it's taken, however far it is" {
  expect rounded_period(4499, "on 0.5 off 3.49", 250) == 4000
  expect rounded_period(4001, "on 0.5 off 4.001", 250) == 4500
  expect rounded_period(200, "on 0.05 off 0.15", 250) == 500
}

test "a period stays if neither fits, or if it's round already" {
  expect rounded_period(4250, "on 0.5 off 3.75", 100) == 4250
  expect rounded_period(4500, "on 0.5 off 3.5", 250) == 4500
}

test "a period is only rounded as far as the tolerance allows" {
  expect codes_for("on 0.5 off 9.623", 0) == ["Fl.10.123s"]
  expect codes_for("on 0.5 off 9.623", 20) == ["Fl.10.1s"]
}

test "each label is rounded by itself, and keeps its first place" {
  expect codes_for("on 1.9 off 2.3") == ["Iso.4.2s", "LFl.4.5s"]

  // Iso.3.2s was second, and Iso.3s third.
  expect codes_for("on 1.7 off 1.5 on 1.7") == ["Oc.5s", "Iso.3s", "Oc.4s"]
}

test "rounding neither moves nor loses a quick label" {
  expect codes_for("off 0.7 on 0.4 off 0.75 on 0.6") == ["Iso.1s", "Q"]

  first = "on 0.25 off 0.6 on 0.35 off 0.55 on 0.25 off 0.7 on 0.4 off 3.7"
  second = "on 0.4 off 0.7 on 0.3 off 0.65 on 0.25 off 0.55 on 0.35 off 3.6"
  third = "on 0.25 off 0.5 on 0.35 off 0.65 on 0.35 off 0.55 on 0.25 off 3.55"
  expect codes_for("{first} {second} {third}", 100) == ["Q(4)6.8s", "Fl(4)6.5s"]
}

// One to three periods of a light whose marks and gaps are alike, with each reading a little off.
fn slipping_watch(edit rng: random.Rng) -> Observation {
  phase_count = 2 + 2 * rng.below(4)
  mark = 300 + 50 * rng.below(20)
  gap = mark + 50 * rng.below(8)
  rest = if phase_count == 2 { gap } else { 3 * gap / 2 + 100 * rng.below(30) }
  readings: List<Millis> = List.filled_by(phase_count + rng.below(2 * phase_count + 1), index => {
    length = if index % 2 == 0 { mark } else if (index + 1) % phase_count == 0 { rest } else { gap }
    length + 50 * (rng.below(9) - 4)
  })

  Observation { starts_lit: rng.below(3) > 0, readings }
}

test "no label is written twice, or with an odd period if a half second beside it fits" (
  seed: u32,
) {
  var rng = random.new(seed)
  for _ in 0..20 {
    seen = slipping_watch(edit rng)
    labels = labels_for(Sighting { seen, color: none, tolerance: 250 })
    for index, written in labels {
      expect not labels[..index].has(written)
      period = written.period else continue
      if period % 500 == 0 { continue }

      beat = rhythm.rhythm_of(written) else panic("it has a period")
      for round in max(period - 499, 1)..period + 500 {
        if round % 500 != 0 { continue }
        expect fitting.best_fit(Rhythm { ..beat, period: round }, seen, 250) is none
      }
    }
  }
}
