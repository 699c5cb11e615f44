import ./guessing { PeriodCount, codes_for }
import ./identification { ordinary_rhythms }
import ./label { Kind }
import ./seconds { Millis }

test "groups aren't repeated if a shorter label fits" {
  expect codes_for("on 0.5 off 1 on 0.5 off 8 on 0.5 off 1 on 0.5 off 4") == ["Fl(2)10s"]

  // No round period fits Fl(2+1) here, but it's still the label to give.
  first = "on 2.05 off 2.1 on 2.1 off 1 on 2.05 off 1.85"
  expect codes_for("{first} on 2 off 2.2 on 1.85 off 0.85 on 2.1 off 2.1")
    == ["Fl(2+1)11.05s", "Fl(2+2+1)18s"]

  // The longer space comes last, so it wasn't cut short.
  expect codes_for("on 0.5 off 1 on 0.5 off 4 on 0.5 off 1 on 0.5 off 8") == ["Fl(2+2)16s"]
}

type Tenths = Int where 3 <= it <= 30
type Jitter = Int where -2 <= it <= 2

// Tries every kind, and every period up to 30 s in steps of 50 ms.
fn can_fit(groups: Groups, seen: Observation) -> Bool {
  for kind in [Kind.flashing, :long_flashing, :occulting] {
    for period in 50..=30_000 by 50 {
      if fitting.best_fit(Rhythm { kind, groups, period }, seen, 250) is not none { return true }
    }
  }

  false
}

test "no label only repeats the groups of a shorter one that fits" (
  phases: [Tenths; 8],
  jitters: [Jitter; 11],
  periods: PeriodCount,
  last: Tenths,
  starts_lit: Bool,
) {
  for phase_count in [4, 6, 8] {
    var readings: List<Millis> = List.filled_by(
      periods * phase_count,
      index => 100 * (phases[index % phase_count] + jitters[index % 11]),
    )

    readings[readings.size - 1] = min(readings[readings.size - 1], 100 * last)
    seen = Observation { starts_lit, readings }
    for found in ordinary_rhythms(seen, 250) {
      groups = found.groups
      for size in 1..groups.size {
        if groups[size..] + groups[..size] != groups { continue }
        if groups.size % size != 0 { continue }
        for first in 0..size { expect not can_fit(copy groups[first..first + size], seen) }
      }
    }
  }
}
