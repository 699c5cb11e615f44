import random
import ./guessing { Leeway, codes_for }
import ./label_parser
import ./seconds { Millis }

test "names each kind of light from rough readings" {
  (text, code) = each(
    ("on 45", "F"),
    ("on 0.6 off 9.7", "Fl.10s"),
    ("on 0.3 off 2.05", "Fl.2.5s"),
    ("on 0.5 off 3", "Fl.3.5s"),
    ("on 1.9 off 8.2", "LFl.10s"),
    ("on 2.1 off 1.9", "Iso.4s"),
    ("on 4.9 off 1", "Oc.6s"),
    ("on 8.1 off 1.1 on 2 off 1", "Oc(2)12s"),
    ("on 0.5 off 0.9 on 0.4 off 1.15 on 0.6 off 6.5", "Fl(3)10s"),
    ("on 0.2 off 0.1 on 0.2 off 0.35 on 0.2 off 4.95", "Fl(2+1)6s"),
    ("on 0.5 off 4.4 on 0.4 off 4.6", "Fl.5s"),
    ("on 0.5 off 1 on 0.5 off 8 on 0.5 off 1 on 0.5 off 8", "Fl(2)10s"),
  )
  expect codes_for(text) == ["{code}"]
}

test "a period is only rounded as far as the tolerance allows" {
  expect codes_for("on 0.5 off 9.623", 0) == ["Fl.10.123s"]
  expect codes_for("on 0.5 off 9.623", 20) == ["Fl.10.1s"]
}

test "each label is rounded by itself, and keeps its first place" {
  expect codes_for("on 1.9 off 2.3") == ["Iso.4.2s", "LFl.4.5s"]

  // Iso.3.2s was second, and Iso.3s third.
  expect codes_for("on 1.7 off 1.5 on 1.7") == ["Oc.5s", "Iso.3s", "Oc.4s"]
}

test "rounding neither moves nor loses a quick label" {
  expect codes_for("off 0.7 on 0.4 off 0.75 on 0.6") == ["Iso.1s", "Q"]

  first = "on 0.25 off 0.6 on 0.35 off 0.55 on 0.25 off 0.7 on 0.4 off 3.7"
  second = "on 0.4 off 0.7 on 0.3 off 0.65 on 0.25 off 0.55 on 0.35 off 3.6"
  third = "on 0.25 off 0.5 on 0.35 off 0.65 on 0.35 off 0.55 on 0.25 off 3.55"
  expect codes_for("{first} {second} {third}", 100) == ["Q(4)6.8s", "Fl(4)6.5s"]
}

// One to three periods of a light whose marks and gaps are alike, with each reading a little off.
fn slipping_watch(edit rng: random.Rng) -> Observation {
  phase_count = 2 + 2 * rng.below(4)
  mark = 300 + 50 * rng.below(20)
  gap = mark + 50 * rng.below(8)
  rest = if phase_count == 2 { gap } else { 3 * gap / 2 + 100 * rng.below(30) }
  readings: List<Millis> = List.filled_by(phase_count + rng.below(2 * phase_count + 1), index => {
    length = if index % 2 == 0 { mark } else if (index + 1) % phase_count == 0 { rest } else { gap }
    length + 50 * (rng.below(9) - 4)
  })

  Observation { starts_lit: rng.below(3) > 0, readings }
}

test "no label is written twice, or with an odd period if a half second beside it fits" (
  seed: u32,
) {
  var rng = random.new(seed)
  for _ in 0..20 {
    seen = slipping_watch(edit rng)
    labels = likely_labels(Sighting { seen, color: none, tolerance: 250 })
    for index, written in labels {
      expect not labels[..index].has(written)
      period = written.period else continue
      if period % 500 == 0 { continue }

      beat = rhythm.rhythm_of(written) else panic("it has a period")
      for round in max(period - 499, 1)..period + 500 {
        if round % 500 != 0 { continue }
        expect fitting.best_fit(Rhythm { ..beat, period: round }, seen, 250) is none
      }
    }
  }
}

test "readings with no rhythm get no label" {
  slowing = "on 0.5 off 3 on 0.5 off 4 on 0.5 off 5 on 0.5 off 6"
  expect codes_for(slowing, 100) == []

  // Now 3 and 4 could be 2.75 and 4.25, which are a gap and a pause.
  expect codes_for(slowing, 250) == ["Fl(2+1+1)20s"]
}

// Six readings, in tenths of a second. Two of the spaces are often alike, as a single light's are.
fn six_readings(edit rng: random.Rng) -> List<Millis> {
  (mark, space) = (2 + rng.below(20), 4 + rng.below(30))
  spaces = [1 + rng.below(space), space, space + rng.below(if rng.below(2) == 0 { 5 } else { 40 })]
  List.filled_by(6, index => {
    100 * if index % 2 == 0 { mark + rng.below(2) } else { spaces[index / 2] }
  })
}

test "six short readings get the same (2+1) label, or none, whichever comes first" (
  seed: u32,
  leeway: Leeway,
  starts_lit: Bool,
) {
  var rng = random.new(seed)
  for _ in 0..10 {
    readings = six_readings(edit rng)
    if readings.sum() > 15_000 { continue }

    by_start = List.filled_by(6, first => {
      seen = Observation {
        starts_lit: starts_lit == (first % 2 == 0),
        readings: readings[first..] + readings[..first],
      }

      likely_labels(Sighting { seen, color: none, tolerance: 10 * leeway })
        .filter(found => found.groups == [2, 1])
    })

    expect by_start[0].size <= 1 and by_start.all(labels => labels == by_start[0])
  }
}

test "a (2+1) label from another start comes after the other labels that aren't quick" {
  expect codes_for("on 0.3 off 0.9 on 0.3 off 1.1 on 0.3 off 0.3") == ["Fl.1.5s", "Fl(2+1)3s", "Q"]
  expect codes_for("on 0.2 off 0.7 on 0.2 off 1.2 on 0.2 off 0.2") == ["Q", "Fl.1s", "Fl(2+1)2.5s"]
}

test "six readings are tried from each phase up to 15 seconds, and no further" {
  expect codes_for("on 1 off 5.5 on 1 off 5.5 on 1 off 1") == ["Fl.6.5s", "Fl(2+1)15s"]
  expect codes_for("on 1 off 5.5 on 1 off 5.5 on 1 off 1.001") == ["Fl.6.5s"]
}

test "a (2+1) label that's only a second candidate is kept from any start too" {
  expect codes_for("on 0.8 off 0.9 on 0.8 off 1.3 on 0.8 off 1.9") == ["Fl(3)6.5s", "Fl(2+1)6.5s"]
  expect codes_for("on 0.8 off 1.3 on 0.8 off 1.9 on 0.8 off 0.9")
    == ["Fl(2)5s", "Fl(3)6.5s", "Fl(2+1)6.5s"]
}

test "whatever the readings are, each label for them can be read back" (sighting: Sighting) {
  for found in likely_labels(sighting) { expect label_parser.parse(found.code()) == found }
}

test "quick labels that fit come first, the closest first" {
  expect codes_for("on 0.2 off 0.3") == ["VQ", "Q", "Iso.0.5s"]
  expect codes_for("{"on 0.3 off 0.7 ".repeat(6)} on 2 off 7") == ["Q(6)+LFl.15s", "Fl(7)15s"]
}

test "quick labels come last after a single blink that's slower than any beat" {
  expect codes_for("on 0.3 off 0.9", 10) == ["Q", "Fl.1.2s"]
  expect codes_for("on 0.3 off 1", 50) == ["Fl.1.3s", "Q"]
}

test "a group of three flashes or more is tried as a quick one too" {
  expect codes_for("{"on 0.2 off 0.3 ".repeat(3)} on 0.2 off 4.3") == ["VQ(4)6s", "Fl(4)6s"]
  expect codes_for("{"on 0.3 off 0.5 ".repeat(3)} on 0.3 off 3.3")
    == ["Q(4)6s", "VQ(4)6s", "Fl(4)6s"]
  expect codes_for("on 0.3 off 0.7 on 0.3 off 4.7") == ["Fl(2)6s"]
}

test "ties go to cardinal labels, then Q, then fewer flashes" {
  // Each of these fits both kinds just as well, because of one uneven length.
  expect codes_for("on 0.2 off 0.45 on 0.4 off 0.45 on 0.3 off 3.2")
    == ["VQ(3)5s", "Q(3)5s", "Fl(3)5s"]
  expect codes_for("off 0.45 on 0.2 off 0.45 on 0.4 off 0.45")[..2] == ["Q", "VQ"]
}
