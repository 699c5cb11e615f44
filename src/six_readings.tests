import random
import ./guessing { Leeway, codes_for }
import ./identification { labels_for }
import ./matching { Sighting }
import ./seconds { Millis }

// Six readings, in tenths of a second. Two of the spaces are often alike, as a single light's are.
fn any_six_readings(edit rng: random.Rng) -> List<Millis> {
  (mark, space) = (2 + rng.below(20), 4 + rng.below(30))
  spaces = [1 + rng.below(space), space, space + rng.below(if rng.below(2) == 0 { 5 } else { 40 })]
  List.filled_by(6, index => {
    100 * if index % 2 == 0 { mark + rng.below(2) } else { spaces[index / 2] }
  })
}

test "six short readings get the same (2+1) label, or none, whichever comes first" (
  seed: u32,
  leeway: Leeway,
  starts_lit: Bool,
) {
  var rng = random.new(seed)
  for _ in 0..10 {
    readings = any_six_readings(edit rng)
    if readings.sum() > 15_000 { continue }

    by_start = List.filled_by(6, first => {
      seen = Observation {
        starts_lit: starts_lit == (first % 2 == 0),
        readings: readings[first..] + readings[..first],
      }

      labels_for(Sighting { seen, color: none, tolerance: 10 * leeway })
        .filter(found => found.groups == [2, 1])
    })

    expect by_start[0].size <= 1 and by_start.all(labels => labels == by_start[0])
  }
}

test "a (2+1) label from another start comes after the other labels that aren't quick" {
  expect codes_for("on 0.3 off 0.9 on 0.3 off 1.1 on 0.3 off 0.3") == ["Fl.1.5s", "Fl(2+1)3s", "Q"]
  expect codes_for("on 0.2 off 0.7 on 0.2 off 1.2 on 0.2 off 0.2") == ["Q", "Fl.1s", "Fl(2+1)2.5s"]
}

test "six readings are tried from each phase up to 15 seconds, and no further" {
  expect codes_for("on 1 off 5.5 on 1 off 5.5 on 1 off 1") == ["Fl.6.5s", "Fl(2+1)15s"]
  expect codes_for("on 1 off 5.5 on 1 off 5.5 on 1 off 1.001") == ["Fl.6.5s"]
}

test "a (2+1) label that's only a second candidate is kept from any start too" {
  expect codes_for("on 0.8 off 0.9 on 0.8 off 1.3 on 0.8 off 1.9") == ["Fl(3)6.5s", "Fl(2+1)6.5s"]
  expect codes_for("on 0.8 off 1.3 on 0.8 off 1.9 on 0.8 off 0.9")
    == ["Fl(2)5s", "Fl(3)6.5s", "Fl(2+1)6.5s"]
}
