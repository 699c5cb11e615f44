import random
import ./label { Kind }
import ./lights { timings_in }

// Each is at the edge of the rule for a beat, and most are at that of the rule for a flash too.
const edge_beats: List<(Kind, Int, Int)> = [
  (:quick, 375, 376),
  (:quick, 600, 600),
  (:quick, 300, 900),
  (:very_quick, 188, 188),
  (:very_quick, 375, 375),
]

test "finds a timing whenever trying every one does" (seed: u32) {
  var rng = random.new(seed)
  for (kind, flash, gap) in edge_beats {
    lights: List<List<Int>> = [
      [flash, gap],
      [flash, gap, flash, 3 * gap / 2],
      [flash, gap, flash, gap, flash, 3 * gap / 2],
      [flash, gap, flash, gap, 2000, 2001],
    ]
    for phases in lights {
      is_open = phases.size == 2 and rng.below(2) == 0
      beat = Rhythm {
        kind,
        groups: [phases.size / 2],
        ends_long: phases.has(2000),
        period: if is_open { none } else { phases.sum() + rng.below(7) - 3 },
      }

      windows = phases.map(phase => {
        shortest = phase - rng.below(3)
        Window { shortest, longest: shortest + 1 + rng.below(2) }
      })

      allowed = timings_in(windows)
        .filter(timing => (is_open or timing.sum() == beat.period) and beat.fault(timing) is none)
      if solve(beat, windows) is some(found) {
        expect allowed.any(timing => timing == found)
      } else {
        expect allowed.is_empty()
      }
    }
  }
}
