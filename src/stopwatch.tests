// Helpers for tests, which time a light as a student would, either faultlessly or roughly.
import random
import ./cycle { Cycle }
import ./observation { Observation }
import ./seconds { Millis }

// The watch begins `start` milliseconds after a period does.
pub fn watch(light: Cycle, start: Int, duration: Int) -> Observation {
  var readings = List<Millis>(), is_lit = light.starts_lit, starts_lit = is_lit, now = 0
  while now < start + duration {
    for phase in light.phases {
      overlap = min(now + phase, start + duration) - max(now, start)
      if overlap > 0 {
        if readings.is_empty() { starts_lit = is_lit }
        readings.push(overlap)
      }

      now += phase
      is_lit = not is_lit
    }
  }

  Observation { starts_lit, readings }
}

// Times six periods, with each whole reading off by up to `spread`. Each phase is off by just that
// much once in each direction, so its true length is midway, though seldom its mean or its median.
pub fn rough_watch(light: Cycle, start: Int, spread: Int, seed: u32) -> Observation {
  var seen = watch(light, start, 6 * light.period), rng = random.new(seed)
  for phase in 0..light.phases.size {
    var slips = List.filled_by(3, _ => rng.below(2 * spread + 1) - spread) + [spread, -spread]
    rng.shuffle(edit slips)
    for turn, slip in slips { seen.readings[1 + phase + turn * light.phases.size] += slip }
  }

  seen
}
