// A helper for tests, which times a light as a faultless student would.
import ./cycle { Cycle }
import ./observation { Observation }
import ./seconds { Millis }

// The watch begins `start` milliseconds after a period does.
pub fn watch(light: Cycle, start: Int, duration: Int) -> Observation {
  var readings = List<Millis>(), is_lit = light.starts_lit, starts_lit = is_lit, now = 0
  while now < start + duration {
    for phase in light.phases {
      overlap = min(now + phase, start + duration) - max(now, start)
      if overlap > 0 {
        if readings.is_empty() { starts_lit = is_lit }
        readings.push(overlap)
      }

      now += phase
      is_lit = not is_lit
    }
  }

  Observation { starts_lit, readings }
}
