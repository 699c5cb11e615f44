// Charts give round periods, so `identify` moves an odd one to a half second beside it that fits.
import ./fitting
import ./observation { Observation }
import ./rhythm { Rhythm }
import ./seconds { Millis, Tolerance }

const half_second = 500

// Keeps the order. Of two rhythms that become the same, the first stays.
pub fn round_all(rhythms: [Rhythm], seen: Observation, tolerance: Tolerance) -> List<Rhythm> {
  var kept = List<Rhythm>()
  for rhythm in rhythms { kept.push_unique(rounded(rhythm, seen, tolerance)) }
  kept
}

// If both half seconds fit, it takes the nearer, or the longer in a tie.
fn rounded(rhythm: Rhythm, seen: Observation, tolerance: Tolerance) -> Rhythm {
  period = rhythm.period else return rhythm
  below = period - period % half_second
  if below == period { return rhythm }

  above = below + half_second
  (nearer, further) = if period - below < above - period { (below, above) } else { (above, below) }
  with_period(rhythm, nearer, seen, tolerance)
    else with_period(rhythm, further, seen, tolerance)
    else rhythm
}

// Returns none if the rhythm doesn't fit with that period.
fn with_period(rhythm: Rhythm, period: Int, seen: Observation, tolerance: Tolerance) -> Rhythm? {
  moved = Rhythm { ..rhythm, period: try Millis.of(period) }
  if fitting.best_fit(moved, seen, tolerance) is none { none } else { moved }
}
