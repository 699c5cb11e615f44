// Helpers for the tests of `identify`.
import ./identification { labels_for }
import ./matching { Sighting }
import ./observation { Observation }
import ./seconds { Tolerance }

pub fn codes_for(text: Str, tolerance: Tolerance = 250) -> List<Text> {
  labels_for(Sighting { seen: Observation.parse(text), color: none, tolerance })
    .map(found => found.code())
}

// In hundredths of a second, as a stopwatch shows them.
pub type Hundredths = Int where 20 <= it <= 250
pub type Excess = Int where 0 <= it <= 100
pub type Leeway = Int where 0 <= it <= 50

pub type Slip = Int where -40 <= it <= 40
pub type PeriodCount = Int where 2 <= it <= 4
