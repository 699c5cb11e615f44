// The proof that `identify` never sends a faultless watcher to the wrong side of a cardinal mark.
import ./any_start { is_faultless, true_watch_matches }
import ../answer { cardinal_advice }
import ../cardinal { Side, is_cardinal, perfect_fits_agree }
import ../cycle { Cycle }
import ../fitting { could_make }
import ../identification { labels_for }
import ../matching { Sighting }
import ../rhythm { Rhythm, allows, is_rhythm_of }

// This holds wherever the watch starts, however short it is, and at any tolerance.
pub proof fn faultless_watch_gets_no_other_side(
  sighting: Sighting,
  mark: Rhythm,
  side: Side,
  cycle: Cycle,
  start: Size,
) {
  require is_cardinal(mark, side), allows(mark, cycle), is_faultless(sighting.seen, cycle, start)
  claim if labels_for(sighting) is [first, ..]
      and cardinal_advice(first, sighting.seen) is some(:pass(named)) {
    named == side
  }

  if sighting.seen.readings.sum() >= 15_000 {
    // The watch covers a period, so the mark fits it perfectly, and so does any that's put first.
    prove cycle.period <= 15_000
    true_watch_matches(sighting.seen, cycle, start)
    listed = Rhythm { ..mark, period: if side is :north { none } else { mark.period } }
    prove cardinal.is_one_of_eight(listed) and could_make(listed, sighting.seen, 0)
    prove every other: Rhythm {
      every named: Side {
        if is_cardinal(other, named) and could_make(other, sighting.seen, 0) { named == side }
      }
    } by {
      perfect_fits_agree(sighting.seen, mark, side, other, named)
    }
  }
}
