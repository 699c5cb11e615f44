// The quick labels that `identify` adds to the others.
import ./cardinal { is_one_of_eight }
import ./fitting { could_make }
import ./label { Kind }
import ./observation { Observation }
import ./rhythm { Rhythm }
import ./seconds { Tolerance }

data Candidate { rhythm: Rhythm, misfit: Size }

pub spec fn has_perfect_mark(seen: Observation) -> Bool {
  any mark: Rhythm { is_one_of_eight(mark) and could_make(mark, seen, 0) }
}

// `others` has the likeliest first, and keeps its order.
pub fn add_to(others: [Rhythm], seen: Observation, tolerance: Tolerance) -> List<Rhythm> {
  proved require every rhythm in others { rhythm.kind is not :quick | :very_quick }
  claim every rhythm in result {
    others.has(rhythm) or (rhythm.kind.is_quick() and could_make(rhythm, seen, tolerance))
  }

  claim every rhythm in others { result.has(rhythm) }
  claim if result.find_where(rhythm => not rhythm.kind.is_quick()) is some(first) {
    others.first() == result[first]
  }

  claim every mark: Rhythm {
    if is_one_of_eight(mark) and could_make(mark, seen, tolerance) { result.has(mark) }
  }

  claim if has_perfect_mark(seen) and result is [first, ..] {
    others.has(first) or (is_one_of_eight(first) and could_make(first, seen, 0))
  }

  quick = closest_first(worth_trying(others), seen, tolerance)
  if others is [likeliest, ..] and blinks_slowly(likeliest) {
    others + quick
  } else {
    quick + others
  }
}

// Whether it blinks once, in a period that's too long to be a beat.
fn blinks_slowly(rhythm: Rhythm) -> Bool {
  rhythm.groups == [1] and rhythm.stated_period() > Kind.quick.pace().longest_beat
}

// They're in the order that settles ties.
fn worth_trying(others: [Rhythm]) -> List<Rhythm> {
  claim every rhythm in result { rhythm.kind.is_quick() }
  claim result.size >= 8 and every mark: Rhythm { is_one_of_eight(mark) == result[..8].has(mark) }

  var rhythms = cardinal.rhythms()
  if others is [likeliest, ..]
      and likeliest.kind is :flashing
      and likeliest.groups is [count]
      and count >= 3 {
    rhythms.push_unique(Rhythm { ..likeliest, kind: :quick })
    rhythms.push_unique(Rhythm { ..likeliest, kind: :very_quick })
  }

  rhythms
}

// Leaves out those that don't fit.
fn closest_first(rhythms: [Rhythm], seen: Observation, tolerance: Tolerance) -> List<Rhythm> {
  claim every rhythm in result { rhythms.has(rhythm) and could_make(rhythm, seen, tolerance) }
  claim every rhythm in rhythms {
    if could_make(rhythm, seen, tolerance) { result.has(rhythm) }
  }

  claim if rhythms.find_where(rhythm => could_make(rhythm, seen, 0)) is some(perfect) {
    result.first() == rhythms[perfect]
  }

  var candidates = List<Candidate>()
  for index, rhythm in rhythms {
    invariant every tried in rhythms[..index] {
      if could_make(tried, seen, tolerance) {
        any candidate in candidates { candidate.rhythm == tried }
      }
    }

    invariant every candidate in candidates {
      could_make(candidate.rhythm, seen, 0) == (candidate.misfit == 0)
    }

    invariant if candidates.find_where(candidate => candidate.misfit == 0) is some(place) {
      rhythms.find_where(other => could_make(other, seen, 0)) is some(perfect)
        and candidates[place].rhythm == rhythms[perfect]
    }

    proof fitting.more_slack_fits(rhythm, seen, 0, tolerance)
    if fitting.best_fit(rhythm, seen, tolerance) is some(fit) {
      candidates.push(Candidate { rhythm, misfit: fit.misfit })
    }
  }

  candidates.sort_by_int(candidate => candidate.misfit)
  candidates.map(candidate => candidate.rhythm)
}
