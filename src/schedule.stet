// Lays out a rhythm's phases, from the lengths that were supplied and usual ones for the others.
part ordinary_schedule, quick_schedule, proofs/schedule

import ./cycle { Cycle, cycle_of }
import ./observation { Window, lie_within }
import ./quick_timing
import ./refusal { Refusal }
import ./rhythm {
  Fault, Rhythm, Role, allows, roles_of, roles_of_one_group, shortest_long_flash, shortest_pause,
}
import ./seconds { Millis, max_millis }

// Each list is empty if nothing was supplied, and one length stands for them all. With +LFl, one
// flash stands for the quick ones, and a second for the long one.
pub data Lengths {
  flashes: List<Millis> = [],
  eclipses: List<Millis> = [],
  gaps: List<Millis> = [],
}

// Reads lists of seconds, such as "0.5,0.5,1".
pub fn Lengths.read(flashes: Str?, eclipses: Str?, gaps: Str?) -> Lengths {
  Lengths { flashes: read_list(flashes), eclipses: read_list(eclipses), gaps: read_list(gaps) }
}

fn read_list(text: Str?) -> List<Millis> {
  list = text else return []
  list.split(',').map(item => seconds.read_length(item.trim()))
}

// Names the lengths that the rhythm needs, and that weren't supplied.
pub fn Lengths.missing(self, rhythm: Rhythm) -> List<Text> {
  // If none is named, there's nothing left to assume.
  claim every one: Cycle {
    every other: Cycle {
      if result.is_empty() and has_lengths(one, rhythm, self) and has_lengths(other, rhythm, self) {
        one == other
      }
    }
  } by {
    lengths_settle_timing(rhythm, self, one, other)
  }

  var names = List<Text>()
  if rhythm.kind is not :isophase | :occulting and @flashes.is_empty() { names.push("flash") }
  if rhythm.ends_long and @flashes.size == 1 { names.push("long flash") }
  if rhythm.kind is :occulting and @eclipses.is_empty() { names.push("eclipse") }
  if (rhythm.groups != [1] or rhythm.period is none) and @gaps.is_empty() {
    names.push("gap")
  } else if rhythm.roles().has(:pause) and @gaps.size < rhythm.groups.sum() - 1 {
    names.push("between-group gap")
  }

  names
}

pub fn Lengths.check_for_fixed_light(self) {
  if self != Lengths {} { fail Refusal { message: "a fixed light takes no lengths" } }
}

spec fn is_used(supplied: [Millis], phases: [Millis]) -> Bool {
  every index in 0..phases.size / 2 {
    supplied.size == 0
      or supplied.get(if supplied.size == 1 { 0 } else { index }) == phases[2 * index]
  }
}

spec fn are_flashes_used(supplied: [Millis], ends_long: Bool, phases: [Millis]) -> Bool {
  if not ends_long or supplied.size > 2 { return is_used(supplied, phases) }

  long = phases.size / 2 - 1
  (supplied.size == 0 or every index in 0..long { phases[2 * index] == supplied[0] })
    and (supplied.size < 2 or phases.get(2 * long) == supplied[1])
}

// A single length is for every gap inside a group, if there are any. Otherwise each is for what
// follows the next mark.
spec fn are_gaps_used(supplied: [Millis], roles: [Role], phases: [Millis]) -> Bool {
  if supplied.size == 1 and roles.has(:gap) {
    every index, role in roles { role is not :gap or phases.get(index) == supplied[0] }
  } else {
    every index, gap in supplied { phases.get(2 * index + 1) == gap }
  }
}

// Whether this is a timing of the rhythm that has every length that was supplied.
pub spec fn has_lengths(cycle: Cycle, rhythm: Rhythm, lengths: Lengths) -> Bool {
  allows(rhythm, cycle)
    and are_flashes_used(lengths.flashes, rhythm.ends_long, cycle.phases)
    and is_used(lengths.eclipses, cycle.phases)
    and are_gaps_used(lengths.gaps, roles_of(rhythm.groups), cycle.phases)
}

// Whether the lengths give this cycle's marks, and each of the times between them.
spec fn spells_out(lengths: Lengths, cycle: Cycle) -> Bool {
  count = cycle.phases.size / 2
  marks = if cycle.starts_lit { lengths.flashes } else { lengths.eclipses }
  others = if cycle.starts_lit { lengths.eclipses } else { lengths.flashes }
  (marks.size == 1 or marks.size == count)
    and is_used(marks, cycle.phases)
    and others.size == 0
    and count - 1 <= lengths.gaps.size <= count
    and every index, gap in lengths.gaps { cycle.phases[2 * index + 1] == gap }
}

// Whether the marks that were supplied are of the rhythm's kind, and there's one or one for each.
spec fn has_marks_of(lengths: Lengths, rhythm: Rhythm) -> Bool {
  marks = if rhythm.starts_lit() { lengths.flashes } else { lengths.eclipses }
  others = if rhythm.starts_lit() { lengths.eclipses } else { lengths.flashes }
  others.size == 0 and (marks.size <= 1 or marks.size == rhythm.groups.sum())
}

// Whether a quick light takes as many lengths as these.
spec fn has_quick_counts(lengths: Lengths, rhythm: Rhythm) -> Bool {
  count = rhythm.groups.sum()
  flashes = lengths.flashes.size
  lengths.eclipses.size == 0
    and (flashes <= 1 or flashes == count or (flashes == 2 and rhythm.ends_long))
    and (lengths.gaps.size <= 1 or count - 1 <= lengths.gaps.size <= count)
}

pub fn lay_out(rhythm: Rhythm, lengths: Lengths) -> Cycle {
  claim if succeeds and rhythm.period is some(period) { result.phases.sum() == period }
  claim if succeeds { allows(rhythm, result) }

  // Every flash or eclipse has the length that was supplied for it.
  claim if succeeds {
    are_flashes_used(lengths.flashes, rhythm.ends_long, result.phases)
      and is_used(lengths.eclipses, result.phases)
  }

  claim if succeeds and not lengths.flashes.is_empty() { result.starts_lit }
  claim if succeeds and not lengths.eclipses.is_empty() { not result.starts_lit }

  claim if succeeds {
    are_gaps_used(lengths.gaps, roles_of(rhythm.groups), result.phases)
  }

  // Lengths that the label allows aren't refused.
  claim every wanted: Cycle {
    if allows(rhythm, wanted) and spells_out(lengths, wanted) {
      // With no period and no gap, a continuous light's beat is left open.
      succeeds and (result == wanted or (rhythm.period is none and lengths.gaps.size == 0))
    }
  }

  // A quick light is only refused if no timing is possible, whichever lengths are left out.
  claim every wanted: Cycle {
    if rhythm.kind.is_quick()
        and has_quick_counts(lengths, rhythm)
        and has_lengths(wanted, rhythm, lengths) {
      succeeds
    }
  }

  check_marks(rhythm, lengths)
  if rhythm.kind.is_quick() {
    lay_out_quick(rhythm, lengths)
  } else {
    lay_out_ordinary(rhythm, lengths)
  }
}

// Refuses the wrong kind of mark, or the wrong number of them.
fn check_marks(rhythm: Rhythm, lengths: Lengths) {
  if rhythm.starts_lit() and not lengths.eclipses.is_empty() {
    fail refuse(rhythm, "it takes the lengths of flashes and gaps, and not of eclipses")
  }

  if not rhythm.starts_lit() and not lengths.flashes.is_empty() {
    fail refuse(rhythm, "it takes the lengths of eclipses and gaps, and not of flashes")
  }

  count = rhythm.groups.sum()
  given = lengths.flashes.size + lengths.eclipses.size
  if given > 1 and given != count and not (given == 2 and rhythm.ends_long) {
    fail refuse(rhythm, "it blinks {count.with_noun("time")}, but has {given} lengths")
  }
}

fn no_room(rhythm: Rhythm) -> Refusal { refuse(rhythm, "its phases don't fit in the period") }

fn wrong_total(rhythm: Rhythm, total: Int) -> Refusal {
  refuse(rhythm, "its phases add up to {seconds.show(total)} s")
}

fn wrong_gap_count(rhythm: Rhythm, given: Int) -> Refusal {
  refuse(rhythm, "it has {rhythm.groups.sum().with_noun("gap")}, and not {given}")
}

fn refuse(rhythm: Rhythm, reason: Str) -> Refusal {
  Refusal { message: "can't time {rhythm.label().code()}: {reason}" }
}
