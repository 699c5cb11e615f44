// Lays out a rhythm's phases, from the lengths that were supplied and usual ones for the others.
part quick_schedule, proofs/schedule

import ./cycle { Cycle, cycle_of }
import ./observation { Window, lie_within }
import ./quick_timing
import ./refusal { Refusal }
import ./rhythm {
  Fault, Rhythm, Role, allows, roles_of, roles_of_one_group, shortest_long_flash, shortest_pause,
}
import ./seconds { Millis, max_millis }

// Each list is empty if nothing was supplied, and one length stands for them all. With +LFl, one
// flash stands for the quick ones, and a second for the long one.
pub data Lengths {
  flashes: List<Millis> = [],
  eclipses: List<Millis> = [],
  gaps: List<Millis> = [],
}

const usual_flash = 500
const usual_eclipse = 1000
const usual_gap = 1000
const gaps_per_pause = 3

// Reads lists of seconds, such as "0.5,0.5,1".
pub fn Lengths.read(flashes: Str?, eclipses: Str?, gaps: Str?) -> Lengths {
  Lengths { flashes: read_list(flashes), eclipses: read_list(eclipses), gaps: read_list(gaps) }
}

fn read_list(text: Str?) -> List<Millis> {
  list = text else return []
  list.split(',').map(item => seconds.read_length(item.trim()))
}

// Names the lengths that the rhythm needs, and that weren't supplied.
pub fn Lengths.missing(self, rhythm: Rhythm) -> List<Text> {
  // If none is named, there's nothing left to assume.
  claim every one: Cycle {
    every other: Cycle {
      if result.is_empty() and has_lengths(one, rhythm, self) and has_lengths(other, rhythm, self) {
        one == other
      }
    }
  } by {
    lengths_settle_timing(rhythm, self, one, other)
  }

  var names = List<Text>()
  if rhythm.kind is not :isophase | :occulting and @flashes.is_empty() { names.push("flash") }
  if rhythm.ends_long and @flashes.size == 1 { names.push("long flash") }
  if rhythm.kind is :occulting and @eclipses.is_empty() { names.push("eclipse") }
  if (rhythm.groups != [1] or rhythm.period is none) and @gaps.is_empty() {
    names.push("gap")
  } else if rhythm.roles().has(:pause) and @gaps.size < rhythm.groups.sum() - 1 {
    names.push("between-group gap")
  }

  names
}

pub fn Lengths.check_for_fixed_light(self) {
  if self != Lengths {} { fail Refusal { message: "a fixed light takes no lengths" } }
}

spec fn is_used(supplied: [Millis], phases: [Millis]) -> Bool {
  every index in 0..phases.size / 2 {
    supplied.size == 0
      or supplied.get(if supplied.size == 1 { 0 } else { index }) == phases[2 * index]
  }
}

spec fn are_flashes_used(supplied: [Millis], ends_long: Bool, phases: [Millis]) -> Bool {
  if not ends_long or supplied.size > 2 { return is_used(supplied, phases) }

  long = phases.size / 2 - 1
  (supplied.size == 0 or every index in 0..long { phases[2 * index] == supplied[0] })
    and (supplied.size < 2 or phases.get(2 * long) == supplied[1])
}

// A single length is for every gap inside a group, if there are any. Otherwise each is for what
// follows the next mark.
spec fn are_gaps_used(supplied: [Millis], roles: [Role], phases: [Millis]) -> Bool {
  if supplied.size == 1 and roles.has(:gap) {
    every index, role in roles { role is not :gap or phases.get(index) == supplied[0] }
  } else {
    every index, gap in supplied { phases.get(2 * index + 1) == gap }
  }
}

// Whether this is a timing of the rhythm that has every length that was supplied.
pub spec fn has_lengths(cycle: Cycle, rhythm: Rhythm, lengths: Lengths) -> Bool {
  allows(rhythm, cycle)
    and are_flashes_used(lengths.flashes, rhythm.ends_long, cycle.phases)
    and is_used(lengths.eclipses, cycle.phases)
    and are_gaps_used(lengths.gaps, roles_of(rhythm.groups), cycle.phases)
}

// Whether the lengths give this cycle's marks, and each of the times between them.
spec fn spells_out(lengths: Lengths, cycle: Cycle) -> Bool {
  count = cycle.phases.size / 2
  marks = if cycle.starts_lit { lengths.flashes } else { lengths.eclipses }
  others = if cycle.starts_lit { lengths.eclipses } else { lengths.flashes }
  (marks.size == 1 or marks.size == count)
    and is_used(marks, cycle.phases)
    and others.size == 0
    and count - 1 <= lengths.gaps.size <= count
    and every index, gap in lengths.gaps { cycle.phases[2 * index + 1] == gap }
}

// Whether a quick light takes as many lengths as these.
spec fn has_quick_counts(lengths: Lengths, rhythm: Rhythm) -> Bool {
  count = rhythm.groups.sum()
  flashes = lengths.flashes.size
  lengths.eclipses.size == 0
    and (flashes <= 1 or flashes == count or (flashes == 2 and rhythm.ends_long))
    and (lengths.gaps.size <= 1 or count - 1 <= lengths.gaps.size <= count)
}

pub fn lay_out(rhythm: Rhythm, lengths: Lengths) -> Cycle {
  claim if succeeds and rhythm.period is some(period) { result.phases.sum() == period }
  claim if succeeds { allows(rhythm, result) }

  // Every flash or eclipse has the length that was supplied for it.
  claim if succeeds {
    are_flashes_used(lengths.flashes, rhythm.ends_long, result.phases)
      and is_used(lengths.eclipses, result.phases)
  }

  claim if succeeds and not lengths.flashes.is_empty() { result.starts_lit }
  claim if succeeds and not lengths.eclipses.is_empty() { not result.starts_lit }

  claim if succeeds {
    are_gaps_used(lengths.gaps, roles_of(rhythm.groups), result.phases)
  }

  // Lengths that the label allows aren't refused.
  claim every wanted: Cycle {
    if allows(rhythm, wanted) and spells_out(lengths, wanted) {
      // With no period and no gap, a continuous light's beat is left open.
      succeeds and (result == wanted or (rhythm.period is none and lengths.gaps.size == 0))
    }
  }

  // A quick light is only refused if no timing is possible, whichever lengths are left out.
  claim every wanted: Cycle {
    if rhythm.kind.is_quick()
        and has_quick_counts(lengths, rhythm)
        and has_lengths(wanted, rhythm, lengths) {
      succeeds
    }
  }

  check_marks(rhythm, lengths)
  if rhythm.kind.is_quick() {
    proof spelled_out_lengths_are_had(rhythm, lengths)
    quick = lay_out_quick(rhythm, lengths)
    prove every wanted: Cycle {
      if allows(rhythm, wanted)
          and spells_out(lengths, wanted)
          and (rhythm.period is not none or lengths.gaps.size > 0) {
        quick == wanted
      }
    } by {
      lengths_settle_timing(rhythm, lengths, quick, wanted)
    }

    return quick
  }

  marks = choose_marks(rhythm, lengths)
  gaps = choose_gaps(rhythm, marks, lengths.gaps)
  leading =
    List.filled_by(2 * marks.size - 1, i => if i % 2 == 0 { marks[i / 2] } else { gaps[i / 2] })

  prove every wanted: Cycle {
    if allows(rhythm, wanted) and spells_out(lengths, wanted) {
      leading + [wanted.phases[leading.size]] == wanted.phases
        and leading.sum() + wanted.phases[leading.size] == rhythm.period
        and (gaps.size != marks.size or marks.sum() + gaps.sum() == rhythm.period)
    }
  } by {
    prove leading == wanted.phases[..leading.size]
    if gaps.size == marks.size { sum_by_turns(marks, gaps, wanted.phases, marks.size) }
  }

  prove if gaps.size == marks.size {
    leading.sum() + gaps[gaps.size - 1] == marks.sum() + gaps.sum()
  } by {
    sum_by_turns(marks, gaps, leading, marks.size - 1)
  }

  total = marks.sum() + gaps.sum()
  if gaps.size == marks.size and total != rhythm.period { fail wrong_total(rhythm, total) }

  cycle =
    Cycle.close(rhythm.starts_lit(), leading, rhythm.stated_period()) else fail no_room(rhythm)
  if rhythm.fault(cycle.phases) is some(fault) { fail refuse(rhythm, fault.message) }
  cycle
}

// Refuses the wrong kind of mark, or the wrong number of them.
fn check_marks(rhythm: Rhythm, lengths: Lengths) {
  if rhythm.starts_lit() and not lengths.eclipses.is_empty() {
    fail refuse(rhythm, "it takes the lengths of flashes and gaps, and not of eclipses")
  }

  if not rhythm.starts_lit() and not lengths.flashes.is_empty() {
    fail refuse(rhythm, "it takes the lengths of eclipses and gaps, and not of flashes")
  }

  count = rhythm.groups.sum()
  given = lengths.flashes.size + lengths.eclipses.size
  if given > 1 and given != count and not (given == 2 and rhythm.ends_long) {
    fail refuse(rhythm, "it blinks {count.with_noun("time")}, but has {given} lengths")
  }
}

fn choose_marks(rhythm: Rhythm, lengths: Lengths) -> List<Millis> {
  count = rhythm.groups.sum()
  supplied = if rhythm.starts_lit() { lengths.flashes } else { lengths.eclipses }
  match supplied {
    [] if lengths.gaps.size == count =>
      share_out(rhythm.stated_period() - lengths.gaps.sum(), rhythm)
    [] => List.filled(count, usual_mark(rhythm, lengths.gaps))
    [length] => List.filled(count, length)
    else => supplied
  }
}

// Marks that add up to `time`, and differ by a millisecond at most.
fn share_out(time: Int, rhythm: Rhythm) -> List<Millis> {
  count = rhythm.groups.sum()
  List.filled_by(count, index => Millis.of((time + index) / count) else fail no_room(rhythm))
}

// A short period gets shorter marks, so that there's room for gaps that are as long, and for those
// that were supplied.
fn usual_mark(rhythm: Rhythm, gaps: [Millis]) -> Millis {
  count = rhythm.groups.sum()
  room = rhythm.stated_period() - least_time_between_marks(rhythm, gaps)
  share = tidy(min(rhythm.stated_period() / (count + gap_shares(rhythm)), room / count))
  length = match rhythm.kind {
    :flashing => min(usual_flash, share)
    :occulting => min(usual_eclipse, share)
    :long_flashing => shortest_long_flash
    :isophase => rhythm.stated_period() / 2
    :fixed => panic("a fixed light has no rhythm")
    :quick | :very_quick => panic("a quick light has its own usual lengths")
  }

  Millis.of(length) else fail no_room(rhythm)
}

// The supplied gaps, and the shortest pauses and rest that the label allows beside them.
fn least_time_between_marks(rhythm: Rhythm, gaps: [Millis]) -> Int {
  roles = rhythm.roles().filter(role => role is :gap | :pause)
  if gaps.size != roles.size {
    [gap] = gaps else return 0
    return roles.count(role => role is :gap) * gap + rhythm.groups.size * shortest_pause(gap)
  }

  var rest = 0
  for index, gap in gaps {
    rest = max(rest, if roles[index] is :gap { shortest_pause(gap) } else { gap })
  }

  gaps.sum() + rest
}

// Returns what follows each mark. The last is left out unless it was supplied.
fn choose_gaps(rhythm: Rhythm, marks: [Millis], supplied: [Millis]) -> List<Millis> {
  require marks.size == rhythm.groups.sum()
  claim if marks.size - 1 <= supplied.size <= marks.size {
    succeeds and result == supplied
  } else {
    if succeeds {
      result.size == marks.size - 1 and supplied.size <= 1 and every gap in supplied {
        roles_of(rhythm.groups).has(:gap) and every index, length in result {
          roles_of(rhythm.groups)[2 * index + 1] is not :gap or length == gap
        }
      }
    }
  }

  roles = rhythm.roles().filter(role => role is :gap | :pause)
  proof spaces_in_turn(roles_of(rhythm.groups), marks.size)
  if supplied.size == roles.size or supplied.size == marks.size { return copy supplied }

  inner_count = roles.count(role => role is :gap)
  room = rhythm.stated_period() - marks.sum()
  gap: Int = match supplied {
    [] => min(max(usual_gap, marks[0]), tidy(room / gap_shares(rhythm)))
    [length] if inner_count > 0 => length
    else => fail wrong_gap_count(rhythm, supplied.size)
  }

  pause = min(gaps_per_pause * gap, (room - inner_count * gap) / rhythm.groups.size)
  roles.map(role => Millis.of(if role is :gap { gap } else { pause }) else fail no_room(rhythm))
}

// How many usual gaps would fill the gaps, the pauses and a rest as long as a pause.
fn gap_shares(rhythm: Rhythm) -> Int { rhythm.groups.sum(size => size - 1 + gaps_per_pause) }

// Rounds down to a tenth of a second, unless that would leave nothing. No phase is under 1 ms.
fn tidy(millis: Int) -> Int {
  if millis < 100 { max(millis, 1) } else { millis - millis % 100 }
}

fn no_room(rhythm: Rhythm) -> Refusal { refuse(rhythm, "its phases don't fit in the period") }

fn wrong_total(rhythm: Rhythm, total: Int) -> Refusal {
  refuse(rhythm, "its phases add up to {seconds.show(total)} s")
}

fn wrong_gap_count(rhythm: Rhythm, given: Int) -> Refusal {
  refuse(rhythm, "it has {rhythm.groups.sum().with_noun("gap")}, and not {given}")
}

fn refuse(rhythm: Rhythm, reason: Str) -> Refusal {
  Refusal { message: "can't time {rhythm.label().code()}: {reason}" }
}
