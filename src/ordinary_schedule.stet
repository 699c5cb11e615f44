// Lays out a light that isn't quick. Its marks are chosen first, and then what follows each.
part of schedule

const usual_flash = 500
const usual_eclipse = 1000
const usual_gap = 1000
const gaps_per_pause = 3

fn lay_out_ordinary(rhythm: Rhythm, lengths: Lengths) -> Cycle {
  proved require not rhythm.kind.is_quick(), has_marks_of(lengths, rhythm)
  claim if succeeds { has_lengths(result, rhythm, lengths) }
  claim every wanted: Cycle {
    if allows(rhythm, wanted) and spells_out(lengths, wanted) { succeeds and result == wanted }
  }

  marks = choose_marks(rhythm, lengths)
  gaps = choose_gaps(rhythm, marks, lengths.gaps)
  leading =
    List.filled_by(2 * marks.size - 1, i => if i % 2 == 0 { marks[i / 2] } else { gaps[i / 2] })
  proof turns_add_up(marks, gaps, leading)
  prove every wanted: Cycle {
    if allows(rhythm, wanted) and spells_out(lengths, wanted) {
      leading + [wanted.phases[leading.size]] == wanted.phases
    }
  }

  total = marks.sum() + gaps.sum()
  if gaps.size == marks.size and total != rhythm.period { fail wrong_total(rhythm, total) }

  cycle =
    Cycle.close(rhythm.starts_lit(), leading, rhythm.stated_period()) else fail no_room(rhythm)
  if rhythm.fault(cycle.phases) is some(fault) { fail refuse(rhythm, fault.message) }
  cycle
}

fn choose_marks(rhythm: Rhythm, lengths: Lengths) -> List<Millis> {
  count = rhythm.groups.sum()
  supplied = if rhythm.starts_lit() { lengths.flashes } else { lengths.eclipses }
  match supplied {
    [] if lengths.gaps.size == count =>
      share_out(rhythm.stated_period() - lengths.gaps.sum(), rhythm)
    [] => List.filled(count, usual_mark(rhythm, lengths.gaps))
    [length] => List.filled(count, length)
    else => supplied
  }
}

// Marks that add up to `time`, and differ by a millisecond at most.
fn share_out(time: Int, rhythm: Rhythm) -> List<Millis> {
  count = rhythm.groups.sum()
  List.filled_by(count, index => Millis.of((time + index) / count) else fail no_room(rhythm))
}

// A short period gets shorter marks, so that there's room for gaps that are as long, and for those
// that were supplied.
fn usual_mark(rhythm: Rhythm, gaps: [Millis]) -> Millis {
  if rhythm.kind is :long_flashing { return shortest_long_flash }

  period = rhythm.stated_period()
  if rhythm.kind is :isophase { return Millis.of(period / 2) else fail no_room(rhythm) }

  count = rhythm.groups.sum()
  room = period - least_time_between_marks(rhythm, gaps)
  share = tidy(min(period / (count + gap_shares(rhythm)), room / count))
  min(if rhythm.starts_lit() { usual_flash } else { usual_eclipse }, share)
}

// The supplied gaps, and the shortest pauses and rest that the label allows beside them.
fn least_time_between_marks(rhythm: Rhythm, gaps: [Millis]) -> Int {
  roles = rhythm.roles().filter(role => role is :gap | :pause)
  if gaps.size != roles.size {
    [gap] = gaps else return 0
    return roles.count(role => role is :gap) * gap + rhythm.groups.size * shortest_pause(gap)
  }

  var rest = 0
  for index, gap in gaps {
    rest = max(rest, if roles[index] is :gap { shortest_pause(gap) } else { gap })
  }

  gaps.sum() + rest
}

// Returns what follows each mark. The last is left out unless it was supplied.
fn choose_gaps(rhythm: Rhythm, marks: [Millis], supplied: [Millis]) -> List<Millis> {
  require marks.size == rhythm.groups.sum()
  claim if marks.size - 1 <= supplied.size <= marks.size {
    succeeds and result == supplied
  } else {
    if succeeds {
      result.size == marks.size - 1 and supplied.size <= 1 and every gap in supplied {
        roles_of(rhythm.groups).has(:gap) and every index, length in result {
          roles_of(rhythm.groups)[2 * index + 1] is not :gap or length == gap
        }
      }
    }
  }

  roles = rhythm.roles().filter(role => role is :gap | :pause)
  proof spaces_in_turn(roles_of(rhythm.groups), marks.size)
  if supplied.size == roles.size or supplied.size == marks.size { return copy supplied }

  inner_count = roles.count(role => role is :gap)
  room = rhythm.stated_period() - marks.sum()
  gap: Int = match supplied {
    [] => min(max(usual_gap, marks[0]), tidy(room / gap_shares(rhythm)))
    [length] if inner_count > 0 => length
    else => fail wrong_gap_count(rhythm, supplied.size)
  }

  pause = min(gaps_per_pause * gap, (room - inner_count * gap) / rhythm.groups.size)
  roles.map(role => Millis.of(if role is :gap { gap } else { pause }) else fail no_room(rhythm))
}

// How many usual gaps would fill the gaps, the pauses and a rest as long as a pause.
fn gap_shares(rhythm: Rhythm) -> Int { rhythm.groups.sum(size => size - 1 + gaps_per_pause) }

// Rounds down to a tenth of a second, unless that would leave nothing. No phase is under 1 ms.
fn tidy(millis: Int) -> Int {
  if millis < 100 { max(millis, 1) } else { millis - millis % 100 }
}
