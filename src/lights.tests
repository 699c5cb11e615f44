// Helpers for tests, which build lights and their timings.
import random
import ./cycle { Cycle }
import ./label { Groups }
import ./observation { Window }
import ./rhythm { Rhythm, Role }
import ./seconds { Millis }

// A length of up to 3 s, for a test to draw.
pub type ShortMillis = Int where 1 <= it <= 3000

// The cycle that has just these phases.
pub fn cycle_from(starts_lit: Bool, phases: [Millis]) -> Cycle {
  Cycle.close(starts_lit, phases[..phases.size - 1], phases.sum()) else panic("each takes time")
}

// A length for each phase of a light with these groups, from its place and its role.
pub fn phases_by_role(groups: Groups, length_of: fn(Size, Role) -> Int) -> List<Millis> {
  roles = Rhythm { kind: :flashing, groups, period: 1 }.roles()
  List.filled_by(roles.size, index => length_of(index, roles[index]))
}

// A timing with one length for each role. The rest takes what's left of the period.
pub fn even_timing(beat: Rhythm, mark: Millis, gap: Millis, pause: Millis) -> Cycle {
  var phases = phases_by_role(beat.groups, (_, role) => match role {
    :mark => mark
    :gap => gap
    :pause | :rest => pause
  })

  phases[phases.size - 1] += beat.stated_period() - phases.sum()
  cycle_from(beat.starts_lit(), phases)
}

// Draws lengths until they make a timing of this quick rhythm.
pub fn any_quick_timing(beat: Rhythm, edit rng: random.Rng) -> Cycle {
  loop {
    (flash, gap) = (1 + rng.below(600), 1 + rng.below(1200))
    var leading: List<Millis> =
      List.filled_by(2 * beat.groups[0] - 1, index => if index % 2 == 0 { flash } else { gap })
    if beat.ends_long {
      leading[leading.size - 1] = 2000 + rng.below(beat.stated_period() / 2 - 2000)
    }

    light = Cycle.close(true, leading, beat.period else (flash + gap)) else continue
    if beat.fault(light.phases) is none { return light }
  }
}

// Every timing inside the windows.
pub fn timings_in(windows: [Window]) -> List<List<Millis>> {
  last = windows.last() else return [[]]
  var all = List<List<Millis>>()
  for others in timings_in(windows[..windows.size - 1]) {
    for length in last.shortest..=last.longest { all.push(others + [length]) }
  }

  all
}
