import ./label { Groups, Kind }
import ./label_parser { parse }
import ./lights { cycle_from, phases_by_role, timings_in }
import ./rhythm { rhythm_of }

fn misfit_of(code: Str, text: Str, tolerance: Tolerance = 250) -> Size? {
  beat = rhythm_of(parse(code)) else panic("{code} isn't a fixed light")
  best_fit(beat, Observation.parse(text), tolerance)?.misfit
}

test "a bare label fits any flash length that it allows" {
  expect misfit_of("Fl.10s", each("on 0.1 off 9.9", "off 8.5 on 1.5")) == 0
  expect misfit_of("Fl.10s", "on 1.2 off 9.2") == 200
  expect misfit_of("Fl.10s", each("on 1 off 8", "on 9 off 1")) is none
  expect misfit_of("LFl.10s", "on 1.9 off 8.1") == 100
  expect misfit_of("LFl.10s", "on 1 off 9") is none
}

test "lights with as many flashes aren't mistaken for each other" {
  seen = "on 0.3 off 0.4 on 0.3 off 1.2 on 0.3 off 3.5"
  expect misfit_of("Fl(2+1)6s", seen) == 0
  expect misfit_of(each("Fl(3)6s", "Fl(1+2)6s", "Fl.2s"), seen) is none
  expect misfit_of("Fl(2)10s", "on 0.5 off 4.5 on 0.5 off 4.5") is none
}

table Shape   | kind: Kind | first: Int | second: Int? {
  single      | :flashing  | 1          | none
  even        | :isophase  | 1          | none
  double      | :occulting | 2          | none
  triple      | :flashing  | 3          | none
  two_singles | :flashing  | 1          | 1
  composite   | :flashing  | 2          | 1
}

// Every way to split `total` into `count` phases.
fn splits(total: Int, count: Int) -> List<List<Millis>> {
  if count == 1 { return [[total]] }
  var all = List<List<Millis>>()
  for first in 1..total {
    for others in splits(total - first, count - 1) { all.push(others + [first]) }
  }

  all
}

type TinyPeriod = Int where 2 <= it <= 15
type TinyReading = Int where 1 <= it <= 7
type TinyCount = Int where 0 <= it <= 3

test "finds what trying every timing finds" (
  shape: Shape,
  period: TinyPeriod,
  starts_lit: Bool,
  readings: [TinyReading; 9],
  extra: TinyCount,
) {
  groups: Groups = if shape.second is some(second) { [shape.first, second] } else { [shape.first] }
  beat = Rhythm { kind: shape.kind, groups, period }
  phase_count = 2 * groups.sum()
  seen = Observation { starts_lit, readings: List.filled_by(phase_count + extra, i => readings[i]) }

  timings = splits(period, phase_count).filter(phases => beat.fault(phases) is none)
  misfits = timings.filter_map(phases => seen.misfit(cycle_from(beat.starts_lit(), phases)))
  for tolerance in 0..8 {
    expect best_fit(beat, seen, tolerance)?.misfit
      == misfits.filter(misfit => misfit <= tolerance).min()
  }
}

test "finds a period whenever trying every period does" (
  shape: Shape,
  starts_lit: Bool,
  readings: [TinyReading; 9],
  extra: TinyCount,
) {
  groups: Groups = if shape.second is some(second) { [shape.first, second] } else { [shape.first] }
  beat = Rhythm { kind: shape.kind, groups, period: 1 }
  count = 2 * groups.sum() + extra
  seen = Observation { starts_lit, readings: List.filled_by(count, i => readings[i]) }
  for tolerance in 0..4 {
    expect (with_any_period(shape.kind, groups, seen, tolerance) is not none)
      == List
        .filled_by(100, i => i + 1)
        .any(period => best_fit(Rhythm { ..beat, period }, seen, tolerance) is not none)
  }
}

type Nudge = Int where -2 <= it <= 2

const long_groups: List<Groups> = [[1], [2], [2, 1], [1, 1, 1], [1, 2, 1]]

// Each length is at the edge of a rule: a flash of 2 s, a pause of 1.5 gaps and a rest as long.
test "finds a long-flashing light whenever trying every nearby timing does" (
  nudges: [Nudge; 8],
  drift: Nudge,
  start: u8,
) {
  for groups in long_groups {
    phases = phases_by_role(groups, (index, role) => {
      nudges[index] + if role is :mark | :gap { 2000 } else { 3000 }
    })

    beat = Rhythm { kind: :long_flashing, groups, period: phases.sum() + drift }
    nearby = phases.map(phase => Window { shortest: phase - 1, longest: phase + 1 })
    has_timing = List.filled_by(groups.sum(), mark => 2 * mark).any(first => {
      timings_in(nearby[first..] + nearby[..first])
        .any(timing => timing.sum() == beat.period and beat.fault(timing) is none)
    })

    turn = Int(start) % phases.size
    seen = Observation { starts_lit: turn % 2 == 0, readings: phases[turn..] + phases[..turn] }
    expect (best_fit(beat, seen, 1) is not none) == has_timing
  }
}

test "finds a period just under a day, when a whole day doesn't fit" {
  // Only the two gaps have any play, so the periods that fit are 2 ms apart.
  short = "on 0.999 off 1 on 0.999 off 1 on 0.999 off 86394.998"
  long = "on 1.001 off 1 on 1.001 off 1 on 1.001 off 86395"
  seen = Observation.parse("{long} {short} on 1")
  expect with_any_period(:flashing, [3], seen, 1)?.period == 86_399_999
}

test "a continuous light without a period fits any beat that its kind allows" {
  quick = Rhythm { kind: :quick, groups: [1], period: none }
  (text, misfit) = each(
    (each("on 0.3 off 0.451", "off 0.6 on 0.6", "off 0.2 on 0.3 off 0.4"), 0),
    ("on 0.3 off 0.45", 1),
    ("on 0.6 off 0.4", 100),
    ("on 0.5 off 1 on 0.5 off 1", 150),
  )
  expect best_fit(quick, Observation.parse(text), 250)?.misfit == misfit
}
