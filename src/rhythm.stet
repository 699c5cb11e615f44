// What a label requires of a light's timing.
import ./label { Groups, Kind, Label }
import ./refusal { Refusal }
import ./seconds { Millis }

pub const shortest_long_flash = 2000

// The parts of a label that say how a light blinks. A fixed light has none.
pub data Rhythm { kind: Kind, groups: Groups, period: Millis } where kind is not :fixed

pub type Role =
  | mark   // a flash, or the eclipse of an occulting light
  | gap    // between the marks of a group
  | pause  // between two groups
  | rest   // after the last group

// The ways that a timing can contradict its label.
pub table Fault  | message: Str {
  unequal_halves | "it has to be lit and dark for the same number of milliseconds"
  too_much_light | "it has to be dark for longer than it's lit"
  too_much_dark  | "it has to be lit for longer than it's dark"
  short_flash    | "a long flash lasts at least 2 s"
  uneven_gaps    | "the gaps inside groups have to be equal"
  blurred_groups | "the gap after a group has to be at least 1.5 times a gap inside one"
  short_rest     | "the gap that ends the period has to be the longest"
}

// Returns none for a fixed light.
pub fn rhythm_of(light: Label) -> Rhythm? {
  claim if succeeds and result is some(rhythm) { light.period == rhythm.period }

  if light.kind is :fixed { return none }
  period = light.period
    else fail Refusal { message: "{light.code()} has no period, so it can't be timed" }
  Rhythm { kind: light.kind, groups: light.groups, period }
}

pub fn Rhythm.label(self) -> Label { Label { kind: @kind, groups: @groups, period: @period } }

// A cycle begins with its first mark.
pub fn Rhythm.starts_lit(self) -> Bool { @kind is not :occulting }

// The role of each phase of the cycle.
pub fn Rhythm.roles(self) -> List<Role> {
  var roles = List<Role>()
  for index, size in @groups {
    for _ in 1..size { roles.extend([:mark, :gap]) }
    roles.extend([:mark, if index + 1 < @groups.size { :pause } else { :rest }])
  }

  roles
}

// The shortest pause or rest that keeps groups apart.
pub fn shortest_pause(gap: Int) -> Int { (3 * gap).ceil_div(2) }

// Says why these phases, which fill one period, aren't a light of this rhythm.
pub fn Rhythm.fault(self, phases: [Millis]) -> Fault? {
  roles = @roles()
  marks = with_role(phases, roles, :mark)
  gaps = with_role(phases, roles, :gap)
  pauses = with_role(phases, roles, :pause)
  rest = phases[phases.size - 1]

  if @kind is :isophase {
    return if marks.sum() == rest { none } else { :unequal_halves }
  }

  if 2 * marks.sum() >= @period {
    return if @starts_lit() { :too_much_light } else { :too_much_dark }
  }

  if @kind is :long_flashing and marks.any(mark => mark < shortest_long_flash) {
    return :short_flash
  }

  if gaps.first() is some(gap) {
    if gaps.any(other => other != gap) { return :uneven_gaps }
    if rest < shortest_pause(gap) or pauses.any(pause => pause < shortest_pause(gap)) {
      return :blurred_groups
    }
  }

  if pauses.any(pause => pause > rest) { return :short_rest }

  none
}

// Picks from a list that has an item for each phase.
pub fn with_role<T: Copy>(items: [T], roles: [Role], role: Role) -> List<T> {
  require items.size == roles.size

  var picked = List<T>()
  for index, item in items {
    if roles[index] == role { picked.push(item) }
  }

  picked
}
