// What a label requires of a light's timing.
part proofs/rhythm

import ./cycle { Cycle }
import ./label { Groups, Kind, Label, beat_limits }
import ./refusal { Refusal }
import ./seconds { Millis }

pub const shortest_long_flash = 2000

// The parts of a label that say how a light blinks. A fixed light has none.
pub data Rhythm {
  kind: Kind,
  groups: Groups,
  ends_long: Bool = false,  // The long flash counts in its group, so Q(6)+LFl has a group of 7.
  period: Millis?,          // Only a continuous quick light may leave it open.
}
  where kind is not :fixed
    and (kind is not :isophase or groups == [1])
    and (not kind.is_quick() or groups.size == 1)
    and (not ends_long or (kind.is_quick() and groups[0] >= 3))
    and (period is not none or (kind.is_quick() and groups == [1]))

pub type Role =
  | mark   // a flash, or the eclipse of an occulting light
  | gap    // between the marks of a group
  | pause  // between two groups
  | rest   // after the last group

// The ways that a timing can contradict its label.
pub table Fault  | message: Str {
  unequal_halves | "it has to be lit and dark for the same number of milliseconds"
  too_much_light | "it has to be dark for longer than it's lit"
  too_much_dark  | "it has to be lit for longer than it's dark"
  short_flash    | "a long flash lasts at least 2 s"
  uneven_gaps    | "the gaps inside groups have to be equal"
  blurred_groups | "the gap after a group has to be at least 1.5 times a gap inside one"
  short_rest     | "the gap that ends the period has to be the longest"
  uneven_flashes | "the quick flashes have to be equal"
  off_beat       | "a flash and a gap have to make a beat: {beat_limits}"
  slow_flash     | "a quick flash can't be longer than a gap"
  short_darkness | "the darkness after the long flash has to be longer than that flash"
}

// The claims' definition of a timing that a label allows. It shares no code with `fault`.
pub spec fn allows(rhythm: Rhythm, cycle: Cycle) -> Bool {
  cycle.starts_lit == (rhythm.kind is not :occulting) and allows_phases(rhythm, cycle.phases)
}

pub spec fn allows_phases(rhythm: Rhythm, phases: [Int]) -> Bool {
  (rhythm.period is none or phases.sum() == rhythm.period)
    and keeps_groups_apart(roles_of(rhythm.groups), phases)
    and match rhythm.kind {
      :isophase => 2 * mark_time(phases) == phases.sum()
      :flashing | :occulting => 2 * mark_time(phases) < phases.sum()
      :long_flashing => 2 * mark_time(phases) < phases.sum()
        and every index, phase in phases { index % 2 == 1 or phase >= 2000 }
      :quick => has_quick_flashes(phases, rhythm.ends_long) and 750 < phases[0] + phases[1] <= 1200
      :very_quick =>
        has_quick_flashes(phases, rhythm.ends_long) and 375 < phases[0] + phases[1] <= 750
      :fixed => false
    }
}

// Quick flashes are equal, and no longer than a gap. A long one is shorter than the darkness after
// it.
pub spec fn has_quick_flashes(phases: [Int], ends_long: Bool) -> Bool {
  last_flash = phases.size - 2
  last_flash >= 0
    and phases[0] <= phases[1]
    and (not ends_long or 2000 <= phases[last_flash] < phases[last_flash + 1])
    and every index, phase in phases {
      index % 2 == 1 or (ends_long and index == last_flash) or phase == phases[0]
    }
}

pub spec fn mark_time(phases: [Int]) -> Int {
  range_list(0, phases.size).sum(index => if index % 2 == 0 { phases[index] } else { 0 })
}

pub spec fn keeps_groups_apart(roles: [Role], phases: [Int]) -> Bool {
  phases.size == roles.size and every one in 0..roles.size {
    every other in 0..roles.size {
      match (roles[one], roles[other]) {
        (:gap, :gap) => phases[one] == phases[other]
        (:gap, :pause | :rest) => 3 * phases[one] <= 2 * phases[other]
        (:pause, :rest) => phases[one] <= phases[other]
        else => true
      }
    }
  }
}

pub spec fn roles_of(groups: Groups) -> List<Role> {
  opaque

  claim result.size == 2 * groups.sum() and is_role_pattern(result)

  range_list(0, 2 * groups.sum()).map(phase => role_at(groups, phase))
}

spec fn role_at(groups: Groups, phase: Int) -> Role {
  if phase % 2 == 0 { return :mark }
  if phase + 1 == 2 * groups.sum() { return :rest }
  ends_group = any count in 1..groups.size { phase + 1 == 2 * groups[..count].sum() }
  if ends_group { :pause } else { :gap }
}

// Every other phase is a mark, and only the last is a rest.
pub spec fn is_role_pattern(roles: [Role]) -> Bool {
  roles.size >= 2 and every index, role in roles {
    (role is :mark) == (index % 2 == 0) and (role is :rest) == (index == roles.size - 1)
  }
}

pub spec fn is_rhythm_of(rhythm: Rhythm, light: Label) -> Bool {
  light.kind == rhythm.kind
    and light.period == rhythm.period
    and light.ends_long == rhythm.ends_long
    and light.groups == if rhythm.ends_long { [rhythm.groups[0] - 1] } else { rhythm.groups }
}

// Returns none for a fixed light.
pub fn rhythm_of(light: Label) -> Rhythm? {
  claim if succeeds and result is some(rhythm) { is_rhythm_of(rhythm, light) }

  if light.kind is :fixed { return none }
  if light.period is none and not light.is_continuous() {
    fail Refusal { message: "{light.code()} has no period, so it can't be timed" }
  }

  groups: Groups = if light.ends_long { [light.groups[0] + 1] } else { light.groups }
  Rhythm { kind: light.kind, groups, ends_long: light.ends_long, period: light.period }
}

pub fn Rhythm.label(self) -> Label {
  claim is_rhythm_of(self, result) and result.colors.is_empty()

  groups: Groups = if @ends_long { [@groups[0] - 1] } else { @groups }
  Label { kind: @kind, groups, ends_long: @ends_long, period: @period }
}

pub fn Rhythm.stated_period(self) -> Millis {
  @period else panic("only a continuous quick light may have no period")
}

// A cycle begins with its first mark.
pub fn Rhythm.starts_lit(self) -> Bool { @kind is not :occulting }

// The role of each phase of the cycle.
pub fn Rhythm.roles(self) -> List<Role> {
  claim result == roles_of(@groups)

  var roles = List<Role>()
  for index, size in @groups {
    invariant roles.size == 2 * @groups[..index].sum()
    invariant every phase, role in roles { role == role_at(@groups, phase) }

    proof roles_in_group(@groups, index)

    for mark in 1..size {
      invariant roles.size == 2 * (@groups[..index].sum() + mark - 1)
      invariant every phase, role in roles { role == role_at(@groups, phase) }

      roles.extend([:mark, :gap])
    }

    roles.extend([:mark, if index + 1 < @groups.size { :pause } else { :rest }])
  }

  roles
}

// The shortest pause or rest that keeps groups apart.
pub fn shortest_pause(gap: Int) -> Int { (3 * gap).ceil_div(2) }

// Says why these phases, which fill one period, aren't a light of this rhythm.
pub fn Rhythm.fault(self, phases: [Millis]) -> Fault? {
  claim if @period is none or phases.sum() == @period {
    (result is none) == allows_phases(self, phases)
  }

  roles = @roles()
  marks = with_role(phases, roles, :mark)
  gaps = with_role(phases, roles, :gap)
  pauses = with_role(phases, roles, :pause)
  rest = phases[phases.size - 1]
  proof picked_marks(phases, roles, phases.size)
  prove marks.sum() == mark_time(phases)
  prove roles[phases.size - 1] is :rest

  if @kind is :isophase {
    return if marks.sum() == rest { none } else { :unequal_halves }
  }

  if @kind.is_quick() {
    if @quick_fault(phases) is some(fault) { return fault }
  } else if 2 * marks.sum() >= @stated_period() {
    return if @starts_lit() { :too_much_light } else { :too_much_dark }
  }

  if @kind is :long_flashing and marks.any(mark => mark < shortest_long_flash) {
    return :short_flash
  }

  if gaps.first() is some(gap) {
    if gaps.any(other => other != gap) { return :uneven_gaps }
    if rest < shortest_pause(gap) or pauses.any(pause => pause < shortest_pause(gap)) {
      return :blurred_groups
    }
  }

  if pauses.any(pause => pause > rest) { return :short_rest }

  none
}

// The rules that only a quick light has.
fn Rhythm.quick_fault(self, phases: [Millis]) -> Fault? {
  [flash, gap, ..] = phases else panic("a cycle has two phases or more")
  quick_count = if @ends_long { phases.size - 2 } else { phases.size }
  if any index in 0..quick_count { index % 2 == 0 and phases[index] != flash } {
    return :uneven_flashes
  }

  if not @kind.pace().has_beat(flash + gap) { return :off_beat }
  if flash > gap { return :slow_flash }
  if phases[quick_count..] is [long, rest] {
    if long < shortest_long_flash { return :short_flash }
    if rest <= long { return :short_darkness }
  }

  none
}

// Picks from a list that has an item for each phase.
pub fn with_role<T: Copy>(items: [T], roles: [Role], role: Role) -> List<T> {
  require items.size == roles.size
  claim identical(result, picks(items, roles, role, items.size))

  var picked = List<T>()
  for index, item in items {
    invariant identical(picked, picks(items, roles, role, index))

    if roles[index] == role { picked.push(item) }
  }

  picked
}

// Those of the first `count` items that have the role.
spec fn picks<T: Exact>(items: [T], roles: [Role], role: Role, count: Int) -> List<T> {
  require 0 <= count <= items.size, items.size == roles.size
  claim every index in 0..count {
    roles[index] != role or any item in result { identical(item, items[index]) }
  }

  claim every item in result {
    any index in 0..count { roles[index] == role and identical(item, items[index]) }
  }

  if count == 0 { return [] }
  earlier = picks(items, roles, role, count - 1)
  if roles[count - 1] == role { earlier + [items[count - 1]] } else { earlier }
}
