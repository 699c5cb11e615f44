fn fault_of(kind: Kind, phases: List<Millis>, ends_long: Bool = false) -> Fault? {
  Rhythm { kind, groups: [phases.size / 2], ends_long, period: phases.sum() }.fault(phases)
}

test "a beat is over its lower limit, and up to its upper one" {
  expect fault_of(:quick, [300, each(451, 900)]) is none
  expect fault_of(:quick, [300, each(450, 901)]) == :off_beat
  expect fault_of(:very_quick, [100, each(276, 650)]) is none
  expect fault_of(:very_quick, [100, each(275, 651)]) == :off_beat
}

test "a quick flash may be as long as a gap, but no longer" {
  expect fault_of(:quick, [500, 500]) is none
  expect fault_of(:quick, [501, 500]) == :slow_flash
}

test "a quick group is even, and is followed by 1.5 gaps or more" {
  expect fault_of(:quick, [300, 700, 300, 700, 300, 1050]) is none
  expect fault_of(:quick, [300, 700, 300, 700, 300, 1049]) == :blurred_groups
  expect fault_of(:quick, [300, 700, 300, 700, 301, 5000]) == :uneven_flashes
  expect fault_of(:quick, [300, 700, 300, 701, 300, 5000]) == :uneven_gaps
}

test "a long flash comes after an ordinary gap, and before a longer darkness" {
  expect fault_of(:quick, [300, 700, 300, 700, 2000, 2001], ends_long: true) is none
  expect fault_of(:quick, [300, 700, 300, 701, 2000, 2001], ends_long: true) == :uneven_gaps
  expect fault_of(:quick, [300, 700, 300, 700, 1999, 2001], ends_long: true) == :short_flash
  expect fault_of(:quick, [300, 700, 300, 700, 2001, 2001], ends_long: true) == :short_darkness
}
