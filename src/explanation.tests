import ./label_parser { parse }

test "each kind of light has its sentence" {
  (code, expected) = each(
    ("F", "A steady white light."),
    ("F.G.1m1M", "A steady green light, from 1 meter up, with a range of 1 nautical mile."),
    ("Fl.1s", "One white flash every second."),
    ("Fl.G", "One green flash in a period that the label doesn't give."),
    (
      "Fl(1+4+3)45s85ft",
      "White flashes in groups of 1, 4 and 3 every 45 seconds, from 85 feet up.",
    ),
    ("LFl.10s", "One long white flash every 10 seconds."),
    ("LFl(2)Y.20s", "Long yellow flashes in groups of 2 every 20 seconds."),
    ("Iso.WRG.2.5s", "Equal spells of white, red or green light and darkness every 2.5 seconds."),
    ("Oc.Or.6s", "Orange light, briefly darkened once every 6 seconds."),
    ("Oc(3)12s", "White light, briefly darkened in groups of 3 every 12 seconds."),
    ("Q", "Continuous quick white flashes."),
    ("Q.G.1s", "Continuous quick green flashes every second."),
    ("VQ(3)", "Very quick white flashes in groups of 3 in a period that the label doesn't give."),
    ("Q(2)+LFl.R.9s", "Quick red flashes in groups of 2 and then one long flash every 9 seconds."),
    ("F.WR.15/10M", "A steady white or red light, with a range of 15 or 10 nautical miles."),
    ("F.WR.15-10M", "A steady white or red light, with a range of 10 to 15 nautical miles."),
  )
  expect sentence(parse(code)) == expected
}

test "a missing color and several colors are both explained" {
  expect explain(parse("F")).ends_with("white, since no color is given\n")
  expect explain(parse("F.RG")).contains("RG  red or green, depending on the sector")
}
