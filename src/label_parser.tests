test "reads the spec's label, however it's spaced" {
  text = each("Fl(2+1)R.10s12m5M", "Fl (2 + 1) R 10s 12m 5M", " Fl.(2+1).R.10 s.12 m.5 M.")
  expect parse(text) == Label {
    kind: :flashing,
    groups: [2, 1],
    colors: [:red],
    period: 10_000,
    height: Height { amount: 12, unit: :meters },
    range: :single(5),
  }
}

test "a label is written as a chart has it" {
  text = each(
    "F",
    "F.R.8m3M",
    "Fl.G",
    "Fl(3)15s",
    "LFl.10s",
    "Iso.Bu.2.5s15ft",
    "Oc(2)WRG.6s12-9M",
    "Oc.WR.4s7.5m15/10M",
  )
  expect parse(text).code() == text
}

test "a dot after a letter isn't a decimal point" {
  expect parse("Fl.5s").period == 5000
  expect parse("Fl.R.2.5s").period == 2500
}

test "m is a height and M is a range" {
  expect parse("F.5m") == Label { kind: :fixed, height: Height { amount: 5, unit: :meters } }
  expect parse("F.5M") == Label { kind: :fixed, range: :single(5) }
}

test "a bad label is refused with the reason" {
  bad_groups = "groups look like (3) or (2+1), and count from 1 to 100 in all"
  (text, reason) = each(
    (each("", "Q(3)10s", "fl.5s"), "it has to begin with F, Fl, LFl, Iso or Oc"),
    (each("Fl()", "Fl(0)", "Fl(2", "Fl(2+)", "Fl(100+1)", "Fl(99999999999999999999)"), bad_groups),
    ("Fl.X.5s", "\"X.5s\" doesn't fit the form Fl(2+1)R.10s12m5M"),
    ("Fl.5M10s", "\"10s\" doesn't fit the form Fl(2+1)R.10s12m5M"),
    ("Fl.5", "\"5\" doesn't fit the form Fl(2+1)R.10s12m5M"),
    ("Fl.0s", "\"0\" isn't a time from 0.001 to 86400 s, with at most 3 decimals"),
    ("Fl.5s0m", "\"0\" isn't a distance above 0, with at most 1 decimal"),
    ("Iso(2)4s", "an Iso light has no groups"),
    ("F.4s", "an F light has no period"),
  )
  expect parse(text) fails Refusal { message: "can't read the label \"{text}\": {reason}" }
}

type SmallGroup = Int where 1 <= it <= 20

test "a label that's written reads back as the same light" (
  kind: Kind,
  first: SmallGroup,
  others: List<SmallGroup>,
  colors: List<Color>,
  period: seconds.Millis?,
  height: Height?,
  range: Range?,
) {
  var groups: List<GroupSize> = [first]
  for size in others.first_items(4) { groups.push(size) }
  written = Label {
    kind,
    groups: if kind is :fixed | :isophase { [1] } else { groups },
    colors: Set.of(colors).keys(),
    period: if kind is :fixed { none } else { period },
    height,
    range,
  }

  expect parse(written.code()) == written
}

test "a label at the limits reads back as the same light" {
  written = Label {
    kind: each(Kind.flashing, :long_flashing, :occulting),
    groups: each([max_marks], [max_marks - 1, 1], List.filled(max_marks, 1)),
    colors: Color.all.map(color => color),
    period: each(1, seconds.max_millis - 1, seconds.max_millis),
  }

  expect parse(written.code()) == written
}

test "a damaged label is refused, or else reads back" (position: u8, replacement: Char?) {
  whole = "Fl(2+1)WR.2.5s12m9-5M"
  at = Int(position) % whole.size
  middle = if replacement is some(char) { "{char}" } else { "" }
  damaged = parse("{whole[..at]}{middle}{whole[at + 1..]}") catch _ { return }
  expect parse(damaged.code()) == damaged
}
