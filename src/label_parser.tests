test "reads the spec's label, however it's spaced" {
  text = each("Fl(2+1)R.10s12m5M", "Fl (2 + 1) R 10s 12m 5M", " Fl.(2+1).R.10 s.12 m.5 M.")
  expect parse(text) == Label {
    kind: :flashing,
    groups: [2, 1],
    colors: [:red],
    period: 10_000,
    height: Height { amount: 12, unit: :meters },
    range: :single(5),
  }
}

test "a label is written as a chart has it" {
  text = each(
    "F",
    "F.R.8m3M",
    "Fl.G",
    "Fl(3)15s",
    "LFl.10s",
    "Iso.Bu.2.5s15ft",
    "Oc(2)WRG.6s12-9M",
    "Oc.WR.4s7.5m15/10M",
    "Q",
    "VQ.Vi.6m",
    each("Q.0.751s", "Q.1.2s", "VQ.0.376s", "VQ.0.75s"),
    "VQ(100)G.90s",
    "Q(6)+LFl.15s6m4M",
    "VQ(99)+LFl.R",
  )
  expect parse(text).code() == text
}

test "a long flash is read however it's spaced" {
  expect parse(each("Q(6)+LFl.15s", "Q (6) + LFl 15s", "Q(6)+LFl15s"))
    == Label { kind: :quick, groups: [6], ends_long: true, period: 15_000 }
}

test "a dot after a letter isn't a decimal point" {
  expect parse("Fl.5s").period == 5000
  expect parse("Fl.R.2.5s").period == 2500
}

test "m is a height and M is a range" {
  expect parse("F.5m") == Label { kind: :fixed, height: Height { amount: 5, unit: :meters } }
  expect parse("F.5M") == Label { kind: :fixed, range: :single(5) }
}

test "a bad label is refused with the reason" {
  bad_groups = "groups look like (3) or (2+1), and count from 1 to 100 in all"
  (text, reason) = each(
    (each("", "IQ", "UQ", "fl.5s"), "it has to begin with F, Fl, LFl, Iso, Oc, Q or VQ"),
    (each("Fl()", "Fl(0)", "Fl(2", "Fl(2+)", "Fl(100+1)", "Fl(99999999999999999999)"), bad_groups),
    ("Fl.X.5s", "\"X.5s\" doesn't fit the form Fl(2+1)R.10s12m5M"),
    ("Fl.5M10s", "\"10s\" doesn't fit the form Fl(2+1)R.10s12m5M"),
    ("Fl.5", "\"5\" doesn't fit the form Fl(2+1)R.10s12m5M"),
    ("Fl.0s", "\"0\" isn't a time from 0.001 to 86400 s, with at most 3 decimals"),
    ("Fl.5s0m", "\"0\" isn't a distance above 0, with at most 1 decimal"),
    ("Iso(2)4s", "an Iso light has no groups"),
    ("F.4s", "an F light has no period"),
    (
      each("Q(2+1)", "Q(2+1)+LFl", "Q(1)", "Q(1)+LFl"),
      "a Q light is continuous, or has one group of 2 or more",
    ),
    (
      each("Q+LFl", "Fl(6)+LFl", "Q(6)+Fl", "Q(6)+"),
      "only LFl can be added, and only to a quick group, as in Q(6)+LFl",
    ),
    ("Q(100)+LFl", "a period has at most 100 flashes, counting the long one"),
    (
      each("Q.0.75s", "Q.1.201s", "VQ.0.375s", "VQ.0.751s", "VQ.5s"),
      "a continuous light's period is its beat: over 0.75 s and up to 1.2 s for Q, or over 0.375 s and up to 0.75 s for VQ",
    ),
  )
  expect parse(text) fails Refusal { message: "can't read the label \"{text}\": {reason}" }
}

type SmallGroup = Int where 1 <= it <= 20

test "a label that's written reads back as the same light" (
  kind: Kind,
  first: SmallGroup,
  others: List<SmallGroup>,
  ends_long: Bool,
  colors: List<Color>,
  period: seconds.Millis?,
  height: Height?,
  range: Range?,
) {
  var groups: List<GroupSize> = [first]
  if not kind.is_quick() {
    for size in others.first_items(4) { groups.push(size) }
  }

  var written = Label {
    kind,
    groups: if kind is :fixed | :isophase { [1] } else { groups },
    ends_long: ends_long and kind.is_quick() and first > 1,
    colors: Set.of(colors).keys(),
    period: if kind is :fixed { none } else { period },
    height,
    range,
  }

  if written.is_continuous() {
    written.period =
      period.map(beat => beat.clamp(kind.pace().shortest_beat, kind.pace().longest_beat))
  }

  expect parse(written.code()) == written
}

test "a label at the limits reads back as the same light" {
  written = Label {
    kind: each(Kind.flashing, :long_flashing, :occulting),
    groups: each([max_marks], [max_marks - 1, 1], List.filled(max_marks, 1)),
    colors: Color.all.map(color => color),
    period: each(1, seconds.max_millis - 1, seconds.max_millis),
  }

  expect parse(written.code()) == written
}

test "a damaged label is refused, or else reads back" (position: u8, replacement: Char?) {
  for whole in ["Fl(2+1)WR.2.5s12m9-5M", "VQ(6)+LFl.W.10s6m4M"] {
    at = Int(position) % whole.size
    middle = if replacement is some(char) { "{char}" } else { "" }
    damaged = parse("{whole[..at]}{middle}{whole[at + 1..]}") catch _ { continue }
    expect parse(damaged.code()) == damaged
  }
}
