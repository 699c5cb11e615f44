import ./label_parser { parse }

test "a cardinal label has its side, with or without its period" {
  (code, side) = each(
    (each("Q", "VQ", "Q.1s", "VQ.W.0.5s6m4M"), Side.north),
    (each("Q(3)10s", "VQ(3)5s", "Q(3)", "VQ(3)W"), Side.east),
    (each("Q(6)+LFl.15s", "VQ(6)+LFl.10s", "VQ(6)+LFl"), Side.south),
    (each("Q(9)15s", "VQ(9)10s", "Q(9)5M"), Side.west),
  )
  expect side_of(parse(code)) == side
}

test "another color, period, count or kind has no side" {
  code = each(
    each("Q.R", "Q.WR", "VQ(3)Y.5s"),
    each("Q(3)5s", "VQ(3)10s", "Q(6)+LFl.10s", "VQ(9)15s"),
    each("Q(6)15s", "Q(3)+LFl.10s", "Q(4)10s", "Q(2)+LFl"),
    each("Fl.1s", "Fl(3)10s", "F"),
  )
  expect side_of(parse(code)) is none
}

test "the eight are listed in the order that settles ties" {
  expect rhythms().map(mark => mark.label().code()).join(" ")
    == "Q Q(3)10s Q(6)+LFl.15s Q(9)15s VQ VQ(3)5s VQ(6)+LFl.10s VQ(9)10s"
}
