import ./label_parser { parse }
import ./refusal { Refusal }

test "an occulting light begins with its eclipse, and says that its length was assumed" {
  lines = draw(parse("Oc.6s"), Lengths {}).lines().map(line => "{line}")
  expect lines[0] == "Oc.6s (with usual eclipse lengths)"
  expect lines[2] == "·".repeat(10) + "█".repeat(50)
  expect lines.last() == "5 s light + 1 s dark = 6 s"
}

test "a fixed light is always lit" {
  expect draw(parse("F.R"), Lengths {}) == "F.R\n\n{"█".repeat(60)}\nalways lit\n"
  expect draw(parse("F.R"), Lengths { flashes: [500] }) fails Refusal { .. }
}

test "a label without a period can't be drawn" {
  expect draw(parse("Fl.G"), Lengths {}) fails Refusal {
    message: "Fl.G has no period, so it can't be timed",
  }
}

test "the bar shows every phase, however short" (
  first: Millis,
  pairs: List<(u8, u8)>,
  period: Millis,
) {
  var leading: List<Millis> = [first]
  for (gap, mark) in pairs { leading.extend([Int(gap) + 1, Int(mark) + 1]) }
  drawn = Cycle.close(true, leading, period) else return
  var runs = bar(drawn).char_list()
  runs.dedup()
  expect runs.size == drawn.phases.size
}
