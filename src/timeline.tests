import ./label_parser { parse }
import ./lights { ShortMillis }
import ./refusal { Refusal }
import ./seconds { Millis }

test "an occulting light begins with its eclipse, and says that its length was assumed" {
  lines = draw(parse("Oc.6s"), Lengths {}).lines().map(line => "{line}")
  expect lines[0] == "Oc.6s (with usual eclipse lengths)"
  expect lines[2] == "·".repeat(10) + "█".repeat(50)
  expect lines.last() == "5 s light + 1 s dark = 6 s"
}

test "a timeline says when it assumed the gap between groups" {
  (gaps, heading) =
    each(("1", "Fl(2+1)10s (with usual between-group gap lengths)"), ("1,3", "Fl(2+1)10s"))
  expect draw(parse("Fl(2+1)10s"), Lengths.read("0.5", none, gaps)).lines()[0] == heading
}

test "a quick light's timeline says which lengths it assumed" {
  (code, lengths, caveat) = each(
    ("Q", Lengths {}, " (with usual flash and gap lengths)"),
    ("Q", Lengths { flashes: [400] }, " (with usual gap lengths)"),
    ("Q.1s", Lengths { flashes: [400] }, ""),
    ("Q(6)+LFl.15s", Lengths { flashes: [400], gaps: [600] }, " (with usual long flash lengths)"),
  )
  expect draw(parse(code), lengths).lines()[0] == "{code}{caveat}"
}

test "a fixed light is always lit" {
  expect draw(parse("F.R"), Lengths {}) == "F.R\n\n{"█".repeat(60)}\nalways lit\n"
  expect draw(parse("F.R"), Lengths { flashes: [500] }) fails Refusal { .. }
}

test "a label without a period can't be drawn" {
  code = each("Fl.G", "Q(3)", "VQ(6)+LFl")
  expect draw(parse(code), Lengths {}) fails Refusal {
    message: "{code} has no period, so it can't be timed",
  }
}

test "the bar shows every phase, however short" (
  first: Millis,
  pairs: List<(u8, u8)>,
  period: Millis,
) {
  var leading: List<Millis> = [first]
  for (gap, mark) in pairs { leading.extend([Int(gap) + 1, Int(mark) + 1]) }
  drawn = Cycle.close(true, leading, period) else return
  var runs = bar(drawn, run_sizes(drawn, none)).char_list()
  runs.dedup()
  expect runs.size == drawn.phases.size
}

test "a timeline lists and draws the lengths that were supplied" (
  is_occulting: Bool,
  marks: [ShortMillis; 3],
  gap: ShortMillis,
  spare: u16,
) {
  rest = 2 * gap + marks.sum() + spare
  phases: List<Int> = [marks[0], gap, marks[1], 2 * gap, marks[2], rest]
  period = seconds.show(phases.sum())
  supplied: List<Millis> = [marks[0], marks[1], marks[2]]
  text = if is_occulting {
    draw(parse("Oc(2+1){period}s"), Lengths { eclipses: supplied, gaps: [gap, 2 * gap] })
  } else {
    draw(parse("Fl(2+1){period}s"), Lengths { flashes: supplied, gaps: [gap, 2 * gap] })
  }

  lines = text.lines()
  var cells = lines[2].char_list(), lit = 0
  cells.dedup()
  expect cells.size == 6 and lines.size == 14
  for index, phase in phases {
    is_lit = (index % 2 == 1) == is_occulting
    if is_lit { lit += phase }
    times =
      [phases[..index].sum(), phases[..index + 1].sum(), phase].map(time => seconds.show(time))
    expect cells[index] == if is_lit { '█' } else { '·' }
    expect lines[6 + index].words().list().join(" ")
      == "{if is_lit { "light" } else { "dark" }} {times.join(" ")}"
  }

  expect lines[13]
    == "{seconds.show(lit)} s light + {seconds.show(phases.sum() - lit)} s dark = {period} s"
}

test "a width sets the bar's length, hides no phase, and changes nothing that's listed" {
  (code, phase_count) = each(
    ("F.R", 1),
    ("Iso.4s", 2),
    ("LFl.10s", 2),
    ("Q", 2),
    ("Oc(2)8s", 4),
    ("Fl(2+1)30s", 6),
    ("Q(6)+LFl.15s", 14),
    ("VQ(9)10s", 18),
    ("Fl(20)32s", 40),
    ("Fl(100)86400s", 200),
  )
  usual = draw(parse(code), Lengths {})
  for width in 10..=200 {
    if width < phase_count {
      expect draw(parse(code), Lengths {}, width) fails Refusal { .. }
      continue
    }

    text = draw(parse(code), Lengths {}, width)
    lines = text.lines()
    expect lines[..2] == usual.lines()[..2] and lines[4..] == usual.lines()[4..]

    var drawn = lines[2].char_list()
    expect drawn.size == width
    drawn.dedup()
    expect drawn.size == phase_count
  }
}

test "the period comes just past the end of a bar of any width" {
  width = each(10..=200)
  text = draw(parse("Fl(3+2)12.5s"), Lengths {}, width)
  times = text.lines()[3]
  expect times.starts_with("0 ") and times[width - 1..] == " 12.5 s"
}
