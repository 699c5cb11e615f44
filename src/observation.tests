import ./lights { cycle_from }

test "reads an observation" {
  expect Observation.parse(each("off 9.5 on 0.5", "Dark 9.5s, light .5\n"))
    == Observation { starts_lit: false, readings: [9500, 500] }
}

test "a bad observation is refused with the reason" {
  (text, reason) = each(
    (each("", "off 3"), "an observation needs some light, as in: on 0.5 off 9.5"),
    ("0.5 9.5", "expected on or off, but found \"0.5\""),
    ("on 1 off", "the last \"off\" has no time after it"),
    ("on 1 on 2", "reading 2 is \"on\" again, but on and off take turns"),
    ("on 0", "\"0\" isn't a time from 0.001 to 86400 s, with at most 3 decimals"),
  )
  expect Observation.parse(text) fails Refusal { message: "{reason}" }
}

// Against Fl(2)6s, which is: on 0.5 off 1 on 0.5 off 4.
fn misfit_of(text: Str) -> Size? {
  Observation.parse(text).misfit(cycle_from(true, [500, 1000, 500, 4000]))
}

test "the misfit is that of the worst reading" {
  expect misfit_of("on 0.5 off 1 on 0.5 off 4") == 0
  expect misfit_of("off 3.7 on 0.6 off 1.2 on 0.5") == 300
  expect misfit_of("off 0.5 on 1 off 0.5 on 4") == 3500
  expect misfit_of("on 0.5 off 1 on 0.5") is none
}

test "the ends may be cut short, so long as the watch covers a period" {
  expect misfit_of("off 1 on 0.5 off 1 on 0.5 off {each(3, 4)}") == 0
  expect misfit_of("off 1 on 0.5 off 1 on 0.5 off {each(2, 5)}") == 1000
  expect misfit_of("on 0.1 off 1 on 0.5 off 4 on 0.5 off 0.1") == 0
  expect misfit_of("on 0.9 off 1 on 0.5 off 4 on 0.5 off 0.1") == 400
  expect misfit_of("on 0.1 off 1 on 0.5 off 3 on 0.5 off 0.1") == 1000
}
