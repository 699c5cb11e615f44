import random
import ./lights { any_quick_timing }
import ./rhythm
import ./stopwatch { watch }

fn names_for(text: Str, tolerance: Tolerance = 250, color: Color? = none) -> List<Text> {
  lights = chart.parse(chart.made_up)
  find(lights, Sighting { seen: Observation.parse(text), color, tolerance })
    .map(found => lights[found.index].name)
}

test "two lights that fit are both reported, the closer first" {
  seen = "on 0.6 off 1 on 0.6 off 2.8 on 0.6 off 4.4"
  expect names_for(seen, 200) == ["Tinker's Elbow", "Middle Ground"]
  expect names_for(seen, 199) == ["Tinker's Elbow"]
  expect names_for("on 0.45 off 3.55") == ["Herring Spit", "Widow's Ledge"]
}

test "light and darkness aren't confused" {
  expect names_for("on 3 off 1") == ["Chapel Rear"]
  expect names_for("off 3 on 1") == []
}

test "a color narrows the matches" {
  expect names_for("on 30") == ["North Pier", "South Pier"]
  expect names_for("on 30", color: :green) == ["South Pier"]
  expect names_for("on 0.5 off 9.5", color: :white) == ["Gannet Head"]
  expect names_for("on 0.5 off 9.5", color: :red) == []
  expect names_for("off 1 on 2 off 1 on 8", color: :green) == ["Lantern Point"]
}

test "each light is a perfect match wherever the watch starts and stops" (start: u16, extra: u16) {
  lights = chart.parse(chart.made_up)
  for light in lights {
    :known(known) = light.timing else continue
    beat = rhythm.rhythm_of(light.label) else panic("it has a cycle")
    bare = Light { ..light, timing: :label_only(beat) }
    seen = watch(known, start, known.period + extra)
    expect find([light, bare], Sighting { seen, color: none, tolerance: 0 })
      == [Match { index: 0, misfit: 0 }, Match { index: 1, misfit: 0 }]
  }
}

test "each shoal is a perfect match for any timing of its label" (
  seed: u32,
  start: u16,
  extra: u16,
) {
  var rng = random.new(seed)
  for light in chart.parse(chart.made_up) {
    :label_only(beat) = light.timing else continue
    timing = any_quick_timing(beat, edit rng)
    seen = watch(timing, start, timing.period + extra)
    expect find([light], Sighting { seen, color: none, tolerance: 0 })
      == [Match { index: 0, misfit: 0 }]
  }
}
