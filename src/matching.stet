// Finds the lights of a chart that could have made an observation.
import unicode
import ./chart { Light, Timing }
import ./fitting { could_make }
import ./label { Color, Label }
import ./observation { Observation, fits }
import ./seconds { Tolerance }

pub data Sighting { seen: Observation, color: Color?, tolerance: Tolerance }

// `index` is the light's place in the chart.
pub data Match { index: Size, misfit: Size }

pub spec fn has_color(light: Label, wanted: Color?) -> Bool {
  color = wanted else return true
  light.colors.has(color) or (color is :white and light.colors.size == 0)
}

pub spec fn timing_fits(timing: Timing, seen: Observation, tolerance: Int) -> Bool {
  match timing {
    :steady => seen.starts_lit and seen.readings.size == 1
    :known(cycle) => fits(seen, cycle, tolerance)
    :label_only(rhythm) => could_make(rhythm, seen, tolerance)
  }
}

// Whether `misfit` is the least tolerance within which the light fits.
pub spec fn is_off_by(light: Light, sighting: Sighting, misfit: Int) -> Bool {
  misfit <= sighting.tolerance and every slack in 0..=sighting.tolerance {
    timing_fits(light.timing, sighting.seen, slack) == (slack >= misfit)
  }
}

// Returns none if the light doesn't fit.
fn misfit_of(light: Light, sighting: Sighting) -> Size? {
  claim (result is not none)
    == (has_color(light.label, sighting.color)
      and timing_fits(light.timing, sighting.seen, sighting.tolerance))
  claim if result is some(least) { is_off_by(light, sighting, least) }

  if sighting.color is some(color) and not light.label.shows(color) { return none }

  misfit = match light.timing {
    :steady => if sighting.seen.is_steady() { 0 } else { return none }
    :known(cycle) => try sighting.seen.misfit(cycle)
    :label_only(rhythm) => (try fitting.best_fit(rhythm, sighting.seen, sighting.tolerance)).misfit
  }

  if misfit <= sighting.tolerance { misfit } else { none }
}

pub fn find(lights: [Light], sighting: Sighting) -> List<Match> {
  // A light is reported exactly when it fits, however well the others do.
  claim every index, light in lights {
    result.any(found => found.index == index)
      == (has_color(light.label, sighting.color)
        and timing_fits(light.timing, sighting.seen, sighting.tolerance))
  }

  claim every found in result {
    found.index < lights.size and is_off_by(lights[found.index], sighting, found.misfit)
  }

  // The closest come first, those that tie are in chart order, and none is listed twice.
  claim every place, later in result {
    every earlier in result[..place] {
      earlier.index != later.index and (earlier.misfit, earlier.index) < (later.misfit, later.index)
    }
  }

  var matches = List<Match>()
  for index, light in lights {
    invariant every found in matches {
      found.index < index and is_off_by(lights[found.index], sighting, found.misfit)
    }

    invariant every later in 0..matches.size {
      every earlier in 0..later { matches[earlier].index < matches[later].index }
    }

    if misfit_of(light, sighting) is some(misfit) { matches.push(Match { index, misfit }) }
  }

  matches.sort_by_int(found => found.misfit)
  matches
}

pub fn report(lights: [Light], matches: [Match], tolerance: Tolerance) -> Text {
  var rows: List<List<Text>> = [["light", "label", "off by"]]
  for found in matches {
    light = lights[found.index]
    rows.push([light.name, light.label.code(), "{seconds.show(found.misfit)} s"])
  }

  count = matches.size.with_noun("light fits", "lights fit")
  "{count} within {seconds.show(tolerance)} s.\n\n{unicode.format_table(rows, [])}"
}
