// A chart's lights, read from CSV.
import csv
import unicode
import ./cycle { Cycle }
import ./label { Label }
import ./label_parser
import ./refusal { Refusal }
import ./rhythm { Rhythm, allows, is_rhythm_of, rhythm_of }
import ./schedule { Lengths, has_lengths }
import ./seconds

pub const made_up: Str = embed "gannet_sound.csv"

pub type Timing =
  | steady
  | known(Cycle)
  | label_only(Rhythm)  // The chart gives no flash lengths.

pub data Light { name: Text, label: Label, timing: Timing }

data Row { name: Text, label: Text, flash: Text?, eclipse: Text?, gap: Text? }

Row is csv.Csv

const length_columns: [Str] = ["flash", "eclipse", "gap"]

// Whether the timing that a light is matched by is one of the label that it's listed with.
spec fn agrees(light: Label, timing: Timing) -> Bool {
  match timing {
    :steady => light.kind is :fixed
    :known(cycle) => any rhythm: Rhythm { is_rhythm_of(rhythm, light) and allows(rhythm, cycle) }
    :label_only(rhythm) => is_rhythm_of(rhythm, light)
  }
}

pub fn parse(text: Str) -> List<Light> {
  claim if succeeds {
    every light in result { agrees(light.label, light.timing) }
  }

  read_lights(text) catch e {
    fail match e {
      Refusal(refusal) => refusal
      csv.ParseError(problem) => Refusal { message: "{problem}" }
      csv.RecordError(problem) => Refusal { message: "{problem}" }
    }
  }
}

fn read_lights(text: Str) -> List<Light> {
  claim if succeeds {
    every light in result { agrees(light.label, light.timing) }
  }

  options = csv.RecordOptions { allow_missing: length_columns, trim_cells: true }
  var reader = csv.named_reader(text, ','), lights = List<Light>()
  headings = copy reader.names
  reader.rename_columns(name => name.trim().lower_ascii())
  if not reader.names.has("name") or not reader.names.has("label") {
    fail Refusal { message: "the first line has to name the columns, including name and label" }
  }

  for heading in headings { check_heading(heading.trim()) }

  while reader.next() {
    row = reader.decode<Row>(options)
    light = read_light(row) catch e { fail Refusal { message: "line {reader.line}: {e.message}" } }
    lights.push(light)
  }

  lights
}

// Unknown columns are ignored, so one such as "flash (s)" would lose its lengths without a word.
fn check_heading(heading: Str) {
  name = heading.lower_ascii()
  meant = length_columns.filter(column => name.contains(column) and name != column)
  if not meant.is_empty() {
    fail Refusal {
      message: "the column \"{heading}\" has to be named just {meant.join(" or ")}, or its lengths can't be read",
    }
  }
}

fn read_light(row: Row) -> Light {
  parsed = label_parser.parse(row.label)
  lengths = Lengths.read(row.flash, row.eclipse, row.gap)
  Light { name: row.name, label: parsed, timing: timing_of(parsed, lengths) }
}

// Usual lengths are never assumed here, since a wrong guess would hide a light that fits.
fn timing_of(light: Label, lengths: Lengths) -> Timing {
  claim if succeeds { agrees(light, result) }
  claim if succeeds and lengths == Lengths {} { result is not :known(_) or light.kind is :isophase }

  // A row's lengths are never ignored, and no other timing has them.
  claim every beat: Rhythm {
    every other: Cycle {
      if succeeds and is_rhythm_of(beat, light) and has_lengths(other, beat, lengths) {
        result == :known(other) or (lengths == Lengths {} and result is :label_only(_))
      }
    }
  }

  rhythm = rhythm_of(light) else {
    lengths.check_for_fixed_light()
    return :steady
  }

  missing = lengths.missing(rhythm)
  if missing.is_empty() { return :known(schedule.lay_out(rhythm, lengths)) }
  if lengths == Lengths {} { return :label_only(rhythm) }

  fail Refusal { message: "give the {missing[0]} length too, or no lengths at all" }
}

pub fn list(lights: [Light]) -> Text {
  var rows: List<List<Text>> = [["light", "label", "one period"]]
  for light in lights {
    rows.push([light.name, light.label.code(), describe(light.timing)])
  }

  unicode.format_table(rows, [])
}

fn describe(timing: Timing) -> Text {
  match timing {
    :steady => "always on"
    :label_only(_) => "not given"
    :known(cycle) => List
      .filled_by(cycle.phases.size, index => {
        "{if cycle.is_lit(index) { "on" } else { "off" }} {seconds.show(cycle.phases[index])}"
      })
      .join(" ")
  }
}
