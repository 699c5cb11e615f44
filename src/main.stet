// The command line. Only this module reads or prints anything.
import cli
import io
import system
import ./answer
import ./cells
import ./chart { Light }
import ./explanation
import ./identification
import ./label { Color }
import ./label_parser
import ./matching { Sighting }
import ./observation { Observation }
import ./refusal { Refusal }
import ./schedule { Lengths }
import ./seconds
import ./timeline

// Decodes the labels of lights on a nautical chart. All times are in seconds.
type Command =
  // say what a label such as 'Fl(2+1)R.10s12m5M' means
  | explain(label: Text)
  // draw one period of a light
  | timeline(label: Text, TimelineOptions)
  // write the likely label for readings such as: on 0.5 off 9.5
  | identify(readings: List<Text>, IdentifyOptions)
  // list the chart's lights that fit such readings
  | match_lights(readings: List<Text>, MatchOptions)
  // list the lights of a CSV chart, or of the made-up one
  | chart(file: cli.File?)

data TimelineOptions {
  flash: Text?,    // the length of every flash, or of each in turn, as in 0.5,0.5,1
  eclipse: Text?,  // the same, for the dark spells of an Oc light
  gap: Text?,      // the time between the flashes or eclipses of a group, or after each in turn
  width: Text?,    // how many cells the bar has, from 10 to 200, with at least one for each phase
}

data IdentifyOptions {
  color: Text?,                       // the color that you saw
  tolerance: Text = usual_tolerance,  // how far off each reading may be
}

data MatchOptions {
  chart: cli.File?,                   // a CSV chart to use in place of the made-up one
  color: Text?,                       // the color that you saw
  tolerance: Text = usual_tolerance,  // how far off each reading may be
}

Command is cli.Cli { match_lights as "match" }

IdentifyOptions is cli.Cli { color as "--color COLOR", tolerance as "--tolerance SECONDS" }

MatchOptions is cli.Cli {
  chart as "--chart FILE", color as "--color COLOR", tolerance as "--tolerance SECONDS"
}

TimelineOptions is cli.Cli {
  flash as "--flash SECONDS",
  eclipse as "--eclipse SECONDS",
  gap as "--gap SECONDS",
  width as "--width CELLS"
}

const usual_tolerance = "0.25"

// The input was good, but nothing fits it.
type NoFit { message: Text }

const no_fit: u8 = 1
const bad_input: u8 = 2

// With no readings on the command line, they come from standard input.
fn read_sighting(readings: [Text], color: Str?, tolerance: Str) -> Sighting {
  Sighting {
    color: color.map(name => Color.read(name)),
    tolerance: seconds.read_tolerance(tolerance),
    seen: Observation.parse(if readings.is_empty() { read_input() } else { readings.join(" ") }),
  }
}

fn read_input() -> Text {
  var bytes = List<u8>()
  io.each_stdin_line(line => {
    bytes.extend(line)
    bytes.push('\n')
  }) catch e {
    fail Refusal { message: "{e.unquoted()}" }
  }

  bytes.into_text() else fail Refusal { message: "the readings aren't UTF-8 text" }
}

fn nothing_fits(what: Str, sighting: Sighting) -> NoFit {
  tolerance = seconds.show(sighting.tolerance)
  NoFit {
    message: "no {what} fits within {tolerance} s. Time at least one whole period, or raise --tolerance",
  }
}

fn identify(readings: [Text], options: IdentifyOptions) -> Text {
  sighting = read_sighting(readings, options.color, options.tolerance)
  labels = identification.labels_for(sighting)
  if labels.is_empty() { fail nothing_fits("label", sighting) }
  answer.report(labels[0], labels[1..], sighting.seen)
}

fn match_lights(readings: [Text], options: MatchOptions) -> Text {
  lights = load_chart(options.chart)
  sighting = read_sighting(readings, options.color, options.tolerance)
  matches = matching.find(lights, sighting)
  if matches.is_empty() { fail nothing_fits("light", sighting) }
  matching.report(lights, matches, sighting.tolerance)
}

fn load_chart(file: cli.File?) -> List<Light> {
  named = file else return chart.parse(chart.made_up)
  text = io.read_text(named.path()) catch e { fail Refusal { message: "{e.unquoted()}" } }
  chart.parse(text) catch e { fail Refusal { message: "{named.text()}: {e.message}" } }
}

fn run(command: Command) -> Text {
  match command {
    :explain(code) => explanation.explain(label_parser.parse(code))
    :timeline(code, options) => {
      lengths = Lengths.read(options.flash, options.eclipse, options.gap)
      width = options.width.map(text => cells.read_width(text))
      timeline.draw(label_parser.parse(code), lengths, width)
    }
    :identify(readings, options) => identify(readings, options)
    :match_lights(readings, options) => match_lights(readings, options)
    :chart(file) => chart.list(load_chart(file))
  }
}

fn report(exit_code: u8, message: Str) -> u8 {
  io.report(exit_code, "harbor: {system.unquoted_line(message)}")
}

fn main() -> u8 {
  command = cli.read<Command>("harbor", reject_repeats: true) catch e { return cli.report(e) }
  output = run(command) catch e {
    return match e {
      NoFit(failure) => report(no_fit, failure.message)
      Refusal(refusal) => report(bad_input, refusal.message)
    }
  }

  Console.print(output.trim_end())
  0
}
