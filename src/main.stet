// The command line. Only this module reads or prints anything.
import cli
import io
import system
import ./chart { Light }
import ./explanation
import ./label_parser
import ./refusal { Refusal }
import ./schedule { Lengths }
import ./timeline

// Decodes the labels of lights on a nautical chart. All times are in seconds.
type Command =
  | explain(label: Text)             // say what a label such as 'Fl(2+1)R.10s12m5M' means
  | timeline(label: Text, Timeline)  // draw one period of a light
  | chart(file: cli.File?)           // list the lights of a CSV chart, or of the made-up one

data Timeline {
  flash: Text?,    // the length of every flash, or of each in turn, as in 0.5,0.5,1
  eclipse: Text?,  // the same, for the dark spells of an Oc light
  gap: Text?,      // the time between the flashes or eclipses of a group, or after each in turn
}

Command is cli.Cli

Timeline is cli.Cli {
  flash as "--flash SECONDS", eclipse as "--eclipse SECONDS", gap as "--gap SECONDS"
}

const bad_input: u8 = 2

fn load_chart(file: cli.File?) -> List<Light> {
  named = file else return chart.parse(chart.made_up)
  text = io.read_text(named.path()) catch e { fail Refusal { message: "{e.unquoted()}" } }
  chart.parse(text) catch e { fail Refusal { message: "{named.text()}: {e.message}" } }
}

fn run(command: Command) -> Text {
  match command {
    :explain(code) => explanation.explain(label_parser.parse(code))
    :timeline(code, options) => {
      lengths = Lengths.read(options.flash, options.eclipse, options.gap)
      timeline.draw(label_parser.parse(code), lengths)
    }
    :chart(file) => chart.list(load_chart(file))
  }
}

fn report(exit_code: u8, message: Str) -> u8 {
  io.report(exit_code, "harbor: {system.unquoted_line(message)}")
}

fn main() -> u8 {
  command = cli.read<Command>("harbor") catch e { return cli.report(e) }
  output = run(command) catch refusal { return report(bad_input, refusal.message) }
  Console.print(output.trim_end())
  0
}
