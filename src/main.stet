// The command line. Only this module reads or prints anything.
import cli
import io
import system
import ./explanation
import ./label_parser

// Decodes the labels of lights on a nautical chart. All times are in seconds.
type Command =
  | explain(label: Text)  // say what a label such as 'Fl(2+1)R.10s12m5M' means

Command is cli.Cli

const bad_input: u8 = 2

fn run(command: Command) -> Text {
  match command {
    :explain(code) => explanation.explain(label_parser.parse(code))
  }
}

fn report(exit_code: u8, message: Str) -> u8 {
  io.report(exit_code, "harbor: {system.unquoted_line(message)}")
}

fn main() -> u8 {
  command = cli.read<Command>("harbor") catch e { return cli.report(e) }
  output = run(command) catch refusal { return report(bad_input, refusal.message) }
  Console.print(output.trim_end())
  0
}
