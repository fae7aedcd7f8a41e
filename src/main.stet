// The command line.
import cli
import io
import system
import ./folder
import ./protocol
import ./spans { Span }
import ./thermal { Celsius, Temperatures }

// Estimates the insulation life that each transformer of a fleet loses in a year.
type Command =
  | simulate(folder: cli.File, SimulateOptions)  // simulate one unit over one span of minutes

data SimulateOptions {
  unit: Text,           // the unit's id in fleet.csv
  span: Span,           // two RFC 3339 times, of which the second is left out
  oil_c: Celsius?,      // the top oil's temperature at the start
  winding_c: Celsius?,  // the hottest spot's temperature at the start
} where (oil_c is none) == (winding_c is none), "--oil-c and --winding-c go together"

Command is cli.Cli
SimulateOptions is cli.Cli { unit as "--unit ID", span as "--span FROM/TO" }

const exit_incomplete: u8 = 1
const exit_bad_input: u8 = 2
const exit_output_lost: u8 = 3

fn main() -> u8 {
  command = cli.read<Command>("fleet-aging") catch e { return cli.report(e) }
  match command {
    :simulate(fleet_folder, options) => simulate_piece(fleet_folder.path(), options)
  }
}

fn simulate_piece(fleet_folder: Path, options: SimulateOptions) -> u8 {
  model = folder.read_model(fleet_folder, options.unit) catch e {
    return complain(exit_bad_input, "{e}")
  }

  run = model.run(options.span, options.start()) catch e { return complain(exit_incomplete, "{e}") }
  print_and_exit(0, protocol.write_answer(options.unit, options.span, run) + "\n")
}

fn SimulateOptions.start(self) -> Temperatures? {
  Temperatures { oil_c: try @oil_c, winding_c: try @winding_c }
}

fn print_and_exit(exit_code: u8, output: Str) -> u8 {
  io.write_stdout(output) catch e { return complain(exit_output_lost, "output was lost: {e}") }
  exit_code
}

fn complain(exit_code: u8, message: Str) -> u8 {
  io.report(exit_code, "fleet-aging: {system.unquoted_line(message)}")
}
