// The command line.
import cli
import exec
import io
import system
import unix
import ./batch { Simulators }
import ./folder
import ./processes { Processes }
import ./protocol
import ./report
import ./spans { Span }
import ./thermal { Celsius, Temperatures }

// Estimates the insulation life that each transformer of a fleet loses in a year.
type Action =
  | run(folder: cli.File, RunOptions)            // simulate every unit over a year
  | simulate(folder: cli.File, SimulateOptions)  // simulate one unit over one span of minutes

data RunOptions {
  year: spans.Year,             // the calendar year to simulate
  utc_offset: Text = "+00:00",  // the time zone in which the year begins, such as -05:00
  jobs: batch.Slots?,           // how many simulators run at once (default: one for each core)
  time_limit: TimeLimit = 1m,   // how long a piece may run before it's split
  simulator: cli.Setting?,      // a program to run in place of this one's simulator
}

type TimeLimit = Duration where it > 0s, "must be above 0"

data SimulateOptions {
  unit: Text,           // the unit's id in fleet.csv
  span: Span,           // two RFC 3339 times, of which the second is left out
  oil_c: Celsius?,      // the top oil's temperature at the start
  winding_c: Celsius?,  // the hottest spot's temperature at the start
} where (oil_c is none) == (winding_c is none), "--oil-c and --winding-c go together"

Action is cli.Cli

RunOptions is cli.Cli {
  utc_offset as "--utc-offset OFFSET", jobs as "-j --jobs N", simulator as "--simulator PROGRAM"
}

SimulateOptions is cli.Cli { unit as "--unit ID", span as "--span FROM/TO" }

const exit_incomplete: u8 = 1
const exit_bad_input: u8 = 2
const exit_output_lost: u8 = 3

fn main() -> u8 {
  action = cli.read<Action>("fleet-aging") catch e { return cli.report(e) }
  match action {
    :run(fleet_folder, options) => run_fleet(fleet_folder.path(), options)
    :simulate(fleet_folder, options) => simulate_piece(fleet_folder.path(), options)
  }
}

fn run_fleet(fleet_folder: Path, options: RunOptions) -> u8 {
  utc_offset = spans.read_utc_offset(options.utc_offset)
    else return cli.report(cli.invalid("fleet-aging", "--utc-offset must be like -05:00 or +01:00"))
  units = folder.read_units(fleet_folder) catch e { return complain(exit_bad_input, "{e}") }
  program: Setting = options.simulator?.setting() else "/proc/self/exe"
  exec.check_exists("{program} simulate") catch e {
    return complain(exit_bad_input, "{program} can't be run: {e}")
  }

  var ids = Set<Text>()
  for unit in units { ids.add(unit.id) }
  quarters = spans.quarters(options.year, utc_offset)
  with Simulators = Processes.new(program, fleet_folder, options.time_limit) {
    chains = batch.run(ids, quarters, options.jobs else Process.cpu_count()) catch _ {
      return complain(exit_incomplete, "the batch was interrupted")
    }

    is_complete = chains.all((_, chain) => chain.total() is not none)
    print_and_exit(if is_complete { 0 } else { exit_incomplete }, report.write(chains))
  }
}

fn simulate_piece(fleet_folder: Path, options: SimulateOptions) -> u8 {
  model = folder.read_model(fleet_folder, options.unit) catch e {
    return complain(exit_bad_input, "{e}")
  }

  run = model.run(options.span, options.start()) catch e { return complain(exit_incomplete, "{e}") }
  print_and_exit(0, protocol.write_answer(options.unit, options.span, run) + "\n")
}

fn SimulateOptions.start(self) -> Temperatures? {
  Temperatures { oil_c: try @oil_c, winding_c: try @winding_c }
}

fn print_and_exit(exit_code: u8, output: Str) -> u8 {
  io.write_stdout(output) catch e { return complain(exit_output_lost, "output was lost: {e}") }
  exit_code
}

fn complain(exit_code: u8, message: Str) -> u8 {
  io.report(exit_code, "fleet-aging: {system.unquoted_line(message)}")
}
