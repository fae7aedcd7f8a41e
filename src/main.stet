// The command line.
import cli
import exec
import io
import system
import unix
import ./batch { Simulators }
import ./chain { Chain }
import ./changes { Snapshot, Sources }
import ./folder
import ./gaps { FillLimit }
import ./inputs
import ./listing
import ./processes { Processes }
import ./protocol
import ./report
import ./spans { Span }
import ./thermal { Celsius, Temperatures }

// Estimates the insulation life that each transformer of a fleet loses in a year.
type Action =
  | run(folder: cli.File, RunOptions)            // simulate every unit over a year
  | simulate(folder: cli.File, SimulateOptions)  // simulate one unit over one span of minutes
  | gaps(folder: cli.File, GapsOptions)          // list the gaps in a year's records

data RunOptions {
  year: spans.Year,             // the calendar year to simulate
  utc_offset: Text = "+00:00",  // the time zone in which the year begins, such as -05:00
  jobs: batch.Slots?,           // how many simulators run at once (default: one for each core)
  time_limit: TimeLimit = 1m,   // how long a piece may run before it's split
  simulator: cli.Setting?,      // a program to run in place of this one's simulator
  fill_gaps: FillLimit?,        // fill each gap in the records that's at most this long
}

type TimeLimit = Duration where it > 0s, "must be above 0"

data SimulateOptions {
  unit: Text,             // the unit's id in fleet.csv
  span: Span,             // two RFC 3339 times, of which the second is left out
  oil_c: Celsius?,        // the top oil's temperature at the start
  winding_c: Celsius?,    // the hottest spot's temperature at the start
  fill_gaps: FillLimit?,  // fill each gap in the records that's at most this long
} where (oil_c is none) == (winding_c is none), "--oil-c and --winding-c go together"

data GapsOptions {
  year: spans.Year,             // the calendar year to look at
  utc_offset: Text = "+00:00",  // the time zone in which the year begins, such as -05:00
}

Action is cli.Cli

RunOptions is cli.Cli {
  utc_offset as "--utc-offset OFFSET",
  jobs as "-j --jobs N",
  simulator as "--simulator PROGRAM",
  fill_gaps as "--fill-gaps MINUTES"
}

SimulateOptions is cli.Cli {
  unit as "--unit ID", span as "--span FROM/TO", fill_gaps as "--fill-gaps MINUTES"
}

GapsOptions is cli.Cli { utc_offset as "--utc-offset OFFSET" }

// Each command has its own meaning for 1.
const exit_incomplete: u8 = 1
const exit_piece_failed: u8 = 1
const exit_gaps_found: u8 = 1

const exit_bad_input: u8 = 2
const exit_output_lost: u8 = 3

fn main() -> u8 {
  // Each command's exit code is the program's, and main adds nothing to its output.
  claim every run_fleet returned exit_code { result == exit_code }
  claim every simulate_piece returned exit_code { result == exit_code }
  claim every list_gaps returned exit_code { result == exit_code }
  claim never uses Stdout except [run_fleet, simulate_piece, list_gaps, cli.read, cli.report]

  // Only the batch starts pieces and takes their outcomes, and its claims say how.
  claim never uses Simulators except [batch.run]

  action = cli.read<Action>("fleet-aging") catch e { return cli.report(e) }
  match action {
    :run(fleet_folder, options) => run_fleet(fleet_folder.path(), options)
    :simulate(fleet_folder, options) => simulate_piece(fleet_folder.path(), options)
    :gaps(fleet_folder, options) => list_gaps(fleet_folder.path(), options)
  }
}

fn run_fleet(fleet_folder: Path, options: RunOptions) -> u8 {
  // There's one batch, of every unit in fleet.csv, over the year that was asked for.
  claim batch.run.calls.size <= 1
  claim before batch.run(ids, quarters, _) {
    any inputs.read_units(path) returned units {
      path == fleet_folder and ids.keys() == units.map(unit => unit.id)
    }
      and spans.read_utc_offset(options.utc_offset) is some(offset)
      and quarters == spans.quarters(options.year, offset)
  }

  // A change to fleet.csv can't slip in between reading it and noting how it was.
  claim before inputs.read_units(_) { Snapshot.of_file(fleet_folder, "fleet.csv") called }

  // The simulators fill just what was asked for, so the report has their counts if they fill
  // anything.
  claim before Processes.new(_, _, _, fill_gaps) { fill_gaps == options.fill_gaps }

  // Only a bad offset, fleet.csv or simulator keeps it from running.
  claim batch.run called
    or spans.read_utc_offset(options.utc_offset) is none
    or inputs.read_units failed _
    or exec.check_exists failed _

  // It exits with 0 only if every unit has a total, and the whole report was printed.
  spec shows_filled = options.fill_gaps is not none
  claim if result == 0 {
    any batch.run returned chains {
      is_complete(chains) and io.printed() == report.write(chains, shows_filled).bytes
    }
  }

  // Unless the output is lost, a batch that ends has its report printed, with 0 or 1 to say if it's
  // complete.
  claim every batch.run returned chains {
    if io.write_stdout failed _ {
      result == 3
    } else {
      io.printed() == report.write(chains, shows_filled).bytes
        and result == if is_complete(chains) { 0 } else { 1 }
    }
  }

  utc_offset = spans.read_utc_offset(options.utc_offset) else return refuse_offset()
  fleet_file = Snapshot.of_file(fleet_folder, folder.fleet_name)
  units = inputs.read_units(fleet_folder) catch e { return complain(exit_bad_input, "{e}") }
  program: Setting = options.simulator?.setting() else "/proc/self/exe"
  exec.check_exists("{program} simulate") catch e {
    return complain(exit_bad_input, "{program} can't be run: {e}")
  }

  var ids = Set<Text>()
  for at, unit in units {
    invariant ids.keys() == units[..at].map(added => added.id)

    ids.add(unit.id)
  }

  quarters = spans.quarters(options.year, utc_offset)
  sources = Sources.new(fleet_folder, fleet_file, units)
  with Simulators = Processes.new(program, sources, options.time_limit, options.fill_gaps) {
    chains = batch.run(ids, quarters, options.jobs else Process.cpu_count()) catch _ {
      return complain(exit_incomplete, "the batch was interrupted")
    }

    has_all_totals = chains.all((_, chain) => chain.total() is not none)
    output = report.write(chains, options.fill_gaps is not none)
    print_and_exit(if has_all_totals { 0 } else { exit_incomplete }, output)
  }
}

spec fn is_complete(chains: Map<Text, Chain>) -> Bool {
  every _, chain in chains { chain.total() is not none and chain.failure is none }
}

fn simulate_piece(fleet_folder: Path, options: SimulateOptions) -> u8 {
  // It exits with 0 only after it has printed the model's result for the piece that was asked for.
  claim if result == 0 {
    any inputs.read_model(path, id, _) returned model {
      path == fleet_folder
        and id == system.raw_name_bytes(options.unit).utf8_lossy()
        and model.fill_gaps == options.fill_gaps
        and model.run(options.span, options.start()) returns run
        and io.printed()
          == (
            protocol.write_answer(id, options.span, run, options.fill_gaps is not none) + "\n"
          ).bytes
    }
  }

  unit = system.raw_name_bytes(options.unit).utf8_lossy()
  model = inputs.read_model(fleet_folder, unit, options.fill_gaps) catch e {
    return complain(exit_bad_input, "{e}")
  }

  run = model.run(options.span, options.start()) catch e {
    return complain(exit_piece_failed, "{e}")
  }

  print_and_exit(
    0,
    protocol.write_answer(unit, options.span, run, options.fill_gaps is not none) + "\n",
  )
}

fn SimulateOptions.start(self) -> Temperatures? {
  claim result?.oil_c == @oil_c and result?.winding_c == @winding_c

  Temperatures { oil_c: try @oil_c, winding_c: try @winding_c }
}

fn list_gaps(fleet_folder: Path, options: GapsOptions) -> u8 {
  claim never uses programs

  // It exits with 0 only if it found nothing, and said so.
  claim if result == 0 {
    any listing.survey returned findings {
      findings.is_empty() and io.printed() == "No gaps.\n".bytes
    }
  }

  utc_offset = spans.read_utc_offset(options.utc_offset) else return refuse_offset()
  units = inputs.read_units(fleet_folder) catch e { return complain(exit_bad_input, "{e}") }
  quarters = spans.quarters(options.year, utc_offset)
  findings =
    listing.survey(fleet_folder, units, Span { from: quarters[0].from, to: quarters[3].to })
  print_and_exit(if findings.is_empty() { 0 } else { exit_gaps_found }, listing.write(findings))
}

fn refuse_offset() -> u8 {
  cli.report(cli.invalid("fleet-aging", "--utc-offset must be like -05:00 or +01:00"))
}

fn print_and_exit(exit_code: u8, output: Str) -> u8 {
  io.write_stdout(output) catch e { return complain(exit_output_lost, "output was lost: {e}") }
  exit_code
}

fn complain(exit_code: u8, message: Str) -> u8 {
  io.report(exit_code, "fleet-aging: {system.unquoted_line(message)}")
}
