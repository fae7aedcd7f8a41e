// The simulated machine on which the real main is tested, with its other programs. The tests
// themselves are in end_to_end/, in a file for each subject.
import file_details
import tasks
import server/scenarios { CommandResult, run_command }

// Runs a test's scene on a machine with an empty disk. Its fleet goes in the folder grid/.
pub fn with_grid(scene: fn()) {
  scenarios.run(
    main,
    autostart: false,
    other_programs: name => match name {
      "slow" => slow()
      "blind" => blind()
      "counter" => counter()
      "meddler" => meddler()
      else => main()
    },
    scene,
  )
}

pub const first_hour = "2026-01-01T00:00:00Z/2026-01-01T01:00:00Z"

pub fn complaint(exit_code: u8, message: Str) -> CommandResult {
  CommandResult { exit_code, stderr: "fleet-aging: {message}\n" }
}

// A simulator that's main itself, after a second for each day of its span.
fn slow() -> u8 {
  wait_a_second_a_day()
  main()
}

// A simulator that takes as long as `slow`, reads no file, and answers that an hour was lost.
fn blind() -> u8 {
  wait_a_second_a_day()
  run = thermal.Run { end: Temperatures { oil_c: 50, winding_c: 60 }, loss: 60 }
  Console.print(
    protocol.write_answer(option_value("--unit="), asked_span(), run, is_filling: false)
  )
  0
}

// A simulator that answers that it filled 7 minutes, except in a few pieces.
fn counter() -> u8 {
  if not Env.args().map(word => "{word}").join(" ").ends_with(" --fill-gaps=90 grid") { return 9 }
  (unit, span) = (option_value("--unit="), option_value("--span="))
  filled = match (unit[..], span[..7]) {
    ("T2", "2026-04") => ""
    ("T3", "2026-01") => `,"filled_minutes":129600`
    ("T3", "2026-04") => `,"filled_minutes":131041`
    else => `,"filled_minutes":7`
  }

  answer = `{"unit":"UNIT","span":"SPAN","oil_c":50,"winding_c":60,"loss_minutes":60`
  io.write_stdout(answer.replace("UNIT", unit).replace("SPAN", span) + filled + "}\n") catch _ {
    return 3
  }

  if unit == "T1" and span == "{spans.quarters(2026, 0)[0]}" { _ = tasks.sleep(8s) }
  0
}

fn wait_a_second_a_day() {
  span = asked_span()
  _ = tasks.sleep(1s * (span.to - span.from) / (24 * 60))
}

fn asked_span() -> Span {
  Span.read(option_value("--span=")) else panic("the batch writes a valid span")
}

fn option_value(prefix: Str) -> Text { Env.args().filter_map(word => word.strip_prefix(prefix))[0] }

// Has another program act on a file in grid/.
pub fn meddle(act: Act, name: Str) {
  expect run_command("{act.name} grid/{name}", program: "meddler") == CommandResult {}
}

fn meddler() -> u8 {
  [name, path] = Env.args() else panic("it takes an act and a file")
  act = Act.from_name(name) else panic("that's an act")
  act.apply("{path}") catch e { return io.report(1, "{e}") }
  0
}

// What another program may do to a file, and whether that changes it.
pub table Act            | is_change: Bool {
  leave_alone            | false
  read_it                | false
  set_mode               | false
  add_hard_link          | false
  overwrite              | true
  add_a_row              | true
  replace_it             | true
  remove_it              | true
  overwrite_keeping_time | true
  overwrite_and_undo     | true
  replace_and_undo       | true
}

// A missing file is left missing, unless the act is to write or replace it.
pub fn Act.creates(self) -> Bool { self is :overwrite | :add_a_row | :replace_it }

fn Act.apply(self, path: Path) {
  before = io.stat(path) else {
    if @creates() { io.save(path, "time\n") }
    return
  }

  contents = io.read(path)
  other = contents.replace("0", "1")  // This has the same size.
  match self {
    :leave_alone | :read_it => {}
    :set_mode => file_details.chmod(path, 0o600)
    :add_hard_link => file_details.make_hard_link(path, "{path}.link")
    :overwrite => io.open_to_write(path).write_at(0, other)
    :add_a_row => io.append_lines(path, "2027-01-01T00:00:00Z,30\n")
    :replace_it => io.save(path, other)
    :remove_it => io.remove(path)
    :overwrite_keeping_time => {
      Act.overwrite.apply(path)
      file_details.set_times(path, before.modified, before.modified)
    }
    :overwrite_and_undo => {
      Act.overwrite.apply(path)
      io.open_to_write(path).write_at(0, contents)
      file_details.set_times(path, before.modified, before.modified)
    }
    :replace_and_undo => {
      io.rename(path, "{path}.old")
      io.save(path, other)
      io.rename("{path}.old", path)
    }
  }
}
