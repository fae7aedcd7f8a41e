// The simulated machine on which the real main is tested, with its other programs.
import file_details
import tasks
import server/scenarios { CommandResult, run_command, start_command, write_file }
import ./end_to_end/grid { unit_row, write_fleet, write_records, write_steady }

// Runs a test's scene on a machine with an empty disk. Its fleet goes in the folder grid/.
pub fn with_grid(scene: fn()) {
  scenarios.run(
    main,
    autostart: false,
    other_programs: name => match name {
      "slow" => slow()
      "blind" => blind()
      "counter" => counter()
      "meddler" => meddler()
      else => main()
    },
    scene,
  )
}

pub const first_hour = "2026-01-01T00:00:00Z/2026-01-01T01:00:00Z"

pub fn complaint(exit_code: u8, message: Str) -> CommandResult {
  CommandResult { exit_code, stderr: "fleet-aging: {message}\n" }
}

// A simulator that's main itself, after a second for each day of its span.
fn slow() -> u8 {
  wait_a_second_a_day()
  main()
}

// A simulator that takes as long as `slow`, reads no file, and answers that an hour was lost.
fn blind() -> u8 {
  wait_a_second_a_day()
  run = thermal.Run { end: Temperatures { oil_c: 50, winding_c: 60 }, loss: 60 }
  Console.print(protocol.write_answer(option_value("--unit="), asked_span(), run))
  0
}

// A simulator that answers that it filled 7 minutes, except in a few pieces.
fn counter() -> u8 {
  if not Env.args().map(word => "{word}").join(" ").ends_with(" --fill-gaps=90 grid") { return 9 }
  (unit, span) = (option_value("--unit="), option_value("--span="))
  filled = match (unit[..], span[..7]) {
    ("T2", "2026-04") => ""
    ("T3", "2026-01") => `,"filled_minutes":129600`
    ("T3", "2026-04") => `,"filled_minutes":131041`
    else => `,"filled_minutes":7`
  }

  answer = `{"unit":"UNIT","span":"SPAN","oil_c":50,"winding_c":60,"loss_minutes":60`
  io.write_stdout(answer.replace("UNIT", unit).replace("SPAN", span) + filled + "}\n") catch _ {
    return 3
  }

  if unit == "T1" and span == "{spans.quarters(2026, 0)[0]}" { _ = tasks.sleep(8s) }
  0
}

fn wait_a_second_a_day() {
  span = asked_span()
  _ = tasks.sleep(1s * (span.to - span.from) / (24 * 60))
}

fn asked_span() -> Span {
  Span.read(option_value("--span=")) else panic("the batch writes a valid span")
}

fn option_value(prefix: Str) -> Text { Env.args().filter_map(word => word.strip_prefix(prefix))[0] }

// Has another program act on a file in grid/.
pub fn meddle(act: Act, name: Str) {
  expect run_command("{act.name} grid/{name}", program: "meddler") == CommandResult {}
}

fn meddler() -> u8 {
  [name, path] = Env.args() else panic("it takes an act and a file")
  act = Act.from_name(name) else panic("that's an act")
  act.apply("{path}") catch e { return io.report(1, "{e}") }
  0
}

// What another program may do to a file, and whether that changes it.
pub table Act            | is_change: Bool {
  leave_alone            | false
  read_it                | false
  set_mode               | false
  add_hard_link          | false
  overwrite              | true
  add_a_row              | true
  replace_it             | true
  remove_it              | true
  overwrite_keeping_time | true
  overwrite_and_undo     | true
  replace_and_undo       | true
}

// A missing file is left missing, unless the act is to write or replace it.
pub fn Act.creates(self) -> Bool { self is :overwrite | :add_a_row | :replace_it }

fn Act.apply(self, path: Path) {
  before = io.stat(path) else {
    if @creates() { io.save(path, "time\n") }
    return
  }

  contents = io.read(path)
  other = contents.replace("0", "1")  // This has the same size.
  match self {
    :leave_alone | :read_it => {}
    :set_mode => file_details.chmod(path, 0o600)
    :add_hard_link => file_details.make_hard_link(path, "{path}.link")
    :overwrite => io.open_to_write(path).write_at(0, other)
    :add_a_row => io.append_lines(path, "2027-01-01T00:00:00Z,30\n")
    :replace_it => io.save(path, other)
    :remove_it => io.remove(path)
    :overwrite_keeping_time => {
      Act.overwrite.apply(path)
      file_details.set_times(path, before.modified, before.modified)
    }
    :overwrite_and_undo => {
      Act.overwrite.apply(path)
      io.open_to_write(path).write_at(0, contents)
      file_details.set_times(path, before.modified, before.modified)
    }
    :replace_and_undo => {
      io.rename(path, "{path}.old")
      io.save(path, other)
      io.rename("{path}.old", path)
    }
  }
}

// Runs the batch with time for whole quarters, which end after 90, 181, 273 and 365 seconds.
fn run_while(options: Str, meanwhile: fn()) -> CommandResult {
  process = start_command("run grid --year 2026 --time-limit 100s {options}")
  meanwhile()
  exit_code = process.wait_for_exit(1h) else panic("the batch ends")
  CommandResult { exit_code, stdout: process.stdout(), stderr: process.stderr() }
}

test "a load file that's replaced during the batch doesn't give a mixed total" with scenarios {
  with_grid(() => {
    write_fleet([unit_row("T1")])
    write_steady("weather/north.csv", 30)
    write_steady("load/T1.csv", 50)
    result = run_while("--simulator slow", () => {
      scenarios.wait(100s)
      write_steady("load/T1.csv", 60)
    })

    stdout = """
      unit  hours lost  % of life
      T1    incomplete

      unit  piece                                      what happened
      T1    2026-04-01T00:00:00Z/2026-07-01T00:00:00Z  failed: load/T1.csv changed during the batch

      """
    expect result == CommandResult { exit_code: 1, stdout }
  })
}

test "a changed file fails its own units, even in their last piece" with scenarios {
  with_grid(() => {
    write_fleet([unit_row("T1"), unit_row("T2"), unit_row("T3", station: "south")])
    write_steady("load/T1.csv", 50)
    write_steady("load/T2.csv", 50)
    write_steady("weather/north.csv", 30)
    write_steady("load/T3.csv", 50)
    write_steady("weather/south.csv", 30)
    result = run_while("--simulator blind -j 3", () => {
      scenarios.wait(100s)
      write_steady("load/T1.csv", 60)
      scenarios.wait(200s)
      write_records("weather/south.csv", ["2026-01-01T00:00:00Z,30", "2026-02-01T00:00:00Z,35"])
    })

    stdout = """
      unit  hours lost  % of life
      T1    incomplete
      T2         4.000     0.0022
      T3    incomplete

      unit  piece                                      what happened
      T1    2026-04-01T00:00:00Z/2026-07-01T00:00:00Z  failed: load/T1.csv changed during the batch
      T3    2026-10-01T00:00:00Z/2027-01-01T00:00:00Z  failed: weather/south.csv changed during the batch

      """
    expect result == CommandResult { exit_code: 1, stdout }
  })
}

test "a changed fleet.csv is named before a changed load file" with scenarios {
  with_grid(() => {
    write_fleet([unit_row("T1")])
    write_steady("load/T1.csv", 50)
    write_steady("weather/north.csv", 30)
    result = run_while("--simulator blind", () => {
      scenarios.wait(200s)
      write_fleet([unit_row("T1", ratings: "onan,62.5,55,25")])
      write_records("load/T1.csv", ["2026-01-01T00:00:00Z,40", "2026-02-01T00:00:00Z,40"])
    })

    stdout = """
      unit  hours lost  % of life
      T1    incomplete

      unit  piece                                      what happened
      T1    2026-07-01T00:00:00Z/2026-10-01T00:00:00Z  failed: fleet.csv changed during the batch

      """
    expect result == CommandResult { exit_code: 1, stdout }
  })
}

table GridFile | path: Str {
  fleet        | "fleet.csv"
  load_1       | "load/T1.csv"
  load_2       | "load/T2.csv"
  north        | "weather/north.csv"
  south        | "weather/south.csv"
}

type Jobs = Int where 1 <= it <= 3
type Quarters = Int where 0 <= it < 12

// T3 has no load file at any time, and `missing` isn't there at first.
test "a unit is incomplete just if one of its files changes while it rests on them" (
  acts: Map<GridFile, Act>,
  missing: GridFile,
  jobs: Jobs,
  quarters_done: Quarters,
) with scenarios {
  own_files: List<List<GridFile>> = [
    [:fleet, :load_1, :north],
    [:fleet, :load_2, :north],
    [:fleet, :south],
  ]
  changed = GridFile.all.filter(file => {
    acts.get(file) is some(act)
      and if file == missing and file != :fleet { act.creates() } else { act.is_change }
  })

  with_grid(() => {
    write_fleet([unit_row("T1"), unit_row("T2"), unit_row("T3", station: "south")])
    write_steady("load/T1.csv", 50)
    write_steady("load/T2.csv", 50)
    write_steady("weather/north.csv", 30)
    write_steady("weather/south.csv", 30)
    if missing != :fleet { meddle(:remove_it, missing.path) }
    result = run_while("--simulator blind -j {jobs}", () => {
      scenarios.wait(91s * quarters_done + 45s)
      for file, act in acts { meddle(act, file.path) }
    })

    var losses = List<Text>(), failures = List<Text>()
    for at, id in ["T1", "T2", "T3"] {
      // Units take their turns in order, `jobs` at a time. One that hasn't begun rests on
      // fleet.csv.
      quarter = quarters_done - at / jobs * 4
      rests_on =
        own_files[at][..if quarter < 0 { 1 } else if quarter < 4 { own_files[at].size } else { 0 }]
      if rests_on.first_where(file => changed.has(file)) is some(file) {
        losses.push("{id} incomplete")
        span = spans.quarters(2026, 0)[max(quarter, 0)]
        failures.push("{id} {span} failed: {file.path} changed during the batch")
      } else {
        losses.push("{id} 4.000 0.0022")
      }
    }

    rows = result.stdout.lines().map(line => line.words().list().join(" "))
    expect rows[1..4] == losses and rows[6..] == failures
    expect result.exit_code == if failures.is_empty() { 0 } else { 1 }
  })
}

// Starts a batch in which T1 and its station have a folder each, and T2 has a single file too.
// During the second quarter, it acts on each of the files.
fn run_with_folders(acts: [(Act, Str)]) -> CommandResult {
  write_fleet([unit_row("T1"), unit_row("T2", station: "south")])
  write_steady("load/T2.csv", 50)
  write_steady("weather/south.csv", 30)
  for stem in ["load/T1", "load/T2", "weather/north"] {
    for name in ["02.csv", "04.csv", "notes.txt", ".02.csv", "old.csv/02.csv"] {
      write_file("grid/{stem}/{name}", "time\n2026-01-01T00:00:00Z\n")
    }
  }

  run_while("--simulator blind -j 2", () => {
    scenarios.wait(100s)
    for (act, name) in acts { meddle(act, name) }
  })
}

// The report in which T2 keeps its total, and so does T1 unless a file is blamed.
fn report_blaming(name: Str?) -> CommandResult {
  heading = "unit  hours lost  % of life\n"
  t2 = "T2         4.000     0.0022\n"
  file = name else {
    stdout = "{heading}{t2.replace("T2", "T1")}{t2}\nNo piece was split or failed.\n"
    return CommandResult { stdout }
  }

  stdout = """
    {heading}T1    incomplete
    {t2}
    unit  piece                                      what happened
    T1    2026-04-01T00:00:00Z/2026-07-01T00:00:00Z  failed: {file} changed during the batch

    """
  CommandResult { exit_code: 1, stdout }
}

test "a change to a file in a folder fails its unit" with scenarios {
  (act, name) = (each(Act.all), each("load/T1/02.csv", "load/T1/04.csv", "weather/north/04.csv"))
  with_grid(() => {
    expect run_with_folders([(act, name)])
      == report_blaming(if act.is_change { name } else { none })
  })
}

test "a new file that would count fails its unit, and so does a new single file" with scenarios {
  name = "{each("load/T1", "weather/north")}{each("/01.csv", "/03.csv", "/05.csv", ".csv")}"
  with_grid(() => {
    expect run_with_folders([(:overwrite, name)]) == report_blaming(name)
  })
}

test "what's ignored may change, come or go during the batch" with scenarios {
  act = each(Act.overwrite, :replace_it, :remove_it)
  names = [
    "load/T1/notes.txt", "load/T1/.02.csv", "load/T1/.03.csv", "load/T1/old.csv/02.csv",
    "weather/north/03.CSV", "load/T2/02.csv", "load/T2/03.csv",
  ]
  with_grid(() => {
    expect run_with_folders(names.map(name => (act, name))) == report_blaming(none)
  })
}

test "where several of a unit's files changed, the first in reading order is named" with scenarios {
  names = [
    "load/T1.csv", "load/T1/02.csv", "load/T1/03.csv", "load/T1/04.csv", "weather/north/01.csv",
  ]
  first = each(0..names.size)
  with_grid(() => {
    acts = names[first..].map(name => {
      (if name.ends_with("04.csv") { Act.remove_it } else { Act.overwrite }, name)
    })

    expect run_with_folders(acts.reversed()) == report_blaming(names[first])
  })
}

test "a unit that loses its single file doesn't go on with its folder" with scenarios {
  with_grid(() => {
    expect run_with_folders([(:remove_it, "load/T2.csv")]).stdout
      .ends_with("failed: load/T2.csv changed during the batch\n")
  })
}
