// Files that change during a batch.
import server/scenarios { CommandResult, start_command, write_file }
import ../main { Act, meddle, with_grid }
import ../spans
import ./grid { unit_row, write_fleet, write_records, write_steady }

// Runs the batch with time for whole quarters, which end after 90, 181, 273 and 365 seconds.
fn run_while(options: Str, meanwhile: fn()) -> CommandResult {
  process = start_command("run grid --year 2026 --time-limit 100s {options}")
  meanwhile()
  exit_code = process.wait_for_exit(1h) else panic("the batch ends")
  CommandResult { exit_code, stdout: process.stdout(), stderr: process.stderr() }
}

test "a load file that's replaced during the batch doesn't give a mixed total" with scenarios {
  with_grid(() => {
    write_fleet([unit_row("T1")])
    write_steady("weather/north.csv", 30)
    write_steady("load/T1.csv", 50)
    result = run_while("--simulator slow", () => {
      scenarios.wait(100s)
      write_steady("load/T1.csv", 60)
    })

    stdout = """
      unit  hours lost  % of life
      T1    incomplete

      unit  piece                                      what happened
      T1    2026-04-01T00:00:00Z/2026-07-01T00:00:00Z  failed: load/T1.csv changed during the batch

      """
    expect result == CommandResult { exit_code: 1, stdout }
  })
}

test "a changed file fails its own units, even in their last piece" with scenarios {
  with_grid(() => {
    write_fleet([unit_row("T1"), unit_row("T2"), unit_row("T3", station: "south")])
    write_steady("load/T1.csv", 50)
    write_steady("load/T2.csv", 50)
    write_steady("weather/north.csv", 30)
    write_steady("load/T3.csv", 50)
    write_steady("weather/south.csv", 30)
    result = run_while("--simulator blind -j 3", () => {
      scenarios.wait(100s)
      write_steady("load/T1.csv", 60)
      scenarios.wait(200s)
      write_records("weather/south.csv", ["2026-01-01T00:00:00Z,30", "2026-02-01T00:00:00Z,35"])
    })

    stdout = """
      unit  hours lost  % of life
      T1    incomplete
      T2         4.000     0.0022
      T3    incomplete

      unit  piece                                      what happened
      T1    2026-04-01T00:00:00Z/2026-07-01T00:00:00Z  failed: load/T1.csv changed during the batch
      T3    2026-10-01T00:00:00Z/2027-01-01T00:00:00Z  failed: weather/south.csv changed during the batch

      """
    expect result == CommandResult { exit_code: 1, stdout }
  })
}

test "a changed fleet.csv is named before a changed load file" with scenarios {
  with_grid(() => {
    write_fleet([unit_row("T1")])
    write_steady("load/T1.csv", 50)
    write_steady("weather/north.csv", 30)
    result = run_while("--simulator blind", () => {
      scenarios.wait(200s)
      write_fleet([unit_row("T1", ratings: "onan,62.5,55,25")])
      write_records("load/T1.csv", ["2026-01-01T00:00:00Z,40", "2026-02-01T00:00:00Z,40"])
    })

    stdout = """
      unit  hours lost  % of life
      T1    incomplete

      unit  piece                                      what happened
      T1    2026-07-01T00:00:00Z/2026-10-01T00:00:00Z  failed: fleet.csv changed during the batch

      """
    expect result == CommandResult { exit_code: 1, stdout }
  })
}

table GridFile | path: Str {
  fleet        | "fleet.csv"
  load_1       | "load/T1.csv"
  load_2       | "load/T2.csv"
  north        | "weather/north.csv"
  south        | "weather/south.csv"
}

type Jobs = Int where 1 <= it <= 3
type Quarters = Int where 0 <= it < 12

// T3 has no load file at any time, and `missing` isn't there at first.
test "a unit is incomplete just if one of its files changes while it rests on them" (
  acts: Map<GridFile, Act>,
  missing: GridFile,
  jobs: Jobs,
  quarters_done: Quarters,
) with scenarios {
  own_files: List<List<GridFile>> = [
    [:fleet, :load_1, :north],
    [:fleet, :load_2, :north],
    [:fleet, :south],
  ]
  changed = GridFile.all.filter(file => {
    acts.get(file) is some(act)
      and if file == missing and file != :fleet { act.creates() } else { act.is_change }
  })

  with_grid(() => {
    write_fleet([unit_row("T1"), unit_row("T2"), unit_row("T3", station: "south")])
    write_steady("load/T1.csv", 50)
    write_steady("load/T2.csv", 50)
    write_steady("weather/north.csv", 30)
    write_steady("weather/south.csv", 30)
    if missing != :fleet { meddle(:remove_it, missing.path) }
    result = run_while("--simulator blind -j {jobs}", () => {
      scenarios.wait(91s * quarters_done + 45s)
      for file, act in acts { meddle(act, file.path) }
    })

    var losses = List<Text>(), failures = List<Text>()
    for at, id in ["T1", "T2", "T3"] {
      // Units take their turns in order, `jobs` at a time. One that hasn't begun rests on
      // fleet.csv.
      quarter = quarters_done - at / jobs * 4
      rests_on =
        own_files[at][..if quarter < 0 { 1 } else if quarter < 4 { own_files[at].size } else { 0 }]
      if rests_on.first_where(file => changed.has(file)) is some(file) {
        losses.push("{id} incomplete")
        span = spans.quarters(2026, 0)[max(quarter, 0)]
        failures.push("{id} {span} failed: {file.path} changed during the batch")
      } else {
        losses.push("{id} 4.000 0.0022")
      }
    }

    rows = result.stdout.lines().map(line => line.words().list().join(" "))
    expect rows[1..4] == losses and rows[6..] == failures
    expect result.exit_code == if failures.is_empty() { 0 } else { 1 }
  })
}

// Starts a batch in which T1 and its station have a folder each, and T2 has a single file too.
// During the second quarter, it acts on each of the files.
fn run_with_folders(acts: [(Act, Str)]) -> CommandResult {
  write_fleet([unit_row("T1"), unit_row("T2", station: "south")])
  write_steady("load/T2.csv", 50)
  write_steady("weather/south.csv", 30)
  for stem in ["load/T1", "load/T2", "weather/north"] {
    for name in ["02.csv", "04.csv", "notes.txt", ".02.csv", "old.csv/02.csv"] {
      write_file("grid/{stem}/{name}", "time\n2026-01-01T00:00:00Z\n")
    }
  }

  run_while("--simulator blind -j 2", () => {
    scenarios.wait(100s)
    for (act, name) in acts { meddle(act, name) }
  })
}

// The report in which T2 keeps its total, and so does T1 unless a file is blamed.
fn report_blaming(name: Str?) -> CommandResult {
  heading = "unit  hours lost  % of life\n"
  t2 = "T2         4.000     0.0022\n"
  file = name else {
    stdout = "{heading}{t2.replace("T2", "T1")}{t2}\nNo piece was split or failed.\n"
    return CommandResult { stdout }
  }

  stdout = """
    {heading}T1    incomplete
    {t2}
    unit  piece                                      what happened
    T1    2026-04-01T00:00:00Z/2026-07-01T00:00:00Z  failed: {file} changed during the batch

    """
  CommandResult { exit_code: 1, stdout }
}

test "a change to a file in a folder fails its unit" with scenarios {
  (act, name) = (each(Act.all), each("load/T1/02.csv", "load/T1/04.csv", "weather/north/04.csv"))
  with_grid(() => {
    expect run_with_folders([(act, name)])
      == report_blaming(if act.is_change { name } else { none })
  })
}

test "a new file that would count fails its unit, and so does a new single file" with scenarios {
  name = "{each("load/T1", "weather/north")}{each("/01.csv", "/03.csv", "/05.csv", ".csv")}"
  with_grid(() => {
    expect run_with_folders([(:overwrite, name)]) == report_blaming(name)
  })
}

test "what's ignored may change, come or go during the batch" with scenarios {
  act = each(Act.overwrite, :replace_it, :remove_it)
  names = [
    "load/T1/notes.txt", "load/T1/.02.csv", "load/T1/.03.csv", "load/T1/old.csv/02.csv",
    "weather/north/03.CSV", "load/T2/02.csv", "load/T2/03.csv",
  ]
  with_grid(() => {
    expect run_with_folders(names.map(name => (act, name))) == report_blaming(none)
  })
}

test "where several of a unit's files changed, the first in reading order is named" with scenarios {
  names = [
    "load/T1.csv", "load/T1/02.csv", "load/T1/03.csv", "load/T1/04.csv", "weather/north/01.csv",
  ]
  first = each(0..names.size)
  with_grid(() => {
    acts = names[first..].map(name => {
      (if name.ends_with("04.csv") { Act.remove_it } else { Act.overwrite }, name)
    })

    expect run_with_folders(acts.reversed()) == report_blaming(names[first])
  })
}

test "a unit that loses its single file doesn't go on with its folder" with scenarios {
  with_grid(() => {
    expect run_with_folders([(:remove_it, "load/T2.csv")]).stdout
      .ends_with("failed: load/T2.csv changed during the batch\n")
  })
}

test "each unit's folder is checked by itself, in whichever quarter it changes" with scenarios {
  ids = ["T1", "T2", "T3", "T4"]
  with_grid(() => {
    write_fleet(ids.map(id => unit_row(id)))
    write_steady("weather/north/01.csv", 30)
    for id in ids {
      write_steady("load/{id}/01.csv", 50)
      write_records("load/{id}/03.csv", [])
    }

    result = run_while("--simulator blind -j 4", () => {
      scenarios.wait(100s)
      write_steady("load/T1/02.csv", 50)
      meddle(:add_a_row, "load/T1/03.csv")
      for name in ["notes.txt", ".02.csv", "old.csv/02.csv"] { write_steady("load/T4/{name}", 50) }
      scenarios.wait(100s)
      write_steady("load/T2.csv", 50)
      scenarios.wait(100s)
      meddle(:remove_it, "load/T3/03.csv")
    })

    stdout = """
      unit  hours lost  % of life
      T1    incomplete
      T2    incomplete
      T3    incomplete
      T4         4.000     0.0022

      unit  piece                                      what happened
      T1    2026-04-01T00:00:00Z/2026-07-01T00:00:00Z  failed: load/T1/02.csv changed during the batch
      T2    2026-07-01T00:00:00Z/2026-10-01T00:00:00Z  failed: load/T2.csv changed during the batch
      T3    2026-10-01T00:00:00Z/2027-01-01T00:00:00Z  failed: load/T3/03.csv changed during the batch

      """
    expect result == CommandResult { exit_code: 1, stdout }
  })
}
