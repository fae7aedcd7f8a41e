// Load and weather in a folder of files.
import server/scenarios { CommandResult, run_command, write_file }
import ../main { with_grid }
import ./grid { nearly_a_quarter, unit_row, write_fleet, write_records, write_steady }

test "a folder's files give the total that one file of their rows gives" with scenarios {
  with_grid(() => {
    write_fleet(["T1", "T2"].map(id => unit_row(id)))
    write_file(
      "grid/load/T1/2026-07.csv",
      "load_mva,time\n55,2026-07-10T00:00:00Z\n45,2026-07-20T12:00:00Z\n",
    )
    write_file(
      "grid/load/T1/2026-01.csv",
      "time,load_mva\n2026-01-01T00:00:00Z,50\n2026-01-20T00:00:00Z,40",
    )
    write_records("load/T1/2026-02.csv", [])
    write_records("load/T2.csv", [
      "2026-01-01T00:00:00Z,50", "2026-01-20T00:00:00Z,40", "2026-07-10T00:00:00Z,55",
      "2026-07-20T12:00:00Z,45",
    ])
    write_records("weather/north/2025-12.csv", ["2025-12-31T00:00:00Z,10"])
    write_records("weather/north/2026-06.csv", ["2026-06-01T00:00:00Z,30"])
    stdout = """
      unit  hours lost  % of life
      T1      2239.675     1.2443
      T2      2239.675     1.2443

      No piece was split or failed.

      """
    expect run_command("run grid --year 2026") == CommandResult { stdout }
  })
}

test "a single file comes before a folder, and only some of a folder's files count" with scenarios {
  with_grid(() => {
    write_fleet(["T1", "T2", "T3", "T4"].map(id => unit_row(id)))
    write_steady("load/T1.csv", 50)
    write_steady("load/T1/01.csv", 20)
    write_steady("load/T2/01.csv", 50)
    write_file("grid/load/T2/._01.csv", "junk\njunk\n")
    write_records("load/T2/02.CSV", ["2026-02-01T00:00:00Z,20"])
    write_records("load/T2/03.csv.bak", ["2026-03-01T00:00:00Z,20"])
    write_records("load/T2/old/04.csv", ["2026-04-01T00:00:00Z,20"])
    write_file("grid/load/T3/notes.txt", "The recorder was away.\n")
    write_steady("weather/north.csv", 30)
    stdout = """
      unit  hours lost  % of life
      T1      8760.000     4.8667
      T2      8760.000     4.8667
      T3    incomplete
      T4    incomplete

      unit  piece                                      what happened
      T3    2026-01-01T00:00:00Z/2026-04-01T00:00:00Z  failed: exit code 1: fleet-aging: no load reading covers 2026-01-01T00:00:00Z
      T4    2026-01-01T00:00:00Z/2026-04-01T00:00:00Z  failed: exit code 2: fleet-aging: load/T4.csv: no such file or folder

      """
    expect run_command("run grid --year 2026") == CommandResult { exit_code: 1, stdout }
  })
}

test "a folder's first mistake, in the byte order of its names, is given with its own file and line"
    with scenarios {
  with_grid(() => {
    write_fleet([
      unit_row("T1"),
      unit_row("T2"),
      unit_row("T3"),
      unit_row("T4", station: "v"),
      unit_row("T5"),
    ])
    write_steady("load/T1/1.csv", 50)
    write_records("load/T1/2.csv", ["2026-02-01T00:00:00Z,50"])
    write_records("load/T1/10.csv", ["2026-10-01T00:00:00Z,50"])
    write_records("load/T2/01.csv", ["2026-01-01T00:00:00Z,50", "2026-02-01T00:00:00Z,"])
    write_records("load/T2/02.csv", [])
    write_records("load/T2/03.csv", ["2026-02-01T00:00:00Z,50"])
    write_steady("load/T3/01.csv", 50)
    write_records("load/T3/02.csv", ["2026-02-01T00:00:00Z,50", "2026-02-02T00:00:00Z,abc"])
    write_records("load/T3/03.csv", ["2026-03-01T00:00:00Z,abc"])
    write_steady("load/T4.csv", 50)
    write_records("weather/v/01.csv", ["2026-01-01T00:00:00Z,30", "2026-02-01T00:00:00Z,30"])
    write_records("weather/v/02.csv", ["2026-01-31T00:00:00Z,-99", "2026-02-02T00:00:00Z,30"])
    write_steady("load/T5/01.csv", 50)
    write_steady("weather/north.csv", 30)
    stdout = """
      unit  hours lost  % of life
      T1    incomplete
      T2    incomplete
      T3    incomplete
      T4    incomplete
      T5      8760.000     4.8667

      unit  piece                                      what happened
      T1    2026-01-01T00:00:00Z/2026-04-01T00:00:00Z  failed: exit code 2: fleet-aging: load/T1/2.csv: line 2: the time isn't later than the one above it
      T2    2026-01-01T00:00:00Z/2026-04-01T00:00:00Z  failed: exit code 2: fleet-aging: load/T2/03.csv: line 2: the time isn't later than the one above it
      T3    2026-01-01T00:00:00Z/2026-04-01T00:00:00Z  failed: exit code 2: fleet-aging: load/T3/02.csv: load_mva: must be a number, on line 3
      T4    2026-01-01T00:00:00Z/2026-04-01T00:00:00Z  failed: exit code 2: fleet-aging: weather/v/02.csv: line 2: the time isn't later than the one above it

      """
    expect run_command("run grid --year 2026") == CommandResult { exit_code: 1, stdout }
  })
}

// T1's gap is 240 minutes long, T2's 241 and the weather's 60. Each lies between two files or more.
fn write_gaps_across_files() {
  write_steady("load/T1/2026-01.csv", 50)
  write_records("load/T1/2026-03.csv", ["2026-03-31T23:00:00Z,-99"])
  write_records("load/T1/2026-04.csv", ["2026-04-01T01:00:00Z,", "2026-04-01T02:00:00Z,-40"])
  write_records("load/T1/2026-06.csv", ["2026-06-01T00:00:00Z,50"])
  write_records("load/T1/2026-08.csv", ["2026-08-01T00:00:00Z,50"])
  write_records("load/T1/2026-10.csv", ["2026-10-15T00:00:00Z,50"])
  write_steady("load/T2/a.csv", 50)
  write_records("load/T2/b.csv", [
    "2026-04-01T02:01:00Z,50", "2026-06-01T00:00:00Z,50", "2026-08-01T00:00:00Z,50",
    "2026-10-15T00:00:00Z,50",
  ])
  write_records("weather/north/first.csv", [
    "2026-01-01T00:00:00Z,30", "2026-03-15T00:00:00Z,30", "2026-06-01T00:00:00Z,30",
  ])
  write_records("weather/north/second.csv", ["2026-08-29T23:00:00Z,20", "2026-10-15T00:00:00Z,20"])
}

test "a gap is filled across a folder's files" with scenarios {
  with_grid(() => {
    write_fleet(["T1", "T2"].map(id => unit_row(id, nearly_a_quarter)))
    write_gaps_across_files()
    stdout = """
      unit  hours lost  % of life  minutes filled
      T1      5515.690     3.0643             300
      T2    incomplete

      unit  piece                                      what happened
      T2    2026-01-01T00:00:00Z/2026-04-01T00:00:00Z  failed: exit code 1: fleet-aging: no load reading covers 2026-03-31T22:00:00Z

      """
    expect run_command("run grid --year 2026 --fill-gaps 240")
      == CommandResult { exit_code: 1, stdout }
  })
}

test "gaps lists a folder's gaps under its name, and its mistake under the file's" with scenarios {
  with_grid(() => {
    write_fleet(["T1", "T2", "T2-a", "T3", "T3-a", "T4"].map(id => unit_row(id, nearly_a_quarter)))
    write_file("grid/load/T2-a/notes.txt", "None yet.\n")
    write_steady("load/T3/01.csv", 50)
    write_records("load/T3/02.csv", ["2026-06-01T00:00:00Z,50", "2026-06-02T00:00:00Z,abc"])
    write_steady("load/T3/03.csv", 50)
    write_steady("load/T3-a.csv", 50)
    write_gaps_across_files()
    stdout = """
      file            fill needed  gap
      load/T1                 240  2026-03-31T22:00:00Z/2026-04-01T02:00:00Z
      load/T2                 241  2026-03-31T22:00:00Z/2026-04-01T02:01:00Z
      load/T2-a             never  2026-01-01T00:00:00Z/2027-01-01T00:00:00Z
      load/T3-a.csv         never  2026-03-31T22:00:00Z/2027-01-01T00:00:00Z
      load/T3/02.csv        never  load_mva: must be a number, on line 3
      load/T4.csv           never  no such file or folder
      weather/north            60  2026-08-29T22:00:00Z/2026-08-29T23:00:00Z

      """
    expect run_command("gaps grid --year 2026") == CommandResult { exit_code: 1, stdout }
  })
}

test "simulate reads folders too" with scenarios {
  with_grid(() => {
    write_fleet([unit_row("T1", 60)])
    write_records("load/T1/2026-01.csv", ["2026-01-31T23:30:00Z,40"])
    write_records("load/T1/2026-02.csv", ["2026-02-01T01:00:00Z,60"])
    write_records("weather/north/2026-01.csv", ["2026-01-31T23:15:00Z,10"])
    write_records("weather/north/2026-02.csv", [
      "2026-02-01T00:15:00Z,12", "2026-02-01T01:15:00Z,14",
    ])
    stdout = `{"unit":"T1","span":"2026-01-31T23:30:00Z/2026-02-01T02:00:00Z","oil_c":63.721530,`
      + `"winding_c":97.189542,"loss_minutes":12.674632,"filled_minutes":30}`
      + "\n"
    expect run_command(
      "simulate --unit=T1 --span=2026-01-31T23:30:00Z/2026-02-01T02:00:00Z --fill-gaps=30 grid"
    ) == CommandResult { stdout }
  })
}
