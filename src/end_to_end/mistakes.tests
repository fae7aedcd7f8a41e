// What's a mistake in the layout or the rows of a file, and what isn't.
import server/scenarios { CommandResult, run_command, write_file }
import ../main { complaint, with_grid }
import ./grid {
  a_year, columns, forty_mva, t2_row, unit_row, write_fleet, write_records, write_steady,
  write_two_units,
}

test "a mistake in a station's file, even outside the year, fails only its own units"
    with scenarios {
  with_grid(() => {
    write_two_units()
    write_fleet([unit_row("T1", a_year, station: "south", ratings: forty_mva), t2_row])
    write_records("weather/south.csv", [
      "2020-01-02T00:00:00Z,30", "2020-01-01T00:00:00Z,30", "2026-01-01T00:00:00Z,30",
    ])
    stdout = """
      unit  hours lost  % of life
      T1    incomplete
      T2      8760.000     4.8667

      unit  piece                                      what happened
      T1    2026-01-01T00:00:00Z/2026-04-01T00:00:00Z  failed: exit code 2: fleet-aging: weather/south.csv: line 3: the time isn't later than the one above it

      """
    expect run_command("run grid --year 2026") == CommandResult { exit_code: 1, stdout }
  })
}

const first_day = "2026-01-01T00:00:00Z/2026-01-02T00:00:00Z"

test "a file that lacks a column is a mistake, even if it has no rows" with scenarios {
  (name, text, column) = each(
    ("load/T1/02.csv", "2026-07-01T00:00:00Z,60\n", "time"),
    ("load/T1/02.csv", "time,mva\n", "load_mva"),
    ("load/T1/02.csv", "Export failed: recorder offline\n", "time"),
    ("weather/north/03.csv", "", "time"),
    ("weather/north/03.csv", "time,load_mva\n", "ambient_c"),
  )
  with_grid(() => {
    write_fleet([unit_row("T1")])
    write_steady("load/T1/01.csv", 50)
    write_steady("weather/north/01.csv", 30)
    write_file("grid/weather/north/02.csv", "ambient_c,note,time\n")
    write_file("grid/{name}", text)
    reason = "{column}: there's no column with this name"

    piece = run_command("simulate --unit=T1 --span={first_day} grid")
    expect piece.exit_code == 2 and piece.stdout == ""
    expect piece.stderr.starts_with("fleet-aging: {name}: {reason}")

    listed = run_command("gaps grid --year 2026")
    expect listed.exit_code == 1 and listed.stdout.contains("{name}        never  {reason}")
  })
}

test "ditto marks in fleet.csv don't swallow a unit" with scenarios {
  with_grid(() => {
    rows = [unit_row("T1") + ",spare", unit_row("T2") + `,"`, unit_row("T3") + `,"`]
    write_fleet(rows, header: "{columns},note")
    expect run_command("{each("run", "gaps")} grid --year 2026")
      == complaint(2, "fleet.csv: line 3: a cell has a line break in it")
  })
}

test "ditto marks don't swallow a reading, and other quotes are fine" with scenarios {
  with_grid(() => {
    write_fleet(
      [unit_row("T1") + ",", unit_row("T2") + `,"spare, 6"" valve"`],
      header: "{columns},note",
    )
    write_steady("weather/north.csv", 30)
    write_records(
      "load/T1.csv",
      ["2026-01-01T00:00:00Z,50,checked", `2026-04-01T00:00:00Z,50,"`, `2026-07-01T00:00:00Z,60,"`],
      header: "time,load_mva,note",
    )
    write_records(
      "load/T2.csv",
      [`2026-01-01T00:00:00Z,50,"checked, twice"` + "\r", `2026-07-01T00:00:00Z,"60",""""` + "\r"],
      header: "time,load_mva,note\r",
    )
    stdout = """
      unit  hours lost  % of life
      T1    incomplete
      T2     46713.248    25.9518

      unit  piece                                      what happened
      T1    2026-01-01T00:00:00Z/2026-04-01T00:00:00Z  failed: exit code 2: fleet-aging: load/T1.csv: line 3: a cell has a line break in it

      """
    expect run_command("run grid --year 2026") == CommandResult { exit_code: 1, stdout }
  })
}

test "columns that aren't read may share a name" with scenarios {
  with_grid(() => {
    write_fleet(["a,{unit_row("T1")},b", "c,{unit_row("T2")},d"], header: "note,{columns},note")
    write_records(
      "weather/north.csv",
      ["ok,2026-01-01T00:00:00Z,ok,30"],
      header: "flag,time,flag,ambient_c",
    )
    write_records(
      "load/T1.csv",
      ["2026-01-01T00:00:00Z,50,good,418,good"],
      header: "time,load_mva,quality,amps,quality",
    )
    write_records(
      "load/T2.csv",
      ["1,2026-01-01T00:00:00Z,2,50", "3,2026-07-01T00:00:00Z,4,60"],
      header: "ambient_c,time,ambient_c,load_mva",
    )
    stdout = """
      unit  hours lost  % of life
      T1      8760.000     4.8667
      T2     46713.248    25.9518

      No piece was split or failed.

      """
    expect run_command("run grid --year 2026") == CommandResult { stdout }
  })
}

test "gaps lists a repeated column only if it's read, and a note of two lines" with scenarios {
  with_grid(() => {
    write_fleet([unit_row("T1"), unit_row("T2"), unit_row("T3", station: "x")])
    write_steady("weather/north.csv", 30)
    write_records(
      "weather/x.csv",
      ["2026-01-01T00:00:00Z,30,\"new\nsensor\""],
      header: "time,ambient_c,note",
    )
    write_records("load/T1.csv", ["2026-01-01T00:00:00Z,50,50"], header: "time,load_mva,load_mva")
    write_records(
      "load/T2.csv",
      ["2026-01-01T00:00:00Z,50,good,good"],
      header: "time,load_mva,quality,quality",
    )
    write_steady("load/T3.csv", 50)
    stdout = """
      file           fill needed  gap
      load/T1.csv          never  two columns have the same name, on line 1
      weather/x.csv        never  line 2: a cell has a line break in it

      """
    expect run_command("gaps grid --year 2026") == CommandResult { exit_code: 1, stdout }
  })
}

test "each file is refused for its first mistake" with scenarios {
  loads = [
    "time,load_mva,note\nnoon,50,\n2026-07-01T00:00:00Z,60,\"a\nb\"\n",
    "time,load_mva,a,b\n\n2026-01-01T00:00:00Z,50,\",x\n2026-07-01T00:00:00Z,60,x,\"\n",
    "time,load_mva,note\n2026-01-01T00:00:00Z,50,\"\n2026-07-01T00:00:00Z,60,x\n",
    "time,load_mva,note\n2026-01-01T00:00:00Z,50,\"a\rb\"\n",
    "time,load_mva, load_mva\n",
    "\u{FEFF}\r\nq,time,load_mva,q\r\na,2026-01-01T00:00:00Z,50,b\r\na,2026-07-01T00:00:00Z,60\r\n",
    "\u{FEFF}q,time,\"q\",load_mva,,\r\na,2026-01-01T00:00:00Z,b,50,,",
  ]
  with_grid(() => {
    write_fleet(List.filled_by(loads.size, at => unit_row("T{at + 1}")))
    write_steady("weather/north.csv", 30)
    for at, text in loads { write_file("grid/load/T{at + 1}.csv", text) }
    stdout = """
      file         fill needed  gap
      load/T1.csv        never  time: must be a date and time, such as 2026-01-02T03:04:05Z, on line 2
      load/T2.csv        never  line 3: a cell has a line break in it
      load/T3.csv        never  a quote isn't closed, on line 2
      load/T4.csv        never  line 2: a cell has a line break in it
      load/T5.csv        never  two columns have the same name, on line 1
      load/T6.csv        never  a row has a different number of cells than the header, on line 4

      """
    expect run_command("gaps grid --year 2026") == CommandResult { exit_code: 1, stdout }
  })
}
