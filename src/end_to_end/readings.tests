// Which rows are readings, and when they were taken: codes, blanks and leap seconds.
import server/scenarios { CommandResult, run_command }
import ../main { complaint, first_hour, with_grid }
import ./grid { columns, unit_row, write_fleet, write_records, write_steady }

// 50 MVA all year, but for an hour in July.
fn load_with(value: Str) -> List<Text> {
  ["2026-01-01T00:00:00Z,50", "2026-07-01T12:00:00Z,{value}", "2026-07-01T13:00:00Z,50"]
}

test "a recorder's code isn't a load, but another negative number is" with scenarios {
  with_grid(() => {
    write_fleet([unit_row("T1"), unit_row("T2"), unit_row("T3")])
    write_steady("weather/north.csv", 30)
    write_records("load/T1.csv", load_with("-99"))
    write_records("load/T2.csv", load_with("-99.00") + ["2026-12-01T00:00:00Z,-9999"])
    write_records("load/T3.csv", load_with("-60"))
    stdout = """
      unit  hours lost  % of life
      T1      8760.000     4.8667
      T2      8760.000     4.8667
      T3      8763.408     4.8686

      No piece was split or failed.

      """
    expect run_command("run grid --year 2026") == CommandResult { stdout }
  })
}

test "a recorder's code isn't the air's temperature" with scenarios {
  with_grid(() => {
    write_fleet([unit_row("T1")])
    write_steady("load/T1.csv", 50)
    write_records("weather/north.csv", [
      "2026-01-01T00:00:00Z,30",
      "2026-07-01T00:00:00Z,-99",
      "2026-08-01T00:00:00Z,30",
      "2026-09-01T00:00:00Z,-999",
      "2026-10-01T00:00:00Z,-99.9",
      "2026-11-01T00:00:00Z,30",
    ])
    stdout = """
      unit  hours lost  % of life
      T1      8760.000     4.8667

      No piece was split or failed.

      """
    expect run_command("run grid --year 2026") == CommandResult { stdout }
  })
}

test "a recorder's code covers no minute, and doesn't make a reading last longer" with scenarios {
  with_grid(() => {
    write_fleet(["T1", "T2", "T3"].map(id => unit_row(id, 300_000)))
    write_records("load/T1.csv", [
      "2026-01-01T00:00:00Z,50",
      "2026-06-01T00:00:00Z,-99",
      "2026-06-01T00:15:00Z,-999",
      "2026-12-01T00:00:00Z,50",
    ])
    write_records("load/T2.csv", [
      "2026-01-01T00:00:00Z,-99", "2026-01-01T00:15:00Z,50", "2026-07-01T00:00:00Z,50",
    ])
    write_records("load/T3.csv", ["2026-01-01T00:00:00Z,50", "2026-07-01T00:00:00Z,50"])
    write_records("weather/north.csv", ["2026-01-01T00:00:00Z,30", "2026-07-01T00:00:00Z,30"])
    stdout = """
      unit  hours lost  % of life
      T1    incomplete
      T2    incomplete
      T3      8760.000     4.8667

      unit  piece                                      what happened
      T1    2026-07-01T00:00:00Z/2026-10-01T00:00:00Z  failed: exit code 1: fleet-aging: no load reading covers 2026-07-28T08:00:00Z
      T2    2026-01-01T00:00:00Z/2026-04-01T00:00:00Z  failed: exit code 1: fleet-aging: no load reading covers 2026-01-01T00:00:00Z

      """
    expect run_command("run grid --year 2026") == CommandResult { exit_code: 1, stdout }
  })
}

test "a blank covers no minute, and doesn't make a reading last longer" with scenarios {
  with_grid(() => {
    write_fleet(["T1", "T2"].map(id => unit_row(id, 300_000)))
    write_records("load/T1.csv", [
      "2026-01-01T00:00:00Z,50", "2026-05-01T00:00:00Z,", "2026-07-01T00:00:00Z,50",
    ])
    write_records("load/T2.csv", [
      "2026-01-01T00:00:00Z,50", "2026-07-01T00:00:00Z,", "2026-07-28T08:01:00Z,50",
    ])
    write_records("weather/north.csv", [
      "2026-01-01T00:00:00Z,30", "2026-02-01T00:00:00Z,", "2026-07-01T00:00:00Z,30",
    ])
    stdout = """
      unit  hours lost  % of life
      T1      8760.000     4.8667
      T2    incomplete

      unit  piece                                      what happened
      T2    2026-07-01T00:00:00Z/2026-10-01T00:00:00Z  failed: exit code 1: fleet-aging: no load reading covers 2026-07-28T08:00:00Z

      """
    expect run_command("run grid --year 2026") == CommandResult { exit_code: 1, stdout }
  })
}

test "load_codes replaces the usual codes for that unit's load, and not for its weather"
    with scenarios {
  with_grid(() => {
    write_fleet(
      [
        unit_row("T1", ratings: "onan,99,55,25") + ",none",
        unit_row("T2", ratings: "onan,99,55,25") + ",9999 0",
        unit_row("T3") + ",",
      ],
      header: "{columns},load_codes",
    )
    write_records("load/T1.csv", ["2026-01-01T00:00:00Z,-99"])
    write_records("load/T2.csv", [
      "2026-01-01T00:00:00Z,-99",
      "2026-03-01T00:00:00Z,0",
      "2026-05-01T00:00:00Z,9999",
      "2026-06-01T00:00:00Z,99",
    ])
    write_records("load/T3.csv", load_with("-99"))
    write_records("weather/north.csv", ["2026-01-01T00:00:00Z,30", "2026-07-01T00:00:00Z,-99"])
    stdout = """
      unit  hours lost  % of life
      T1      8760.000     4.8667
      T2      8760.000     4.8667
      T3      8760.000     4.8667

      No piece was split or failed.

      """
    expect run_command("run grid --year 2026") == CommandResult { stdout }
  })
}

test "a mistake in load_codes names that column" with scenarios {
  with_grid(() => {
    write_fleet([unit_row("T1") + ",-99 n/a"], header: "{columns},load_codes")
    message = "fleet.csv: load_codes: must be numbers with spaces between them, or none, on line 2"
    expect run_command(each("run grid --year 2026", "simulate grid --unit T1 --span {first_hour}"))
      == complaint(2, message)
  })
}

test "a leap second comes before midnight, within a file or across two" with scenarios {
  (start, leap, midnight) = ("2015-01-01T00:00:00Z", "2015-06-30T23:59:60Z", "2015-07-01T00:00:00Z")
  with_grid(() => {
    write_fleet(["T1", "T2", "T3", "T4"].map(id => unit_row(id)))
    write_records("weather/north.csv", ["{start},30"])
    write_records("load/T1.csv", [
      "{start},50",
      "2015-06-30T23:59:59Z,80",
      "{leap},90",
      "{midnight},60",
    ])
    write_records("load/T2/06.csv", ["{start},50", "{leap},90"])
    write_records("load/T2/07.csv", ["{midnight},60"])
    write_records("load/T3.csv", ["{start},50", "{leap},60"])
    write_records("load/T4.csv", ["{start},50", "{midnight},60", "{leap},60"])
    stdout = """
      unit  hours lost  % of life
      T1     46713.248    25.9518
      T2     46713.248    25.9518
      T3     46713.248    25.9518
      T4    incomplete

      unit  piece                                      what happened
      T4    2015-01-01T00:00:00Z/2015-04-01T00:00:00Z  failed: exit code 2: fleet-aging: load/T4.csv: line 4: the time isn't later than the one above it

      """
    expect run_command("run grid --year 2015") == CommandResult { exit_code: 1, stdout }
  })
}

test "times have to rise within a leap second, and at the midnight after it" with scenarios {
  with_grid(() => {
    write_fleet(["T1", "T2", "T3", "T4"].map(id => unit_row(id)))
    write_records("weather/north.csv", ["2015-01-01T00:00:00Z,30"])
    write_records("load/T1.csv", [
      "2015-01-01T00:00:00Z,50", "2015-06-30T23:59:60.2Z,90", "2015-06-30T18:59:60.7-05:00,60",
    ])
    write_records("load/T2.csv", [
      "2015-01-01T00:00:00Z,50", "2015-06-30T23:59:60.5Z,60", "2015-07-01T00:00:00Z,-99",
    ])
    write_records("load/T3.csv", [
      "2015-01-01T00:00:00Z,50", "2015-06-30T23:59:60Z,60", "2015-07-01T08:59:60+09:00,60",
    ])
    write_records("load/T4.csv", [
      "2015-01-01T00:00:00Z,50", "2015-07-01T00:00:00Z,60", "2015-07-01T00:00:00Z,60",
    ])
    stdout = """
      unit  hours lost  % of life
      T1     46713.248    25.9518
      T2     46713.248    25.9518
      T3    incomplete
      T4    incomplete

      unit  piece                                      what happened
      T3    2015-01-01T00:00:00Z/2015-04-01T00:00:00Z  failed: exit code 2: fleet-aging: load/T3.csv: line 4: the time isn't later than the one above it
      T4    2015-01-01T00:00:00Z/2015-04-01T00:00:00Z  failed: exit code 2: fleet-aging: load/T4.csv: line 4: the time isn't later than the one above it

      """
    expect run_command("run grid --year 2015") == CommandResult { exit_code: 1, stdout }
  })
}
