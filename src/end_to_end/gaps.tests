// The `gaps` command.
import server/scenarios { CommandResult, run_command, start_command }
import ../main { with_grid }
import ./grid {
  columns, from_june, nearly_a_quarter, unit_row, write_fleet, write_records, write_two_units,
}

test "gaps lists each gap and each bad file once, in order, and starts no simulator"
    with scenarios {
  with_grid(() => {
    write_fleet([
      unit_row("T2", nearly_a_quarter, station: "w"),
      unit_row("T10", nearly_a_quarter, station: "w"),
      unit_row("T3", nearly_a_quarter + 60, station: "w"),
      unit_row("T1", nearly_a_quarter, station: "w"),
    ])
    write_records("load/T1.csv", [
      "2026-01-01T00:00:00Z,50",
      "2026-04-01T02:00:00Z,50",
      "2026-06-01T00:00:00Z,50",
      "2026-08-01T00:00:00Z,-99",
      "2026-08-30T00:00:00Z,50",
      "2026-10-15T00:00:00Z,50",
    ])
    write_records(
      "load/T10.csv",
      [
        "2025-01-01T00:00:00Z,50",
        "2025-10-02T00:00:00Z,50",
        "2026-01-01T01:00:00Z,50",
        "2026-03-15T00:00:00Z,50",
      ] + from_june(50),
    )
    write_records("load/T3.csv", [])
    write_records("weather/w.csv", [
      "2026-01-01T00:00:00Z,30",
      "2026-04-01T00:00:00Z,30",
      "2026-06-01T00:00:00Z,30",
      "2026-08-01T00:00:00Z,30",
      "2026-10-02T02:00:00Z,30",
    ])
    stdout = """
      file           fill needed  gap
      load/T1.csv            240  2026-03-31T22:00:00Z/2026-04-01T02:00:00Z
      load/T1.csv            120  2026-08-29T22:00:00Z/2026-08-30T00:00:00Z
      load/T10.csv          1620  2026-01-01T00:00:00Z/2026-01-01T01:00:00Z
      load/T2.csv          never  no such file or folder
      load/T3.csv          never  2026-01-01T00:00:00Z/2027-01-01T00:00:00Z
      weather/w.csv          120  2026-03-31T22:00:00Z/2026-04-01T00:00:00Z
      weather/w.csv           60  2026-03-31T23:00:00Z/2026-04-01T00:00:00Z
      weather/w.csv        never  2026-12-31T00:00:00Z/2027-01-01T00:00:00Z
      weather/w.csv        never  2026-12-31T01:00:00Z/2027-01-01T00:00:00Z

      """
    expect run_command("gaps grid --year 2026") == CommandResult { exit_code: 1, stdout }
    expect Exec.calls.is_empty()
  })
}

test "gaps that start together go by the fill that they need, and a shared row appears once"
    with scenarios {
  with_grid(() => {
    write_fleet(
      [
        unit_row("T1", 600_000) + ",none",
        unit_row("T2", 600_060) + ",",
        unit_row("T3", 600_000, station: "south") + ",0",
        unit_row("T4", 600_060, station: "south") + ",",
      ],
      header: "{columns},load_codes",
    )
    write_records("load/T1.csv", ["2026-01-01T00:00:00Z,-99"])
    write_records("load/T2.csv", ["2026-01-01T00:00:00Z,-99", "2026-01-02T00:00:00Z,50"])
    write_records("load/T3.csv", ["2026-01-01T00:00:00Z,0", "2026-01-03T00:00:00Z,50"])
    write_records("load/T4.csv", ["2026-01-01T00:00:00Z,n/a"])
    write_records("weather/north.csv", ["2024-11-10T07:00:00Z,30", "2026-01-01T00:40:00Z,30"])
    write_records("weather/south.csv", ["2026-02-01T00:00:00Z,", "2026-01-01T00:00:00Z,30"])
    stdout = """
      file               fill needed  gap
      load/T2.csv              never  2026-01-01T00:00:00Z/2026-01-02T00:00:00Z
      load/T3.csv              never  2026-01-01T00:00:00Z/2026-01-03T00:00:00Z
      load/T4.csv              never  load_mva: must be a number, on line 2
      weather/north.csv           40  2026-01-01T00:00:00Z/2026-01-01T00:40:00Z
      weather/north.csv          100  2026-01-01T00:00:00Z/2026-01-01T00:40:00Z
      weather/south.csv        never  line 3: the time isn't later than the one above it

      """
    expect run_command("gaps grid --year 2026") == CommandResult { exit_code: 1, stdout }
  })
}

test "a gap that ends as the local year begins isn't listed" with scenarios {
  with_grid(() => {
    write_fleet([unit_row("T1", 300_000)])
    write_records("load/T1.csv", [
      "2024-01-01T00:00:00Z,50", "2026-01-01T05:00:00Z,50", "2026-07-01T00:00:00Z,50",
    ])
    write_records("weather/north.csv", ["2026-01-01T00:00:00Z,30", "2026-07-01T00:00:00Z,30"])
    expect run_command("gaps grid --year 2026 --utc-offset -05:00")
      == CommandResult { stdout: "No gaps.\n" }
    expect run_command("gaps grid --year 2026").exit_code == 1
  })
}

test "gaps refuses what run refuses, and a list that's lost isn't a success" with scenarios {
  with_grid(() => {
    write_two_units()
    for arguments in ["nowhere --year 2026", "grid --year 2026 --utc-offset EST"] {
      result = run_command("gaps {arguments}")
      expect result.exit_code == 2 and result == run_command("run {arguments}")
    }

    expect run_command("gaps grid").exit_code == 2
    process = start_command("gaps grid --year {each(2026, 2027)}")
    process.close_output()
    expect process.wait_for_exit(1m) == 3
  })
}
