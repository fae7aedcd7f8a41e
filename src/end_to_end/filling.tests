// Filling short gaps, with --fill-gaps.
import server/scenarios { CommandResult, run_command }
import ../main { complaint, first_hour, with_grid }
import ./grid {
  columns, from_june, nearly_a_quarter, unit_row, write_fleet, write_records, write_steady,
}

test "--fill-gaps takes a whole number from 1" with scenarios {
  with_grid(() => {
    write_fleet([unit_row("T1")])
    write_steady("load/T1.csv", 50)
    write_steady("weather/north.csv", 30)
    command = each("simulate grid --unit T1 --span {first_hour}", "run grid --year 2026")
    for value in ["0", "-1", "1.5", "60m", "1e2", "0x10", "all", ""] {
      result = run_command("{command} --fill-gaps={value}")
      expect result.exit_code == 2 and result.stdout == "" and result.stderr.contains("--fill-gaps")
    }

    expect Exec.calls.is_empty()
    expect run_command("{command} --fill-gaps {each(1, Int.max_value())}").exit_code == 0
  })
}

test "simulate fills short gaps if it's asked to, and prints how many minutes it filled"
    with scenarios {
  with_grid(() => {
    write_fleet([unit_row("T1", 60)])
    write_records("load/T1.csv", ["2026-07-01T10:00:00Z,-40", "2026-07-01T14:00:00Z,64"])
    write_records("weather/north.csv", [
      "2026-07-01T11:00:00Z,24", "2026-07-01T13:00:00Z,30", "2026-07-01T14:00:00Z,31",
    ])
    span = "2026-07-01T11:30:00Z/2026-07-01T14:30:00Z"
    command = "simulate --unit=T1 --span={span} --oil-c=70 --winding-c=88"
    answer = `{"unit":"T1","span":"2026-07-01T11:30:00Z/2026-07-01T14:30:00Z","oil_c":87.657426,`
      + `"winding_c":124.764882,"loss_minutes":245.149455,"filled_minutes":150}`
    expect run_command("{command} --fill-gaps=180 grid") == CommandResult { stdout: "{answer}\n" }
    expect run_command("{command} {each("--fill-gaps=179", "")} grid")
      == complaint(1, "no load reading covers 2026-07-01T11:30:00Z")
  })
}

test "a gap across two quarters is filled if its whole length is short enough" with scenarios {
  with_grid(() => {
    write_fleet(["T1", "T2", "T3", "T4", "T5"].map(id => unit_row(id, nearly_a_quarter)))
    write_records(
      "load/T1.csv",
      ["2026-01-01T00:00:00Z,50", "2026-03-15T00:00:00Z,50"] + from_june(50),
    )
    write_records(
      "load/T2.csv",
      ["2026-01-01T00:00:00Z,50", "2026-04-01T02:00:00Z,50"] + from_june(50),
    )
    write_records(
      "load/T3.csv",
      ["2026-01-01T00:00:00Z,50", "2026-04-01T02:00:01Z,50"] + from_june(50),
    )
    write_records(
      "load/T4.csv",
      ["2026-01-01T00:00:00Z,-50", "2026-04-01T02:00:00Z,50"] + from_june(50),
    )
    peak: List<Text> = [
      "2026-01-01T00:00:00Z,50", "2026-04-01T02:00:00Z,70", "2026-04-01T03:00:00Z,50",
    ]
    write_records("load/T5.csv", peak + from_june(50))
    write_records(
      "weather/north.csv",
      ["2026-01-01T00:00:00Z,30", "2026-03-15T00:00:00Z,30"] + from_june(30),
    )
    stdout = """
      unit  hours lost  % of life  minutes filled
      T1      8760.000     4.8667               0
      T2      8760.000     4.8667             240
      T3    incomplete
      T4      8760.000     4.8667             240
      T5      8918.235     4.9546             240

      unit  piece                                      what happened
      T3    2026-01-01T00:00:00Z/2026-04-01T00:00:00Z  failed: exit code 1: fleet-aging: no load reading covers 2026-03-31T22:00:00Z

      """
    expect run_command("run grid --year 2026 --fill-gaps 240")
      == CommandResult { exit_code: 1, stdout }
  })
}

test "filling passes over codes and blanks, and counts a minute once" with scenarios {
  with_grid(() => {
    write_fleet(
      [unit_row("T1", nearly_a_quarter) + ",", unit_row("T2", nearly_a_quarter) + ",none"],
      header: "{columns},load_codes",
    )
    write_records(
      "load/T1.csv",
      [
        "2026-01-01T00:00:00Z,50", "2026-03-31T23:00:00Z,-99", "2026-04-01T01:00:00Z,",
        "2026-04-01T02:00:00Z,50",
      ] + from_june(50),
    )
    write_records(
      "load/T2.csv",
      ["2026-01-01T00:00:00Z,50", "2026-02-01T00:00:00Z,", "2026-03-15T00:00:00Z,50"]
        + from_june(50),
    )
    write_records(
      "weather/north.csv",
      [
        "2026-01-01T00:00:00Z,30", "2026-01-01T03:00:00Z,30", "2026-04-01T03:00:00Z,-999",
        "2026-04-01T06:00:00Z,40", "2026-04-01T07:00:00Z,30",
      ] + from_june(30),
    )
    stdout = """
      unit  hours lost  % of life  minutes filled
      T1      8768.281     4.8713             480
      T2      8768.281     4.8713             300

      No piece was split or failed.

      """
    expect run_command("run grid --year 2026 --fill-gaps 360") == CommandResult { stdout }
  })
}

test "a gap at the year's edge is filled only from readings on both sides of it" with scenarios {
  with_grid(() => {
    write_fleet(["T1", "T2", "T3", "T4", "T5"].map(id => unit_row(id, 300_000)))
    write_records("load/T1.csv", [
      "2025-06-06T20:00:00Z,50", "2026-01-01T06:00:00Z,50", "2026-07-01T00:00:00Z,50",
    ])
    write_records("load/T2.csv", [
      "2025-06-06T19:00:00Z,50", "2026-01-01T06:00:00Z,50", "2026-07-01T00:00:00Z,50",
    ])
    write_records("load/T3.csv", ["2026-01-01T05:30:00Z,50", "2026-07-01T00:00:00Z,50"])
    write_records("load/T4.csv", [
      "2026-01-01T00:00:00Z,50", "2026-06-06T20:00:00Z,50", "2027-01-01T05:00:00Z,-99",
    ])
    write_records("load/T5.csv", [
      "2026-01-01T00:00:00Z,50", "2026-06-06T20:00:00Z,50", "2027-01-01T06:00:00Z,50",
    ])
    write_records("weather/north.csv", ["2026-01-01T00:00:00Z,30", "2026-07-01T00:00:00Z,30"])
    stdout = """
      unit  hours lost  % of life  minutes filled
      T1      8760.000     4.8667              60
      T2    incomplete
      T3    incomplete
      T4    incomplete
      T5      8760.000     4.8667              60

      unit  piece                                      what happened
      T2    2026-01-01T05:00:00Z/2026-04-01T05:00:00Z  failed: exit code 1: fleet-aging: no load reading covers 2026-01-01T05:00:00Z
      T3    2026-01-01T05:00:00Z/2026-04-01T05:00:00Z  failed: exit code 1: fleet-aging: no load reading covers 2026-01-01T05:00:00Z
      T4    2026-10-01T05:00:00Z/2027-01-01T05:00:00Z  failed: exit code 1: fleet-aging: no load reading covers 2027-01-01T04:00:00Z

      """
    expect run_command("run grid --year 2026 --utc-offset -05:00 --fill-gaps 120")
      == CommandResult { exit_code: 1, stdout }
  })
}

test "another simulator's counts are checked, and only its finished pieces' are added up"
    with scenarios {
  with_grid(() => {
    write_fleet([unit_row("T1"), unit_row("T2"), unit_row("T3")])
    stdout = """
      unit  hours lost  % of life  minutes filled
      T1         5.000     0.0028              35
      T2    incomplete
      T3    incomplete

      unit  piece                                      what happened
      T1    2026-01-01T00:00:00Z/2026-04-01T00:00:00Z  split: ran too long
      T2    2026-04-01T00:00:00Z/2026-07-01T00:00:00Z  failed: its answer has no valid filled_minutes
      T3    2026-04-01T00:00:00Z/2026-07-01T00:00:00Z  failed: its answer has no valid filled_minutes

      """
    expect run_command("run grid --year 2026 --fill-gaps 90 --simulator counter --time-limit 2s")
      == CommandResult { exit_code: 1, stdout }
  })
}
