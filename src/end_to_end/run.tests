// The `run` command: its options, its pieces and its report.
import exec
import system
import unix
import server/scenarios { CommandResult, run_command, start_command }
import ../main { complaint, with_grid }
import ../protocol
import ../spans { Span }
import ./grid {
  a_year, columns, forty_mva, t1_row, twenty_mva, unit_row, write_fleet, write_records,
  write_steady, write_two_units,
}

test "a year at rated load costs a year of life" with scenarios {
  with_grid(() => {
    write_two_units()
    stdout = """
      unit  hours lost  % of life
      T1      8760.000     4.8667
      T2      8760.000     4.8667

      No piece was split or failed.

      """
    expect run_command("run grid --year 2026") == CommandResult { stdout }
    expect Exec.calls.size == 8
  })
}

test "records that begin at local midnight cover the local year" with scenarios {
  with_grid(() => {
    write_two_units()
    write_records("weather/north.csv", ["2026-01-01T00:00:00-05:00,30"])
    write_fleet([unit_row("T1", ratings: forty_mva), unit_row("T2", ratings: twenty_mva)])
    expect run_command("run grid --year 2026").stdout.count("incomplete") == 2
    expect run_command("run grid --year 2026 --utc-offset -05:00").stdout.count("8760.000") == 2
    expect run_command("run grid --year 2026 --utc-offset EST").exit_code == 2
  })
}

test "each kind of cooling has its own total, over a leap year in local time" with scenarios {
  with_grid(() => {
    // The fleet is as a spreadsheet might save it.
    rows: List<Text> = [
      "D, w, odaf,50,55,25,4,180,5,600000",
      "A, w, onan,50,55,25,4,180,5,600000",
      ",,,,,,,,,",
      "",
      "C, w, ofaf,50,55,25,4,90,5,600000",
      "B, w, onaf,50,55,25,4,180,5,600000",
    ]
    write_fleet(rows.map(row => "{row}\r"), header: "\u{FEFF}{columns}\r")
    write_records("weather/w.csv", [
      "2027-12-31T18:30:00Z,12", "2028-05-01T00:00:00Z,33.5", "2028-10-01T00:00:00Z,18",
    ])
    for id in ["A", "B", "C", "D"] {
      write_records("load/{id}.csv", [
        "2028-01-01T00:00:00+05:30,35", "2028-02-29T12:00:00+05:30,62",
        "2028-03-01T06:00:00+05:30,35", "2028-06-30T22:00:00+05:30,-66",
        "2028-07-01T03:00:00+05:30,40",
      ])
    }

    stdout = """
      unit  hours lost  % of life
      D        497.279     0.2763
      A        599.334     0.3330
      C        637.474     0.3542
      B        540.163     0.3001

      No piece was split or failed.

      """
    expect run_command("run grid --year 2028 --utc-offset +05:30") == CommandResult { stdout }
  })
}

test "an offset can't begin with a fraction of a second" with scenarios {
  with_grid(() => {
    write_two_units()
    result = run_command("run grid --year 2026 --utc-offset {each(".5Z", ".5+01:00")}")
    expect result.exit_code == 2 and result.stdout == "" and result.stderr.contains("--utc-offset")
    expect result == run_command("run grid --year 2026 --utc-offset EST")
  })
}

test "an id or a station keeps its bytes, in a file's name and in an argument" with scenarios {
  // In a path or an argument, this character would stand for the lone byte 0x80.
  name = "T\u{10FE80}"
  file = "{system.decode_file_name(name.bytes)}.csv"
  with_grid(() => {
    write_two_units()
    (id, station) = each((name, "north"), ("T1", name))
    write_fleet([unit_row(id, a_year, station, forty_mva)])
    write_steady("load/{file}", 40)
    write_steady("weather/{file}", 30)
    expect run_command("run grid --year 2026").stdout.contains("8760.000")
    expect system.raw_name_bytes(Exec.calls[0][2]).utf8() is not none
  })
}

test "slow quarters are split, and the loss is that of one unbroken run" with scenarios {
  with_grid(() => {
    write_two_units()

    // T1 is still heating up at the end of June and in mid-August, where two of its pieces meet.
    write_records("load/T1.csv", [
      "2026-01-01T00:00:00Z,5", "2026-06-30T23:00:00Z,70", "2026-07-01T02:00:00Z,5",
      "2026-08-15T22:00:00Z,70", "2026-08-16T01:00:00Z,5",
    ])
    write_fleet([t1_row])

    year = spans.quarters(2026, 0)
    whole = Span { from: year[0].from, to: year[3].to }
    output = run_command("simulate grid --unit T1 --span {whole}").stdout
    hours = F64(protocol.read_answer("T1", whole, output, is_filling: false).loss) / 60.0

    result = run_command("run grid --year 2026 --simulator slow --time-limit 91.5s")
    expect result.exit_code == 0
    expect result.stdout.lines()[1].words().get(1) == hours.to_fixed(3)
    expect result.stdout.lines()[4..] == [
      "T1    2026-07-01T00:00:00Z/2026-10-01T00:00:00Z  split: ran too long",
      "T1    2026-10-01T00:00:00Z/2027-01-01T00:00:00Z  split: ran too long",
    ]

    // The piece from mid-August was told an unbroken run's temperatures, to the last digit.
    until_august = Span { ..whole, to: (year[2].from + year[2].to) / 2 }
    answer = run_command("simulate grid --unit T1 --span {until_august}").stdout
    end = protocol.read_answer("T1", until_august, answer, is_filling: false).end
    expect Exec.calls[4][3..6] == [
      "--span=2026-08-16T00:00:00Z/2026-10-01T00:00:00Z",
      "--oil-c={end.oil_c}",
      "--winding-c={end.winding_c}",
    ]
  })
}

test "a simulator that always hangs is halved down to a minute, and then fails" with scenarios {
  with_grid(() => {
    write_two_units()
    Exec.register("stuck", exec.Script { steps: [:sleep(24h)] })
    result = run_command("run grid --year 2026 --simulator stuck --time-limit 1s")
    expect result.exit_code == 1 and result.stdout.count("incomplete") == 2
    expect result.stdout.count("split: ran too long") == 2 * 16
    expect result.stdout.count("2026-01-01T00:00:00Z/2026-01-01T00:01:00Z  failed: ran too long")
      == 2
  })
}

test "each half that runs too long is listed, down to the minute that fails" with scenarios {
  with_grid(() => {
    write_fleet([unit_row("T1")])
    Exec.register("stuck", exec.Script { steps: [:sleep(5s)] })
    stdout = """
      unit  hours lost  % of life
      T1    incomplete

      unit  piece                                      what happened
      T1    2026-01-01T00:00:00Z/2026-04-01T00:00:00Z  split: ran too long
      T1    2026-01-01T00:00:00Z/2026-02-15T00:00:00Z  split: ran too long
      T1    2026-01-01T00:00:00Z/2026-01-23T12:00:00Z  split: ran too long
      T1    2026-01-01T00:00:00Z/2026-01-12T06:00:00Z  split: ran too long
      T1    2026-01-01T00:00:00Z/2026-01-06T15:00:00Z  split: ran too long
      T1    2026-01-01T00:00:00Z/2026-01-03T19:30:00Z  split: ran too long
      T1    2026-01-01T00:00:00Z/2026-01-02T09:45:00Z  split: ran too long
      T1    2026-01-01T00:00:00Z/2026-01-01T16:52:00Z  split: ran too long
      T1    2026-01-01T00:00:00Z/2026-01-01T08:26:00Z  split: ran too long
      T1    2026-01-01T00:00:00Z/2026-01-01T04:13:00Z  split: ran too long
      T1    2026-01-01T00:00:00Z/2026-01-01T02:06:00Z  split: ran too long
      T1    2026-01-01T00:00:00Z/2026-01-01T01:03:00Z  split: ran too long
      T1    2026-01-01T00:00:00Z/2026-01-01T00:31:00Z  split: ran too long
      T1    2026-01-01T00:00:00Z/2026-01-01T00:15:00Z  split: ran too long
      T1    2026-01-01T00:00:00Z/2026-01-01T00:07:00Z  split: ran too long
      T1    2026-01-01T00:00:00Z/2026-01-01T00:03:00Z  split: ran too long
      T1    2026-01-01T00:00:00Z/2026-01-01T00:01:00Z  failed: ran too long, and one minute can't be split

      """
    expect run_command("run grid --year 2026 --simulator stuck --time-limit 100ms")
      == CommandResult { exit_code: 1, stdout }
  })
}

test "without --time-limit, a piece is split after a minute" with scenarios {
  with_grid(() => {
    write_two_units()
    Exec.register("stuck", exec.Script { steps: [:sleep(24h)] })
    process = start_command("run grid --year 2026 --simulator stuck -j 1")
    scenarios.wait(59s)
    expect Exec.calls.size == 1
    scenarios.wait(2s)
    expect Exec.calls.size == 2
    process.signal(:kill)
  })
}

test "as many simulators run at once as --jobs says, or else one for each core" with scenarios {
  (option, expected) = each(("-j 1", 1), ("--jobs 3", 3), ("--jobs 11", 10), ("", 7))
  with_grid(() => {
    write_fleet(List.filled_by(10, number => unit_row("U{number}")))
    Process.cpu_count.answer_next(7)
    Exec.register("stuck", exec.Script { steps: [:sleep(24h)] })
    process = start_command("run grid --year 2026 --simulator stuck {option}")
    scenarios.wait(10s)
    expect Exec.calls.size == expected
    process.signal(:kill)
  })
}

test "a unit that fails is incomplete, and the others go on" with scenarios {
  with_grid(() => {
    write_two_units()
    write_records("load/T1.csv", ["2025-05-01T00:00:00Z,40"])
    stdout = """
      unit  hours lost  % of life
      T1    incomplete
      T2      8760.000     4.8667

      unit  piece                                      what happened
      T1    2026-04-01T00:00:00Z/2026-07-01T00:00:00Z  failed: exit code 1: fleet-aging: no load reading covers 2026-05-01T00:00:00Z

      """
    expect run_command("run grid --year 2026 -j 1") == CommandResult { exit_code: 1, stdout }
    expect Exec.calls.size == 6
  })
}

test "a temperature out of range fails its unit, even if it's air from before the year"
    with scenarios {
  with_grid(() => {
    write_fleet([unit_row("T1"), unit_row("T2", station: "v"), unit_row("T3")])
    write_steady("weather/north.csv", 30)
    write_records("weather/v.csv", ["2025-06-01T00:00:00Z,100.1", "2026-01-01T00:00:00Z,30"])
    write_records("load/T1.csv", ["2026-01-01T00:00:00Z,50", "2026-08-10T15:00:00Z,150"])
    write_steady("load/T2.csv", 50)
    write_steady("load/T3.csv", 50)
    stdout = """
      unit  hours lost  % of life
      T1    incomplete
      T2    incomplete
      T3      8760.000     4.8667

      unit  piece                                      what happened
      T1    2026-07-01T00:00:00Z/2026-10-01T00:00:00Z  failed: exit code 1: fleet-aging: a temperature leaves -100 to 300 C at 2026-08-10T16:09:00Z
      T2    2026-01-01T00:00:00Z/2026-04-01T00:00:00Z  failed: exit code 2: fleet-aging: weather/v.csv: ambient_c: must be from -100 to 100, on line 2

      """
    expect run_command("run grid --year 2026") == CommandResult { exit_code: 1, stdout }
  })
}

test "a bad fleet or option starts nothing" with scenarios {
  with_grid(() => {
    write_two_units()
    Exec.only_scripts = true
    expect run_command("run grid --year 2026 --simulator absent")
      == complaint(2, "absent can't be run: no such file or folder")
    expect run_command("run nowhere --year 2026")
      == complaint(2, "fleet.csv: no such file or folder")
    for option in ["--year 0", "--year 2026 -j 0", "--year 2026 --time-limit 0s"] {
      result = run_command("run grid {option}")
      expect result.exit_code == 2 and result.stderr.contains("must be")
    }

    write_fleet([t1_row, unit_row("T1")])
    expect run_command("run grid --year 2026") == complaint(2, "fleet.csv: T1 is listed twice")
    expect Exec.calls.is_empty()
  })
}

test "a report that's lost isn't a success" with scenarios {
  with_grid(() => {
    write_two_units()
    write_fleet([t1_row])
    process = start_command("run grid --year 2026")
    process.close_output()
    expect process.wait_for_exit(1m) == 3
  })
}
