// The `simulate` command, which runs one piece.
import server/scenarios { CommandResult, run_command, start_command }
import ../main { complaint, first_hour, with_grid }
import ./grid { t1_row, unit_row, write_fleet, write_records, write_steady, write_two_units }

test "simulate prints the end temperatures and the loss" with scenarios {
  with_grid(() => {
    write_two_units()
    answer = `{"unit":"T1","span":"2026-01-01T00:00:00Z/2026-01-01T01:00:00Z",`
      + `"oil_c":80.000000,"winding_c":110.000000,"loss_minutes":60.000000}`
    expect run_command("simulate grid --unit T1 --span {first_hour}")
      == CommandResult { stdout: "{answer}\n" }
  })
}

test "simulate starts from the temperatures that it's given" with scenarios {
  with_grid(() => {
    write_two_units()

    // The oil closes its gap of 90 degrees with a time constant of three hours.
    result = run_command("simulate grid --unit T1 --span {first_hour} --oil-c=-10 --winding-c=20")
    expect result.stdout.contains(`"oil_c":15.51218`)
    expect run_command("simulate grid --unit T1 --span {first_hour} --oil-c=-10").exit_code == 2
  })
}

test "simulate takes any span, from below freezing, with a reading during a minute" with scenarios {
  with_grid(() => {
    write_fleet([unit_row("T1")])
    write_records("load/T1.csv", ["2026-01-31T23:00:00Z,20", "2026-02-01T00:30:01Z,65"])
    write_records("weather/north.csv", ["2026-01-01T00:00:00Z,-12.5"])
    span = "2026-02-01T00:00:00Z/2026-02-01T01:30:00Z"
    answer = `{"unit":"T1","span":"2026-02-01T00:00:00Z/2026-02-01T01:30:00Z",`
      + `"oil_c":16.315892,"winding_c":54.356425,"loss_minutes":0.026853}`
    expect run_command("simulate --unit=T1 --span={span} --oil-c=-5.25 --winding-c=3.000001 grid")
      == CommandResult { stdout: "{answer}\n" }
  })
}

test "simulate uses the unit's own rating, load and weather" with scenarios {
  with_grid(() => {
    write_two_units()

    // T11 comes first, and is at its own rated load in air that's 15 degrees warmer.
    write_fleet([unit_row("T11", 60, station: "south", ratings: "onan,10,40,25"), t1_row])
    write_steady("load/T11.csv", 10)
    write_steady("weather/south.csv", 45)
    expect run_command("simulate grid --unit T1 --span {first_hour}").stdout
      .contains(`"oil_c":80.000000,"winding_c":110.000000`)
    expect run_command("simulate grid --unit T11 --span {first_hour}").stdout
      .contains(`"oil_c":85.000000,"winding_c":110.000000`)
  })
}

test "simulate says what's wrong with the records" with scenarios {
  with_grid(() => {
    write_two_units()
    expect run_command("simulate grid --unit T9 --span {first_hour}")
      == complaint(2, "fleet.csv: T9 isn't listed")
    expect run_command("simulate nowhere --unit T1 --span {first_hour}")
      == complaint(2, "fleet.csv: no such file or folder")

    write_records("load/T1.csv", ["2026-01-01T00:01:00Z,40"])
    expect run_command("simulate grid --unit T1 --span {first_hour}")
      == complaint(1, "no load reading covers 2026-01-01T00:00:00Z")

    write_records("weather/north.csv", ["2026-01-01T00:00:00Z,-998"])
    expect run_command("simulate grid --unit T1 --span {first_hour}")
      == complaint(2, "weather/north.csv: ambient_c: must be from -100 to 100, on line 2")

    write_steady("load/T1.csv", 40)
    write_records("weather/north.csv", ["2026-01-01T00:00:00Z,-999"])
    expect run_command("simulate grid --unit T1 --span {first_hour}")
      == complaint(1, "no weather reading covers 2026-01-01T00:00:00Z")
  })
}

test "output that's lost isn't a success" with scenarios {
  with_grid(() => {
    write_two_units()
    process = start_command("simulate grid --unit T1 --span {first_hour}")
    process.close_output()
    expect process.wait_for_exit(1m) == 3
  })
}
