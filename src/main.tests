// These tests run the real main on a simulated machine.
import server/scenarios { CommandResult, run_command, start_command, write_file }

// Both units age at the normal rate under their rated load in air at 30 °C. One reading may last
// a whole year, which keeps the records short.
const fleet_csv = """
  id,station,cooling,rated_mva,oil_rise_c,winding_rise_c,loss_ratio,oil_minutes,winding_minutes,reading_minutes
  T1,north,onan,40,50,30,4,180,5,525600
  T2,north,odaf,20,50,30,4,180,5,525600
  """

const files: [(Str, [u8])] = [
  ("grid/fleet.csv", fleet_csv),
  ("grid/load/T1.csv", "time,load_mva\n2026-01-01T00:00:00Z,40\n"),
  ("grid/load/T2.csv", "time,load_mva\n2026-01-01T00:00:00Z,20\n"),
  ("grid/weather/north.csv", "time,ambient_c\n2026-01-01T00:00:00Z,30\n"),
]

const first_hour = "2026-01-01T00:00:00Z/2026-01-01T01:00:00Z"

fn with_grid(scene: fn()) { scenarios.run(main, autostart: false, files: files, scene) }

fn complaint(exit_code: u8, message: Str) -> CommandResult {
  CommandResult { exit_code, stderr: "fleet-aging: {message}\n" }
}

test "simulate prints the end temperatures and the loss" with scenarios {
  with_grid(() => {
    answer = `{"unit":"T1","span":"2026-01-01T00:00:00Z/2026-01-01T01:00:00Z",`
      + `"oil_c":80.000000,"winding_c":110.000000,"loss_minutes":60.000000}`
    expect run_command("simulate grid --unit T1 --span {first_hour}")
      == CommandResult { stdout: "{answer}\n" }
  })
}

test "simulate starts from the temperatures that it's given" with scenarios {
  with_grid(() => {
    // The oil closes its gap of 90 degrees with a time constant of three hours.
    result = run_command("simulate grid --unit T1 --span {first_hour} --oil-c=-10 --winding-c=20")
    expect result.stdout.contains(`"oil_c":15.51218`)
    expect run_command("simulate grid --unit T1 --span {first_hour} --oil-c=-10").exit_code == 2
  })
}

test "simulate says what's wrong with the records" with scenarios {
  with_grid(() => {
    expect run_command("simulate grid --unit T9 --span {first_hour}")
      == complaint(2, "fleet.csv: T9 isn't listed")
    expect run_command("simulate nowhere --unit T1 --span {first_hour}")
      == complaint(2, "fleet.csv: no such file or folder")

    write_file("grid/load/T1.csv", "time,load_mva\n2026-01-01T00:01:00Z,40\n")
    expect run_command("simulate grid --unit T1 --span {first_hour}")
      == complaint(1, "no load reading covers 2026-01-01T00:00:00Z")

    write_file("grid/weather/north.csv", "time,ambient_c\n2026-01-01T00:00:00Z,-999\n")
    expect run_command("simulate grid --unit T1 --span {first_hour}")
      == complaint(2, "weather/north.csv: ambient_c: must be from -100 to 100, on line 2")
  })
}

test "output that's lost isn't a success" with scenarios {
  with_grid(() => {
    process = start_command("simulate grid --unit T1 --span {first_hour}")
    process.close_output()
    expect process.wait_for_exit(1m) == 3
  })
}
