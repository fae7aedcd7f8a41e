// Writes a test's fleet, in the folder grid/ of the simulated machine.
import server/scenarios { write_file }
import ../fleet

pub const columns: Text = "{fleet.header},reading_minutes"

// A unit's cooling, rated load and two rises. With any of these, it ages at the normal rate under
// its rated load in air at 30 °C.
pub const fifty_mva = "onan,50,55,25"
pub const forty_mva = "onan,40,50,30"
pub const twenty_mva = "odaf,20,50,30"

pub const a_year = 525_600

// With readings that last this long, one on 1 January runs out at 22:00 on 31 March.
pub const nearly_a_quarter = 129_480

// A row of fleet.csv. Its readings last over a year by default, which keeps the records short.
pub fn unit_row(
  id: Str,
  reading_minutes: Int = 600_000,
  station: Str = "north",
  ratings: Str = fifty_mva,
) -> Text {
  "{id},{station},{ratings},4,180,5,{reading_minutes}"
}

pub fn write_fleet(rows: [Text], header: Str = columns) { write_records("fleet.csv", rows, header) }

// Writes a file in grid/. Unless it's given a header, it has the one for load or for weather.
pub fn write_records(name: Str, rows: [Text], header: Str? = none) {
  usual = if name.starts_with("load/") { "time,load_mva" } else { "time,ambient_c" }
  write_file("grid/{name}", "{header else usual}\n" + rows.map(row => "{row}\n").join(""))
}

// Writes a file with one reading, at the start of 2026.
pub fn write_steady(name: Str, value: Int) { write_records(name, ["2026-01-01T00:00:00Z,{value}"]) }

// Readings that leave no gap from 1 June on, if they last nearly a quarter.
pub fn from_june(value: Int) -> List<Text> {
  ["06-01", "08-01", "10-15"].map(day => "2026-{day}T00:00:00Z,{value}")
}

pub const t1_row: Text = unit_row("T1", a_year, ratings: forty_mva)
pub const t2_row: Text = unit_row("T2", a_year, ratings: twenty_mva)

// Writes a whole fleet, in which T1 and T2 age at the normal rate for just the year 2026.
pub fn write_two_units() {
  write_fleet([t1_row, t2_row])
  write_steady("load/T1.csv", 40)
  write_steady("load/T2.csv", 20)
  write_steady("weather/north.csv", 30)
}
