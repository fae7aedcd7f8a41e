// The columns that every fleet.csv has. Other tests add the optional ones to these.
pub const header =
  "id,station,cooling,rated_mva,oil_rise_c,winding_rise_c,loss_ratio,oil_minutes,winding_minutes"

// A unit for a test in which only its names matter.
pub fn unit_named(id: Str, station: Str) -> Unit {
  units = parse("{header}\n{id},{station},onan,1,1,1,1,1,1") catch e { panic("{e}") }
  units[0]
}

fn complaint(rows: Str) -> Text {
  _ = parse("{header}\n{rows}") catch e { return "{e}" }
  "nothing"
}

test "a row becomes a unit" {
  expect parse("{header}\nT1, north, onaf, 40, 50, 30.5, 4.5, 180, 5\n") == [
    Unit {
      id: "T1",
      station: "north",
      cooling: :onaf,
      rated_mva: 40.0,
      oil_rise_c: 50.0,
      winding_rise_c: 30.5,
      loss_ratio: 4.5,
      oil_minutes: 180.0,
      winding_minutes: 5.0,
      reading_minutes: 60,
    },
  ]
}

test "a unit may say how long its readings last" {
  rows = "A,n,onan,1,1,1,1,1,1,1440\nB,n,onan,1,1,1,1,1,1,15\n"
  expect parse("{header},reading_minutes\n{rows}").map(unit => unit.reading_minutes) == [1440, 15]
}

test "a reading has to last at least a minute" {
  text = "{header},reading_minutes\nA,n,onan,1,1,1,1,1,1,{each(0, -1)}\n"
  expect parse(text) fails csv.RecordError { line: 2, .. }
}

test "a unit may list its own load codes, or have none" {
  cells = ["9999 0", " -99.50   1e3 ", "none", "", " "]
  rows = List.filled_by(cells.size, at => "T{at},n,onan,1,1,1,1,1,1,{cells[at]}\n").join("")
  expect parse("{header},load_codes\n{rows}").map(unit => unit.load_codes) == [
    Codes { values: [9999.0, 0.0] },
    Codes { values: [-99.5, 1000.0] },
    Codes { values: [] },
    none,
    none,
  ]
}

test "any other load codes are a mistake" {
  cell = each(
    "-99 n/a",
    "none -99",
    "none none",
    "None",
    "-99;-999",
    `"-99,-999"`,
    "NaN",
    "inf",
    "1e999",
  )
  expect parse("{header},load_codes\nA,n,onan,1,1,1,1,1,1,{cell}\n") fails csv.RecordError {
    column: "load_codes",
    line: 2,
    ..,
  }
}

test "a fleet needs units, each listed once" {
  expect complaint("") == "it lists no units"
  expect complaint("A,n,onan,1,1,1,1,1,1\nA,s,odaf,2,2,2,2,2,2\n") == "A is listed twice"
}

test "a rating has to be a number above zero" {
  rating = each("0", "-1", "", "big", "NaN", "inf", "1e999")
  expect complaint("A,n,onan,{rating},1,1,1,1,1\n").contains("rated_mva")
}

test "a name can't lead to another folder" {
  expect complaint("../A,n,onan,1,1,1,1,1,1\n").contains("must be a name that a file can have")
  expect complaint("A,,onan,1,1,1,1,1,1\n").contains("station")
}

test "a row of nothing but commas is passed over" {
  expect parse("{header}\n,,,,,,,,\nA,n,onan,1,1,1,1,1,1\n,,,,,,,,").size == 1
  expect complaint(",,,,,,,,1").contains("must be a name that a file can have")
}
