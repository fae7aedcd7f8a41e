// The list of transformers and their ratings, as fleet.csv gives it.
import csv
import ./codes { Codes }
import ./tables

// The exponents n and m of IEEE C57.91, for each kind of cooling.
pub table Cooling | oil_exponent: F64 | winding_exponent: F64 {
  onan            | 0.8               | 0.8
  onaf            | 0.9               | 0.8
  ofaf            | 0.9               | 0.8
  odaf            | 1.0               | 1.0
}

pub type Name = Text where is_file_name(it), "must be a name that a file can have"
pub type Positive = F64 where 0.0 < it <= F64.max_value(), "must be above 0"
pub type Minutes = Int where it >= 1

pub data Unit {
  id: Name,
  station: Name,  // This names the weather that the unit stands in.
  cooling: Cooling,
  rated_mva: Positive,
  oil_rise_c: Positive,      // Top oil over the air, at rated load.
  winding_rise_c: Positive,  // The winding's hottest spot over top oil, at rated load.
  loss_ratio: Positive,      // Load loss at rated load, divided by no-load loss.
  oil_minutes: Positive,     // The oil's time constant.
  winding_minutes: Positive,
  reading_minutes: Minutes = 60,  // The longest that a reading of load or weather can last.
  load_codes: Codes? = none,      // If these are given, they replace the usual codes for its load.
}

Unit is csv.Csv

const layout = tables.Layout {
  optional_columns: ["reading_minutes", "load_codes"],
  skips_blank_rows: true,
}

pub type Problem = no_units | repeated(Text)

pub Problem is Shown {
  fn text(self) -> Text {
    match self {
      :no_units => "it lists no units"
      :repeated(id) => "{id} is listed twice"
    }
  }
}

fn is_file_name(name: Str) -> Bool {
  not name.is_empty() and not name.contains("/") and not name.contains("\0")
}

pub spec fn has_distinct_ids(units: [Unit]) -> Bool {
  every later in 0..units.size {
    every earlier in 0..later { units[earlier].id != units[later].id }
  }
}

pub fn parse(text: Str) -> List<Unit> {
  // No two units share an id, and so a row of the report.
  claim if succeeds { result.size > 0 and has_distinct_ids(result) }

  var units = List<Unit>()
  tables.each_row<Unit>(text, layout, (unit, _) => units.push(unit))

  if units.is_empty() { fail Problem.no_units }

  var ids = Set<Text>()
  for unit in units {
    if not ids.add(unit.id) { fail Problem.repeated(unit.id) }
  }

  units
}
