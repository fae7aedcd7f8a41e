import ./records { minute }
import ./spans

fn parse_load(text: Str, own_codes: Codes? = none) -> Series {
  var rows = Rows.new()
  rows.add_load(text)
  rows.into_series(own_codes)
}

fn parse_weather(text: Str) -> Series {
  var rows = Rows.new()
  rows.add_weather(text)
  rows.into_series()
}

test "a reading holds until the next one, or until it's too old" {
  load = parse_load("time,load_mva\n1970-01-01T00:10:00Z,5\n1970-01-01T01:20:00+01:00, -7.5\n")
  values = [9, 10, 19, 20, 79, 80].map(number => load.at(minute(number), 1h))
  expect values == [none, 5.0, 5.0, -7.5, -7.5, none]
}

test "a file with no readings covers nothing" {
  expect parse_weather("time,ambient_c\n").at(minute(0), forever) is none
}

test "times have to rise" {
  second = each("1970-01-01T00:10:00Z", "1970-01-01T00:09:00Z")
  expect parse_load("time,load_mva\n1970-01-01T00:10:00Z,5\n{second},6\n") fails OutOfOrder {
    line: 3,
  }
}

test "a load has to be a number, unless it's blank" {
  expect parse_load(
    "time,load_mva\n1970-01-01T00:00:00Z,{each("-", "n/a", "NaN", "inf")}\n"
  ) fails csv.RecordError { line: 2, .. }
}

test "a value that's neither in range nor a code isn't weather" {
  expect parse_weather(
    "time,ambient_c\n1970-01-01T00:00:00Z,{each("-998", "999.9", "NaN")}\n"
  ) fails csv.RecordError { line: 2, .. }
}

test "the air may be from -100 to 100" {
  (inside, outside) = each((-100.0, -100.1), (100.0, 100.1))
  start = "time,ambient_c\n1970-01-01T00:00:00Z"
  expect parse_weather("{start},{inside}\n").at(minute(0), 1h) == inside
  expect parse_weather("{start},{outside}\n") fails csv.RecordError { line: 2, .. }
}

// What a recorder may write: blanks, its codes in several spellings, and real values near them.
pub table Cell  | text: Str | value: F64? {
  blank         | ""        | none
  spaces        | "  "      | none
  ninety_nine   | "-99"     | none
  with_zeros    | "-099.00" | none
  with_exponent | "-9.9e1"  | none
  with_tenths   | "-99.90"  | none
  three_nines   | "-999"    | none
  four_nines    | "-9999.0" | none
  positive      | "99"      | 99.0
  between       | "-99.5"   | -99.5
  near          | "-99.99"  | -99.99
  zero          | "0"       | 0.0
}

pub type FewMinutes = Int where 1 <= it <= 6

// `wait` is the time since the row above.
data Entry { wait: FewMinutes, cell: Cell }

test "each minute has the last real value, for as long as that value itself lasts" (
  entries: [Entry; 6],
  lifetime: FewMinutes,
) {
  var rows = "", now = 0, expected: List<F64?> = List.filled(48, none)
  for entry in entries {
    now += entry.wait
    rows.add("{spans.timestamp(now)},{entry.cell.text}\n")
    if entry.cell.value is some(value) {
      for covered in now..now + lifetime { expected[covered] = value }
    }
  }

  for series in [parse_load("time,load_mva\n{rows}"), parse_weather("time,ambient_c\n{rows}")] {
    expect List.filled_by(48, number => series.at(minute(number), 1m * lifetime)) == expected
  }
}

test "every row's time has to be valid and rise, whatever its value" (first: Cell, second: Cell) {
  start = "time,load_mva,ambient_c\n1970-01-01T00:10:00Z,{first.text},{first.text}"
  text =
    "{start}\n{each("1970-01-01T00:10:00Z", "1970-01-01T00:09:00Z")},{second.text},{second.text}\n"
  expect parse_load(text) fails OutOfOrder { line: 3 }
  expect parse_weather(text) fails OutOfOrder { line: 3 }

  untimed = "{start}\nnoon,{second.text},{second.text}\n"
  expect parse_load(untimed) fails csv.RecordError { column: "time", line: 3, .. }
  expect parse_weather(untimed) fails csv.RecordError { column: "time", line: 3, .. }
}

test "a unit's own codes are all that's left out of its load" (own: List<i16>, other: i16) {
  own_codes = Codes { values: own.map(code => F64(code)) }
  expect Codes.read("{own_codes}") == own_codes

  values = own_codes.values + [F64(other), -99.0, -99.9, -999.0, -9999.0]
  rows = List.filled_by(values.size, at => "{spans.timestamp(at)},{values[at].to_fixed(2)}\n")
  load = parse_load("time,load_mva\n" + rows.join(""), own_codes)
  for at, value in values {
    expect load.at(minute(at), 1m) == if own_codes.values.has(value) { none } else { value }
  }
}

test "a blank is no reading, whatever the unit's codes are" (own_codes: Codes?) {
  expect parse_load("time,load_mva\n1970-01-01T00:00:00Z,\n", own_codes).readings.is_empty()
}

test "a file without its column of values has a mistake, and isn't all blank" {
  text = "time,value\n1970-01-01T00:00:00Z,5\n"
  expect parse_load(text) fails csv.RecordError { column: "load_mva", .. }
  expect parse_weather(text) fails csv.RecordError { column: "ambient_c", .. }
}

pub const header = "time,load_mva,ambient_c\n"

fn row(time: spans.Minute, cell: Cell) -> Text {
  "{spans.timestamp(time)},{cell.text},{cell.text}\n"
}

type FewFiles = Int where 0 <= it <= 2

// Two new files in a row leave one with only a header.
test "rows give the same readings, however they're divided among files" (
  entries: [(Entry, FewFiles); 6],
) {
  var whole: Text = header, files: List<Text> = [header], now = 0
  for (entry, new_files) in entries {
    now += entry.wait
    files.grow_by(new_files, header)
    files[files.size - 1].add(row(now, entry.cell))
    whole.add(row(now, entry.cell))
  }

  var load = Rows.new(), weather = Rows.new()
  for text in files {
    load.add_load(text)
    weather.add_weather(text)
  }

  expect load.into_series() == parse_load(whole)
  expect weather.into_series() == parse_weather(whole)
}

test "times have to rise from one file to the next, whatever the values" (
  first: Cell,
  second: Cell,
  empty_files: FewFiles,
) {
  var rows = Rows.new()
  rows.add_load(header + row(1, :zero) + row(10, first))
  for _ in 0..empty_files { rows.add_load(header) }
  expect rows.add_load(header + row(each(9, 10), second)) fails OutOfOrder { line: 2 }
}

// What a first line may hold, with what a row would have under it.
table Heading | text: Str              | cell: Str {
  time        | "time"                 | "1970-01-01T00:00:00Z"
  load        | "load_mva"             | "5"
  air         | " ambient_c"           | "5"
  misspelled  | "Load_MVA"             | "5"
  unnamed     | ""                     | ""
  a_time      | "1970-01-01T00:00:00Z" | "1970-01-01T00:00:00Z"
  message     | "Export failed"        | "try again, later"
}

test "a file is read just if its first line names both columns, whatever follows" (
  headings: Set<Heading>,
  has_row: Bool,
) {
  var text = headings.map(heading => heading.text).join(",") + each("", "\n")
  if has_row {
    text.add("\n" + headings.map(heading => heading.cell).join(","))
  }

  values = each(Heading.load, :air)
  missing = [Heading.time, values].first_where(heading => not headings.has(heading))
  if missing is none and has_row and headings.has(:message) { return }

  series = (if values is :load { parse_load(text) } else { parse_weather(text) }) catch e {
    expect e is csv.RecordError(error) and error.column == missing?.text.trim()
    return
  }

  expect missing is none and series.readings.size == if has_row { 1 } else { 0 }
}
