import ./fleet
import ./record_rows { Rows }
import ./spans

const fleet_header: Text = "{fleet.header},reading_minutes,load_codes"

// Every kind of file that's read, with the columns that are read from it.
table Kind | header: Str {
  fleet    | fleet_header
  load     | "time,load_mva"
  weather  | "time,ambient_c"
}

// The cells for those columns, in a row that's known by its number.
fn Kind.row(self, number: spans.Minute) -> Text {
  if self is :fleet {
    "{number},n,onan,1,1,1,1,1,1,60,"
  } else {
    "{spans.timestamp(number)},{number}"
  }
}

// The numbers of the rows that were read, or else the reason that the file was refused.
type Result = rows(List<Text>) | refused(Text)

fn Kind.read(self, text: Str) -> Result {
  var rows = Rows.new()
  {
    match self {
      :fleet => return :rows(fleet.parse(text).map(unit => unit.id))
      :load => rows.add_load(text)
      :weather => rows.add_weather(text)
    }
  } catch e {
    return :refused("{e}")
  }

  :rows(rows.into_series().readings.map(reading => "{reading.value}"))
}

// What a person may type in a column of notes.
table Note      | text: Str           | is_one_line: Bool {
  blank         | ""                  | true
  word          | "spare"             | true
  comma         | `"checked, twice"`  | true
  inches        | `"6"" valve"`       | true
  quoted_ditto  | `""""`              | true
  ditto         | `"`                 | false
  two_lines     | "\"new\nsensor\""   | false
  windows_lines | "\"new\r\nsensor\"" | false
  mac_lines     | "\"new\rsensor\""   | false
}

// The first of the notes is in the header.
test "every line after the header is read as a row, or the file is refused" (
  notes: [Note; 4],
  is_first_column: Bool,
  is_spaced: Bool,
) {
  kind = each(Kind.all)
  ending = each("\n", "\r\n").repeat(if is_spaced { 2 } else { 1 })
  var text = ""
  for at, note in notes {
    cells: Text = if at == 0 { kind.header } else { kind.row(at) }
    text.add(if is_first_column { "{note.text},{cells}" } else { "{cells},{note.text}" })
    text.add(ending)
  }

  result = kind.read(text)
  first = notes.find_where(note => not note.is_one_line) else {
    expect result == :rows(["1", "2", "3"])
    return
  }

  // A ditto mark with no other to close it isn't CSV at all, and has that as its reason.
  next_quoted = notes[first + 1..].first_where(note => note.text.contains(`"`))
  if notes[first] is :ditto and next_quoted is not some(:ditto) {
    expect result is :refused(_)
  } else {
    expect result
      == :refused("line {1 + first * ending.count("\n")}: a cell has a line break in it")
  }
}

test "a line break is the reason, whatever else it does to its row" {
  (top, row) = ("time,load_mva,a,b\n\n", Kind.load.row(1))
  (first, second) = each((`",x`, `x,"`), (`x,"`, `",x`))
  expect Kind.load.read("{top}{row},{first}\n{row},{second}\n")
    == :refused("line 3: a cell has a line break in it")
  expect Kind.load.read("\"a\nb\",c,c,time,time\n")
    == :refused("line 1: a cell has a line break in it")
}

test "an earlier mistake comes before a line break" {
  (row, reason) = each(
    ("noon,1,", "time: must be a date and time, such as 2026-01-02T03:04:05Z, on line 2"),
    (Kind.load.row(1), "a row has a different number of cells than the header, on line 2"),
    ("\u{FEFF}", "a row has a different number of cells than the header, on line 2"),
    (`noon,1,,6"`, "a row has a different number of cells than the header, on line 2"),
  )
  expect Kind.load.read("time,load_mva,note\n{row}\n{Kind.load.row(2)},\"a\nb\"\n")
    == :refused(reason)
}

// Each is read from some kinds of file or none, and `load_codes` is optional where it's read.
table Extra | heading: Str {
  quality   | "quality"
  unnamed   | ""
  quoted    | `"a, ""b"""`
  time      | "time"
  load      | "load_mva"
  air       | "ambient_c"
  id        | "id"
  codes     | "load_codes"
}

test "other columns change nothing, unless one repeats a column that's read" (
  before: List<Extra>,
  after: List<Extra>,
) {
  kind = each(Kind.all)
  (top, line) = each(("", 1), ("\u{FEFF}", 1), ("\u{FEFF}\r\n\n", 3))
  headings = before.map(extra => extra.heading) + [kind.header] + after.map(extra => extra.heading)
  text = "{top}{headings.join(",")}\r\n{"9,".repeat(before.size)}{kind.row(1)}{",9".repeat(after.size)}\r\n"
  if (before + after).any(extra => kind.header.split(',').has(extra.heading)) {
    expect kind.read(text) == :refused("two columns have the same name, on line {line}")
  } else {
    expect kind.read(text) == :rows(["1"])
    expect kind.read("{text}9")
      == :refused("a row has a different number of cells than the header, on line {line + 2}")
  }
}

test "spaces around a name don't hide a repeat, with or without rows" {
  header = "time,load_mva, load_mva,note, note\n"
  expect Kind.load.read("{header}{Kind.load.row(1)},2,,")
    == :refused(" load_mva: appears twice, on line 2")
  expect Kind.load.read(header) == :refused("two columns have the same name, on line 1")
}
