test "an odd span's second half gets the extra minute" {
  expect Span { from: -2, to: 3 }.halves() == (Span { from: -2, to: 0 }, Span { from: 0, to: 3 })
}

test "a single minute can't be split" { expect Span { from: 7, to: 8 }.halves() is none }

test "quarters follow the calendar" {
  expect quarters(2026, 0).map(quarter => "{quarter}") == [
    "2026-01-01T00:00:00Z/2026-04-01T00:00:00Z",
    "2026-04-01T00:00:00Z/2026-07-01T00:00:00Z",
    "2026-07-01T00:00:00Z/2026-10-01T00:00:00Z",
    "2026-10-01T00:00:00Z/2027-01-01T00:00:00Z",
  ]
}

test "an offset is written as in a timestamp" {
  offsets = ["-05:00", "+05:45", "Z", "", "5", "+24:00"].map(text => read_utc_offset(text))
  expect offsets[..] == [-300, 345, 0, none, none, none]
}

test "an offset is accepted only by itself, with nothing before or after it" {
  extras = ["", " ", "0", "00", ":00", ".", ".0", ".5", ",5", ".000000001", "T", "Z", "+", "-"]
  offsets = [("Z", 0), ("z", 0), ("+01:00", 60), ("+0100", 60), ("-0530", -330), ("-00:00", 0)]
  for (offset, minutes) in offsets {
    for before in extras {
      for after in extras {
        expected = if before.is_empty() and after.is_empty() { minutes } else { none }
        expect read_utc_offset("{before}{offset}{after}") == expected
      }
    }
  }

  expect read_utc_offset("+01") == 60
}

test "a year west of Greenwich starts later" {
  expect "{quarters(2026, -300)[0]}" == "2026-01-01T05:00:00Z/2026-04-01T05:00:00Z"
}

test "the quarters have every day of the year" (year: Year, utc_offset: time.Offset) {
  is_leap = year % 4 == 0 and (year % 100 != 0 or year % 400 == 0)
  days = [if is_leap { 91 } else { 90 }, 91, 92, 92]
  minutes = quarters(year, utc_offset).map(quarter => quarter.to - quarter.from)
  expect minutes == days.map(count => count * 24 * 60)
}

test "a span reads back from its text" (span: Span) { expect Span.read("{span}") == span }

test "a span can be written in local time" {
  expect Span.read("1970-01-01T01:00:00+01:00/1970-01-01T00:05:00Z") == Span { from: 0, to: 5 }
}

test "a span has to run forward, between whole minutes" {
  to = each("", "/", "/1970-01-01T00:01:00Z", "/1970-01-01T00:00:00Z", "/1970-01-01T00:02:30Z")
  expect Span.read("1970-01-01T00:01:00Z{to}") is none
}
