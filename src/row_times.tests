import ./gaps
import ./record_rows { Cell, FewMinutes, OutOfOrder, Rows, header }
import ./records { Series }

// Times around the leap second that ended June 2015, in their true order. `first_covered` is the
// first minute that begins at or after the time, counted from midnight.
table Tick      | clock: Str     | first_covered: Int {
  earlier       | "57:00"        | -3
  second_before | "59:59"        | 0
  just_before   | "59:59.999999" | 0
  leap          | "59:60"        | 0
  mid_leap      | "59:60.5"      | 0
  late_in_leap  | "59:60.999999" | 0
  midnight      | "00:00"        | 0
  just_after    | "00:00.000001" | 1
  second_after  | "00:00.999999" | 1
  later         | "04:00"        | 4
}

table Zone | last_hour: Str   | first_hour: Str  | suffix: Str {
  utc      | "2015-06-30T23"  | "2015-07-01T00"  | "Z"
  named    | " 2015-06-30 23" | " 2015-07-01 00" | " UTC"
  west     | "2015-06-30T18"  | "2015-06-30T19"  | "-05:00"
  east     | "2015-07-01T08"  | "2015-07-01T09"  | "+0900"
}

data Logged { zone: Zone, cell: Cell, starts_file: Bool }

fn read_ticks(logged: [(Tick, Logged)]) -> Series {
  var files: List<Text> = [header]
  for (tick, Logged { zone, cell, starts_file }) in logged {
    if starts_file { files.push(header) }
    hour = if Int(tick) < Int(Tick.midnight) { zone.last_hour } else { zone.first_hour }
    value: Text = if cell.value is none { cell.text } else { "{Int(tick)}" }
    files[files.size - 1].add("{hour}:{tick.clock}{zone.suffix},{value},\n")
  }

  var rows = Rows.new()
  for text in files { rows.add_load(text) }
  rows.into_series()
}

test "around a leap second, two rows are accepted just if their times truly rise" (
  above: Logged,
  below: Logged,
) {
  for first in Tick.all {
    for second in Tick.all {
      logged = [(first, above), (second, below)]
      if Int(first) < Int(second) {
        expect read_ticks(logged) succeeds
      } else {
        expect read_ticks(logged) fails OutOfOrder { line }
          and line == if below.starts_file { 2 } else { 3 }
      }
    }
  }
}

test "around a leap second, a minute has the latest reading, or a line between the nearest two" (
  entries: [Logged?; 10],
  lifetime: FewMinutes,
) {
  logged = Tick.all.filter_map(tick => entries[Int(tick)].map(entry => (tick, entry)))
  series = read_ticks(logged)
  real = logged.filter(((_, entry)) => entry.cell.value is not none).map(((tick, _)) => tick)
  midnight = Moment.from_seconds(1_435_708_800)
  for offset in -4..11 {
    latest = real.last_where(tick => tick.first_covered <= offset)
    next = real.first_where(tick => tick.first_covered > offset)
    moment = midnight + 1m * offset
    line = gaps.line_across(series, lifetime, moment.seconds() / 60, 60)
    if latest is some(tick) and offset - tick.first_covered < lifetime {
      expect series.at(moment, 1m * lifetime) == F64(Int(tick)) and line is none
    } else {
      expect series.at(moment, 1m * lifetime) is none
      if latest is some(before) and next is some(after) {
        expect line?.before.value == F64(Int(before)) and line?.after.value == F64(Int(after))
      }
    }
  }
}
