// Parses the rows of load and weather files into readings.
import csv
import ./codes { Codes, usual_codes }
import ./records { Reading, Series }
import ./row_times { RowTime }
import ./tables

type Load = F64 where it.is_finite(), "must be a number"
type Ambient = F64 where -100.0 <= it <= 100.0 or usual_codes.has(it), "must be from -100 to 100"

data LoadRow { time: Moment, load_mva: Load? }
data WeatherRow { time: Moment, ambient_c: Ambient? }

LoadRow is csv.Csv
WeatherRow is csv.Csv

pub data OutOfOrder { line: Int }

pub OutOfOrder is Shown {
  fn text(self) -> Text { "line {@line}: the time isn't later than the one above it" }
}

// The rows of a load's or a station's files, which are added in turn as if they were one file.
pub type Rows {
  readings: List<Reading> = [],
  latest: RowTime? = none,  // The last row's time, even if its value was blank.
}
  // Whichever files they came from, the readings are in order, and share a time only at a midnight.
  claim every at in 1..@readings.size {
    records.may_precede(@readings[at - 1].time, @readings[at].time)
  }
  claim every reading in @readings { @latest is some(time) and reading.time <= time.moment }

pub fn Rows.new() -> Rows { Rows {} }

pub fn Rows.add_load(edit self, text: Str) { @add<LoadRow>(text, row => (row.time, row.load_mva)) }

pub fn Rows.add_weather(edit self, text: Str) {
  @add<WeatherRow>(text, row => (row.time, row.ambient_c))
}

// A row whose value is blank is no reading, but its time still has to be valid and rise.
fn Rows.add<Row: csv.Csv + Owned>(edit self, text: Str, cells_of: fn(Row) -> (Moment, F64?)) {
  // A file leaves the earlier files' readings as they were, and adds only ones after all their
  // rows.
  spec count = (old @readings).size
  claim @readings.size >= count and identical(@readings[..count], (old @readings)[..])
  claim if old @latest is some(time) {
    every reading in @readings[count..] { is_taken_after(time, reading) }
  }

  tables.each_row<Row>(text, tables.Layout {}, (record, row) => {
    invariant if old @latest is some(earlier) {
      @latest is some(now)
        and (now == earlier or now.is_after(earlier))
        and every reading in @readings[count..] { is_taken_after(earlier, reading) }
    }

    (parsed, cell) = cells_of(record)
    time = row_times.of_row(row, parsed)
    if @latest is some(previous) and not time.is_after(previous) {
      fail OutOfOrder { line: row.line }
    }

    @latest = time
    if cell is some(value) { @readings.push(Reading { time: time.moment, value }) }
  })
}

// Only after a row in a leap second may a reading have that row's time.
spec fn is_taken_after(row: RowTime, reading: Reading) -> Bool {
  reading.time > row.moment or (reading.time == row.moment and row.early > 0s)
}

pub fn Rows.into_series(take self, own_codes: Codes? = none) -> Series {
  // allow(slow-guard): one pass over the readings is nothing beside parsing them.
  series = Series { readings: @readings }
  series.without(if own_codes is some(own) { own.values } else { usual_codes })
}
