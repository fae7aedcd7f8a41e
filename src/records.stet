// Recorded load and weather: readings that each hold from their own time until the next one's.
import csv
import ./tables

pub data Reading { time: Moment, value: F64 }

// The readings are in the order that they were taken. Any in a leap second have midnight's time.
pub data Series { readings: List<Reading> }
  where every at in 1..readings.size { readings[at - 1].time <= readings[at].time }

type Load = F64 where it.is_finite(), "must be a number"

// What recorders write for "no reading".
const usual_codes: List<F64> = [-99.0, -99.9, -999.0, -9999.0]

// The codes of a recorder that doesn't use those.
pub data Codes { values: List<F64> }

pub Codes is Shown {
  fn text(self) -> Text {
    if @values.is_empty() { "none" } else { @values.map(value => "{value}").join(" ") }
  }
}

pub Codes is FromText {
  misfit = "must be numbers with spaces between them, or none"

  fn read(text: Str) -> Codes? {
    var values = List<F64>()
    if text == "none" { return Codes { values } }
    for word in text.split(' ') {
      if not word.is_empty() { values.push(try word.to_float()) }
    }

    if values.is_empty() { none } else { Codes { values } }
  }
}

type Ambient = F64 where -100.0 <= it <= 100.0 or usual_codes.has(it), "must be from -100 to 100"

data LoadRow { time: Moment, load_mva: Load? }
data WeatherRow { time: Moment, ambient_c: Ambient? }

LoadRow is csv.Csv
WeatherRow is csv.Csv

// Every minute is 60 seconds long here, so a leap second takes no time, and all of it is at the
// midnight that ends it. `early` is how long before `moment` a row really was.
data RowTime { moment: Moment, early: Duration = 0s } where early >= 0s

fn RowTime.is_after(self, other: RowTime) -> Bool {
  @moment > other.moment or (@moment == other.moment and @early < other.early)
}

// A leap second is parsed as the first second of the next day, so only its text tells them apart.
fn time_of(row: csv.Reader, parsed: Moment) -> RowTime {
  midnight = parsed.round_down(24h)
  if parsed - midnight < 1s and has_second_60(tables.cell(row, "time")) {
    RowTime { moment: midnight, early: midnight + 1s - parsed }
  } else {
    RowTime { moment: parsed }
  }
}

fn has_second_60(time: Str) -> Bool {
  time.find(':') is some(after_hour) and time.slice(after_hour + 3, after_hour + 6) == ":60"
}

pub data OutOfOrder { line: Int }

pub OutOfOrder is Shown {
  fn text(self) -> Text { "line {@line}: the time isn't later than the one above it" }
}

// The rows of a load's or a station's files, which are added in turn as if they were one file.
pub type Rows {
  readings: List<Reading> = [],
  latest: RowTime? = none,  // The last row's time, even if its value was blank.
}
  // Whichever files they came from, the readings are in order.
  claim every at in 1..@readings.size { @readings[at - 1].time <= @readings[at].time }
  claim every reading in @readings { @latest is some(time) and reading.time <= time.moment }

pub fn Rows.new() -> Rows { Rows {} }

pub fn Rows.add_load(edit self, text: Str) { @add<LoadRow>(text, row => (row.time, row.load_mva)) }

pub fn Rows.add_weather(edit self, text: Str) {
  @add<WeatherRow>(text, row => (row.time, row.ambient_c))
}

// A row whose value is blank is no reading, but its time still has to be valid and rise.
fn Rows.add<Row: csv.Csv + Owned>(edit self, text: Str, cells_of: fn(Row) -> (Moment, F64?)) {
  // A file leaves the earlier files' readings as they were, and adds only ones after all their
  // rows.
  spec count = (old @readings).size
  claim @readings.size >= count and identical(@readings[..count], (old @readings)[..])
  claim if old @latest is some(time) {
    every reading in @readings[count..] { may_follow(time, reading) }
  }

  tables.each_row<Row>(text, tables.Layout {}, (record, row) => {
    invariant if old @latest is some(earlier) {
      @latest is some(now)
        and (now == earlier or now.is_after(earlier))
        and every reading in @readings[count..] { may_follow(earlier, reading) }
    }

    (parsed, cell) = cells_of(record)
    time = time_of(row, parsed)
    if @latest is some(previous) and not time.is_after(previous) {
      fail OutOfOrder { line: row.line }
    }

    @latest = time
    if cell is some(value) { @readings.push(Reading { time: time.moment, value }) }
  })
}

// Only after a row in a leap second may a reading have that row's time.
spec fn may_follow(row: RowTime, reading: Reading) -> Bool {
  reading.time > row.moment or (reading.time == row.moment and row.early > 0s)
}

pub fn Rows.into_series(take self, own_codes: Codes? = none) -> Series {
  // allow(slow-guard): one pass over the readings is nothing beside parsing them.
  series = Series { readings: @readings }
  series.without(if own_codes is some(codes) { codes.values } else { usual_codes })
}

// A row with a code is no reading. The others keep their own times, so none of them lasts longer.
fn Series.without(self, codes: [F64]) -> Series {
  claim result.has_none_of(codes)
  claim every kept in result.readings {
    any reading in @readings { identical(reading, kept) }
  }

  claim every reading in @readings {
    codes.has(reading.value) or any kept in result.readings { identical(reading, kept) }
  }

  Series { readings: @readings.filter(reading => not codes.has(reading.value)) }
}

// The latest reading that isn't after `moment`, unless it's already `lifetime` old.
pub fn Series.at(self, moment: Moment, lifetime: Duration) -> F64? {
  // No value comes from the future, from a reading that was replaced, or from one that's too old.
  claim if result is some(value) {
    any at, used in @readings {
      identical(used.value, value)
        and used.covers(moment, lifetime)
        and every later in @readings[at + 1..] { later.time > moment }
    }
  } else {
    every reading in @readings { not reading.covers(moment, lifetime) }
  }

  taken = @readings.partition_point(reading => reading.time <= moment)
  latest = try @readings[..taken].last()
  if moment - latest.time < lifetime { latest.value } else { none }
}

pub spec fn Series.has_none_of(self, codes: [F64]) -> Bool {
  every reading in @readings { not codes.has(reading.value) }
}

pub spec fn Reading.covers(self, moment: Moment, lifetime: Duration) -> Bool {
  @time <= moment and moment - @time < lifetime
}
