// When a row was recorded, and where a leap second falls among the other times.
//
// Every minute is 60 seconds long here, so a leap second takes no time, and all of it is at the
// midnight that ends it.
import csv
import ./records
import ./tables

// `early` is how long before `moment` the row really was, which is 0 outside a leap second.
pub type RowTime { pub readonly moment: Moment, pub readonly early: Duration = 0s }
  claim @early == 0s or (@early > 0s and records.is_midnight(@moment))

// `parsed` is the row's time as it was decoded. That takes a leap second for the first second of
// the next day, so only the text tells those two apart.
pub fn of_row(row: csv.Reader, parsed: Moment) -> RowTime {
  since_midnight = 1us * parsed.micros().floor_mod(24h.micros())
  if since_midnight < 1s and has_second_60(tables.cell(row, "time")) {
    RowTime { moment: parsed - since_midnight, early: 1s - since_midnight }
  } else {
    RowTime { moment: parsed }
  }
}

fn has_second_60(time: Str) -> Bool {
  time.find(':') is some(after_hour) and time.slice(after_hour + 3, after_hour + 6) == ":60"
}

pub fn RowTime.is_after(self, other: RowTime) -> Bool {
  @moment > other.moment or (@moment == other.moment and @early < other.early)
}
