// Gaps in a file's records: unbroken runs of minutes that no reading covers.
import ./fleet { Minutes }
import ./records { Reading, Series }
import ./spans { Span }

pub data Gap {
  span: Span,         // Just the part that's within the year.
  fill_needed: Int?,  // Its whole length, or none if it lacks a reading on one side.
}

// Returns the gaps that touch the year, earliest first.
pub fn find(series: Series, reading_minutes: Minutes, year: Span) -> List<Gap> {
  var found = List<Gap>()
  for next in 0..series.readings.size + 1 {
    before = series.readings.get(next - 1)
    after = series.readings.get(next)
    if between(before, after, reading_minutes, year) is some(gap) { found.push(gap) }
  }

  found
}

// The gap between two neighbors, if it touches the year. The first reading has none before it, and
// the last has none after it.
fn between(before: Reading?, after: Reading?, reading_minutes: Minutes, year: Span) -> Gap? {
  var from: Int = year.from, to: Int = year.to
  if after is some(next) { to = min(to, first_minute(next)) }
  if before is some(previous) {
    if to - first_minute(previous) <= reading_minutes { return none }
    from = max(from, first_minute(previous) + reading_minutes)
  }

  if from >= to { return none }
  Gap { span: Span { from, to }, fill_needed: fill_needed(before, after, reading_minutes) }
}

fn fill_needed(before: Reading?, after: Reading?, reading_minutes: Minutes) -> Int? {
  first_minute(try after) - first_minute(try before) - reading_minutes
}

// A reading that's taken during a minute first covers the next one.
fn first_minute(reading: Reading) -> Int { reading.time.micros().ceil_div(60_000_000) }
