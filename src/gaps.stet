// Gaps in a file's records: unbroken runs of minutes that no reading covers, and the straight
// lines that fill the short ones.
import ./fleet { Minutes }
import ./records { Reading, Series }
import ./spans { Minute, Span }

// The longest gap that may be filled, in minutes.
pub type FillLimit = Int where it >= 1, "must be at least 1"

pub data Gap {
  span: Span,         // Just the part that's within the year.
  fill_needed: Int?,  // Its whole length, or none if it lacks a reading on one side.
}

// From the last reading before a gap to the first after it.
pub data Line { before: Reading, after: Reading } where before.time < after.time

// True if no reading covers the start of this minute.
pub spec fn is_missing(series: Series, reading_minutes: Int, minute: Int) -> Bool {
  every reading in series.readings {
    not (0 <= minute * 60_000_000 - reading.time.micros() < reading_minutes * 60_000_000)
  }
}

// Returns the gaps that touch the year, earliest first.
pub fn find(series: Series, reading_minutes: Minutes, year: Span) -> List<Gap> {
  var found = List<Gap>()
  for next in 0..series.readings.size + 1 {
    before = series.readings.get(next - 1)
    after = series.readings.get(next)
    if between(before, after, reading_minutes, year) is some(gap) { found.push(gap) }
  }

  found
}

// The gap between two neighbors, if it touches the year. The first reading has none before it, and
// the last has none after it.
fn between(before: Reading?, after: Reading?, reading_minutes: Minutes, year: Span) -> Gap? {
  var from: Int = year.from, to: Int = year.to
  if after is some(next) { to = min(to, first_minute(next)) }
  if before is some(previous) {
    if to - first_minute(previous) <= reading_minutes { return none }
    from = max(from, first_minute(previous) + reading_minutes)
  }

  if from >= to { return none }
  Gap { span: Span { from, to }, fill_needed: fill_needed(before, after, reading_minutes) }
}

// Returns the line that fills this minute, if it's in a gap that may be filled.
pub fn line_across(
  series: Series,
  reading_minutes: Minutes,
  minute: Minute,
  limit: FillLimit?,
) -> Line? {
  longest = try limit
  next = series.readings.partition_point(reading => reading.time <= spans.start_of(minute))
  before = try series.readings.get(next - 1)
  after = try series.readings.get(next)
  if minute - first_minute(before) < reading_minutes { return none }
  if (try fill_needed(before, after, reading_minutes)) > longest { return none }
  Line { before, after }
}

// The line's value at the start of the minute.
pub fn Line.at(self, minute: Minute) -> F64 {
  elapsed = spans.start_of(minute) - @before.time
  share = F64(elapsed.micros()) / F64((@after.time - @before.time).micros())
  @before.value + (@after.value - @before.value) * share
}

// A load heats as much in either direction, so a line through 0 would make up a rest.
pub fn Line.between_sizes(self) -> Line {
  Line {
    before: Reading { ..@before, value: @before.value.abs() },
    after: Reading { ..@after, value: @after.value.abs() },
  }
}

fn fill_needed(before: Reading?, after: Reading?, reading_minutes: Minutes) -> Int? {
  first_minute(try after) - first_minute(try before) - reading_minutes
}

// A reading that's taken during a minute first covers the next one.
fn first_minute(reading: Reading) -> Int { reading.time.micros().ceil_div(60_000_000) }
