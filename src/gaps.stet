// Gaps in a unit's load or a station's weather: unbroken runs of minutes that no reading covers,
// and the straight lines that fill the short ones.
import ./fleet { Minutes }
import ./records { Reading, Series }
import ./spans { Minute, Span }

// The longest gap that may be filled, in minutes.
pub type FillLimit = Int where it >= 1, "must be at least 1"

pub data Gap {
  span: Span,         // Just the part that's within the year.
  fill_needed: Int?,  // Its whole length, or none if it lacks a reading on one side.
}

// From the last reading before a gap to the first after it.
pub data Line { before: Reading, after: Reading } where before.time < after.time

// True if no reading covers the start of this minute.
pub spec fn is_missing(series: Series, reading_minutes: Int, minute: Int) -> Bool {
  every reading in series.readings {
    not (0 <= minute * 60_000_000 - reading.time.micros() < reading_minutes * 60_000_000)
  }
}

// Returns the gaps that touch the year, earliest first.
pub fn find(series: Series, reading_minutes: Minutes, year: Span) -> List<Gap> {
  // They have just the year's minutes that no reading covers, and none is listed in two parts.
  claim every minute: Minute {
    (any gap in result { gap.span.has(minute) })
      == (year.has(minute) and is_missing(series, reading_minutes, minute))
  }

  claim every at in 1..result.size { result[at - 1].span.to < result[at].span.from }

  // What's listed is the least limit that fills each of the gap's minutes.
  claim every gap in result { is_filled_as_listed(gap, series, reading_minutes) }

  var found = List<Gap>()
  for next in 0..series.readings.size + 1 {
    invariant every minute: Minute {
      (any gap in found { gap.span.has(minute) })
        == (year.has(minute)
          and is_missing(series, reading_minutes, minute)
          and is_before(series, next - 1, minute))
    }

    if gap_before(series, next, reading_minutes, year) is some(gap) { found.push(gap) }
  }

  found
}

pub spec fn is_filled_as_listed(gap: Gap, series: Series, reading_minutes: Minutes) -> Bool {
  every minute: Minute {
    every limit: FillLimit {
      if gap.span.has(minute) {
        (line_across(series, reading_minutes, minute, limit) is not none)
          == (gap.fill_needed is some(needed) and needed <= limit)
      }
    }
  }
}

// True if the minute starts before the reading at this position. One past the last is after them
// all.
spec fn is_before(series: Series, at: Int, minute: Int) -> Bool {
  at >= series.readings.size or (at >= 0 and minute < first_covered_minute(series.readings[at]))
}

// The gap just before the reading at `next`, if it touches the year. One past the last reading
// gives the gap after that.
fn gap_before(series: Series, next: Size, reading_minutes: Minutes, year: Span) -> Gap? {
  require next <= series.readings.size

  claim every minute: Minute {
    (result is some(gap) and gap.span.has(minute))
      == (year.has(minute)
        and is_missing(series, reading_minutes, minute)
        and not is_before(series, next - 1, minute)
        and is_before(series, next, minute))
  }

  claim if result is some(gap) {
    not is_before(series, next - 1, gap.span.from - 1)
      and is_before(series, next, gap.span.to - 1)
      and is_filled_as_listed(gap, series, reading_minutes)
  }

  before = series.readings.get(next - 1)
  after = series.readings.get(next)
  var from: Int = year.from, to: Int = year.to
  if after is some(following) { to = min(to, first_covered_minute(following)) }
  if before is some(previous) {
    if to - first_covered_minute(previous) <= reading_minutes { return none }
    from = max(from, first_covered_minute(previous) + reading_minutes)
  }

  if from >= to { return none }
  Gap { span: Span { from, to }, fill_needed: fill_needed(before, after, reading_minutes) }
}

// Returns the line that fills this minute, if it's in a gap that may be filled.
pub fn line_across(
  series: Series,
  reading_minutes: Minutes,
  minute: Minute,
  limit: FillLimit?,
) -> Line? {
  // Only a minute that no reading covers is filled, and from the readings on either side of it.
  claim if result is some(Line { before, after }) {
    is_missing(series, reading_minutes, minute)
      and before.time <= spans.start_of(minute) < after.time
      and any at in 1..series.readings.size {
        identical(before, series.readings[at - 1]) and identical(after, series.readings[at])
      }
  }

  // It's filled just if it lies between two covered minutes with no more than the limit between
  // them.
  claim if result is not none {
    limit is some(most) and is_in_short_gap(series, reading_minutes, minute, most)
  }

  claim if limit is some(most) and is_in_short_gap(series, reading_minutes, minute, most) {
    result is not none
  }

  longest = try limit
  next = series.readings.partition_point(reading => reading.time <= spans.start_of(minute))
  before = try series.readings.get(next - 1)
  after = try series.readings.get(next)
  if minute - first_covered_minute(before) < reading_minutes { return none }
  if (try fill_needed(before, after, reading_minutes)) > longest { return none }
  prove not is_missing(series, reading_minutes, first_covered_minute(before) + reading_minutes - 1)
  prove not is_missing(series, reading_minutes, first_covered_minute(after))
  Line { before, after }
}

spec fn is_in_short_gap(series: Series, reading_minutes: Int, minute: Int, limit: Int) -> Bool {
  is_missing(series, reading_minutes, minute) and any earlier: Int {
    any later: Int {
      earlier < minute < later
        and later - earlier - 1 <= limit
        and not is_missing(series, reading_minutes, earlier)
        and not is_missing(series, reading_minutes, later)
    }
  }
}

// The line's value at the start of the minute.
pub fn Line.at(self, minute: Minute) -> F64 {
  elapsed = spans.start_of(minute) - @before.time
  share = F64(elapsed.micros()) / F64((@after.time - @before.time).micros())
  @before.value + (@after.value - @before.value) * share
}

// A load heats as much in either direction, so a line through 0 would make up a rest.
pub fn Line.between_sizes(self) -> Line {
  Line {
    before: Reading { ..@before, value: @before.value.abs() },
    after: Reading { ..@after, value: @after.value.abs() },
  }
}

fn fill_needed(before: Reading?, after: Reading?, reading_minutes: Minutes) -> Int? {
  first_covered_minute(try after) - first_covered_minute(try before) - reading_minutes
}

// A reading that's taken during a minute first covers the next one.
fn first_covered_minute(reading: Reading) -> Int { reading.time.micros().ceil_div(60_000_000) }
