// Ranges of whole minutes, and the two ways that they're cut: into quarters and into halves.
import time

// Minutes since the start of 1970 in UTC. The range is the years that a timestamp can spell.
pub type Minute = Int where time.min_millis / 60_000 <= it <= time.max_millis / 60_000

// The years whose start and end are both a Minute, in any time zone.
pub type Year = Int where 1 <= it <= 9998

// The minutes from `from` up to `to`, which is left out.
pub data Span { from: Minute, to: Minute } where from < to

pub fn start_of(minute: Minute) -> Moment { Moment.from_seconds(minute * 60) }

pub fn timestamp(minute: Minute) -> Text { "{time.Timestamp.of(start_of(minute))}" }

fn minute_starting_at(moment: Moment) -> Minute? {
  if moment.round_down(1m) == moment { Minute.of(moment.seconds() / 60) } else { none }
}

// A span is written as an ISO 8601 interval, which is two timestamps with a slash between them.
pub Span is Shown {
  fn text(self) -> Text { "{timestamp(@from)}/{timestamp(@to)}" }
}

pub Span is FromText {
  misfit = "must be FROM/TO, two RFC 3339 times on whole minutes, with the earlier one first"

  fn read(text: Str) -> Span? {
    (first, second) = text.cut('/')
    from = try minute_starting_at(try time.parse(first))
    to = try minute_starting_at(try time.parse(try second))
    if from < to { Span { from, to } } else { none }
  }
}

pub spec fn Span.has(self, minute: Int) -> Bool { @from <= minute < @to }

// Returns none for a single minute, which can't be split.
pub fn Span.halves(self) -> (Span, Span)? {
  claim (result is none) == (@to - @from == 1)
  claim if result is some((first, second)) {
    first.from == @from
      and first.to == second.from
      and second.to == @to
      and 0 <= (second.to - second.from) - (first.to - first.from) <= 1
  }

  // No minute is dropped, added or run twice.
  claim if result is some((first, second)) {
    every minute: Minute {
      @has(minute) == (first.has(minute) or second.has(minute))
        and not (first.has(minute) and second.has(minute))
    }
  }

  middle = @from + (@to - @from) / 2
  if middle == @from { return none }
  (Span { from: @from, to: middle }, Span { from: middle, to: @to })
}

// True if there's at least one span, and each starts where the one before it ends.
pub fn is_unbroken(spans: [Span]) -> Bool {
  spans.size > 0 and every at in 1..spans.size { spans[at - 1].to == spans[at].from }
}

// Reads the offset of an RFC 3339 time, such as -05:00, as a number of minutes ahead of UTC.
pub fn read_utc_offset(text: Str) -> time.Offset? {
  // Anything that came before the offset would be read as part of the time.
  if text.get(0) is not some('+' | '-' | 'Z' | 'z') { return none }
  (_, offset) = time.Timestamp.parse_zoned("2000-01-01T00:00:00{text}") catch _ { return none }
  offset
}

// The calendar quarters of a year, on a clock that's `utc_offset` minutes ahead of UTC.
pub fn quarters(year: Year, utc_offset: time.Offset) -> List<Span> {
  claim result.size == 4 and is_unbroken(result)

  // They begin at local midnight on the first of January, and have every minute of the year.
  spec leap_days = if year % 4 == 0 and (year % 100 != 0 or year % 400 == 0) { 1 } else { 0 }
  claim result[0].from + utc_offset == time.Date { year, month: 1, day: 1 }.day_number() * 24 * 60
  claim result[3].to - result[0].from == (365 + leap_days) * 24 * 60

  january = start_of_month(year, 1, utc_offset)
  april = start_of_month(year, 4, utc_offset)
  july = start_of_month(year, 7, utc_offset)
  october = start_of_month(year, 10, utc_offset)
  next_january = start_of_month(year + 1, 1, utc_offset)
  [
    Span { from: january, to: april },
    Span { from: april, to: july },
    Span { from: july, to: october },
    Span { from: october, to: next_january },
  ]
}

fn start_of_month(year: time.Year, month: time.Month, utc_offset: time.Offset) -> Minute {
  time.Date { year, month, day: 1 }.day_number() * 24 * 60 - utc_offset
}
