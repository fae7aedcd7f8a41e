fn minutes(from: Minute, to: Minute) -> Span { Span { from, to } }

fn taken_at(times: [Duration]) -> Series {
  Series { readings: times.map(time => Reading { time: Moment.epoch() + time, value: 1.0 }) }
}

test "a gap runs from the end of one reading to the start of the next" {
  expect find(taken_at([0m, 10m, 25m, 35m]), 10, minutes(0, 45))
    == [Gap { span: minutes(20, 25), fill_needed: 5 }]
}

test "a reading that's taken during a minute leaves that minute in the gap" {
  late = each(1us, 1s, 59s)
  expect find(taken_at([-10m + late, 10m + late]), 5, minutes(-9, 16))
    == [Gap { span: minutes(-4, 11), fill_needed: 15 }]
}

test "a gap is cut at the year's edges, but needs its whole length filled" {
  expect find(taken_at([-90m, -30m, 5m, 200m, 300m]), 10, minutes(0, 100)) == [
    Gap { span: minutes(0, 5), fill_needed: 25 },
    Gap { span: minutes(15, 100), fill_needed: 185 },
  ]
}

test "nothing fills a gap before the first reading or after the last" {
  expect find(taken_at([]), 10, minutes(0, 100))
    == [Gap { span: minutes(0, 100), fill_needed: none }]
  expect find(taken_at([5m]), 10, minutes(0, 100)) == [
    Gap { span: minutes(0, 5), fill_needed: none },
    Gap { span: minutes(15, 100), fill_needed: none },
  ]
}

test "a reading may last for ever, from any time" (time: Moment, year: Span) {
  series = Series { readings: [Reading { time, value: 1.0 }] }
  expect find(series, Int.max_value(), year).all(gap => spans.start_of(gap.span.to - 1) < time)
}

type Few = Int where 1 <= it <= 6
type Edge = Int where -50 <= it <= 50

// Readings on thirds of a minute, within 43 minutes of 1970, so that many of them nearly meet.
fn scattered(thirds: [i8]) -> Series {
  taken_at(Set.of(thirds).keys().sorted().map(third => 20s * third))
}

// Looks at every minute, well past the first and last of the scattered readings.
fn plain_gaps(series: Series, reading_minutes: Few, year: Span) -> List<Gap> {
  var gaps = List<Gap>(), from = -100
  for to in -100..=100 {
    if to < 100 and series.at(spans.start_of(to), 1m * reading_minutes) is none { continue }
    if max(from, year.from) < min(to, year.to) {
      fill_needed = if from == -100 or to == 100 { none } else { to - from }
      gaps.push(Gap { span: minutes(max(from, year.from), min(to, year.to)), fill_needed })
    }

    from = to + 1
  }

  gaps
}

test "the gaps are those that a look at every minute finds" (
  thirds: List<i8>,
  reading_minutes: Few,
  a: Edge,
  b: Edge,
) {
  (series, year) = (scattered(thirds), minutes(min(a, b), max(a, b) + 1))
  expect find(series, reading_minutes, year) == plain_gaps(series, reading_minutes, year)
}

test "a minute is filled just if it's in a listed gap that needs no more than is asked" (
  thirds: List<i8>,
  reading_minutes: Few,
  limit: Few?,
) {
  series = scattered(thirds)
  gaps = plain_gaps(series, reading_minutes, minutes(-50, 50))
  for minute in -50..50 {
    needed = gaps.first_where(gap => gap.span.from <= minute < gap.span.to)?.fill_needed
    is_due = needed is some(length) and limit is some(longest) and length <= longest
    expect (line_across(series, reading_minutes, minute, limit) is not none) == is_due
  }
}

test "a line joins the readings next to the gap, by their own times" {
  readings = [(0s, 99.0), (30s, 1.0), (4m + 30s, -7.0), (4m + 45s, 99.0)].map(
    ((time, value)) => Reading { time: Moment.epoch() + time, value }
  )
  lines = [1, 2, 3, 4, 5].map(minute => line_across(Series { readings }, 1, minute, 3))
  expect lines.map(line => line is not none) == [false, true, true, true, false]

  line = lines[1] else panic("that's filled")
  expect [2, 3, 4].map(minute => line.at(minute)) == [-2.0, -4.0, -6.0]
  expect [2, 3, 4].map(minute => line.between_sizes().at(minute)) == [3.25, 4.75, 6.25]
}
