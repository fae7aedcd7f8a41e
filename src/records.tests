pub fn minute(number: Int) -> Moment { Moment.from_seconds(number * 60) }

test "the search agrees with a look at every reading" (times: List<u8>, now: u8, lifetime: u8) {
  taken = Set.of(times).keys().sorted()
  series = Series { readings: taken.map(at => Reading { time: minute(at), value: F64(at) }) }
  latest = taken.filter(at => at <= now and now - at < lifetime).max()
  expect series.at(minute(now), 1m * lifetime) == latest.map(at => F64(at))
}

test "two readings may share a time only at a midnight" {
  midnight = minute(each(-1, 0, 16_617) * 24 * 60)
  expect may_precede(midnight, midnight) and not may_precede(midnight + 1us, midnight)

  other = midnight + each(-1us, 1us, 1m, 12h)
  expect not may_precede(other, other) and may_precede(other, other + 1us)
}
