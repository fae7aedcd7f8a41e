pub fn minute(number: Int) -> Moment { Moment.from_seconds(number * 60) }

test "the search agrees with a look at every reading" (times: List<u8>, now: u8, lifetime: u8) {
  taken = Set.of(times).keys().sorted()
  series = Series { readings: taken.map(at => Reading { time: minute(at), value: F64(at) }) }
  latest = taken.filter(at => at <= now and now - at < lifetime).max()
  expect series.at(minute(now), 1m * lifetime) == latest.map(at => F64(at))
}
