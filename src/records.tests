fn minute(number: Int) -> Moment { Moment.from_seconds(number * 60) }

test "a reading holds until the next one, or until it's too old" {
  load = parse_load("time,load_mva\n1970-01-01T00:10:00Z,5\n1970-01-01T01:20:00+01:00, -7.5\n")
  values = [9, 10, 19, 20, 79, 80].map(number => load.at(minute(number), 1h))
  expect values == [none, 5.0, 5.0, -7.5, -7.5, none]
}

test "a file with no readings covers nothing" {
  expect parse_weather("time,ambient_c\n").at(minute(0), forever) is none
}

test "times have to rise" {
  second = each("1970-01-01T00:10:00Z", "1970-01-01T00:09:00Z")
  expect parse_load("time,load_mva\n1970-01-01T00:10:00Z,5\n{second},6\n") fails OutOfOrder {
    line: 3,
  }
}

test "a load has to be a number" {
  expect parse_load(
    "time,load_mva\n1970-01-01T00:00:00Z,{each("", "n/a", "NaN", "inf")}\n"
  ) fails csv.RecordError { line: 2, .. }
}

test "a recorder's code for no reading isn't weather" {
  expect parse_weather(
    "time,ambient_c\n1970-01-01T00:00:00Z,{each("-999", "999.9", "NaN")}\n"
  ) fails csv.RecordError { line: 2, .. }
}

test "the air may be from -100 to 100" {
  (inside, outside) = each((-100.0, -100.1), (100.0, 100.1))
  start = "time,ambient_c\n1970-01-01T00:00:00Z"
  expect parse_weather("{start},{inside}\n").at(minute(0), 1h) == inside
  expect parse_weather("{start},{outside}\n") fails csv.RecordError { line: 2, .. }
}

test "the search agrees with a look at every reading" (times: List<u8>, now: u8, lifetime: u8) {
  taken = Set.of(times).keys().sorted()
  series = Series { readings: taken.map(at => Reading { time: minute(at), value: F64(at) }) }
  latest = taken.filter(at => at <= now and now - at < lifetime).max()
  expect series.at(minute(now), 1m * lifetime) == latest.map(at => F64(at))
}
