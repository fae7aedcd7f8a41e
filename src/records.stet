// Recorded load and weather: readings that each hold from their own time until the next one's.

pub data Reading { time: Moment, value: F64 }

// The readings are in the order that they were taken. Any in a leap second have midnight's time, so
// that's the only time that two can share.
pub data Series { readings: List<Reading> }
  where every at in 1..readings.size { may_precede(readings[at - 1].time, readings[at].time) }

pub fn may_precede(earlier: Moment, later: Moment) -> Bool {
  earlier < later or (earlier == later and is_midnight(later))
}

pub fn is_midnight(moment: Moment) -> Bool { moment.micros() % 24h.micros() == 0 }

// A row with a code is no reading. The others keep their own times, so none of them lasts longer.
pub fn Series.without(self, codes: [F64]) -> Series {
  claim result.has_none_of(codes)
  claim every kept in result.readings {
    any reading in @readings { identical(reading, kept) }
  }

  claim every reading in @readings {
    codes.has(reading.value) or any kept in result.readings { identical(reading, kept) }
  }

  Series { readings: @readings.filter(reading => not codes.has(reading.value)) }
}

// The latest reading that isn't after `moment`, unless it's already `lifetime` old.
pub fn Series.at(self, moment: Moment, lifetime: Duration) -> F64? {
  // No value comes from the future, from a reading that was replaced, or from one that's too old.
  claim if result is some(value) {
    any at, used in @readings {
      identical(used.value, value)
        and used.covers(moment, lifetime)
        and every later in @readings[at + 1..] { later.time > moment }
    }
  } else {
    every reading in @readings { not reading.covers(moment, lifetime) }
  }

  taken = @readings.partition_point(reading => reading.time <= moment)
  latest = try @readings[..taken].last()
  if moment - latest.time < lifetime { latest.value } else { none }
}

pub spec fn Series.has_none_of(self, codes: [F64]) -> Bool {
  every reading in @readings { not codes.has(reading.value) }
}

pub spec fn Reading.covers(self, moment: Moment, lifetime: Duration) -> Bool {
  @time <= moment and moment - @time < lifetime
}
