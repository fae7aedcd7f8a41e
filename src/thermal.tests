import ./fleet { Cooling }
import ./records { Reading }

// At its rated load in air at 30 °C, this unit's winding is at 110 °C, and ages at the normal rate.
const unit = Unit {
  id: "T1",
  station: "north",
  cooling: :onan,
  rated_mva: 40.0,
  oil_rise_c: 50.0,
  winding_rise_c: 30.0,
  loss_ratio: 4.0,
  oil_minutes: 180.0,
  winding_minutes: 5.0,
}

const rated = Temperatures { oil_c: 80, winding_c: 110 }

fn hourly(values: [F64]) -> Series {
  readings = List.filled_by(values.size, hour => {
    Reading { time: spans.start_of(hour * 60), value: values[hour] }
  })

  Series { readings }
}

fn at_30_degrees(loads: [F64]) -> Model {
  Model { unit, load: hourly(loads), weather: hourly(loads.map(_ => 30.0)), fill_gaps: none }
}

fn minutes(from: Minute, to: Minute) -> Span { Span { from, to } }

test "at rated load, in either direction, an hour costs an hour" {
  model = at_30_degrees([each(40.0, -40.0)])
  expect model.run(minutes(0, 60), none) == Run { end: rated, loss: 60 }
}

test "the aging rates are those of the standard's table" {
  rates = [80.0, 100.0, 110.0, 120.0, 140.0, 180.0].map(winding_c => aging_rate(winding_c))
  expect rates.map(rate => rate.to_fixed(2)) == ["0.04", "0.35", "1.00", "2.71", "17.20", "424.92"]
}

test "each kind of cooling settles at its own temperatures under an overload" {
  // At 1.5 times the rating, the losses are 2 times theirs, and the winding's are 2.25 times.
  (cooling, oil, winding) = each(
    (Cooling.onan, "117.06", "174.45"),
    (Cooling.onaf, "123.30", "180.70"),
    (Cooling.ofaf, "123.30", "180.70"),
    (Cooling.odaf, "130.00", "197.50"),
  )
  model = Model { ..at_30_degrees([60.0]), unit: Unit { ..unit, cooling } }
  end = model.run(minutes(0, 60), none).end
  expect F64(end.oil_c).to_fixed(2) == oil and F64(end.winding_c).to_fixed(2) == winding
}

test "after one time constant, the oil and the winding have each gone 63% of the way" {
  model = at_30_degrees([40.0, 40.0, 40.0])
  cold = Temperatures { oil_c: 30, winding_c: 30 }
  expect F64(model.run(minutes(0, 180), cold).end.oil_c).to_fixed(3) == "61.606"
  early = model.run(minutes(0, 5), cold).end
  expect (F64(early.winding_c) - F64(early.oil_c)).to_fixed(3) == "18.964"
}

test "a minute that no reading covers stops the run" {
  model = at_30_degrees([40.0, 40.0])
  expect model.run(minutes(-1, 60), none) fails :no_load(-1)
  expect model.run(minutes(0, 121), none) fails :no_load(120)
  expect Model { ..model, weather: hourly([30.0]) }.run(minutes(0, 120), none) fails :no_weather(60)
}

test "an absurd load stops the run" {
  model = at_30_degrees([40.0, each(9999.0, 1e300)])
  expect model.run(minutes(0, 120), none) fails :out_of_range(60)
}

type Mva = Int where 0 <= it <= 70
type Cut = Int where 1 <= it < 180

test "two pieces equal one run" (loads: [Mva; 3], cut: Cut) {
  model = at_30_degrees(loads.map(load => F64(load)))
  first = model.run(minutes(0, cut), none)
  second = model.run(minutes(cut, 180), first.end)
  expect model.run(minutes(0, 180), none) == Run { end: second.end, loss: first.loss + second.loss }
}

test "a reading that's taken during a minute is first used in the next" {
  late = Reading { time: spans.start_of(30) + each(1s, 59s), value: 1e6 }
  steady = at_30_degrees([40.0])
  model = each(
    Model { ..steady, load: Series { readings: steady.load.readings + [late] } },
    Model { ..steady, weather: Series { readings: steady.weather.readings + [late] } },
  )
  expect model.run(minutes(0, 60), none) fails :out_of_range(31)
}

test "temperatures may be from -100 to 300" {
  // With no load, the oil settles at 10 degrees over the air, and so does the winding.
  idle = Model { ..at_30_degrees([0.0]), unit: Unit { ..unit, cooling: :odaf } }
  (inside, outside) = each((-110.0, -110.001), (290.0, 290.001))
  end = Model { ..idle, weather: hourly([inside]) }.run(minutes(0, 1), none).end
  expect F64(end.oil_c) == inside + 10.0 and end.winding_c == end.oil_c
  expect Model { ..idle, weather: hourly([outside]) }.run(minutes(0, 1), none) fails :out_of_range(
    0
  )
}

type Air = Int where -40 <= it <= 45
data Hour { load_mva: Mva, air_c: Air }

// The standard's equations for `unit`, in floats that are never rounded.
fn plain_loss(hours: [Hour], start: Temperatures) -> F64 {
  var oil = F64(start.oil_c), rise = F64(start.winding_c) - oil, loss = 0.0
  for hour in hours {
    share = F64(hour.load_mva) / 40.0
    steady_oil = F64(hour.air_c) + 50.0 * ((4.0 * share * share + 1.0) / 5.0).pow(0.8)
    for _ in 0..60 {
      oil += (steady_oil - oil) * (1.0 - (-1.0 / 180.0).exp())
      rise += (30.0 * share.pow(1.6) - rise) * (1.0 - (-1.0 / 5.0).exp())
      loss += (15_000.0 / 383.0 - 15_000.0 / (oil + rise + 273.0)).exp()
    }
  }

  loss
}

test "under changing load and weather, the loss is that of the plain equations" (hours: [Hour; 4]) {
  load = hourly(hours.map(hour => F64(hour.load_mva)))
  weather = hourly(hours.map(hour => F64(hour.air_c)))
  loss = F64(Model { unit, load, weather, fill_gaps: none }.run(minutes(0, 240), rated).loss)

  // Each minute's loss is rounded by up to half a millionth. Its temperatures' roundings add up to
  // under 0.0001 degrees, and a degree changes the rate by less than 30%.
  expected = plain_loss(hours, rated)
  expect (loss - expected).abs() <= 240.0 * 5e-7 + expected * 3e-5
}

// Hourly readings with some left out, and gaps of up to two hours filled.
fn with_holes(loads: [F64?], airs: [F64?]) -> Model {
  Model { unit, load: hourly_with_holes(loads), weather: hourly_with_holes(airs), fill_gaps: 120 }
}

fn hourly_with_holes(values: [F64?]) -> Series {
  all = hourly(values.map(value => value else 1e9))
  Series { readings: all.readings.filter(reading => reading.value != 1e9) }
}

test "a load that turns around in a gap keeps its size" {
  sign = each(1.0, -1.0)
  model = with_holes([40.0 * sign, none, none, -40.0 * sign], [30.0, 30.0, 30.0, 30.0])
  expect model.run(minutes(0, 240), none) == Run { end: rated, loss: 240, filled_minutes: 120 }
}

test "the air keeps its sign in a gap, and a covered minute keeps its reading" {
  model = with_holes([40.0, 20.0, 10.0], [-8.0, none, 8.0])
  expect [59, 60, 90, 120].map(minute => model.conditions(minute)) == [
    Conditions { load_mva: 40.0, ambient_c: -8.0, is_filled: false },
    Conditions { load_mva: 20.0, ambient_c: 0.0, is_filled: true },
    Conditions { load_mva: 20.0, ambient_c: 4.0, is_filled: true },
    Conditions { load_mva: 10.0, ambient_c: 8.0, is_filled: false },
  ]
}

test "a minute in which both are filled counts once" {
  model = with_holes([40.0, none, none, 40.0, 40.0], [30.0, 30.0, none, none, 30.0])
  expect model.run(minutes(0, 300), none).filled_minutes == 180
}

test "no minute of a longer gap is filled, however short the piece" {
  model = with_holes([40.0, none, none, 40.0], [30.0, 30.0, 30.0, 30.0])
  minute = each(60, 120, 179)
  too_short = Model { ..model, fill_gaps: each(119, none) }
  expect too_short.run(minutes(minute, minute + 1), none) fails :no_load(minute)
  expect Model { ..too_short, load: model.weather, weather: model.load }.run(
    minutes(minute, minute + 1),
    none,
  ) fails :no_weather(minute)
}

test "two pieces equal one run, even if they meet in a gap" (
  loads: [Mva; 2],
  airs: [Air; 2],
  cut: Cut,
) {
  model = with_holes([F64(loads[0]), none, none, F64(loads[1])], [F64(airs[0]), none, F64(airs[1])])
  first = model.run(minutes(0, cut), none)
  second = model.run(minutes(cut, 180), first.end)
  expect model.run(minutes(0, 180), none)
    == Run { end: second.end, loss: first.loss + second.loss, filled_minutes: 120 }
  expect first.filled_minutes + second.filled_minutes == 120
}
