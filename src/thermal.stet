// The thermal model of IEEE C57.91, worked out a minute at a time.
//
// Temperatures and losses are rounded to millionths in every minute, and floats are used only
// within one. So the two temperatures that a run reports are all of its state, with no hidden
// digits, and losses add up to the same total however they're grouped.
import ./fleet { Unit }
import ./gaps { FillLimit }
import ./records { Series }
import ./spans { Minute, Span }

pub type Millionths = Decimal(6)

// A transformer has burned long before 300 °C, so anything hotter comes from a bad record.
pub type Celsius = Millionths where -100 <= it <= 300

// Minutes of the insulation's normal life.
pub type Loss = Millionths where it >= 0

pub data Temperatures { oil_c: Celsius, winding_c: Celsius }
pub data Run { end: Temperatures, loss: Loss, filled_minutes: Size = 0 }
pub data Model { unit: Unit, load: Series, weather: Series, fill_gaps: FillLimit? }

// What the transformer is under for one minute. `is_filled` is true if either value was filled.
data Conditions { load_mva: F64, ambient_c: F64, is_filled: Bool }

pub type Problem = no_load(Minute) | no_weather(Minute) | out_of_range(Minute) | loss_too_large

pub Problem is Shown {
  fn text(self) -> Text {
    match self {
      :no_load(minute) => "no load reading covers {spans.timestamp(minute)}"
      :no_weather(minute) => "no weather reading covers {spans.timestamp(minute)}"
      :out_of_range(minute) => "a temperature leaves -100 to 300 C at {spans.timestamp(minute)}"
      :loss_too_large => "the loss is too large to count"
    }
  }
}

// Simulates the span. With no `start`, the transformer begins steady at the first minute's load.
pub fn Model.run(self, span: Span, start: Temperatures?) -> Run {
  claim if succeeds {
    @unbroken(span.from, span.to, start) returns exact
      and exact.end == result.end
      and exact.loss == result.loss.units
      and exact.filled_minutes == result.filled_minutes
  }

  // It counts each minute in which the load or the weather had no reading, once, and no other
  // minute.
  claim if succeeds {
    result.filled_minutes == range_list(span.from, span.to).count(minute => @lacks_reading(minute))
  }

  claim if fails {
    if @unbroken(span.from, span.to, start) returns exact { exact.loss > Int.max_value() }
  }

  proof resuming_changes_nothing(self, span.from, span.from + 1, span.to, start)
  var run = @step(span.from, start)
  for minute in span.from + 1..span.to {
    invariant @unbroken(span.from, minute, start) returns exact
      and exact.end == run.end
      and exact.loss == run.loss.units
      and exact.filled_minutes == run.filled_minutes

    proof resuming_changes_nothing(self, span.from, minute + 1, span.to, start)
    next = @step(minute, run.end)
    run = Run {
      end: next.end,
      loss: add(run.loss, next.loss) else fail Problem.loss_too_large,
      filled_minutes: run.filled_minutes + next.filled_minutes,
    }
  }

  run
}

spec fn Model.lacks_reading(self, minute: Int) -> Bool {
  gaps.is_missing(@load, @unit.reading_minutes, minute)
    or gaps.is_missing(@weather, @unit.reading_minutes, minute)
}

pub fn add(a: Loss, b: Loss) -> Loss? { Millionths.checked_add(a, b) }

pub spec data ExactRun { end: Temperatures?, loss: Int, filled_minutes: Int }

// What one unbroken run comes to, in millionths of a minute: each minute starts where the last one
// ended, and their losses and filled minutes add up.
pub spec fn Model.unbroken(self, from: Minute, to: Minute, start: Temperatures?) -> ExactRun
    fails Problem {
  decreases to - from
  claim if succeeds { result.loss >= 0 }

  if to <= from { return ExactRun { end: start, loss: 0, filled_minutes: 0 } }
  earlier = @unbroken(from, to - 1, start)
  last = @step(to - 1, earlier.end)
  ExactRun {
    end: last.end,
    loss: earlier.loss + last.loss.units,
    filled_minutes: earlier.filled_minutes + last.filled_minutes,
  }
}

// A run can be broken at any minute and resumed from its temperatures, and nothing changes.
pub proof fn resuming_changes_nothing(
  model: Model,
  from: Minute,
  middle: Minute,
  to: Minute,
  start: Temperatures?,
) {
  require from <= middle <= to
  decreases to - middle

  claim if model.unbroken(from, middle, start) returns first {
    if model.unbroken(middle, to, first.end) returns second {
      model.unbroken(from, to, start) returns whole
        and whole.end == second.end
        and whole.loss == first.loss + second.loss
        and whole.filled_minutes == first.filled_minutes + second.filled_minutes
    } else {
      model.unbroken(from, to, start) fails
    }
  } else {
    model.unbroken(from, to, start) fails
  }

  if middle < to { resuming_changes_nothing(model, from, middle, to - 1, start) }
}

fn Model.step(self, minute: Minute, start: Temperatures?) -> Run {
  claim never panics
  claim terminates
  claim if succeeds {
    result.filled_minutes == if @lacks_reading(minute) { 1 } else { 0 }
  }

  now = @conditions(minute)
  run = heat(@unit, now.load_mva, now.ambient_c, start) else fail Problem.out_of_range(minute)
  Run { ..run, filled_minutes: if now.is_filled { 1 } else { 0 } }
}

fn Model.conditions(self, minute: Minute) -> Conditions {
  // A minute that a reading covers has that reading, whatever is being filled.
  spec recorded_load = @load.at(spans.start_of(minute), 1m * @unit.reading_minutes)
  spec recorded_air = @weather.at(spans.start_of(minute), 1m * @unit.reading_minutes)
  claim if succeeds and recorded_load is some(value) { identical(result.load_mva, value) }
  claim if succeeds and recorded_air is some(value) { identical(result.ambient_c, value) }

  // It fails just in a gap that isn't filled.
  claim fails == (@is_left_open(@load, minute) or @is_left_open(@weather, minute))

  moment = spans.start_of(minute)
  lifetime = 1m * @unit.reading_minutes
  load = @load.at(moment, lifetime)
  air = @weather.at(moment, lifetime)
  load_mva = load
    else @line_across(@load, minute).map(line => line.between_sizes().at(minute))
    else fail Problem.no_load(minute)
  ambient_c = air
    else @line_across(@weather, minute).map(line => line.at(minute))
    else fail Problem.no_weather(minute)
  Conditions { load_mva, ambient_c, is_filled: load is none or air is none }
}

spec fn Model.is_left_open(self, series: Series, minute: Minute) -> Bool {
  gaps.is_missing(series, @unit.reading_minutes, minute)
    and gaps.line_across(series, @unit.reading_minutes, minute, @fill_gaps) is none
}

fn Model.line_across(self, series: Series, minute: Minute) -> gaps.Line? {
  gaps.line_across(series, @unit.reading_minutes, minute, @fill_gaps)
}

// One minute at a constant load and ambient. The oil's temperature, and the winding's rise over it,
// each move toward their steady value at their own pace.
fn heat(unit: Unit, load_mva: F64, ambient_c: F64, start: Temperatures?) -> Run? {
  load_squared = (load_mva / unit.rated_mva).powi(2)
  losses = (load_squared * unit.loss_ratio + 1.0) / (unit.loss_ratio + 1.0)
  var oil = ambient_c + unit.oil_rise_c * losses.pow(unit.cooling.oil_exponent)
  var rise = unit.winding_rise_c * load_squared.pow(unit.cooling.winding_exponent)
  if start is some(before) {
    oil = approach(F64(before.oil_c), oil, unit.oil_minutes)
    rise = approach(F64(before.winding_c) - F64(before.oil_c), rise, unit.winding_minutes)
  }

  end = Temperatures {
    oil_c: try Celsius.of(try rounded(oil)),
    winding_c: try Celsius.of(try rounded(oil + rise)),
  }

  Run { end, loss: try Loss.of(try rounded(aging_rate(F64(end.winding_c)))) }
}

fn approach(now: F64, steady: F64, time_constant: F64) -> F64 {
  steady + (now - steady) * (-1.0 / time_constant).exp()
}

// How many times faster than normal the insulation ages. It's 1 at 110 °C.
fn aging_rate(winding_c: F64) -> F64 { (15_000.0 / 383.0 - 15_000.0 / (winding_c + 273.0)).exp() }

fn rounded(value: F64) -> Millionths? { Millionths.units(try (value * 1e6).round().to_int()) }
