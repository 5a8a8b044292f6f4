// Parses a line into a request. README.md lists the commands.
import decimal
import time
import ./calls { Call }
import ./girders { Girder, Sensor, Sensors }
import ./histories { Reading }
import ./mixes { Curve, Mix, NewMix, Point }
import ./readiness { Conditions }
import ./rejection { Rejection }
import ./state { Batch }
import ./strikes { Period, Span, SpanChange }
import ./units {
  Celsius, DegreeMinutes, Degrees, GapMinutes, Megapascals, Name, Strength, UnixTime,
}

pub type Request =
  | define_mix(name: Name, mix: NewMix)
  | define_girder(name: Name, girder: Girder)
  | record(girder: Name, sensor: Name, batch: Batch)
  | change_spans(girder: Name, sensor: Name, change: SpanChange)
  | correct_cast(girder: Name, time: UnixTime)
  | status(girder: Name)
  | wait(id: Name, call: Call)
  | cancel(id: Name)

// Returns the token in a connection's first line, which has to be a LOGIN. The token is the rest of
// the line, since it may have spaces in it.
pub fn parse_login(line: [u8]) -> Text {
  text = line.utf8() else fail Rejection.bad_login
  ["LOGIN", _, ..] = text.words().list()[..] else fail Rejection.bad_login
  text.trim_start().trim_prefix("LOGIN").trim()
}

pub fn parse(line: [u8]) -> Request {
  text = line.utf8() else fail Rejection.unknown_command
  words = text.words().list()
  match words[..] {
    ["MIX", name, datum, max_gap, ..] =>
      :define_mix(parse_name(name), parse_mix(datum, max_gap, words[4..]))
    ["GIRDER", name, mix, cast, ..] => :define_girder(parse_name(name), Girder {
      mix: parse_name(mix),
      defined_cast: parse_time(cast),
      sensors: parse_sensors(words[4..]),
    })
    ["READINGS", girder, sensor, _, ..] =>
      :record(parse_name(girder), parse_name(sensor), parse_readings(words[3..]))
    ["STRIKE", girder, sensor, from, to] => parse_strike(girder, sensor, from, to, none)
    ["STRIKE", girder, sensor, from, to, spare] => parse_strike(girder, sensor, from, to, spare)
    ["RESTORE", girder, sensor, from, to] =>
      :change_spans(parse_name(girder), parse_name(sensor), :restore(parse_period(from, to)))
    ["CAST", girder, time] => :correct_cast(parse_name(girder), parse_time(time))
    ["STATUS", girder] => :status(parse_name(girder))
    ["WAIT", id, girder, _, ..] => :wait(parse_name(id), Call {
      girder: parse_name(girder),
      conditions: parse_conditions(words[3..]),
    })
    ["CANCEL", id] => :cancel(parse_name(id))
    [
      "MIX" | "GIRDER" | "READINGS" | "STRIKE" | "RESTORE" | "CAST" | "STATUS" | "WAIT" | "CANCEL",
      ..,
    ] => fail Rejection.bad_arguments
    else => fail Rejection.unknown_command
  }
}

fn parse_name(word: Str) -> Name { Name.of(word) else fail Rejection.bad_name }

fn parse_time(word: Str) -> UnixTime {
  moment = time.parse(word) else fail Rejection.bad_time
  UnixTime.of(moment.seconds()) else fail Rejection.bad_time
}

fn parse_temperature(word: Str) -> Celsius {
  degrees = Degrees.read(word) else fail Rejection.bad_temperature
  Celsius.of(degrees) else fail Rejection.bad_temperature
}

fn parse_strength(word: Str) -> Strength {
  megapascals = Megapascals.read(word) else fail Rejection.bad_strength
  Strength.of(megapascals) else fail Rejection.bad_strength
}

fn parse_gap(word: Str) -> GapMinutes {
  minutes = word.parse_digits(10) else fail Rejection.bad_gap
  GapMinutes.of(minutes) else fail Rejection.bad_gap
}

fn parse_mix(datum: Str, max_gap: Str, points: [Str]) -> NewMix {
  mix = Mix {
    datum: parse_temperature(datum),
    max_gap: parse_gap(max_gap),
    curve: parse_curve(points),
  }

  NewMix.of(mix) else fail Rejection.bad_curve
}

fn parse_curve(words: [Str]) -> Curve {
  Curve.of(words.map(word => parse_point(word))) else fail Rejection.bad_curve
}

// A point is written as in "12000:21.5".
fn parse_point(word: Str) -> Point {
  (maturity, some(strength)) = word.cut(':') else fail Rejection.bad_curve
  number = maturity.parse_digits(10) else fail Rejection.bad_curve
  Point {
    maturity: DegreeMinutes.of(number) else fail Rejection.bad_curve,
    strength: parse_strength(strength),
  }
}

fn parse_sensors(words: [Str]) -> Sensors {
  Sensors.of(words.map(word => parse_sensor(word))) else fail Rejection.bad_sensors
}

// A sensor is required unless its name is followed by a question mark.
fn parse_sensor(word: Str) -> Sensor {
  Sensor { name: parse_name(word.trim_suffix("?")), is_required: not word.ends_with("?") }
}

fn parse_readings(words: [Str]) -> Batch {
  if words.size % 2 != 0 { fail Rejection.bad_arguments }
  var readings = List<Reading>()
  for i in 0..words.size by 2 {
    time = parse_time(words[i])
    if parse_measurement(words[i + 1]) is some(celsius) { readings.push(Reading { time, celsius }) }
  }

  if readings.is_empty() { fail Rejection.bad_temperature }
  Batch { out_of_range: words.size / 2 - readings.size, readings }
}

// Returns none for a number that's out of range, however large it is and whatever its places, since
// a logger's code for a fault may be 327.67.
fn parse_measurement(word: Str) -> Celsius? {
  number = decimal.Unbounded.read(word) else fail Rejection.bad_temperature
  is_too_cold = number.compare(decimal.Unbounded.of_int(-50)) < 0
  if is_too_cold or number.compare(decimal.Unbounded.of_int(120)) > 0 { return none }
  degrees = number.to<Degrees>() else fail Rejection.bad_temperature
  Celsius.of(degrees) else panic("it's in range")
}

fn parse_strike(girder: Str, sensor: Str, from: Str, to: Str, spare: Str?) -> Request {
  (girder_name, sensor_name) = (parse_name(girder), parse_name(sensor))
  span = Span { spare: spare.map(word => parse_name(word)), period: parse_period(from, to) }
  if span.spare == sensor_name { fail Rejection.bad_spare }
  :change_spans(girder_name, sensor_name, :strike(span))
}

fn parse_period(from_word: Str, to_word: Str) -> Period {
  from = parse_time(from_word)
  to = if to_word == "onward" { strikes.onward } else { parse_time(to_word) }
  if to < from { fail Rejection.bad_span }
  Period { from, to }
}

// Each kind of condition may be given once.
fn parse_conditions(words: [Str]) -> Conditions {
  var min_strength: Strength? = none, max_temperature: Celsius? = none
  for word in words {
    if word.strip_prefix("strength>=") is some(value) and min_strength is none {
      min_strength = parse_strength(value)
    } else if word.strip_prefix("temperature<=") is some(value) and max_temperature is none {
      max_temperature = parse_temperature(value)
    } else {
      fail Rejection.bad_arguments
    }
  }

  Conditions { min_strength: min_strength else fail Rejection.needs_strength, max_temperature }
}
