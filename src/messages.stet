// The lines that the server sends. README.md describes them.
import time
import ./access { Role }
import ./forecasts { Forecast }
import ./girders { Caveats, Standing }
import ./maturity { Sample }
import ./mixes { Mix }
import ./readiness { Completion }
import ./rejection { Rejection }
import ./state { Receipt }
import ./strikes { Span }
import ./units { DegreeMinutes, Name, UnixTime }

pub const ok = "OK\n"

pub fn rejected(reason: Rejection) -> Text { "ERR {reason.name}\n" }

// Why the server is closing a connection.
pub type Goodbye = full | idle | shutting_down | line_too_long | store_failed

pub fn goodbye(reason: Goodbye) -> Text { "BYE {reason.name}\n" }

pub fn logged_in(role: Role) -> Text { "OK role={role.name}\n" }

pub fn receipt(receipt: Receipt) -> Text {
  start = "OK maturity={receipt.maturity} before_cast={receipt.before_cast}"
  if receipt.out_of_range == 0 and receipt.in_the_future == 0 { return "{start}\n" }
  "{start} out_of_range={receipt.out_of_range} in_the_future={receipt.in_the_future}\n"
}

pub fn total(maturity: DegreeMinutes) -> Text { "OK maturity={maturity}\n" }

pub fn status(mix: Mix, standings: [Standing], caveats: Caveats) -> Text {
  totals = standings.map(standing => "{standing.sensor.name}:{standing.maturity}")
  "OK {strength(mix, standings)} maturity={totals.join(",")}{ending(caveats)}\n"
}

pub fn forecast(call: Name, forecast: Forecast) -> Text {
  match forecast {
    :expected(time, sensor) => "FORECAST {call} {timestamp(time)} sensor={sensor}\n"
    :unknown(obstacle, sensor) => "FORECAST {call} unknown sensor={sensor} why={obstacle.name}\n"
  }
}

pub fn strike(call: Name, sensor: Name, span: Span) -> Text {
  to = if span.period.to == strikes.onward { "onward" } else { timestamp(span.period.to) }
  spare = span.spare.map(name => " spare={name}") else ""
  "STRIKE {call} {sensor} {timestamp(span.period.from)} {to}{spare}\n"
}

pub fn struck(call: Name, sensor: Name, samples: [Sample]) -> Text {
  sample_lines("STRUCK {call} {sensor}", samples, "")
}

pub fn sensor(call: Name, mix: Mix, standing: Standing) -> Text {
  totals = "strength={mix.strength_at(standing.maturity)} maturity={standing.maturity}"
  "SENSOR {call} {standing.sensor.name} {totals}\n"
}

pub fn readings(call: Name, sensor: Name, source: Name, samples: [Sample]) -> Text {
  sample_lines(
    "READING {call} {sensor}",
    samples,
    if source == sensor { "" } else { " from={source}" },
  )
}

// A second with two temperatures gets a line for each.
fn sample_lines(prefix: Str, samples: [Sample], suffix: Str) -> Text {
  var lines = ""
  for sample in samples {
    start = "{prefix} {timestamp(sample.time)}"
    lines.add("{start} {sample.temperatures.coldest}{suffix}\n")
    if sample.temperatures.warmest != sample.temperatures.coldest {
      lines.add("{start} {sample.temperatures.warmest}{suffix}\n")
    }
  }

  lines
}

pub fn ready(call: Name, completion: Completion) -> Text {
  start = "READY {call} {timestamp(completion.at)}"
  "{start} {strength(completion.mix, completion.standings)}{ending(completion.caveats)}\n"
}

// The protocol's word for a sensor that has a struck span is "corrected".
fn ending(caveats: Caveats) -> Text {
  sensors = caveats.struck_sensors
  struck = if sensors.is_empty() { "" } else { " corrected={sensors.join(",")}" }
  cast = caveats.corrected_cast.map(time => " cast={timestamp(time)}") else ""
  "{struck}{cast}"
}

fn strength(mix: Mix, standings: [Standing]) -> Text {
  weakest = girders.weakest(standings)
  "strength={mix.strength_at(weakest.maturity)} weakest={weakest.sensor.name}"
}

fn timestamp(seconds: UnixTime) -> Text { time.Timestamp.of(Moment.from_seconds(seconds)).text() }
