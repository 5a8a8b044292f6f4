// The lines that the server sends. README.md describes them.
import time
import ./access { Role }
import ./forecasts { Forecast }
import ./girders { Standing }
import ./maturity { Sample }
import ./mixes { Mix }
import ./readiness { Completion, Evidence }
import ./rejection { Rejection }
import ./state { Receipt }
import ./units { Name, UnixTime }

pub const ok = "OK\n"

pub fn rejected(reason: Rejection) -> Text { "ERR {reason.name}\n" }

pub fn logged_in(role: Role) -> Text { "OK role={role.name}\n" }

pub fn receipt(receipt: Receipt) -> Text {
  start = "OK maturity={receipt.maturity} before_cast={receipt.before_cast}"
  if receipt.out_of_range == 0 and receipt.in_the_future == 0 { return "{start}\n" }
  "{start} out_of_range={receipt.out_of_range} in_the_future={receipt.in_the_future}\n"
}

pub fn status(mix: Mix, standings: [Standing]) -> Text {
  totals = standings.map(standing => "{standing.sensor.name}:{standing.maturity}")
  "OK {strength(mix, standings)} maturity={totals.join(",")}\n"
}

pub fn forecast(call: Name, forecast: Forecast) -> Text {
  match forecast {
    :expected(time, sensor) => "FORECAST {call} {timestamp(time)} sensor={sensor}\n"
    :unknown(obstacle, sensor) => "FORECAST {call} unknown sensor={sensor} why={obstacle.name}\n"
  }
}

pub fn sensor(call: Name, mix: Mix, evidence: Evidence) -> Text {
  standing = evidence.standing
  totals = "strength={mix.strength_at(standing.maturity)} maturity={standing.maturity}"
  "SENSOR {call} {standing.sensor.name} {totals}\n"
}

// A second with two temperatures gets a line for each.
pub fn readings(call: Name, sensor: Name, samples: [Sample]) -> Text {
  var lines = ""
  for sample in samples {
    start = "READING {call} {sensor} {timestamp(sample.time)}"
    lines.add("{start} {sample.temperatures.coldest}\n")
    if sample.temperatures.warmest != sample.temperatures.coldest {
      lines.add("{start} {sample.temperatures.warmest}\n")
    }
  }

  lines
}

pub fn ready(call: Name, completion: Completion) -> Text {
  standings = completion.evidence.map(evidence => evidence.standing)
  "READY {call} {timestamp(completion.at)} {strength(completion.mix, standings)}\n"
}

fn strength(mix: Mix, standings: [Standing]) -> Text {
  weakest = girders.weakest(standings)
  "strength={mix.strength_at(weakest.maturity)} weakest={weakest.sensor.name}"
}

fn timestamp(seconds: UnixTime) -> Text { time.Timestamp.of(Moment.from_seconds(seconds)).text() }
