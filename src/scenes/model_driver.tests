// Sends the same drawn requests to the server and to model.tests, and compares their answers.
import random
import server/scenarios
import ./harness { receive, send, set_clock, with_server }
import ./model

with scenarios

test "the server agrees with a model, for two girders of drawn mixes" (seed: u64) {
  set_time_limit(120s)
  var rng = random.new(seed)
  var girders: List<model.Girder> = [draw_girder(edit rng, "g"), draw_girder(edit rng, "g2")]
  var open = List<model.Call>()
  with_server(() => {
    for girder in girders { define(girder) }
    for step in 0..64 {
      now = 120 + step / 2
      set_clock("08:{(now - 120).zero_pad(2)}")
      which: Size = rng.below(2)
      edit girder = girders[which]

      // The second girder gets no strikes or CASTs, and has to be untouched by the first one's.
      news = if which == 0 and rng.below(3) == 0 {
        change = draw_span_change(edit rng)
        expect send("plant", span_request(change, girder.name)) == girder.change_spans(change)
        receive("ann")
      } else if which == 0 and rng.below(6) == 0 {
        minute = draw_cast(edit rng)
        expect send("plant", "CAST {girder.name} {model.timestamp(minute)}")
          == girder.correct_cast(minute)
        receive("ann")
      } else if rng.below(4) == 0 {
        call = draw_call(edit rng, "call-{step}", which, girder.mix.curve[2].1)
        open.push(call)
        lines = send("ann", wait_request(call, girder.name))
        expect lines.starts_with("OK\n")
        Text(lines.trim_prefix("OK\n"))
      } else {
        drawn = draw_readings(edit rng, now)
        words = drawn.map(each => "{model.timestamp(each.minute)} {model.degrees(each.tenths)}")
        expect send("plant", "READINGS {girder.name} {drawn[0].sensor} {words.join(" ")}")
          == girder.record(drawn, now)
        receive("ann")
      }

      for each in girders { expect send("bob", "STATUS {each.name}") == each.status() }

      // The calls that are due complete, in any order, and nothing else is sent but forecasts.
      due = open.filter_map(call => girders[call.girder].completion(call, now))
      open.retain(call => girders[call.girder].completion(call, now) is none)
      sent = news.lines().filter(line => not line.starts_with("FORECAST ")).map(line => Text(line))
      by_call = sent.chunks_by(line => Text(line.words().list()[1]))
      expect by_call.map(lines => lines.join("\n")).sorted()
        == due.map(lines => lines.join("\n")).sorted()
    }
  })
}

// ## Drawing requests

fn draw_girder(edit rng: random.Rng, name: Str) -> model.Girder {
  var curve = List<(Int, Int)>(), maturity = rng.below(300), strength = rng.below(50)
  if maturity == 0 { strength = 0 }  // Any other is rejected.
  for _ in 0..3 {
    curve.push((maturity, strength))
    maturity += 1 + rng.below(2000)
    strength += rng.below(300)
  }

  max_gap = 10 * (1 + rng.below(4))
  model.Girder {
    name,
    mix: model.Mix { datum: rng.below(300) - 150, max_gap, curve },
    cast_at: 60 + 10 * rng.below(2),
  }
}

// Most readings are ten minutes apart in the last hour, so they often collide, and gaps fall on
// both sides of the longest allowed. Some are near or past the limit on a time or a temperature.
fn draw_readings(edit rng: random.Rng, now: Int) -> List<model.Reading> {
  sensor = ["core", "core", "edge", "edge", "air"][rng.below(5)]
  odd_minutes = [now + 1, now + 2, now + 600]
  odd_tenths = [-1270, -501, -500, 1200, 1201, Int.max_value()]
  List.filled_by(1 + rng.below(3), _ => model.Reading {
    sensor,
    minute: if rng.below(6) == 0 { odd_minutes[rng.below(3)] } else { 60 + 10 * rng.below(7) },
    tenths: if rng.below(6) == 0 { odd_tenths[rng.below(6)] } else { rng.below(1000) - 200 },
  })
}

fn draw_call(edit rng: random.Rng, id: Str, girder: Size, most: Int) -> model.Call {
  kind = rng.below(3)
  model.Call {
    id,
    girder,
    min_strength: if kind != 0 { rng.below(most / 3 + 1) } else { 0 },
    max_tenths: if kind != 1 { rng.below(800) } else { none },
  }
}

// Spans begin and end where most readings are, and a few are backward or their own spare.
fn draw_span_change(edit rng: random.Rng) -> model.SpanChange {
  is_strike = rng.below(3) != 0
  from = 50 + 10 * rng.below(9)
  model.SpanChange {
    is_strike,
    sensor: model.sensors[rng.below(3)],
    from,
    to: if rng.below(5) == 0 { none } else { from + [-1, 0, 0, 10, 10, 20, 30][rng.below(7)] },
    spare: if is_strike and rng.below(4) != 0 { model.sensors[rng.below(3)] } else { none },
  }
}

// Most are near the first readings, and some are after the last, or still to come.
fn draw_cast(edit rng: random.Rng) -> Int { [50, 60, 60, 61, 70, 70, 80, 100, 140][rng.below(9)] }

// ## Wording them

fn define(girder: model.Girder) {
  curve = girder.mix.curve.map(point => "{point.0}:{model.megapascals(point.1)}").join(" ")
  settings = "{model.degrees(girder.mix.datum)} {girder.mix.max_gap} {curve}"
  expect send("plant", "MIX mix-{girder.name} {settings}") == "OK"
  cast_at = model.timestamp(girder.cast_at)
  expect send("plant", "GIRDER {girder.name} mix-{girder.name} {cast_at} core edge air?") == "OK"
}

fn span_request(change: model.SpanChange, girder: Str) -> Text {
  command = if change.is_strike { "STRIKE" } else { "RESTORE" }
  to = change.to.map(minute => model.timestamp(minute)) else "onward"
  span = "{model.timestamp(change.from)} {to}"
  "{command} {girder} {change.sensor} {span} {change.spare else ""}"
}

fn wait_request(call: model.Call, girder: Str) -> Text {
  temperature = call.max_tenths.map(most => "temperature<={model.degrees(most)}") else ""
  "WAIT {call.id} {girder} strength>={model.megapascals(call.min_strength)} {temperature}"
}
