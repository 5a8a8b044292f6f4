import ./girders { Sensor }
import ./maturity { History, Temperatures }
import ./mixes { Point }
import ./strikes { Period, Span, Strikes }
import ./timelines { Timeline }

// At 60 °C, this mix gains 1 MPa a minute.
const mix = Mix {
  datum: 0,
  max_gap: 10,
  curve: [Point { maturity: 0, strength: 0 }, Point { maturity: 2400, strength: 40 }],
}

const girder = Girder {
  mix: "m",
  defined_cast: 0,
  sensors: [
    Sensor { name: "core", is_required: true },
    Sensor { name: "air", is_required: false },
    Sensor { name: "edge", is_required: true },
  ],
}

// Each reading is a minute and a temperature.
fn history(readings: [(Int, Celsius)]) -> History {
  readings.map(((minute, celsius)) => {
    Sample { time: minute * 60, temperatures: maturity.merge(none, celsius) }
  })
}

fn unstruck() -> Timeline { Timeline { cast_at: 0, strikes: Frozen.of(Strikes.new()) } }

fn Records.strike(edit self, sensor: Name, second: UnixTime, spare: Name?) {
  span = Span { period: Period { from: second, to: second }, spare }
  @timeline.strikes.edit_value(strikes => strikes.change_spans(sensor, :strike(span)))
}

fn is_ready(conditions: Conditions, core: History, edge: History, now: UnixTime) -> Bool {
  records = Records { timeline: unstruck(), listed: Map.of_pairs([("core", core), ("edge", edge)]) }
  complete(conditions, mix, girder, records, now) is not none
}

test "every required sensor has to be strong enough, however long ago that was" {
  lift = Conditions { min_strength: 10 }
  strong = history([(0, 60), (10, 60)])
  almost = history([(0, 60), (10, 59.9)])
  expect is_ready(lift, strong, strong, 1_000_000)
  expect not is_ready(lift, strong, almost, 1_000_000)
  expect not is_ready(lift, almost, strong, 1_000_000)
}

test "every required sensor has to be cool, by a recent reading" {
  uncover = Conditions { min_strength: 0, max_temperature: 30 }
  cool = history([(0, 60), (10, 30)])
  warm_again = history([(0, 30), (10, 30.1)])
  expect is_ready(uncover, cool, cool, 1200)
  expect not is_ready(uncover, cool, cool, 1201)
  expect not is_ready(uncover, cool, warm_again, 600)
}

test "a cool reading is recent for an hour, or for the longest gap if that's less" {
  (max_gap, seconds) = each((59, 3540), (60, 3600), (61, 3600), (1440, 3600))
  uncover = Conditions { min_strength: 0, max_temperature: 30 }
  standing = Standing { sensor: girder.sensors[0], maturity: 0, latest: history([(0, 20)])[0] }
  expect uncover.are_met_by(Mix { ..mix, max_gap }, standing, seconds)
  expect not uncover.are_met_by(Mix { ..mix, max_gap }, standing, seconds + 1)
}

test "a required sensor's latest reading may be a minute ahead of the clock, and no more" {
  conditions =
    each(Conditions { min_strength: 1 }, Conditions { min_strength: 0, max_temperature: 60 })
  on_time = history([(0, 60), (9, 60)])
  ahead = history([(0, 60), (10, 60)])
  expect is_ready(conditions, on_time, ahead, 540)
  expect not is_ready(conditions, on_time, ahead, 539)
}

test "of two readings for one second, the warmer has to be cool enough" {
  doubtful: History = [Sample { time: 0, temperatures: Temperatures { coldest: 20, warmest: 31 } }]
  expect not is_ready(Conditions { min_strength: 0, max_temperature: 30 }, doubtful, doubtful, 0)
}

test "nothing is ready while a required sensor has no readings" (conditions: Conditions) {
  expect not is_ready(conditions, history([(0, 60), (10, 60)]), [], 600)
}

test "a call goes by the counted readings, and names every struck sensor in the girder's order" {
  lift = Conditions { min_strength: 10 }
  strong = history([(0, 60), (10, 60)])
  var records = Records { timeline: unstruck(), listed: Map() }
  for sensor in girder.sensors { records.listed.put(sensor.name, strong) }

  records.strike("edge", 600, none)
  expect complete(lift, mix, girder, records, 600) is none

  records.strike("edge", 600, "air")
  records.strike("air", 0, none)
  expect complete(lift, mix, girder, records, 600)?.caveats.struck_sensors == ["air", "edge"]
}
