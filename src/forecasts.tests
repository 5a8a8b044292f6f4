import ./girders { Sensor }
import ./histories { Histories, Reading }
import ./mixes { Point }
import ./units { GapMinutes }

// At 60 °C, this mix gains 1 MPa every ten minutes, up to 40 MPa.
const mix = Mix {
  datum: 0,
  max_gap: 30,
  curve: [
    Point { maturity: 0, strength: 0 },
    Point { maturity: 24_000, strength: 40 },
    Point { maturity: 1_000_000_000_000, strength: 50 },
  ],
}

const girder = Girder {
  mix: "m",
  defined_cast: 0,
  sensors: [
    Sensor { name: "air", is_required: false },
    Sensor { name: "core", is_required: true },
    Sensor { name: "edge", is_required: true },
  ],
}

const lift = Conditions { min_strength: 10 }
const uncover = Conditions { min_strength: 0, max_temperature: 30 }

// Each reading is a minute and a temperature.
fn forecast_at(
  minute: Int,
  conditions: Conditions,
  core: [(Int, Celsius)],
  edge: [(Int, Celsius)],
  max_gap: GapMinutes = 30,
) -> Forecast {
  girder_mix = Mix { ..mix, max_gap }
  var saved = Histories.new()
  timeline = saved.timeline("g", girder)
  for (at, celsius) in core {
    saved.record("g", timeline, "core", girder_mix, Reading { time: at * 60, celsius })
  }

  for (at, celsius) in edge {
    saved.record("g", timeline, "edge", girder_mix, Reading { time: at * 60, celsius })
  }

  forecast(conditions, girder_mix, girder, minute * 60, sensor => saved.tally("g", sensor))
}

test "the slowest sensor sets the time, even if it isn't the weakest yet" {
  expect forecast_at(10, lift, [(0, 60), (10, 60)], [(10, 70)]) == :expected(100 * 60, "core")
  expect forecast_at(10, lift, [(0, 60), (10, 60)], [(10, 50)]) == :expected(130 * 60, "edge")
}

test "a time is rounded up to a minute" {
  expect forecast_at(0, lift, [(0, 70)], [(0, 80)]) == :expected(86 * 60, "core")
}

test "a time that's a fraction of a second past a minute is rounded up too" {
  // At 113.2 °C, 6,000 degree-minutes take 53 minutes and 0.2 seconds.
  expect forecast_at(0, lift, [(0, 113.2)], [(0, 120)]) == :expected(54 * 60, "core")
}

test "of two temperatures for one second, the colder forecasts strength and the warmer cooling" {
  expect forecast_at(0, lift, [(0, 50), (0, 100)], [(0, 60)]) == :expected(120 * 60, "core")

  core: List<(Int, Celsius)> = [(0, 60), (0, 45), (10, 40), (10, 20)]
  expect forecast_at(10, uncover, core, [(10, 20)]) == :expected(15 * 60, "core")
}

test "cooling goes on as it did in the last hour" {
  core: List<(Int, Celsius)> = [(0, 90), (30, 60), (60, 58), (90, 50)]
  expect forecast_at(90, uncover, core, [(90, 20)]) == :expected(210 * 60, "core")
  expect forecast_at(90, uncover, core.reversed(), [(90, 20)]) == :expected(210 * 60, "core")
}

test "cooling goes on as it did over the longest gap, if that's more than an hour" {
  // It fell by 30 degrees in the last three hours, and by only 2 in the last one.
  core: List<(Int, Celsius)> = [(0, 110), (1, 80), (121, 52), (181, 50)]
  expect forecast_at(181, uncover, core, [(181, 20)], max_gap: 180) == :expected(301 * 60, "core")
  expect forecast_at(181, uncover, core, [(181, 20)], max_gap: 60) == :expected(781 * 60, "core")
}

test "a sensor that reports every two hours gets a cooling forecast, if its mix allows that gap" {
  core: List<(Int, Celsius)> = [(0, 60), (120, 50)]
  expect forecast_at(120, uncover, core, [(120, 20)], max_gap: 120) == :expected(360 * 60, "core")
  expect forecast_at(120, uncover, core, [(120, 20)], max_gap: 119)
    == :unknown(:not_cooling, "core")
}

test "a call with two conditions waits for the later" {
  both = Conditions { min_strength: 10, max_temperature: 30 }
  expect forecast_at(10, both, [(0, 61), (10, 60)], [(10, 30)]) == :expected(310 * 60, "core")
  expect forecast_at(10, both, [(0, 70), (10, 60)], [(10, 30)]) == :expected(210 * 60, "edge")
}

test "a sensor that's strong enough may go silent" {
  core: List<(Int, Celsius)> = [(0, 100), (30, 100), (60, 100)]
  expect forecast_at(200, lift, core, [(200, 60)]) == :expected(300 * 60, "edge")
}

test "there's no time if a sensor gives nothing to go on" {
  expect forecast_at(0, lift, [(0, 60)], []) == :unknown(:no_readings, "edge")
  expect forecast_at(0, lift, [(1, 60)], [(2, 60)]) == :unknown(:in_the_future, "edge")
  expect forecast_at(31, lift, [(0, 60)], [(1, 60)]) == :unknown(:silent, "core")
  expect forecast_at(31, uncover, [(1, 20)], [(0, 20)]) == :unknown(:silent, "edge")
  expect forecast_at(0, lift, [(0, 0)], [(0, 60)]) == :unknown(:too_cold, "core")
  expect forecast_at(9, uncover, [(0, 50), (9, 50)], [(9, 20)]) == :unknown(:not_cooling, "core")
  expect forecast_at(0, Conditions { min_strength: 50 }, [(0, 60)], [(0, 60)])
    == :unknown(:too_distant, "core")
}
