// Guesses when a girder will be ready. Nothing here has any say in whether it is.
import ./girders { Girder }
import ./maturity { Credit, Sample }
import ./mixes { Mix }
import ./readiness { Conditions }
import ./tallies { Tally }
import ./units { Celsius, DegreeMinutes, Name, UnixTime }

// Why a sensor's ready time can't be guessed.
pub type Obstacle = no_readings | in_the_future | silent | too_cold | not_cooling | too_distant

// Each names the required sensor that's holding the girder up.
pub type Forecast = expected(time: UnixTime, sensor: Name) | unknown(Obstacle, sensor: Name)

// `tally_of` looks up a sensor of the girder. The mix's curve has to reach the call's strength.
pub fn forecast(
  conditions: Conditions,
  mix: Mix,
  girder: Girder,
  now: UnixTime,
  tally_of: fn(Name) -> Tally,
) -> Forecast {
  needed = mix.maturity_for(conditions.min_strength)
    else panic("a call for more than the curve gives is rejected")

  var times = List<(UnixTime, Name)>()
  for sensor in girder.required_sensors() {
    tally = tally_of(sensor.name)
    time = ready_time(needed, conditions, mix, tally, now) catch obstacle {
      return :unknown(obstacle, sensor.name)
    }

    times.push((time, sensor.name))
  }

  (time, slowest) = times.max_by(each => each.0) else panic("a girder has a required sensor")
  :expected(time, slowest)
}

// The result is rounded up to a whole minute, so that small changes aren't worth a message. It's 0
// for a sensor that's ready already.
fn ready_time(
  needed: DegreeMinutes,
  conditions: Conditions,
  mix: Mix,
  tally: Tally,
  now: UnixTime,
) -> UnixTime fails Obstacle {
  latest = tally.latest else fail Obstacle.no_readings
  if readiness.is_in_the_future(latest.time, now) { fail Obstacle.in_the_future }
  is_silent = conditions.is_silent(mix, latest, now)
  var time = 0
  if maturity.whole_degree_minutes(tally.credit) < needed {
    if is_silent { fail Obstacle.silent }
    time = time_of_maturity(needed, mix, tally.credit, latest)
  }

  if conditions.max_temperature is some(most) {
    if is_silent { fail Obstacle.silent }
    if latest.temperatures.warmest > most {
      trend_start = tally.trend_start else panic("a trend has the latest sample at least")
      time = max(time, time_of_cooling(most, trend_start, latest))
    }
  }

  UnixTime.of(time.round_up(60)) else fail Obstacle.too_distant
}

// Supposes that the sensor stays at its latest temperature.
fn time_of_maturity(target: DegreeMinutes, mix: Mix, credit: Credit, latest: Sample) -> Int
    fails Obstacle {
  celsius = latest.temperatures.coldest
  rate = maturity.credit_per_second(mix, celsius, celsius)
  if rate == 0 { fail Obstacle.too_cold }
  missing = target * maturity.credit_per_degree_minute - credit
  latest.time + missing.ceil_div(rate)
}

// Supposes that the sensor goes on cooling as fast as it lately has.
fn time_of_cooling(target: Celsius, trend_start: Sample, latest: Sample) -> Int fails Obstacle {
  warmest = latest.temperatures.warmest.units
  fallen = trend_start.temperatures.warmest.units - warmest
  if fallen <= 0 { fail Obstacle.not_cooling }
  seconds = latest.time - trend_start.time
  latest.time + ((warmest - target.units) * seconds).ceil_div(fallen)
}
