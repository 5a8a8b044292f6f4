// Guesses when a girder will be ready. Nothing here has any say in whether it is.
import ./girders { Girder }
import ./histories { Tally }
import ./maturity
import ./mixes { Mix }
import ./readiness { Conditions }
import ./units { Celsius, DegreeMinutes, Name, UnixTime }

// Why a sensor's ready time can't be guessed.
pub type Obstacle = no_readings | in_the_future | silent | too_cold | not_cooling | too_distant

// Each names the required sensor that's holding the girder up.
pub type Forecast = expected(time: UnixTime, sensor: Name) | unknown(Obstacle, sensor: Name)

// `tally_of` looks up a sensor of the girder. The mix's curve has to reach the call's strength.
pub fn forecast(
  conditions: Conditions,
  mix: Mix,
  girder: Girder,
  now: UnixTime,
  tally_of: fn(Name) -> Tally?,
) -> Forecast {
  needed = mix.maturity_for(conditions.min_strength)
    else panic("a call for more than the curve gives is rejected")

  var times = List<(UnixTime, Name)>()
  for sensor in girder.required_sensors() {
    tally = tally_of(sensor.name) else return :unknown(:no_readings, sensor.name)
    time = ready_time(needed, conditions.max_temperature, mix, tally, now) catch obstacle {
      return :unknown(obstacle, sensor.name)
    }

    times.push((time, sensor.name))
  }

  (time, slowest) = times.max_by(each => each.0) else panic("a girder has a required sensor")
  :expected(time, slowest)
}

// The result is rounded up to a whole minute, so that small changes aren't worth a message. It's 0
// for a sensor that's ready already.
fn ready_time(
  needed: DegreeMinutes,
  max_temperature: Celsius?,
  mix: Mix,
  tally: Tally,
  now: UnixTime,
) -> UnixTime fails Obstacle {
  if readiness.is_in_the_future(tally.latest.time, now) { fail Obstacle.in_the_future }
  is_silent = readiness.is_silent(mix, tally.latest, now)
  var time = 0
  if maturity.whole_degree_minutes(tally.credit) < needed {
    if is_silent { fail Obstacle.silent }
    time = time_of_maturity(needed, mix, tally)
  }

  if max_temperature is some(most) {
    if is_silent { fail Obstacle.silent }
    if tally.latest.temperatures.warmest > most { time = max(time, time_of_cooling(most, tally)) }
  }

  UnixTime.of(time.round_up(60)) else fail Obstacle.too_distant
}

// Supposes that the sensor stays at its latest temperature.
fn time_of_maturity(target: DegreeMinutes, mix: Mix, tally: Tally) -> Int fails Obstacle {
  celsius = tally.latest.temperatures.coldest
  rate = maturity.credit_per_second(mix, celsius, celsius)
  if rate == 0 { fail Obstacle.too_cold }
  missing = target * maturity.credit_per_degree_minute - tally.credit
  tally.latest.time + missing.ceil_div(rate)
}

// Supposes that the sensor goes on cooling as fast as it lately has.
fn time_of_cooling(target: Celsius, tally: Tally) -> Int fails Obstacle {
  latest = tally.latest.temperatures.warmest.units
  fallen = tally.trend_start.temperatures.warmest.units - latest
  if fallen <= 0 { fail Obstacle.not_cooling }
  seconds = tally.latest.time - tally.trend_start.time
  tally.latest.time + ((latest - target.units) * seconds).ceil_div(fallen)
}
