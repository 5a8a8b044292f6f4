// Decides whether a girder is ready. A Completion can only be made here, from whole histories, so
// neither a forecast nor a running total can complete a call.
import ./girders { Caveats, Girder, Standing }
import ./maturity { Sample }
import ./mixes { Mix }
import ./records { Records }
import ./units { Celsius, DegreeMinutes, Name, Strength, UnixTime }

// How far ahead of the server's clock a sensor's may be.
const max_seconds_ahead = 60

// How old a temperature may be, however long a gap the mix allows.
const max_temperature_age_seconds = 3600

// What a call waits for. Every required sensor has to meet all of it at the same time. There's
// always a strength, since fresh concrete is cool too.
pub data Conditions { min_strength: Strength, max_temperature: Celsius? = none }

// Once a sensor has been quiet for longer than a gap may be, its latest reading says nothing of
// now. For a call that has a temperature, that may come sooner.
pub fn Conditions.is_silent(self, mix: Mix, latest: Sample, now: UnixTime) -> Bool {
  age = now - latest.time
  age > mix.max_gap * 60 or (@max_temperature is not none and age > max_temperature_age_seconds)
}

// A reading with such a date is only a forecast. It's rejected when it arrives, but a saved one can
// become so if the clock is set back.
pub fn is_in_the_future(time: UnixTime, now: UnixTime) -> Bool { time > now + max_seconds_ahead }

pub fn Conditions.are_met(self, mix: Mix, standings: [Standing], now: UnixTime) -> Bool {
  standings.all(standing => not standing.sensor.is_required or @are_met_by(mix, standing, now))
}

pub fn Conditions.are_met_by(self, mix: Mix, standing: Standing, now: UnixTime) -> Bool {
  latest = standing.latest else return false
  if is_in_the_future(latest.time, now) { return false }
  if mix.strength_at(standing.maturity) < @min_strength { return false }
  most = @max_temperature else return true
  latest.temperatures.warmest <= most and not @is_silent(mix, latest, now)
}

pub type Completion {
  pub readonly mix: Mix,
  pub readonly at: UnixTime,
  pub readonly standings: List<Standing>,  // one for each required sensor
  pub readonly caveats: Caveats,
  pub readonly records: Records,
}

// `records` has the samples that count for the girder's required sensors, and any that are struck.
pub fn complete(
  conditions: Conditions,
  mix: Mix,
  girder: Girder,
  take records: Records,
  now: UnixTime,
) -> Completion? {
  // A call completes exactly when every required sensor's counted readings justify it.
  claim (result is not none) == every sensor in girder.required_sensors() {
    justifies((old records).counted(sensor.name), conditions, mix, now)
  }

  // It comes with those readings, and the totals that it reports are theirs.
  claim if result is some(completion) {
    completion.mix == mix
      and completion.at == now
      and identical(completion.records, old records)
      and completion.caveats == girder.caveats((old records).timeline)
      and completion.standings.size == girder.required_sensors().size
      and every i, standing in completion.standings {
        spec counted = (old records).counted(standing.sensor.name)
        standing.sensor == girder.required_sensors()[i]
          and standing.maturity == maturity.total_earned(mix, counted) / 1200
      }
  }

  // Whatever the clock has done since they were saved, none of them is from over a minute after the
  // completion. Such a reading is no better than a forecast.
  claim if result is some(completion) {
    every standing in completion.standings {
      every sample in (old records).counted(standing.sensor.name) {
        sample.time <= completion.at + 60
      }
    }
  }

  // Whatever its mix, a girder is never called cool on a reading that's over an hour old.
  claim if result is some(completion) and conditions.max_temperature is some(most) {
    every sensor in girder.required_sensors() {
      (old records).counted(sensor.name).last() is some(latest)
        and latest.temperatures.warmest <= most
        and completion.at - latest.time <= 3600
    }
  }

  var standings = List<Standing>()
  for sensor in girder.required_sensors() {
    history = records.counted_history(sensor.name)
    standing = Standing {
      sensor,
      maturity: maturity.maturity_of(mix, history),
      latest: history.last(),
    }

    if not conditions.are_met_by(mix, standing, now) { return none }
    standings.push(standing)
  }

  Completion { mix, at: now, standings, caveats: girder.caveats(records.timeline), records }
}

pub spec fn justifies(history: [Sample], conditions: Conditions, mix: Mix, now: UnixTime) -> Bool {
  latest = history.last() else return false
  degree_minutes = DegreeMinutes.of(maturity.total_earned(mix, history) / 1200) else return false
  is_strong = mix.strength_at(degree_minutes) >= conditions.min_strength
  is_cool = if conditions.max_temperature is some(most) {
    latest.temperatures.warmest <= most and now <= latest.time + 60 * min(mix.max_gap, 60)
  } else {
    true
  }

  is_strong and is_cool and latest.time <= now + 60
}
