// Decides whether a girder is ready. A Completion can only be made here, from whole histories, so
// neither a forecast nor a running total can complete a call.
import ./girders { Girder, Standing }
import ./maturity { History, Sample }
import ./mixes { Mix }
import ./units { Celsius, DegreeMinutes, Strength, UnixTime }

// How far ahead of the server's clock a sensor's may be.
const max_seconds_ahead = 60

// What a call waits for. Every required sensor has to meet all of it at the same time. There's
// always a strength, since fresh concrete is cool too.
pub data Conditions { min_strength: Strength, max_temperature: Celsius? = none }

// Once a sensor has been quiet for longer than a gap may be, its latest reading says nothing of
// now.
pub fn is_silent(mix: Mix, latest: Sample, now: UnixTime) -> Bool {
  now - latest.time > mix.max_gap * 60
}

// A reading with such a date is only a forecast. It's rejected when it arrives, but a saved one can
// become so if the clock is set back.
pub fn is_in_the_future(time: UnixTime, now: UnixTime) -> Bool { time > now + max_seconds_ahead }

pub fn Conditions.are_met(self, mix: Mix, standings: [Standing], now: UnixTime) -> Bool {
  standings.all(standing => not standing.sensor.is_required or @are_met_by(mix, standing, now))
}

pub fn Conditions.are_met_by(self, mix: Mix, standing: Standing, now: UnixTime) -> Bool {
  latest = standing.latest else return false
  if is_in_the_future(latest.time, now) { return false }
  if mix.strength_at(standing.maturity) < @min_strength { return false }
  most = @max_temperature else return true
  latest.temperatures.warmest <= most and not is_silent(mix, latest, now)
}

// One required sensor's readings, and what they come to.
pub type Evidence { pub readonly standing: Standing, pub readonly history: History }

pub type Completion {
  pub readonly mix: Mix,
  pub readonly at: UnixTime,
  pub readonly evidence: List<Evidence>,
}

// `histories` has one for each of the girder's required sensors, in their order.
pub fn complete(
  conditions: Conditions,
  mix: Mix,
  girder: Girder,
  take histories: List<History>,
  now: UnixTime,
) -> Completion? {
  require histories.size == girder.required_sensors().size

  // A call completes exactly when every required sensor's readings justify it.
  claim (result is not none)
    == every history in old histories { justifies(history, conditions, mix, now) }

  // It comes with those readings, and the totals that it reports are theirs.
  claim if result is some(completion) {
    completion.mix == mix
      and completion.at == now
      and completion.evidence.size == (old histories).size
      and every i, evidence in completion.evidence {
        evidence.history == (old histories)[i]
          and evidence.standing.sensor == girder.required_sensors()[i]
          and evidence.standing.maturity == maturity.total_earned(mix, evidence.history) / 1200
      }
  }

  // Whatever the clock has done since they were saved, none of them is from over a minute after the
  // completion. Such a reading is no better than a forecast.
  claim if result is some(completion) {
    every evidence in completion.evidence {
      every sample in evidence.history { sample.time <= completion.at + 60 }
    }
  }

  sensors = girder.required_sensors()
  var evidence = List<Evidence>()
  for i, history in take histories {
    standing = Standing {
      sensor: sensors[i],
      maturity: maturity.maturity_of(mix, history),
      latest: history.last(),
    }

    if not conditions.are_met_by(mix, standing, now) { return none }
    evidence.push(Evidence { standing, history })
  }

  Completion { mix, at: now, evidence }
}

pub spec fn justifies(history: [Sample], conditions: Conditions, mix: Mix, now: UnixTime) -> Bool {
  latest = history.last() else return false
  degree_minutes = DegreeMinutes.of(maturity.total_earned(mix, history) / 1200) else return false
  is_strong = mix.strength_at(degree_minutes) >= conditions.min_strength
  is_cool = if conditions.max_temperature is some(most) {
    latest.temperatures.warmest <= most and now <= latest.time + 60 * mix.max_gap
  } else {
    true
  }

  is_strong and is_cool and latest.time <= now + 60
}
