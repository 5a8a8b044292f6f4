// Every sensor's readings, which are kept on disk, and a tally of each sensor's, which is kept in
// memory. Only this module can edit them, so they always change together.
part proofs/histories

import server/store
import ./maturity { Credit, History, Sample, Temperatures }
import ./mixes { Mix }
import ./rejection { Rejection }
import ./units { Celsius, Name, UnixTime }

// A call completes with its sensors' whole histories, so they have to fit in memory.
const max_samples_per_sensor = 100_000

pub data Reading { time: UnixTime, celsius: Celsius }

pub data Tally {
  credit: Credit,
  sample_count: Size,
  latest: Sample,
  trend_start: Sample,  // the earliest sample that's within `trend_seconds` of the latest
}

// The keys begin with the girder's name and the sensor's.
pub type Histories {
  samples: store.Table<(Name, Name, UnixTime), Temperatures, store.OnDisk> = store.Table(),
  tallies: store.Table<(Name, Name), Tally> = store.Table(),
}

pub Histories is store.Tables

pub fn Histories.new() -> Histories { Histories {} }

// Returns none if the sensor has no readings yet.
pub fn Histories.tally(self, girder: Name, sensor: Name) -> Tally? {
  @tallies.get((girder, sensor))
}

pub fn Histories.sample_count(self, girder: Name) -> Int {
  @tallies.all().under(girder).values().sum(tally => tally.sample_count)
}

pub fn Histories.history(self, girder: Name, sensor: Name) -> History {
  // It has all that's saved for the sensor, and nothing else.
  claim every sample in result {
    @samples.row((girder, sensor, sample.time)) == sample.temperatures
  }

  claim every time: UnixTime {
    if @samples.row((girder, sensor, time)) is some(temperatures) {
      result.has(Sample { time, temperatures })
    }
  }

  claim result == @saved(girder, sensor)

  // A list of the rows would hold both names for each, and take several times the memory.
  var samples = List<Sample>()
  for row in @samples.all().under((girder, sensor)) {
    invariant every sample in samples {
      @saved_at(girder, sensor, sample.time) == sample.temperatures
    }

    invariant every time: UnixTime {
      if @saved_at(girder, sensor, time) is some(temperatures) {
        samples.has(Sample { time, temperatures }) or _rest.rows_left().has((girder, sensor, time))
      }
    }

    samples.push(Sample { time: row.key().2, temperatures: row.value() })
  }

  history: History = samples
  proof histories_with_the_same_samples_are_equal(history, @saved(girder, sensor))
  history
}

// Takes a reading wherever it falls in the history, without reading the rest of that.
pub fn Histories.record(edit self, girder: Name, sensor: Name, mix: Mix, reading: Reading) {
  // The reading is merged with what's saved for its second, and no other second changes.
  spec at = (girder, sensor, reading.time)
  claim if succeeds {
    @samples.row(at) == maturity.merge(old @samples.row(at), reading.celsius)
  }

  claim @samples.differs_only_at(old @samples, at)

  // The sensor's tally still equals a recount, and no other sensor is affected.
  claim if succeeds and (old self).matches_recount(girder, sensor, mix) {
    @matches_recount(girder, sensor, mix)
  }

  claim every other: (Name, Name) {
    if other != (girder, sensor) { @agrees_on(old self, other.0, other.1) }
  }

  // It adds one sample at most. Only a new second can be refused, and only at the limit.
  claim @saved(girder, sensor).size <= (old self).saved(girder, sensor).size + 1
  claim if (old self).matches_recount(girder, sensor, mix) {
    fails == (old @samples.row(at) is none and (old self).saved(girder, sensor).size >= 100_000)
  }

  spec before = self
  spec earlier = @saved_between(girder, sensor, 0, reading.time)
  spec later = @saved_between(girder, sensor, reading.time + 1, end_of_time)
  proof @divides_at(girder, sensor, reading.time)

  key = (girder, sensor, reading.time)
  known = @samples.get(key)
  sample = Sample { time: reading.time, temperatures: maturity.merge(known, reading.celsius) }
  if known == sample.temperatures { return }

  previous = @sample_before(girder, sensor, reading.time)
  next = @sample_after(girder, sensor, reading.time)
  var tally = @tally(girder, sensor)
    else Tally { credit: 0, sample_count: 0, latest: sample, trend_start: sample }
  var change = maturity.credit_added(mix, previous, sample, next)
  if known is some(temperatures) {
    change -= maturity.credit_added(mix, previous, Sample { ..sample, temperatures }, next)
  } else {
    if tally.sample_count >= max_samples_per_sensor { fail Rejection.too_many_readings }
    tally.sample_count += 1
  }

  tally.credit += change
  @samples.put(key, sample.temperatures)
  if next is none { tally.latest = sample }

  since = max(tally.latest.time - trend_seconds(mix), 0)
  tally.trend_start = first_sample(@samples.all().from((girder, sensor, since)))
    else panic("the latest sample is in that range")
  @tallies.put((girder, sensor), tally)

  // Both the new sample and any that it replaces lie between the same earlier and later ones.
  proof {
    @only_one_second_changed(before, girder, sensor, reading.time)
    @divides_at(girder, sensor, reading.time)
    maturity.credit_added_is_exact(mix, earlier, sample, later)
    if known is some(temperatures) {
      maturity.credit_added_is_exact(mix, earlier, Sample { ..sample, temperatures }, later)
    }
  }
}

fn Histories.sample_before(self, girder: Name, sensor: Name, time: UnixTime) -> Sample? {
  claim result == @saved_between(girder, sensor, 0, time).last()

  proof keys_go_by_time(girder, sensor, time)
  found =
    first_sample(@samples.all().under((girder, sensor)).before((girder, sensor, time)).reversed())
  prove if found is some(sample) {
    sample.time < time and @saved_at(girder, sensor, sample.time) == sample.temperatures
  }

  prove every other: UnixTime {
    if (found?.time else -1) < other < time { @saved_at(girder, sensor, other) is none }
  }

  found
}

fn Histories.sample_after(self, girder: Name, sensor: Name, time: UnixTime) -> Sample? {
  claim result == @saved_between(girder, sensor, time + 1, end_of_time).first()

  proof keys_go_by_time(girder, sensor, time)
  found = first_sample(@samples.all().under((girder, sensor)).after((girder, sensor, time)))
  prove if found is some(sample) {
    sample.time > time and @saved_at(girder, sensor, sample.time) == sample.temperatures
  }

  prove every other: UnixTime {
    if time < other < (found?.time else end_of_time) { @saved_at(girder, sensor, other) is none }
  }

  found
}

// An hour, unless the mix allows readings to be further apart than that.
fn trend_seconds(mix: Mix) -> Int { max(60, mix.max_gap) * 60 }

type Key = (Name, Name, UnixTime)
type Walk = store.Iter<Key, Temperatures, store.OnDisk>

fn first_sample(take walk: Walk) -> Sample? {
  proved require not walk.has_started and walk.plan.is_exact and not walk.plan.is_limited
  proved require identical(walk.rows_left(), walk.plan.rows)

  // It's the row that the walk reaches before any other.
  spec plan = (old walk).plan
  claim if result is none {
    every key: Key { not plan.rows.has(key) }
  }

  claim if result is some(sample) {
    any key: Key {
      key.2 == sample.time and plan.rows.get(key) == sample.temperatures and every other: Key {
        if plan.rows.has(other) { not plan.has_before(other, key) }
      }
    }
  }

  row = try walk.next()
  Sample { time: row.key().2, temperatures: row.value() }
}

// ## What's saved, for claims

const end_of_time = 253_402_300_800  // later than any UnixTime

pub spec fn Histories.saved_at(self, girder: Name, sensor: Name, time: UnixTime) -> Temperatures? {
  @samples.row((girder, sensor, time))
}

// A sample for each second that the sensor has a reading for, in order.
pub spec fn Histories.saved(self, girder: Name, sensor: Name) -> [Sample] {
  @saved_between(girder, sensor, 0, end_of_time)
}

// What's saved for a second once these readings have arrived, if `known` was saved before them.
pub spec fn merged(known: Temperatures?, readings: [Reading], time: UnixTime) -> Temperatures? {
  // It's the coldest and the warmest of them all.
  claim (result is none) == (known is none and every reading in readings { reading.time != time })
  claim if result is some(saved) {
    (if known is some(was) {
      saved.coldest <= was.coldest and saved.warmest >= was.warmest
    })
      and every reading in readings {
        if reading.time == time { saved.coldest <= reading.celsius <= saved.warmest }
      }
  }

  claim if result is some(saved) {
    (known?.coldest == saved.coldest or readings.has(Reading { time, celsius: saved.coldest }))
      and (known?.warmest == saved.warmest
        or readings.has(Reading { time, celsius: saved.warmest }))
  }

  last = readings.last() else return known
  earlier = merged(known, readings[..readings.size - 1], time)
  if last.time == time { maturity.merge(earlier, last.celsius) } else { earlier }
}

// Whether the sensor's tally is what its saved samples come to, when they're counted from scratch.
pub spec fn Histories.matches_recount(self, girder: Name, sensor: Name, mix: Mix) -> Bool {
  saved = @saved(girder, sensor)
  tally = @tally(girder, sensor) else return saved.is_empty()
  tally.credit == maturity.total_earned(mix, saved)
    and tally.sample_count == saved.size
    and saved.last() == tally.latest
}

// Whether every second that was saved still is, with temperatures at least as cold and as warm.
pub spec fn Histories.has_kept_all_of(self, before: Histories) -> Bool {
  every key: Key {
    if before.samples.row(key) is some(was) {
      @samples.row(key) is some(kept)
        and kept.coldest <= was.coldest
        and kept.warmest >= was.warmest
    }
  }
}

pub spec fn Histories.agrees_on(self, other: Histories, girder: Name, sensor: Name) -> Bool {
  @saved(girder, sensor) == other.saved(girder, sensor)
    and @tally(girder, sensor) == other.tally(girder, sensor)
}

spec fn Histories.saved_between(
  self,
  girder: Name,
  sensor: Name,
  start: Int,
  end: Int,
) -> [Sample] {
  decreases end - start
  claim every sample in result {
    start <= sample.time < end and @saved_at(girder, sensor, sample.time) == sample.temperatures
  }

  claim every time: UnixTime {
    if start <= time < end and @saved_at(girder, sensor, time) is some(temperatures) {
      result.has(Sample { time, temperatures })
    }
  }

  claim every later in 0..result.size {
    every earlier in 0..later { result[earlier].time < result[later].time }
  }

  if end <= start { return [] }
  earlier = @saved_between(girder, sensor, start, end - 1)
  time = UnixTime.of(end - 1) else return earlier
  temperatures = @saved_at(girder, sensor, time) else return earlier
  earlier + [Sample { time, temperatures }]
}
