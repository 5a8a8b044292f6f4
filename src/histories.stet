// Every sensor's readings, which are kept on disk, and a tally of each sensor's, which is kept in
// memory. Only this module can edit them, so they always change together.
import server/store
import ./maturity { Credit, History, Sample, Temperatures }
import ./mixes { Mix }
import ./rejection { Rejection }
import ./units { Celsius, Name, UnixTime }

// A call completes with its sensors' whole histories, so they have to fit in memory.
const max_samples_per_sensor = 100_000

pub data Reading { time: UnixTime, celsius: Celsius }

pub data Tally {
  credit: Credit,
  sample_count: Size,
  latest: Sample,
  trend_start: Sample,  // the earliest sample that's within `trend_seconds` of the latest
}

// The keys begin with the girder's name and the sensor's.
pub type Histories {
  samples: store.Table<(Name, Name, UnixTime), Temperatures, store.OnDisk> = store.Table(),
  tallies: store.Table<(Name, Name), Tally> = store.Table(),
}

pub Histories is store.Tables

pub fn Histories.new() -> Histories { Histories {} }

// Returns none if the sensor has no readings yet.
pub fn Histories.tally(self, girder: Name, sensor: Name) -> Tally? {
  @tallies.get((girder, sensor))
}

pub fn Histories.sample_count(self, girder: Name) -> Int {
  @tallies.all().under(girder).values().sum(tally => tally.sample_count)
}

pub fn Histories.history(self, girder: Name, sensor: Name) -> History {
  // It has all that's saved for the sensor, and nothing else.
  claim every sample in result {
    @samples.row((girder, sensor, sample.time)) == sample.temperatures
  }

  claim every time: UnixTime {
    if @samples.row((girder, sensor, time)) is some(temperatures) {
      result.has(Sample { time, temperatures })
    }
  }

  rows = @samples.all().under((girder, sensor)).to_list()
  rows.map(((key, temperatures)) => Sample { time: key.2, temperatures })
}

// Takes a reading wherever it falls in the history, without reading the rest of that.
pub fn Histories.record(edit self, girder: Name, sensor: Name, mix: Mix, reading: Reading) {
  // The reading is merged with what's saved for its second, and no other second changes.
  spec at = (girder, sensor, reading.time)
  claim if succeeds {
    @samples.row(at) == maturity.merge(old @samples.row(at), reading.celsius)
  }

  claim @samples.differs_only_at(old @samples, at)

  key = (girder, sensor, reading.time)
  known = @samples.get(key)
  sample = Sample { time: reading.time, temperatures: maturity.merge(known, reading.celsius) }
  if known == sample.temperatures { return }

  previous = first_sample(@samples.all().under((girder, sensor)).before(key).reversed())
  next = first_sample(@samples.all().under((girder, sensor)).after(key))
  var tally = @tally(girder, sensor)
    else Tally { credit: 0, sample_count: 0, latest: sample, trend_start: sample }
  var change = maturity.credit_added(mix, previous, sample, next)
  if known is some(temperatures) {
    change -= maturity.credit_added(mix, previous, Sample { ..sample, temperatures }, next)
  } else {
    if tally.sample_count >= max_samples_per_sensor { fail Rejection.too_many_readings }
    tally.sample_count += 1
  }

  tally.credit += change
  @samples.put(key, sample.temperatures)
  if next is none { tally.latest = sample }

  since = max(tally.latest.time - trend_seconds(mix), 0)
  tally.trend_start = first_sample(@samples.all().from((girder, sensor, since)))
    else panic("the latest sample is in that range")
  @tallies.put((girder, sensor), tally)
}

// An hour, unless the mix allows readings to be further apart than that.
fn trend_seconds(mix: Mix) -> Int { max(60, mix.max_gap) * 60 }

type Walk = store.Iter<(Name, Name, UnixTime), Temperatures, store.OnDisk>

fn first_sample(take walk: Walk) -> Sample? {
  row = try walk.next()
  Sample { time: row.key().2, temperatures: row.value() }
}
