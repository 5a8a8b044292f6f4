// Saves and reads the samples on disk, whether or not they count.
part of histories

// A call completes with its sensors' whole histories, so they have to fit in memory.
const max_samples_per_sensor = 100_000

const end_of_time = strikes.onward + 1  // later than any UnixTime

type Key = (Name, Name, UnixTime)
type Walk = store.Iter<Key, Temperatures, store.OnDisk>

// Saves a reading without counting it, and returns what was known of its second.
fn Histories.put_reading(edit self, girder: Name, sensor: Name, reading: Reading) -> Temperatures? {
  spec at = (girder, sensor, reading.time)
  spec was = old @samples.row(at)
  claim if succeeds {
    result == was and @samples.row(at) == maturity.merge(was, reading.celsius)
  }

  claim @samples.differs_only_at(old @samples, at) and identical(@amendments, old @amendments)
  claim if fails { identical(self, old self) }

  // Only a new second takes room.
  spec tally = (old self).tally(girder, sensor)
  claim fails == (was is none and tally.room_taken >= 100_000)
  claim @tallies.differs_only_at(old @tallies, (girder, sensor))
  claim if succeeds {
    @tally(girder, sensor).room_taken == tally.room_taken + (if was is none { 1 } else { 0 })
      and @tally(girder, sensor).credit == tally.credit
      and @tally(girder, sensor).latest == tally.latest
  }

  key = (girder, sensor, reading.time)
  known = @samples.get(key)
  temperatures = maturity.merge(known, reading.celsius)
  if known == temperatures { return known }
  if known is none {
    own = @tally(girder, sensor)
    if own.room_taken >= max_samples_per_sensor { fail Rejection.too_many_readings }
    @tallies.put((girder, sensor), Tally { ..own, room_taken: own.room_taken + 1 })
  }

  @samples.put(key, temperatures)
  known
}

// How many `samples_in` would return, without reading the rows.
pub fn Histories.count_samples_in(self, girder: Name, sensor: Name, periods: [Period]) -> Int {
  periods.sum(period => @rows_in(girder, sensor, period).count())
}

// The periods have to be in order, and not overlap.
pub fn Histories.samples_in(self, girder: Name, sensor: Name, periods: [Period]) -> History {
  claim @are_samples_in(result, girder, sensor, periods)

  // A list of the rows would hold both names for each, and take several times the memory.
  var samples = List<Sample>()
  for period in periods {
    spec before = samples
    for row in @rows_in(girder, sensor, period) {
      invariant every sample: Sample {
        samples.has(sample)
          == (before.has(sample)
            or (@saved_at(girder, sensor, sample.time) == sample.temperatures
              and period.has(sample.time)
              and not _rest.rows_left().has((girder, sensor, sample.time))))
      }

      samples.push(Sample { time: row.key().2, temperatures: row.value() })
    }
  }

  samples
}

inline fn Histories.rows_in(self, girder: Name, sensor: Name, period: Period) -> Walk {
  from self

  proof keys_go_by_time(girder, sensor, period.from)
  proof keys_go_by_time(girder, sensor, period.to)
  rows = @samples.all().under((girder, sensor))
  rows.from((girder, sensor, period.from)).through((girder, sensor, period.to))
}
