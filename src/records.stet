// Sorts a girder's saved readings into those that count for a sensor and those that are struck.
import ./maturity { History, Sample }
import ./strikes { Period }
import ./timelines { Timeline }
import ./units { Name, UnixTime }

// A girder's timeline, and the saved samples that a completion lists. Each is held once, however
// many sensors borrow it.
pub data Records { timeline: Timeline, listed: Map<Name, History> }

// Counted samples that follow one another, and are all `source`'s own.
pub data Run { source: Name, samples: [Sample] }

// What counts for the sensor, in order. It and its spares have to be in `listed`.
pub fn Records.runs(self, sensor: Name) -> List<Run> {
  from self

  claim every sample: Sample {
    (any run in result { run.samples.has(sample) }) == @counts(sensor, sample)
  }

  claim every run in result {
    every sample in run.samples { @timeline.source(sensor, sample.time) == run.source }
  }

  var runs = List<Run>(), time = 0
  while time <= strikes.onward {
    invariant every sample: Sample {
      (any run in runs { run.samples.has(sample) })
        == (sample.time < time and @counts(sensor, sample))
    }

    stretch = @timeline.stretch_at(sensor, time)
    if stretch.source is some(source) {
      period = Period { ..stretch.period, from: time }
      runs.push(Run { source, samples: @listed_in(source, period) })
    }

    time = stretch.period.to + 1
  }

  runs
}

pub fn Records.counted_history(self, sensor: Name) -> History {
  claim result == @counted(sensor)

  runs = @runs(sensor)
  var samples = List<Sample>()
  for done, run in runs {
    invariant every sample: Sample {
      samples.has(sample) == any earlier in runs[..done] { earlier.samples.has(sample) }
    }

    samples.extend(run.samples)
  }

  history: History = samples
  proof maturity.histories_with_the_same_samples_are_equal(history, @counted(sensor))
  history
}

// The sensor's own listed samples in that period, struck or not. None is from before the cast.
pub fn Records.listed_in(self, sensor: Name, period: Period) -> [Sample] {
  from self

  claim every sample: Sample {
    result.has(sample)
      == (period.has(sample.time)
        and sample.time >= @timeline.cast_at
        and @listed.get(sensor) is some(history)
        and history.has(sample))
  }

  history = @listed.get(sensor) else panic("the sensor's history was fetched")
  from = max(period.from, @timeline.cast_at)
  if period.to < from { return [] }
  start = history.partition_point(sample => sample.time < from)
  end = history.partition_point(sample => sample.time <= period.to)
  history[start..end]
}

// ## For claims

pub spec fn Records.counts(self, sensor: Name, sample: Sample) -> Bool {
  source = @timeline.source(sensor, sample.time) else return false
  @listed.get(source) is some(history) and history.has(sample)
}

// The samples that count for the sensor, in order.
pub spec fn Records.counted(self, sensor: Name) -> [Sample] {
  @counted_before(sensor, strikes.onward + 1)
}

spec fn Records.counted_before(self, sensor: Name, end: Int) -> [Sample] {
  decreases end
  claim every sample: Sample {
    result.has(sample) == (sample.time < end and @counts(sensor, sample))
  }

  claim every i in 1..result.size { result[i - 1].time < result[i].time }

  if end <= 0 { return [] }
  earlier = @counted_before(sensor, end - 1)
  source = @timeline.source(sensor, end - 1) else return earlier
  history = @listed.get(source) else return earlier
  last = history.first_where(sample => sample.time == end - 1) else return earlier
  earlier + [last]
}
