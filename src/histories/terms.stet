// The terms that claims use for what's saved and what counts. None of this runs.
part of histories

// ## What's saved and what counts

pub spec fn Histories.saved_at(self, girder: Name, sensor: Name, time: UnixTime) -> Temperatures? {
  @samples.row((girder, sensor, time))
}

// A sample for each second that the sensor has a reading for, in order.
pub spec fn Histories.saved(self, girder: Name, sensor: Name) -> [Sample] {
  @between(:saved, girder, sensor, 0, end_of_time)
}

pub spec fn Histories.counted_at(
  self,
  girder: Name,
  timeline: Timeline,
  sensor: Name,
  time: UnixTime,
) -> Temperatures? {
  @saved_at(girder, try timeline.source(sensor, time), time)
}

// A sample for each second that has a reading which counts for the sensor, in order.
pub spec fn Histories.counted(self, girder: Name, timeline: Timeline, sensor: Name) -> [Sample] {
  @between(:counted(timeline), girder, sensor, 0, end_of_time)
}

// A history can be seen as all that a sensor has saved, or as what counts for it.
type View = saved | counted(Timeline)

spec fn Histories.at(
  self,
  view: View,
  girder: Name,
  sensor: Name,
  time: UnixTime,
) -> Temperatures? {
  match view {
    :saved => @saved_at(girder, sensor, time)
    :counted(timeline) => @counted_at(girder, timeline, sensor, time)
  }
}

// The samples from `start` up to but not including `end`, in order.
spec fn Histories.between(
  self,
  view: View,
  girder: Name,
  sensor: Name,
  start: Int,
  end: Int,
) -> [Sample] {
  decreases end - start
  claim every sample in result {
    start <= sample.time < end and @at(view, girder, sensor, sample.time) == sample.temperatures
  }

  claim every time: UnixTime {
    if start <= time < end and @at(view, girder, sensor, time) is some(temperatures) {
      result.has(Sample { time, temperatures })
    }
  }

  claim every later in 0..result.size {
    every earlier in 0..later { result[earlier].time < result[later].time }
  }

  if end <= start { return [] }
  earlier = @between(view, girder, sensor, start, end - 1)
  time = UnixTime.of(end - 1) else return earlier
  temperatures = @at(view, girder, sensor, time) else return earlier
  earlier + [Sample { time, temperatures }]
}

// Whether these are the only sensors of the girder's that have a reading or a struck span.
pub spec fn Histories.has_only_sensors(
  self,
  girder: Name,
  timeline: Timeline,
  sensors: [Name],
) -> Bool {
  every sensor: Name {
    every time: UnixTime {
      sensors.has(sensor)
        or (@saved_at(girder, sensor, time) is none
          and timeline.strikes.status(sensor, time) is :own)
    }
  }
}

// Whether no row is this girder's.
pub spec fn Histories.has_nothing_for(self, girder: Name) -> Bool {
  @amendments.row(girder) is none and every sensor: Name {
    @tallies.row((girder, sensor)) is none
      and every time: UnixTime { @saved_at(girder, sensor, time) is none }
  }
}

// Whether these are all that's saved for the sensor in those periods, and nothing else.
pub spec fn Histories.are_samples_in(
  self,
  samples: [Sample],
  girder: Name,
  sensor: Name,
  periods: [Period],
) -> Bool {
  every sample: Sample {
    samples.has(sample)
      == (@saved_at(girder, sensor, sample.time) == sample.temperatures
        and any period in periods { period.has(sample.time) })
  }
}

// Whether these are just those of the sensor's saved samples that a completion lists.
pub spec fn Histories.is_listed(
  self,
  samples: [Sample],
  girder: Name,
  timeline: Timeline,
  required: [Name],
  sensor: Name,
) -> Bool {
  every sample: Sample {
    samples.has(sample)
      == (@saved_at(girder, sensor, sample.time) == sample.temperatures
        and timeline.lists(required, sensor, sample.time))
  }
}

pub spec fn Histories.is_listed_in(
  self,
  records: Records,
  girder: Name,
  required: [Name],
  sensor: Name,
) -> Bool {
  records.listed.get(sensor) is some(history)
    and @is_listed(history, girder, records.timeline, required, sensor)
}

// ## Whether the tallies are right

// Whether each of the girder's tallies is what its sensor's samples come to from scratch.
pub spec fn Histories.has_right_tallies(self, girder: Name, timeline: Timeline, mix: Mix) -> Bool {
  @has_right_tallies_except(girder, timeline, mix, [])
}

// The `stale` sensors may have samples that are yet to be counted.
spec fn Histories.has_right_tallies_except(
  self,
  girder: Name,
  timeline: Timeline,
  mix: Mix,
  stale: [Name],
) -> Bool {
  every sensor: Name {
    spec tally = @tally(girder, sensor)
    (stale.has(sensor) or tally.sums_up(mix, @counted(girder, timeline, sensor)))
      and tally.room_taken == @saved(girder, sensor).size
  }
}

// ## What a change has done

// What's saved for a second once these readings have arrived, if `known` was saved before them.
pub spec fn merged(known: Temperatures?, readings: [Reading], time: UnixTime) -> Temperatures? {
  // It's the coldest and the warmest of them all.
  claim (result is none) == (known is none and every reading in readings { reading.time != time })
  claim if result is some(saved) {
    (if known is some(was) {
      saved.coldest <= was.coldest and saved.warmest >= was.warmest
    })
      and every reading in readings {
        if reading.time == time { saved.coldest <= reading.celsius <= saved.warmest }
      }
  }

  claim if result is some(saved) {
    (known?.coldest == saved.coldest or readings.has(Reading { time, celsius: saved.coldest }))
      and (known?.warmest == saved.warmest
        or readings.has(Reading { time, celsius: saved.warmest }))
  }

  last = readings.last() else return known
  earlier = merged(known, readings[..readings.size - 1], time)
  if last.time == time { maturity.merge(earlier, last.celsius) } else { earlier }
}

// Whether these readings of the sensor's are all that has been saved since `before`.
pub spec fn Histories.has_merged(
  self,
  before: Histories,
  girder: Name,
  sensor: Name,
  readings: [Reading],
) -> Bool {
  every key: Key {
    spec was = before.saved_at(key.0, key.1, key.2)
    @saved_at(key.0, key.1, key.2)
      == if key.0 == girder and key.1 == sensor { merged(was, readings, key.2) } else { was }
  }
}

// Whether every second that was saved still is, with temperatures at least as cold and as warm.
pub spec fn Histories.has_kept_all_of(self, before: Histories) -> Bool {
  every key: Key {
    if before.samples.row(key) is some(was) {
      @samples.row(key) is some(kept)
        and kept.coldest <= was.coldest
        and kept.warmest >= was.warmest
    }
  }
}

// Whether every row that has changed since `before` is this girder's.
pub spec fn Histories.has_left_others_alone(self, before: Histories, girder: Name) -> Bool {
  @amendments.differs_only_at(before.amendments, girder)
    and (every key: Key {
      key.0 == girder or @samples.row(key) == before.samples.row(key)
    })
    and every key: (Name, Name) {
      key.0 == girder or @tallies.row(key) == before.tallies.row(key)
    }
}

// Whether the samples, the room that they take and the amendments are all as they were `before`.
spec fn Histories.has_saved_nothing_since(self, before: Histories) -> Bool {
  identical(@samples, before.samples)
    and identical(@amendments, before.amendments)
    and every key: (Name, Name) {
      @tally(key.0, key.1).room_taken == before.tally(key.0, key.1).room_taken
    }
}

// The sensor's counted samples as they were before the one for `time` was saved in place of
// `replaced`.
spec fn Histories.counted_before_saving(
  self,
  girder: Name,
  timeline: Timeline,
  sensor: Name,
  time: UnixTime,
  replaced: Temperatures?,
) -> [Sample] {
  earlier = @between(:counted(timeline), girder, sensor, 0, time)
  later = @between(:counted(timeline), girder, sensor, time + 1, end_of_time)
  temperatures = replaced else return earlier + later
  earlier + [Sample { time, temperatures }] + later
}
