// Finds the counted sample that's nearest to a time, without reading the rest of a history.
part of histories

fn Histories.trend_start(
  self,
  girder: Name,
  timeline: Timeline,
  sensor: Name,
  mix: Mix,
  latest: Sample,
) -> Sample? {
  @first_counted(girder, timeline, sensor, max(latest.time - trend_seconds(mix), 0))
}

// An hour, unless the mix allows readings to be further apart than that.
fn trend_seconds(mix: Mix) -> Int { max(60, mix.max_gap) * 60 }

// The sensor's latest counted sample up to and including `end`.
fn Histories.last_counted(
  self,
  girder: Name,
  timeline: Timeline,
  sensor: Name,
  end: Int,
) -> Sample? {
  require -1 <= end < end_of_time
  claim result == @between(:counted(timeline), girder, sensor, 0, end + 1).last()

  var time = end
  while time >= 0 {
    invariant -1 <= time <= end
    invariant every other: UnixTime {
      if time < other <= end { @counted_at(girder, timeline, sensor, other) is none }
    }

    stretch = timeline.stretch_at(sensor, time)
    if stretch.source is some(source)
        and @last_saved(girder, source, time) is some(sample)
        and sample.time >= stretch.period.from {
      return sample
    }

    time = stretch.period.from - 1
  }

  none
}

// The sensor's earliest counted sample from `start` on.
fn Histories.first_counted(
  self,
  girder: Name,
  timeline: Timeline,
  sensor: Name,
  start: Int,
) -> Sample? {
  require 0 <= start <= end_of_time
  claim result == @between(:counted(timeline), girder, sensor, start, end_of_time).first()

  var time = start
  while time < end_of_time {
    invariant start <= time <= end_of_time
    invariant every other: UnixTime {
      if start <= other < time { @counted_at(girder, timeline, sensor, other) is none }
    }

    stretch = timeline.stretch_at(sensor, time)
    if stretch.source is some(source)
        and @first_saved(girder, source, time) is some(sample)
        and sample.time <= stretch.period.to {
      return sample
    }

    time = stretch.period.to + 1
  }

  none
}

fn Histories.last_saved(self, girder: Name, sensor: Name, end: UnixTime) -> Sample? {
  claim if result is some(sample) {
    sample.time <= end and @saved_at(girder, sensor, sample.time) == sample.temperatures
  }

  claim every time: UnixTime {
    if (result?.time else -1) < time <= end { @saved_at(girder, sensor, time) is none }
  }

  proof keys_go_by_time(girder, sensor, end)
  first_sample(@samples.all().under((girder, sensor)).through((girder, sensor, end)).reversed())
}

fn Histories.first_saved(self, girder: Name, sensor: Name, start: UnixTime) -> Sample? {
  claim if result is some(sample) {
    sample.time >= start and @saved_at(girder, sensor, sample.time) == sample.temperatures
  }

  claim every time: UnixTime {
    if start <= time < (result?.time else end_of_time) { @saved_at(girder, sensor, time) is none }
  }

  proof keys_go_by_time(girder, sensor, start)
  first_sample(@samples.all().under((girder, sensor)).from((girder, sensor, start)))
}

fn first_sample(take walk: Walk) -> Sample? {
  proved require not walk.has_started and walk.plan.is_exact and not walk.plan.is_limited
  proved require identical(walk.rows_left(), walk.plan.rows)

  // It's the row that the walk reaches before any other.
  spec plan = (old walk).plan
  claim if result is none {
    every key: Key { not plan.rows.has(key) }
  }

  claim if result is some(sample) {
    any key: Key {
      key.2 == sample.time and plan.rows.get(key) == sample.temperatures and every other: Key {
        if plan.rows.has(other) { not plan.has_before(other, key) }
      }
    }
  }

  row = try walk.next()
  Sample { time: row.key().2, temperatures: row.value() }
}
