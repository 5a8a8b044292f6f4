// Updates the tallies a reading at a time, going by each one's neighbors.
part of histories

fn Histories.record_one_at_a_time(
  edit self,
  girder: Name,
  timeline: Timeline,
  sensor: Name,
  mix: Mix,
  readings: [Reading],
) {
  for done, reading in readings {
    invariant @has_merged(old self, girder, sensor, readings[..done])
    invariant identical(@amendments, old @amendments)
    invariant @has_left_others_alone(old self, girder)
    invariant @saved(girder, sensor).size <= (old self).saved(girder, sensor).size + done
    invariant if (old self).has_right_tallies(girder, timeline, mix) {
      @has_right_tallies(girder, timeline, mix)
    }

    @record(girder, timeline, sensor, mix, reading)
  }
}

// Takes a reading wherever it falls in the history, without reading the rest of that.
pub fn Histories.record(
  edit self,
  girder: Name,
  timeline: Timeline,
  sensor: Name,
  mix: Mix,
  reading: Reading,
) {
  // The reading is merged with what's saved for its second, and no other second changes.
  spec at = (girder, sensor, reading.time)
  claim if succeeds {
    @samples.row(at) == maturity.merge(old @samples.row(at), reading.celsius)
  }

  claim @samples.differs_only_at(old @samples, at)
  claim identical(@amendments, old @amendments)

  // The girder's tallies are still right, and no other girder is affected.
  claim if succeeds and (old self).has_right_tallies(girder, timeline, mix) {
    @has_right_tallies(girder, timeline, mix)
  }

  claim @has_left_others_alone(old self, girder)

  // It adds one sample at most. Only a new second can be refused, and only at the limit.
  claim @saved(girder, sensor).size <= (old self).saved(girder, sensor).size + 1
  claim if (old self).has_right_tallies(girder, timeline, mix) {
    fails == (old @samples.row(at) is none and (old self).saved(girder, sensor).size >= 100_000)
  }

  spec before = self
  replaced = @put_reading(girder, sensor, reading)
  sample = Sample { time: reading.time, temperatures: maturity.merge(replaced, reading.celsius) }
  proof @only_one_second_changed(before, girder, timeline, sensor, reading.time)
  proof @counted_before_saving_is_exact(before, girder, timeline, sensor, reading.time)
  if replaced != sample.temperatures {
    @count_new_sample(girder, timeline, sensor, mix, sample, replaced)
  }
}

// Updates the tallies for a sample of this sensor's that has just been saved in place of
// `replaced`.
fn Histories.count_new_sample(
  edit self,
  girder: Name,
  timeline: Timeline,
  sensor: Name,
  mix: Mix,
  sample: Sample,
  replaced: Temperatures?,
) {
  proved require @saved_at(girder, sensor, sample.time) == sample.temperatures
  claim @has_saved_nothing_since(old self) and @has_left_others_alone(old self, girder)

  // Only the sensors that count the sample change, and each tally that was right still is.
  claim every name: Name {
    spec tally = (old self).tally(girder, name)
    spec had = (old self).counted_before_saving(girder, timeline, name, sample.time, replaced)
    if timeline.source(name, sample.time) != sensor {
      @tally(girder, name) == tally
    } else if tally.sums_up(mix, had) {
      @tally(girder, name).sums_up(mix, (old self).counted(girder, timeline, name))
    }
  }

  counting = timeline.counting(sensor, sample.time)
  for name in counting {
    invariant @has_saved_nothing_since(old self) and @has_left_others_alone(old self, girder)
    invariant every other: Name {
      spec tally = (old self).tally(girder, other)
      spec had = (old self).counted_before_saving(girder, timeline, other, sample.time, replaced)
      if _rest.has(other) or not counting.has(other) {
        @tally(girder, other) == tally
      } else if tally.sums_up(mix, had) {
        @tally(girder, other).sums_up(mix, (old self).counted(girder, timeline, other))
      }
    }

    @tallies.put((girder, name), @tally_with(girder, timeline, name, mix, sample, replaced))
  }
}

// A sensor's tally, once it counts a sample that has just been saved in place of `replaced`.
fn Histories.tally_with(
  self,
  girder: Name,
  timeline: Timeline,
  sensor: Name,
  mix: Mix,
  sample: Sample,
  replaced: Temperatures?,
) -> Tally {
  proved require @counted_at(girder, timeline, sensor, sample.time) == sample.temperatures
  claim result.room_taken == @tally(girder, sensor).room_taken
  spec had = @counted_before_saving(girder, timeline, sensor, sample.time, replaced)
  claim if @tally(girder, sensor).sums_up(mix, had) {
    result.sums_up(mix, @counted(girder, timeline, sensor))
  }

  spec earlier = @between(:counted(timeline), girder, sensor, 0, sample.time)
  spec later = @between(:counted(timeline), girder, sensor, sample.time + 1, end_of_time)

  // Both the new sample and any that it replaces lie between the same earlier and later ones.
  proof {
    @divides_at(:counted(timeline), girder, sensor, sample.time)
    maturity.credit_added_is_exact(mix, earlier, sample, later)
    if replaced is some(temperatures) {
      maturity.credit_added_is_exact(mix, earlier, Sample { ..sample, temperatures }, later)
    }
  }

  tally = @tally(girder, sensor)
  previous = @last_counted(girder, timeline, sensor, sample.time - 1)
  next = @first_counted(girder, timeline, sensor, sample.time + 1)
  var change = maturity.credit_added(mix, previous, sample, next)
  if replaced is some(temperatures) {
    change -= maturity.credit_added(mix, previous, Sample { ..sample, temperatures }, next)
  }

  latest = if next is none { sample } else { tally.latest else panic("it has counted `next`") }
  Tally {
    ..tally,
    credit: tally.credit + change,
    latest,
    trend_start: @trend_start(girder, timeline, sensor, mix, latest),
  }
}
