// Lemmas for histories.stet.
part of histories

// ## The order of keys

// Among one sensor's keys, a walk's bound divides the earlier times from the later.
proof fn keys_go_by_time(girder: Name, sensor: Name, time: UnixTime) {
  claim every key: Key {
    if key.0 == girder and key.1 == sensor {
      bound(girder, sensor, time).follows(key) == (key.2 < time)
        and bound(girder, sensor, time).covers(key) == (key.2 == time)
    }
  } by {
    text_keys_go_by_time(girder, sensor, time, key.2)
  }
}

// The prover finds this for plain texts, and gets stuck on Names.
proof fn text_keys_go_by_time(girder: Text, sensor: Text, time: UnixTime, other: UnixTime) {
  claim bound(girder, sensor, time).follows((girder, sensor, other)) == (other < time)
  claim bound(girder, sensor, time).covers((girder, sensor, other)) == (other == time)
}

spec fn bound(girder: Text, sensor: Text, time: UnixTime) -> store.Prefix<(Text, Text, UnixTime)> {
  (girder, sensor, time)
}

// ## Saved samples

proof fn Histories.same_rows_give_same_samples(
  self,
  other: Histories,
  view: View,
  girder: Name,
  sensor: Name,
  start: Int,
  end: Int,
) {
  require every time: UnixTime {
    if start <= time < end {
      @at(view, girder, sensor, time) == other.at(view, girder, sensor, time)
    }
  }

  claim @between(view, girder, sensor, start, end)
    == other.between(view, girder, sensor, start, end)
  decreases end - start

  if start < end {
    @same_rows_give_same_samples(other, view, girder, sensor, start, end - 1)
  }
}

proof fn Histories.only_one_second_changed(
  self,
  before: Histories,
  girder: Name,
  timeline: Timeline,
  sensor: Name,
  time: UnixTime,
) {
  require @samples.differs_only_at(before.samples, (girder, sensor, time))
  require @saved_at(girder, sensor, time) is not none

  spec known = before.saved_at(girder, sensor, time)

  claim @saved(girder, sensor).size
      == before.saved(girder, sensor).size + if known is none { 1 } else { 0 } by {
    @same_around(before, :saved, girder, sensor, time)
    @divides_at(:saved, girder, sensor, time)
  }

  claim every other: Name {
    if other != sensor { @saved(girder, other) == before.saved(girder, other) }
  } by {
    @same_rows_give_same_samples(before, :saved, girder, other, 0, end_of_time)
  }

  claim every other: Name {
    if timeline.source(other, time) != sensor or @saved_at(girder, sensor, time) == known {
      @counted(girder, timeline, other) == before.counted(girder, timeline, other)
    }
  } by {
    @same_rows_give_same_samples(before, :counted(timeline), girder, other, 0, end_of_time)
  }
}

// So a tally that was right only has to count that second again.
proof fn Histories.counted_before_saving_is_exact(
  self,
  before: Histories,
  girder: Name,
  timeline: Timeline,
  sensor: Name,
  time: UnixTime,
) {
  require @samples.differs_only_at(before.samples, (girder, sensor, time))

  spec replaced = before.saved_at(girder, sensor, time)
  claim every name: Name {
    if timeline.source(name, time) == sensor {
      @counted_before_saving(girder, timeline, name, time, replaced)
        == before.counted(girder, timeline, name)
    }
  } by {
    @same_around(before, :counted(timeline), girder, name, time)
    before.divides_at(:counted(timeline), girder, name, time)
  }
}

proof fn Histories.same_around(
  self,
  other: Histories,
  view: View,
  girder: Name,
  sensor: Name,
  time: UnixTime,
) {
  require every each: UnixTime {
    each == time or @at(view, girder, sensor, each) == other.at(view, girder, sensor, each)
  }

  claim @between(view, girder, sensor, 0, time) == other.between(view, girder, sensor, 0, time)
  claim @between(view, girder, sensor, time + 1, end_of_time)
    == other.between(view, girder, sensor, time + 1, end_of_time)

  @same_rows_give_same_samples(other, view, girder, sensor, 0, time)
  @same_rows_give_same_samples(other, view, girder, sensor, time + 1, end_of_time)
}

// A history is what's before a second, what's saved for that second, and what's after it.
proof fn Histories.divides_at(self, view: View, girder: Name, sensor: Name, time: UnixTime) {
  spec earlier = @between(view, girder, sensor, 0, time)
  spec later = @between(view, girder, sensor, time + 1, end_of_time)
  claim if @at(view, girder, sensor, time) is some(temperatures) {
    @between(view, girder, sensor, 0, end_of_time)
      == earlier + [Sample { time, temperatures }] + later
  } else {
    @between(view, girder, sensor, 0, end_of_time) == earlier + later
  }

  @periods_join(view, girder, sensor, 0, time + 1, end_of_time)
}

proof fn Histories.periods_join(
  self,
  view: View,
  girder: Name,
  sensor: Name,
  start: Int,
  middle: Int,
  end: Int,
) {
  require start <= middle <= end
  claim @between(view, girder, sensor, start, end)
    == @between(view, girder, sensor, start, middle) + @between(view, girder, sensor, middle, end)
  decreases end - middle

  if middle < end { @periods_join(view, girder, sensor, start, middle, end - 1) }
}

proof fn Histories.skips_empty_time(
  self,
  girder: Name,
  sensor: Name,
  start: Int,
  middle: Int,
  end: Int,
) {
  require start <= middle <= end
  require every time: UnixTime {
    if middle <= time < end { @saved_at(girder, sensor, time) is none }
  }

  claim @between(:saved, girder, sensor, start, end)
    == @between(:saved, girder, sensor, start, middle)
}

// While a sensor has one source, what it counts is what that one saved.
proof fn Histories.counts_one_source(
  self,
  girder: Name,
  timeline: Timeline,
  sensor: Name,
  period: Period,
) {
  spec source = timeline.source(sensor, period.from)
  spec earlier = @between(:counted(timeline), girder, sensor, 0, period.from)

  require every time: UnixTime {
    if period.has(time) { timeline.source(sensor, time) == source }
  }

  claim @between(:counted(timeline), girder, sensor, 0, period.to + 1)
    == if source is some(name) {
      earlier + @between(:saved, girder, name, period.from, period.to + 1)
    } else {
      earlier
    }

  @periods_join(:counted(timeline), girder, sensor, 0, period.from, period.to + 1)
  if source is some(name) {
    maturity.histories_with_the_same_samples_are_equal(
      @between(:counted(timeline), girder, sensor, period.from, period.to + 1),
      @between(:saved, girder, name, period.from, period.to + 1),
    )
  }
}

pub proof fn Histories.same_rows_give_same_history(
  self,
  other: Histories,
  girder: Name,
  timeline: Timeline,
  other_timeline: Timeline,
  sensor: Name,
) {
  require every time: UnixTime {
    @counted_at(girder, timeline, sensor, time)
      == other.counted_at(girder, other_timeline, sensor, time)
  }

  claim @counted(girder, timeline, sensor) == other.counted(girder, other_timeline, sensor)

  maturity.histories_with_the_same_samples_are_equal(
    @counted(girder, timeline, sensor),
    other.counted(girder, other_timeline, sensor),
  )
}

// The listed samples give a required sensor the same counted ones as the saved samples do.
pub proof fn Histories.records_count_the_same(
  self,
  records: Records,
  girder: Name,
  required: [Name],
  sensor: Name,
) {
  require required.has(sensor)
  require every time: UnixTime {
    if records.timeline.source(sensor, time) is some(source) {
      @is_listed_in(records, girder, required, source)
    }
  }

  claim records.counted(sensor) == @counted(girder, records.timeline, sensor)

  maturity.histories_with_the_same_samples_are_equal(
    records.counted(sensor),
    @counted(girder, records.timeline, sensor),
  )
}

// A new timeline leaves alone each history whose seconds all count as they did.
proof fn Histories.only_the_timeline_changed(
  self,
  girder: Name,
  before: Timeline,
  after: Timeline,
) {
  claim every sensor: Name {
    if (every time: UnixTime {
      @counted_at(girder, after, sensor, time) == @counted_at(girder, before, sensor, time)
    }) {
      @counted(girder, after, sensor) == @counted(girder, before, sensor)
    }
  } by {
    @same_rows_give_same_history(self, girder, after, before, sensor)
  }
}

// A girder's tallies stay right while another girder changes.
pub proof fn Histories.other_tallies_stay_right(
  self,
  before: Histories,
  changed: Name,
  girder: Name,
  timeline: Timeline,
  mix: Mix,
) {
  require @has_left_others_alone(before, changed), girder != changed
  require before.has_right_tallies(girder, timeline, mix)
  claim @has_right_tallies(girder, timeline, mix)

  prove every sensor: Name {
    @saved(girder, sensor) == before.saved(girder, sensor)
      and @counted(girder, timeline, sensor) == before.counted(girder, timeline, sensor)
  } by {
    @same_rows_give_same_samples(before, :saved, girder, sensor, 0, end_of_time)
    @same_rows_give_same_samples(before, :counted(timeline), girder, sensor, 0, end_of_time)
  }
}
