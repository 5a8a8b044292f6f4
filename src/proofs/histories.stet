// Lemmas for histories.stet.
part of histories

// ## The order of keys

// Among one sensor's keys, a walk's bound divides the earlier times from the later.
proof fn keys_go_by_time(girder: Name, sensor: Name, time: UnixTime) {
  claim every key: Key {
    if key.0 == girder and key.1 == sensor {
      bound(girder, sensor, time).follows(key) == (key.2 < time)
        and bound(girder, sensor, time).covers(key) == (key.2 == time)
    }
  } by {
    text_keys_go_by_time(girder, sensor, time, key.2)
  }
}

// The prover finds this for plain texts, and gets stuck on Names.
proof fn text_keys_go_by_time(girder: Text, sensor: Text, time: UnixTime, other: UnixTime) {
  claim bound(girder, sensor, time).follows((girder, sensor, other)) == (other < time)
  claim bound(girder, sensor, time).covers((girder, sensor, other)) == (other == time)
}

spec fn bound(girder: Text, sensor: Text, time: UnixTime) -> store.Prefix<(Text, Text, UnixTime)> {
  (girder, sensor, time)
}

// ## Saved samples

proof fn Histories.same_rows_give_same_samples(
  self,
  other: Histories,
  view: View,
  girder: Name,
  sensor: Name,
  start: Int,
  end: Int,
) {
  require every time: UnixTime {
    if start <= time < end {
      @at(view, girder, sensor, time) == other.at(view, girder, sensor, time)
    }
  }

  claim @between(view, girder, sensor, start, end)
    == other.between(view, girder, sensor, start, end)
  decreases end - start

  if start < end {
    @same_rows_give_same_samples(other, view, girder, sensor, start, end - 1)
  }
}

proof fn Histories.only_one_second_changed(
  self,
  before: Histories,
  girder: Name,
  sensor: Name,
  time: UnixTime,
) {
  require @samples.differs_only_at(before.samples, (girder, sensor, time))
  require identical(@amendments, before.amendments), @saved_at(girder, sensor, time) is not none

  spec known = before.saved_at(girder, sensor, time)

  claim @saved(girder, sensor).size
      == before.saved(girder, sensor).size + if known is none { 1 } else { 0 } by {
    @same_around(before, :saved, girder, sensor, time)
    @divides_at(:saved, girder, sensor, time)
  }

  claim every other: (Name, Name) {
    if other != (girder, sensor) { @saved(other.0, other.1) == before.saved(other.0, other.1) }
  } by {
    @same_rows_give_same_samples(before, :saved, other.0, other.1, 0, end_of_time)
  }

  claim every other: (Name, Name) {
    if other.0 != girder
        or @source(girder, other.1, time) != sensor
        or @saved_at(girder, sensor, time) == known {
      @counted(other.0, other.1) == before.counted(other.0, other.1)
    }
  } by {
    @same_rows_give_same_samples(before, :counted, other.0, other.1, 0, end_of_time)
  }
}

// Each tally that was right only has to count that second again.
proof fn Histories.tallies_are_one_second_behind(
  self,
  before: Histories,
  girder: Name,
  sensor: Name,
  mix: Mix,
  time: UnixTime,
) {
  require @samples.differs_only_at(before.samples, (girder, sensor, time))
  require identical(@amendments, before.amendments)

  spec known = before.saved_at(girder, sensor, time)
  claim every name: Name {
    if @source(girder, name, time) == sensor
        and @tally(girder, name).sums_up(mix, before.counted(girder, name)) {
      @counted_instead(girder, name, mix, time, known)
    }
  } by {
    @same_around(before, :counted, girder, name, time)
    before.divides_at(:counted, girder, name, time)
  }
}

proof fn Histories.same_around(
  self,
  other: Histories,
  view: View,
  girder: Name,
  sensor: Name,
  time: UnixTime,
) {
  require every each: UnixTime {
    each == time or @at(view, girder, sensor, each) == other.at(view, girder, sensor, each)
  }

  claim @between(view, girder, sensor, 0, time) == other.between(view, girder, sensor, 0, time)
  claim @between(view, girder, sensor, time + 1, end_of_time)
    == other.between(view, girder, sensor, time + 1, end_of_time)

  @same_rows_give_same_samples(other, view, girder, sensor, 0, time)
  @same_rows_give_same_samples(other, view, girder, sensor, time + 1, end_of_time)
}

// A history is what's before a second, what's saved for that second, and what's after it.
proof fn Histories.divides_at(self, view: View, girder: Name, sensor: Name, time: UnixTime) {
  spec earlier = @between(view, girder, sensor, 0, time)
  spec later = @between(view, girder, sensor, time + 1, end_of_time)
  claim if @at(view, girder, sensor, time) is some(temperatures) {
    @between(view, girder, sensor, 0, end_of_time)
      == earlier + [Sample { time, temperatures }] + later
  } else {
    @between(view, girder, sensor, 0, end_of_time) == earlier + later
  }

  @periods_join(view, girder, sensor, 0, time + 1, end_of_time)
}

proof fn Histories.periods_join(
  self,
  view: View,
  girder: Name,
  sensor: Name,
  start: Int,
  middle: Int,
  end: Int,
) {
  require start <= middle <= end
  claim @between(view, girder, sensor, start, end)
    == @between(view, girder, sensor, start, middle) + @between(view, girder, sensor, middle, end)
  decreases end - middle

  if middle < end { @periods_join(view, girder, sensor, start, middle, end - 1) }
}

proof fn Histories.skips_empty_time(
  self,
  girder: Name,
  sensor: Name,
  start: Int,
  middle: Int,
  end: Int,
) {
  require start <= middle <= end
  require every time: UnixTime {
    if middle <= time < end { @saved_at(girder, sensor, time) is none }
  }

  claim @between(:saved, girder, sensor, start, end)
    == @between(:saved, girder, sensor, start, middle)
}

// While a sensor has one source, what it counts is what that one saved.
proof fn Histories.counts_one_source(self, girder: Name, sensor: Name, period: Period) {
  spec source = @source(girder, sensor, period.from)
  spec earlier = @between(:counted, girder, sensor, 0, period.from)

  require every time: UnixTime {
    if period.has(time) { @source(girder, sensor, time) == source }
  }

  claim @between(:counted, girder, sensor, 0, period.to + 1)
    == if source is some(name) {
      earlier + @between(:saved, girder, name, period.from, period.to + 1)
    } else {
      earlier
    }

  @periods_join(:counted, girder, sensor, 0, period.from, period.to + 1)
  if source is some(name) {
    maturity.histories_with_the_same_samples_are_equal(
      @between(:counted, girder, sensor, period.from, period.to + 1),
      @between(:saved, girder, name, period.from, period.to + 1),
    )
  }
}

pub proof fn Histories.same_rows_give_same_history(
  self,
  other: Histories,
  girder: Name,
  sensor: Name,
) {
  require every time: UnixTime {
    @counted_at(girder, sensor, time) == other.counted_at(girder, sensor, time)
  }

  claim @counted(girder, sensor) == other.counted(girder, sensor)

  @same_rows_give_same_samples(other, :counted, girder, sensor, 0, end_of_time)
}

// A girder's spans and listed samples give a required sensor the same counted ones.
pub proof fn Histories.records_count_the_same(
  self,
  records: Records,
  girder: Name,
  required: [Name],
  sensor: Name,
) {
  require required.has(sensor)
  require every time: UnixTime {
    records.timeline.source(sensor, time) == @source(girder, sensor, time)
      and if @source(girder, sensor, time) is some(source) {
        @is_listed_in(records, girder, required, source)
      }
  }

  claim records.counted(sensor) == @counted(girder, sensor)

  maturity.histories_with_the_same_samples_are_equal(
    records.counted(sensor),
    @counted(girder, sensor),
  )
}

// A change to a girder's Amendments leaves alone each history whose seconds all count as they did.
proof fn Histories.only_strikes_changed(self, before: Histories, girder: Name) {
  require identical(@samples, before.samples),
    @amendments.differs_only_at(before.amendments, girder)

  claim every key: (Name, Name) { @saved(key.0, key.1) == before.saved(key.0, key.1) } by {
    @same_rows_give_same_samples(before, :saved, key.0, key.1, 0, end_of_time)
  }

  claim every key: (Name, Name) {
    if key.0 != girder
        or (every time: UnixTime {
          @counted_at(girder, key.1, time) == before.counted_at(girder, key.1, time)
        }) {
      @counted(key.0, key.1) == before.counted(key.0, key.1)
    }
  } by {
    @same_rows_give_same_samples(before, :counted, key.0, key.1, 0, end_of_time)
  }
}
