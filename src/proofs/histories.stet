// Lemmas for histories.stet.
part of histories

// ## The order of keys

// Among one sensor's keys, a walk's bound divides the earlier times from the later.
proof fn keys_go_by_time(girder: Name, sensor: Name, time: UnixTime) {
  claim every key: Key {
    if key.0 == girder and key.1 == sensor {
      bound(girder, sensor, time).follows(key) == (key.2 < time)
        and bound(girder, sensor, time).covers(key) == (key.2 == time)
    }
  } by {
    text_keys_go_by_time(girder, sensor, time, key.2)
  }
}

// The prover finds this for plain texts, and gets stuck on Names.
proof fn text_keys_go_by_time(girder: Text, sensor: Text, time: UnixTime, other: UnixTime) {
  claim bound(girder, sensor, time).follows((girder, sensor, other)) == (other < time)
  claim bound(girder, sensor, time).covers((girder, sensor, other)) == (other == time)
}

spec fn bound(girder: Text, sensor: Text, time: UnixTime) -> store.Prefix<(Text, Text, UnixTime)> {
  (girder, sensor, time)
}

// ## Saved samples

proof fn histories_with_the_same_samples_are_equal(a: [Sample], b: [Sample]) {
  require every i in 1..a.size { a[i - 1].time < a[i].time }
  require every i in 1..b.size { b[i - 1].time < b[i].time }
  require every sample in a { b.has(sample) }
  require every sample in b { a.has(sample) }
  claim a == b

  same_members_sorted(a, b, (first, second) => first.time < second.time)
}

proof fn Histories.same_rows_give_same_samples(
  self,
  other: Histories,
  girder: Name,
  sensor: Name,
  start: Int,
  end: Int,
) {
  require every time: UnixTime {
    if start <= time < end {
      @saved_at(girder, sensor, time) == other.saved_at(girder, sensor, time)
    }
  }

  claim @saved_between(girder, sensor, start, end)
    == other.saved_between(girder, sensor, start, end)
  decreases end - start

  if start < end {
    @same_rows_give_same_samples(other, girder, sensor, start, end - 1)
  }
}

proof fn Histories.only_one_second_changed(
  self,
  before: Histories,
  girder: Name,
  sensor: Name,
  time: UnixTime,
) {
  require @samples.differs_only_at(before.samples, (girder, sensor, time))
  claim @saved_between(girder, sensor, 0, time) == before.saved_between(girder, sensor, 0, time)
  claim @saved_between(girder, sensor, time + 1, end_of_time)
    == before.saved_between(girder, sensor, time + 1, end_of_time)
  claim every other: (Name, Name) {
    if other != (girder, sensor) { @saved(other.0, other.1) == before.saved(other.0, other.1) }
  } by {
    @same_rows_give_same_samples(before, other.0, other.1, 0, end_of_time)
  }

  @same_rows_give_same_samples(before, girder, sensor, 0, time)
  @same_rows_give_same_samples(before, girder, sensor, time + 1, end_of_time)
}

// A history is what's before a second, what's saved for that second, and what's after it.
proof fn Histories.divides_at(self, girder: Name, sensor: Name, time: UnixTime) {
  spec earlier = @saved_between(girder, sensor, 0, time)
  spec later = @saved_between(girder, sensor, time + 1, end_of_time)
  claim if @saved_at(girder, sensor, time) is some(temperatures) {
    @saved(girder, sensor) == earlier + [Sample { time, temperatures }] + later
  } else {
    @saved(girder, sensor) == earlier + later
  }

  @periods_join(girder, sensor, 0, time + 1, end_of_time)
}

proof fn Histories.periods_join(
  self,
  girder: Name,
  sensor: Name,
  start: Int,
  middle: Int,
  end: Int,
) {
  require start <= middle <= end
  claim @saved_between(girder, sensor, start, end)
    == @saved_between(girder, sensor, start, middle) + @saved_between(girder, sensor, middle, end)
  decreases end - middle

  if middle < end { @periods_join(girder, sensor, start, middle, end - 1) }
}

pub proof fn Histories.same_rows_give_same_history(
  self,
  other: Histories,
  girder: Name,
  sensor: Name,
) {
  require every time: UnixTime {
    @saved_at(girder, sensor, time) == other.saved_at(girder, sensor, time)
  }

  claim @saved(girder, sensor) == other.saved(girder, sensor)

  @same_rows_give_same_samples(other, girder, sensor, 0, end_of_time)
}
