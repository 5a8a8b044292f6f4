// Lemmas for histories.stet.
part of histories

// ## The order of keys

// Among one sensor's keys, a walk's bound divides the earlier times from the later.
proof fn keys_go_by_time(girder: Name, sensor: Name, time: UnixTime) {
  claim every key: Key {
    if key.0 == girder and key.1 == sensor {
      bound(girder, sensor, time).follows(key) == (key.2 < time)
        and bound(girder, sensor, time).covers(key) == (key.2 == time)
    }
  } by {
    text_keys_go_by_time(girder, sensor, time, key.2)
  }
}

// The prover finds this for plain texts, and gets stuck on Names.
proof fn text_keys_go_by_time(girder: Text, sensor: Text, time: UnixTime, other: UnixTime) {
  claim bound(girder, sensor, time).follows((girder, sensor, other)) == (other < time)
  claim bound(girder, sensor, time).covers((girder, sensor, other)) == (other == time)
}

spec fn bound(girder: Text, sensor: Text, time: UnixTime) -> store.Prefix<(Text, Text, UnixTime)> {
  (girder, sensor, time)
}

// ## Saved samples

proof fn histories_with_the_same_samples_are_equal(a: [Sample], b: [Sample]) {
  require every i in 1..a.size { a[i - 1].time < a[i].time }
  require every i in 1..b.size { b[i - 1].time < b[i].time }
  require every sample in a { b.has(sample) }
  require every sample in b { a.has(sample) }
  claim a == b

  same_members_sorted(a, b, (first, second) => first.time < second.time)
}

proof fn Histories.same_rows_give_same_samples(
  self,
  other: Histories,
  view: View,
  girder: Name,
  sensor: Name,
  start: Int,
  end: Int,
) {
  require every time: UnixTime {
    if start <= time < end {
      @at(view, girder, sensor, time) == other.at(view, girder, sensor, time)
    }
  }

  claim @between(view, girder, sensor, start, end)
    == other.between(view, girder, sensor, start, end)
  decreases end - start

  if start < end {
    @same_rows_give_same_samples(other, view, girder, sensor, start, end - 1)
  }
}

// A history is what's before a second, what's saved for that second, and what's after it.
proof fn Histories.divides_at(self, view: View, girder: Name, sensor: Name, time: UnixTime) {
  spec earlier = @between(view, girder, sensor, 0, time)
  spec later = @between(view, girder, sensor, time + 1, end_of_time)
  claim if @at(view, girder, sensor, time) is some(temperatures) {
    @between(view, girder, sensor, 0, end_of_time)
      == earlier + [Sample { time, temperatures }] + later
  } else {
    @between(view, girder, sensor, 0, end_of_time) == earlier + later
  }

  @periods_join(view, girder, sensor, 0, time + 1, end_of_time)
}

proof fn Histories.periods_join(
  self,
  view: View,
  girder: Name,
  sensor: Name,
  start: Int,
  middle: Int,
  end: Int,
) {
  require start <= middle <= end
  claim @between(view, girder, sensor, start, end)
    == @between(view, girder, sensor, start, middle) + @between(view, girder, sensor, middle, end)
  decreases end - middle

  if middle < end { @periods_join(view, girder, sensor, start, middle, end - 1) }
}

pub proof fn Histories.same_rows_give_same_history(
  self,
  other: Histories,
  girder: Name,
  sensor: Name,
) {
  require every time: UnixTime {
    @counted_at(girder, sensor, time) == other.counted_at(girder, sensor, time)
  }

  claim @counted(girder, sensor) == other.counted(girder, sensor)

  @same_rows_give_same_samples(other, :counted, girder, sensor, 0, end_of_time)
}
