// Lemmas for histories.stet.
part of histories

// ## The order of keys

// Among one sensor's keys, a walk's bound divides the earlier times from the later.
proof fn keys_go_by_time(girder: Name, sensor: Name, time: UnixTime) {
  claim every key: Key {
    if key.0 == girder and key.1 == sensor {
      bound(girder, sensor, time).follows(key) == (key.2 < time)
        and bound(girder, sensor, time).covers(key) == (key.2 == time)
    }
  } by {
    text_keys_go_by_time(girder, sensor, time, key.2)
  }
}

// The prover finds this for plain texts, and gets stuck on Names.
proof fn text_keys_go_by_time(girder: Text, sensor: Text, time: UnixTime, other: UnixTime) {
  claim bound(girder, sensor, time).follows((girder, sensor, other)) == (other < time)
  claim bound(girder, sensor, time).covers((girder, sensor, other)) == (other == time)
}

spec fn bound(girder: Text, sensor: Text, time: UnixTime) -> store.Prefix<(Text, Text, UnixTime)> {
  (girder, sensor, time)
}

// ## Saved samples

proof fn histories_with_the_same_samples_are_equal(a: [Sample], b: [Sample]) {
  require every i in 1..a.size { a[i - 1].time < a[i].time }
  require every i in 1..b.size { b[i - 1].time < b[i].time }
  require every sample in a { b.has(sample) }
  require every sample in b { a.has(sample) }
  claim a == b

  same_members_sorted(a, b, (first, second) => first.time < second.time)
}
