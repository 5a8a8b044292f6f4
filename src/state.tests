import ./girders { Sensor }
import ./mixes { Point }

const mix = Mix { datum: 0, max_gap: 30, curve: [Point { maturity: 0, strength: 0 }] }

const girder = Girder {
  mix: "m",
  defined_cast: 60,
  sensors: [Sensor { name: "core", is_required: true }],
}

fn with_girder() -> State {
  var state = State {}
  state.define_mix("m", mix)
  state.define_girder("g", girder)
  state
}

// No request breaks a rule, so nothing else would notice if one were weakened or removed.
fn is_allowed(change: fn(edit State)) -> Bool {
  before = with_girder()
  var after = copy before, tx = saved_state.fake_tx("", Moment.epoch())
  change(edit after)
  saved_state.run_rules(before, after, edit tx)
  tx.broken_rule is none
}

test "a mix can be added, but not changed or removed" {
  expect is_allowed(state => state.mixes.put("other", mix))
  expect not is_allowed(state => state.mixes.put("m", Mix { ..mix, datum: -10 }))
  expect not is_allowed(state => state.mixes.remove("m"))
}

test "a girder can be added, but not changed or removed" {
  expect is_allowed(state => state.girders.put("other", girder))
  expect not is_allowed(state => state.girders.put("g", Girder { ..girder, defined_cast: 0 }))
  expect not is_allowed(state => state.girders.remove("g"))
}

test "a mix or a girder can't be defined again with any part of it different" {
  var state = with_girder()
  for other in [Mix { ..mix, datum: 1 }, Mix { ..mix, max_gap: 31 }] {
    expect state.define_mix("m", other) fails :name_taken
  }

  state.define_mix("m2", mix)
  for other in [Girder { ..girder, mix: "m2" }, Girder { ..girder, defined_cast: 61 }] {
    expect state.define_girder("g", other) fails :name_taken
  }
}

fn batch_at(times: [UnixTime]) -> Batch {
  Batch { readings: times.map(time => Reading { time, celsius: 10 }), out_of_range: 0 }
}

test "a reading counts from the second of the cast, and up to a minute ahead of the clock" {
  var state = with_girder()
  batch = batch_at([59, 60, 180])
  expect state.record("g", "core", batch, now: 119)
    == Receipt { maturity: 0, before_cast: 1, out_of_range: 0, in_the_future: 1 }
  expect state.record("g", "core", batch, now: 120)
    == Receipt { maturity: 20, before_cast: 1, out_of_range: 0, in_the_future: 0 }
}

test "a reading that's both ahead of the clock and before the cast is counted as in the future" {
  var state = with_girder()
  state.define_girder("later", Girder { ..girder, defined_cast: 1000 })
  expect state.record("later", "core", batch_at([60, 61]), now: 0)
    == Receipt { maturity: 0, before_cast: 1, out_of_range: 0, in_the_future: 1 }
}

test "a reading counts from the second of a corrected cast, be it earlier or later" {
  var state = with_girder()
  cast_at = each(30, 90)
  state.correct_cast("g", cast_at)
  expect state.record("g", "core", batch_at([cast_at - 1, cast_at, cast_at + 60]), now: 200)
    == Receipt { maturity: 10, before_cast: 1, out_of_range: 0, in_the_future: 0 }
}

test "moving a cast back counts every reading from then on, whenever it arrived" {
  var state = with_girder()
  expect state.record("g", "core", batch_at([0, 60, 120, 180]), now: 200).maturity == 20
  for (cast_at, total) in [(61, 10), (strikes.onward, 0), (60, 20), (0, 30)] {
    state.correct_cast("g", cast_at)
    expect state.maturity("g", "core") == total
  }
}
