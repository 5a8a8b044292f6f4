// The stored data, and the rules that every change to it has to follow.
import server/saved_state
import server/store
import ./girders { Girder, Standing }
import ./histories { Histories, Reading }
import ./maturity { Sample }
import ./mixes { Mix, NewMix }
import ./readiness { Conditions }
import ./rejection { Rejection }
import ./strikes { Period, SpanChange, Strikes }
import ./timelines { Timeline }
import ./units { DegreeMinutes, Name, UnixTime }

pub type State {
  mixes: store.Table<Name, Mix> = store.Table(),
  girders: store.Table<Name, Girder> = store.Table(),
  pub readonly histories: Histories = Histories.new(),
}

pub State is store.Tables

pub const database = saved_state.Database<State>.new()

pub State is saved_state.Stored {
  fn rules(before: State, after: State, edit tx: saved_state.Tx) {
    kept_mixes =
      tx.keeps_rule("a mix never changes", after.mixes.all_old_rows(before.mixes, _ => false))
    proved require kept_mixes

    kept_girders = tx.keeps_rule(
      "a girder never changes",
      after.girders.all_old_rows(before.girders, _ => false),
    )
    proved require kept_girders

    // These are proved for every change, and never run. Nothing may call `skip_proof`.
    if not tx.skips_proof {
      proved require if before.is_valid() { after.is_valid() }
      proved require after.histories.has_kept_all_of(before.histories)

      // No mix is added that calls wet concrete strong.
      proved require every name: Name {
        if after.mixes.row(name) is some(mix) and not before.mixes.has(name) {
          mix.strength_at(0) == 0
        }
      }
    }
  }
}

// A mix or a girder can be defined again in the same way, so a client that got no reply can retry.
pub fn State.define_mix(edit self, name: Name, mix: NewMix) {
  claim succeeds == (@mixes.row(name) == mix)
  claim if not (old @mixes).has(name) { succeeds }
  claim identical(@histories, old @histories)
  claim if (old self).is_valid() { @is_valid() }

  existing = @mixes.get(name) else return @mixes.insert(name, mix)
  if existing != mix { fail Rejection.name_taken }
}

pub fn State.define_girder(edit self, name: Name, girder: Girder) {
  claim succeeds == (@mixes.has(girder.mix) and @girders.row(name) == girder)
  claim if (old @mixes).has(girder.mix) and not (old @girders).has(name) { succeeds }
  claim identical(@histories, old @histories)  // So a repeat doesn't undo a CAST.
  claim if (old self).is_valid() { @is_valid() }

  if not @mixes.has(girder.mix) { fail Rejection.no_such_mix }
  existing = @girders.get(name) else return @girders.insert(name, girder)
  if existing != girder { fail Rejection.name_taken }
}

pub fn State.girder(self, name: Name) -> Girder? { @girders.get(name) }

pub fn State.mix_of(self, girder: Girder) -> Mix {
  claim @mixes.row(girder.mix) == result

  @mixes.get(girder.mix) else panic("a girder's mix was defined first, and is never removed")
}

// Returns a Standing for each of the girder's sensors, in the order that they were defined.
pub fn State.standings(self, name: Name, girder: Girder) -> List<Standing> {
  proved require @girder(name) == girder
  claim result.size == girder.sensors.size
  claim if @is_valid() {
    every i, standing in result {
      standing.sensor == girder.sensors[i]
        and standing.maturity == @earned_maturity(name, standing.sensor.name)
        and standing.latest == @counted(name, standing.sensor.name).last()
    }
  }

  girder.sensors.map(sensor => Standing {
    sensor,
    maturity: @maturity(name, sensor.name),
    latest: @histories.tally(name, sensor.name).latest,
  })
}

fn State.maturity(self, girder: Name, sensor: Name) -> DegreeMinutes {
  claim if @is_valid() { result == @earned_maturity(girder, sensor) }

  maturity.whole_degree_minutes(@histories.tally(girder, sensor).credit)
}

// One request's readings. A Reading can't hold a temperature that's out of range, so those that had
// one are only counted.
pub data Batch { readings: List<Reading>, out_of_range: Size }

// The sensor's total, how many readings were saved from before the cast, and how many were left out
// for each reason.
pub data Receipt {
  maturity: DegreeMinutes,
  before_cast: Size,
  out_of_range: Size,
  in_the_future: Size,
}

// If this fails, discard the State, since it may have some of the readings.
pub fn State.record(edit self, name: Name, sensor: Name, batch: Batch, now: UnixTime) -> Receipt {
  spec good = not_ahead(batch.readings, now)

  claim if succeeds and (old self).is_valid() {
    @is_valid() and result.maturity == @earned_maturity(name, sensor)
  }

  // That sensor gains just the good ones, whatever the cast time, and no other gains any. So
  // nothing is saved for a time that's over a minute ahead.
  claim if succeeds {
    every key: (Name, Name) {
      @has_gained(old self, key.0, key.1, if key == (name, sensor) { good } else { [] })
    }
  }

  claim @histories.has_kept_all_of(old @histories)

  // No span or cast time changes.
  claim every girder_name: Name { @has_same_timeline(old self, girder_name) }
  claim identical(@girders, old @girders) and identical(@mixes, old @mixes)

  // Good readings are accepted while there's room for them, whatever comes with them.
  claim if (old self).is_valid() and (old self).must_accept(name, sensor, good) { succeeds }
  claim if good.is_empty() { fails }

  // With no good reading, a bad temperature is reported before an unknown name, as it is when the
  // parser rejects the request.
  on_time = batch.readings.filter(reading => not readiness.is_in_the_future(reading.time, now))
  if on_time.is_empty() and batch.out_of_range > 0 { fail Rejection.bad_temperature }
  girder = @girder(name) else fail Rejection.no_such_girder
  if not girder.has_sensor(sensor) { fail Rejection.no_such_sensor }
  if on_time.is_empty() { fail Rejection.in_the_future }

  timeline = @histories.timeline(name, girder)
  @histories.record_all(name, timeline, sensor, @mix_of(girder), on_time)
  proof @other_girders_stay_valid(old self, name)
  Receipt {
    maturity: @maturity(name, sensor),
    before_cast: on_time.count(reading => reading.time < timeline.cast_at),
    out_of_range: batch.out_of_range,
    in_the_future: batch.readings.size - on_time.size,
  }
}

// Strikes or restores a span, and returns the sensor's new total.
pub fn State.change_spans(
  edit self,
  name: Name,
  sensor: Name,
  change: SpanChange,
) -> DegreeMinutes {
  spec before = (old self).own_timeline(name)
  claim if succeeds {
    @own_timeline(name).strikes.is_after(before.strikes, sensor, change)
  }

  claim @own_timeline(name).cast_at == before.cast_at
  claim every other: Name { other == name or @has_same_timeline(old self, other) }
  claim if succeeds and (old self).is_valid() {
    @is_valid() and result == @earned_maturity(name, sensor)
  }

  // Struck readings are still saved.
  claim every key: (Name, Name) { @has_gained(old self, key.0, key.1, []) }

  girder = @girder(name) else fail Rejection.no_such_girder
  if not girder.has_sensor(sensor) { fail Rejection.no_such_sensor }
  if change is :strike(span) and span.spare is some(spare) and not girder.has_sensor(spare) {
    fail Rejection.no_such_sensor
  }

  @histories.change_spans(name, girder, sensor, @mix_of(girder), change)
  proof @other_girders_stay_valid(old self, name)
  @maturity(name, sensor)
}

// The girder's definition stays as it was, and so do the saved readings from before the new time.
pub fn State.correct_cast(edit self, name: Name, time: UnixTime) {
  claim succeeds == (old @girders).has(name)
  claim if succeeds { @own_timeline(name).cast_at == time }
  claim if succeeds and (old self).is_valid() { @is_valid() }

  // No span, saved reading or other girder's cast time changes.
  claim identical(@own_timeline(name).strikes, (old self).own_timeline(name).strikes)
  claim every other: Name { other == name or @has_same_timeline(old self, other) }
  claim every key: (Name, Name) { @has_gained(old self, key.0, key.1, []) }

  girder = @girder(name) else fail Rejection.no_such_girder
  @histories.correct_cast(name, girder, @mix_of(girder), time)
  proof @other_girders_stay_valid(old self, name)
}

// ## For claims

// A new State is valid, and `rules` has it proved that every change leaves it so.
pub spec fn State.is_valid(self) -> Bool {
  every name: Name { @is_valid_for(name) }
}

// The girder has its mix, and each of its running totals is what the sensor's counted readings come
// to by that mix. Nothing is saved for a girder or a sensor that hasn't been defined.
spec fn State.is_valid_for(self, name: Name) -> Bool {
  girder = @girders.row(name) else return @histories.has_nothing_for(name)
  @mixes.row(girder.mix) is some(mix)
    and @histories.has_right_tallies(name, @own_timeline(name), mix)
    and @histories.has_only_sensors(name, @own_timeline(name), girder.sensor_names())
}

proof fn State.other_girders_stay_valid(self, before: State, name: Name) {
  require identical(@girders, before.girders), identical(@mixes, before.mixes)
  require @histories.has_left_others_alone(before.histories, name)
  claim every other: Name {
    if other != name and before.is_valid_for(other) { @is_valid_for(other) }
  } by {
    if @own_mix(other) is some(mix) {
      @histories.other_tallies_stay_right(before.histories, name, other, @own_timeline(other), mix)
    }
  }
}

pub proof fn new_state_is_valid() { claim State {}.is_valid() }

// The mix that the girder of this name was defined with.
pub spec fn State.own_mix(self, name: Name) -> Mix? {
  girder = try @girders.row(name)
  @mixes.row(girder.mix)
}

// The girder's spans, and the time in its latest CAST, or else in its definition.
pub spec fn State.own_timeline(self, name: Name) -> Timeline {
  amendments = @histories.amendments_of(name)
  defined_cast = @girders.row(name)?.defined_cast else 0  // An unknown girder has no readings.
  Timeline { cast_at: amendments.corrected_cast else defined_cast, strikes: amendments.strikes }
}

spec fn State.has_same_timeline(self, before: State, name: Name) -> Bool {
  identical(@own_timeline(name), before.own_timeline(name))
}

// The samples that count for the sensor, by its own girder's timeline.
pub spec fn State.counted(self, name: Name, sensor: Name) -> [Sample] {
  @histories.counted(name, @own_timeline(name), sensor)
}

// Whoever's reading it is, and whether the girder has had a CAST or not.
pub proof fn nothing_counts_from_before_the_cast(state: State, name: Name, sensor: Name) {
  claim every sample in state.counted(name, sensor) {
    sample.time >= state.own_timeline(name).cast_at
  }
}

// A sensor's whole degree-minutes, worked out from its counted readings by its own girder's mix.
pub spec fn State.earned_maturity(self, name: Name, sensor: Name) -> Int {
  mix = @own_mix(name) else return 0
  maturity.total_earned(mix, @counted(name, sensor)) / 1200
}

// Whether the girder's own counted readings meet the conditions by its own mix, at every required
// sensor.
pub spec fn State.justifies(self, name: Name, conditions: Conditions, now: UnixTime) -> Bool {
  girder = @girders.row(name) else return false
  mix = @own_mix(name) else return false
  every sensor in girder.sensors {
    if sensor.is_required {
      readiness.justifies(@counted(name, sensor.name), conditions, mix, now)
    }
  }
}

pub spec fn not_ahead(readings: [Reading], now: UnixTime) -> [Reading] {
  readings.filter(reading => reading.time <= now + 60)
}

// Only the good readings need room.
spec fn State.must_accept(self, name: Name, sensor: Name, good: [Reading]) -> Bool {
  girder = @girders.row(name) else return false
  girder.sensors.any(each => each.name == sensor)
    and not good.is_empty()
    and @histories.saved(name, sensor).size + good.size <= 100_000
}

// Whether the sensor has just what it had `before` and these readings. The spans and the cast time
// have no say in this, and may have changed any number of times since.
pub spec fn State.has_gained(
  self,
  before: State,
  name: Name,
  sensor: Name,
  readings: [Reading],
) -> Bool {
  every time: UnixTime {
    @histories.saved_at(name, sensor, time)
      == histories.merged(before.histories.saved_at(name, sensor, time), readings, time)
  }
}

// So it makes no difference how a sensor's readings are split into requests. A strike, a restore
// and a CAST each gain it no readings, so any of those may come in between.
pub proof fn requests_add_up(
  start: State,
  middle: State,
  end: State,
  name: Name,
  sensor: Name,
  first: [Reading],
  second: [Reading],
) {
  require middle.has_gained(start, name, sensor, first),
    end.has_gained(middle, name, sensor, second)
  claim end.has_gained(start, name, sensor, first + second)
}

// Nor does it matter which request a reading from the future is in. One that has nothing else is
// rejected, which comes to the same as saving its good readings.
pub proof fn bad_readings_add_nothing(
  state: State,
  name: Name,
  sensor: Name,
  first: [Reading],
  second: [Reading],
  now: UnixTime,
) {
  claim not_ahead(first + second, now) == not_ahead(first, now) + not_ahead(second, now)
  claim state.has_gained(state, name, sensor, [])
}

// If the spans and the cast time end up the same, the same readings give the same total, however
// often they come, and in whatever order with the strikes and the CASTs. Only the readings of the
// sensor and its spares matter.
pub proof fn repeats_and_order_leave_the_total_alone(
  start: State,
  one: State,
  another: State,
  name: Name,
  sensor: Name,
  first: Map<Name, List<Reading>>,
  second: Map<Name, List<Reading>>,
) {
  require one.is_valid(), another.is_valid(), one.has_the_mix_cast_and_spans_of(another, name)
  require every time: UnixTime {
    if one.own_timeline(name).source(sensor, time) is some(source) {
      first.get(source) is some(sent)
        and second.get(source) is some(sent_again)
        and one.has_gained(start, name, source, sent)
        and another.has_gained(start, name, source, sent_again)
        and (every reading in sent { sent_again.has(reading) })
        and (every reading in sent_again { sent.has(reading) })
    }
  }

  claim one.maturity(name, sensor) == another.maturity(name, sensor)

  one.histories.same_rows_give_same_history(
    another.histories,
    name,
    one.own_timeline(name),
    another.own_timeline(name),
    sensor,
  )
}

// Whatever readings are struck or from before the cast, and however the spans and the cast time
// came to be as they are, the totals are the same and so are the calls that complete.
pub proof fn uncounted_readings_make_no_difference(
  one: State,
  another: State,
  name: Name,
  conditions: Conditions,
  now: UnixTime,
) {
  require one.is_valid(), another.is_valid(), one.has_the_mix_cast_and_spans_of(another, name)
  require every sensor: Name {
    every time: UnixTime {
      time < one.own_timeline(name).cast_at
        or one.own_timeline(name).strikes.status(sensor, time) is :struck(_)
        or one.histories.saved_at(name, sensor, time)
          == another.histories.saved_at(name, sensor, time)
    }
  }

  claim every sensor: Name { one.maturity(name, sensor) == another.maturity(name, sensor) }
  claim one.justifies(name, conditions, now) == another.justifies(name, conditions, now)

  prove every sensor: Name { one.counted(name, sensor) == another.counted(name, sensor) } by {
    one.histories.same_rows_give_same_history(
      another.histories,
      name,
      one.own_timeline(name),
      another.own_timeline(name),
      sensor,
    )
  }
}

// Once all of a sensor's time is restored, its total is that of all its own saved readings from the
// cast on.
pub proof fn restoring_everything_undoes_every_strike(
  state: State,
  before: Strikes,
  name: Name,
  sensor: Name,
  mix: Mix,
) {
  spec all_time = Period { from: 0, to: strikes.onward }
  spec since_cast = state.histories.saved(name, sensor)
    .filter(sample => sample.time >= state.own_timeline(name).cast_at)

  require state.is_valid(), state.own_mix(name) == mix
  require state.own_timeline(name).strikes.is_after(before, sensor, :restore(all_time))

  claim state.maturity(name, sensor) == maturity.total_earned(mix, since_cast) / 1200

  maturity.histories_with_the_same_samples_are_equal(state.counted(name, sensor), since_cast)
}

spec fn State.has_the_mix_cast_and_spans_of(self, other: State, name: Name) -> Bool {
  @girders.row(name) == other.girders.row(name)
    and @own_mix(name) == other.own_mix(name)
    and @own_timeline(name).cast_at == other.own_timeline(name).cast_at
    and every sensor: Name {
      every time: UnixTime {
        @own_timeline(name).strikes.status(sensor, time)
          == other.own_timeline(name).strikes.status(sensor, time)
      }
    }
}
