// Every sensor's readings, which are kept on disk, and its tally and its girder's amendments, which
// are kept in memory. Only this module can edit them, so they always change together.
part histories/rows, histories/one_at_a_time, histories/neighbors, histories/from_scratch
part histories/terms, proofs/histories

import server/store
import ./amendments { Amendments }
import ./girders { Girder }
import ./maturity { Credit, History, Sample, Subtotal, Temperatures }
import ./mixes { Mix }
import ./records { Records }
import ./rejection { Rejection }
import ./strikes { Period, SpanChange, Strikes }
import ./tallies { Tally }
import ./timelines { Timeline }
import ./units { Celsius, Name, UnixTime }

// Finding a reading's neighbors can take a look at the disk for each span. Once a request's
// readings multiplied by the spans come to more than this, counting from scratch is quicker.
const max_span_visits = 5_000

pub data Reading { time: UnixTime, celsius: Celsius }

// The keys begin with the girder's name, and then the sensor's.
pub type Histories {
  samples: store.Table<(Name, Name, UnixTime), Temperatures, store.OnDisk> = store.Table(),
  tallies: store.Table<(Name, Name), Tally> = store.Table(),
  amendments: store.Table<Name, Frozen<Amendments>> = store.Table(),
}

pub Histories is store.Tables { amendments as "strikes" }

pub fn Histories.new() -> Histories { Histories {} }

pub fn Histories.tally(self, girder: Name, sensor: Name) -> Tally {
  @tallies.get((girder, sensor))
    else Tally { credit: 0, room_taken: 0, latest: none, trend_start: none }
}

pub fn Histories.amendments_of(self, girder: Name) -> Amendments {
  @amendments.get(girder)?.value else Amendments.new()
}

// Has the time from the girder's latest CAST, or else from its definition.
pub fn Histories.timeline(self, girder: Name, definition: Girder) -> Timeline {
  amendments = @amendments_of(girder)
  Timeline {
    cast_at: amendments.corrected_cast else definition.defined_cast,
    strikes: amendments.strikes,
  }
}

// Saves a sensor's readings, and brings the tally of each sensor that counts them up to date.
pub fn Histories.record_all(
  edit self,
  girder: Name,
  timeline: Timeline,
  sensor: Name,
  mix: Mix,
  readings: [Reading],
) {
  claim if succeeds { @has_merged(old self, girder, sensor, readings) }
  claim @has_kept_all_of(old self) and identical(@amendments, old @amendments)
  claim if succeeds and (old self).has_right_tallies(girder, timeline, mix) {
    @has_right_tallies(girder, timeline, mix)
  }

  claim @has_left_others_alone(old self, girder)
  claim if (old self).has_right_tallies(girder, timeline, mix)
      and (old self).saved(girder, sensor).size + readings.size <= 100_000 {
    succeeds
  }

  if is_quicker_from_scratch(timeline.strikes, sensor, readings.size) {
    @record_from_scratch(girder, timeline, sensor, mix, readings)
  } else {
    @record_one_at_a_time(girder, timeline, sensor, mix, readings)
  }
}

fn is_quicker_from_scratch(strikes: Strikes, sensor: Name, reading_count: Size) -> Bool {
  searched = strikes.with_spares(strikes.affected_by(sensor))
  span_count = searched.keys().sum(name => strikes.spans_of(name).size)
  reading_count * span_count > max_span_visits
}

// Changes a sensor's spans, and counts it and those that borrow from it again from scratch.
pub fn Histories.change_spans(
  edit self,
  girder: Name,
  definition: Girder,
  sensor: Name,
  mix: Mix,
  change: SpanChange,
) {
  spec before = (old self).timeline(girder, definition)
  claim identical(@samples, old @samples) and @has_left_others_alone(old self, girder)
  claim @timeline(girder, definition).cast_at == before.cast_at
  claim if succeeds {
    @timeline(girder, definition).strikes.is_after(before.strikes, sensor, change)
  }

  claim if succeeds and (old self).has_right_tallies(girder, before, mix) {
    @has_right_tallies(girder, @timeline(girder, definition), mix)
  }

  amendments = @amendments_of(girder)
  var strikes = copy amendments.strikes.value
  strikes.change_spans(sensor, change)
  @amendments.put(girder, Frozen.of(Amendments { ..amendments, strikes: Frozen.of(strikes) }))

  timeline = @timeline(girder, definition)
  proof @only_the_timeline_changed(girder, before, timeline)
  @count_from_scratch(girder, timeline, timeline.strikes.affected_by(sensor), mix)
}

// Changes a girder's cast time, and counts all of its sensors again from scratch.
pub fn Histories.correct_cast(
  edit self,
  girder: Name,
  definition: Girder,
  mix: Mix,
  time: UnixTime,
) {
  spec before = (old self).timeline(girder, definition)
  claim identical(@samples, old @samples) and @has_left_others_alone(old self, girder)
  claim @timeline(girder, definition).cast_at == time
  claim identical(@timeline(girder, definition).strikes, before.strikes)
  claim if (old self).has_right_tallies(girder, before, mix)
      and (old self).has_only_sensors(girder, before, definition.sensor_names()) {
    @has_right_tallies(girder, @timeline(girder, definition), mix)
  }

  @amendments.put(girder, Frozen.of(Amendments { ..@amendments_of(girder), corrected_cast: time }))

  timeline = @timeline(girder, definition)
  proof @only_the_timeline_changed(girder, before, timeline)
  @count_from_scratch(girder, timeline, definition.sensor_names(), mix)
}
