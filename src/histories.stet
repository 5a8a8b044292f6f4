// Every sensor's readings, which are kept on disk, and its struck spans and its tally, which are
// kept in memory. Only this module can edit them, so they always change together.
part histories/rows, histories/neighbors, histories/terms, proofs/histories

import server/store
import ./amendments { Amendments }
import ./girders { Girder }
import ./maturity { Credit, History, Sample, Subtotal, Temperatures }
import ./mixes { Mix }
import ./records { Records }
import ./rejection { Rejection }
import ./strikes { Period, SpanChange }
import ./timelines { Timeline }
import ./units { Celsius, Name, UnixTime }

// Finding a reading's neighbors can take a look at the disk for each span. Once a request's
// readings multiplied by the spans come to more than this, counting from scratch is quicker.
const max_span_visits = 5_000

pub data Reading { time: UnixTime, celsius: Celsius }

// What a sensor's counted samples come to, and how much room its own take.
pub data Tally {
  credit: Credit,
  sample_count: Size,  // its own, struck or not
  latest: Sample?,
  trend_start: Sample?,  // the earliest sample that's within `trend_seconds` of the latest
}

// The new version is what keeps an earlier server from opening a folder that this one has saved
// readings in. That server would count the ones from before a girder's defined cast time.
pub Tally is store.Row {
  version = 2
  fn upgrade(take old: TallyV1) -> Tally {
    TallyV1 { credit, sample_count, latest, trend_start } = take old
    Tally { credit, sample_count, latest, trend_start }
  }
}

data TallyV1 { credit: Credit, sample_count: Size, latest: Sample?, trend_start: Sample? }
pub TallyV1 is store.Row

// The keys begin with the girder's name, and then the sensor's.
pub type Histories {
  samples: store.Table<(Name, Name, UnixTime), Temperatures, store.OnDisk> = store.Table(),
  tallies: store.Table<(Name, Name), Tally> = store.Table(),
  amendments: store.Table<Name, Frozen<Amendments>> = store.Table(),
}

pub Histories is store.Tables { amendments as "strikes" }

pub fn Histories.new() -> Histories { Histories {} }

pub fn Histories.tally(self, girder: Name, sensor: Name) -> Tally {
  @tallies.get((girder, sensor))
    else Tally { credit: 0, sample_count: 0, latest: none, trend_start: none }
}

pub fn Histories.amendments_of(self, girder: Name) -> Amendments {
  @amendments.get(girder)?.value else Amendments.new()
}

// Has the time from the girder's latest CAST, or else from its definition.
pub fn Histories.timeline(self, girder: Name, definition: Girder) -> Timeline {
  amendments = @amendments_of(girder)
  Timeline {
    cast_at: amendments.corrected_cast else definition.defined_cast,
    strikes: amendments.strikes,
  }
}

pub fn Histories.record_all(
  edit self,
  girder: Name,
  timeline: Timeline,
  sensor: Name,
  mix: Mix,
  readings: [Reading],
) {
  claim if succeeds { @has_merged(old self, girder, sensor, readings) }
  claim @has_kept_all_of(old self) and identical(@amendments, old @amendments)
  claim if succeeds and (old self).matches_recount(girder, timeline, mix) {
    @matches_recount(girder, timeline, mix)
  }

  claim @has_left_others_alone(old self, girder)
  claim if (old self).matches_recount(girder, timeline, mix)
      and (old self).saved(girder, sensor).size + readings.size <= 100_000 {
    succeeds
  }

  strikes = timeline.strikes
  affected = strikes.affected_by(sensor)
  span_count = strikes.with_spares(affected).keys().sum(name => strikes.spans_of(name).size)
  counts_later = readings.size * span_count > max_span_visits
  spec stale = if counts_later { affected[..] } else { [] }
  for done, reading in readings {
    invariant @has_merged(old self, girder, sensor, readings[..done])
    invariant identical(@amendments, old @amendments)
    invariant @has_left_others_alone(old self, girder)
    invariant @saved(girder, sensor).size <= (old self).saved(girder, sensor).size + done
    invariant if (old self).matches_recount(girder, timeline, mix) {
      @matches_recount_except(girder, timeline, mix, stale)
    }

    if counts_later {
      spec before = self
      _ = @save(girder, sensor, reading)
      proof @only_one_second_changed(before, girder, timeline, sensor, reading.time)
    } else {
      @record(girder, timeline, sensor, mix, reading)
    }
  }

  if counts_later { @recount(girder, timeline, affected, mix) }
}

// Takes a reading wherever it falls in the history, without reading the rest of that.
pub fn Histories.record(
  edit self,
  girder: Name,
  timeline: Timeline,
  sensor: Name,
  mix: Mix,
  reading: Reading,
) {
  // The reading is merged with what's saved for its second, and no other second changes.
  spec at = (girder, sensor, reading.time)
  claim if succeeds {
    @samples.row(at) == maturity.merge(old @samples.row(at), reading.celsius)
  }

  claim @samples.differs_only_at(old @samples, at)
  claim identical(@amendments, old @amendments)

  // The girder's tallies still equal a recount, and no other girder is affected.
  claim if succeeds and (old self).matches_recount(girder, timeline, mix) {
    @matches_recount(girder, timeline, mix)
  }

  claim @has_left_others_alone(old self, girder)

  // It adds one sample at most. Only a new second can be refused, and only at the limit.
  claim @saved(girder, sensor).size <= (old self).saved(girder, sensor).size + 1
  claim if (old self).matches_recount(girder, timeline, mix) {
    fails == (old @samples.row(at) is none and (old self).saved(girder, sensor).size >= 100_000)
  }

  spec before = self
  known = @save(girder, sensor, reading)
  sample = Sample { time: reading.time, temperatures: maturity.merge(known, reading.celsius) }
  proof @only_one_second_changed(before, girder, timeline, sensor, reading.time)
  proof @tallies_are_one_second_behind(before, girder, timeline, sensor, mix, reading.time)
  if known != sample.temperatures { @count(girder, timeline, sensor, mix, sample, known) }
}

// Updates the tallies for a sample of this sensor's that has just been saved in place of `known`.
fn Histories.count(
  edit self,
  girder: Name,
  timeline: Timeline,
  sensor: Name,
  mix: Mix,
  sample: Sample,
  known: Temperatures?,
) {
  proved require @saved_at(girder, sensor, sample.time) == sample.temperatures
  claim @differs_only_in_totals(old self, girder)
  claim every name: Name {
    if timeline.source(name, sample.time) != sensor {
      @tally(girder, name) == (old self).tally(girder, name)
    } else if (old self).counted_instead(girder, timeline, name, mix, sample.time, known) {
      @tally(girder, name).sums_up(mix, (old self).counted(girder, timeline, name))
    }
  }

  counting = timeline.counting(sensor, sample.time)
  for name in counting {
    invariant @differs_only_in_totals(old self, girder)
    invariant every other: Name {
      if _rest.has(other) or not counting.has(other) {
        @tally(girder, other) == (old self).tally(girder, other)
      } else if (old self).counted_instead(girder, timeline, other, mix, sample.time, known) {
        @tally(girder, other).sums_up(mix, (old self).counted(girder, timeline, other))
      }
    }

    @tallies.put((girder, name), @tally_with(girder, timeline, name, mix, sample, known))
  }
}

// A sensor's tally, once it counts a sample that has just been saved in place of `known`.
fn Histories.tally_with(
  self,
  girder: Name,
  timeline: Timeline,
  sensor: Name,
  mix: Mix,
  sample: Sample,
  known: Temperatures?,
) -> Tally {
  proved require @counted_at(girder, timeline, sensor, sample.time) == sample.temperatures
  claim result.sample_count == @tally(girder, sensor).sample_count
  claim if @counted_instead(girder, timeline, sensor, mix, sample.time, known) {
    result.sums_up(mix, @counted(girder, timeline, sensor))
  }

  spec earlier = @between(:counted(timeline), girder, sensor, 0, sample.time)
  spec later = @between(:counted(timeline), girder, sensor, sample.time + 1, end_of_time)

  // Both the new sample and any that it replaces lie between the same earlier and later ones.
  proof {
    @divides_at(:counted(timeline), girder, sensor, sample.time)
    maturity.credit_added_is_exact(mix, earlier, sample, later)
    if known is some(temperatures) {
      maturity.credit_added_is_exact(mix, earlier, Sample { ..sample, temperatures }, later)
    }
  }

  tally = @tally(girder, sensor)
  previous = @last_counted(girder, timeline, sensor, sample.time - 1)
  next = @first_counted(girder, timeline, sensor, sample.time + 1)
  var change = maturity.credit_added(mix, previous, sample, next)
  if known is some(temperatures) {
    change -= maturity.credit_added(mix, previous, Sample { ..sample, temperatures }, next)
  }

  latest = if next is none { sample } else { tally.latest else panic("it has counted `next`") }
  Tally {
    ..tally,
    credit: tally.credit + change,
    latest,
    trend_start: @trend_start(girder, timeline, sensor, mix, latest),
  }
}

// Changes a sensor's spans, and counts it and those that borrow from it again from scratch.
pub fn Histories.change_spans(
  edit self,
  girder: Name,
  definition: Girder,
  sensor: Name,
  mix: Mix,
  change: SpanChange,
) {
  spec before = (old self).timeline(girder, definition)
  claim identical(@samples, old @samples) and @has_left_others_alone(old self, girder)
  claim @timeline(girder, definition).cast_at == before.cast_at
  claim if succeeds {
    @timeline(girder, definition).strikes.is_after(before.strikes, sensor, change)
  }

  claim if succeeds and (old self).matches_recount(girder, before, mix) {
    @matches_recount(girder, @timeline(girder, definition), mix)
  }

  amendments = @amendments_of(girder)
  var strikes = copy amendments.strikes.value
  strikes.change_spans(sensor, change)
  @amendments.put(girder, Frozen.of(Amendments { ..amendments, strikes: Frozen.of(strikes) }))

  timeline = @timeline(girder, definition)
  proof @only_the_timeline_changed(girder, before, timeline)
  @recount(girder, timeline, timeline.strikes.affected_by(sensor), mix)
}

// Changes a girder's cast time, and counts all of its sensors again from scratch.
pub fn Histories.correct_cast(
  edit self,
  girder: Name,
  definition: Girder,
  mix: Mix,
  time: UnixTime,
) {
  spec before = (old self).timeline(girder, definition)
  claim identical(@samples, old @samples) and @has_left_others_alone(old self, girder)
  claim @timeline(girder, definition).cast_at == time
  claim identical(@timeline(girder, definition).strikes, before.strikes)
  claim if (old self).matches_recount(girder, before, mix)
      and (old self).has_only(girder, before, definition.sensor_names()) {
    @matches_recount(girder, @timeline(girder, definition), mix)
  }

  @amendments.put(girder, Frozen.of(Amendments { ..@amendments_of(girder), corrected_cast: time }))

  timeline = @timeline(girder, definition)
  proof @only_the_timeline_changed(girder, before, timeline)
  @recount(girder, timeline, definition.sensor_names(), mix)
}

fn Histories.recount(edit self, girder: Name, timeline: Timeline, sensors: [Name], mix: Mix) {
  claim @differs_only_in_totals(old self, girder)
  claim every name: Name {
    if sensors.has(name) {
      @tally(girder, name).sums_up(mix, (old self).counted(girder, timeline, name))
    } else {
      @tally(girder, name) == (old self).tally(girder, name)
    }
  }

  totals = @totals(girder, timeline, sensors, mix)
  for done, name in sensors {
    invariant @differs_only_in_totals(old self, girder)
    invariant every other: Name {
      if sensors[..done].has(other) {
        @tally(girder, other).sums_up(mix, (old self).counted(girder, timeline, other))
      } else {
        @tally(girder, other) == (old self).tally(girder, other)
      }
    }

    latest = totals[done].last
    @tallies.put((girder, name), Tally {
      ..@tally(girder, name),
      credit: totals[done].credit,
      latest,
      trend_start: if latest is some(sample) {
        @trend_start(girder, timeline, name, mix, sample)
      } else {
        none
      },
    })
  }
}

// What each sensor's counted samples come to. No history is held in memory, since a write has to
// work when little is left, and no row is read twice, however many sensors borrow it.
fn Histories.totals(
  self,
  girder: Name,
  timeline: Timeline,
  sensors: [Name],
  mix: Mix,
) -> List<Subtotal> {
  claim result.size == sensors.size
  claim every i, sensor in sensors { result[i].sums_up(mix, @counted(girder, timeline, sensor)) }

  var totals = List.filled(sensors.size, Subtotal {}), time = 0
  while time < end_of_time {
    invariant every i, sensor in sensors {
      totals[i].sums_up(mix, @between(:counted(timeline), girder, sensor, 0, time))
    }

    period = timeline.steady_period(sensors, time)
    var by_source = Map<Name, Subtotal>()
    for done, sensor in sensors {
      invariant every i, other in sensors {
        spec end = if i < done { period.to + 1 } else { time }
        totals[i].sums_up(mix, @between(:counted(timeline), girder, other, 0, end))
      }

      invariant every source, part in by_source {
        part.sums_up(mix, @between(:saved, girder, source, time, period.to + 1))
      }

      proof @counts_one_source(girder, timeline, sensor, period)
      source = timeline.stretch_at(sensor, time).source else continue
      part = by_source.get(source) else @subtotal(girder, source, mix, period)
      proof maturity.subtotals_join(
        mix,
        totals[done],
        part,
        @between(:counted(timeline), girder, sensor, 0, time),
        @between(:saved, girder, source, time, period.to + 1),
      )
      totals[done] = totals[done].followed_by(mix, part)
      by_source.put(source, part)
    }

    time = period.to + 1
  }

  totals
}

// What the sensor's own samples in that period come to.
fn Histories.subtotal(self, girder: Name, sensor: Name, mix: Mix, period: Period) -> Subtotal {
  claim result.sums_up(mix, @between(:saved, girder, sensor, period.from, period.to + 1))

  var total = Subtotal {}
  spec var next: Int = period.from
  for row in @rows_in(girder, sensor, period) {
    invariant period.from <= next <= period.to + 1
    invariant total.sums_up(mix, @between(:saved, girder, sensor, period.from, next))
    invariant every time: UnixTime {
      _rest.rows_left().has((girder, sensor, time))
        == (next <= time <= period.to and @saved_at(girder, sensor, time) is not none)
    }

    sample = Sample { time: row.key().2, temperatures: row.value() }
    proof {
      spec earlier = @between(:saved, girder, sensor, period.from, next)
      @skips_empty_time(girder, sensor, period.from, next, sample.time)
      maturity.subtotals_join(mix, total, Subtotal.of(sample), earlier, [sample])
    }

    total = total.followed_by(mix, Subtotal.of(sample))
    spec next = sample.time + 1
  }

  proof @skips_empty_time(girder, sensor, period.from, next, period.to + 1)
  total
}
