// Works out tallies again from all of the samples that count for them.
part of histories

// Saves all of the readings first, and only then counts them.
fn Histories.record_from_scratch(
  edit self,
  girder: Name,
  timeline: Timeline,
  sensor: Name,
  mix: Mix,
  readings: [Reading],
) {
  affected = timeline.strikes.affected_by(sensor)
  for done, reading in readings {
    invariant @has_merged(old self, girder, sensor, readings[..done])
    invariant identical(@amendments, old @amendments)
    invariant @has_left_others_alone(old self, girder)
    invariant @saved(girder, sensor).size <= (old self).saved(girder, sensor).size + done
    invariant if (old self).has_right_tallies(girder, timeline, mix) {
      @has_right_tallies_except(girder, timeline, mix, affected)
    }

    spec before = self
    _ = @put_reading(girder, sensor, reading)
    proof @only_one_second_changed(before, girder, timeline, sensor, reading.time)
  }

  @count_from_scratch(girder, timeline, affected, mix)
}

fn Histories.count_from_scratch(
  edit self,
  girder: Name,
  timeline: Timeline,
  sensors: [Name],
  mix: Mix,
) {
  claim @has_saved_nothing_since(old self) and @has_left_others_alone(old self, girder)
  claim every name: Name {
    if sensors.has(name) {
      @tally(girder, name).sums_up(mix, (old self).counted(girder, timeline, name))
    } else {
      @tally(girder, name) == (old self).tally(girder, name)
    }
  }

  totals = @totals(girder, timeline, sensors, mix)
  for done, name in sensors {
    invariant @has_saved_nothing_since(old self) and @has_left_others_alone(old self, girder)
    invariant every other: Name {
      if sensors[..done].has(other) {
        @tally(girder, other).sums_up(mix, (old self).counted(girder, timeline, other))
      } else {
        @tally(girder, other) == (old self).tally(girder, other)
      }
    }

    latest = totals[done].last
    @tallies.put((girder, name), Tally {
      ..@tally(girder, name),
      credit: totals[done].credit,
      latest,
      trend_start: if latest is some(sample) {
        @trend_start(girder, timeline, name, mix, sample)
      } else {
        none
      },
    })
  }
}

// What each sensor's counted samples come to. No history is held in memory, since a write has to
// work when little is left, and no row is read twice, however many sensors borrow it.
fn Histories.totals(
  self,
  girder: Name,
  timeline: Timeline,
  sensors: [Name],
  mix: Mix,
) -> List<Subtotal> {
  claim result.size == sensors.size
  claim every i, sensor in sensors { result[i].sums_up(mix, @counted(girder, timeline, sensor)) }

  var totals = List.filled(sensors.size, Subtotal {}), time = 0
  while time < end_of_time {
    invariant every i, sensor in sensors {
      totals[i].sums_up(mix, @between(:counted(timeline), girder, sensor, 0, time))
    }

    period = timeline.steady_period(sensors, time)
    var by_source = Map<Name, Subtotal>()
    for done, sensor in sensors {
      invariant every i, other in sensors {
        spec end = if i < done { period.to + 1 } else { time }
        totals[i].sums_up(mix, @between(:counted(timeline), girder, other, 0, end))
      }

      invariant every source, part in by_source {
        part.sums_up(mix, @between(:saved, girder, source, time, period.to + 1))
      }

      proof @counts_one_source(girder, timeline, sensor, period)
      source = timeline.stretch_at(sensor, time).source else continue
      part = by_source.get(source) else @subtotal(girder, source, mix, period)
      proof maturity.subtotals_join(
        mix,
        totals[done],
        part,
        @between(:counted(timeline), girder, sensor, 0, time),
        @between(:saved, girder, source, time, period.to + 1),
      )
      totals[done] = totals[done].followed_by(mix, part)
      by_source.put(source, part)
    }

    time = period.to + 1
  }

  totals
}

// What the sensor's own samples in that period come to.
fn Histories.subtotal(self, girder: Name, sensor: Name, mix: Mix, period: Period) -> Subtotal {
  claim result.sums_up(mix, @between(:saved, girder, sensor, period.from, period.to + 1))

  var total = Subtotal {}
  spec var next: Int = period.from
  for row in @rows_in(girder, sensor, period) {
    invariant period.from <= next <= period.to + 1
    invariant total.sums_up(mix, @between(:saved, girder, sensor, period.from, next))
    invariant every time: UnixTime {
      _rest.rows_left().has((girder, sensor, time))
        == (next <= time <= period.to and @saved_at(girder, sensor, time) is not none)
    }

    sample = Sample { time: row.key().2, temperatures: row.value() }
    proof {
      spec earlier = @between(:saved, girder, sensor, period.from, next)
      @skips_empty_time(girder, sensor, period.from, next, sample.time)
      maturity.subtotals_join(mix, total, Subtotal.of(sample), earlier, [sample])
    }

    total = total.followed_by(mix, Subtotal.of(sample))
    spec next = sample.time + 1
  }

  proof @skips_empty_time(girder, sensor, period.from, next, period.to + 1)
  total
}
