// The spans of time that the plant has struck out, and whose readings count in their place.
// The cast time is kept with them, since no reading from before it counts.
import server/store
import ./rejection { Rejection }
import ./units { Name, UnixTime }

const max_spans = 64

// No time is later, so a period that ends here never ends.
pub const onward = 253_402_300_799

// It includes both of its ends.
pub data Period { from: UnixTime, to: UnixTime } where from <= to

pub fn Period.has(self, time: Int) -> Bool { @from <= time <= @to }

// A struck period, and the sensor that stands in for it, if any does.
pub data Span { period: Period, spare: Name? }

// One sensor's spans, in time order. Two that touch have different spares.
pub type Spans = List<Span> where it.size <= max_spans and are_apart(it)

pub type SpanChange = strike(Span) | restore(Period)

fn SpanChange.period(self) -> Period {
  match self {
    :strike(span) => span.period
    :restore(period) => period
  }
}

// What the plant has said of one second of a sensor's time.
pub type Status = own | struck(spare: Name?)

// All that decides which of one girder's saved readings count.
pub type Strikes {
  spans: Map<Name, Spans> = Map(),  // by sensor

  // The present cast time. It's none only while the girder has had neither a CAST nor a reading
  // from before its cast.
  pub readonly cast_at: UnixTime? = none,
}

pub Strikes is store.Row
pub Strikes is Equal

pub fn Strikes.new() -> Strikes { Strikes {} }

pub fn Strikes.correct_cast(edit self, time: UnixTime) { @cast_at = time }

// No reading from before this time counts, or is shown.
pub fn Strikes.start(self) -> UnixTime { @cast_at else 0 }

pub fn Strikes.spans_of(self, sensor: Name) -> [Span] {
  from self

  spans = @spans.get(sensor) else return []
  spans
}

// These sensors and their spares, which have all of the readings that can count for them.
pub fn Strikes.with_spares(self, sensors: [Name]) -> Set<Name> {
  claim every sensor in sensors {
    result.has(sensor) and every time: UnixTime {
      if @source(sensor, time) is some(source) { result.has(source) }
    }
  }

  var names = Set.of(sensors)
  for sensor in sensors {
    names.extend(@spans_of(sensor).filter_map(span => span.spare))
  }

  names
}

// The sensors for which this one's reading at that time counts.
pub fn Strikes.counting(self, sensor: Name, time: UnixTime) -> Set<Name> {
  claim every other: Name { result.has(other) == (@source(other, time) == sensor) }

  var names = Set<Name>()
  if time < @start() or status_around(@spans_of(sensor), time).1 is not :own { return names }
  names.add(sensor)
  for borrower, spans in @spans {
    if status_around(spans, time).1 == :struck(sensor) { names.add(borrower) }
  }

  names
}

// This sensor, and those that have it as a spare in any span.
pub fn Strikes.affected_by(self, sensor: Name) -> List<Name> {
  claim result.has(sensor)
  claim every other: Name {
    every time: UnixTime {
      if @status(other, time) == :struck(sensor) { result.has(other) }
    }
  }

  [sensor] + @spans.keys().filter(other => @spans_of(other).any(span => span.spare == sensor))
}

// Throughout its period, a sensor counts the readings of `source`, or none at all.
pub data Stretch { period: Period, source: Name? }

pub fn Strikes.stretch_at(self, sensor: Name, time: UnixTime) -> Stretch {
  claim result.period.has(time)
  claim every other: UnixTime {
    if result.period.has(other) { @source(sensor, other) == result.source }
  }

  start = @start()
  if time < start {
    return Stretch { period: Period { from: 0, to: start - 1 }, source: none }
  }

  (around, status) = status_around(@spans_of(sensor), time)
  period = Period { ..around, from: max(around.from, start) }
  :struck(stand_in) = status else return Stretch { period, source: sensor }
  spare = stand_in else return Stretch { period, source: none }
  (spare_period, spare_status) = status_around(@spans_of(spare), time)
  Stretch {
    period: Period {
      from: max(period.from, spare_period.from),
      to: min(period.to, spare_period.to),
    },
    source: if spare_status is :own { spare } else { none },
  }
}

// A period that begins at `from`, in which none of these sensors changes its source.
pub fn Strikes.steady_period(self, sensors: [Name], from: UnixTime) -> Period {
  claim result.from == from
  claim every sensor in sensors {
    every time: UnixTime {
      if result.has(time) { @source(sensor, time) == @source(sensor, from) }
    }
  }

  var to = onward
  for sensor in sensors { to = min(to, @stretch_at(sensor, from).period.to) }
  Period { from, to }
}

// The periods, in order, for which a completion lists this sensor's own readings.
pub fn Strikes.listed_periods(self, required: [Name], sensor: Name) -> List<Period> {
  claim every time: UnixTime {
    (any period in result { period.has(time) }) == @lists(required, sensor, time)
  }

  if required.has(sensor) { return [Period { from: @start(), to: onward }] }
  var periods = List<Period>(), time: Int = @start()
  sensors = required + [sensor]
  while time <= onward {
    invariant time >= @start()
    invariant every other: UnixTime {
      (any period in periods { period.has(other) })
        == (other < time and @lists(required, sensor, other))
    }

    period = @steady_period(sensors, time)
    is_struck = @stretch_at(sensor, time).source != sensor
    if is_struck or required.any(other => @stretch_at(other, time).source == sensor) {
      periods.push(period)
    }

    time = period.to + 1
  }

  periods
}

// Finds the span that has this time, or else the period between two spans that does.
fn status_around(spans: [Span], time: UnixTime) -> (Period, Status) {
  next = spans.partition_point(span => span.period.to < time)
  if spans.get(next) is some(span) and span.period.has(time) {
    return (span.period, :struck(span.spare))
  }

  from = if next > 0 { spans[next - 1].period.to + 1 } else { 0 }
  to = if next < spans.size { spans[next].period.from - 1 } else { onward }
  (Period { from, to }, :own)
}

pub fn Strikes.change_spans(edit self, sensor: Name, change: SpanChange) {
  claim if succeeds { @is_after(old self, sensor, change) }

  spans = changed_spans(@spans_of(sensor), change)
  if spans.size > max_spans { fail Rejection.too_many_strikes }
  @spans.put(sensor, spans)  // allow(slow-guard): there are 64 spans at most
}

fn changed_spans(spans: [Span], change: SpanChange) -> List<Span> {
  claim every time: UnixTime {
    every spare: Name? {
      covers(result, time, spare)
        == if change.period().has(time) {
          change is :strike(span) and span.spare == spare
        } else {
          covers(spans, time, spare)
        }
    }
  }

  period = change.period()
  var kept = List<Span>()
  for done, span in spans {
    invariant every time: UnixTime {
      every spare: Name? {
        covers(kept, time, spare) == (time < period.from and covers(spans[..done], time, spare))
      }
    }

    if span.period.from < period.from {
      to = min(span.period.to, period.from - 1)
      kept.push(Span { ..span, period: Period { ..span.period, to } })
    }
  }

  if change is :strike(span) { push_joined(edit kept, span) }
  spec earlier = kept
  for done, span in spans {
    invariant every time: UnixTime {
      every spare: Name? {
        covers(kept, time, spare)
          == (covers(earlier, time, spare)
            or (time > period.to and covers(spans[..done], time, spare)))
      }
    }

    if span.period.to > period.to {
      from = max(span.period.from, period.to + 1)
      push_joined(edit kept, Span { ..span, period: Period { ..span.period, from } })
    }
  }

  kept
}

fn push_joined(edit spans: List<Span>, span: Span) {
  claim every time: UnixTime {
    every spare: Name? {
      covers(spans, time, spare)
        == (covers(old spans, time, spare) or (span.period.has(time) and span.spare == spare))
    }
  }

  if spans.last() is some(last) and can_join(last, span) {
    spans[spans.size - 1] = Span { ..span, period: Period { ..last.period, to: span.period.to } }
  } else {
    spans.push(span)
  }
}

fn can_join(earlier: Span, later: Span) -> Bool {
  earlier.period.to + 1 == later.period.from and earlier.spare == later.spare
}

fn are_apart(spans: [Span]) -> Bool {
  every later in 0..spans.size {
    every earlier in 0..later {
      spans[earlier].period.to < spans[later].period.from
        and not can_join(spans[earlier], spans[later])
    }
  }
}

// ## The rules, for claims

pub spec fn Strikes.status(self, sensor: Name, time: Int) -> Status {
  span = @spans_of(sensor).first_where(span => span.period.from <= time <= span.period.to)
    else return :own
  :struck(span.spare)
}

// The sensor whose own reading for this second counts for `sensor`, if any does.
pub spec fn Strikes.source(self, sensor: Name, time: Int) -> Name? {
  // Nobody counts a struck reading, and a spare never passes on what it borrowed.
  claim if result is some(source) { @status(source, time) is :own }

  if @cast_at is some(cast_at) and time < cast_at { return none }
  match @status(sensor, time) {
    :own => sensor
    :struck(some(spare)) if @status(spare, time) is :own => spare
    :struck(_) => none
  }
}

// Whether a completion lists the sensor's own reading for this second, as struck or as counted.
pub spec fn Strikes.lists(self, required: [Name], sensor: Name, time: Int) -> Bool {
  time >= (@cast_at else 0)
    and (@status(sensor, time) is :struck(_)
      or any other in required { @source(other, time) == sensor })
}

// Whether the request stands for its own sensor and period, and all else is as it was `before`.
pub spec fn Strikes.is_after(self, before: Strikes, sensor: Name, change: SpanChange) -> Bool {
  @cast_at == before.cast_at and every name: Name {
    every time: UnixTime {
      spec was = before.status(name, time)
      @status(name, time) == if name == sensor { change.status_after(was, time) } else { was }
    }
  }
}

spec fn SpanChange.status_after(self, before: Status, time: Int) -> Status {
  match self {
    :strike(span) if span.period.from <= time <= span.period.to => :struck(span.spare)
    :restore(period) if period.from <= time <= period.to => :own
    else => before
  }
}

spec fn covers(spans: [Span], time: Int, spare: Name?) -> Bool {
  any span in spans {
    span.period.from <= time <= span.period.to and span.spare == spare
  }
}
