// The spans of time that the plant has struck out, and whose readings count in their place.
import server/store
import ./rejection { Rejection }
import ./units { Name, UnixTime }

const max_spans = 64

// No time is later, so a period that ends here never ends.
pub const onward = 253_402_300_799

// It includes both of its ends.
pub data Period { from: UnixTime, to: UnixTime } where from <= to

pub fn Period.has(self, time: Int) -> Bool { @from <= time <= @to }

// A struck period, and the sensor that stands in for it, if any does.
pub data Span { period: Period, spare: Name? }

// One sensor's spans, in time order. Two that touch have different spares.
pub type Spans = List<Span> where it.size <= max_spans and are_apart(it)

pub type SpanChange = strike(Span) | restore(Period)

fn SpanChange.period(self) -> Period {
  match self {
    :strike(span) => span.period
    :restore(period) => period
  }
}

// What the plant has said of one second of a sensor's time.
pub type Status = own | struck(spare: Name?)

// One girder's spans, by sensor.
pub type Strikes { pub readonly spans: Map<Name, Spans> = Map() }

pub Strikes is store.Row
pub Strikes is Equal

pub fn Strikes.new(take spans: Map<Name, Spans> = Map()) -> Strikes { Strikes { spans } }

pub fn Strikes.spans_of(self, sensor: Name) -> [Span] {
  from self

  spans = @spans.get(sensor) else return []
  spans
}

// These sensors and their spares, which have all of the readings that can count for them.
pub fn Strikes.with_spares(self, sensors: [Name]) -> Set<Name> {
  claim every sensor in sensors {
    result.has(sensor) and every time: UnixTime {
      if @status(sensor, time) is :struck(some(spare)) { result.has(spare) }
    }
  }

  var names = Set.of(sensors)
  for sensor in sensors {
    names.extend(@spans_of(sensor).filter_map(span => span.spare))
  }

  names
}

// This sensor, and those that have it as a spare in any span.
pub fn Strikes.affected_by(self, sensor: Name) -> List<Name> {
  claim result.has(sensor)
  claim every other: Name {
    every time: UnixTime {
      if @status(other, time) == :struck(sensor) { result.has(other) }
    }
  }

  [sensor] + @spans.keys().filter(other => @spans_of(other).any(span => span.spare == sensor))
}

// Finds the span that has this time, or else the period between two spans that does.
pub fn status_around(spans: [Span], time: UnixTime) -> (Period, Status) {
  next = spans.partition_point(span => span.period.to < time)
  if spans.get(next) is some(span) and span.period.has(time) {
    return (span.period, :struck(span.spare))
  }

  from = if next > 0 { spans[next - 1].period.to + 1 } else { 0 }
  to = if next < spans.size { spans[next].period.from - 1 } else { onward }
  (Period { from, to }, :own)
}

pub fn Strikes.change_spans(edit self, sensor: Name, change: SpanChange) {
  claim if succeeds { @is_after(old self, sensor, change) }

  spans = changed_spans(@spans_of(sensor), change)
  if spans.size > max_spans { fail Rejection.too_many_strikes }
  @spans.put(sensor, spans)  // allow(slow-guard): there are 64 spans at most
}

fn changed_spans(spans: [Span], change: SpanChange) -> List<Span> {
  claim every time: UnixTime {
    every spare: Name? {
      covers(result, time, spare)
        == if change.period().has(time) {
          change is :strike(span) and span.spare == spare
        } else {
          covers(spans, time, spare)
        }
    }
  }

  period = change.period()
  var kept = List<Span>()
  for done, span in spans {
    invariant every time: UnixTime {
      every spare: Name? {
        covers(kept, time, spare) == (time < period.from and covers(spans[..done], time, spare))
      }
    }

    if span.period.from < period.from {
      to = min(span.period.to, period.from - 1)
      kept.push(Span { ..span, period: Period { ..span.period, to } })
    }
  }

  if change is :strike(span) { push_joined(edit kept, span) }
  spec earlier = kept
  for done, span in spans {
    invariant every time: UnixTime {
      every spare: Name? {
        covers(kept, time, spare)
          == (covers(earlier, time, spare)
            or (time > period.to and covers(spans[..done], time, spare)))
      }
    }

    if span.period.to > period.to {
      from = max(span.period.from, period.to + 1)
      push_joined(edit kept, Span { ..span, period: Period { ..span.period, from } })
    }
  }

  kept
}

fn push_joined(edit spans: List<Span>, span: Span) {
  claim every time: UnixTime {
    every spare: Name? {
      covers(spans, time, spare)
        == (covers(old spans, time, spare) or (span.period.has(time) and span.spare == spare))
    }
  }

  if spans.last() is some(last) and can_join(last, span) {
    spans[spans.size - 1] = Span { ..span, period: Period { ..last.period, to: span.period.to } }
  } else {
    spans.push(span)
  }
}

fn can_join(earlier: Span, later: Span) -> Bool {
  earlier.period.to + 1 == later.period.from and earlier.spare == later.spare
}

fn are_apart(spans: [Span]) -> Bool {
  every later in 0..spans.size {
    every earlier in 0..later {
      spans[earlier].period.to < spans[later].period.from
        and not can_join(spans[earlier], spans[later])
    }
  }
}

// ## The rules, for claims

pub spec fn Strikes.status(self, sensor: Name, time: Int) -> Status {
  span = @spans_of(sensor).first_where(span => span.period.from <= time <= span.period.to)
    else return :own
  :struck(span.spare)
}

// Whether the request stands for its own sensor and period, and all else is as it was `before`.
pub spec fn Strikes.is_after(self, before: Strikes, sensor: Name, change: SpanChange) -> Bool {
  every name: Name {
    every time: UnixTime {
      spec was = before.status(name, time)
      @status(name, time) == if name == sensor { change.status_after(was, time) } else { was }
    }
  }
}

spec fn SpanChange.status_after(self, before: Status, time: Int) -> Status {
  match self {
    :strike(span) if span.period.from <= time <= span.period.to => :struck(span.spare)
    :restore(period) if period.from <= time <= period.to => :own
    else => before
  }
}

spec fn covers(spans: [Span], time: Int, spare: Name?) -> Bool {
  any span in spans {
    span.period.from <= time <= span.period.to and span.spare == spare
  }
}
