fn span(from: UnixTime, to: UnixTime, spare: Name? = none) -> Span {
  Span { period: Period { from, to }, spare }
}

fn strike(from: UnixTime, to: UnixTime, spare: Name? = none) -> SpanChange {
  :strike(span(from, to, spare))
}

fn restore(from: UnixTime, to: UnixTime) -> SpanChange { :restore(Period { from, to }) }

fn spans_after(changes: [SpanChange]) -> List<Span> {
  var strikes = Strikes.new()
  for change in changes { strikes.change_spans("core", change) }
  copy strikes.spans_of("core")
}

test "a later request stands for the overlap only" {
  expect spans_after([strike(10, 50), strike(20, 30, "a")])
    == [span(10, 19), span(20, 30, "a"), span(31, 50)]
  expect spans_after([strike(10, 50, "a"), restore(20, 30)])
    == [span(10, 19, "a"), span(31, 50, "a")]
}

test "spans with no second between them become one, if they have the same spare or none" {
  expect spans_after([strike(10, 19), strike(30, 39), strike(20, 29)]) == [span(10, 39)]
  expect spans_after([strike(20, 29, "a"), strike(10, 19, "a")]) == [span(10, 29, "a")]
  expect spans_after([strike(10, 19), strike(21, 29)]) == [span(10, 19), span(21, 29)]
  expect spans_after([strike(10, 19), strike(20, 29, "a")]) == [span(10, 19), span(20, 29, "a")]
}

test "a span may reach either end of time" {
  expect spans_after([strike(0, onward), restore(1, onward - 1)])
    == [span(0, 0), span(onward, onward)]
  expect spans_after([strike(0, 0), strike(onward, onward), restore(0, onward)]) == []
}

test "no request leaves a sensor with over 64 spans" {
  var strikes = Strikes.new()
  for i in 0..64 { strikes.change_spans("core", strike(10 * i, 10 * i + 2)) }
  full = copy strikes
  for change in [strike(700, 700), strike(0, 0, "a"), restore(1, 1)] {
    expect strikes.change_spans("core", change) fails :too_many_strikes
    expect strikes == full
  }

  for change in [strike(0, 2), strike(3, 4), strike(0, 4, "a"), restore(0, 0)] {
    strikes.change_spans("core", change)
    expect strikes.spans_of("core").size == 64
  }

  strikes.change_spans("edge", strike(700, 700))
}

// With so few seconds, spans often overlap and touch.
type Second = Int where 0 <= it <= 11
type Kind = restore | no_spare | spare_a | spare_b

test "the spans are the longest runs of seconds that were last struck in the same way" (
  requests: List<(Second, Second, Kind)>,
) {
  var seconds = List.filled(12, Kind.restore), changes = List<SpanChange>()
  for (one, other, kind) in requests {
    (from, to) = (min(one, other), max(one, other))
    for second in from..=to { seconds[second] = kind }
    changes.push(if kind is :restore { restore(from, to) } else { strike(from, to, spare(kind)) })
  }

  var expected = List<Span>(), start = 0
  for run in seconds.chunks_by(kind => kind) {
    if run[0] is not :restore {
      expected.push(span(start, start + run.size - 1, spare(run[0])))
    }

    start += run.size
  }

  expect spans_after(changes) == expected
}

fn spare(kind: Kind) -> Name? {
  if kind is :no_spare { none } else { kind.name }
}
