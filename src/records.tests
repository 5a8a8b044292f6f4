import ./strikes { Span, Strikes }
import ./units { Celsius }

// Each sensor has a reading for every second from 0 to 5, at a temperature that tells it apart.
fn after_strikes(requests: [(Name, UnixTime, UnixTime, Name?)]) -> Records {
  var strikes = Strikes.new()
  for (sensor, from, to, spare) in requests {
    strikes.change_spans(sensor, :strike(Span { period: Period { from, to }, spare }))
  }

  timeline = Timeline { cast_at: 0, strikes: Frozen.of(strikes) }
  var records = Records { timeline, listed: Map() }
  sensors: List<(Name, Celsius)> = [("a", 1), ("b", 2), ("c", 3)]
  for (sensor, celsius) in sensors {
    temperatures = maturity.merge(none, celsius)
    records.listed[sensor] = List.filled_by(6, time => Sample { time, temperatures })
  }

  records
}

// Has the counted temperature for each second, or "-".
fn picture(records: Records, sensor: Name) -> Text {
  var seconds = List.filled(6, Text("-"))
  for sample in records.counted_history(sensor) {
    seconds[sample.time] = "{sample.temperatures.coldest.units / 10}"
  }

  seconds.join("")
}

test "a span takes out the readings at both of its ends, and its spare's count in their place" {
  records = after_strikes([("a", 1, 2, none), ("a", 4, strikes.onward, "b")])
  expect picture(records, "a") == "1--122"
  expect picture(records, "b") == "222222"
  expect records.runs("a").map(run => (run.source, run.samples.size))
    == [("a", 1), ("a", 1), ("b", 2)]
}

test "a spare lends neither its struck readings nor those that it borrowed" {
  records = after_strikes([("a", 0, 4, "b"), ("b", 1, 1, none), ("b", 3, 5, "c")])
  expect picture(records, "a") == "2-2--1"
  expect picture(records, "b") == "2-2333"
}

test "two sensors may stand in for each other, except while both are struck" {
  records = after_strikes([("a", 0, 3, "b"), ("b", 2, 5, "a")])
  expect picture(records, "a") == "22--11"
  expect picture(records, "b") == "22--11"
}

test "nothing counts from before a corrected cast, whether it's a sensor's own or a spare's" {
  var records = after_strikes([("a", 1, 3, "b")])
  for (cast_at, expected) in [(2, "--2211"), (5, "-----1"), (6, "------"), (0, "122211")] {
    records.timeline.cast_at = cast_at
    expect picture(records, "a") == expected
  }
}

test "a struck span has no readings to show from before a corrected cast" {
  var records = after_strikes([("a", 1, 3, none)])
  cast_at = each(0..=6)
  records.timeline.cast_at = cast_at
  expect records.listed_in("a", Period { from: 1, to: 3 }).map(sample => sample.time)
    == [1, 2, 3].filter(time => time >= cast_at)
}
