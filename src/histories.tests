import random
import ./girders { Sensor }
import ./strikes { Period, Span }

const mix = Mix { datum: 0, max_gap: 1, curve: [mixes.Point { maturity: 0, strength: 0 }] }

const sensors: List<Name> = ["a", "b", "c"]

const girder = Girder {
  mix: "m",
  defined_cast: 0,
  sensors: sensors.map(name => Sensor { name, is_required: true }),
}

fn Histories.take_reading(edit self, sensor: Name, own_mix: Mix, time: UnixTime, celsius: Celsius) {
  @record("g", @timeline("g", girder), sensor, own_mix, Reading { time, celsius })
}

// With so few times, readings often collide, and gaps fall on both sides of the longest allowed.
type Slot = Int where 0 <= it <= 15
data Arrival { slot: Slot, celsius: Celsius }

fn recorded(arrivals: [Arrival]) -> Histories {
  var histories = Histories.new()
  for arrival in arrivals {
    // The sensors whose keys come just before and after must make no difference.
    histories.take_reading("a", mix, arrival.slot * 20, 99)
    histories.take_reading("b", mix, arrival.slot * 20, arrival.celsius)
    histories.take_reading("b2", mix, arrival.slot * 20, 99)
  }

  histories
}

// The total, worked out from scratch by README.md's words.
fn model_degree_minutes(arrivals: [Arrival]) -> Int {
  var slots = arrivals.map(arrival => arrival.slot).sorted()
  slots.dedup()
  tenths = slots.map(slot => {
    at_slot = arrivals.filter(arrival => arrival.slot == slot)
    at_slot.map(arrival => arrival.celsius.units).min() else panic("the slot came from one")
  })

  var twice_tenth_seconds = 0
  for i in 1..slots.size {
    seconds = (slots[i] - slots[i - 1]) * 20
    if seconds <= 60 {
      twice_tenth_seconds += seconds * max(tenths[i - 1] + tenths[i], 0)
    }
  }

  twice_tenth_seconds / (2 * 10 * 60)
}

test "the running total agrees with a recount" (arrivals: List<Arrival>) {
  credit = recorded(arrivals).tally("g", "b").credit
  expect maturity.whole_degree_minutes(credit) == model_degree_minutes(arrivals)
}

test "repeats and order make no difference to a tally" (arrivals: List<Arrival>, seed: u64) {
  var again = arrivals + arrivals[..arrivals.size / 2], rng = random.new(seed)
  rng.shuffle(edit again)
  expect recorded(again).tally("g", "b") == recorded(arrivals).tally("g", "b")
}

// Readings are half an hour apart, or a second more, so they fall on both sides of a trend's start.
test "a trend starts an hour before the latest reading, or the longest gap if that's more" (
  arrivals: List<(Slot, Bool)>,
) {
  (max_gap, seconds) = each((1, 3600), (60, 3600), (90, 5400), (300, 18_000))
  times = arrivals.map(((slot, is_late)) => slot * 1800 + if is_late { 1 } else { 0 })
  var histories = Histories.new()
  for time in times {
    histories.take_reading("b", Mix { ..mix, max_gap }, time, 20)
  }

  latest = times.max() else return
  expect histories.tally("g", "b").trend_start?.time
    == times.filter(time => latest - time <= seconds).min()
}

// ## Strikes and cast times

type Which = Int where 0 <= it <= 2

// Slots are ten minutes apart here, so that a trend leaves some of them out.
type Step =
  | reading(Which, Slot, Celsius)
  | strike(Which, Slot, Slot, spare: Which)  // A sensor's own number stands for no spare.
  | restore(Which, Slot, Slot)
  | cast(Slot)

const slow_mix = Mix { ..mix, max_gap: 30 }

fn period(one: Slot, other: Slot) -> Period {
  Period { from: 600 * min(one, other), to: 600 * max(one, other) }
}

fn Histories.run(edit self, step: Step) {
  match step {
    :reading(which, slot, celsius) => @take_reading(sensors[which], slow_mix, slot * 600, celsius)
    :strike(which, one, other, spare) => @change_spans(
      "g",
      girder,
      sensors[which],
      slow_mix,
      :strike(Span {
        period: period(one, other),
        spare: if spare == which { none } else { sensors[spare] },
      }),
    )
    :restore(which, one, other) =>
      @change_spans("g", girder, sensors[which], slow_mix, :restore(period(one, other)))
    :cast(slot) => @correct_cast("g", girder, slow_mix, slot * 600)
  }
}

// The spare in the last request for this slot, or none if that doesn't leave it struck.
fn struck_with(steps: [Step], sensor: Which, slot: Slot) -> Which? {
  for step in steps.reversed() {
    match step {
      :strike(which, one, other, spare) if which == sensor and period(one, other).has(slot * 600) =>
        return spare
      :restore(which, one, other) if which == sensor and period(one, other).has(slot * 600) =>
        return none
      else => {}
    }
  }

  none
}

// The tally of a sensor that had sent its counted readings and no others.
fn as_if_sent(steps: [Step], sensor: Which) -> Tally {
  casts = steps.filter_map(step => if step is :cast(slot) { slot } else { none })
  var histories = Histories.new()
  for step in steps {
    if step is :reading(which, slot, celsius)
        and slot >= (casts.last() else 0)
        and struck_with(steps, which, slot) is none
        and (which == sensor or struck_with(steps, sensor, slot) == which) {
      histories.run(:reading(sensor, slot, celsius))
    }
  }

  histories.tally("g", sensors[sensor])
}

test "a tally is as if the counted readings were all that had been sent" (steps: List<Step>) {
  var histories = Histories.new()
  for step in steps { histories.run(step) }
  for which, sensor in sensors {
    own = steps.filter_map(step => if step is :reading(sender, slot, _) and sender == which {
      slot
    } else {
      none
    })

    expect histories.tally("g", sensor)
      == Tally { ..as_if_sent(steps, which), room_taken: Set.of(own).size }
  }
}

test "restoring everything gives the tally that no strike would have" (steps: List<Step>) {
  var restored = Histories.new(), untouched = Histories.new()
  for step in steps {
    restored.run(step)
    if step is :reading(_, _, _) | :cast(_) { untouched.run(step) }
  }

  for which in 0..3 { restored.run(:restore(which, 0, 15)) }
  for sensor in sensors {
    expect restored.tally("g", sensor) == untouched.tally("g", sensor)
  }
}

test "many readings among many spans come to what they would one at a time" (
  steps: List<Step>,
  which: Which,
  arrivals: List<Arrival>,
) {
  var together = Histories.new()
  for step in steps { together.run(step) }
  for i in 0..48 {
    span = Span { period: Period { from: 10_000 + 2 * i, to: 10_000 + 2 * i }, spare: none }
    together.change_spans("g", girder, sensors[which], slow_mix, :strike(span))
  }

  var one_at_a_time = copy together, readings = List<Reading>()
  for arrival in arrivals {
    reading = Reading { time: arrival.slot * 600, celsius: arrival.celsius }
    one_at_a_time.take_reading(sensors[which], slow_mix, reading.time, reading.celsius)
    readings.push(reading)
  }

  // Repeats take the request over the limit.
  readings.grow_by(max_span_visits / 48, readings.last() else return)
  together.record_all("g", together.timeline("g", girder), sensors[which], slow_mix, readings)
  for sensor in sensors {
    expect together.tally("g", sensor) == one_at_a_time.tally("g", sensor)
  }
}
