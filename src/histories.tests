import random

const mix = Mix { datum: 0, max_gap: 1, curve: [mixes.Point { maturity: 0, strength: 0 }] }

// With so few times, readings often collide, and gaps fall on both sides of the longest allowed.
type Slot = Int where 0 <= it <= 15
data Arrival { slot: Slot, celsius: Celsius }

fn recorded(arrivals: [Arrival]) -> Histories {
  var histories = Histories.new()
  for arrival in arrivals {
    // The sensors whose keys come just before and after must make no difference.
    histories.record("g", "a", mix, Reading { time: arrival.slot * 20, celsius: 99 })
    histories.record("g", "b", mix, Reading { time: arrival.slot * 20, celsius: arrival.celsius })
    histories.record("g", "b2", mix, Reading { time: arrival.slot * 20, celsius: 99 })
  }

  histories
}

// The total, worked out from scratch by README.md's words.
fn model_degree_minutes(arrivals: [Arrival]) -> Int {
  var slots = arrivals.map(arrival => arrival.slot).sorted()
  slots.dedup()
  tenths = slots.map(slot => {
    at_slot = arrivals.filter(arrival => arrival.slot == slot)
    at_slot.map(arrival => arrival.celsius.units).min() else panic("the slot came from one")
  })

  var twice_tenth_seconds = 0
  for i in 1..slots.size {
    seconds = (slots[i] - slots[i - 1]) * 20
    if seconds <= 60 {
      twice_tenth_seconds += seconds * max(tenths[i - 1] + tenths[i], 0)
    }
  }

  twice_tenth_seconds / (2 * 10 * 60)
}

test "the running total agrees with a recount" (arrivals: List<Arrival>) {
  credit = recorded(arrivals).tally("g", "b")?.credit else 0
  expect maturity.whole_degree_minutes(credit) == model_degree_minutes(arrivals)
}

test "repeats and order make no difference to a tally" (arrivals: List<Arrival>, seed: u64) {
  var again = arrivals + arrivals[..arrivals.size / 2], rng = random.new(seed)
  rng.shuffle(edit again)
  expect recorded(again).tally("g", "b") == recorded(arrivals).tally("g", "b")
}

// Readings are half an hour apart, or a second more, so they fall on both sides of a trend's start.
test "a trend starts an hour before the latest reading, or the longest gap if that's more" (
  arrivals: List<(Slot, Bool)>,
) {
  (max_gap, seconds) = each((1, 3600), (60, 3600), (90, 5400), (300, 18_000))
  times = arrivals.map(((slot, is_late)) => slot * 1800 + if is_late { 1 } else { 0 })
  var histories = Histories.new()
  for time in times {
    histories.record("g", "b", Mix { ..mix, max_gap }, Reading { time, celsius: 20 })
  }

  latest = times.max() else return
  expect histories.tally("g", "b")?.trend_start.time
    == times.filter(time => latest - time <= seconds).min()
}
