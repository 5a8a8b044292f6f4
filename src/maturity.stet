// Adds up a sensor's temperature history by the Nurse-Saul method: each interval between two
// readings earns its length multiplied by how far their average is above the mix's datum.
import ./mixes { Mix }
import ./units { Celsius, DegreeMinutes, UnixTime }

// Credit is maturity in units that are small enough for no interval to need rounding. An average
// of tenths is in twentieths of a degree, and a minute has 60 seconds.
pub type Credit = Int where 0 <= it < 1_000_000_000_000 * credit_per_degree_minute
pub const credit_per_degree_minute = 20 * 60

// What a sensor reported for one second. The two differ only if it contradicted itself.
pub data Temperatures { coldest: Celsius, warmest: Celsius }

pub data Sample { time: UnixTime, temperatures: Temperatures }

// One sensor's samples, from the earliest to the latest.
pub type History = List<Sample> where every i in 1..it.size { it[i - 1].time < it[i].time }

// Adds a reading to what's known about its second.
pub fn merge(known: Temperatures?, celsius: Celsius) -> Temperatures {
  claim result.coldest == min(celsius, known?.coldest else celsius)
  claim result.warmest == max(celsius, known?.warmest else celsius)

  earlier = known else return Temperatures { coldest: celsius, warmest: celsius }
  Temperatures { coldest: min(earlier.coldest, celsius), warmest: max(earlier.warmest, celsius) }
}

pub proof fn merge_ignores_repeats_and_order(known: Temperatures?, a: Celsius, b: Celsius) {
  claim merge(merge(known, a), a) == merge(known, a)
  claim merge(merge(known, a), b) == merge(merge(known, b), a)
}

pub fn credit_between(mix: Mix, from: Sample, to: Sample) -> Int {
  claim result == earned(mix, from, to)

  seconds = to.time - from.time
  if seconds > mix.max_gap * 60 { return 0 }
  seconds * credit_per_second(mix, from.temperatures.coldest, to.temperatures.coldest)
}

pub fn credit_per_second(mix: Mix, first: Celsius, second: Celsius) -> Int {
  max(first.units + second.units - 2 * mix.datum.units, 0)
}

// Only the total is rounded, and always down.
pub fn whole_degree_minutes(credit: Credit) -> DegreeMinutes { credit / credit_per_degree_minute }

pub fn maturity_of(mix: Mix, history: History) -> DegreeMinutes {
  claim result == total_earned(mix, history) / 1200

  whole_degree_minutes(credit_of(mix, history))
}

pub fn credit_of(mix: Mix, history: History) -> Credit {
  claim result == total_earned(mix, history)

  var credit = 0
  for i in 0..history.size {
    // The loop adds the intervals in the order that `total_earned` does.
    invariant credit == total_earned(mix, history[..i])

    if i > 0 { credit += credit_between(mix, history[i - 1], history[i]) }
  }

  credit
}

// How much a history's credit changes when `sample` is put between these neighbors. It's negative
// if the sample shows that the concrete was colder than they suggested.
pub fn credit_added(mix: Mix, previous: Sample?, sample: Sample, next: Sample?) -> Int {
  match (previous, next) {
    (none, none) => 0
    (some(from), none) => credit_between(mix, from, sample)
    (none, some(to)) => credit_between(mix, sample, to)
    (some(from), some(to)) => credit_between(mix, from, sample)
      + credit_between(mix, sample, to)
      - credit_between(mix, from, to)
  }
}

// What some samples that follow one another come to, with what's needed to join them to others.
pub data Subtotal { credit: Int = 0, first: Sample? = none, last: Sample? = none }

pub fn Subtotal.of(sample: Sample) -> Subtotal { Subtotal { first: sample, last: sample } }

pub fn Subtotal.followed_by(self, mix: Mix, later: Subtotal) -> Subtotal {
  from = @last else return later
  to = later.first else return self
  credit = @credit + credit_between(mix, from, to) + later.credit
  Subtotal { credit, first: @first, last: later.last }
}

// ## The rule, for claims

pub spec fn earned(mix: Mix, from: Sample, to: Sample) -> Int {
  first = from.temperatures.coldest.units - mix.datum.units
  second = to.temperatures.coldest.units - mix.datum.units
  is_long_gap = to.time - from.time > 60 * mix.max_gap
  if is_long_gap or first + second < 0 { 0 } else { (to.time - from.time) * (first + second) }
}

pub spec fn total_earned(mix: Mix, samples: [Sample]) -> Int {
  last = samples.size - 1
  if last < 1 { return 0 }
  total_earned(mix, samples[..last]) + earned(mix, samples[last - 1], samples[last])
}

pub spec fn Subtotal.sums_up(self, mix: Mix, samples: [Sample]) -> Bool {
  @credit == total_earned(mix, samples) and @first == samples.first() and @last == samples.last()
}

pub proof fn subtotals_join(
  mix: Mix,
  one: Subtotal,
  next: Subtotal,
  earlier: [Sample],
  later: [Sample],
) {
  require one.sums_up(mix, earlier), next.sums_up(mix, later)
  claim one.followed_by(mix, next).sums_up(mix, earlier + later)

  total_of_joined(mix, earlier, later)
}

// A history with a long gap earns just what its two parts would by themselves.
pub proof fn a_long_gap_earns_nothing(mix: Mix, earlier: [Sample], later: [Sample]) {
  require earlier.size > 0, later.size > 0
  require later[0].time - earlier[earlier.size - 1].time > 60 * mix.max_gap
  claim total_earned(mix, earlier + later) == total_earned(mix, earlier) + total_earned(mix, later)

  total_of_joined(mix, earlier, later)  // The gap is the seam between the two parts.
}

// Wherever a sample lands, `credit_added` keeps a running total equal to a recount.
pub proof fn credit_added_is_exact(mix: Mix, earlier: [Sample], sample: Sample, later: [Sample]) {
  claim total_earned(mix, earlier + [sample] + later)
    == total_earned(mix, earlier + later) + credit_added(mix, earlier.last(), sample, later.first())

  total_of_joined(mix, earlier, later)             // The seam between the neighbors is lost,
  total_of_joined(mix, earlier, [sample])          // and there's a new one before the sample
  total_of_joined(mix, earlier + [sample], later)  // and another after it.
}

proof fn total_of_joined(mix: Mix, earlier: [Sample], later: [Sample]) {
  spec seam = if earlier.size > 0 and later.size > 0 {
    earned(mix, earlier[earlier.size - 1], later[0])
  } else {
    0
  }

  claim total_earned(mix, earlier + later)
    == total_earned(mix, earlier) + seam + total_earned(mix, later)

  if later.size > 0 { total_of_joined(mix, earlier, later[..later.size - 1]) }
}

pub proof fn histories_with_the_same_samples_are_equal(a: [Sample], b: [Sample]) {
  require every i in 1..a.size { a[i - 1].time < a[i].time }
  require every i in 1..b.size { b[i - 1].time < b[i].time }
  require every sample in a { b.has(sample) }
  require every sample in b { a.has(sample) }
  claim a == b

  same_members_sorted(a, b, (first, second) => first.time < second.time)
}
