const mix = Mix { datum: -10, max_gap: 30, curve: [mixes.Point { maturity: 0, strength: 0 }] }

fn maturity(readings: [(UnixTime, Celsius)]) -> DegreeMinutes {
  history = readings.map(((time, celsius)) => Sample { time, temperatures: merge(none, celsius) })
  maturity_of(mix, history)
}

test "an interval earns its length times its average above the datum" {
  expect maturity([]) == 0
  expect maturity([(0, 20)]) == 0
  expect maturity([(0, 20), (600, 30), (900, 30)]) == 10 * 35 + 5 * 40
}

test "a gap earns nothing once it's a second too long" {
  expect maturity([(0, 20), (1800, 20)]) == 900
  expect maturity([(0, 20), (1801, 20)]) == 0
  expect maturity([(0, 20), (60, 20), (9000, 20), (9060, 20)]) == 60
}

test "time below the datum takes nothing away" {
  expect maturity([(0, 20), (60, 20), (120, -50), (900, -50)]) == 30
}

test "fractions are added up before the total is rounded down" {
  expect maturity(List.filled_by(600, second => (second, -9.9))) == 0
  expect maturity(List.filled_by(601, second => (second, -9.9))) == 1
}

test "of two readings for one second, the colder counts" {
  temperatures = merge(merge(none, 80), 20)
  expect maturity_of(mix, [Sample { time: 0, temperatures }, Sample { time: 60, temperatures }])
    == 30
}
