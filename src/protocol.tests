test "a mix has a datum, a longest gap and a curve" {
  curve: Curve = [Point { maturity: 0, strength: 0 }, Point { maturity: 900, strength: 2.5 }]
  expect parse("MIX m-1 -10.5 30 0:0 900:2.5")
    == :define_mix("m-1", Mix { datum: -10.5, max_gap: 30, curve })
}

test "a curve can't be empty, go back or fall" {
  curve = each("", "5:1 5:2", "6:1 5:2", "5:2 6:1", "5", "-5:1", "1000000000001:1")
  expect parse("MIX m 0 30 {curve}") fails :bad_curve
}

expect parse("MIX m 0") fails :bad_arguments
expect parse("MIX m/1 0 30 5:1") fails :bad_name
expect parse("MIX m 0.25 30 5:1") fails :bad_temperature
expect parse("MIX m 0 0 5:1") fails :bad_gap
expect parse("MIX m 0 1441 5:1") fails :bad_gap
expect parse("MIX m 0 30 5:-1") fails :bad_strength
expect parse("") fails :unknown_command
expect parse([0xff]) fails :unknown_command
