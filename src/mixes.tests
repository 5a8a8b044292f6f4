const mix = Mix {
  datum: 0,
  max_gap: 30,
  curve: [
    Point { maturity: 1000, strength: 5 },
    Point { maturity: 4000, strength: 15 },
    Point { maturity: 5000, strength: 15 },
    Point { maturity: 9000, strength: 35 },
  ],
}

test "strength follows the curve, rounded down" {
  expect mix.strength_at(1000) == 5
  expect mix.strength_at(3000) == 11.66
  expect mix.strength_at(4500) == 15
  expect mix.strength_at(8999) == 34.99
}

test "the curve isn't extended at either end" {
  expect mix.strength_at(999) == 0
  expect mix.strength_at(1_000_000_000_000) == 35
  expect mix.maturity_for(0.01) == 1000
  expect mix.maturity_for(35.01) is none
}

test "maturity_for finds the first maturity that's strong enough" {
  for hundredths in 1..=3500 {
    strength: Strength = Megapascals.units(hundredths)
    maturity = mix.maturity_for(strength) else panic("the curve gets that far")
    expect mix.strength_at(maturity - 1) < strength <= mix.strength_at(maturity)
  }
}
