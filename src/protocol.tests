// TOKENS takes any token that has no whitespace around it.
test "a login gives its token exactly, whatever is inside it" (first: Text, second: Text) {
  token = "a{first}{each("", " ", "\t", "  ")}{second}z"
  (before, after) = each(("", ""), (" ", "\t "))
  expect parse_login("{before}LOGIN {before}{token}{after}") == token
}

test "a login needs the word LOGIN by itself, and a token" {
  expect parse_login(
    each("", "LOGIN", "LOGIN  ", "LOGINa b", "login a", "a LOGIN b")
  ) fails :bad_login
}

test "a mix has a datum, a longest gap and a curve" {
  curve: Curve = [Point { maturity: 0, strength: 0 }, Point { maturity: 900, strength: 2.5 }]
  expect parse("MIX m-1 -10.5 30 0:0 900:2.5")
    == :define_mix("m-1", Mix { datum: -10.5, max_gap: 30, curve })
}

test "a curve can't be empty, go back or fall" {
  curve = each("", "5:1 5:2", "6:1 5:2", "5:2 6:1", "5", "-5:1", "1000000000001:1")
  expect parse("MIX m 0 30 {curve}") fails :bad_curve
}

test "a curve may start at any strength, but not at a maturity of zero" (strength: Strength) {
  expect parse("MIX m 0 30 1:{strength}") is :define_mix(_, _)
  if strength > 0 {
    expect parse("MIX m 0 30 0:{strength} 9000:1000") fails :bad_curve
  }
}

expect parse("MIX m 0") fails :bad_arguments
expect parse("MIX m/1 0 30 5:1") fails :bad_name
expect parse("MIX m 0.25 30 5:1") fails :bad_temperature
expect parse("MIX m 0 0 5:1") fails :bad_gap
expect parse("MIX m 0 1441 5:1") fails :bad_gap
expect parse("MIX m 0 30 5:-1") fails :bad_strength
expect parse("") fails :unknown_command
expect parse([0xff]) fails :unknown_command

test "a girder has a mix, a time of casting and sensors" {
  sensors: Sensors = [
    Sensor { name: "core", is_required: true },
    Sensor { name: "air", is_required: false },
  ]
  expect parse("GIRDER g m 1970-01-01T01:01:00.9+01:00 core air?")
    == :define_girder("g", Girder { mix: "m", defined_cast: 60, sensors })
}

test "a girder needs a required sensor, and can't have a name twice or too many" {
  sensors = each("", "air?", "core core", "core core?", "a b c d e f g h i j k l m n o p q")
  expect parse("GIRDER g m 2027-01-09T06:00:00Z {sensors}") fails :bad_sensors
}

expect parse("GIRDER g m 2027-01-09T06:00:00 core") fails :bad_time
expect parse("GIRDER g m 1969-12-31T23:59:59.5Z core") fails :bad_time

expect parse("READINGS g core 1970-01-01T00:01:00Z 21.5 1970-01-01T00:00:00Z -3")
  == :record("g", "core", Batch {
    readings: [Reading { time: 60, celsius: 21.5 }, Reading { time: 0, celsius: -3 }],
    out_of_range: 0,
  })

expect parse("READINGS g core") fails :bad_arguments
expect parse("READINGS g core 2027-01-09T06:00:00Z") fails :bad_arguments
expect parse("READINGS g core 2027-01-09T06:00:00Z 120.1") fails :bad_temperature

// A request with a good reading, and then one of this temperature.
fn beside_a_good_reading(word: Str) -> Text {
  "READINGS g core 1970-01-01T00:00:00Z 20 1970-01-01T00:01:00Z {word}"
}

test "a temperature that's out of range is only counted, however large it is" {
  sign = each("", "+", "-")
  nines = "9".repeat(60_000)
  number =
    each("120.1", "127.00", "922337203685477580.9", "3.4028235e+38", "{nines}.5", "1e{nines}")
  expect parse(beside_a_good_reading("{sign}{number}"))
    == :record("g", "core", Batch { readings: [Reading { time: 0, celsius: 20 }], out_of_range: 1 })
}

test "a temperature that's out of range is only counted, whatever its places" {
  word =
    each("327.67", "120.01", "-50.01", "999.25", "{"9".repeat(30)}.25", "120.{"0".repeat(99)}1")
  expect parse(beside_a_good_reading(word))
    == :record("g", "core", Batch { readings: [Reading { time: 0, celsius: 20 }], out_of_range: 1 })
}

test "a temperature that's no number, or is in range and has two places, is malformed" {
  word = each("warm", "NaN", "inf", "-", "1e", "20.25", "1e-2", "119.99", "-49.99", "1e-99999")
  expect parse(beside_a_good_reading(word)) fails :bad_temperature
}

test "a reading that's out of range still needs a good time" {
  expect parse("READINGS g core 1970-01-01T00:00:00Z 20 noon -127") fails :bad_time
}

test "a reading takes any temperature that a call does" (celsius: Celsius) {
  word = each("{celsius}", "{celsius}00", "{celsius.units}e-1")
  expect parse_measurement(word) == parse_temperature(word)
}

test "a strike has a span, which may be onward, and may have a spare" {
  expect parse("STRIKE g core 1970-01-01T00:01:00.9Z 1970-01-01T00:01:00Z")
    == :change_spans("g", "core", :strike(Span {
      period: Period { from: 60, to: 60 },
      spare: none,
    }))

  period = Period { from: 60, to: strikes.onward }
  to = each("onward", "9999-12-31T23:59:59Z")
  expect parse("STRIKE g core 1970-01-01T00:01:00Z {to} onward")
    == :change_spans("g", "core", :strike(Span { period, spare: "onward" }))
  expect parse("RESTORE g core 1970-01-01T00:01:00Z {to}")
    == :change_spans("g", "core", :restore(period))
}

test "a strike's malformed words are reported before its span, and that before its spare" {
  backward = "1970-01-01T00:00:01Z 1970-01-01T00:00:00Z"
  expect parse("STRIKE g core {backward} core extra") fails :bad_arguments
  expect parse("STRIKE g core {backward} air?") fails :bad_name
  expect parse("STRIKE g core {backward} core") fails :bad_span
  expect parse("RESTORE g core {backward}") fails :bad_span
}

expect parse("STRIKE g core 1970-01-01T00:00:00Z") fails :bad_arguments

expect parse("CAST g 1970-01-01T01:01:00.9+01:00") == :correct_cast("g", 60)
expect parse("CAST") fails :bad_arguments
expect parse("CAST g/1 noon") fails :bad_name
expect parse("CAST g 1969-12-31T23:59:59Z") fails :bad_time

test "a call has a strength, and may have a temperature" {
  conditions = Conditions { min_strength: 27.58, max_temperature: 35 }
  expect parse("WAIT c g temperature<=35 strength>=27.58")
    == :wait("c", Call { girder: "g", conditions })

  words = each("", "strength>=1 strength>=2", "temperature<=1 temperature<=2", "strength<=1")
  expect parse("WAIT c g {words}") fails :bad_arguments
}

test "whatever a call's words are, it's accepted only with a strength" (
  least: Strength,
  most: Celsius,
) {
  (strength, temperature) = ("strength>={least}", "temperature<={most}")
  choices: List<Text> = [strength, temperature, "strength>=", "temperature<=", "soon"]
  words = List.filled_by(each(1..4), _ => choices[each(0..5)])
  is_well_formed =
    words.all(word => word == strength or word == temperature) and Set.of(words).size == words.size

  request = parse("WAIT c g {words.join(" ")}") catch Rejection(reason) {
    expect not (is_well_formed and words.has(strength))
    expect (reason is :needs_strength) == is_well_formed
    return
  }

  expect is_well_formed and words.has(strength)
  expect request is :wait(_, call) and call.conditions.min_strength == least
}

test "any words are parsed or rejected, and never panic" (words: List<Text>) {
  start = each(
    "MIX m 0 30",
    "GIRDER g m",
    "READINGS g s",
    "STRIKE g s",
    "RESTORE g s",
    "CAST g",
    "WAIT c g",
    "",
  )
  _ = parse("{start} {words.join(" ")}") catch _ { return }
}
