import ./strikes { Period }

test "a span is worded with its spare, if it has one" {
  expect strike("c", "edge", Span { period: Period { from: 0, to: 59 }, spare: none })
    == "STRIKE c edge 1970-01-01T00:00:00Z 1970-01-01T00:00:59Z\n"
  expect strike("c", "edge", Span { period: Period { from: 0, to: strikes.onward }, spare: "air" })
    == "STRIKE c edge 1970-01-01T00:00:00Z onward spare=air\n"
}

test "a struck or borrowed second with two temperatures gets a line for each" {
  sample = Sample { time: 0, temperatures: maturity.Temperatures { coldest: 20, warmest: 21 } }
  start = "c edge 1970-01-01T00:00:00Z"
  expect struck("c", "edge", [sample]) == "STRUCK {start} 20.0\nSTRUCK {start} 21.0\n"
  expect readings("c", "edge", "air", [sample])
    == "READING {start} 20.0 from=air\nREADING {start} 21.0 from=air\n"
}
