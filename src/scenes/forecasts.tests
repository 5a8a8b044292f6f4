// The forecasts that an open call gets. Those that silence withdraws are in clock.tests.
import server/scenarios
import ./harness { at, receive, record, send, with_core, with_girder }

with scenarios

test "a forecast is revised as readings arrive, in order or not" {
  with_girder(() => {
    expect send("ann", "WAIT lift g strength>=20")
      == "OK\nFORECAST lift unknown sensor=core why=no_readings"

    _ = record("core", "06:00 60 06:30 60 07:00 60 07:30 60 08:00 60")
    expect receive("ann") == "FORECAST lift unknown sensor=edge why=no_readings"

    // The edge has no credit for the gap from 06:30 to 07:30.
    _ = record("edge", "06:00 50 06:30 50 07:30 50 08:00 50")
    expect receive("ann") == "FORECAST lift {at("11:00")} sensor=edge"

    _ = record("edge", "07:00 50")
    expect receive("ann") == "FORECAST lift {at("10:00")} sensor=edge"

    _ = record("edge", "06:15 30")
    expect receive("ann") == "FORECAST lift {at("10:06")} sensor=edge"

    _ = record("edge", "07:00 50 06:15 30")
    _ = record("air", "08:00 5")
    expect receive("ann") == ""
  })
}

test "a forecast that's already past completes nothing, and a completed call's name is free" {
  with_core("07:30", () => {
    expect record("core", "07:30 -5 07:40 -5") == 0
    expect send("plant", "WAIT w g strength>=2")
      == "OK\nFORECAST w unknown sensor=core why=too_cold"
    expect send("plant", "READINGS g core 07:50 25")
      == "OK maturity=100 before_cast=0\nFORECAST w {at("07:58")} sensor=core"

    lines = send("plant", "READINGS g core 08:00 25")
    expect lines.starts_with("OK maturity=350 before_cast=0\n")
    expect lines.ends_with("\nREADY w {at("08:00")} strength=2.33 weakest=core")
    expect send("plant", "WAIT w g strength>=4") == "OK\nFORECAST w {at("08:10")} sensor=core"
  })
}
