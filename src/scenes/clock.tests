// What depends on the server's clock: sensors that go silent, and readings that are ahead of it.
import server/scenarios { wait }
import ./harness {
  at, completed, receive, record, send, set_clock, with_girder, with_server, with_two_girders,
}

with scenarios

// ## Silence

test "a forecast that comes due completes nothing, and is withdrawn when its sensor goes silent" {
  with_girder(() => {
    for sensor in ["core", "edge"] { _ = record(sensor, "08:00 60") }
    expect send("ann", "WAIT lift g strength>=1") == "OK\nFORECAST lift {at("08:10")} sensor=core"
    wait(29m)
    expect receive("ann") == ""
    wait(2m)
    expect receive("ann") == "FORECAST lift unknown sensor=core why=silent"

    for sensor in ["core", "edge"] { _ = record(sensor, "08:10 60") }
    expect completed(receive("ann")) == ["lift"]
  })
}

test "a forecast is withdrawn within ten seconds of its sensor going silent" {
  with_girder(() => {
    for sensor in ["core", "edge"] { _ = record(sensor, "08:00 60") }
    _ = send("ann", "WAIT lift g strength>=1")
    set_clock("08:31")
    wait(10s)
    expect receive("ann") == "FORECAST lift unknown sensor=core why=silent"
  })
}

test "a sensor goes silent by its own girder's longest gap" {
  with_two_girders(() => {
    for girder in ["g", "g2"] {
      for sensor in ["core", "edge"] { _ = record(sensor, "07:15 20", girder: girder) }
    }

    expect send("ann", "WAIT a g strength>=0 temperature<=30")
      == "OK\nFORECAST a unknown sensor=core why=silent"
    expect completed(send("ann", "WAIT b g2 strength>=0 temperature<=30")) == ["b"]
  })
}

// Starts the server with a girder g whose mix allows a gap of a day. It's now 08:00.
fn with_daylong_gap(cast_at: Str, scenario: fn()) {
  with_server(() => {
    expect send("plant", "MIX day 0 1440 0:0 3000:20 9000:40") == "OK"
    expect send("plant", "GIRDER g day {cast_at} core") == "OK"
    scenario()
  })
}

test "a call to uncover needs a reading from the last hour, however long a gap its mix allows" {
  with_daylong_gap("2027-01-08T10:20:00Z", () => {
    expect send("plant", "READINGS g core 2027-01-08T10:20:00Z 20 2027-01-08T13:00:00Z 20")
      == "OK maturity=3200 before_cast=0"
    expect send("ann", "WAIT old g strength>=20 temperature<=35")
      == "OK\nFORECAST old unknown sensor=core why=silent"
    expect send("bob", "WAIT w g strength>=20").ends_with(" strength=20.66 weakest=core")
    expect record("core", "06:59 20") == 24_780
    expect receive("ann") == ""

    set_clock("08:00")
    expect record("core", "07:05 20") == 24_900
    expect receive("ann").ends_with("\nREADY old {at("08:00")} strength=40.00 weakest=core")
  })
}

test "after an hour's silence, only a call with a temperature loses its forecast" {
  with_daylong_gap("08:00", () => {
    _ = record("core", "08:00 20")
    for (client, conditions) in [("ann", "strength>=20 temperature<=35"), ("bob", "strength>=20")] {
      expect send(client, "WAIT w g {conditions}") == "OK\nFORECAST w {at("10:30")} sensor=core"
    }

    set_clock("09:01")
    wait(10s)
    expect receive("ann") == "FORECAST w unknown sensor=core why=silent"
    expect receive("bob") == ""
  })
}

// ## A clock that's set back

test "a reading that was dated by a fast clock doesn't get a hot girder called cool" {
  with_girder(() => {
    set_clock("20:00")
    for sensor in ["core", "edge"] { _ = record(sensor, "20:00 20") }

    set_clock("08:00")
    for sensor in ["core", "edge"] { _ = record(sensor, "08:00 70") }
    expect send("ann", "WAIT uncover g strength>=0 temperature<=30")
      == "OK\nFORECAST uncover unknown sensor=core why=in_the_future"
  })
}

test "a clock that has fallen behind doesn't keep an old, cool reading fresh" {
  with_girder(() => {
    for sensor in ["core", "edge"] { _ = record(sensor, "08:00 20") }

    set_clock("01:00")
    wait(2h)
    expect send("plant", "READINGS g core 10:00 70") == "ERR in_the_future"
    expect completed(send("ann", "WAIT uncover g strength>=0 temperature<=30")) == []
  })
}

test "a girder isn't called strong for hours that the clock says are still to come" {
  with_girder(() => {
    for sensor in ["core", "edge"] { _ = record(sensor, "06:00 60 06:30 60 07:00 60 07:30 60") }

    set_clock("06:10")
    expect send("ann", "WAIT lift g strength>=9")
      == "OK\nFORECAST lift unknown sensor=core why=in_the_future"

    // The call goes on waiting, and needs no new reading once the clock is right.
    set_clock("08:00")
    wait(10s)
    expect completed(receive("ann")) == ["lift"]
  })
}

test "a reading that was dated by a fast clock holds up calls only where it's counted" {
  with_girder(() => {
    set_clock("20:00")
    for sensor in ["core", "edge", "air"] { _ = record(sensor, "06:00 60 06:10 60 20:00 20") }

    set_clock("08:00")
    expect send("plant", "STRIKE g core 20:00 20:00") == "OK maturity=600"
    expect send("plant", "STRIKE g edge 20:00 20:00 air") == "OK maturity=600"
    expect send("ann", "WAIT lift g strength>=1")
      == "OK\nFORECAST lift unknown sensor=edge why=in_the_future"
    expect send("plant", "STRIKE g air 20:00 20:00") == "OK maturity=600"
    expect receive("ann").ends_with("strength=1.00 weakest=core corrected=core,edge,air")
  })
}
