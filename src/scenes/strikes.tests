// Striking and restoring spans, and the spares that stand in.
import server/scenarios { power_loss }
import ./harness {
  at, completed, receive, reconnect_plant, record, restart_after, send, send_at_once, with_core,
  with_girder, with_sensors,
}

with scenarios

// Starts the server with the girder g, whose edge stuck at 120 °C at 07:40. It's now 08:00.
fn with_stuck_edge(scenario: fn()) {
  with_sensors("07:00", "core edge backup?", () => {
    _ = record("core", "07:00 70 07:30 70 08:00 70")
    _ = record("edge", "07:00 40 07:20 40 07:40 120 08:00 120")
    _ = record("backup", "07:00 30 07:20 30 07:40 50 08:00 50")
    scenario()
  })
}

// Starts the server with the girder g, whose core reads falsely cool at 07:40. It's now 08:00.
fn with_cool_core(scenario: fn()) {
  with_sensors("07:00", "core backup?", () => {
    _ = record("core", "07:00 70 07:20 70 07:40 30")
    _ = record("backup", "07:40 70 08:00 60")
    scenario()
  })
}

// ## Spans

test "a stuck sensor is struck out, and its call completes once a spare stands in" {
  with_stuck_edge(() => {
    expect send("plant", "STRIKE g edge 07:40 onward") == "OK maturity=800"
    expect send("ann", "STATUS g")
      == "OK strength=5.33 weakest=edge maturity=core:4200,edge:800,backup:2400 corrected=edge"
    expect send("ann", "WAIT lift g strength>=18")
      == "OK\nFORECAST lift unknown sensor=edge why=silent"

    expect send("plant", "STRIKE g edge 07:40 onward backup") == "OK maturity=2700"
    expect receive("ann") == """
      STRIKE lift edge {at("07:40")} onward spare=backup
      STRUCK lift edge {at("07:40")} 120.0
      STRUCK lift edge {at("08:00")} 120.0
      SENSOR lift core strength=24.00 maturity=4200
      READING lift core {at("07:00")} 70.0
      READING lift core {at("07:30")} 70.0
      READING lift core {at("08:00")} 70.0
      SENSOR lift edge strength=18.00 maturity=2700
      READING lift edge {at("07:00")} 40.0
      READING lift edge {at("07:20")} 40.0
      READING lift edge {at("07:40")} 50.0 from=backup
      READING lift edge {at("08:00")} 50.0 from=backup
      READY lift {at("08:00")} strength=18.00 weakest=edge corrected=edge
      """

    expect send("plant", "STRIKE g edge 07:00 onward") == "OK maturity=0"
    expect receive("ann") == ""
  })
}

test "spans join and split, and strike out readings that arrive later" {
  with_core("06:30", () => {
    expect send("plant", "STRIKE g core 06:50 07:10") == "OK maturity=0"
    expect send("plant", "STRIKE g core 07:00 07:20") == "OK maturity=0"
    first_hour = "06:30 60 06:40 60 06:50 60 07:00 60 07:10 60 07:20 60"
    expect record("core", "{first_hour} 07:30 60 07:40 -40 07:50 60 08:00 60") == 1400
    expect send("plant", "STRIKE g core 07:40 07:40") == "OK maturity=2400"
    expect send("plant", "RESTORE g core 07:00 07:10") == "OK maturity=5400"

    lines = send("ann", "WAIT w g strength>=28")
    expect lines.starts_with("""
      OK
      STRIKE w core {at("06:50")} 2027-01-09T06:59:59Z
      STRUCK w core {at("06:50")} 60.0
      STRIKE w core 2027-01-09T07:10:01Z {at("07:20")}
      STRUCK w core {at("07:20")} 60.0
      STRIKE w core {at("07:40")} {at("07:40")}
      STRUCK w core {at("07:40")} -40.0
      SENSOR w core strength=28.00 maturity=5400
      """)
    expect lines.count("\nREADING ") == 7
    expect completed(lines) == ["w"]
  })
}

test "late readings follow the spans, which outlast a power failure and can be restored" {
  with_stuck_edge(() => {
    expect send("plant", "STRIKE g edge 07:40 onward backup") == "OK maturity=2700"
    expect record("edge", "07:50 120") == 2700
    expect record("backup", "07:50 60") == 2500
    expect send("ann", "STATUS g").contains("edge:2800")
    expect send("plant", "STRIKE g backup 07:55 08:00 core") == "OK maturity=2600"
    status = "OK strength=15.00 weakest=edge maturity=core:4200,edge:2250,backup:2600 corrected=edge,backup"
    expect send("ann", "STATUS g") == status

    restart_after(power_loss)
    expect send("plant", "STATUS g") == status
    for _ in 0..2 {
      expect send("plant", "RESTORE g edge 07:00 onward") == "OK maturity=4800"
    }

    expect send("plant", "RESTORE g backup 07:00 onward") == "OK maturity=2500"
    expect send("plant", "STATUS g")
      == "OK strength=24.00 weakest=core maturity=core:4200,edge:4800,backup:2500"
  })
}

test "a restore completes an open call, which then shows no strike" {
  with_stuck_edge(() => {
    expect send("plant", "STRIKE g edge 07:00 onward") == "OK maturity=0"
    expect send("ann", "WAIT lift g strength>=18")
      == "OK\nFORECAST lift unknown sensor=edge why=no_readings"
    expect send("plant", "RESTORE g edge 07:00 onward") == "OK maturity=4800"
    lines = receive("ann")
    expect lines.starts_with("SENSOR lift core")
    expect lines.ends_with("READY lift {at("08:00")} strength=24.00 weakest=core")
  })
}

test "once a hot reading is struck, an earlier cool one can complete a call to uncover" {
  with_core("07:40", () => {
    _ = record("core", "07:40 30 07:50 30 08:00 120")
    expect send("ann", "WAIT u g strength>=1 temperature<=35")
      == "OK\nFORECAST u unknown sensor=core why=not_cooling"
    expect send("plant", "STRIKE g core 08:00 08:00") == "OK maturity=300"
    expect receive("ann")
      .ends_with("\nREADY u {at("08:00")} strength=2.00 weakest=core corrected=core")
  })
}

test "a strike or a restore that's rejected changes nothing" {
  with_cool_core(() => {
    status = send("ann", "STATUS g")
    expect send("plant", "STRIKE g core 08:00 07:59") == "ERR bad_span"
    expect send("plant", "STRIKE g core 07:59 08:00 core") == "ERR bad_spare"
    expect send("plant", "STRIKE g core 07:59 08:00 nowhere") == "ERR no_such_sensor"
    expect send("plant", "STRIKE g core onward 08:00") == "ERR bad_time"
    expect send("plant", "RESTORE g core 07:59 08:00 backup") == "ERR bad_arguments"
    for command in ["STRIKE", "RESTORE"] {
      expect send("ann", "{command} g core 07:59 08:00") == "ERR forbidden"
      expect send("plant", "{command} h core 07:59 08:00") == "ERR no_such_girder"
      expect send("plant", "{command} g top 07:59 08:00") == "ERR no_such_sensor"
    }

    expect send("ann", "STATUS g") == status
  })
}

test "a sensor may have 64 spans" {
  with_cool_core(() => {
    for minute in 1..=64 {
      moment = "0{8 + minute / 60}:{(minute % 60).zero_pad(2)}"
      expect send("plant", "STRIKE g backup {moment} {moment}") == "OK maturity=1300"
    }

    expect send("plant", "STRIKE g backup 09:05 09:05") == "ERR too_many_strikes"
    expect send("plant", "STRIKE g backup 09:04 09:05") == "OK maturity=1300"
  })
}

// ## Spares

test "cooling and its forecast go by a spare's readings" {
  with_cool_core(() => {
    expect send("plant", "STRIKE g core 07:40 onward backup") == "OK maturity=4100"
    expect send("ann", "WAIT u g strength>=10 temperature<=35")
      == "OK\nFORECAST u {at("10:30")} sensor=core"

    _ = record("core", "08:01 30")
    expect receive("ann") == ""
    _ = record("backup", "08:01 35")
    expect completed(receive("ann")) == ["u"]
  })
}

test "a spare stands in for a sensor that never reported" {
  with_girder(() => {
    _ = record("core", "06:00 60 06:10 60")
    expect send("plant", "STRIKE g edge 05:00 onward air") == "OK maturity=0"
    expect completed(send("ann", "WAIT lift g strength>=1")) == []
    _ = record("air", "06:00 60 06:10 60")
    expect completed(receive("ann")) == ["lift"]
  })
}

test "a completion shows the span of a sensor that isn't required, but not what it borrowed" {
  with_sensors("07:00", "core air? backup?", () => {
    _ = record("core", "07:00 60 07:30 60 08:00 60")
    _ = record("air", "07:00 10 07:30 99 08:00 10")
    _ = record("backup", "07:30 12")
    expect send("plant", "STRIKE g air 07:30 07:30 backup") == "OK maturity=660"
    expect send("plant", "WAIT w g strength>=20") == """
      OK
      STRIKE w air {at("07:30")} {at("07:30")} spare=backup
      STRUCK w air {at("07:30")} 99.0
      SENSOR w core strength=22.00 maturity=3600
      READING w core {at("07:00")} 60.0
      READING w core {at("07:30")} 60.0
      READING w core {at("08:00")} 60.0
      READY w {at("08:00")} strength=22.00 weakest=core corrected=air
      """
  })
}

// ## Races and failures

test "strikes, readings and a call that arrive at once come to the same in any order" {
  with_stuck_edge(() => {
    expect send("plant", "STRIKE g edge 07:40 onward") == "OK maturity=800"
    requests = [
      "STRIKE g edge 07:40 onward backup",
      "STRIKE g backup 07:55 08:00 core",
      "READINGS g edge 07:50 120",
      "READINGS g backup 07:50 60",
      "WAIT lift g strength>=15",
    ]

    replies = send_at_once(requests)
    expect send("ann", "STATUS g").contains(" maturity=core:4200,edge:2250,backup:2600 ")

    lines = "{replies[4]}\n{receive("client-4")}"
    expect completed(lines) == ["lift"]
    expect lines.contains("STRIKE lift edge {at("07:40")} onward spare=backup\n")
    expect not lines.lines().any(line => line.starts_with("READING") and line.contains(" 120.0"))
  })
}

test "whatever fails, a confirmed strike is kept with all of its totals, and can be sent again" {
  with_stuck_edge(() => {
    expect send("plant", "STRIKE g edge 07:40 onward backup") == "OK maturity=2700"
    before = send("plant", "STATUS g")
    after = "OK strength=11.33 weakest=edge maturity=core:4200,edge:1700,backup:1400"
    reply = simulate(() => send("plant", "STRIKE g backup 08:00 onward"))

    reconnect_plant()
    status = send("plant", "STATUS g")
    expect status == "{after} corrected=edge,backup"
      or (status == before and not reply.starts_with("OK"))
    expect send("plant", "STRIKE g backup 08:00 onward") == "OK maturity=1400"
    expect send("plant", "STATUS g") == "{after} corrected=edge,backup"
  })
}
