// Cast times, and the readings from before them.
import server/scenarios { kill, power_loss }
import ./harness {
  at, completed, receive, reconnect_plant, record, restart_after, send, send_at_once, set_clock,
  with_core, with_girder, with_sensors,
}

with scenarios

// Starts the server with the girder g, which was defined as cast at 06:30 but poured at 07:00. It's
// now 08:00.
fn with_late_pour(scenario: fn()) {
  with_sensors("06:30", "core edge", () => {
    _ = record("core", "06:30 20 07:00 60 07:30 60 08:00 60")
    _ = record("edge", "06:30 20 07:00 50 07:30 50 08:00 50")
    scenario()
  })
}

const status_as_defined = "OK strength=23.50 weakest=edge maturity=core:4800,edge:4050"

fn status_as_poured() -> Text {
  "OK strength=20.00 weakest=edge maturity=core:3600,edge:3000 cast={at("07:00")}"
}

// ## Correcting a cast time

test "a corrected cast time can be repeated, and outlasts a repeated definition and a restart" {
  with_late_pour(() => {
    expect send("ann", "STATUS g") == status_as_defined
    expect send("plant", "CAST g 07:00") == "OK"
    expect send("ann", "STATUS g") == status_as_poured()

    expect send("plant", "CAST g 07:00") == "OK"
    expect send("plant", "GIRDER g m 06:30 core edge") == "OK"
    expect send("plant", "GIRDER g m 07:00 core edge") == "ERR name_taken"
    expect send("ann", "STATUS g") == status_as_poured()

    restart_after(power_loss)
    expect send("plant", "STATUS g") == status_as_poured()
    expect send("plant", "CAST g 06:30") == "OK"
    expect send("plant", "STATUS g") == status_as_defined
  })
}

test "replies, completions and open calls' forecasts go by a corrected cast time" {
  with_late_pour(() => {
    expect send("plant", "CAST g 07:00") == "OK"
    expect send("plant", "READINGS g edge 06:50 50 07:50 50") == "OK maturity=3000 before_cast=1"
    expect send("plant", "WAIT lift g strength>=20") == """
      OK
      SENSOR lift core strength=22.00 maturity=3600
      READING lift core {at("07:00")} 60.0
      READING lift core {at("07:30")} 60.0
      READING lift core {at("08:00")} 60.0
      SENSOR lift edge strength=20.00 maturity=3000
      READING lift edge {at("07:00")} 50.0
      READING lift edge {at("07:30")} 50.0
      READING lift edge {at("07:50")} 50.0
      READING lift edge {at("08:00")} 50.0
      READY lift {at("08:00")} strength=20.00 weakest=edge cast={at("07:00")}
      """

    expect send("ann", "WAIT more g strength>=22") == "OK\nFORECAST more {at("08:12")} sensor=edge"
    expect send("plant", "CAST g 07:01") == "OK"
    expect receive("ann") == "FORECAST more {at("08:42")} sensor=edge"
    expect send("plant", "CAST g 08:10") == "OK"
    expect receive("ann") == "FORECAST more unknown sensor=core why=no_readings"
    expect send("ann", "STATUS g")
      == "OK strength=0.00 weakest=core maturity=core:0,edge:0 cast={at("08:10")}"

    set_clock("08:05")
    expect send("plant", "CAST g 06:30") == "OK"
    expect receive("ann").ends_with("\nREADY more {at("08:05")} strength=24.00 weakest=edge")
  })
}

test "a name that's used for a new pour keeps the old one's credit until it gets a CAST" {
  with_core("2027-01-08T07:00:00Z", () => {
    yesterday = ["07:00", "07:30", "08:00"].map(time => "2027-01-08T{time}:00Z 60").join(" ")
    expect send("plant", "READINGS g core {yesterday}") == "OK maturity=3600 before_cast=0"

    expect send("plant", "GIRDER g m 07:55 core") == "ERR name_taken"
    expect record("core", "07:55 20 08:00 20") == 3700
    expect send("plant", "CAST g 07:55") == "OK"
    expect send("plant", "STATUS g")
      == "OK strength=0.66 weakest=core maturity=core:100 cast={at("07:55")}"
    expect send("plant", "WAIT lift g strength>=20")
      == "OK\nFORECAST lift {at("10:25")} sensor=core"
  })
}

test "a CAST to the year 9999 stops a girder's calls from completing" {
  with_core("07:00", () => {
    _ = record("core", "07:00 60 07:30 60 08:00 60")
    expect send("plant", "CAST g 9999-01-01T00:00:00Z") == "OK"
    expect send("plant", "WAIT w g strength>=0")
      == "OK\nFORECAST w unknown sensor=core why=no_readings"
    expect send("plant", "READINGS g core 07:45 60") == "OK maturity=0 before_cast=1"
    expect send("plant", "STATUS g")
      == "OK strength=0.00 weakest=core maturity=core:0 cast=9999-01-01T00:00:00Z"
  })
}

test "a CAST that's rejected changes nothing" {
  with_late_pour(() => {
    expect send("plant", "CAST g 07:00") == "OK"
    expect send("plant", "CAST nowhere 08:00") == "ERR no_such_girder"
    expect send("plant", "CAST g onward") == "ERR bad_time"
    expect send("plant", "CAST g") == "ERR bad_arguments"
    expect send("plant", "CAST g 08:00 edge") == "ERR bad_arguments"
    expect send("ann", "CAST g 08:00") == "ERR forbidden"
    expect send("ann", "STATUS g") == status_as_poured()
  })
}

// ## Readings from before the cast

test "readings from before the cast aren't counted" {
  with_girder(() => {
    expect send("plant", "READINGS g core 05:50 60 06:00 60 06:10 60")
      == "OK maturity=600 before_cast=1"
  })
}

test "readings from an earlier cast time stop counting when the defined one is put back" {
  with_core("07:30", () => {
    expect send("plant", "CAST g 07:00") == "OK"
    expect record("core", "07:00 40 07:30 40 08:00 40") == 2400
    expect send("plant", "CAST g 07:30") == "OK"
    expect send("ann", "STATUS g") == "OK strength=8.00 weakest=core maturity=core:1200"
  })
}

test "readings from before the defined cast are listed and counted only once it's moved earlier" {
  with_core("07:30", () => {
    expect send("plant", "READINGS g core 06:30 60 07:00 60 07:30 60 08:00 60")
      == "OK maturity=1800 before_cast=2"
    expect send("ann", "WAIT w g strength>=12") == """
      OK
      SENSOR w core strength=12.00 maturity=1800
      READING w core {at("07:30")} 60.0
      READING w core {at("08:00")} 60.0
      READY w {at("08:00")} strength=12.00 weakest=core
      """

    expect send("ann", "WAIT more g strength>=28") == "OK\nFORECAST more {at("09:00")} sensor=core"
    expect send("plant", "CAST g 06:30") == "OK"
    expect receive("ann") == """
      SENSOR more core strength=28.00 maturity=5400
      READING more core {at("06:30")} 60.0
      READING more core {at("07:00")} 60.0
      READING more core {at("07:30")} 60.0
      READING more core {at("08:00")} 60.0
      READY more {at("08:00")} strength=28.00 weakest=core cast={at("06:30")}
      """
  })
}

test "readings from before the defined cast outlast a kill, and aren't taken for a CAST" {
  with_core("07:30", () => {
    expect send("plant", "READINGS g core 07:00 40 07:00 80 07:30 60 08:00 60")
      == "OK maturity=1800 before_cast=2"

    restart_after(kill)
    expect send("plant", "GIRDER g m 07:30 core") == "OK"
    expect send("plant", "STATUS g") == "OK strength=12.00 weakest=core maturity=core:1800"
    expect send("plant", "CAST g 07:00") == "OK"
    expect send("plant", "WAIT w g strength>=21") == """
      OK
      SENSOR w core strength=21.00 maturity=3300
      READING w core {at("07:00")} 40.0
      READING w core {at("07:00")} 80.0
      READING w core {at("07:30")} 60.0
      READING w core {at("08:00")} 60.0
      READY w {at("08:00")} strength=21.00 weakest=core cast={at("07:00")}
      """
  })
}

test "a cold reading from before a corrected cast lowers the total when that's moved back" {
  with_core("07:00", () => {
    _ = record("core", "07:00 60 07:30 60 08:00 60")
    expect send("plant", "CAST g 07:30") == "OK"
    expect send("plant", "READINGS g core 07:15 0") == "OK maturity=1800 before_cast=1"
    expect send("plant", "CAST g 07:00") == "OK"
    expect send("ann", "STATUS g") == "OK strength=18.00 weakest=core maturity=core:2700"
  })
}

test "hot readings that arrive under a wrong cast time hold up a call once it's put right" {
  with_core("06:30", () => {
    _ = record("core", "06:30 60 07:00 60 07:30 60 07:40 30")
    expect send("plant", "CAST g 2027-01-10T08:00:00Z") == "OK"
    expect send("plant", "READINGS g core 07:50 70 08:00 80") == "OK maturity=0 before_cast=2"

    restart_after(kill)
    expect send("plant", "WAIT u g strength>=20 temperature<=35")
      == "OK\nFORECAST u unknown sensor=core why=no_readings"
    expect send("plant", "CAST g 06:30") == "OK\nFORECAST u unknown sensor=core why=not_cooling"
    expect send("plant", "STATUS g") == "OK strength=27.66 weakest=core maturity=core:5300"
  })
}

test "a cooling forecast doesn't go by the form's warmth from before the cast" {
  with_core("07:00", () => {
    _ = record("core", "07:00 80 07:30 40 08:00 50")
    expect send("ann", "WAIT u g strength>=1 temperature<=35")
      == "OK\nFORECAST u {at("08:30")} sensor=core"
    expect send("plant", "CAST g 07:30") == "OK"
    expect receive("ann") == "FORECAST u unknown sensor=core why=not_cooling"
    _ = record("core", "07:45 50")
    expect receive("ann") == ""
  })
}

test "a completion shows a span whole, but no struck or borrowed reading from before the cast" {
  with_sensors("07:00", "edge backup?", () => {
    _ = record("edge", "07:00 120 07:20 120 07:40 40 08:00 40")
    _ = record("backup", "07:00 30 07:20 30")
    expect send("plant", "STRIKE g edge 07:00 07:20 backup") == "OK maturity=2100"
    expect send("plant", "CAST g 07:20") == "OK"
    expect send("ann", "WAIT w g strength>=10") == """
      OK
      STRIKE w edge {at("07:00")} {at("07:20")} spare=backup
      STRUCK w edge {at("07:20")} 120.0
      SENSOR w edge strength=10.00 maturity=1500
      READING w edge {at("07:20")} 30.0 from=backup
      READING w edge {at("07:40")} 40.0
      READING w edge {at("08:00")} 40.0
      READY w {at("08:00")} strength=10.00 weakest=edge corrected=edge cast={at("07:20")}
      """
  })
}

test "struck and borrowed readings from before the defined cast wait for it to move too" {
  with_sensors("07:40", "edge backup?", () => {
    expect send("plant", "READINGS g edge 07:00 120 07:20 120 07:40 40 08:00 40")
      == "OK maturity=800 before_cast=2"
    expect send("plant", "READINGS g backup 07:00 30 07:20 30") == "OK maturity=0 before_cast=2"
    expect send("plant", "STRIKE g edge 07:00 07:20 backup") == "OK maturity=800"
    expect send("ann", "WAIT w g strength>=5") == """
      OK
      STRIKE w edge {at("07:00")} {at("07:20")} spare=backup
      SENSOR w edge strength=5.33 maturity=800
      READING w edge {at("07:40")} 40.0
      READING w edge {at("08:00")} 40.0
      READY w {at("08:00")} strength=5.33 weakest=edge corrected=edge
      """

    expect send("plant", "CAST g 07:00") == "OK"
    expect send("ann", "STATUS g")
      == "OK strength=14.00 weakest=edge maturity=edge:2100,backup:600 corrected=edge cast={at("07:00")}"
  })
}

// ## Races and failures

test "a CAST, a strike, readings and a call that arrive at once come to the same in any order" {
  with_late_pour(() => {
    expect send("plant", "CAST g 07:30") == "OK"
    requests = [
      "CAST g 07:00",
      "STRIKE g edge 06:30 07:00 core",
      "READINGS g core 06:45 120 07:45 60",
      "WAIT lift g strength>=20",
    ]

    replies = send_at_once(requests)
    expect send("ann", "STATUS g")
      == "OK strength=20.50 weakest=edge maturity=core:3600,edge:3150 corrected=edge cast={at("07:00")}"

    lines = "{replies[3]}\n{receive("client-3")}"
    expect completed(lines) == ["lift"]
    expect lines.trim_end().ends_with(" cast={at("07:00")}")
    for line in lines.lines().filter(line => not line.starts_with("STRIKE ")) {
      expect not line.contains("T06:")
    }
  })
}

test "whatever fails, a confirmed cast time is kept with all of its totals, and can be sent again" {
  with_late_pour(() => {
    reply = simulate(() => send("plant", "CAST g 07:00"))

    reconnect_plant()
    status = send("plant", "STATUS g")
    expect status == status_as_poured()
      or (status == status_as_defined and not reply.starts_with("OK"))
    expect send("plant", "CAST g 07:00") == "OK"
    expect send("plant", "STATUS g") == status_as_poured()
  })
}
