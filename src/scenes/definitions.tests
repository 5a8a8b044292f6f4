// Mixes and girders, and that each girder goes by its own mix.
import tasks
import server/scenarios { power_loss }
import ./harness {
  at, completed, log_in_as_plant, mix, receive, record, restart_after, send, set_clock, with_server,
  with_two_girders,
}

with scenarios

test "a mix survives a power failure, and can be repeated but not changed" {
  with_server(() => {
    expect send("plant", mix) == "OK"
    restart_after(power_loss)
    expect send("plant", "MIX fast 0 30 0:0 100:40") == "ERR name_taken"
    expect send("plant", mix) == "OK"
  })
}

test "a curve can't give strength to concrete that has no maturity" {
  with_server(() => {
    expect send("plant", "MIX z 0 30 0:25 9000:40") == "ERR bad_curve"
    expect send("plant", "MIX z 0 30 0:0.01") == "ERR bad_curve"
    expect send("plant", "MIX z 0 30 3000:20 9000:40") == "OK"
    expect send("plant", "MIX z 0 30 0:25 9000:40") == "ERR bad_curve"
  })
}

test "a girder needs its mix, and can be repeated but not changed" {
  with_server(() => {
    girder = "GIRDER g fast 06:00 core edge"
    expect send("plant", girder) == "ERR no_such_mix"
    for request in [mix, girder[..], girder[..]] { expect send("plant", request) == "OK" }
    expect send("plant", "{girder}?") == "ERR name_taken"
  })
}

// ## Two girders

test "the same readings give each girder the total and the strength of its own mix" {
  with_two_girders(() => {
    pairs = "06:00 60 06:30 60 07:30 60"
    for sensor in ["core", "edge"] {
      expect record(sensor, pairs) == 1800
      expect record(sensor, pairs, girder: "g2") == 4500
    }

    expect send("ann", "STATUS g")
      == "OK strength=3.00 weakest=core maturity=core:1800,edge:1800,air:0"
    expect send("ann", "STATUS g2")
      == "OK strength=0.90 weakest=core maturity=core:4500,edge:4500,air:0"
    expect send("ann", "WAIT ship g2 strength>=10.01") == "ERR beyond_curve"
    expect send("ann", "WAIT ship g strength>=10.01").starts_with("OK")
  })
}

test "a call is judged by its own girder's curve, and completes with its own girder's readings" {
  with_two_girders(() => {
    for sensor in ["core", "edge"] { _ = record(sensor, "07:00 60 08:00 60", girder: "g2") }
    expect send("ann", "WAIT a g2 strength>=1") == "OK\nFORECAST a {at("08:40")} sensor=core"
    expect send("ann", "WAIT b g strength>=1")
      == "OK\nFORECAST b unknown sensor=core why=no_readings"

    for sensor in ["core", "edge"] { _ = record(sensor, "06:00 90 06:30 90 07:00 90 07:30 90") }
    expect completed(receive("ann")) == ["b"]

    _ = record("core", "06:00 70", girder: "g2")
    expect completed(receive("ann")) == []

    set_clock("08:05")
    _ = record("edge", "06:20 60", girder: "g2")
    expect receive("ann") == """
      SENSOR a core strength=1.26 maturity=6300
      READING a core {at("06:00")} 70.0
      READING a core {at("07:00")} 60.0
      READING a core {at("08:00")} 60.0
      SENSOR a edge strength=1.00 maturity=5000
      READING a edge {at("06:20")} 60.0
      READING a edge {at("07:00")} 60.0
      READING a edge {at("08:00")} 60.0
      READY a {at("08:05")} strength=1.00 weakest=edge
      """
  })
}

test "two girders' readings that arrive at once complete only the call that they justify" {
  with_two_girders(() => {
    for girder in ["g", "g2"] { _ = send("ann", "WAIT {girder} {girder} strength>=1") }
    loggers = [("g", "core"), ("g", "edge"), ("g2", "core"), ("g2", "edge")]
    for i in 0..4 { log_in_as_plant("logger-{i}") }
    totals = simulate(only: [], () => tasks.map_index(4, i => {
      record(loggers[i].1, "07:30 60 08:00 60", "logger-{i}", loggers[i].0)
    }))

    expect totals == [1800, 1800, 1500, 1500]
    expect completed(receive("ann")) == ["g"]
  })
}
