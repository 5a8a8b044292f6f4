// Recording readings, and the totals that they come to.
import tasks
import server/scenarios { send_sigterm }
import ./harness {
  at, log_in_as_plant, reconnect_plant, record, restart_after, send, with_core, with_girder,
}

with scenarios

// ## Totals

test "late readings fill a gap or lower the total, and repeats change nothing" {
  with_girder(() => {
    expect record("core", "07:00 60 06:00 60") == 0
    expect record("core", "06:30 60") == 3600
    expect record("core", "06:30 60 06:00 60") == 3600
    expect record("core", "06:10 20") == 3000
    expect record("core", "06:10 90") == 3000
  })
}

test "the weakest required sensor decides the strength" {
  with_girder(() => {
    expect record("core", "06:00 60 06:30 60") == 1800
    expect send("ann", "STATUS g")
      == "OK strength=0.00 weakest=edge maturity=core:1800,edge:0,air:0"

    expect record("edge", "06:00 50 06:30 50 07:00 50") == 3000
    expect send("ann", "STATUS g")
      == "OK strength=3.00 weakest=core maturity=core:1800,edge:3000,air:0"
    expect send("ann", "STATUS h") == "ERR no_such_girder"
  })
}

test "loggers that send one sensor's readings at once get the same total in any order" {
  with_girder(() => {
    for i in 0..3 { log_in_as_plant("logger-{i}") }
    batches = ["06:00 20 06:40 60", "06:20 50 06:40 60", "06:20 40 07:00 60"]
    _ = simulate(only: [], () => tasks.map_index(3, i => record("core", batches[i], "logger-{i}")))
    expect record("core", "06:00 20") == 600 + 1000 + 1200
  })
}

// This runs many times, each with a different fault inside `simulate`: a crash, a power loss, a
// full disk or a failed sync, at each write and sync in turn.
test "whatever fails, confirmed readings are kept, and sending them again is safe" {
  with_girder(() => {
    expect record("core", "06:00 60") == 0
    reply = simulate(() => send("plant", "READINGS g core 06:10 60 06:20 60"))

    reconnect_plant()
    total = record("core", "06:00 60")
    expect total == 1200 or (total == 0 and not reply.starts_with("OK"))
    expect record("core", "06:10 60 06:20 60") == 1200
  })
}

// ## Readings that are left out or refused

test "readings need a girder and one of its sensors" {
  with_girder(() => {
    expect send("plant", "READINGS h core 07:00 60") == "ERR no_such_girder"
    expect send("plant", "READINGS g top 07:00 60") == "ERR no_such_sensor"
  })
}

test "a reading from over a minute ahead is left out" {
  with_girder(() => {
    expect send("plant", "READINGS g core 07:50 60 08:02 60")
      == "OK maturity=0 before_cast=0 out_of_range=0 in_the_future=1"
    expect record("core", "08:00 60 08:01 60") == 660
  })
}

test "a reading that's left out is counted once, and isn't saved" {
  with_core("07:30", () => {
    pairs = "07:20 20 07:20 -127 07:30 -50 07:40 120 07:45 120.1 07:48 -50.1 07:50 60"
    expect send("plant", "READINGS g core {pairs} 18:00 999 18:00 20")
      == "OK maturity=1250 before_cast=1 out_of_range=4 in_the_future=1"
    expect send("plant", "WAIT c g strength>=8") == """
      OK
      SENSOR c core strength=8.33 maturity=1250
      READING c core {at("07:30")} -50.0
      READING c core {at("07:40")} 120.0
      READING c core {at("07:50")} 60.0
      READY c {at("08:00")} strength=8.33 weakest=core
      """
  })
}

test "a logger's code for a fault is left out, though it has two decimal places" {
  with_core("07:50", () => {
    expect send("plant", "READINGS g core 07:50 20 07:55 327.67 07:56 120.01 08:00 20")
      == "OK maturity=200 before_cast=0 out_of_range=2 in_the_future=0"
    expect send("plant", "READINGS g core 07:55 60 08:00 20.25") == "ERR bad_temperature"
  })
}

test "a hot reading holds up a call to uncover, though a bad one came with it" {
  (pairs, reply) = each(
    ("07:59 70 08:00 -127", "OK maturity=5250 before_cast=0 out_of_range=1 in_the_future=0"),
    ("18:00 70 08:00 70", "OK maturity=5300 before_cast=0 out_of_range=0 in_the_future=1"),
  )
  with_core("06:30", () => {
    expect record("core", "06:30 70 07:00 70 07:30 50 07:40 30") == 4300
    for _ in 0..2 { expect send("plant", "READINGS g core {pairs}") == reply }
    expect send("plant", "WAIT uncover g strength>=20 temperature<=35")
      == "OK\nFORECAST uncover unknown sensor=core why=not_cooling"
  })
}

test "a request is rejected whole if it's malformed, or if all of its readings are bad" {
  with_core("07:30", () => {
    expect record("core", "07:30 -50 07:40 120 07:50 60") == 1250
    expect send("plant", "READINGS g core 18:00 20") == "ERR in_the_future"
    for pairs in [
      "08:00 -127",
      "18:00 20 08:00 -127",
      "07:55 60 08:00 20.25",
      "07:55 60 08:00 warm",
    ] {
      expect send("plant", "READINGS g core {pairs}") == "ERR bad_temperature"
    }

    expect send("plant", "READINGS g core 07:55 60 noon 60") == "ERR bad_time"
    expect send("plant", "READINGS g core 07:55 60 08:00") == "ERR bad_arguments"

    status = "OK strength=8.33 weakest=core maturity=core:1250"
    expect send("plant", "STATUS g") == status
    restart_after(send_sigterm)
    expect send("plant", "STATUS g") == status
  })
}

test "of a request with only bad readings, a temperature is refused first and a date last" {
  with_core("07:30", () => {
    expect send("ann", "READINGS g core 08:00 -127") == "ERR bad_temperature"
    expect send("plant", "READINGS h core 18:00 20 08:00 -127") == "ERR bad_temperature"
    expect send("plant", "READINGS h core 18:00 20") == "ERR no_such_girder"
    expect send("plant", "READINGS g top 18:00 20") == "ERR no_such_sensor"
  })
}
