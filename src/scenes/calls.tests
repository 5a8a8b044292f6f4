// Opening, canceling and completing calls.
import time
import server/scenarios { send_sigterm, wait }
import ./harness {
  at, completed, receive, record, send, send_at_once, set_clock, start_again, with_core,
  with_girder,
}

with scenarios

test "a call waits for the weakest sensor, and completes once, with its readings" {
  with_girder(() => {
    expect completed(send("ann", "WAIT lift g strength>=3")) == []
    _ = record("core", "06:00 60 06:30 70 06:30 80")
    _ = record("edge", "06:00 60 06:40 60")
    _ = record("air", "06:00 5")
    expect completed(receive("ann")) == []

    set_clock("08:05")
    _ = record("edge", "06:20 60")
    expect receive("ann") == """
      SENSOR lift core strength=3.25 maturity=1950
      READING lift core {at("06:00")} 60.0
      READING lift core {at("06:30")} 70.0
      READING lift core {at("06:30")} 80.0
      SENSOR lift edge strength=4.00 maturity=2400
      READING lift edge {at("06:00")} 60.0
      READING lift edge {at("06:20")} 60.0
      READING lift edge {at("06:40")} 60.0
      READY lift {at("08:05")} strength=3.25 weakest=core
      """

    _ = record("edge", "07:00 60")
    expect receive("ann") == ""
    expect send("ann", "CANCEL lift") == "ERR no_such_call"
  })
}

test "a call to uncover needs the girder to be strong and cool at the same time" {
  with_girder(() => {
    for sensor in ["core", "edge"] { _ = record(sensor, "07:20 20 07:30 20") }
    expect completed(send("ann", "WAIT uncover g strength>=1 temperature<=30")) == []
    for sensor in ["core", "edge"] { _ = record(sensor, "07:50 60") }
    _ = record("core", "08:00 30")
    expect completed(receive("ann")) == []
    _ = record("edge", "08:00 30")
    expect completed(receive("ann")) == ["uncover"]
  })
}

test "a call needs a strength, so fresh concrete isn't called ready to uncover" {
  with_core("07:55", () => {
    _ = record("core", "07:55 20 08:00 21")
    expect send("plant", "WAIT u g temperature<=35") == "ERR needs_strength"
    expect send("plant", "WAIT u nowhere temperature<=35") == "ERR needs_strength"
    expect send("plant", "WAIT u g temperature<=warm") == "ERR bad_temperature"

    lines = send("plant", "WAIT u g temperature<=35 strength>=0")
    expect lines.starts_with("OK\n")
    expect lines.ends_with("READY u {at("08:00")} strength=0.68 weakest=core")

    _ = send("plant", "WAIT lift g strength>=20")
    expect send("plant", "WAIT lift g temperature<=35") == "ERR needs_strength"
  })
}

test "a call that could never complete is rejected" {
  with_girder(() => {
    expect send("ann", "WAIT lift g strength>=40.01") == "ERR beyond_curve"
    expect send("ann", "WAIT lift h strength>=1") == "ERR no_such_girder"
  })
}

test "a canceled call doesn't complete, and the others on its connection do" {
  with_girder(() => {
    for id in ["a", "b"] { _ = send("ann", "WAIT {id} g strength>=1") }
    expect send("ann", "WAIT a g strength>=2") == "ERR name_taken"
    expect send("bob", "CANCEL b") == "ERR no_such_call"
    expect send("ann", "CANCEL a") == "OK"
    for sensor in ["core", "edge"] { _ = record(sensor, "06:00 60 06:10 60") }
    expect completed(receive("ann")) == ["b"]
  })
}

test "a call outlasts a quiet night, and can be opened again after a restart" {
  with_girder(() => {
    _ = send("ann", "WAIT lift g strength>=1")
    wait(12h)
    for sensor in ["core", "edge"] { _ = record(sensor, "06:00 60 06:10 60") }
    expect completed(receive("ann")) == ["lift"]

    _ = send("ann", "WAIT ship g strength>=40")
    send_sigterm()
    expect receive("ann") == "BYE shutting_down"
    start_again()
    expect completed(send("plant", "WAIT lift g strength>=1")) == ["lift"]
  })
}

test "calls that are opened as the last readings arrive each complete once" {
  with_girder(() => {
    requests = [
      "READINGS g core 06:00 60 06:10 60",
      "READINGS g edge 06:00 60 06:10 60",
      "WAIT lift g strength>=1",
      "WAIT lift g strength>=1",
    ]

    replies = send_at_once(requests)
    for i in 2..4 {
      expect completed("{replies[i]}\n{receive("client-{i}")}") == ["lift"]
    }
  })
}

// ## Long completions

// These readings are far more than a connection buffers.
fn record_two_hours_of_core() {
  cast_at = time.parse(at("06:00")) else panic("that's a time")
  for batch in 0..2 {
    times = List.filled_by(1800, i => cast_at + 2s * (1800 * batch + i))
    request = "READINGS g core {times.map(moment => "{moment} 60").join(" ")}"
    expect send("plant", request).starts_with("OK")
  }
}

test "a client that's slow to read holds nobody up, and gets the readings that were judged" {
  with_girder(() => {
    record_two_hours_of_core()
    _ = send("ann", "WAIT lift g strength>=1")
    expect record("edge", "06:00 60 06:10 60") == 600
    expect record("edge", "06:05 0") == 300
    expect completed(send("bob", "WAIT lift g strength>=1")) == []

    lines = receive("ann").lines().map(line => Text(line))
    expect lines.count(line => line.starts_with("READING lift core")) == 3600
    expect lines.count(line => line.starts_with("READING lift edge")) == 2
    expect lines[lines.size - 1].ends_with("strength=1.00 weakest=edge")
  })
}

test "a call that's met while another's readings are being sent completes right after them" {
  with_girder(() => {
    record_two_hours_of_core()
    for request in ["WAIT ship g strength>=2", "WAIT lift g strength>=1"] {
      _ = send("ann", request)
    }

    expect record("edge", "06:00 60 06:10 60") == 600
    expect record("edge", "06:20 60") == 1200
    expect completed(receive("ann")) == ["lift", "ship"]
  })
}
