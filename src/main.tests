// These tests run the real main on a simulated network, disk and clock.
import server/scenarios { checkpoint, power_loss, send_sigterm, set_disk_fault, start, write_bytes }

with scenarios

fn with_server(scenario: fn()) {
  scenarios.run(main, settings: ["--listen", "127.0.0.1:8090"], scenario)
}

// Sends a request on the named connection, which stays open, and returns the lines that follow.
fn send(connection: Str, request: Str) -> Text {
  write_bytes(connection, "{request}\n", 1s).bytes().utf8_lossy().trim_end()
}

// At 60 °C, this mix gains 1 MPa every ten minutes, up to 40 MPa.
const mix = "MIX fast 0 30 0:0 24000:40"

test "a mix survives a power failure, and can be repeated but not changed" {
  with_server(() => {
    expect send("plant", mix) == "OK"
    power_loss()
    start([])
    expect send("again", "MIX fast 0 30 0:0 100:40") == "ERR name_taken"
    expect send("again", mix) == "OK"
  })
}

test "a girder needs its mix, and can be repeated but not changed" {
  with_server(() => {
    girder = "GIRDER g fast 2027-01-09T06:00:00Z core edge"
    expect send("plant", girder) == "ERR no_such_mix"
    for request in [mix, girder[..], girder[..]] { expect send("plant", request) == "OK" }
    expect send("plant", "{girder}?") == "ERR name_taken"
  })
}

test "a line that isn't a command closes the connection, and the lines after it aren't run" {
  with_server(() => {
    reply = write_bytes("plant", "HELLO\nMIX fast 0 30 1:1\n", 1s)
    expect reply.bytes() == "ERR unknown_command\n"
    expect reply.is_closed()
    expect send("again", mix) == "OK"
  })
}

test "a write that can't be saved isn't confirmed" {
  with_server(() => {
    set_disk_fault(:full)
    expect send("plant", "MIX fast 0 30 1:1") == "BYE store_failed"
    set_disk_fault(:ok)
    expect send("again", mix) == "OK"
  })
}

test "a shutdown doesn't wait for an idle client" {
  with_server(() => {
    expect send("plant", mix) == "OK"
    since = checkpoint()
    send_sigterm()
    expect since.exit_codes() == [0]
    expect checkpoint().at - since.at < 1000
  })
}
