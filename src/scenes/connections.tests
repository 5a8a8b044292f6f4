// Logging in, what each role may do, and how a connection ends.
import server/scenarios { checkpoint, send_sigterm, set_disk_fault, wait, write_bytes }
import ../main
import ./harness {
  completed, log_in_as_plant, mix, plant_token, receive, reconnect_plant, record, send,
  supervisor_token, with_core, with_girder, with_server,
}

with scenarios

// ## Access

test "nothing runs without a good token" {
  with_server(() => {
    for first_line in [mix, "LOGIN", "LOGIN plant", "LOGIN not-the-plant-token-0123"] {
      reply = write_bytes(first_line, "{first_line}\nMIX fast 0 30 1:1\n", 1s)
      expect reply.bytes() == "ERR bad_login\n"
      expect reply.is_closed()
    }

    expect send("plant", mix) == "OK"
  })
}

test "only the token that's named exactly plant can write" {
  name = each("plant2", "plant-manager", "plan", "Plant", "the-plant")
  tokens = "TOKENS=plant:{plant_token},{name}:{supervisor_token}"
  scenarios.run(main.main, settings: [tokens, "--listen", "127.0.0.1:8090"], () => {
    expect send("ann", "LOGIN {supervisor_token}") == "OK role=supervisor"
    expect send("ann", mix) == "ERR forbidden"
  })
}

test "a token may be a phrase, and all of it is needed" {
  phrase = "warm concrete hardens  faster"
  scenarios.run(
    main.main,
    settings: ["TOKENS=plant:{phrase}", "--listen", "127.0.0.1:8090"],
    () => {
      expect send("plant", "LOGIN {phrase}") == "OK role=plant"
      expect send("stranger", "LOGIN warm concrete") == "ERR bad_login"
    },
  )
}

test "a supervisor can't write" {
  with_girder(() => {
    expect send("ann", "MIX other 0 30 1:1") == "ERR forbidden"
    expect send("ann", "GIRDER h fast 06:00 core") == "ERR forbidden"
    expect send("ann", "READINGS g core 06:00 60 06:10 60") == "ERR forbidden"
    expect record("core", "06:00 60") == 0
  })
}

test "a supervisor is told of a malformed write first, and of an unknown girder never" {
  with_core("08:00", () => {
    expect send("ann", "STRIKE g core 08:00 07:59") == "ERR bad_span"
    expect send("ann", "STRIKE g core 08:00 08:00 core") == "ERR bad_spare"
    expect send("ann", "CAST g noon") == "ERR bad_time"
    expect send("ann", "STRIKE nowhere core 08:00 08:00") == "ERR forbidden"
    expect send("ann", "CAST nowhere 08:00") == "ERR forbidden"
    expect send("ann", "STATUS g") == "OK strength=0.00 weakest=core maturity=core:0"
  })
}

// ## Lines

test "words may have any space around them, but a command has to be spelled exactly" {
  with_core("08:00", () => {
    expect send("plant", "  STATUS\tg\r") == "OK strength=0.00 weakest=core maturity=core:0"
    for i, line in ["", "status g", "LOGIN {plant_token}"] {
      log_in_as_plant("client-{i}")
      reply = write_bytes("client-{i}", "{line}\n", 1s)
      expect reply.bytes() == "ERR unknown_command\n"
      expect reply.is_closed()
    }
  })
}

test "a line that isn't a command closes the connection, and the lines after it aren't run" {
  with_server(() => {
    reply = write_bytes("plant", "HELLO\nMIX fast 0 30 1:1\n", 1s)
    expect reply.bytes() == "ERR unknown_command\n"
    expect reply.is_closed()
    reconnect_plant()
    expect send("plant", mix) == "OK"
  })
}

test "news isn't held up by half a request, and requests that are sent together all run" {
  with_girder(() => {
    _ = write_bytes("ann", "WAIT a g strength>=1\nWAIT b g strength>=9\nCANC", 1s)
    for sensor in ["core", "edge"] { _ = record(sensor, "06:00 60 06:10 60") }
    expect completed(receive("ann")) == ["a"]
    expect send("ann", "EL b\nCANCEL b") == "OK\nERR no_such_call"
  })
}

test "a client with a call open can't send an endless line, or leave one unfinished" {
  with_girder(() => {
    for client in ["ann", "bob"] { _ = send(client, "WAIT lift g strength>=1") }
    expect write_bytes("ann", "x".repeat(70_000), 1s).bytes() == "BYE line_too_long\n"

    _ = write_bytes("bob", "STAT", 1s)
    wait(1m)
    expect receive("bob") == "BYE idle"
  })
}

// ## Endings

test "a write that can't be saved isn't confirmed" {
  with_server(() => {
    set_disk_fault(:full)
    expect send("plant", "MIX fast 0 30 1:1") == "BYE store_failed"
    set_disk_fault(:ok)
    reconnect_plant()
    expect send("plant", mix) == "OK"
  })
}

test "a shutdown doesn't wait for an idle client" {
  with_server(() => {
    expect send("plant", mix) == "OK"
    since = checkpoint()
    send_sigterm()
    expect since.exit_codes() == [0]
    expect checkpoint().at - since.at < 1000
  })
}
