// Writes that have to wait for memory. test/memory.py runs the built server under real limits.
import runtime
import tasks
import server/scenarios { send_sigterm, wait }
import ./harness { completed, log_in_as_plant, receive, send, with_girder }

with scenarios

// One write of each kind that adds to the saved data, and its reply.
fn each_write() -> (Text, Text) {
  each(
    ("MIX other 0 30 1:1", "OK"),
    ("GIRDER h fast 06:00 core", "OK"),
    ("READINGS g core 06:00 60 06:10 60", "OK maturity=600 before_cast=0"),
    ("STRIKE g core 06:00 onward", "OK maturity=0"),
    ("RESTORE g core 06:00 onward", "OK maturity=0"),
    ("CAST g 07:00", "OK"),
  )
}

test "a write waits for memory, and holds up no earlier reply" {
  (request, reply) = each_write()
  with_girder(() => {
    runtime.simulate_memory_shortage(true)
    expect send("plant", "CANCEL nothing\n{request}") == "ERR no_such_call"
    wait(20s)
    expect receive("plant") == ""
    runtime.simulate_memory_shortage(false)
    expect receive("plant") == reply
  })
}

test "a write that gets no memory is told so, and changes nothing" {
  (request, _) = each_write()
  with_girder(() => {
    status = send("ann", "STATUS g")
    runtime.simulate_memory_shortage(true)
    expect send("plant", request) == ""
    wait(30s)
    expect receive("plant") == "BYE full"
    expect send("ann", "STATUS g") == status
  })
}

test "a write that's waiting for memory is told of a shutdown" {
  with_girder(() => {
    runtime.simulate_memory_shortage(true)
    expect send("plant", "CAST g 07:00") == ""
    send_sigterm()
    expect receive("plant") == "BYE shutting_down"
  })
}

test "writes that wait for memory at once are all saved, and complete a call" {
  with_girder(() => {
    _ = send("ann", "WAIT lift g strength>=1")
    requests = [
      "READINGS g core 05:50 60 06:00 60",
      "READINGS g edge 05:50 60 06:00 60",
      "CAST g 05:50",
    ]

    for i in 0..3 { log_in_as_plant("client-{i}") }
    runtime.simulate_memory_shortage(true)
    for i in 0..3 { expect send("client-{i}", requests[i]) == "" }
    runtime.simulate_memory_shortage(false)
    replies = simulate(only: [], () => tasks.map_index(3, i => receive("client-{i}")))
    expect replies.all(reply => reply.starts_with("OK"))
    expect completed(receive("ann")) == ["lift"]
  })
}
