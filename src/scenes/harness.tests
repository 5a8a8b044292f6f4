// What the scenes in this folder share. A scene runs the real main on a simulated network, disk and
// clock.
import tasks
import time
import server/scenarios { close, move_clock, start, write_bytes }
import ../main

pub const plant_token = "the-plant-token-0123"
pub const supervisor_token = "a-supervisor-token-4567"

// ## Starting the server

// Starts the server at 08:00, with connections for the plant and for two supervisors.
pub fn with_server(scenario: fn()) {
  tokens = "TOKENS=plant:{plant_token},supervisors:{supervisor_token}"
  scenarios.run(main.main, settings: [tokens, "--listen", "127.0.0.1:8090"], () => {
    log_in_as_plant("plant")
    for name in ["ann", "bob"] {
      expect send(name, "LOGIN {supervisor_token}") == "OK role=supervisor"
    }

    set_clock("08:00")
    scenario()
  })
}

// At 60 °C, this mix gains 1 MPa every ten minutes, up to 40 MPa.
pub const mix = "MIX fast 0 30 0:0 24000:40"

// Starts the server with the girder g, which was cast at 06:00. It's now 08:00.
pub fn with_girder(scenario: fn()) {
  with_server(() => {
    expect send("plant", mix) == "OK"
    expect send("plant", "GIRDER g fast 06:00 core edge air?") == "OK"
    scenario()
  })
}

// Adds the girder g2, which has g's sensors and a mix with another datum, gap and curve. At 60 °C,
// it gains 1 MPa every hundred minutes, up to 10 MPa.
pub fn with_two_girders(scenario: fn()) {
  with_girder(() => {
    expect send("plant", "MIX slow 10 60 0:0 50000:10") == "OK"
    expect send("plant", "GIRDER g2 slow 05:00 core edge air?") == "OK"
    scenario()
  })
}

// Starts the server with a girder g that has these sensors. It's now 08:00. Its mix gains 20 MPa by
// 3,000 degree-minutes, and 40 MPa by 9,000.
pub fn with_sensors(cast_at: Str, sensors: Str, scenario: fn()) {
  with_server(() => {
    expect send("plant", "MIX m 0 30 0:0 3000:20 9000:40") == "OK"
    expect send("plant", "GIRDER g m {cast_at} {sensors}") == "OK"
    scenario()
  })
}

pub fn with_core(cast_at: Str, scenario: fn()) { with_sensors(cast_at, "core", scenario) }

// Starts the server on the same disk, and reconnects the plant but not the supervisors.
pub fn start_again() {
  start([])
  reconnect_plant()
}

pub fn restart_after(stop: fn()) {
  stop()
  start_again()
}

// ## The clock

// The tests all happen on one day, and write a time as in "06:30".
pub fn at(time_of_day: Str) -> Text { "2027-01-09T{time_of_day}:00Z" }

pub fn set_clock(time_of_day: Str) {
  move_clock((time.parse(at(time_of_day)) else panic("that isn't a time")) - Clock.now())
}

// ## Talking to it

pub fn log_in_as_plant(connection: Str) {
  expect send(connection, "LOGIN {plant_token}") == "OK role=plant"
}

pub fn reconnect_plant() {
  close("plant")
  log_in_as_plant("plant")
}

// Sends a request on the named connection, which stays open, and returns the lines that follow. Any
// word such as "06:30" is sent as that time of day.
pub fn send(connection: Str, request: Str) -> Text {
  words = request.split(' ').map(word => if is_time_of_day(word) { at(word) } else { Text(word) })
  write_bytes(connection, "{words.join(" ")}\n", 1s).bytes().utf8_lossy().trim_end()
}

fn is_time_of_day(word: Str) -> Bool { word.size == 5 and time.parse(at(word)) is not none }

// Sends each request as the plant, on a connection of its own such as "client-0". The test is run
// many times, with the requests handled in different orders.
pub fn send_at_once(requests: [Str]) -> List<Text> {
  for i in 0..requests.size { log_in_as_plant("client-{i}") }
  simulate(only: [], () => tasks.map_index(requests.size, i => send("client-{i}", requests[i])))
}

pub fn receive(connection: Str) -> Text {
  write_bytes(connection, "", 1s).bytes().utf8_lossy().trim_end()
}

// Sends readings such as "06:00 60 06:30 70", and returns the sensor's total.
pub fn record(sensor: Str, pairs: Str, connection: Str = "plant", girder: Str = "g") -> Int {
  reply = send(connection, "READINGS {girder} {sensor} {pairs}")
  reply.trim_prefix("OK maturity=").trim_suffix(" before_cast=0").to_int() else panic("{reply}")
}

// The calls that these lines complete.
pub fn completed(lines: Str) -> List<Text> {
  lines.lines().filter(line => line.starts_with("READY ")).map(line => Text(line.words().list()[1]))
}
