// Handles one connection. A write gets its reply only once it's safely on disk, and a read sees
// only what's on disk.
import error
import net
import server/listener
import server/rules
import ./messages
import ./protocol
import ./rejection { Rejection }
import ./state { database }
import ./units

const max_line_size = 64 << 10

pub const options: listener.Options = listener.Options {
  files_per_connection: 0,
  memory_per_connection: 2 * max_line_size,
  request_read_timeout: 30s,
  shutdown_timeout: 4s,
}

pub fn handle_connection(edit connection: listener.Connection) {
  loop {
    connection.mark_idle()  // A shutdown doesn't wait for a connection that is between requests.
    line = connection.read_line(max_line_size)
    reply = respond(line) catch e {
      match e {
        // The client may be speaking another protocol, so its later lines mustn't run as commands.
        Rejection(:unknown_command) => return connection.send("ERR unknown_command\n")
        Rejection(reason) => "ERR {reason.name}"
        error.Error(failure) => {
          Log.line("the store failed: {failure}")
          return connection.send("BYE store_failed\n")
        }
      }
    }

    connection.send("{reply}\n")
  }
}

fn respond(line: [u8]) -> Text {
  match protocol.parse(line) {
    :define_mix(name, mix) => {
      database.change(rules.no_caller(), (state, _) => state.define_mix(name, mix))
      "OK"
    }
    :define_girder(name, girder) => {
      database.change(rules.no_caller(), (state, _) => state.define_girder(name, girder))
      "OK"
    }
    :record(girder, sensor, readings) => {
      receipt = database.change(
        rules.no_caller(),
        (state, tx) => state.record(girder, sensor, readings, units.clock_time(tx.now)),
      )
      messages.receipt(receipt)
    }
    :status(girder) => {
      state = database.state()
      messages.status(state.mix_of(state.girder(girder)), state.standings(girder))
    }
  }
}

// The listener calls this whenever a connection ends, unless handle_connection returned normally.
pub fn send_goodbye(socket: net.Conn, reason: listener.EndReason) {
  word = match reason {
    :full => "full"
    :idle => "idle"
    :draining => "shutting_down"
    :too_long => "line_too_long"
    :stopped(_) | :closed | :aborted => return
  }

  _ = Net.write(socket, "BYE {word}\n")
}
