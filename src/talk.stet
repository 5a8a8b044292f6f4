// Handles one connection. A write gets its reply only once it's safely on disk, and a read sees
// only what's on disk.
import error
import net
import server/listener
import server/rules
import ./calls { Calls }
import ./messages
import ./protocol
import ./rejection { Rejection }
import ./state { database }
import ./units
import ./updates

const max_line_size = 64 << 10

pub const options: listener.Options = listener.Options {
  files_per_connection: 0,
  memory_per_connection: 2 * max_line_size,
  request_read_timeout: 30s,
  shutdown_timeout: 4s,
}

pub fn handle_connection(edit connection: listener.Connection) {
  converse(edit connection) catch error.Error(failure) {
    Log.line("the store failed: {failure}")
    connection.send("BYE store_failed\n")
  }
}

fn converse(edit connection: listener.Connection) {
  var calls = Calls.new()
  loop {
    updates.send_news(edit connection, edit calls)
    line = next_line(edit connection, calls) else continue
    reply = respond(line, edit calls) catch Rejection(reason) {
      // The client may be speaking another protocol, so its later lines mustn't run as commands.
      if reason is :unknown_command { return connection.send(messages.rejected(reason)) }
      messages.rejected(reason)
    }

    connection.send(reply)
  }
}

// Waits for a request, but returns none as soon as an open call may have news.
fn next_line(edit connection: listener.Connection, calls: Calls) -> List<u8>? {
  now = units.clock_time(Clock.now())
  news = database.watch(state => calls.have_news(state, now))
  connection.mark_idle()  // A shutdown doesn't wait for a connection that is between requests.
  connection.idle_timeout = if calls.ids().is_empty() { options.idle_timeout } else { forever }
  connection.read_line_or(max_line_size, news.key, () => news.is_due())
}

fn respond(line: [u8], edit calls: Calls) -> Text {
  match protocol.parse(line) {
    :define_mix(name, mix) => {
      database.change(rules.no_caller(), (state, _) => state.define_mix(name, mix))
      messages.ok
    }
    :define_girder(name, girder) => {
      database.change(rules.no_caller(), (state, _) => state.define_girder(name, girder))
      messages.ok
    }
    :record(girder, sensor, readings) => {
      receipt = database.change(
        rules.no_caller(),
        (state, tx) => state.record(girder, sensor, readings, units.clock_time(tx.now)),
      )
      messages.receipt(receipt)
    }
    :status(name) => {
      state = database.state()
      girder = state.girder(name) else fail Rejection.no_such_girder
      messages.status(state.mix_of(girder), state.standings(name, girder))
    }
    :wait(id, call) => {
      calls.start(database.state(), id, call)
      messages.ok
    }
    :cancel(id) => {
      calls.cancel(id)
      messages.ok
    }
  }
}

// The listener calls this whenever a connection ends, unless handle_connection returned normally.
pub fn send_goodbye(socket: net.Conn, reason: listener.EndReason) {
  word = match reason {
    :full => "full"
    :idle => "idle"
    :draining => "shutting_down"
    :too_long => "line_too_long"
    :stopped(_) | :closed | :aborted => return
  }

  _ = Net.write(socket, "BYE {word}\n")
}
