// Handles one connection. A write gets its reply only once it's safely on disk, and a read sees
// only what's on disk.
import error
import net
import server/listener
import server/rules
import ./calls { Calls }
import ./messages
import ./protocol
import ./rejection { Rejection }
import ./state { database }
import ./units
import ./updates

const max_line_size = 64 << 10

// Nothing is saved when a sensor goes silent, so only a look at the clock can notice it.
const silence_check_interval = 10s

pub const options: listener.Options = listener.Options {
  files_per_connection: 0,
  memory_per_connection: 2 * max_line_size,
  request_read_timeout: 30s,
  shutdown_timeout: 4s,
}

pub fn handle_connection(edit connection: listener.Connection) {
  converse(edit connection) catch error.Error(failure) {
    Log.line("the store failed: {failure}")
    connection.send("BYE store_failed\n")
  }
}

fn converse(edit connection: listener.Connection) {
  var calls = Calls.new()
  loop {
    updates.send_news(edit connection, edit calls)
    line = next_line(edit connection, calls) else continue
    reply = respond(line, edit calls) catch Rejection(reason) {
      // The client may be speaking another protocol, so its later lines mustn't run as commands.
      if reason is :unknown_command { return connection.send(messages.rejected(reason)) }
      messages.rejected(reason)
    }

    connection.send(reply)
  }
}

// Waits for a request, but returns none as soon as an open call may have news. Half a request
// doesn't hold that up.
fn next_line(edit connection: listener.Connection, calls: Calls) -> List<u8>? {
  connection.mark_idle()  // A shutdown doesn't wait for a connection that is between requests.
  if not calls.is_empty() and not has_line(connection) {
    now = units.clock_time(Clock.now())
    news = database.watch(state => calls.have_news(state, now))
    _ = connection.wait_for_more_input_or(news.key, silence_check_interval, () => news.is_due())
    if not has_line(connection) { return none }
  }

  connection.read_line(max_line_size)
}

// Whether `read_line` has enough to return a line, or to find it too long.
fn has_line(connection: listener.Connection) -> Bool {
  connection.buffered().has('\n') or connection.buffered_size() > max_line_size + "\r".size
}

fn respond(line: [u8], edit calls: Calls) -> Text {
  match protocol.parse(line) {
    :define_mix(name, mix) => {
      database.change(rules.no_caller(), (state, _) => state.define_mix(name, mix))
      messages.ok
    }
    :define_girder(name, girder) => {
      database.change(rules.no_caller(), (state, _) => state.define_girder(name, girder))
      messages.ok
    }
    :record(girder, sensor, readings) => {
      receipt = database.change(
        rules.no_caller(),
        (state, tx) => state.record(girder, sensor, readings, units.clock_time(tx.now)),
      )
      messages.receipt(receipt)
    }
    :status(name) => {
      state = database.state()
      girder = state.girder(name) else fail Rejection.no_such_girder
      messages.status(state.mix_of(girder), state.standings(name, girder))
    }
    :wait(id, call) => {
      calls.start(database.state(), id, call)
      messages.ok
    }
    :cancel(id) => {
      calls.cancel(id)
      messages.ok
    }
  }
}

// The listener calls this whenever a connection ends, unless handle_connection returned normally.
pub fn send_goodbye(socket: net.Conn, reason: listener.EndReason) {
  word = match reason {
    :full => "full"
    :idle => "idle"
    :draining => "shutting_down"
    :too_long => "line_too_long"
    :stopped(_) | :closed | :aborted => return
  }

  _ = Net.write(socket, "BYE {word}\n")
}
