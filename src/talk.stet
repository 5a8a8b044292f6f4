// Handles one connection. A write gets its reply only once it's safely on disk, and a read sees
// only what's on disk.
import error
import net
import tasks
import server/auth_throttle
import server/config { Tokens }
import server/listener
import server/rules
import server/saved_state
import ./access { Role }
import ./calls { Calls }
import ./messages
import ./protocol
import ./rejection { Rejection }
import ./state { database, Receipt, State }
import ./units { DegreeMinutes }
import ./updates

const max_login_size = 1 << 10
const max_line_size = 64 << 10

// Nothing is saved when a sensor goes silent, so only a look at the clock can notice it.
const silence_check_interval = 10s

// A write waits for memory as long as a completion does.
const max_wait_for_memory = 30s
const memory_check_interval = 250ms

pub const options: listener.Options = listener.Options {
  files_per_connection: 0,
  memory_per_connection: 2 * max_line_size,
  request_read_timeout: 30s,
  shutdown_timeout: 4s,
}

pub fn handle_connection(edit connection: listener.Connection, tokens: Tokens) {
  // Nothing is changed until this connection has sent the token that's named "plant".
  claim before saved_state.Database.change(_, _, _) {
    any auth_throttle.verify_token_text(_, _, _) returned :valid(name) { name == "plant" }
  }

  role = log_in(edit connection, tokens) catch Rejection(reason) {
    return connection.send(messages.rejected(reason))
  }

  connection.send(messages.logged_in(role))

  // A call can wait for days, and a logger may report hourly. TCP keepalive drops a dead client.
  connection.idle_timeout = forever
  converse(edit connection, role) catch error.Error(failure) {
    Log.line("the store failed: {failure}")
    connection.send(messages.goodbye(:store_failed))
  }
}

fn log_in(edit connection: listener.Connection, tokens: Tokens) -> Role {
  connection.mark_idle()
  token = protocol.parse_login(connection.read_line(max_login_size))
  access.role_of(token, tokens, connection)
}

fn converse(edit connection: listener.Connection, role: Role) {
  var calls = Calls.new()
  loop {
    updates.send_news(edit connection, edit calls)
    line = next_line(edit connection, calls) else continue
    reply = respond(edit connection, line, role, edit calls) catch Rejection(reason) {
      // The client may be speaking another protocol, so its later lines mustn't run as commands.
      if reason is :unknown_command { return connection.send(messages.rejected(reason)) }
      messages.rejected(reason)
    }

    connection.send(reply)
  }
}

// Waits for a request, but returns none as soon as an open call may have news. Half a request
// doesn't hold that up.
fn next_line(edit connection: listener.Connection, calls: Calls) -> List<u8>? {
  connection.mark_idle()  // A shutdown doesn't wait for a connection that is between requests.
  if not calls.is_empty() and not has_line(connection) {
    now = units.clock_time(Clock.now())
    news = database.watch(state => calls.have_news(state, now))
    _ = connection.wait_for_more_input_or(news.key, silence_check_interval, () => news.is_due())
    if not has_line(connection) { return none }
  }

  connection.read_line(max_line_size)
}

// Whether `read_line` has enough to return a line, or to find it too long.
fn has_line(connection: listener.Connection) -> Bool {
  connection.buffered().has('\n') or connection.buffered_size() > max_line_size + "\r".size
}

fn respond(
  edit connection: listener.Connection,
  line: [u8],
  role: Role,
  edit calls: Calls,
) -> Text {
  claim if role is :supervisor { saved_state.Database.change never called }

  // STATUS reports every sensor of the girder that was asked for, by its own mix and readings.
  claim before messages.status(mix, standings, caveats) {
    last protocol.parse returned request
      and request is :status(name)
      and last saved_state.Database<State>.state(_) returned state
      and state.girder(name) is some(girder)
      and state.own_mix(name) == mix
      and caveats == girder.caveats(state.own_timeline(name))
      and standings.size == girder.sensors.size
      and if state.is_valid() {
        every i, standing in standings {
          standing.sensor == girder.sensors[i]
            and standing.maturity == state.earned_maturity(name, standing.sensor.name)
        }
      }
  }

  // Readings are only confirmed by the receipt of a change that has been saved.
  claim before messages.receipt(receipt) {
    saved_state.Database<State>.change<Receipt>(_, _) returned receipt
  }

  // So is a strike or a restore.
  claim before messages.total(total) {
    saved_state.Database<State>.change<DegreeMinutes>(_, _) returned total
  }

  // A CAST gets a reply only once its change has been saved.
  claim if succeeds {
    after protocol.parse(_) returned :correct_cast(_, _) { save_change returned _ }
  }

  request = protocol.parse(line)
  if not role.may_send(request) { fail Rejection.forbidden }
  match request {
    :define_mix(name, mix) => {
      save_change(edit connection, (state, _) => state.define_mix(name, mix))
      messages.ok
    }
    :define_girder(name, girder) => {
      save_change(edit connection, (state, _) => state.define_girder(name, girder))
      messages.ok
    }
    :record(girder, sensor, batch) => {
      receipt = save_change(
        edit connection,
        (state, tx) => state.record(girder, sensor, batch, units.clock_time(tx.now)),
      )
      messages.receipt(receipt)
    }
    :change_spans(girder, sensor, change) => {
      total = save_change(edit connection, (state, _) => state.change_spans(girder, sensor, change))
      messages.total(total)
    }
    :correct_cast(girder, time) => {
      save_change(edit connection, (state, _) => state.correct_cast(girder, time))
      messages.ok
    }
    :status(name) => {
      state = database.state()
      girder = state.girder(name) else fail Rejection.no_such_girder
      caveats = girder.caveats(state.histories.timeline(name, girder))
      messages.status(state.mix_of(girder), state.standings(name, girder), caveats)
    }
    :wait(id, call) => {
      calls.start(database.state(), id, call)
      messages.ok
    }
    :cancel(id) => {
      calls.cancel(id)
      messages.ok
    }
  }
}

// Makes a change, after waiting for memory if need be. It has a task of its own, so that the
// connection is still there to say why if that task is stopped.
fn save_change<T: Copy + Owned>(
  edit connection: listener.Connection,
  change: saved_state.Edit<State, T, Rejection>,
) -> T {
  claim if succeeds {
    any saved_state.Database<State>.change<T>(_, _) returned saved { identical(saved, result) }
  }

  deadline = Clock.monotonic() + max_wait_for_memory
  loop {
    return tasks.isolated(() => database.change(rules.no_caller(), change)) catch failure {
      // Only a lack of memory is worth waiting out.
      is_surely_unsaved = match failure {
        error.Error(problem) if problem.cause is :no_memory => problem.had_no_effect()
        tasks.StopReport(stop) if stop.reason is :memory => came_before_saving(stop)
        tasks.StopReport(stop) => fail error.other("a change was stopped: {stop}")
        else => fail failure
      }

      finish_earlier_replies(edit connection)

      // A change that may have been saved isn't tried again. That could undo one that another
      // client has made since, or get an ERR, which says that nothing was changed.
      if not is_surely_unsaved or Clock.monotonic() >= deadline { fail listener.EndReason.full }
      if tasks.sleep(memory_check_interval) is not :woke { fail listener.EndReason.draining }
      continue
    }
  }
}

// The store works a change out on a draft, which is thrown away if the task is stopped meanwhile.
// Outside that, writing to the disk counts as a side effect, so a task that has had none has saved
// nothing.
fn came_before_saving(stop: tasks.StopReport) -> Bool { stop.in_change or not stop.had_side_effect }

// Call this before a wait that may be long, or may end the connection.
fn finish_earlier_replies(edit connection: listener.Connection) {
  // Otherwise the listener takes a reply to be half sent, and ends with a reset in place of a BYE.
  connection.mark_idle()

  // It holds replies back while more requests are queued, and they mustn't wait for memory too.
  connection.flush()
}

// The listener calls this whenever a connection ends, unless handle_connection returned normally.
pub fn send_goodbye(socket: net.Conn, reason: listener.EndReason) {
  goodbye: messages.Goodbye = match reason {
    :full => :full
    :idle => :idle
    :draining => :shutting_down
    :too_long => :line_too_long
    :stopped(_) | :closed | :aborted => return
  }

  _ = Net.write(socket, messages.goodbye(goodbye))
}
