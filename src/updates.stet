// Sends a connection the news of its open calls.
import server/listener
import server/store
import ./calls { Call, Calls }
import ./messages
import ./readiness { Completion }
import ./state { database, State }
import ./units { Name, UnixTime }

const memory_per_sample = 64  // with room for its list to grow
const samples_per_send = 500

pub fn send_news(edit connection: listener.Connection, edit calls: Calls) {
  for id in calls.ids() {
    // These are read again for each call, since a send may have waited for a slow client.
    state = database.state()
    now = units.clock_time(Clock.now())
    match calls.take_news(id, state, now) else continue {
      :forecast(forecast) => connection.send(messages.forecast(id, forecast))
      :ready(call) => {
        connection.reserve_memory(memory_per_sample * state.histories.sample_count(call.girder))
        send_completion(edit connection, id, complete(state, call, now))
      }
    }
  }
}

// Fetches the readings, and works out the totals again from them alone.
fn complete(state: Frozen<State>, call: Call, now: UnixTime) -> Completion {
  girder = state.girder(call.girder) else panic("a girder is never removed")
  histories = girder.required_sensors().map(sensor => {
    store.read_state(state, saved => saved.histories.history(call.girder, sensor.name))
  })

  readiness.complete(call.conditions, state.mix_of(girder), girder, histories, now)
    else panic("the running totals agree with the readings")
}

// READY comes last, so a client that has it has all of the readings too.
fn send_completion(edit connection: listener.Connection, id: Name, completion: Completion) {
  for evidence in completion.evidence {
    connection.send(messages.sensor(id, completion.mix, evidence))
    for samples in evidence.history.chunks(samples_per_send) {
      connection.send(messages.readings(id, evidence.standing.sensor.name, samples))
    }
  }

  connection.send(messages.ready(id, completion))
}
