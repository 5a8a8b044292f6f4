// Sends a connection the news of its open calls.
import server/listener
import server/saved_state
import server/store
import ./calls { Call, Calls }
import ./girders { Girder }
import ./maturity { History }
import ./messages
import ./readiness { Completion }
import ./records { Records }
import ./state { database, State }
import ./strikes { Period }
import ./timelines { Listing }
import ./units { Name, UnixTime }

const memory_per_sample = 64        // with room for its list to grow
const unreserved_memory = 64 << 10  // The listener lets any reply have this much.
const samples_per_send = 500

type Outcome = done | needs_memory(bytes: Int)

pub fn send_news(edit connection: listener.Connection, edit calls: Calls) {
  // Each open call is judged, by the saved state and the time as they were last read.
  claim if succeeds {
    every id in (old calls).ids() { send_news_of(id: id) returned :done }
  }

  claim before send_news_of(_, _, _, state, now, _) {
    (last saved_state.Database<State>.state(_) returned saved and identical(saved, state))
      and (last Clock.now returned moment and now == moment.seconds())
  }

  // The store soon lets go of a version that has been replaced, so readings are only fetched from
  // one that was read after any wait for memory or for the client.
  claim before store.read_state(_, _) {
    (after listener.Connection.reserve_memory(_, _) returned _ {
      saved_state.Database<State>.state returned _
    })
      and after listener.Connection.send(_, _) returned _ {
        saved_state.Database<State>.state returned _
      }
  }

  for id in calls.ids() {
    var memory = unreserved_memory
    loop {
      // The time and the state are read again after any wait for memory or for a slow client.
      now = units.clock_time(Clock.now())
      outcome = send_news_of(edit connection, edit calls, id, database.state(), now, memory)
      :needs_memory(needed) = outcome else break
      connection.mark_idle()  // Otherwise a lack of memory resets the connection, with no BYE.
      connection.reserve_memory(needed)

      // Without this margin, a girder whose readings keep arriving would never get its turn.
      memory = needed + needed / 8
    }
  }
}

// Sends nothing for a call that's met, if its completion would take more than `memory`.
fn send_news_of(
  edit connection: listener.Connection,
  edit calls: Calls,
  id: Name,
  state: Frozen<State>,
  now: UnixTime,
  memory: Int,
) -> Outcome {
  // Only an open call completes, and only if its own girder's counted readings justify that. It
  // comes with those readings.
  claim before send_completion(_, completed, completion) {
    completed == id
      and (old calls).call(id) is some(call)
      and call.is_justified(state, now)
      and is_evidence_for(completion, call.girder, state, now)
  }

  // If they do justify it, it completes or waits for memory, and completes only once.
  claim if succeeds
      and result is :done
      and state.is_valid()
      and (old calls).call(id) is some(call)
      and call.is_justified(state, now) {
    send_completion returned _
  }

  claim send_completion.calls.size <= 1
  claim if send_completion called { calls.call(id) is none }

  // A call that doesn't complete stays open, and so do all the others.
  claim if succeeds and send_completion never called { calls.call(id) == (old calls).call(id) }
  claim every other: Name { other == id or calls.call(other) == (old calls).call(other) }

  match calls.check_for_news(id, state, now) else return :done {
    :forecast(forecast) => connection.send(messages.forecast(id, forecast))
    :ready(call) => {
      // One listing is both measured and fetched, so the memory is enough for what's fetched.
      listing = listing_for(state, call.girder)
      needed = memory_to_fetch(state, call.girder, listing)
      if needed > memory { return :needs_memory(needed) }
      completion =
        complete(state, call, listing, now) else panic("the running totals agree with the readings")
      calls.close(id)
      send_completion(edit connection, id, completion)
    }
  }

  :done
}

fn listing_for(state: State, name: Name) -> Listing {
  claim is_listing_for(result, name, state)

  girder = state.girder(name) else panic("a girder is never removed")
  state.histories.timeline(name, girder).listing(girder.required_names())
}

fn memory_to_fetch(state: Frozen<State>, name: Name, listing: Listing) -> Int {
  counts = store.read_state(state, saved => {
    listing.map((sensor, periods) => saved.histories.count_samples_in(name, sensor, periods))
  })

  memory_per_sample * counts.sum()
}

// Fetches the readings, and works out the totals again from them alone.
fn complete(state: Frozen<State>, call: Call, listing: Listing, now: UnixTime) -> Completion? {
  proved require is_listing_for(listing, call.girder, state)
  claim if succeeds { (result is not none) == call.is_justified(state, now) }
  claim if succeeds and result is some(completion) {
    is_evidence_for(completion, call.girder, state, now)
  }

  // It holds no reading that it doesn't list.
  claim if succeeds and result is some(completion) and state.girder(call.girder) is some(girder) {
    every sensor, history in completion.records.listed {
      every sample in history {
        completion.records.timeline.lists(girder.required_names(), sensor, sample.time)
      }
    }
  }

  girder = state.girder(call.girder) else panic("a girder is never removed")
  records = fetch_records(state, call.girder, girder, listing)
  readiness.complete(call.conditions, state.mix_of(girder), girder, records, now)
}

fn fetch_records(state: Frozen<State>, name: Name, girder: Girder, listing: Listing) -> Records {
  proved require state.girder(name) == girder and is_listing_for(listing, name, state)
  spec required = girder.required_names()
  claim if succeeds { identical(result.timeline, state.own_timeline(name)) }
  claim if succeeds {
    every sensor: Name {
      if listing.has(sensor) or result.listed.has(sensor) {
        state.histories.is_listed_in(result, name, required, sensor)
      }
    }
  }

  claim if succeeds {
    every sensor in required { result.counted(sensor) == state.counted(name, sensor) }
  }

  var records = Records { timeline: state.histories.timeline(name, girder), listed: Map() }
  for sensor, periods in listing {
    invariant every other: Name {
      if (listing.has(other) and not _rest.has(other)) or records.listed.has(other) {
        state.histories.is_listed_in(records, name, required, other)
      }
    }

    history = fetch_history(state, name, sensor, periods)
    prove state.histories.is_listed(history, name, records.timeline, required, sensor)
    records.listed.put(sensor, history)
  }

  prove every sensor in required { records.counted(sensor) == state.counted(name, sensor) } by {
    state.histories.records_count_the_same(records, name, required, sensor)
  }

  records
}

fn fetch_history(state: Frozen<State>, name: Name, sensor: Name, periods: [Period]) -> History {
  claim if succeeds {
    state.histories.are_samples_in(result, name, sensor, periods)
  }

  store.read_state(state, saved => saved.histories.samples_in(name, sensor, periods))
}

// READY comes last, so a client that has it has all of the spans and readings too.
fn send_completion(edit connection: listener.Connection, id: Name, completion: Completion) {
  claim before messages.ready(_, _) {
    every sensor in completion.caveats.struck_sensors {
      every span in completion.records.timeline.strikes.spans_of(sensor) {
        messages.strike(id, sensor, span) returned _
      }
    }
  }

  // Nothing is listed from before the cast, even as struck.
  spec cast_at = completion.records.timeline.cast_at
  claim before messages.struck(_, _, samples) {
    every sample in samples { sample.time >= cast_at }
  }

  claim before messages.readings(_, _, _, samples) {
    every sample in samples { sample.time >= cast_at }
  }

  for sensor in completion.caveats.struck_sensors {
    for span in completion.records.timeline.strikes.spans_of(sensor) {
      connection.send(messages.strike(id, sensor, span))
      for samples in completion.records.listed_in(sensor, span.period).chunks(samples_per_send) {
        connection.send(messages.struck(id, sensor, samples))
      }
    }
  }

  for standing in completion.standings {
    connection.send(messages.sensor(id, completion.mix, standing))
    for run in completion.records.runs(standing.sensor.name) {
      for samples in run.samples.chunks(samples_per_send) {
        connection.send(messages.readings(id, standing.sensor.name, run.source, samples))
      }
    }
  }

  connection.send(messages.ready(id, completion))
}

// ## For claims

spec fn is_listing_for(listing: Listing, name: Name, state: State) -> Bool {
  girder = state.girder(name) else return false
  state.own_timeline(name).is_listing(listing, girder.required_names())
}

// Whether the completion has this girder's mix and timeline, the counted readings and the total of
// each of its required sensors, and the struck readings of each sensor that has a span.
spec fn is_evidence_for(completion: Completion, name: Name, state: State, now: UnixTime) -> Bool {
  girder = state.girder(name) else return false
  required = girder.required_sensors()
  timeline = state.own_timeline(name)
  state.own_mix(name) == completion.mix
    and completion.at == now
    and completion.caveats == girder.caveats(timeline)
    and identical(completion.records.timeline, timeline)
    and completion.standings.size == required.size
    and (every i, standing in completion.standings {
      standing.sensor == required[i]
        and completion.records.counted(required[i].name) == state.counted(name, required[i].name)
        and standing.maturity == state.earned_maturity(name, required[i].name)
    })
    and every sensor in girder.sensors {
      if timeline.strikes.spans_of(sensor.name).size > 0 {
        completion.caveats.struck_sensors.has(sensor.name)
          and state.histories.is_listed_in(
            completion.records,
            name,
            girder.required_names(),
            sensor.name,
          )
      }
    }
}
