// The calls that are open on one connection. They aren't saved, since a call that's opened again
// gets the same answer from the saved readings.
import ./forecasts { Forecast }
import ./readiness { Conditions }
import ./rejection { Rejection }
import ./state { State }
import ./units { Name, UnixTime }

const max_open_calls = 256

pub data Call { girder: Name, conditions: Conditions }

pub spec fn Call.is_justified(self, state: State, now: UnixTime) -> Bool {
  state.justifies(@girder, @conditions, now)
}

// What the caller has yet to be told. `:ready` goes by the running totals, so it's only a reason to
// fetch the readings.
pub type News = ready(Call) | forecast(Forecast)

data OpenCall { call: Call, last_forecast: Forecast? = none }

pub type Calls { open: Map<Name, OpenCall> = Map() }

pub fn Calls.new() -> Calls { Calls {} }

pub fn Calls.ids(self) -> List<Name> {
  claim every id: Name { result.has(id) == (@call(id) is not none) }

  @open.keys()
}

pub spec fn Calls.call(self, id: Name) -> Call? { @open.get(id)?.call }

pub fn Calls.is_empty(self) -> Bool { @open.is_empty() }

pub fn Calls.start(edit self, state: State, id: Name, call: Call) {
  claim if succeeds { (old self).call(id) is none and @call(id) == call }
  claim every other: Name {
    (succeeds and other == id) or @call(other) == (old self).call(other)
  }

  girder = state.girder(call.girder) else fail Rejection.no_such_girder
  if state.mix_of(girder).maturity_for(call.conditions.min_strength) is none {
    fail Rejection.beyond_curve
  }

  if @open.has(id) { fail Rejection.name_taken }
  if @open.size >= max_open_calls { fail Rejection.too_many_calls }
  @open.put(id, OpenCall { call })
}

pub fn Calls.cancel(edit self, id: Name) {
  claim @call(id) is none
  claim every other: Name { other == id or @call(other) == (old self).call(other) }

  if not @open.has(id) { fail Rejection.no_such_call }
  @close(id)
}

pub fn Calls.close(edit self, id: Name) {
  claim @call(id) is none
  claim every other: Name { other == id or @call(other) == (old self).call(other) }

  _ = @open.swap_remove(id)
}

pub fn Calls.have_news(self, state: State, now: UnixTime) -> Bool {
  // So a connection doesn't go on waiting while one of its calls could complete.
  claim every _, open in @open {
    if state.is_valid() and open.call.is_justified(state, now) { result }
  }

  @open.any((_, open) => open.news(state, now) is not none)
}

// Returns a call's news, and counts a forecast as told. A call that's ready stays open, since it
// may yet have to wait for memory.
pub fn Calls.check_for_news(edit self, id: Name, state: State, now: UnixTime) -> News? {
  // Only an open call has news, and it stays open.
  claim if result is not none { (old @open).has(id) }
  claim @call(id) == (old self).call(id)

  // An open call is ready exactly when its girder's counted readings justify it.
  claim if state.is_valid() and (old @open).get(id) is some(open) {
    (result is some(:ready(_))) == open.call.is_justified(state, now)
  }

  claim if result is some(:ready(call)) { (old @open).get(id)?.call == call }

  // The other calls are left as they were.
  claim every other: Name { other == id or @open.get(other) == (old @open).get(other) }

  edit open = @open.get(id) else return none
  news = try open.news(state, now)
  if news is :forecast(forecast) { open.last_forecast = forecast }
  news
}

fn OpenCall.news(self, state: State, now: UnixTime) -> News? {
  claim if state.is_valid() {
    (result is some(:ready(_))) == @call.is_justified(state, now)
  }

  claim if result is some(:ready(call)) { call == @call }

  name = @call.girder
  girder = state.girder(name) else panic("a girder is never removed")
  mix = state.mix_of(girder)
  if @call.conditions.are_met(mix, state.standings(name, girder), now) { return :ready(@call) }

  forecast = forecasts.forecast(
    @call.conditions,
    mix,
    girder,
    now,
    sensor => state.histories.tally(name, sensor),
  )
  if @last_forecast == forecast { none } else { :forecast(forecast) }
}
