// The calls that are open on one connection. They aren't saved, since a call that's opened again
// gets the same answer from the saved readings.
import ./readiness { Conditions }
import ./rejection { Rejection }
import ./state { State }
import ./units { Name, UnixTime }

const max_open_calls = 256

pub data Call { girder: Name, conditions: Conditions }

// What the caller has yet to be told. `:ready` goes by the running totals, so it's only a reason to
// fetch the readings.
pub type News = | ready(Call)

pub type Calls { open: Map<Name, Call> = Map() }

pub fn Calls.new() -> Calls { Calls {} }

pub fn Calls.ids(self) -> List<Name> { @open.keys() }

pub fn Calls.start(edit self, state: State, id: Name, call: Call) {
  girder = state.girder(call.girder) else fail Rejection.no_such_girder
  if call.conditions.min_strength is some(strength)
      and state.mix_of(girder).maturity_for(strength) is none {
    fail Rejection.beyond_curve
  }

  if @open.has(id) { fail Rejection.name_taken }
  if @open.size >= max_open_calls { fail Rejection.too_many_calls }
  @open.put(id, call)
}

pub fn Calls.cancel(edit self, id: Name) {
  _ = @open.swap_remove(id) else fail Rejection.no_such_call
}

pub fn Calls.have_news(self, state: State, now: UnixTime) -> Bool {
  @open.any((id, _) => @news(id, state, now) is not none)
}

// Returns a call's news, and counts it as told.
pub fn Calls.take_news(edit self, id: Name, state: State, now: UnixTime) -> News? {
  // A call completes only once.
  claim if result is some(:ready(_)) { (old @open).has(id) and not @open.has(id) }

  news = try @news(id, state, now)
  _ = @open.swap_remove(id)
  news
}

fn Calls.news(self, id: Name, state: State, now: UnixTime) -> News? {
  call = try @open.get(id)
  girder = state.girder(call.girder) else panic("a girder is never removed")
  standings = state.standings(call.girder, girder)
  if call.conditions.are_met(state.mix_of(girder), standings, now) { :ready(call) } else { none }
}
