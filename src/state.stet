// The stored data, and the rules that every change to it has to follow.
import server/saved_state
import server/store
import ./girders { Girder }
import ./mixes { Mix }
import ./rejection { Rejection }
import ./units { Name }

pub type State {
  mixes: store.Table<Name, Mix> = store.Table(),
  girders: store.Table<Name, Girder> = store.Table(),
}

pub State is store.Tables

pub const database = saved_state.Database<State>.new()

pub State is saved_state.Stored {
  fn rules(before: State, after: State, edit tx: saved_state.Tx) {
    tx.guard_rule("a mix never changes", after.mixes.all_old_rows(before.mixes, _ => false))
    tx.guard_rule("a girder never changes", after.girders.all_old_rows(before.girders, _ => false))
  }
}

// A mix or a girder can be defined again in the same way, so a client that got no reply can retry.
pub fn State.define_mix(edit self, name: Name, mix: Mix) {
  existing = @mixes.get(name) else return @mixes.insert(name, mix)
  if existing != mix { fail Rejection.name_taken }
}

pub fn State.define_girder(edit self, name: Name, girder: Girder) {
  if not @mixes.has(girder.mix) { fail Rejection.no_such_mix }
  existing = @girders.get(name) else return @girders.insert(name, girder)
  if existing != girder { fail Rejection.name_taken }
}
