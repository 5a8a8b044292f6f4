// The stored data, and the rules that every change to it has to follow.
import server/saved_state
import server/store
import ./mixes { Mix }
import ./rejection { Rejection }
import ./units { Name }

pub type State { mixes: store.Table<Name, Mix> = store.Table() }

pub State is store.Tables

pub const database = saved_state.Database<State>.new()

pub State is saved_state.Stored {
  fn rules(before: State, after: State, edit tx: saved_state.Tx) {
    tx.guard_rule("a mix never changes", after.mixes.all_old_rows(before.mixes, _ => false))
  }
}

// Defining the same mix again is allowed, so that a client which got no reply can retry.
pub fn State.define_mix(edit self, name: Name, mix: Mix) {
  existing = @mixes.get(name) else return @mixes.insert(name, mix)
  if existing != mix { fail Rejection.name_taken }
}
