// The stored data, and the rules that it follows. The tables are private to this module, and each
// method checks who is asking, so a route can't reach a row without that check.
import server/saved_state { Tx }
import server/store
import ./experiment { Experiment }

pub type State { experiments: store.Table<Text, Experiment> = store.Table() }
pub State is store.Tables

pub const database = saved_state.Database<State>.new()

// Returns the new experiment's id.
pub fn State.create(edit self, edit tx: Tx, take new: Experiment) -> Text {
  id = tx.new_id()
  @experiments.insert(id, new)
  id
}

pub State is saved_state.Stored {
  keeps_members = true

  // This runs after every change. If a rule is broken, nothing is saved.
  fn rules(before: State, after: State, edit tx: Tx) {
    // A new table won't compile until it's listed here.
    State { experiments } = after

    true_client =
      experiments.all_new_values(before.experiments, it => it.client.id, id => id == tx.user_id)
    tx.guard_rule("an experiment's client is the member who created it", true_client)
  }
}
