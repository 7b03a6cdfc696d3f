// The stored data, and the rules that every change to it follows.
import server/saved_state { Tx }
import server/store
import ./proposals { Proposal }

pub type State { pub proposals: store.Table<Text, Proposal> = store.Table() }
pub State is store.Tables

pub const database = saved_state.Database<State>.new()

pub State is saved_state.Stored {
  keeps_members = true

  fn rules(before: State, after: State, edit tx: Tx) {
    // A new table won't compile until it's listed here.
    State { proposals } = after

    true_author =
      proposals.all_new_values(before.proposals, row => row.author, id => id == tx.user_id)
    tx.guard_rule("a proposal's author is the engineer who made it", true_author)
  }
}
