// The stored data, and the rules that every change to it follows.
import server/saved_state { Tx }
import server/store
import ./proposals { Proposal }

pub data ProposalIndexes {
  status: store.Index<Text>,
  author: store.Index<Text>,
  open_by_author: store.Index<Text>,
}

pub ProposalIndexes is store.Indexes<Text, Proposal> {
  fn add_keys(edit self, _id: Text, proposal: Proposal) {
    @status.add(proposal.status().name)
    @author.add(proposal.author)
    if proposal.is_open() { @open_by_author.add(proposal.author) }
  }
}

pub type State {
  pub proposals: store.Table<Text, Proposal, store.InMemory, ProposalIndexes> = store.Table(),
}

pub State is store.Tables

pub const database = saved_state.Database<State>.new()

pub State is saved_state.Stored {
  keeps_members = true

  fn rules(before: State, after: State, edit tx: Tx) {
    // A new table won't compile until it's listed here.
    State { proposals } = after

    is_kept = proposals.all_changes(before.proposals, (_, was, now) => keeps_the_record(was, now))
    tx.guard_rule("a proposal is never reworded or removed, and closes only once", is_kept)

    is_own = proposals.all_changes(
      before.proposals,
      (_, was, now) => speaks_for_self(tx.user_id, was, now),
    )
    tx.guard_rule("engineers speak only for themselves", is_own)
  }
}

fn keeps_the_record(before: Proposal?, after: Proposal?) -> Bool {
  was = before else return true
  now = after else return false
  if not was.is_open() { return now == was }
  now.terms == was.terms and now.author == was.author and now.proposed_at == was.proposed_at
}

fn speaks_for_self(engineer: Str, before: Proposal?, after: Proposal?) -> Bool {
  now = after else return true
  before is not none or now.author == engineer
}
