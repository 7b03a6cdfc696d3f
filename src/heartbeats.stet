// The job that shows that the server is working, and starts quiet periods again after an outage.
import tasks
import server/rules { no_caller }
import ./memory_use
import ./outages { follows_an_outage }
import ./proposals { Proposal }
import ./restarts { catch_up, caught_up }
import ./state { State, database }

const interval = 1m

// Its changes mustn't call `allow_when_full`, or the store's reserve would hide a full disk. They
// add no rows, so they're saved when only memory is full. If one fails, the router runs this again.
pub fn run() {
  loop {
    // Each has a change of its own, since a full memory has no room to copy them all.
    for id in left_behind(database.state(), Clock.now()) {
      database.change(no_caller(), (state, tx) => catch_up(edit state, id, tx.now))
    }

    if not memory_use.is_past_the_reserve() {
      database.change(no_caller(), (state, tx) => record(edit state, tx.now))
    }

    if tasks.sleep(interval) is not :woke { return }
  }
}

// The proposals that may have an outage to catch up with, or that would otherwise turn easy again.
pub fn left_behind(state: State, now: Moment) -> List<Text> {
  if follows_an_outage(state.heartbeat, now) { return state.open_ids() }
  state.open_ids()
    .filter(id => state.proposals.read(id, it => has_turned_hard(state, it, now)) == some(true))
}

// A clock that's set back can put a hard choice in force again, for a while.
fn has_turned_hard(state: State, stored: Proposal, now: Moment) -> Bool {
  stored.round.span.from is some(start)
    and now < start
    and stored.round.cost is :easy
    and caught_up(state, stored, now).round.cost is :hard
}

pub fn record(edit state: State, now: Moment) {
  if state.may_save_heartbeat(now) { state.heartbeat = now }
}
