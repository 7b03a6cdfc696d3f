// When the server was stopped, or its disk wouldn't save changes, so that nobody could object.
//
// Nothing can be saved during an outage. So a working server saves the time every minute, as its
// `heartbeat`, and an outage shows as a gap. Data from before there were heartbeats has none.
import ./absences { Absence }
import ./notice { gives_time_to_answer }
import ./proposals { Proposal }

// It's under an hour, since a heartbeat that's made just after a disk hangs may still be saved.
const longest_harmless_gap = 55m

pub fn follows_an_outage(heartbeat: Moment?, now: Moment) -> Bool {
  heartbeat is not some(last) or now - last > longest_harmless_gap
}

// How far quiet periods have run. The time since the last heartbeat doesn't count yet, since it may
// turn out to be the start of an outage.
pub fn counted_until(heartbeat: Moment?, now: Moment) -> Moment { min(heartbeat else now, now) }

// Whether there has been an outage since `heartbeat`, which began during the quiet period.
pub fn is_interrupted(proposal: Proposal, heartbeat: Moment?, now: Moment) -> Bool {
  if not proposal.is_open() or not follows_an_outage(heartbeat, now) { return false }
  end = proposal.round.quiet_until() else return false

  // With no heartbeat, all that's known is whether the server lasted until it was due to wake.
  if heartbeat is some(last) { last < end } else { proposal.wake_at is not none }
}

// Whether the quiet period still holds the outage, because it hasn't started again since.
pub fn needs_a_restart(proposal: Proposal, heartbeat: Moment?, now: Moment) -> Bool {
  is_interrupted(proposal, heartbeat, now)
    and now - proposal.round.quiet_from > longest_harmless_gap
}

// A proposal and the heartbeat, as they were after a change, whether or not it edited them.
pub data Snapshot { proposal: Proposal, heartbeat: Moment, at: Moment }

// If silence approves a proposal, then no stretch of over 55 minutes without a heartbeat began
// during its quiet period. `history` has each change since it was made, or since the first
// heartbeat.
pub proof fn silence_follows_no_outage(
  history: [Snapshot],
  away: [Absence],
  from: Moment,
  until: Moment,
) {
  require not history.is_empty(), keeps_the_rules(history), is_an_outage(history, from, until)

  spec last = history[history.size - 1]
  spec round = last.proposal.round
  claim if round.verdict(away, counted_until(last.heartbeat, last.at)) == some(:silence) {
    not (0s <= from - round.quiet_from < 72h)
  }

  the_count_stops(history, from, until, history.size - 1)
}

// This is what `State.rules` asks of each change, and that the clock isn't set back.
spec fn keeps_the_rules(history: [Snapshot]) -> Bool {
  (every saved in history { saved.heartbeat <= saved.at })
    and every i in 1..history.size { may_follow(history[i - 1], history[i]) }
}

spec fn may_follow(was: Snapshot, new: Snapshot) -> Bool {
  was.proposal.is_open()
    and gives_time_to_answer(new.proposal.round, was.proposal.round, new.at)
    and (new.heartbeat == was.heartbeat
      or (new.heartbeat == new.at and not needs_a_restart(was.proposal, was.heartbeat, new.at)))
}

spec fn is_an_outage(history: [Snapshot], from: Moment, until: Moment) -> Bool {
  require not history.is_empty()

  history[0].heartbeat <= from
    and until - from > 55m
    and every saved in history { not (from < saved.heartbeat < until) }
}

// While a quiet period holds the start of an outage, there's no heartbeat after that.
proof fn the_count_stops(history: [Snapshot], from: Moment, until: Moment, i: Int) {
  require 0 <= i < history.size, keeps_the_rules(history), is_an_outage(history, from, until)
  claim if history[i].proposal.round.quiet_until() is not none
      and 0s <= from - history[i].proposal.round.quiet_from < 72h {
    history[i].heartbeat <= from
  }

  decreases i

  if i > 0 { the_count_stops(history, from, until, i - 1) }
}
