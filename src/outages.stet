// When the server was stopped, or its disk wouldn't save changes, so that nobody could object.
//
// Nothing can be saved during an outage. So a working server saves the time every minute, as its
// `heartbeat`, and an outage shows as a gap. Data from before there were heartbeats has none.
import ./proposals { Proposal }

// It's under an hour, since a heartbeat that's made just after a disk hangs may still be saved.
const longest_harmless_gap = 55m

pub fn follows_an_outage(heartbeat: Moment?, now: Moment) -> Bool {
  heartbeat is not some(last) or now - last > longest_harmless_gap
}

// How far quiet periods have run. The time since the last heartbeat doesn't count yet, since it may
// turn out to be the start of an outage.
pub fn counted_until(heartbeat: Moment?, now: Moment) -> Moment { min(heartbeat else now, now) }

// Whether there has been an outage since `heartbeat`, which began during the quiet period.
pub fn is_interrupted(proposal: Proposal, heartbeat: Moment?, now: Moment) -> Bool {
  if not proposal.is_open() or not follows_an_outage(heartbeat, now) { return false }
  end = proposal.round.quiet_until() else return false

  // With no heartbeat, all that's known is whether the server lasted until it was due to wake.
  if heartbeat is some(last) { last < end } else { proposal.wake_at is not none }
}

// Whether the quiet period still holds the outage, because it hasn't started again since.
pub fn needs_a_restart(proposal: Proposal, heartbeat: Moment?, now: Moment) -> Bool {
  is_interrupted(proposal, heartbeat, now)
    and now - proposal.round.quiet_from > longest_harmless_gap
}
