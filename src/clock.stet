// The time that a read judges proposals by.

pub fn read_time() -> Moment { as_read_time(Clock.now()) }

// A change's time is in whole milliseconds. A read shows its own in place of one when a restart
// isn't saved yet, so that's rounded in the same way.
pub fn as_read_time(now: Moment) -> Moment { now.round_down(1ms) }
