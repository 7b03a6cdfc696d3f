// Stretches of time. One that has no `until` never ends.
import time

pub fn is_before(at: Moment, until: Moment?) -> Bool { until is not some(end) or at < end }

// A caller's UTC offset can take a time outside RFC 3339's years, and `time.format` keeps to those.
pub fn until_text(until: Moment?) -> Text? { until.map(time.format) }
