// Stretches of time. One that has no `until` never ends.
import time

pub fn is_before(at: Moment, until: Moment?) -> Bool { until is not some(end) or at < end }

// It includes `from`, and not `until`.
pub data Span { from: Moment? = none, until: Moment? = none }

pub fn Span.has(self, at: Moment) -> Bool {
  (@from is not some(start) or start <= at) and is_before(at, @until)
}

pub spec fn Span.is_within(self, outer: Span) -> Bool {
  (outer.from is not some(first) or (@from is some(start) and first <= start))
    and (outer.until is not some(last) or (@until is some(end) and end <= last))
}

pub fn earliest(a: Moment?, b: Moment?) -> Moment? { min(a else return b, b else return a) }

const end_of_time = Moment.checked_from_micros(1 << 59) else panic("it's the latest Moment")

pub fn last_moment(until: Moment?) -> Moment {
  if until is some(end) { end - 1us } else { end_of_time }
}

// A caller's UTC offset can take a time outside RFC 3339's years, and `time.format` keeps to those.
pub fn until_text(until: Moment?) -> Text? { until.map(time.format) }
