// When engineers are away.

// It includes `from`, and not `until`.
pub data Absence { engineer: Text, from: Moment, until: Moment } where from < until

// Returns what's left of the absence if its engineer is back at `now`, or none if it hasn't begun.
pub fn Absence.ended_at(self, now: Moment) -> Absence? {
  if now <= @from { none } else { Absence { ..self, until: min(@until, now) } }
}
