// When engineers are away.

// It includes `from`, and not `until`.
pub data Absence {
  engineer: Text,
  from: Moment,
  until: Moment,
  recorded_by: Text? = none,  // It uses their quota. Older rows use nobody's.
} where from < until

// Returns what's left of the absence if its engineer is back at `now`, or none if it hasn't begun.
pub fn Absence.ended_at(self, now: Moment) -> Absence? {
  // The part that has passed is kept.
  claim if @from < now {
    result is some(past)
      and past.engineer == @engineer
      and past.from == @from
      and past.until == min(@until, now)
  }

  if now <= @from { none } else { Absence { ..self, until: min(@until, now) } }
}

// Claims give a moment as its `micros()`, so that they can count moments.
pub spec fn is_away(absences: [Absence], engineer: Str, at: Int) -> Bool {
  any absence in absences {
    absence.engineer == engineer and absence.from.micros() <= at < absence.until.micros()
  }
}

pub spec fn micros_present(absences: [Absence], engineer: Str, from: Int, until: Int) -> Int {
  range_list(from, until).count(at => not is_away(absences, engineer, at))
}

// Returns how much of the `length` after `start` is covered by none of the engineer's absences.
// They may overlap, and be in any order.
pub fn time_present(
  absences: [Absence],
  engineer: Str,
  start: Moment,
  length: Duration,
) -> Duration {
  require length >= 0s

  spec zero = start.micros()
  claim result.micros() == micros_present(absences, engineer, zero, zero + length.micros())

  var present = 0s, reached = 0s
  in_order = absences.sorted_by(absence => absence.from)
  for done, absence in in_order {
    invariant present.micros() == micros_present(absences, engineer, zero, zero + reached.micros())
    invariant every earlier in in_order[..done] {
      earlier.engineer != engineer or min(earlier.until - start, length) <= reached
    }

    if absence.engineer != engineer { continue }
    leaves = (absence.from - start).clamp(reached, length)
    back = (absence.until - start).clamp(leaves, length)
    proof one_stretch(absences, engineer, zero, reached.micros(), leaves.micros(), true)
    proof one_stretch(absences, engineer, zero, leaves.micros(), back.micros(), false)
    present += leaves - reached
    reached = back
  }

  proof one_stretch(absences, engineer, zero, reached.micros(), length.micros(), true)
  present + (length - reached)
}

// A stretch adds all of its length if the engineer is present throughout, and none if they're away.
proof fn one_stretch(
  absences: [Absence],
  engineer: Str,
  zero: Int,
  from: Int,
  until: Int,
  is_present: Bool,
) {
  require 0 <= from <= until
  require every at in from..until { is_away(absences, engineer, zero + at) != is_present }
  claim micros_present(absences, engineer, zero, zero + until)
    == micros_present(absences, engineer, zero, zero + from)
      + if is_present { until - from } else { 0 }
  decreases until - from

  if from < until {
    one_stretch(absences, engineer, zero, from, until - 1, is_present)
  }
}
