// When engineers are away.

// It includes `from`, and not `until`.
pub data Absence {
  engineer: Text,
  from: Moment,
  until: Moment,
  recorded_by: Text? = none,  // It uses their quota. Older rows use nobody's.
} where from < until

// Returns what's left of the absence if its engineer is back at `now`, or none if it hasn't begun.
pub fn Absence.ended_at(self, now: Moment) -> Absence? {
  // The part that has passed is kept.
  claim if @from < now {
    result is some(past)
      and past.engineer == @engineer
      and past.from == @from
      and past.until == min(@until, now)
  }

  if now <= @from { none } else { Absence { ..self, until: min(@until, now) } }
}

// Claims give a moment as its `micros()`, so that they can count moments.
pub spec fn is_away(absences: [Absence], engineer: Str, at: Int) -> Bool {
  any absence in absences {
    absence.engineer == engineer and absence.from.micros() <= at < absence.until.micros()
  }
}

pub spec fn micros_present(absences: [Absence], engineer: Str, from: Int, until: Int) -> Int {
  range_list(from, until).count(at => not is_away(absences, engineer, at))
}

// Returns the first moment, from `start` on, when the engineer isn't away. The absences may
// overlap, and be in any order.
pub fn first_present(absences: [Absence], engineer: Str, start: Moment) -> Moment {
  claim result >= start and not is_away(absences, engineer, result.micros())
  claim every at: Moment {
    if start <= at < result { is_away(absences, engineer, at.micros()) }
  }

  var back = start
  in_order = absences.sorted_by(absence => absence.from)
  for done, absence in in_order {
    invariant every earlier in in_order[..done] {
      earlier.engineer != engineer or earlier.until <= back
    }

    if absence.from > back { break }
    if absence.engineer == engineer { back = max(back, absence.until) }
  }

  back
}
