part of topics

// If `others` overlap neither a new decision nor what it ends, then it doesn't change what they do
// overlap. So no other open proposal needs a new review.
pub proof fn other_overlaps_stay(
  topic: Topic,
  after: Topic,
  choices: [Choice],
  decision: Str,
  others: [Choice],
  now: Moment,
) {
  require topic.adopting(choices, decision, now) returns _,
    identical(after, topic.adopting(choices, decision, now))
  require every source: Text {
    after.clash(others, source, now) is not some(clash) or clash.decision != decision
  }

  require every source: Text {
    topic.clash(others, source, now) is none or not choices.any(choice => choice.replaces(source))
  }

  claim every source: Text {
    after.clash(others, source, now) == topic.clash(others, source, now)
  }

  only_overlaps_matter(topic, now, after, now, others)
}

// Nor does it change them at any other time when all of those rulings are in force.
pub proof fn later_overlaps_stay(
  topic: Topic,
  after: Topic,
  choices: [Choice],
  decision: Str,
  others: [Choice],
  now: Moment,
  at: Moment,
) {
  require topic.adopting(choices, decision, now) returns _,
    identical(after, topic.adopting(choices, decision, now))
  require every choice in choices { is_before(now, choice.until) }
  require every source: Text {
    if after.clash(others, source, now) is some(clash) {
      clash.decision != decision and topic.has(source, at)
    }
  }

  claim every source: Text {
    after.clash(others, source, now) == after.clash(others, source, at)
  }

  only_overlaps_matter(after, now, after, at, others)
}

// Whether each ruling that `choices` overlap in `topic` at `now` is in force in `other` at `then`.
pub spec fn overlaps_survive(
  topic: Topic,
  now: Moment,
  other: Topic,
  then: Moment,
  choices: [Choice],
) -> Bool {
  every source: Text {
    if topic.clash(choices, source, now) is not none {
      other.has(source, then) and other.rulings.get(source) == topic.rulings.get(source)
    }
  }
}

// A ruling that `choices` don't overlap can come or go without changing what they do to the rest.
pub proof fn only_overlaps_matter(
  topic: Topic,
  now: Moment,
  other: Topic,
  then: Moment,
  choices: [Choice],
) {
  require overlaps_survive(topic, now, other, then, choices)
  require overlaps_survive(other, then, topic, now, choices)
  claim every source: Text {
    topic.clash(choices, source, now) == other.clash(choices, source, then)
  } by {
    has_the_same_reach(topic, now, other, then, choices, source)
    has_the_same_reach(other, then, topic, now, choices, source)
  }
}

proof fn has_the_same_reach(
  topic: Topic,
  now: Moment,
  other: Topic,
  then: Moment,
  choices: [Choice],
  source: Text,
) {
  require overlaps_survive(topic, now, other, then, choices)
  require overlaps_survive(other, then, topic, now, choices)
  claim every choice in choices {
    if topic.is_narrowed_by(choice, source, now) { other.is_narrowed_by(choice, source, then) }
  } by {
    is_still_narrowed(topic, now, other, then, choices, choice, source)
  }

  claim every choice in choices {
    if topic.is_widened_by(choice, source, now) { other.is_widened_by(choice, source, then) }
  }
}

proof fn is_still_narrowed(
  topic: Topic,
  now: Moment,
  other: Topic,
  then: Moment,
  choices: [Choice],
  choice: Choice,
  source: Text,
) {
  require overlaps_survive(topic, now, other, then, choices)
  require overlaps_survive(other, then, topic, now, choices)
  require choices.has(choice), topic.is_narrowed_by(choice, source, now)
  claim other.is_narrowed_by(choice, source, then)

  prove every at: Moment {
    if topic.is_displaced_at(choice, source, now, at) {
      other.is_displaced_at(choice, source, then, if at == now { then } else { max(at, then) })
    }
  }
}
