// What an approval does to the stored topics, and to their history.
import ./proposals { Terms }
import ./state { Replacement, RulingKey, State, approves, has_just_ended, is_newly_decided }
import ./topics { Choice, Topic }

// Puts a new decision's choices in force, and records the rulings that they replace.
pub fn adopt(edit state: State, id: Str, terms: Terms, now: Moment) {
  claim is_adoption(old state, state, id, terms, now)

  spec before = state
  by_topic = terms.choices_by_topic()
  for name, choices in by_topic {
    invariant every other: Text {
      if by_topic.has(other) and not _rest.has(other) {
        has_adopted(before, state, other, terms.choices_on(other), id, now)
      } else {
        is_left_alone(before, state, other)
      }
    }

    topic = state.topics.get(name) else Topic {}
    record_replaced(edit state, name, topic, choices, id, now)
    state.topics.put(name, topic.adopting(choices, id))
  }
}

fn record_replaced(
  edit state: State,
  name: Str,
  topic: Topic,
  choices: [Choice],
  id: Str,
  now: Moment,
) {
  claim every key: RulingKey {
    if key.0 == name and ending(topic, choices, key, id, now) is some(replacement) {
      (old state).replacements.row(key) is none and state.replacements.row(key) == some(replacement)
    } else {
      state.replacements.row(key) == (old state).replacements.row(key)
    }
  }

  spec before = state
  for component, ruling in topic.rulings {
    invariant every key: RulingKey {
      if key.0 == name
          and not _rest.has(key.1)
          and ending(topic, choices, key, id, now) is some(replacement) {
        before.replacements.row(key) is none and state.replacements.row(key) == some(replacement)
      } else {
        state.replacements.row(key) == before.replacements.row(key)
      }
    }

    if not choices.any(choice => choice.replaces(component)) { continue }
    replacement = Replacement { value: ruling.value, by: id, at: now }
    state.replacements.insert((name, component, ruling.decision), replacement)
  }
}

// What to record under `key`, if that's a ruling of `topic` which decision `id` replaces.
spec fn ending(
  topic: Topic,
  choices: [Choice],
  key: RulingKey,
  id: Str,
  now: Moment,
) -> Replacement? {
  (_, component, decision) = key
  ruling = try topic.rulings.get(component)
  if ruling.decision != decision or not choices.any(choice => choice.replaces(component)) {
    return none
  }

  Replacement { value: ruling.value, by: id, at: now }
}

pub spec fn is_adoption(before: State, after: State, id: Str, terms: Terms, now: Moment) -> Bool {
  every name: Text {
    if terms.choices_on(name).is_empty() {
      is_left_alone(before, after, name)
    } else {
      has_adopted(before, after, name, terms.choices_on(name), id, now)
    }
  }
}

spec fn has_adopted(
  before: State,
  after: State,
  name: Str,
  choices: [Choice],
  id: Str,
  now: Moment,
) -> Bool {
  topic = before.topics.row(name) else Topic {}
  topic.adopting(choices, id) returns _
    and identical(after.topics.row(name), some(topic.adopting(choices, id)))
    and every key: RulingKey {
      if key.0 == name {
        if ending(topic, choices, key, id, now) is some(replacement) {
          before.replacements.row(key) is none and after.replacements.row(key) == some(replacement)
        } else {
          after.replacements.row(key) == before.replacements.row(key)
        }
      }
    }
}

spec fn is_left_alone(before: State, after: State, name: Str) -> Bool {
  identical(after.topics.row(name), before.topics.row(name)) and every key: RulingKey {
    if key.0 == name { after.replacements.row(key) == before.replacements.row(key) }
  }
}

// An adoption keeps the rules on topics and their history.
pub proof fn adoption_keeps_the_rules(
  before: State,
  after: State,
  id: Str,
  terms: Terms,
  now: Moment,
) {
  require is_adoption(before, after, id, terms, now)
  require approves(before, after, id), after.proposals.row(id)?.terms == some(terms)
  claim after.enforces(id, terms)
  claim every name: Text {
    if not identical(after.topics.row(name), before.topics.row(name)) {
      is_newly_decided(before, after, name)
    }
  }

  claim every key: RulingKey {
    if after.replacements.row(key) != before.replacements.row(key) {
      before.replacements.row(key) is none
        and after.replacements.row(key) is some(row)
        and has_just_ended(before, after, key, row, now)
    }
  }

  prove every choice in terms.choices {
    after.topics.row(choice.topic) is some(topic)
      and topic.rulings.get(choice.component) is some(ruling)
      and ruling.decision == id
  } by {
    prove terms.choices_on(choice.topic).has(choice)
    prove has_adopted(before, after, choice.topic, terms.choices_on(choice.topic), id, now)
  }

  prove every name: Text {
    if not terms.choices_on(name).is_empty() { is_newly_decided(before, after, name) }
  } by {
    topic_keeps_the_rules(before, after, id, terms, now, name)
  }

  prove every key: RulingKey {
    if after.replacements.row(key) != before.replacements.row(key) {
      before.replacements.row(key) is none
        and after.replacements.row(key) is some(row)
        and has_just_ended(before, after, key, row, now)
    }
  } by {
    prove not is_left_alone(before, after, key.0)
    prove has_adopted(before, after, key.0, terms.choices_on(key.0), id, now)
  }
}

proof fn topic_keeps_the_rules(
  before: State,
  after: State,
  id: Str,
  terms: Terms,
  now: Moment,
  name: Text,
) {
  require not terms.choices_on(name).is_empty()
  require has_adopted(before, after, name, terms.choices_on(name), id, now)
  require approves(before, after, id), after.proposals.row(id)?.terms == some(terms)
  claim is_newly_decided(before, after, name)

  choices = terms.choices_on(name)
  prove after.topics.row(name) is some(topic)
    and topic.rulings.get(choices[0].component) is some(ruling)
    and ruling.decision == id
  if before.topics.row(name) is some(was) {
    prove every component, ruling in was.rulings {
      if choices.any(choice => choice.replaces(component)) {
        after.replacements.row((name, component, ruling.decision))?.value == some(ruling.value)
      } else {
        after.topics.row(name) is some(topic) and topic.rulings.get(component) == some(ruling)
      }
    }
  }
}

// An adoption doesn't change the overlaps of `others`, unless they overlap its decision.
pub proof fn overlaps_stay(
  before: State,
  after: State,
  id: Str,
  terms: Terms,
  now: Moment,
  others: Terms,
) {
  require is_adoption(before, after, id, terms, now), after.is_clear_of(others, id)
  claim every name: Text {
    every component: Text {
      after.clash(others, name, component) == before.clash(others, name, component)
    }
  } by {
    if not terms.choices_on(name).is_empty() and after.topics.row(name) is some(topic) {
      was = before.topics.row(name) else Topic {}
      prove every source: Text {
        topic.clash(others.choices_on(name), source) == after.clash(others, name, source)
      }

      topics.other_overlaps_stay(was, topic, terms.choices_on(name), id, others.choices_on(name))
    }
  }
}
