// The choices that are in force on one topic, and what a new decision does to them.
//
// The most specific choice governs. So a choice for "/backend/billing" is an exception to one for
// "/backend", which stays in force everywhere else.
part proofs/topics

import json { Json }
import ./components { Component, TopicName, components_nest, covers }

pub type Value = Text
  where not it.is_blank() and it.char_count() <= 200, "must be 1 to 200 characters"

// What a proposal wants for one topic, in one component and everything inside it. Earlier choices
// further inside stay as exceptions, unless it `replaces_exceptions`.
pub data Choice is Json {
  topic: TopicName,
  component: Component,
  value: Value,
  replaces_exceptions: Bool = false,
}

// Whether this choice ends an earlier one that was made on its topic for `component`.
pub fn Choice.replaces(self, component: Str) -> Bool {
  @component == component or (@replaces_exceptions and covers(@component, component))
}

// An approved choice's value, and the id of the decision that made it.
pub data Ruling { value: Text, decision: Text }

// The rulings in force, by the component that each was made for.
pub data Topic { rulings: Map<Text, Ruling> = Map() }

// Returns the component whose ruling governs `component`.
pub fn Topic.source(self, component: Str) -> Text? {
  claim if result is some(source) { @rulings.has(source) and covers(source, component) }

  // No other ruling that covers the component is as specific, so there's never a tie.
  claim every other, _ in @rulings {
    if covers(other, component) {
      result is some(source) and (other == source or other.size < source.size)
    }
  }

  // An approval calls this many times, so it looks up the paths around the component, and doesn't
  // read the whole topic.
  for size in reverse 0..component.size + 1 {
    outer = component.slice(0, size) else continue
    if covers(outer, component) and @rulings.has(outer) { return outer }
  }

  none
}

// Returns the components inside `component` that have rulings of their own, in order.
pub fn Topic.exceptions(self, component: Str) -> List<Text> {
  claim every other: Text {
    result.has(other) == (@rulings.has(other) and other != component and covers(component, other))
  }

  @rulings.keys().filter(other => other != component and covers(component, other)).sorted()
}

// What new choices do to an earlier ruling that they overlap. It's `narrowed` if they make an
// exception to it, and `kept` if it stays as an exception to them.
pub type Effect = replaced | narrowed | kept

// Returns what `choices`, which are all on this topic, would do to the ruling for `source`, or none
// if they don't overlap it. They don't where another exception already stands between them and it.
pub fn Topic.effect(self, choices: [Choice], source: Str) -> Effect? {
  // They overlap a ruling just if it's inside one of their components, or governs one.
  claim (result is not none) == any choice in choices {
    covers(choice.component, source) or (@source(choice.component) is some(at) and at == source)
  }

  // It loses ground just if they replace it, or it governs one of their components.
  claim (result == some(:replaced)) == any choice in choices { choice.replaces(source) }
  claim if result != some(:replaced) {
    (result == some(:narrowed))
      == any choice in choices { @source(choice.component) is some(at) and at == source }
  }

  if choices.any(choice => choice.replaces(source)) { return :replaced }
  for choice in choices {
    if covers(source, choice.component)
        and @source(choice.component) is some(nearest)
        and nearest == source {
      return :narrowed
    }
  }

  if choices.any(choice => covers(choice.component, source)) { :kept } else { none }
}

// One ruling's overlap with new choices: whose it is, and whether it would be replaced or narrowed.
pub data Clash { decision: Text, loses_ground: Bool }

pub spec fn Topic.clash(self, choices: [Choice], source: Str) -> Clash? {
  ruling = try @rulings.get(source)
  effect = try @effect(choices, source)
  Clash { decision: ruling.decision, loses_ground: effect is not :kept }
}

// Returns the topic with a decision's choices in force. They're all on this topic.
pub fn Topic.adopting(self, choices: [Choice], decision: Str) -> Topic {
  // Each choice is in force afterward.
  claim every choice in choices {
    result.rulings.get(choice.component) is some(ruling)
      and ruling.decision == decision
      and any made in choices {
        made.component == choice.component and made.value == ruling.value
      }
  }

  // Every other ruling stays as it was, unless a choice replaces it.
  claim every other: Text {
    if not choices.any(choice => choice.component == other) {
      is_replaced = choices.any(choice => choice.replaces(other))
      result.rulings.get(other) == if is_replaced { none } else { @rulings.get(other) }
    }
  }

  // A ruling only disappears if a choice around it asks to replace its exceptions.
  claim every other, _ in @rulings {
    result.rulings.has(other) or any choice in choices {
      choice.replaces_exceptions and covers(choice.component, other)
    }
  }

  var rulings = copy @rulings
  rulings.retain((source, _) => not choices.any(choice => choice.replaces(source)))
  for choice in choices {
    rulings[choice.component] = Ruling { value: choice.value, decision }
  }

  Topic { rulings }
}

pub fn Topic.has_room_for(self, choices: [Choice], limit: Int) -> Bool {
  choices.all(choice => @rulings.has(choice.component))
    or @adopting(choices, "").rulings.size <= limit
}

// Choices that would leave a topic over its limit bring it no new component, even if other
// decisions have changed it by the time that they pass.
pub proof fn a_full_topic_gains_nothing(topic: Topic, choices: [Choice], limit: Int, later: Topic) {
  claim if topic.has_room_for(choices, limit) and topic.adopting(choices, "").rulings.size > limit {
    every component, _ in later.adopting(choices, "").rulings {
      later.rulings.has(component) or topic.rulings.has(component)
    }
  }
}

// A decision changes nothing for a component that none of its choices covers.
pub proof fn the_rest_stays_in_force(
  topic: Topic,
  choices: [Choice],
  decision: Str,
  component: Component,
) {
  require not choices.any(choice => covers(choice.component, component))
  claim still_governs(topic, topic.adopting(choices, decision), component)
}

// A ruling never loses a component without `effect` having reported that, which calls in its owner.
pub proof fn nothing_is_overridden_quietly(
  topic: Topic,
  choices: [Choice],
  decision: Str,
  component: Component,
) {
  claim if topic.source(component) is some(source)
      and topic.effect(choices, source) is none | some(:kept) {
    still_governs(topic, topic.adopting(choices, decision), component)
  }

  if topic.source(component) is some(source)
      and topic.effect(choices, source) is none | some(:kept) {
    prove every choice in choices {
      if covers(choice.component, component) { choice.component.size < source.size }
    } by {
      components_nest(source, choice.component, component)
    }
  }
}

pub spec fn still_governs(before: Topic, after: Topic, component: Str) -> Bool {
  after.source(component) == before.source(component)
    and if before.source(component) is some(source) {
      after.rulings.get(source) == before.rulings.get(source)
    }
}
