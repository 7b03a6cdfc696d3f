// The choices that are in force on one topic, and what a new decision does to them.
//
// The most specific choice governs. So a choice for "/backend/billing" is an exception to one for
// "/backend", which stays in force everywhere else.
part proofs/topics

import json { Json }
import ./components { Component, TopicName, components_nest, covers }
import ./spans { earliest, is_before, last_moment }

pub type Value = Text
  where not it.is_blank() and it.char_count() <= 200, "must be 1 to 200 characters"

// What a proposal wants for one topic, in one component and everything inside it. Earlier choices
// further inside stay as exceptions, unless it `replaces_exceptions`. A `repeal` ends what a value
// would replace, and puts nothing in its place.
pub data Choice is Json {
  topic: TopicName,
  component: Component,
  value: Value? = none,
  replaces_exceptions: Bool = false,
  repeal: Bool = false,
  until: Moment? = none,  // when it expires
}
  where if repeal { value is none and until is none } else { value is not none },
    "must have a value, or else be a repeal with no value and no until"

// Whether this choice ends an earlier one that was made on its topic for `component`.
pub fn Choice.replaces(self, component: Str) -> Bool {
  @component == component or (@replaces_exceptions and covers(@component, component))
}

// Whether the most specific of the `choices` that end the one for `component` is a repeal.
pub fn repeals(choices: [Choice], component: Str) -> Bool {
  choices.any(choice => {
    choice.repeal
      and choice.replaces(component)
      and not choices.any(
        it => it.component.size > choice.component.size and it.replaces(component)
      )
  })
}

pub type Ending = replaced | repealed | expired

// An approved choice's value, and the id of the decision that made it.
pub data Ruling { value: Text, decision: Text, until: Moment? = none }

// The rulings, by the component that each was made for. An expiry can't wait for a change to be
// saved, so one that has expired stays here until the topic's next decision.
pub data Topic { rulings: Map<Text, Ruling> = Map() }

// Whether a ruling that was made for just this component is in force.
pub fn Topic.has(self, component: Str, now: Moment) -> Bool {
  @rulings.get(component) is some(ruling) and is_before(now, ruling.until)
}

// Returns the component whose ruling governs `component`.
pub fn Topic.source(self, component: Str, now: Moment) -> Text? {
  claim if result is some(source) { @has(source, now) and covers(source, component) }

  // No other ruling that covers the component is as specific, so there's never a tie.
  claim every other, _ in @rulings {
    if @has(other, now) and covers(other, component) {
      result is some(source) and (other == source or other.size < source.size)
    }
  }

  @nearest(component, component.size + 1, now)
}

// Returns the longest path of under `limit` bytes that covers `component` and has a ruling.
fn Topic.nearest(self, component: Str, limit: Int, now: Moment) -> Text? {
  claim if result is some(source) {
    @has(source, now) and covers(source, component) and source.size < limit
  }

  claim every other, _ in @rulings {
    if @has(other, now) and covers(other, component) and other.size < limit {
      result is some(source) and (other == source or other.size < source.size)
    }
  }

  // An approval calls this many times, so it looks up the paths around the component, and doesn't
  // read the whole topic.
  for size in reverse 0..limit {
    outer = component.slice(0, size) else continue
    if covers(outer, component) and @has(outer, now) { return outer }
  }

  none
}

// Returns the components inside `component` that have rulings of their own, in order.
pub fn Topic.exceptions(self, component: Str, now: Moment) -> List<Text> {
  claim every other: Text {
    result.has(other) == (@has(other, now) and other != component and covers(component, other))
  }

  @rulings.keys()
    .filter(other => other != component and covers(component, other) and @has(other, now))
    .sorted()
}

// What new choices do to an earlier ruling that they overlap. It's `narrowed` if they make an
// exception to it, `widened` if it takes over from one that they repeal, and `kept` if it stays as
// an exception to them. A hard repeal is `undone` if they put a value where it left none.
pub table Effect | loses_ground: Bool {
  replaced       | true
  repealed       | true
  narrowed       | true
  widened        | false
  kept           | false
  undone         | true
}

// Whether the choice has a value, and the ruling for `source` governs its component now, or is due
// to at any time before the choice ends.
spec fn Topic.is_narrowed_by(self, choice: Choice, source: Str, now: Moment) -> Bool {
  opaque
  not choice.repeal and any at: Moment { @is_displaced_at(choice, source, now, at) }
}

spec fn Topic.is_displaced_at(self, choice: Choice, source: Str, now: Moment, at: Moment) -> Bool {
  (at == now or (now < at and is_before(at, choice.until)))
    and @source(choice.component, at) is some(nearest)
    and nearest == source
}

fn Topic.is_due(self, choice: Choice, source: Str, ruling: Ruling, now: Moment) -> Bool {
  proved require @rulings.get(source) == some(ruling)
  claim result == @is_narrowed_by(choice, source, now)

  if choice.repeal or not covers(source, choice.component) { return false }

  // Nearer rulings only ever expire, so its best chance is the last moment that it shares with the
  // choice.
  last = max(now, last_moment(earliest(choice.until, ruling.until)))
  @source(choice.component, last) is some(nearest) and nearest == source
}

fn Topic.is_widened_by(self, choice: Choice, source: Str, now: Moment) -> Bool {
  choice.repeal
    and covers(source, choice.component)
    and @nearest(choice.component, choice.component.size, now) is some(nearest)
    and nearest == source
}

// Returns what `choices`, which are all on this topic, would do to the ruling for `source`, or none
// if they don't overlap it. They don't while another exception stands between them and it.
pub fn Topic.effect(self, choices: [Choice], source: Str, now: Moment) -> Effect? {
  // They overlap a ruling in force just if it's inside one of their components, or they narrow or
  // widen it.
  spec is_reached = any choice in choices {
    covers(choice.component, source)
      or @is_narrowed_by(choice, source, now)
      or @is_widened_by(choice, source, now)
  }

  claim (result is not none) == (@has(source, now) and is_reached)

  // It loses ground just if they end it or narrow it.
  spec is_ended = any choice in choices { choice.replaces(source) }
  claim (result is some(:replaced | :repealed)) == (@has(source, now) and is_ended)
  claim if @has(source, now) and not is_ended {
    (result == some(:narrowed)) == any choice in choices { @is_narrowed_by(choice, source, now) }
  }

  ruling = try @rulings.get(source)
  if not is_before(now, ruling.until) { return none }
  if choices.any(choice => choice.replaces(source)) {
    return if repeals(choices, source) { :repealed } else { :replaced }
  }

  if choices.any(choice => @is_due(choice, source, ruling, now)) { return :narrowed }
  if choices.any(choice => @is_widened_by(choice, source, now)) { return :widened }
  if choices.any(choice => covers(choice.component, source)) { :kept } else { none }
}

// One ruling's overlap with new choices: whose it is, and whether it would be ended or narrowed.
pub data Clash { decision: Text, loses_ground: Bool }

pub spec fn Topic.clash(self, choices: [Choice], source: Str, now: Moment) -> Clash? {
  ruling = try @rulings.get(source)
  effect = try @effect(choices, source, now)
  Clash { decision: ruling.decision, loses_ground: effect.loses_ground }
}

// Returns the topic with a decision's choices in force. They're all on this topic.
pub fn Topic.adopting(self, choices: [Choice], decision: Str, now: Moment) -> Topic {
  // Each value is in force afterward, and what was repealed is gone.
  claim every choice in choices {
    if result.rulings.get(choice.component) is some(ruling) {
      ruling.decision == decision and any made in choices {
        made.component == choice.component
          and made.value is some(value)
          and value == ruling.value
          and made.until == ruling.until
      }
    } else {
      choice.repeal
    }
  }

  // Every other ruling stays as it was, unless a choice replaces it or it has expired.
  claim every other: Text {
    if not choices.any(choice => choice.component == other) {
      is_replaced = choices.any(choice => choice.replaces(other))
      result.rulings.get(other)
        == if is_replaced or not @has(other, now) { none } else { @rulings.get(other) }
    }
  }

  // A ruling in force only disappears if it's repealed, or a choice around it asks to replace its
  // exceptions.
  claim every other, _ in @rulings {
    result.rulings.has(other) or not @has(other, now) or any choice in choices {
      (choice.repeal and choice.component == other)
        or (choice.replaces_exceptions and covers(choice.component, other))
    }
  }

  var rulings = copy @rulings
  rulings.retain((source, ruling) => {
    is_before(now, ruling.until) and not choices.any(choice => choice.replaces(source))
  })

  spec kept = rulings
  prove every choice in choices { kept.get(choice.component) is none }
  for done, choice in choices {
    invariant every earlier in choices[..done] { earlier.repeal or rulings.has(earlier.component) }
    invariant every at: Text {
      rulings.get(at) == kept.get(at)
        or (rulings.get(at) is some(ruling)
          and ruling.decision == decision
          and any made in choices {
            made.component == at
              and made.value is some(value)
              and value == ruling.value
              and made.until == ruling.until
          })
    }

    if choice.value is some(value) {
      rulings[choice.component] = Ruling { value, decision, until: choice.until }
    }
  }

  Topic { rulings }
}

pub fn Topic.has_room_for(self, choices: [Choice], limit: Int, now: Moment) -> Bool {
  choices.all(choice => @has(choice.component, now))
    or @adopting(choices, "", now).rulings.size <= limit
}

// Choices that would leave a topic over its limit bring it no new component, even if other
// decisions have changed it by the time that they pass.
pub proof fn a_full_topic_gains_nothing(
  topic: Topic,
  choices: [Choice],
  limit: Int,
  later: Topic,
  now: Moment,
) {
  claim if topic.has_room_for(choices, limit, now)
      and topic.adopting(choices, "", now).rulings.size > limit {
    every component, _ in later.adopting(choices, "", now).rulings {
      later.rulings.has(component) or topic.rulings.has(component)
    }
  }
}

// A decision changes nothing for a component that none of its choices covers.
pub proof fn the_rest_stays_in_force(
  topic: Topic,
  choices: [Choice],
  decision: Str,
  component: Component,
  now: Moment,
) {
  require not choices.any(choice => covers(choice.component, component))
  claim still_governs(topic, topic.adopting(choices, decision, now), component, now)
}

// A ruling never loses a component, now or when it's due to govern `later`, without `effect` having
// reported that, which calls in its owner.
pub proof fn nothing_is_overridden_quietly(
  topic: Topic,
  choices: [Choice],
  decision: Str,
  component: Component,
  now: Moment,
  later: Moment,
) {
  require now <= later
  claim if topic.source(component, later) is some(source)
      and topic.effect(choices, source, now) is none | some(:kept | :widened) {
    still_governs(topic, topic.adopting(choices, decision, now), component, later)
  }

  if topic.source(component, later) is some(source)
      and topic.effect(choices, source, now) is none | some(:kept | :widened) {
    prove every choice in choices {
      if covers(choice.component, component)
          and not choice.repeal
          and is_before(later, choice.until) {
        choice.component.size < source.size
      }
    } by {
      components_nest(source, choice.component, component)
      prove not topic.is_displaced_at(choice, source, now, later)
    }
  }
}

// Once a choice has reached its `until`, or has been repealed, nothing that was made for its
// component governs anywhere. So what it replaced doesn't come back.
pub proof fn nothing_outlasts_its_end(
  topic: Topic,
  choices: [Choice],
  choice: Choice,
  decision: Str,
  component: Component,
  now: Moment,
  at: Moment,
) {
  require choices.has(choice),
    every it in choices { it == choice or it.component != choice.component }
  require choice.repeal or (choice.until is some(until) and at >= until)
  claim topic.adopting(choices, decision, now).source(component, at) is not some(source)
    or source != choice.component
}

pub spec fn still_governs(before: Topic, after: Topic, component: Str, now: Moment) -> Bool {
  after.source(component, now) == before.source(component, now)
    and if before.source(component, now) is some(source) {
      after.rulings.get(source) == before.rulings.get(source)
    }
}
