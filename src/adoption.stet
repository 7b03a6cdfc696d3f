// What an approval does to the stored topics, and to their history.
part proofs/adoption

import ./endings { EndedRuling, RulingKey, expiry, next_rank }
import ./hard_repeals
import ./overlaps { are_all_spared }
import ./proofs/call_ins { all_are_current, is_current }
import ./proposals { Proposal, Terms }
import ./restarts { has_no_approvals, is_kept_or_restarted, is_stored_open, restart_overlapping }
import ./spans { Span, is_before }
import ./state { State, approves, has_just_ended, is_newly_decided }
import ./steady_spans { has_same_clashes, is_steady_on }
import ./topics { Choice, Ending, Ruling, Topic, repeals }

// Saves a proposal that has just been approved, and all that follows from that.
pub fn enact(edit state: State, id: Str, decision: Proposal, now: Moment) {
  proved require is_stored_open(state, id, decision) and decision.status() is :approved
  proved require is_before(now, decision.terms.earliest_until())

  // No approval that was given before this decision counts toward overriding it.
  claim every other: Text {
    if state.proposals.row(other) is some(rival) and rival.is_open() {
      has_no_approvals(rival) or state.is_clear_of(rival.terms, id, now)
    }
  }

  // These are what the proofs of `State.rules` need to know.
  claim identical(state.proposals.row(id), some(decision))
  claim every other: Text {
    other == id or is_kept_or_restarted(old state, state, other, now)
  }

  claim if all_are_current(old state) { all_are_current(state) }
  claim state.enforces(id, decision.terms)
  claim every name: Text {
    if not identical(state.topics.row(name), (old state).topics.row(name)) {
      is_newly_decided(old state, state, name, now)
    }
  }

  claim every key: RulingKey {
    if state.history.row(key) != (old state).history.row(key) {
      (old state).history.row(key) is none
        and state.history.row(key) is some(row)
        and has_just_ended(old state, state, key, row, now)
    }
  }

  before = copy state
  state.proposals.put(id, decision)
  adopt(edit state, id, decision.terms, now)
  restart_overlapping(edit state, before, id, decision.terms, now)
  proof adoption_keeps_the_rules(before, state, id, decision.terms, now)
  prove every other: Proposal {
    if is_current(before, other)
        and other.round.span.has(now)
        and state.is_clear_of(other.terms, id, now)
        and are_all_spared(before, other.terms, decision.terms, now)
        and hard_repeals.has_same_repeals(before, state, other.terms) {
      is_current(state, other)
    }
  } by {
    call_ins.survives_a_decision(before, state, id, decision.terms, now, other)
  }
}

// Puts a new decision's choices in force, and records the rulings that they end or that have
// expired.
fn adopt(edit state: State, id: Str, terms: Terms, now: Moment) {
  claim is_adoption(old state, state, id, terms, now)

  spec before = state
  by_topic = terms.choices_by_topic()
  for name, choices in by_topic {
    invariant every other: Text {
      if by_topic.has(other) and not _rest.has(other) {
        has_adopted(before, state, other, terms.choices_on(other), id, now)
      } else {
        is_left_alone(before, state, other)
      }
    }

    topic = state.topics.get(name) else Topic {}
    record_endings(edit state, name, topic, choices, id, now)
    state.topics.put(name, topic.adopting(choices, id, now))
  }
}

fn record_endings(
  edit state: State,
  name: Str,
  topic: Topic,
  choices: [Choice],
  id: Str,
  now: Moment,
) {
  claim every key: RulingKey {
    if key.0 == name and ending(topic, choices, key, id, now) is some(record) {
      (old state).history.row(key) is none and records(state, key, record)
    } else {
      state.history.row(key) == (old state).history.row(key)
    }
  }

  spec before = state
  rank = next_rank(state, name)
  for component, ruling in topic.rulings {
    invariant every key: RulingKey {
      if key.0 == name
          and not _rest.has(key.1)
          and ending(topic, choices, key, id, now) is some(record) {
        before.history.row(key) is none and records(state, key, record)
      } else {
        state.history.row(key) == before.history.row(key)
      }
    }

    record = end_of(ruling, component, choices, id, rank, now) else continue
    state.history.insert((name, component, ruling.decision), record)
  }
}

spec fn records(state: State, key: RulingKey, record: EndedRuling) -> Bool {
  state.history.row(key) is some(row) and row == EndedRuling { ..record, rank: row.rank }
}

// What decision `id` records of the ruling for `component`, or none if that stays in force.
fn end_of(
  ruling: Ruling,
  component: Str,
  choices: [Choice],
  id: Str,
  rank: Int,
  now: Moment,
) -> EndedRuling? {
  if expiry(ruling, rank, now) is some(expired) { return expired }
  if not choices.any(choice => choice.replaces(component)) { return none }
  ended: Ending = if repeals(choices, component) { :repealed } else { :replaced }
  EndedRuling { value: ruling.value, by: id, at: now, ended, until: ruling.until, rank }
}

// What to record under `key`, if that's a ruling of `topic` which decision `id` removes. Its
// rank is left at 0, since `records` allows any.
spec fn ending(
  topic: Topic,
  choices: [Choice],
  key: RulingKey,
  id: Str,
  now: Moment,
) -> EndedRuling? {
  (_, component, decision) = key
  ruling = try topic.rulings.get(component)
  if ruling.decision == decision { end_of(ruling, component, choices, id, 0, now) } else { none }
}

pub spec fn is_adoption(before: State, after: State, id: Str, terms: Terms, now: Moment) -> Bool {
  every name: Text {
    if terms.choices_on(name).is_empty() {
      is_left_alone(before, after, name)
    } else {
      has_adopted(before, after, name, terms.choices_on(name), id, now)
    }
  }
}

spec fn has_adopted(
  before: State,
  after: State,
  name: Str,
  choices: [Choice],
  id: Str,
  now: Moment,
) -> Bool {
  topic = before.topics.row(name) else Topic {}
  topic.adopting(choices, id, now) returns _
    and identical(after.topics.row(name), some(topic.adopting(choices, id, now)))
    and every key: RulingKey {
      if key.0 == name {
        if ending(topic, choices, key, id, now) is some(record) {
          before.history.row(key) is none and records(after, key, record)
        } else {
          after.history.row(key) == before.history.row(key)
        }
      }
    }
}

spec fn is_left_alone(before: State, after: State, name: Str) -> Bool {
  identical(after.topics.row(name), before.topics.row(name)) and every key: RulingKey {
    if key.0 == name { after.history.row(key) == before.history.row(key) }
  }
}
