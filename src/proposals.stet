// A proposal, as it's stored. Once it's approved, it's called a decision.
import json { Json }
import ./approval { Basis, Cost, Round }
import ./components { TopicName }
import ./topics { Choice }

type Title = Text where not it.is_blank() and it.char_count() <= 200, "must be 1 to 200 characters"
type Rationale = Text where it.char_count() <= 10_000, "must be at most 10,000 characters"
type Choices = List<Choice> where 1 <= it.size <= 20, "must have 1 to 20 choices"

// What the author asks the team to approve. The cost has no default, since it decides who must
// agree.
pub data Terms is Json { title: Title, rationale: Rationale = "", reversal: Cost, choices: Choices }

// Whether it chooses twice for one topic in one component.
pub fn Terms.repeats_a_choice(self) -> Bool {
  Set.of(@choices.map(choice => (choice.topic, choice.component))).size < @choices.size
}

pub fn Terms.choices_on(self, topic: Str) -> List<Choice> {
  @choices.filter(choice => choice.topic == topic)
}

pub fn Terms.choices_by_topic(self) -> Map<TopicName, List<Choice>> {
  claim every topic: Text { result.has(topic) == not @choices_on(topic).is_empty() }
  claim every topic, choices in result { choices == @choices_on(topic) }

  @choices.group_by(choice => choice.topic)
}

// When a proposal lapses, if it's still open.
pub fn Terms.earliest_until(self) -> Moment? {
  claim every choice in @choices {
    if choice.until is some(until) { result is some(first) and first <= until }
  }

  claim if result is not none {
    any choice in @choices { choice.until == result }
  }

  @choices.filter_map(choice => choice.until).min()
}

pub type Status = open | approved | withdrawn | lapsed

// A proposal that was withdrawn, or has lapsed, has no `basis`.
pub data Closing { at: Moment, basis: Basis?, is_lapse: Bool = false }

// Engineers are named by their member ids, here and in every other row.
pub data Proposal {
  terms: Terms,
  author: Text,
  proposed_at: Moment,
  round: Round,
  wake_at: Moment? = none,  // when to look at it again, even if nobody answers
  closing: Closing? = none,
} where not round.reviews.has(author)

pub fn Proposal.is_open(self) -> Bool { @closing is none }

pub fn Proposal.status(self) -> Status {
  closing = @closing else return :open
  if closing.basis is not none {
    :approved
  } else if closing.is_lapse {
    :lapsed
  } else {
    :withdrawn
  }
}

// Returns the closing that's due, if it's stored as open and has reached its earliest `until`. To
// close it, call `restarts.closed_if_lapsed`, which also brings its round up to date.
pub fn Proposal.unsaved_lapse(self, now: Moment) -> Closing? {
  at = try @terms.earliest_until()
  if not @is_open() or now < at { return none }
  Closing { at, basis: none, is_lapse: true }
}
