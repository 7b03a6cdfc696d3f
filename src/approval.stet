// When a proposal is approved.
import ./absences { Absence, micros_present, time_present }
import ./spans { Span }

const quiet_period = 72h
const min_time_present = 24h

// How costly a decision would be to reverse, and how many teammates it takes to agree on it.
pub table Cost | approvals_needed: Int {
  easy         | 1
  hard         | 2
}

pub type Stance = approve | object
pub data Review { stance: Stance, comment: Text, at: Moment }

// The team's review of a proposal, against the decisions that were in force when the round began.
pub data Round {
  cost: Cost,
  quiet_from: Moment,
  reviewers: List<Text> = [],  // These are required, and anyone else may answer too.
  reviews: Map<Text, Review> = Map(),  // This has each engineer's latest.
  span: Span = Span {},  // At any other time, an expiry may have changed what it overlaps.
  heeds_repeals: Bool = false,  // In an earlier version's rounds, nothing overlapped a repeal.
}

// When the quiet period ends, or none if silence can't approve the proposal as it stands.
pub fn Round.quiet_until(self) -> Moment? {
  if @cost is :hard or @has_objection() { none } else { @quiet_from + quiet_period }
}

// The required reviewers who haven't answered.
pub fn Round.awaited(self) -> List<Text> {
  @reviewers.filter(reviewer => not @reviews.has(reviewer))
}

// Whether the engineer is away for so much of the quiet period that their silence means nothing.
pub fn Round.is_missed_by(self, engineer: Str, away: [Absence]) -> Bool {
  time_present(away, engineer, @quiet_from, quiet_period) < min_time_present
}

fn Round.has_objection(self) -> Bool { @reviews.any((_, review) => review.stance is :object) }

fn Round.approval_count(self) -> Int { @reviews.count((_, review) => review.stance is :approve) }

// Others may have kept quiet only because someone had objected, so lifting an objection begins
// the quiet period again.
pub fn Round.record(edit self, engineer: Str, review: Review) {
  if @reviews.get(engineer)?.stance == some(:object) and review.stance is :approve {
    @quiet_from = review.at
  }

  @reviews[engineer] = review
}

// Why a proposal was approved.
pub type Basis = agreement | silence

// Returns why the proposal is approved at `now`, or none if it has to wait. `away` has to include
// every absence of its required reviewers.
pub fn Round.verdict(self, away: [Absence], now: Moment) -> Basis? {
  claim (result == some(:agreement)) == @is_agreed()
  claim (result == some(:silence)) == (not @is_agreed() and @has_passed_quietly(away, now))

  // Nothing is approved over an objection.
  claim if result is not none {
    every _, review in @reviews { review.stance is not :object }
  }

  // A hard proposal always has the word of two engineers, and of each required reviewer.
  claim if result is not none and @cost is :hard {
    @reviews.count((_, review) => review.stance is :approve) >= 2
      and every reviewer in @reviewers { @is_approved_by(reviewer) }
  }

  // Nobody's silence counts unless they were present for 24 hours.
  claim every reviewer in @reviewers {
    if result is not none and not @is_approved_by(reviewer) { @had_24_hours(reviewer, away) }
  }

  if @has_objection() { return none }
  awaited = @awaited()
  if awaited.is_empty() and @approval_count() >= @cost.approvals_needed { return :agreement }
  if @cost is :hard or now - @quiet_from < quiet_period { return none }
  if awaited.any(reviewer => @is_missed_by(reviewer, away)) { none } else { :silence }
}

spec fn Round.is_approved_by(self, engineer: Str) -> Bool {
  @reviews.get(engineer) is some(review) and review.stance is :approve
}

spec fn Round.is_agreed(self) -> Bool {
  (every _, review in @reviews { review.stance is :approve })
    and (every reviewer in @reviewers { @is_approved_by(reviewer) })
    and @reviews.size >= if @cost is :hard { 2 } else { 1 }
}

spec fn Round.has_passed_quietly(self, away: [Absence], now: Moment) -> Bool {
  @cost is :easy
    and now - @quiet_from >= 72h
    and (every _, review in @reviews { review.stance is :approve })
    and every reviewer in @reviewers { @is_approved_by(reviewer) or @had_24_hours(reviewer, away) }
}

spec fn Round.had_24_hours(self, engineer: Str, away: [Absence]) -> Bool {
  start = @quiet_from.micros()
  micros_present(away, engineer, start, start + 72h.micros()) >= 24h.micros()
}
