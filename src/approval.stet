// When a proposal is approved.

// How costly a decision would be to reverse, and how many teammates have to approve it.
pub table Cost | approvals_needed: Int {
  easy         | 1
  hard         | 2
}

pub type Stance = approve | object
pub data Review { stance: Stance, comment: Text, at: Moment }

// The team's review of a proposal, against the decisions that were in force when the round began.
pub data Round {
  cost: Cost,
  reviewers: List<Text> = [],          // These have to approve, and anyone else may.
  reviews: Map<Text, Review> = Map(),  // This has each engineer's latest.
}

pub fn Round.is_approved_by(self, engineer: Str) -> Bool {
  @reviews.get(engineer) is some(review) and review.stance is :approve
}

// The required reviewers who haven't answered.
pub fn Round.awaited(self) -> List<Text> {
  @reviewers.filter(reviewer => not @reviews.has(reviewer))
}

pub fn Round.has_objection(self) -> Bool { @reviews.any((_, review) => review.stance is :object) }

pub fn Round.approval_count(self) -> Int {
  @reviews.count((_, review) => review.stance is :approve)
}

// Why a proposal was approved.
pub type Basis = agreement

// Returns why the proposal is approved, or none if it has to wait.
pub fn Round.verdict(self) -> Basis? {
  claim if result is not none {
    every _, review in @reviews { review.stance is not :object }
  }

  claim if result is not none {
    every reviewer in @reviewers { @is_approved_by(reviewer) }
  }

  if @has_objection() { return none }
  if @awaited().is_empty() and @approval_count() >= @cost.approvals_needed {
    :agreement
  } else {
    none
  }
}
