// When a proposal is approved.

// How costly a decision would be to reverse, and how many teammates have to approve it.
pub table Cost | approvals_needed: Int {
  easy         | 1
  hard         | 2
}

pub type Stance = approve | object
pub data Review { stance: Stance, comment: Text, at: Moment }

// The team's review of a proposal. `reviews` has each engineer's latest, and never the author's.
pub data Round { cost: Cost, reviews: Map<Text, Review> = Map() }

pub fn Round.has_objection(self) -> Bool { @reviews.any((_, review) => review.stance is :object) }

pub fn Round.approval_count(self) -> Int {
  @reviews.count((_, review) => review.stance is :approve)
}

// Why a proposal was approved.
pub type Basis = agreement

// Returns why the proposal is approved, or none if it has to wait.
pub fn Round.verdict(self) -> Basis? {
  claim if result is not none {
    every _, review in @reviews { review.stance is not :object }
  }

  if @has_objection() { return none }
  if @approval_count() >= @cost.approvals_needed { :agreement } else { none }
}
