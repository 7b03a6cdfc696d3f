// When a proposal is approved.

// How costly a decision would be to reverse.
pub type Cost = easy | hard
